import ./technique { Technique, perform }

test "the top of a slow, high vault is on the ribbon" {
  slow = Technique { plant_error: -0.9, swing_delay: 0.54, turn_lead: 0.35 }
  vault = perform(slow, Gear { pole: :ash, grip: 460 }, 480)
  expect vault.splits.reached >= 480
  top = vault.frame_at(vault.moments.peak)
  expect vault.frame_along(top.along).seconds.is_near(top.seconds, 0.01)
}
