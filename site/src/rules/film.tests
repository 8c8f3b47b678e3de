import ./gear { Gear }
import ./technique { Technique, perform }

test "the top of a slow, high vault is on the ribbon" {
  slow = Technique { plant_error: -0.9, swing_delay: 0.54, turn_lead: 0.35 }
  vault = perform(slow, Gear { pole: :ash, grip: 460 }, 480)
  expect vault.splits.reached >= 480
  top = vault.frame_at(vault.moments.peak)
  expect vault.frame_along(top.along).seconds.is_near(top.seconds, 0.01)
}

test "every moment of any vault has its own place on the ribbon" (
  gear: Gear,
  stride: u8,
  swing: u8,
) {
  steering = Technique { stride_error: F64(stride) / 200.0, swing_delay: F64(swing) / 200.0 }
  frames = perform(steering, gear, 400).frames
  for i in 1..frames.size { expect 0.0 <= frames[i - 1].along < frames[i].along <= 1.0 }
}
