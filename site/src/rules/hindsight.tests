import ./technique { Technique, perform }

test "the same attempt keeps its moments, though the other gear would call for others" {
  late_taps = perform(Technique { stride_error: 0.6 }, Gear { grip: 440 }, 310)
  expect height_on(late_taps, Gear { pole: :ash, grip: 440 }) == 361
  expect height_on(late_taps, Gear { pole: :oak, grip: 440 }) == 0

  high = perform(Technique { stride_error: 0.4 }, Gear { pole: :oak, grip: 430 }, 400)
  expect height_on(high, Gear { pole: :oak, grip: 440 }) == 427
  expect height_on(perform(Technique {}, Gear { grip: 380 }, 310), Gear { grip: 390 }) == 436
}

test "a stiffer pole is favored if any is better, though the next one up is worse" {
  vault = perform(Technique {}, Gear { pole: :reed, grip: 410 }, 310)
  expect height_on(vault, Gear { pole: :willow, grip: 410 }) < vault.splits.reached
  expect favors_stiffer_pole(vault)
}

test "a higher grip isn't favored if it would have brought her leg back into this bar" {
  late_turn = Technique { turn_lead: -0.1 }
  gear = Gear { pole: :oak, grip: 430 }
  expect favors_higher_grip(perform(late_turn, gear, 500))
  expect not favors_higher_grip(perform(late_turn, gear, 340))
}
