// Whole vaults, which check that the parts add up to a game that's fair and can be won.
import ./energy
import ./gear { Pole }
import ./stages { Stage }
import ./trials { idle, reach, sound, suited }
import ./vault { Command }

test "a sound vault clears well over the opening height, and doing nothing doesn't" {
  expect 440 <= reach(sound) <= 480
  expect reach(idle) < 310
}

test "the default gear clears the opening height after a ragged run or a perfect one" {
  expect reach(
    Technique { stride_error: each(0.0, 0.5, 1.0), plant_error: each(0.0, 0.7) },
    Gear {},
  ) >= 310
}

// Taps that are late by just enough to give this speed.
fn running_at(speed: F64) -> Technique {
  Technique { stride_error: max(0.0, 1.4 - 1.15 * (speed - 6.9) / 1.68) }
}

test "the speed that each gear is said to need is about right" {
  gear = Gear { pole: each(Pole.all), grip: each(380, 400, 420, 440, 460) }
  expect reach(running_at(gear.needed_speed() + 0.05), gear) >= 370
  if gear.needed_speed() >= 7.6 {
    expect reach(running_at(gear.needed_speed() - 0.7), gear) < 310
  }
}

test "five meters takes a sprint, a stiff pole and a high grip" {
  expect reach(Technique {}, Gear { pole: :oak, grip: 450 }) >= 500
  expect reach(Technique {}) < 490
  expect reach(Technique { stride_error: 0.85 }, Gear { pole: :oak, grip: 450 }) == 0
}

test "a slip in one stage is measured as the largest loss in that stage" {
  best = perform(sound, suited, 400).splits
  slips: List<(Stage, Technique)> = [
    (:run, Technique { ..sound, stride_error: 1.0 }),
    (:plant, Technique { ..sound, plant_error: -1.0 }),
    (:swing, Technique { ..sound, swing_delay: 0.45 }),
    (:turn, Technique { ..sound, turn_lead: 0.2 }),
    (:turn, Technique { ..sound, turn_lead: 0.65 }),
  ]

  for (stage, slip) in slips {
    expect stages.weakest(perform(slip, suited, 400).splits, best) == stage
  }

  expect stages.weakest(perform(sound, Gear { pole: :oak, grip: 460 }, 400).splits, best) == :rise
}

test "the run is worth her height plus what her speed could lift her" {
  // A perfect run is 8.58 m/s, and 1.05 + 8.58² / (2 × 9.81) is 4.802 m.
  expect perform(Technique {}, suited, 400).splits.before_plant == 480
}

test "however she's steered, she lands, and no higher than she worked for" (
  gear: Gear,
  steps: [(u8, Command)],
  is_run_clean: Bool,
) {
  var vault = Vault(gear, 400)
  while is_run_clean and vault.flight is none {
    sound.steer(edit vault)
    vault.tick()
  }

  for (wait, command) in steps {
    for _ in 0..Int(wait) { vault.tick() }
    vault.obey(command)
  }

  while not vault.is_finished() {
    vault.tick()
    expect vault.seconds() < 14.0
  }

  expect F64(vault.splits.reached) / 100.0 < energy.meters_of_lift(vault.ledger.worked)
  expect vault.splits.reached < 550
  expect vault.moments.hit is none or vault.splits.reached < 400
}

test "the ribbon shows the books, and adds up to the work that she has done" {
  var vault = Vault(Gear { pole: each(Pole.all), grip: 400 }, 400)
  while not vault.is_finished() {
    sound.steer(edit vault)
    vault.tick()
    (shown, books) = (vault.frame().energy, vault.ledger)
    expect [shown.speed, shown.bend, shown.height]
      == [books.speed, books.bend, books.height].map(n => F64(n) / 1000.0)
    expect (shown.in_play() + shown.lost).is_near(F64(books.worked) / 1000.0, 1e-6)
  }
}

test "a perfect vault on the Willow at 4.60 m, whose pole is still bent in the turn, makes 4.44 m" {
  expect perform(Technique {}, Gear { grip: 460 }, 310).splits.reached == 444
}
