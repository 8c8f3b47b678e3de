import ./coach
import ./gear { Gear, Grip, Pole }
import ./technique { Technique, perform }
import ./trials { Share, between, sound, suited }

test "a higher vault is the new best only if it cleared its bar" {
  best = coach.demonstrate()
  gear = Gear { grip: 420 }
  expect Review.of(perform(Technique {}, gear, 450), best).is_new_best()
  missed = Review.of(perform(Technique {}, gear, 520), best)
  expect missed.lead() > 0 and not missed.is_new_best()
}

test "a vault that only equals the best doesn't replace it, and has no fault" {
  review = Review.of(coach.demonstrate(), coach.demonstrate())
  expect not review.is_new_best() and review.weakest is none and review.advice == ""
}

test "a slip in each stage gets that stage's name and advice" {
  slips: List<(Stage, Technique, Gear, Text)> = [
    (:run, Technique { ..sound, stride_error: 1.0 }, suited, "She only got to 7.5 m/s"),
    (:plant, Technique { ..sound, plant_error: -1.0 }, suited, "The plant came 100 cm early"),
    (:swing, Technique { ..sound, swing_delay: 0.45 }, suited, "She swung late"),
    (:rise, sound, Gear { pole: :oak, grip: 460 }, "The pole stalled short of the bar. She ran"),
    (:turn, Technique { ..sound, turn_lead: 0.2 }, suited, "She turned late"),
  ]

  (stage, slip, gear, opening) = each(slips)
  review = Review.of(perform(slip, gear, 400), perform(sound, suited, 400))
  expect review.weakest == stage and review.advice.starts_with(opening)
}

// Words that only this stage's advice has. An early peak can be the rise's fault or the turn's.
table phrases(stage: Stage) -> List<Text> {
  :run   => ["She only got to"]
  :plant => ["never planted", "The plant"]
  :swing => ["swung", "upside down", "less into the pole"]
  :rise  => ["stalled", "peaked", "never became height"]
  :turn  => ["stalled", "peaked", "She turned", "without turning", "time to turn", "from her push"]
}

test "however she vaults, the advice is about the stage that's named" (
  gear: Gear,
  stride: Share?,
  plant: Share?,
  swing: Share,
  turn: Share,
) {
  technique = Technique {
    stride_error: stride.map(share => between(0.0, 1.2, share)),
    plant_error: plant.map(share => between(0.0, -1.2, share)),
    swing_delay: between(0.0, 0.6, swing),
    turn_lead: between(0.0, 1.2, turn),
  }

  review = Review.of(perform(technique, gear, 400), coach.demonstrate())
  named = review.weakest else return
  expect phrases(named).any(phrase => review.advice.contains(phrase))
}

test "a vault that matches or beats the ghost's in every stage isn't blamed for its rise" {
  soft = Gear { pole: :reed, grip: 385 }
  ghost = perform(Technique { swing_delay: 0.2, turn_lead: 0.42 }, soft, 400)
  quicker = perform(Technique { swing_delay: 0.19, turn_lead: 0.42 }, soft, 400)
  expect ghost.splits.is_swing_unfinished and not quicker.splits.is_swing_unfinished
  expect Review.of(quicker, ghost).weakest is none
}

// For 28 vaults on this pole: the sum of their heights, and of the losses that are named for each
// stage.
fn totals(pole: Pole) -> (Int, List<Int>) {
  techniques = [
    Technique {},
    Technique { stride_error: 0.9 },
    Technique { plant_error: -0.9 },
    Technique { swing_delay: 0.09 },
    Technique { swing_delay: 0.4 },
    Technique { turn_lead: 0.65 },
    Technique { turn_lead: 0.05 },
  ]

  best = coach.demonstrate()
  var heights = 0, losses = List.filled(Stage.all.size, 0)
  for grip in [370, 400, 430, 460] {
    for technique in techniques {
      review = Review.of(perform(technique, Gear { pole, grip: Grip(grip) }, 340), best)
      heights += review.attempt.reached
      if review.weakest is some(stage) { losses[Int(stage)] += review.loss(stage) }
    }
  }

  (heights, losses)
}

// These figures aren't worked out by hand. They're here so that they never change by accident.
test "vaults are good for the heights that they were, and lose as much in the same stages" {
  expect totals(:reed) == (9773, [0, 117, 1368, 213, 1378])
  expect totals(:willow) == (10007, [5, 117, 1213, 911, 739])
  expect totals(:ash) == (10138, [10, 117, 1204, 1307, 657])
  expect totals(:oak) == (8744, [0, 39, 1246, 2133, 797])
}

// The note on a vault against the coach's.
fn noted(technique: Technique, gear: Gear, bar: Int = 310) -> Review {
  Review.of(perform(technique, gear, bar), coach.demonstrate())
}

test "a stiffer pole isn't suggested when every stiffer one does worse" {
  review = noted(Technique { stride_error: 0.6 }, Gear { grip: 440 })
  expect review.attempt.reached == 437 and review.weakest == :turn
  expect review.advice.starts_with("The timing was good, but she got less from her push. She ran ")
  expect not review.advice.contains("stiffer")
}

test "a stiffer pole is suggested when the same attempt goes higher on one" {
  review = noted(Technique {}, Gear { grip: 460 })
  expect review.advice
    == "The timing was good, but she got less from her push. A stiffer pole is firmer to push from."
}

test "a softer pole is suggested when the same attempt gets past the bar on one" {
  review = noted(Technique { stride_error: 0.6 }, Gear { pole: :oak, grip: 440 })
  expect review.attempt.reached == 0
  expect review.advice.ends_with("Run faster, or take a lower grip or a softer pole.")
}

test "a run that was too slow for her pole gets both speeds, and no stiffer pole" {
  review = noted(Technique { stride_error: none }, Gear { grip: 440 })
  expect review.attempt.reached == 0 and review.weakest == :swing
  expect review.advice
    == "The timing was good, but she put less into the pole. "
      + "She ran 6.9 m/s, and this gear needs 8.1 m/s."
}

test "a softer pole isn't suggested after hers collapsed" {
  hasty = Technique { plant_error: 0.8, swing_delay: 0.05, turn_lead: 99.0 }
  review = noted(hasty, Gear { grip: 460 })
  expect review.attempt.reached == 0 and review.weakest == :rise
  expect review.advice
    == "The pole stalled short of the bar. Ride it longer before you turn, or take a lower grip."
}

test "a higher grip isn't suggested when it would cost her 74 cm" {
  review = noted(Technique { stride_error: 0.4 }, Gear { pole: :oak, grip: 430 }, bar: 400)
  expect review.attempt.reached == 501 and review.weakest == :rise
  expect review.advice == "Some of her speed carried her forward, and never became height."
}

test "a higher grip is suggested when the same attempt goes higher with it" {
  review = noted(Technique {}, Gear { grip: 380 })
  expect review.attempt.reached == 404
  expect review.advice.ends_with("one quick stroke, or grip higher to give her more time.")
}

test "a run that's only just too slow isn't given as the speed that she needed" {
  review = noted(Technique { stride_error: 0.6 }, Gear { grip: 440 })
  expect review.advice
    == "The timing was good, but she got less from her push. "
      + "She ran 8.06 m/s, and this gear needs 8.14 m/s."
}

test "a clearance that peaked before the bar is told so, and not that it fell short" {
  review = noted(Technique { swing_delay: 0.09 }, Gear { pole: :oak, grip: 425 })
  expect review.attempt == Attempt { bar: 310, reached: 427 } and review.weakest == :turn
  expect review.advice
    == "She peaked before the bar. "
      + "Plant cleanly and hang before you swing, or take a lower grip or a softer pole."
}
