import ./coach
import ./gear { Gear }
import ./technique { Technique, perform }

test "a higher vault is the new best only if it cleared its bar" {
  best = coach.demonstrate()
  gear = Gear { grip: 420 }
  expect Review.of(perform(Technique {}, gear, 450), best).is_new_best()
  missed = Review.of(perform(Technique {}, gear, 520), best)
  expect missed.lead() > 0 and not missed.is_new_best()
}

test "a vault that only equals the best doesn't replace it, and has no fault" {
  review = Review.of(coach.demonstrate(), coach.demonstrate())
  expect not review.is_new_best() and review.weakest is none and review.advice == ""
}
