// The coaching note on an attempt, which sets it beside the best vault that came before it.
import ./advice
import ./contest { Attempt }
import ./stages { Splits, Stage }
import ./vault { Vault }

pub data Review {
  attempt: Attempt,
  run_speed: F64,
  splits: Splits,
  best: Splits,
  weakest: Stage?,
  advice: Text,
}

pub fn Review.of(vault: Vault, best: Vault) -> Review {
  claim result.splits == vault.splits and result.best == best.splits
  claim if result.weakest is some(named) {
    every other: Stage { result.loss(other) <= result.loss(named) }
  } else {
    every stage: Stage { result.loss(stage) <= 0 }
  }

  weakest = stages.weakest(vault.splits, best.splits)
  Review {
    attempt: Attempt { bar: vault.bar, reached: vault.splits.reached },
    run_speed: vault.moments.run_speed,
    splits: vault.splits,
    best: best.splits,
    weakest,
    advice: weakest.map(stage => advice.about(stage, vault)) else "",
  }
}

pub fn Review.loss(self, stage: Stage) -> Int { stages.loss(@splits, @best, stage) }

// How many centimeters higher than the best vault this one went.
pub fn Review.lead(self) -> Int { Int(@splits.reached) - @best.reached }

// A miss never becomes the best vault, however high it flew.
pub fn Review.is_new_best(self) -> Bool { @attempt.is_cleared() and @lead() > 0 }
