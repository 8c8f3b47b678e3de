// The coaching note on an attempt, which sets it beside the best vault that came before it.
import ./advice
import ./contest { Attempt }
import ./stages { Splits, Stage }
import ./vault { Vault }

// A retry is in practice too, and holds what the old vault was good for.
pub type Occasion = contest | practice | retry(old_height: Int)

// Only `Review.of` makes one, and no other module can edit it.
pub type Review {
  pub readonly occasion: Occasion,
  pub readonly attempt: Attempt,
  pub readonly run_speed: F64,
  pub readonly splits: Splits,
  pub readonly best: Splits,
  pub readonly weakest: Stage?,
  pub readonly advice: Text,
}

pub fn Review.of(vault: Vault, best: Vault, occasion: Occasion = :contest) -> Review {
  claim result.occasion == occasion
  claim result.splits == vault.splits and result.best == best.splits
  claim result.attempt == Attempt { bar: vault.bar, reached: vault.splits.reached }
  claim if result.weakest is some(named) {
    every other: Stage { result.loss(other) <= result.loss(named) }
  } else {
    every stage: Stage { result.loss(stage) <= 0 }
  }

  // The advice is for the stage that's named, and about her vault and not the ghost's.
  claim result.weakest == stages.weakest(vault.splits, best.splits)
  claim if result.weakest is some(named) {
    result.advice == advice.about(named, vault)
  } else {
    result.advice == ""
  }

  weakest = stages.weakest(vault.splits, best.splits)
  Review {
    occasion,
    attempt: vault.attempt(),
    run_speed: vault.moments.run_speed,
    splits: vault.splits,
    best: best.splits,
    weakest,
    advice: weakest.map(stage => advice.about(stage, vault)) else "",
  }
}

pub fn Review.loss(self, stage: Stage) -> Int {
  spec is_all_swing = @splits.is_swing_unfinished
  claim result == @best.worth(stage, is_all_swing) - @splits.worth(stage, is_all_swing)

  stages.loss(@splits, @best, stage)
}

// How many centimeters higher than the best vault this one went.
pub fn Review.lead(self) -> Int { Int(@splits.reached) - @best.reached }

// A miss never becomes the best vault, however high it flew, and nor does a vault in practice.
pub fn Review.is_new_best(self) -> Bool {
  claim result
    == (@occasion == :contest
      and @attempt.reached >= @attempt.bar
      and @splits.reached > @best.reached)

  @occasion == :contest and @attempt.is_cleared() and @lead() > 0
}
