// What each stage of a vault was worth, and which one fell furthest behind the best vault's.

pub table Stage | label: Str {
  run           | "Run"
  plant         | "Plant"
  swing         | "Swing"
  rise          | "Rise"
  turn          | "Turn"
}

pub type Centimeters = u16

// A vault is measured at the end of each stage. The first three measure her speed
// and height together, as the height that they could lift her to.
pub data Splits {
  before_plant: Centimeters = 0,
  after_plant: Centimeters = 0,
  off_the_pole: Centimeters = 0,

  // The height of her center of mass as it passes the uprights, or 0 if it never does.
  at_the_bar: Centimeters = 0,

  // The highest bar that all of her would have passed over.
  reached: Centimeters = 0,
}

// The centimeters that a stage added, or took away.
pub fn Splits.worth(self, stage: Stage) -> Int {
  match stage {
    :run => @before_plant
    :plant => Int(@after_plant) - @before_plant
    :swing => Int(@off_the_pole) - @after_plant
    :rise => Int(@at_the_bar) - @off_the_pole
    :turn => Int(@reached) - @at_the_bar
  }
}

// This is negative where the vault did better than the best one.
pub fn loss(vault: Splits, best: Splits, stage: Stage) -> Int {
  best.worth(stage) - vault.worth(stage)
}

// Every centimeter between two vaults is charged to exactly one stage.
pub proof fn losses_add_up(vault: Splits, best: Splits) {
  claim loss(vault, best, :run)
      + loss(vault, best, :plant)
      + loss(vault, best, :swing)
      + loss(vault, best, :rise)
      + loss(vault, best, :turn)
    == best.reached - vault.reached
}

// The stage with the largest loss. A tie goes to the earlier stage, which may have caused the
// other.
pub fn weakest(vault: Splits, best: Splits) -> Stage? {
  claim (result is none) == every stage: Stage { loss(vault, best, stage) <= 0 }
  claim if result is some(named) {
    every other: Stage { loss(vault, best, other) <= loss(vault, best, named) }
  }

  // She's never blamed for a stage that went as well as the best vault's, and a lower vault is
  // never left without an explanation.
  claim if result is some(named) { vault.worth(named) < best.worth(named) }
  claim if vault.reached < best.reached { result is not none }

  var worst = Stage.run
  for stage in Stage.all {
    if loss(vault, best, stage) > loss(vault, best, worst) { worst = stage }
  }

  if loss(vault, best, worst) > 0 { worst } else { none }
}
