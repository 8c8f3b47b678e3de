// What each stage of a vault was worth, and which one fell furthest behind the best vault's.
import ./crossing { centimeters }
import ./energy { Ledger }
import ./flight { Flight, usable_energy }
import ./pit
import ./poses { swing_done, turn_begun }

pub table Stage | label: Str {
  run           | "Run"
  plant         | "Plant"
  swing         | "Swing"
  rise          | "Rise"
  turn          | "Turn"
}

pub type Centimeters = u16

// A vault is measured at several points. Up to `off_the_pole`, each measure is the height that all
// of her energy could lift her to.
pub data Splits {
  before_plant: Centimeters = 0,
  after_plant: Centimeters = 0,

  // This is taken as she starts to turn or lets go, whichever comes first.
  after_swing: Centimeters = 0,
  off_the_pole: Centimeters = 0,

  // The height of her center of mass as it passes the uprights, or 0 if it never does.
  at_the_bar: Centimeters = 0,

  // The highest bar that all of her would have passed over and left standing. If she hit the real
  // bar, it's below that one.
  reached: Centimeters = 0,

  // If the pole throws her at the bar before she's upside down, the swing never ended. All that
  // follows is then part of it, since no turn could have saved the vault.
  is_swing_unfinished: Bool = false,
}

// The height that all of her energy could lift her to.
pub fn usable_height(ledger: Ledger) -> Centimeters {
  Centimeters(centimeters(energy.meters_of_lift(usable_energy(ledger))))
}

// Takes the measurements that fall in one tick in the air, apart from `reached`.
pub fn Splits.watch(
  edit self,
  before: Flight,
  after: Flight,
  ledger: Ledger,
  progress_off_the_pole: F64,
) {
  if before.is_on_pole() {
    @off_the_pole = usable_height(ledger)
    if after.progress <= turn_begun { @after_swing = @off_the_pole }
  }

  center = after.center(ledger)
  if center.x >= pit.bar_x and @at_the_bar == 0 {
    @at_the_bar = Centimeters(centimeters(center.y))
    @is_swing_unfinished = progress_off_the_pole < swing_done
  }
}

// The centimeters that a stage added, or took away. The turn has two parts: her push off the pole,
// and how closely she wraps around the bar. With `is_all_swing`, all after the plant is the swing.
pub fn Splits.worth(self, stage: Stage, is_all_swing: Bool) -> Int {
  match stage {
    :run => @before_plant
    :plant => Int(@after_plant) - @before_plant
    :swing if is_all_swing => Int(@reached) - @after_plant
    :rise | :turn if is_all_swing => 0
    :swing => Int(@after_swing) - @after_plant
    :rise => Int(@at_the_bar) - @off_the_pole
    :turn => (Int(@off_the_pole) - @after_swing) + (Int(@reached) - @at_the_bar)
  }
}

// This is negative where the vault did better than the best one. The best is divided into the same
// stages as the vault, whatever became of its own swing.
pub fn loss(vault: Splits, best: Splits, stage: Stage) -> Int {
  best.worth(stage, vault.is_swing_unfinished) - vault.worth(stage, vault.is_swing_unfinished)
}

// Every centimeter between two vaults is charged to exactly one stage.
pub proof fn losses_add_up(vault: Splits, best: Splits) {
  claim loss(vault, best, :run)
      + loss(vault, best, :plant)
      + loss(vault, best, :swing)
      + loss(vault, best, :rise)
      + loss(vault, best, :turn)
    == best.reached - vault.reached
}

// The two vaults are measured alike. So whether or not either swing was finished, the rise and the
// turn are charged either the difference in their own measurements, or nothing.
pub proof fn like_is_compared_with_like(vault: Splits, best: Splits) {
  spec behind_off_the_pole = best.off_the_pole - vault.off_the_pole
  spec behind_at_the_bar = best.at_the_bar - vault.at_the_bar
  spec push = behind_off_the_pole - (best.after_swing - vault.after_swing)
  spec wrap = (best.reached - vault.reached) - behind_at_the_bar
  claim if vault.is_swing_unfinished {
    loss(vault, best, :rise) == 0 and loss(vault, best, :turn) == 0
  } else {
    loss(vault, best, :rise) == behind_at_the_bar - behind_off_the_pole
      and loss(vault, best, :turn) == push + wrap
  }

  // The run and the plant are always charged their own, which leaves the rest to the swing.
  claim loss(vault, best, :run) == best.before_plant - vault.before_plant
  claim loss(vault, best, :run) + loss(vault, best, :plant) == best.after_plant - vault.after_plant
}

// The stage with the largest loss. A tie goes to the earlier stage, which may have caused the
// other.
pub fn weakest(vault: Splits, best: Splits) -> Stage? {
  claim (result is none) == every stage: Stage { loss(vault, best, stage) <= 0 }
  claim if result is some(named) {
    every other: Stage { loss(vault, best, other) <= loss(vault, best, named) }
  }

  // No earlier stage lost as much.
  claim if result is some(named) {
    every other: Stage {
      Int(other) >= Int(named) or loss(vault, best, other) < loss(vault, best, named)
    }
  }

  // She's never blamed for a stage that went as well as the best vault's, and a lower vault is
  // never left without an explanation.
  claim if result is some(named) {
    vault.worth(named, vault.is_swing_unfinished) < best.worth(named, vault.is_swing_unfinished)
  }

  claim if vault.reached < best.reached { result is not none }

  var worst = Stage.run
  for stage in Stage.all {
    if loss(vault, best, stage) > loss(vault, best, worst) { worst = stage }
  }

  if loss(vault, best, worst) > 0 { worst } else { none }
}
