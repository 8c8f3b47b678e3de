// The poles, and how hard one pushes back as it bends.
import json { Json }

// `strength` is the force in newtons that buckles the pole when it's gripped at four meters. The
// last two columns are fitted to trial vaults: the run that it needs at the lowest grip and the
// highest.
pub table Pole | label: Str | feel: Str | strength: F64 | low_speed: F64 | high_speed: F64 {
  reed         | "Reed"     | "soft"    | 620.0         | 6.9            | 8.4
  willow       | "Willow"   | "medium"  | 700.0         | 7.1            | 8.4
  ash          | "Ash"      | "firm"    | 790.0         | 7.4            | 8.5
  oak          | "Oak"      | "stiff"   | 890.0         | 7.9            | 8.5
}

pub const lowest_grip = 360
pub const highest_grip = 460

// How far up the pole her top hand is, in centimeters.
pub type Grip = Int where lowest_grip <= it <= highest_grip

// The default is a forgiving choice, which gets over the opening heights at almost any speed.
pub data Gear { pole: Pole = :willow, grip: Grip = 380 }
pub Gear is Json
pub Pole is Json

// A pole's force builds up over this many meters of squeeze, and then it buckles.
const buckling_squeeze = 0.12

// Once it has buckled, the force grows only slowly.
const hardening = 1.5

// The length of pole between the box and her top hand, in meters.
pub fn Gear.length(self) -> F64 { F64(@grip) / 100.0 }

// About how fast she has to run to get this gear upright, in meters a second.
pub fn Gear.needed_speed(self) -> F64 {
  share = F64(@grip - lowest_grip) / F64(highest_grip - lowest_grip)
  @pole.low_speed + (@pole.high_speed - @pole.low_speed) * share
}

// A longer length of the same pole buckles more easily, by Euler's law.
fn Gear.buckling_force(self) -> F64 { @pole.strength * 16.0 / (@length() * @length()) }

// The force in newtons when its ends are `squeeze` meters closer than on a straight pole.
pub fn Gear.force(self, squeeze: F64) -> F64 {
  if squeeze <= 0.0 { return 0.0 }
  @buckling_force() * (min(squeeze / buckling_squeeze, 1.0) + hardening * squeeze / @length())
}

// The joules that it takes to squeeze the pole that far.
pub fn Gear.strain(self, squeeze: F64) -> F64 {
  if squeeze <= 0.0 { return 0.0 }
  buckled = if squeeze < buckling_squeeze {
    squeeze * squeeze / (2.0 * buckling_squeeze)
  } else {
    squeeze - buckling_squeeze / 2.0
  }

  @buckling_force() * (buckled + hardening * squeeze * squeeze / (2.0 * @length()))
}
