// The shapes that she moves through, from the top of the runway to the mat.
import ./body { Leg, Pose }
import ./vector { at, ramp }

// A vault is one motion, and its progress is one number. It's 0 as she hangs from the pole,
// `inverted` when her hips are above her head, and `turned` when she has wrapped over the bar.
pub const inverted = 1.0
pub const turned = 2.0

// A hand is never exact, so these are a little to either side of upside down.
pub const swing_done = 0.9
pub const turn_begun = 1.05

// She leaves the ground this far through a stride that begins as her takeoff foot lands.
pub const takeoff_phase = 0.225

fn leg(thigh: F64, shin: F64) -> Leg { Leg { thigh, shin } }

const stride: List<(F64, Leg)> = [
  (0.0, leg(28, 10)),
  (0.11, leg(8, -22)),
  (takeoff_phase, leg(-25, -42)),
  (0.38, leg(-22, -98)),
  (0.56, leg(22, -88)),
  (takeoff_phase + 0.5, leg(68, -18)),
  (0.88, leg(52, 18)),
  (1.0, leg(28, 10)),
]

const carrying_hand = at(-0.24, -0.40)

pub const standing = Pose { hand: carrying_hand, trunk: 2, lead: leg(14, 4), trail: leg(-8, -16) }

pub const takeoff = Pose {
  hand: at(-0.05, 0.58),
  trunk: -5,
  lead: leg(68, -18),
  trail: leg(-25, -42),
}

const vault: List<(F64, Pose)> = [
  (0.0, takeoff),
  (0.35, Pose { hand: at(-0.28, 0.51), trunk: 45, lead: leg(105, 35), trail: leg(55, 50) }),
  (0.7, Pose { hand: at(-0.10, 0.56), trunk: 110, lead: leg(198, 150), trail: leg(188, 165) }),
  (inverted, Pose { hand: at(0.08, 0.52), trunk: 170, lead: leg(180, 178), trail: leg(175, 175) }),
  (
    1.3,
    Pose {
      hand: at(-0.12, -0.30),
      trunk: 160,
      lead: leg(152, 152),
      trail: leg(147, 150),
      facing: -0.6,
    },
  ),
  (
    1.45,
    Pose {
      hand: at(-0.20, -0.52),
      trunk: 140,
      lead: leg(98, 105),
      trail: leg(103, 115),
      facing: -1,
    },
  ),
  (
    1.7,
    Pose { hand: at(-0.50, 0.05), trunk: 85, lead: leg(16, 18), trail: leg(24, 34), facing: -1 },
  ),

  // Her legs stay where they are as her chest comes up. Any further and they'd kick the bar.
  (
    turned,
    Pose { hand: at(-0.15, 0.55), trunk: 20, lead: leg(16, 18), trail: leg(24, 34), facing: -1 },
  ),
]

pub const crouching = Pose {
  hand: at(0.45, -0.2),
  trunk: -25,
  lead: leg(62, -20),
  trail: leg(45, -42),
}

pub const lying = Pose { hand: at(-0.3, 0.42), trunk: 88, lead: leg(135, 70), trail: leg(112, 78) }

pub const lying_turned = Pose {
  hand: at(0.3, 0.42),
  trunk: -88,
  lead: leg(-135, -70),
  trail: leg(-112, -78),
  facing: -1,
}

// `strides` counts double steps, and `raised` goes from 0 to 1 as she lifts the pole to plant it.
pub fn running(strides: F64, raised: F64) -> Pose {
  // The hand passes in front of her shoulder on its way up.
  bulge = at(raised * (1.0 - raised) * 1.1, 0)
  Pose {
    hand: carrying_hand.blend(takeoff.hand, raised) + bulge,
    trunk: -10.0 + 5.0 * raised,
    lead: leg_at(strides + 0.5),
    trail: leg_at(strides),
  }
}

fn leg_at(strides: F64) -> Leg {
  (before, after, share) = neighbors(stride, strides.floor_mod(1.0))
  before + (after - before) * share
}

pub fn vaulting(progress: F64) -> Pose {
  (before, after, share) = neighbors(vault, progress)
  before.blend(after, share)
}

// The keyframes on either side of a position, and how far it is from the first to the second.
fn neighbors<T: Copy + Owned>(keys: [(F64, T)], position: F64) -> (T, T, F64) {
  next = keys.partition_point(key => key.0 <= position).clamp(1, keys.size - 1)
  (keys[next - 1].1, keys[next].1, ramp(position, keys[next - 1].0, keys[next].0))
}
