// The vaulter's body: the angles of a pose, and where they put her joints.
import ./vector { Vector, at }

const trunk_length = 0.52
const neck_length = 0.24
const thigh_length = 0.43
const shin_length = 0.45

// Angles are in degrees from straight down, and grow as a limb swings toward the pit.
pub data Leg { thigh: F64, shin: F64 }
pub Leg is vector

pub data Pose {
  // Her top hand, measured from her shoulder.
  hand: Vector,

  // The line from her shoulder to her hips. At 180 she's upside down.
  trunk: F64,
  lead: Leg,
  trail: Leg,

  // This goes from 1 to -1 as she twists to face the bar.
  facing: F64 = 1.0,
}

pub Pose is vector

pub fn Pose.blend(self, other: Pose, share: F64) -> Pose { self + (other - self) * share }

pub data Joints {
  hand: Vector,
  head: Vector,
  shoulder: Vector,
  hip: Vector,
  lead_knee: Vector,
  lead_foot: Vector,
  trail_knee: Vector,
  trail_foot: Vector,
}

// Places her so that her center of mass is at `center`.
pub fn Pose.joints(self, center: Vector) -> Joints {
  shoulder = center - @hung_from(Vector {}).center_of_mass()
  @hung_from(shoulder)
}

fn Pose.hung_from(self, shoulder: Vector) -> Joints {
  hip = shoulder + limb(@trunk, trunk_length)
  lead_knee = hip + limb(@lead.thigh, thigh_length)
  trail_knee = hip + limb(@trail.thigh, thigh_length)
  Joints {
    hand: shoulder + @hand,
    head: shoulder - limb(@trunk, neck_length),
    shoulder,
    hip,
    lead_knee,
    lead_foot: lead_knee + limb(@lead.shin, shin_length),
    trail_knee,
    trail_foot: trail_knee + limb(@trail.shin, shin_length),
  }
}

fn limb(degrees: F64, length: F64) -> Vector {
  at(degrees.to_radians().sin(), -degrees.to_radians().cos()) * length
}

fn Joints.center_of_mass(self) -> Vector {
  upper = @hand * 0.04 + @head * 0.08 + @shoulder * 0.33 + @hip * 0.35
  upper + (@lead_knee + @trail_knee) * 0.075 + (@lead_foot + @trail_foot) * 0.025
}

pub const bone_count = 7

// Every part of her that could hit the bar.
pub fn Joints.bones(self) -> List<(Vector, Vector)> {
  claim result.size == bone_count

  [
    (@shoulder, @hand),
    (@shoulder, @head),
    (@shoulder, @hip),
    (@hip, @lead_knee),
    (@lead_knee, @lead_foot),
    (@hip, @trail_knee),
    (@trail_knee, @trail_foot),
  ]
}
