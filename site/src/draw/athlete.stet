// The vaulter and her pole.
import ../rules/body { Joints }
import ../rules/film { Frame }
import ../rules/gear { Gear, highest_grip }
import ../rules/vector { Vector, at, ramp, toward }
import ./brush { Brush }
import ./colors

data Kit { skin: Str, shade: Str, top: Str, shorts: Str, hair: Str, shoes: Str }

const arm_bone = 0.3
const pole_segments = 24

pub fn draw(brush: Brush, frame: Frame, gear: Gear) {
  kit = Kit {
    skin: "#e3a074",
    shade: "#b0714f",
    top: "#ffffff",
    shorts: colors.lime,
    hair: "#4a2420",
    shoes: colors.lime,
  }

  pole = pole_curve(frame, gear)
  strain = ramp(frame.energy.bend, 0.0, 900.0)
  brush.faded(0.22 * strain, () => brush.line(pole, 0.2, colors.bend))
  brush.line(pole, 0.05, "#f2e9d8")
  brush.faded(strain, () => brush.line(pole, 0.056, colors.bend))
  brush.line(pole[pole_segments - 3..=pole_segments], 0.062, "#7d86c9")
  draw_body(brush, frame, pole, kit)
}

pub fn draw_ghost(brush: Brush, frame: Frame, gear: Gear) {
  pale = colors.ghost
  kit = Kit { skin: pale, shade: pale, top: pale, shorts: pale, hair: pale, shoes: pale }
  pole = pole_curve(frame, gear)
  brush.faded(0.3, () => {
    brush.line(pole, 0.045, pale)
    draw_body(brush, frame, pole, kit)
  })
}

// An arc from the tip to her grip that's as long as the pole, and then the end beyond her hand.
fn pole_curve(frame: Frame, gear: Gear) -> List<Vector> {
  chord = frame.pole_top - frame.pole_tip
  half_turn = half_turn_of(chord.length() / gear.length())
  var points: List<Vector> = [frame.pole_tip], direction = Vector {}
  for i in 0..pole_segments {
    share = (F64(i) + 0.5) / F64(pole_segments)
    direction = toward(chord.angle() + half_turn * (2.0 * share - 1.0))
    points.push(points[i] + direction * (gear.length() / F64(pole_segments)))
  }

  spare = 0.1 + F64(highest_grip - gear.grip) * 0.004
  points.push(points[pole_segments] + direction * spare)
  points
}

// Half the angle of an arc whose chord is this share of its length, from a series for sin(a) / a.
fn half_turn_of(share: F64) -> F64 {
  slack = max(0.0, 1.0 - share)
  (6.0 * slack).sqrt() * (1.0 + 0.15 * slack + 0.075 * slack * slack)
}

fn draw_body(brush: Brush, frame: Frame, pole: [Vector], kit: Kit) {
  joints = frame.joints()
  down = (joints.hip - joints.shoulder).unit()
  front = down.normal() * frame.pose.facing

  // Her lower hand holds the pole for as long as the top one does.
  freedom = ramp((joints.hand - frame.pole_top).length(), 0.0, 0.4)
  lower_hand = pole[pole_segments - 3].blend(joints.hand + at(-0.14, 0.1), freedom)

  draw_arm(brush, joints.shoulder, lower_hand, kit.shade)
  draw_leg(
    brush,
    [joints.hip, joints.trail_knee, joints.trail_foot],
    frame.pose.facing,
    kit.shade,
    kit,
  )
  draw_trunk(brush, joints, kit)
  draw_leg(
    brush,
    [joints.hip, joints.lead_knee, joints.lead_foot],
    frame.pose.facing,
    kit.skin,
    kit,
  )
  draw_head(brush, joints, front, frame.seconds, kit)
  draw_arm(brush, joints.shoulder, joints.hand, kit.skin)
}

fn draw_trunk(brush: Brush, joints: Joints, kit: Kit) {
  chest = joints.shoulder.blend(joints.hip, 0.14)
  waist = joints.shoulder.blend(joints.hip, 0.62)
  brush.taper(waist, joints.hip, (0.078, 0.095), kit.skin)
  brush.taper(joints.shoulder, joints.head, (0.045, 0.04), kit.skin)
  brush.taper(chest, chest.blend(waist, 0.75), (0.112, 0.086), kit.top)
  brush.disc(joints.hip, 0.106, kit.shorts)
}

fn draw_leg(brush: Brush, joints: [Vector; 3], facing: F64, skin: Str, kit: Kit) {
  [hip, knee, foot] = joints
  toe = foot + (foot - knee).unit().normal() * (0.14 * facing) + (foot - knee) * 0.08
  brush.taper(hip, knee, (0.088, 0.054), skin)
  brush.taper(knee, foot, (0.055, 0.03), skin)
  brush.taper(hip, hip.blend(knee, 0.2), (0.097, 0.086), kit.shorts)
  brush.taper(foot, toe, (0.042, 0.026), kit.shoes)
}

// The arm stops short of a hand that's out of reach, and otherwise bends at the elbow to meet it.
fn draw_arm(brush: Brush, shoulder: Vector, target: Vector, skin: Str) {
  direction = (target - shoulder).unit()
  half = min((target - shoulder).length() / 2.0, arm_bone)
  elbow =
    shoulder + direction * half - direction.normal() * (arm_bone * arm_bone - half * half).sqrt()
  hand = shoulder + direction * (2.0 * half)
  brush.taper(shoulder, elbow, (0.05, 0.037), skin)
  brush.taper(elbow, hand, (0.037, 0.028), skin)
  brush.disc(hand, 0.042, skin)
}

fn draw_head(brush: Brush, joints: Joints, front: Vector, seconds: F64, kit: Kit) {
  up = (joints.head - joints.shoulder).unit()
  knot = joints.head - front * 0.11 + up * 0.06
  tail = knot - front * 0.17 + at(0, 0.035 * (seconds * 24.0).sin() - 0.1)
  brush.taper(knot, tail, (0.05, 0.018), kit.hair)
  brush.disc(joints.head - front * 0.015 + up * 0.015, 0.112, kit.hair)
  brush.disc(joints.head + front * 0.028 - up * 0.018, 0.09, kit.skin)
}
