// How the bar is judged. Whole vaults are set beside measures of their own, which share nothing
// with crossing.stet.
import ./body { Joints }
import ./gear { Gear, Pole }
import ./poses
import ./technique { Technique, perform }
import ./trials { Share, between, reach, sound, suited }
import ./vault { Vault }
import ./vector { Vector }

test "the bar falls when it's a centimeter above her reach, and not before" {
  reached = reach(sound)
  expect perform(sound, suited, reached).moments.hit is none
  expect perform(sound, suited, reached + 1).moments.hit is not none
}

fn ends_of(joints: Joints) -> List<Vector> {
  [joints.hand, joints.head, joints.shoulder, joints.hip]
    + [joints.lead_knee, joints.lead_foot, joints.trail_knee, joints.trail_foot]
}

// For each of her joints, the heights in centimeters at which it passes the uprights, either way.
fn passes(technique: Technique, edit vault: Vault) -> List<List<F64>> {
  var heights = List.filled(8, List<F64>())
  while not vault.is_finished() {
    before = ends_of(vault.frame().joints())
    technique.steer(edit vault)
    vault.tick()
    for i, now in ends_of(vault.frame().joints()) {
      if (now.x < 0.8) == (before[i].x < 0.8) { continue }
      heights[i].push(100.0 * before[i].blend(now, (0.8 - before[i].x) / (now.x - before[i].x)).y)
    }
  }

  heights
}

test "she's never credited with a bar that one of her joints would have hit" {
  technique = Technique {
    ..sound,
    swing_delay: each(0.1, 0.3),
    turn_lead: each(-9.0, 0.3, 0.45, 0.6),
  }

  var vault = Vault(Gear { pole: each(Pole.all), grip: each(380, 420) }, 400)
  joints = passes(technique, edit vault)
  bar = F64(vault.splits.reached)

  // A limb is 14 cm thick.
  for heights in joints {
    expect bar == 0.0 or (heights.any(y => y > bar) and heights.all(y => (y - bar).abs() >= 6.99))
  }
}

// Which side of a bone the bar is on, or none if it's beyond either end.
fn side_of(bar: Vector, bone: (Vector, Vector)) -> Bool? {
  (along, to_bar) = (bone.1 - bone.0, bar - bone.0)
  share = (to_bar.x * along.x + to_bar.y * along.y) / (along.length() * along.length())
  if 0.0 <= share <= 1.0 { along.x * to_bar.y > along.y * to_bar.x } else { none }
}

// Plays a vault to its end, and says whether one of her bones ever went through its bar.
fn goes_through_bar(technique: Technique, edit vault: Vault) -> Bool {
  bar = Vector { x: 0.8, y: F64(vault.bar) / 100.0 }
  var has_gone_through = false, last_sides = List<Bool?>()
  while not vault.is_finished() {
    technique.steer(edit vault)
    vault.tick()
    if vault.flight is none { continue }
    sides = vault.frame().joints().bones().map(bone => side_of(bar, bone))
    for i, last in last_sides {
      if last is some(side) and sides[i] == (not side) { has_gone_through = true }
    }

    last_sides = sides
  }

  has_gone_through
}

test "a leg that has gone over doesn't swing back through a bar that she's credited with" {
  early_turn = Technique { plant_error: -0.2, swing_delay: 0.26, turn_lead: 0.65 }
  (technique, gear, bar) = each(
    (Technique { stride_error: 0.85, plant_error: -0.45 }, Gear { grip: 375 }, 370),
    (early_turn, Gear { pole: :oak, grip: 415 }, 485),
  )

  var vault = Vault(gear, bar)
  expect not goes_through_bar(technique, edit vault) or vault.splits.reached < bar
}

test "a turn so late that her legs come back into the bar is a miss" {
  late_turn = Technique { ..sound, swing_delay: 0.34, turn_lead: 0.0 }
  var vault = Vault(Gear { grip: 425 }, 340)
  expect goes_through_bar(late_turn, edit vault) and vault.moments.hit is not none
  expect vault.splits.reached < 340 < reach(late_turn, vault.gear)
}

test "however she vaults, a bar that any of her goes through falls and doesn't count" (
  gear: Gear,
  swing: Share,
  turn: Share,
) {
  technique = Technique {
    swing_delay: between(0.0, 0.5, swing),
    turn_lead: between(0.2, 0.9, turn),
  }

  reached = reach(technique, gear)
  if reached < 310 { return }
  for spare in [-10, 0, 10, 30, 60, 90] {
    var vault = Vault(gear, max(310, reached - spare))
    if goes_through_bar(technique, edit vault) {
      expect vault.splits.reached < vault.bar and vault.moments.hit is not none
    }
  }
}

test "a well-timed vault clears the lower bars too, unless a foot hits one on the way up" (
  gear: Gear,
  swing: Share,
  turn: Share,
) {
  technique = Technique {
    swing_delay: between(0.15, 0.28, swing),
    turn_lead: between(0.37, 0.47, turn),
  }

  reached = reach(technique, gear)
  if reached < 310 { return }
  path = path_of(technique, gear)
  way_up = path[..path.find_where(her => her.hip.x >= 0.8) else panic("she got past the bar")]
  for spare in [10, 30, 60, 90] {
    var vault = Vault(gear, max(310, reached - spare))
    if not stays_clear_of(Vector { x: 0.8, y: F64(vault.bar) / 100.0 }, way_up) { continue }
    expect not goes_through_bar(technique, edit vault) and vault.splits.reached == reached
  }
}

// Where she is at each tick in the air. The bar makes no difference to that.
fn path_of(technique: Technique, gear: Gear) -> List<Joints> {
  var vault = Vault(gear, 400), path = List<Joints>()
  while not vault.is_finished() {
    technique.steer(edit vault)
    vault.tick()
    if vault.flight is not none { path.push(vault.frame().joints()) }
  }

  path
}

fn distance_to(bar: Vector, bone: (Vector, Vector)) -> F64 {
  (along, to_bar) = (bone.1 - bone.0, bar - bone.0)
  share = (to_bar.x * along.x + to_bar.y * along.y) / (along.length() * along.length())
  (to_bar - along * share.clamp(0.0, 1.0)).length()
}

// The bar falls at 7 cm, and a limb can come a little nearer between two ticks.
fn stays_clear_of(bar: Vector, path: [Joints]) -> Bool {
  path.all(her => {
    (her.hip - bar).length() > 1.3 or her.bones().all(bone => distance_to(bar, bone) > 0.08)
  })
}

// Whether her hips went clockwise round the bar, from the runway to beyond the top.
fn goes_round(bar: Vector, path: [Joints]) -> Bool {
  var degrees = (path[0].hip - bar).angle().to_degrees().floor_mod(360.0)
  for her in path {
    degrees += ((her.hip - bar).angle().to_degrees() - degrees + 180.0).floor_mod(360.0) - 180.0
  }

  degrees < 90.0
}

// Any bar that she stays clear of stays up, and she's good for it just if she went over it.
fn expect_fair_judging(technique: Technique, gear: Gear) {
  path = path_of(technique, gear)
  good_for = perform(technique, gear, 900).splits.reached
  for height in 250..=550 by 15 {
    bar = Vector { x: 0.8, y: F64(height) / 100.0 }
    if not stays_clear_of(bar, path) { continue }
    vault = perform(technique, gear, height)
    is_over = goes_round(bar, path)
    expect vault.moments.hit is none and (vault.verdict == :cleared) == is_over
    expect vault.splits.reached == good_for and (good_for >= height) == is_over
  }
}

test "however she vaults, a bar that she doesn't hit stays up, and counts if she went over it" (
  gear: Gear,
  stride: Share,
  swing: Share,
  turn: Share,
) {
  set_time_limit(2m)
  technique = Technique {
    stride_error: between(0.0, 0.8, stride),
    swing_delay: between(0.0, 0.6, swing),
    turn_lead: between(-0.2, 0.9, turn),
  }

  expect_fair_judging(technique, gear)
}

test "a late swing is judged fairly, though her feet may reach between the uprights on the way up" {
  set_time_limit(2m)
  gear = Gear { pole: each(Pole.all), grip: each(380, 420, 440) }
  expect_fair_judging(Technique { swing_delay: each(0.3, 0.36, 0.42, 0.48) }, gear)
}

test "in any pose, none of her is as far from her center of mass as the judge allows for" (
  progress: Share,
  bracing: Share,
) {
  landing = each(poses.crouching, poses.lying, poses.lying_turned)
  pose = poses.vaulting(between(0.0, 2.0, progress)).blend(landing, between(0.0, 1.0, bracing))

  // A limb is 14 cm thick.
  for end in ends_of(pose.joints(Vector {})) { expect end.length() + 0.07 < longest_reach }
}
