import ./body { Leg, Pose }
import ./vector { at }

// She lies flat, feet first, with her hand half a meter below her shoulder.
const flat = Leg { thigh: 90, shin: 90 }
const plank = Pose { hand: at(-0.3, -0.5), trunk: 90, lead: flat, trail: flat }

// Slides her along with her back four meters up, until her center is at `end` centimeters.
fn slid_to(end: Int) -> Crossing {
  var crossing = Crossing()
  for x in -100..=end { crossing.watch(plank.joints(at(F64(x) / 100.0, 3.985))) }
  crossing
}

test "the clearance is set by the lowest part of her, here a trailing hand" {
  expect 343 <= slid_to(300).clearance(310) <= 345
}

test "nothing is cleared until all of her is through" {
  expect slid_to(90).has_hit(400) and slid_to(90).clearance(310) == 0
}

test "she hits a bar that she goes through, but not one that she goes over or under" {
  crossing = slid_to(300)
  expect crossing.has_hit(370) and crossing.has_hit(crossing.clearance(310) + 1)
  expect not crossing.has_hit(crossing.clearance(310)) and not crossing.has_hit(420)
}

test "a foot that swings back under the bar afterward is no fault" {
  var crossing = slid_to(300)
  crossing.watch(plank.joints(at(pit.bar_x, 1.0)))
  expect crossing.clearance(310) == slid_to(300).clearance(310)
}

test "a foot that reaches under the bar beforehand costs her only the bars that it hit" {
  var crossing = Crossing()
  for x in [-100, 0, -100] { crossing.watch(plank.joints(at(F64(x) / 100.0, 2.505))) }
  for x in -100..=300 { crossing.watch(plank.joints(at(F64(x) / 100.0, 3.985))) }
  expect not crossing.has_hit(310) and crossing.clearance(310) == slid_to(300).clearance(310)
  expect crossing.has_hit(250) and crossing.clearance(250) == 245
}

// Once she's through, she drops to this many centimeters, and her hand swings back past the plane.
fn swung_back_at(height: Int) -> Crossing {
  var crossing = slid_to(300)
  y = (F64(height) + 0.5) / 100.0
  reaching = Pose { ..plank, hand: at(-0.5, 0) }
  for x in reverse 150..=300 { crossing.watch(reaching.joints(at(F64(x) / 100.0, y))) }
  crossing
}

test "a limb that swings back can hit the bar, and she's good only for a lower one" {
  crossing = swung_back_at(310)
  expect crossing.has_hit(310) and crossing.clearance(310) == 303
  expect not crossing.has_hit(340) and crossing.clearance(340) == slid_to(300).clearance(340)
}

test "she isn't good for a height at which a limb came back, even if the bar was lower" {
  crossing = swung_back_at(345)
  expect not crossing.has_hit(310) and crossing.clearance(310) == 338
}

test "an upright limb is measured, though it goes through between two looks" {
  hanging = Pose { ..plank, hand: at(each(0.0, 0.001, -0.001, 0.03), -0.5) }
  var crossing = Crossing()
  for x in -100..=300 { crossing.watch(hanging.joints(at(F64(x) / 100.0, 3.985))) }
  expect 343 <= crossing.clearance(310) <= 345
}

test "a limb that brushes the side of the bar doesn't hit it" {
  // She hangs straight down beside the bar, a centimeter short of it.
  down = Leg { thigh: 0, shin: 0 }
  hanging = Pose { hand: at(0, 0.5), trunk: 0, lead: down, trail: down }
  var crossing = Crossing()
  for x in 0..=79 { crossing.watch(hanging.joints(at(F64(x) / 100.0, 4.0))) }
  expect not crossing.has_hit(400)
  crossing.watch(hanging.joints(at(0.81, 4.0)))
  expect crossing.has_hit(400)
}
