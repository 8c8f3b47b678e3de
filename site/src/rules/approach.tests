fn Approach.run_to(edit self, x: F64) { @advance(x - @x) }

test "six perfect taps take her from a jog to a sprint" {
  var approach = Approach(Gear {})
  for mark in 0..stride_marks {
    approach.run_to(approach.beat_x(mark) + 0.2)
    approach.tap()
  }

  expect approach.earned_speed().is_near(8.58, 1e-9)
}

test "a tap is worth less the further it is from the beat, on either side" {
  expect Tap { error: 0.825 }.quality().is_near(0.5, 1e-9)
  expect Tap { error: -0.825 }.quality().is_near(0.5, 1e-9)
  expect Tap { error: -1.5 }.quality() == 0.0
}

test "hammering earns nothing" {
  var approach = Approach(Gear {})
  while not approach.is_done() {
    approach.advance(0.3)
    approach.tap()
  }

  expect approach.earned_speed().is_near(6.9, 1e-9) and approach.quality(plant_mark) == 0.0
}

test "a tap as she sets off doesn't use up the first mark" {
  var approach = Approach(Gear {})
  approach.tap()
  expect approach.taps.all(tap => tap is none)
}

test "the pole keeps its length, and reaches the box just as she takes off" (gear: Gear) {
  var approach = Approach(gear)
  loop {
    hand = approach.pose().joints(at(approach.x, running_height)).hand
    tip = approach.pole_tip(hand)
    expect (tip - hand).length().is_near(gear.length(), 1e-6)
    if approach.is_done() {
      expect (tip - pit.box).length() < 0.001
      return
    }

    expect tip.x < 0.0
    approach.advance(0.25)
  }
}
