import ./approach { Approach, running_height }

const tick = 0.002

type Speed = Int where 60 <= it <= 90
type Hundredths = Int where 0 <= it <= 150

data Jump { flight: Flight, ledger: Ledger }

// `speed` is in tenths of a meter a second.
fn take_off(gear: Gear, speed: Int) -> Jump {
  var ledger = Ledger()
  ledger.transfer(:muscle, :height, energy.of_height(running_height))
  ledger.transfer(:muscle, :speed, energy.of_speed(F64(speed) / 10.0))
  flight = Flight(gear, Approach(gear).takeoff_x, 1.0, edit ledger)
  Jump { flight, ledger }
}

fn Jump.step(edit self, swing_at: F64) {
  expect @flight.seconds < 5.0
  @flight.advance(edit @ledger, if @flight.seconds >= swing_at { 1.0 } else { 0.0 }, tick)
}

fn landed(gear: Gear, speed: Int, swing_at: F64) -> Jump {
  var jump = take_off(gear, speed)
  while not jump.flight.has_landed { jump.step(swing_at) }
  jump
}

test "the books match the motion that's drawn" (gear: Gear, speed: Speed, swing: Hundredths) {
  var jump = take_off(gear, speed)
  loop {
    before = jump.flight.center(jump.ledger)
    jump.step(F64(swing) / 100.0)
    if jump.flight.has_landed { return }
    ledger = jump.ledger
    measured_speed = (jump.flight.center(ledger) - before).length() / tick
    expect measured_speed.is_near(ledger.pace(), 0.1)
    squeeze = gear.length() - (jump.flight.pole_top(ledger) - pit.box).length()
    expect gear.strain(squeeze).is_near(energy.joules(ledger.bend), 1.0)
  }
}

test "without a swing, she can't rise above what her run paid for" (gear: Gear, speed: Speed) {
  meters_a_second = F64(speed) / 10.0
  ceiling = 1.05 + meters_a_second * meters_a_second / (2.0 * 9.81)
  jump = landed(gear, speed, 99.0)
  expect 1.05 < jump.flight.peak < ceiling
  expect jump.ledger.returned < jump.ledger.stored
}

fn peak(swing_at: F64) -> F64 { landed(Gear { grip: 400 }, 82, swing_at).flight.peak }

test "a swing adds height, and adds most after a short hang" {
  expect peak(0.2) > peak(0.0) + 0.1
  expect peak(0.2) > peak(0.6) + 0.5
}

test "a slow run on a high grip never reaches the bar" {
  expect landed(Gear { pole: :oak, grip: 460 }, 66, 0.2).flight.x < 0.0
}

test "a fast run on a low grip carries her deep into the pit" {
  expect landed(Gear { pole: :reed, grip: 360 }, 86, 0.2).flight.x > 3.0
}

test "on a pole too soft to lift her, she sinks and doesn't hang in the air" {
  expect landed(Gear { pole: :reed, grip: 387 }, 60, 99.0).flight.seconds < 3.0
  expect landed(Gear { pole: :reed, grip: 441 }, 71, 0.44).flight.seconds < 3.0
  expect landed(Gear { pole: :reed, grip: 460 }, 81, 0.04).flight.seconds < 4.5
}
