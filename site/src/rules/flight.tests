import ./approach { Approach, running_height }
import ./gear { Pole }
import ./trials { Share, between }

const tick = 0.002

type Speed = Int where 60 <= it <= 90

// A drawn moment to swing or to turn, in seconds after the takeoff.
fn moment(share: Share) -> F64 { between(0.0, 1.5, share) }

data Jump { flight: Flight, ledger: Ledger }

// `speed` is in tenths of a meter a second.
fn take_off(gear: Gear, speed: Int) -> Jump {
  var ledger = Ledger()
  ledger.transfer(:muscle, :height, energy.of_height(running_height))
  ledger.transfer(:muscle, :speed, energy.of_speed(F64(speed) / 10.0))
  flight = Flight(gear, Approach(gear).takeoff_x, 1.0, edit ledger)
  Jump { flight, ledger }
}

fn Jump.step(edit self, swing_at: F64, turn_at: F64 = 99.0) {
  expect @flight.seconds < 5.0
  aim = if @flight.seconds >= turn_at {
    2.0
  } else if @flight.seconds >= swing_at {
    1.0
  } else {
    0.0
  }

  @flight.advance(edit @ledger, aim, tick)
}

fn landed(gear: Gear, speed: Int, swing_at: F64) -> Jump {
  var jump = take_off(gear, speed)
  while not jump.flight.has_landed { jump.step(swing_at) }
  jump
}

test "the books match the motion that's drawn" (
  gear: Gear,
  speed: Speed,
  swing: Share,
  turn: Share?,
) {
  var jump = take_off(gear, speed)
  loop {
    before = jump.flight.center(jump.ledger)
    jump.step(moment(swing), turn_at: turn.map(moment) else 99.0)
    if jump.flight.has_landed { return }
    ledger = jump.ledger
    measured_speed = (jump.flight.center(ledger) - before).length() / tick
    expect measured_speed.is_near(ledger.pace(), 0.1)
    squeeze = gear.length() - (jump.flight.pole_top(ledger) - pit.box).length()
    expect gear.strain(squeeze).is_near(energy.joules(ledger.bend), 1.0)
  }
}

// Her hand, measured from her center of mass.
fn Jump.reach(self) -> Vector { @flight.joints(@ledger).hand - @flight.center(@ledger) }

// The joules that her muscles add between takeoff and landing. No step may add more than the pole's
// force times the distance that she moved her hand.
fn effort_in_the_air(gear: Gear, speed: Int, swing_at: F64, turn_at: F64) -> F64 {
  var jump = take_off(gear, speed)
  run_work = jump.ledger.worked
  while not jump.flight.has_landed {
    before = copy jump
    jump.step(swing_at, turn_at: turn_at)
    moved = (jump.reach() - before.reach()).length()
    squeeze = gear.length() - (before.flight.pole_top(before.ledger) - pit.box).length()
    force = if before.flight.is_on_pole() { gear.force(squeeze + moved) } else { 0.0 }
    expect energy.joules(jump.ledger.worked - before.ledger.worked) <= force * moved + 0.001
  }

  energy.joules(jump.ledger.worked - run_work)
}

test "in the air, her muscles add no more than a push on the pole could" (
  gear: Gear,
  speed: Speed,
  swing: Share,
  turn: Share,
) {
  expect effort_in_the_air(gear, speed, moment(swing), moment(turn)) < 1350.0
}

test "if she only hangs, her muscles add nothing on any pole" {
  gear = Gear { pole: each(Pole.all), grip: each(360, 410, 460) }
  expect effort_in_the_air(gear, each(69, 86), 99.0, 99.0) == 0.0
}

// This was the most in a survey of 30,000 flights.
test "her hardest pull adds about 1,300 J" {
  expect effort_in_the_air(Gear { pole: :willow, grip: 360 }, 66, 0.2, 0.2).is_near(1304.0, 5.0)
}

test "without a swing, she can't rise above what her run paid for" (gear: Gear, speed: Speed) {
  meters_a_second = F64(speed) / 10.0
  ceiling = 1.05 + meters_a_second * meters_a_second / (2.0 * 9.81)
  jump = landed(gear, speed, 99.0)
  expect 1.05 < jump.flight.peak < ceiling
  expect jump.ledger.returned < jump.ledger.stored
}

fn peak(swing_at: F64) -> F64 { landed(Gear { grip: 400 }, 82, swing_at).flight.peak }

test "a swing adds height, and adds most after a short hang" {
  expect peak(0.2) > peak(0.0) + 0.1
  expect peak(0.2) > peak(0.6) + 0.5
}

test "a slow run on a high grip never reaches the bar" {
  expect landed(Gear { pole: :oak, grip: 460 }, 66, 0.2).flight.x < 0.0
}

test "a fast run on a low grip carries her deep into the pit" {
  expect landed(Gear { pole: :reed, grip: 360 }, 86, 0.2).flight.x > 3.0
}

test "on a pole too soft to lift her, she sinks and doesn't hang in the air" {
  expect landed(Gear { pole: :reed, grip: 387 }, 60, 99.0).flight.seconds < 3.0
  expect landed(Gear { pole: :reed, grip: 441 }, 71, 0.44).flight.seconds < 3.0
  expect landed(Gear { pole: :reed, grip: 460 }, 81, 0.04).flight.seconds < 4.5
}

test "on a pole that lifts her at a crawl, she lets go after three and a half seconds" {
  flight = landed(Gear { pole: :reed, grip: 445 }, 71, 1.42).flight
  expect (flight.release?.seconds else 0.0).is_near(3.5, 0.005) and flight.seconds < 4.5
}

// Over the next tick, her course changes by her weight, her steering and the pole's push, and by
// nothing else. The push is worked out from how the pole's energy grows with its bend.
fn Jump.expect_push_of_bend(self, gear: Gear) {
  chord = @flight.pole_top(@ledger) - pit.box
  squeeze = gear.length() - chord.length()
  newtons = (gear.strain(squeeze + 1e-6) - gear.strain(squeeze - 1e-6)) / 2e-6
  across = @flight.heading.normal()
  steering = across * (across.x * @flight.steering(@ledger) * ramp(@ledger.pace(), 0.5, 1.5))
  expected =
    @flight.velocity(@ledger) + (at(0, -9.81) + chord.unit() * (newtons / 60.0) + steering) * tick

  var next = copy self
  next.flight.advance(edit next.ledger, 0.0, tick)
  expect (next.flight.heading * expected.length() - expected).length() < 1e-5
}

// Checks the push until she lets go, and returns how far through the motion she got by then.
fn check_pushes(gear: Gear, speed: Int, swing_at: F64, turn_at: F64) -> F64 {
  var jump = take_off(gear, speed)
  while jump.flight.is_on_pole() {
    jump.expect_push_of_bend(gear)
    jump.step(swing_at, turn_at: turn_at)
  }

  jump.flight.progress
}

test "however she moves, the pole pushes with the force that its bend gives" (
  gear: Gear,
  speed: Speed,
  swing: Share,
  turn: Share,
) {
  _ = check_pushes(gear, speed, moment(swing), moment(turn))
}

test "every pole pushes with the force that its bend gives, from the hang to late in the turn" {
  expect check_pushes(Gear { pole: each(Pole.all), grip: 460 }, 86, 0.2, 0.2) > 1.8
}
