// The frames of a vault, from which its replay, its ghost and its ribbon are drawn.
import ./approach { Approach, running_height }
import ./body { Joints, Pose }
import ./energy { Ledger, joules }
import ./flight { Flight }
import ./pit
import ./stages { Stage }
import ./vector { Vector, at, ramp }

// The run takes up this much of the ribbon. Each second in the air then takes the same share of it,
// until there's only the tail left.
const run_share = 0.2
const share_a_second = 1.0 / 3.0
const tail_share = 0.2

// In joules.
pub data Energy { speed: F64, bend: F64, height: F64, lost: F64 }
pub Energy is vector

fn Energy.of(ledger: Ledger) -> Energy {
  Energy {
    speed: joules(ledger.speed),
    bend: joules(ledger.bend),
    height: joules(ledger.height),
    lost: joules(ledger.lost),
  }
}

pub fn Energy.in_play(self) -> F64 { @speed + @bend + @height }

pub data Frame {
  seconds: F64,

  // Its place along the ribbon, from 0 to 1. Every vault takes off at the same place.
  along: F64,
  stage: Stage,
  center: Vector,
  pose: Pose,
  pole_tip: Vector,
  pole_top: Vector,
  energy: Energy,
}

pub fn Frame.on_the_runway(
  seconds: F64,
  stage: Stage,
  approach: Approach,
  ledger: Ledger,
) -> Frame {
  center = at(approach.x, running_height)
  pose = approach.pose()
  hand = pose.joints(center).hand
  Frame {
    seconds,
    along: run_share * ramp(center.x, approach.start_x(), approach.takeoff_x),
    stage,
    center,
    pose,
    pole_tip: approach.pole_tip(hand),
    pole_top: hand,
    energy: Energy.of(ledger),
  }
}

pub fn Frame.in_the_air(seconds: F64, stage: Stage, flight: Flight, ledger: Ledger) -> Frame {
  Frame {
    seconds,
    along: place_on_ribbon(flight.seconds),
    stage,
    center: flight.center(ledger),
    pose: flight.pose(ledger),
    pole_tip: pit.box,
    pole_top: flight.pole_top(ledger),
    energy: Energy.of(ledger),
  }
}

// In the tail, time is squeezed ever tighter, so that the slowest vault fits.
fn place_on_ribbon(seconds_in_the_air: F64) -> F64 {
  even = run_share + share_a_second * seconds_in_the_air
  into_tail = even - (1.0 - tail_share)
  if into_tail <= 0.0 { even } else { 1.0 - tail_share * tail_share / (tail_share + into_tail) }
}

pub fn Frame.joints(self) -> Joints { @pose.joints(@center) }

fn Frame.blend(self, next: Frame, share: F64) -> Frame {
  Frame {
    seconds: @seconds + (next.seconds - @seconds) * share,
    along: @along + (next.along - @along) * share,
    stage: @stage,
    center: @center.blend(next.center, share),
    pose: @pose.blend(next.pose, share),
    pole_tip: @pole_tip.blend(next.pole_tip, share),
    pole_top: @pole_top.blend(next.pole_top, share),
    energy: @energy + (next.energy - @energy) * share,
  }
}

// The moment at which `measure`, which only grows through a film, has this value. Beyond either
// end, that's the first or the last frame.
pub fn seek(frames: [Frame], value: F64, measure: fn(Frame) -> F64) -> Frame {
  require not frames.is_empty()

  next = frames.partition_point(frame => measure(frame) <= value)
  if next == 0 { return frames[0] }
  if next == frames.size { return frames[next - 1] }
  share = ramp(value, measure(frames[next - 1]), measure(frames[next]))
  frames[next - 1].blend(frames[next], share)
}
