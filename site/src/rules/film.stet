// The frames of a vault, from which its replay, its ghost and its ribbon are drawn.
import ./body { Joints, Pose }
import ./energy { Ledger, joules }
import ./stages { Stage }
import ./vector { Vector, ramp }

// In joules.
pub data Energy { speed: F64, bend: F64, height: F64, lost: F64 }
pub Energy is vector

pub fn Energy.of(ledger: Ledger) -> Energy {
  Energy {
    speed: joules(ledger.speed),
    bend: joules(ledger.bend),
    height: joules(ledger.height),
    lost: joules(ledger.lost),
  }
}

pub fn Energy.in_play(self) -> F64 { @speed + @bend + @height }

pub data Frame {
  seconds: F64,

  // Its place along the ribbon, from 0 to 1. Every vault takes off at the same place.
  along: F64,
  stage: Stage,
  center: Vector,
  pose: Pose,
  pole_tip: Vector,
  pole_top: Vector,
  energy: Energy,
}

pub fn Frame.joints(self) -> Joints { @pose.joints(@center) }

fn Frame.blend(self, next: Frame, share: F64) -> Frame {
  Frame {
    seconds: @seconds + (next.seconds - @seconds) * share,
    along: @along + (next.along - @along) * share,
    stage: @stage,
    center: @center.blend(next.center, share),
    pose: @pose.blend(next.pose, share),
    pole_tip: @pole_tip.blend(next.pole_tip, share),
    pole_top: @pole_top.blend(next.pole_top, share),
    energy: @energy + (next.energy - @energy) * share,
  }
}

// The moment at which `measure`, which only grows through a film, has this value. Beyond either
// end, that's the first or the last frame.
pub fn seek(frames: [Frame], value: F64, measure: fn(Frame) -> F64) -> Frame {
  require not frames.is_empty()

  next = frames.partition_point(frame => measure(frame) <= value)
  if next == 0 { return frames[0] }
  if next == frames.size { return frames[next - 1] }
  share = ramp(value, measure(frames[next - 1]), measure(frames[next]))
  frames[next - 1].blend(frames[next], share)
}
