// When she should swing and turn, and the rule for when a swing began.
import ./flight { Flight }

// The best moment to swing, in seconds after the takeoff, which is when the ring closes. The note
// finds no fault with a swing from the earliest to the latest.
pub const swing_delay = 0.2
pub const earliest_swing = 0.12
pub const latest_swing = 0.3

expect earliest_swing < swing_delay < latest_swing

// The same for the turn, in seconds before the bar.
pub const turn_lead = 0.45
pub const earliest_turn = 0.48
pub const latest_turn = 0.37

expect earliest_turn > turn_lead > latest_turn

// The swing begins with the stroke that takes her this far. Any before it was a slip. A stroke ends
// when she's still for this many seconds, which is about a tenth of one on screen.
const swing_meant = 1.0 / 3.0
const pause_seconds = 0.03

// When she began to move her body, and when she last did, in seconds after the takeoff.
data Stroke { start: F64, end: F64 }

// `start` is in seconds after the takeoff, and is none until she has really swung.
pub type SwingTimer { stroke: Stroke? = none, pub readonly start: F64? = none }

pub fn SwingTimer.new() -> SwingTimer { SwingTimer {} }

pub fn SwingTimer.watch(edit self, before: Flight, after: Flight) {
  if before.progress >= swing_meant or after.progress <= before.progress { return }
  var began = before.seconds
  if @stroke is some(last) and before.seconds - last.end < pause_seconds { began = last.start }
  @stroke = Stroke { start: began, end: after.seconds }
  if after.progress >= swing_meant { @start = began }
}
