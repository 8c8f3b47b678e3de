// What the coach noticed along the way.
import ./energy { Ledger }
import ./flight { Flight }
import ./poses { turn_begun }
import ./timing { SwingTimer }

pub data Moments {
  // These three are in seconds after she set off.
  takeoff: F64? = none,
  hit: F64? = none,
  peak: F64 = 0.0,

  swing: SwingTimer = SwingTimer(),

  // The turn's start, in seconds before the bar.
  turn_lead: F64? = none,
  run_speed: F64 = 0.0,
  progress_off_the_pole: F64 = 0.0,
  peak_x: F64 = 0.0,
}

// Watches one tick in the air, which ends at the moment `now`.
pub fn Moments.watch(edit self, now: F64, before: Flight, after: Flight, ledger: Ledger) {
  @swing.watch(before, after)
  if before.progress <= turn_begun < after.progress { @turn_lead = after.seconds_to_bar(ledger) }
  if after.peak > before.peak { (@peak, @peak_x) = (now, after.center(ledger).x) }
  if before.is_on_pole() { @progress_off_the_pole = after.progress }
}
