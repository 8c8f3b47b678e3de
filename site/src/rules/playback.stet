// How fast a vault plays. It takes little more than a second, so it's slowed until she's over the
// top.
import ./film { Frame }
import ./retry { Retry }
import ./vault { Vault, tick_seconds }
import ./vector { ease }

const slowest = 0.3

// A replay starts this many seconds before the takeoff.
const lead_in = 1.0

// The vault's seconds to each real one.
fn tempo(vault: Vault, seconds: F64) -> F64 {
  takeoff = vault.moments.takeoff else return 1.0
  slowing = ease(seconds - takeoff, 0.0, 0.04)
  recovering = ease(seconds - vault.moments.peak, 0.25, 0.55)
  1.0 - (1.0 - slowest) * slowing + 0.5 * recovering * slowing
}

// Plays a live vault on from the moment `seconds`, and returns the new moment.
pub fn play(edit vault: Vault, seconds: F64, real_seconds: F64, retry: Retry? = none) -> F64 {
  claim vault.ticks >= old vault.ticks

  var moment = seconds, left = real_seconds
  while left > 0.0 {
    // Short steps keep the tempo from depending on the screen's frame rate.
    step = min(left, tick_seconds)
    left -= step
    moment += step * tempo(vault, moment)
    while vault.seconds() < moment and not vault.is_finished() {
      if retry is some(kept) { kept.steer(edit vault) }
      vault.tick()
    }
  }

  moment
}

pub fn replay_start(vault: Vault) -> F64 { (vault.moments.takeoff else lead_in) - lead_in }

// The ghost is kept in step, so that the two take off together.
pub fn ghost_frame(ghost: Vault, vault: Vault, seconds: F64) -> Frame {
  ghost.frame_at(seconds - replay_start(vault) + replay_start(ghost))
}

// Moves a replay on, and starts it again after a pause on the last frame.
pub fn advance(vault: Vault, seconds: F64, real_seconds: F64) -> F64 {
  next = seconds + real_seconds * tempo(vault, seconds)
  if next > vault.seconds() + 0.6 { replay_start(vault) } else { next }
}
