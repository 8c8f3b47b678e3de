// How fast a vault plays. It takes little more than a second, so it's slowed until she's over the
// top.
import ./vault { Vault }
import ./vector { ease }

const slowest = 0.3

// A replay starts this many seconds before the takeoff.
const lead_in = 1.0

// The vault's seconds to each real one.
pub fn tempo(vault: Vault, seconds: F64) -> F64 {
  takeoff = vault.moments.takeoff else return 1.0
  slowing = ease(seconds - takeoff, 0.0, 0.04)
  recovering = ease(seconds - vault.moments.peak, 0.25, 0.55)
  1.0 - (1.0 - slowest) * slowing + 0.5 * recovering * slowing
}

pub fn replay_start(vault: Vault) -> F64 { (vault.moments.takeoff else lead_in) - lead_in }

// Moves a replay on, and starts it again after a pause on the last frame.
pub fn advance(vault: Vault, seconds: F64, real_seconds: F64) -> F64 {
  next = seconds + real_seconds * tempo(vault, seconds)
  if next > vault.seconds() + 0.6 { replay_start(vault) } else { next }
}
