// Vaults that nobody steers by hand, such as the coach's.
import ./approach { plant_mark }
import ./gear { Gear }
import ./poses
import ./timing
import ./vault { Vault, inverted_aim, turned_aim }

pub data Technique {
  // How many meters late she taps, or none if she doesn't.
  stride_error: F64? = 0.0,
  plant_error: F64? = 0.0,

  // She swings this many seconds after takeoff, and turns this many before she gets to the bar.
  swing_delay: F64 = timing.swing_delay,
  turn_lead: F64 = timing.turn_lead,
}

pub fn perform(technique: Technique, gear: Gear, bar: Int) -> Vault {
  var vault = Vault(gear, bar)
  while not vault.is_finished() {
    technique.steer(edit vault)
    vault.tick()
  }

  vault
}

pub fn Technique.steer(self, edit vault: Vault) {
  seconds = vault.flight?.seconds else return @tap(edit vault)
  if seconds < @swing_delay { return }
  is_turning = vault.progress() > poses.inverted or (vault.seconds_to_bar() else 0.0) <= @turn_lead
  vault.obey(:aim(if is_turning { turned_aim } else { inverted_aim }))
}

fn Technique.tap(self, edit vault: Vault) {
  mark = vault.approach.nearest_mark() else return
  error = (if mark == plant_mark { @plant_error } else { @stride_error }) else return
  is_due = vault.approach.x >= vault.approach.beat_x(mark) + error
  if is_due and vault.approach.taps[mark] is none { vault.obey(:tap) }
}
