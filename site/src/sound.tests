import test_tabs { wait }
import ./helpers { open_game, prompt, vault_by_keys }

test "sound stays off once it's turned off" with test_tabs {
  tab = open_game()
  tab.click("Turn sound off")
  tab.reload()
  tab.click("Turn sound on")
  expect tab.is_visible("Turn sound off")
}

// It keeps the pitch that each tone starts at.
shared type Listener { pitches: List<F64> = [] }

Listener is Speaker {
  fn play(edit self, from: F64, _to: F64, _seconds: F64, _delay: F64) { @pitches.push(from) }
}

// A perfect run's seven notes, and the pole's groan.
const run_up: List<F64> = [392.0, 440.0, 493.9, 523.3, 587.3, 659.3, 784.0, 190.0]
const fanfare: List<F64> = [523.3, 659.3, 784.0, 1046.5]

test "a clearance gets one fanfare" with test_tabs, Speaker = Listener {} {
  set_time_limit(2m)
  tab = open_game()
  tab.click("Vault 3.10 m")
  vault_by_keys(tab)
  expect prompt(tab) == "Cleared!"
  wait(4s)
  expect Speaker.pitches == run_up + fanfare
}
