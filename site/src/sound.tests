import test_tabs { css, wait }
import ./helpers { good_for, open_game, prompt, sprint, vault_by_keys }

test "sound stays off once it's turned off" with test_tabs {
  tab = open_game()
  tab.click("Turn sound off")
  tab.reload()
  tab.click("Turn sound on")
  expect tab.is_visible("Turn sound off")
}

// It keeps the pitch that each tone starts at.
shared type Listener { pitches: List<F64> = [] }

Listener is Speaker {
  fn play(edit self, from: F64, _to: F64, _seconds: F64, _delay: F64) { @pitches.push(from) }
}

// A perfect run's seven notes, and the pole's groan.
const run_up: List<F64> = [392.0, 440.0, 493.9, 523.3, 587.3, 659.3, 784.0, 190.0]
const fanfare: List<F64> = [523.3, 659.3, 784.0, 1046.5]
const whoosh = 110.0
const sigh = 220.0

test "a clearance gets one fanfare" with test_tabs, Speaker = Listener {} {
  set_time_limit(2m)
  tab = open_game()
  tab.click("Vault 3.10 m")
  vault_by_keys(tab)
  expect prompt(tab) == "Cleared!"
  wait(4s)
  expect Speaker.pitches == run_up + fanfare
}

test "a leg that comes back into the bar is shown and sounded only as a miss"
    with test_tabs, Speaker = Listener {} {
  set_time_limit(2m)
  tab = open_game()
  tab.click("Oak, stiff")
  tab.type("Grip", "420")
  tab.click("Pass to 3.40 m")
  tab.click("Vault 3.40 m")
  sprint(() => tab.press("space"))
  wait(720ms)
  tab.key_down("up")
  wait(4240ms)
  tab.key_down("right")

  var shown = Set<Text>()
  while prompt(tab) != "Replay" {
    shown.add(prompt(tab))
    wait(50ms)
  }

  expect shown == Set.of(["Drag right", "Miss"])
  expect Speaker.pitches == run_up + [whoosh, sigh]
  expect tab.texts(css(".scorecard li")) == ["3.40 m X"]
  expect good_for(tab) == 328
}

test "a retry sounds only the taps that come after it starts"
    with test_tabs, Speaker = Listener {} {
  set_time_limit(2m)
  tab = open_game()
  tab.click("Practice")
  tab.click("Vault 3.10 m")
  vault_by_keys(tab)
  helpers.await_replay(tab)
  tab.click("Watch again")
  helpers.await_replay(tab)
  expect Speaker.pitches == run_up + fanfare + run_up[4..] + fanfare
}

test "nothing is played while the sound is off, or left over for when it's turned on"
    with test_tabs, Speaker = Listener {} {
  set_time_limit(2m)
  tab = open_game()
  tab.click("Turn sound off")
  helpers.vault_well(tab)
  expect Speaker.pitches.is_empty() and tab.texts(css(".scorecard li")) == ["3.10 m O"]

  tab.click("Turn sound on")
  tab.click("Vault 3.40 m")
  tab.press("space")
  wait(1380ms)
  tab.press("space")
  helpers.await_replay(tab)

  // A poor tap's thud, and the pole's groan.
  expect Speaker.pitches == [150.0, 190.0, sigh]
}
