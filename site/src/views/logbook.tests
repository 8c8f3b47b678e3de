import test_tabs { BrowserTab, css, role, wait }
import ../helpers {
  await_replay, good_for, listed, miss, open_game, open_practice, play_exactly, prompt, sprint,
  summary, vault_well,
}
import ../rules/gear { Gear }
import ../rules/technique { Technique, perform }

with test_tabs

fn note(tab: BrowserTab) -> List<Text> { tab.texts(css(".note")) }

test "six practice vaults leave the contest as it was, and so does practice after it's over" {
  set_time_limit(6m)
  tab = open_game()
  vault_well(tab)
  miss(tab)
  tab.type("Grip", "390")
  miss(tab)
  second_miss = note(tab)
  expect tab.texts(css(".note h2")) == ["Missed 3.40 m"]

  tab.click("Practice")
  expect note(tab) == second_miss and tab.value("Bar") == "340" and tab.is_visible("Vault 3.40 m")
  expect tab.texts(css(".scoreboard dt")) == ["Practice", "Record"]
  expect tab.count(css(".misses")) == 0 and tab.count(css(".scorecard")) == 0
  tab.type("Bar", "250")
  tab.click("Ash, firm")
  for _ in 0..2 { vault_well(tab) }
  expect tab.texts(css(".note h2")) == ["Cleared 2.50 m"]
  good = "Ash at 3.90 m Good for {meters(good_for(tab))}"
  for _ in 0..4 { miss(tab) }
  expect listed(tab) == List<Text>.filled(4, "Ash at 3.90 m Never got past the bar") + [good]

  tab.click("Back to the contest")
  expect tab.is_visible("Vault 3.40 m") and tab.is_visible(role(:img, "2 of 3 misses"))
  expect tab.texts(css("#score")) == ["3.10 m"] and note(tab) == second_miss
  expect tab.texts(css(".scorecard li")) == ["3.10 m O", "3.40 m XX"]
  expect tab.attribute("Ash, firm", "aria-pressed") == "true"
  miss(tab)
  expect prompt(tab) == "Contest over"

  tab.click("Practice")
  expect listed(tab).is_empty() and prompt(tab) == "Replay" and tab.count(css(".result")) == 0
  miss(tab)
  tab.click("Back to the contest")
  expect prompt(tab) == "Contest over" and tab.texts(css(".result p")) == ["You cleared 3.10 m"]
}

test "a practice vault of 5.13 m is no best and no record, here, in another tab or after a reload" {
  set_time_limit(4m)
  other = open_game()
  other.hide()
  gear = Gear { pole: :oak, grip: 440 }
  tab = open_practice(gear)
  tab.type("Bar", "500")
  tab.click("Vault 5.00 m")
  play_exactly(tab, perform(Technique {}, gear, 500))
  expect tab.texts(css(".note h2")) == ["Cleared 5.00 m"]
  expect summary(tab) == "Good for 5.13 m. The ghost is the coach's 4.29 m."
  expect tab.texts(css(".advice strong")) == ["The rise lost most: 2 cm."]

  expect_no_best(tab)
  tab.click("Back to the contest")
  expect_no_best(tab)
  tab.click("Practice")
  tab.reload()
  expect tab.is_visible(role(:img, "1 of 3 misses")) and tab.value("Grip") == "440"
  expect_no_best(tab)
  tab.hide()
  other.show()
  expect_no_best(other)
}

fn expect_no_best(tab: BrowserTab) {
  miss(tab)
  expect summary(tab).ends_with("The ghost is the coach's 4.29 m.")
  expect tab.count(css("#record")) == 0
}

test "her own best is still called that, after a higher vault in practice" {
  set_time_limit(3m)
  tab = open_game()
  tab.type("Grip", "390")
  vault_well(tab)
  best = good_for(tab)
  tab.click("Practice")
  tab.type("Grip", "400")
  tab.type("Bar", "400")
  vault_well(tab)
  expect good_for(tab) > best and summary(tab).ends_with(" m. The ghost is your {meters(best)}.")
  expect tab.is_visible("The pale ghost is your best vault")
    and tab.texts(css("#record")) == ["3.10 m"]
}

test "Stop and Escape abandon a practice vault, whether or not she has set off" {
  set_time_limit(2m)
  tab = open_practice(Gear {})
  miss(tab)
  before = note(tab)
  for (is_off, is_by_key) in [(false, false), (false, true), (true, false), (true, true)] {
    tab.click("Vault 4.00 m")
    expect tab.is_visible(role(:button, "Stop"))
    if is_off {
      tab.press("space")
      wait(500ms)
      expect tab.is_disabled("Bar") and tab.is_disabled("Back to the contest")
    }

    if is_by_key { tab.press("escape") } else { tab.click("Stop") }
    expect prompt(tab) == "Replay" and note(tab) == before and listed(tab).size == 1
    expect tab.is_focused("Vault 4.00 m") and not tab.is_visible(role(:button, "Stop"))
  }
}

test "in a contest, Escape does nothing and practice waits until she has landed" {
  set_time_limit(2m)
  tab = open_game()
  tab.click("Vault 3.10 m")
  sprint(() => tab.press("space"))
  wait(300ms)
  tab.press("escape")
  expect prompt(tab) == "Hang…"
    and tab.is_disabled("Practice")
    and not tab.is_visible(role(:button, "Stop"))
  await_replay(tab)
  expect tab.is_enabled("Practice") and tab.texts(css(".scorecard li")) == ["3.10 m X"]
}

test "she can go to practice from the top of the runway, and comes back there" {
  set_time_limit(2m)
  tab = open_game()
  miss(tab)
  missed = note(tab)
  tab.click("Vault 3.10 m")
  tab.click("Practice")
  expect prompt(tab) == "Replay" and note(tab) == missed
  tab.type("Bar", "550")
  tab.click("Vault 5.50 m")
  tab.click("Back to the contest")
  expect prompt(tab) == "Tap to set off" and tab.is_visible("Bar at 3.10 m")
}

test "her last run is still the newest one while an earlier vault is replayed" {
  set_time_limit(2m)
  tab = open_practice(Gear {})
  tab.click("Watch again")
  await_replay(tab)
  miss(tab)
  tab.click(listed(tab)[1])
  expect tab.count(css(".change")) == 1 and tab.has_text(css("#needed"), "Her last was 6.9 m/s.")
}
