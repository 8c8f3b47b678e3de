import test_tabs { BrowserTab, becomes_true, css, wait }
import ./helpers { await_replay, good_for, joules, miss, open_game, prompt, sprint, vault_by_keys }

with test_tabs

test "a whole vault can be played from the keyboard" {
  set_time_limit(2m)
  tab = open_game()
  tab.press("enter")
  wait(2s)
  expect prompt(tab) == "Tap to set off" and joules(tab)[0] == 0.0
  vault_by_keys(tab)
  expect prompt(tab) == "Cleared!"
  wait(4s)
  expect tab.is_focused("Vault 3.40 m")
}

test "perfect taps bring her to the plant at 8.58 m/s" {
  set_time_limit(2m)
  tab = open_game()
  tab.click("Vault 3.10 m")
  sprint(() => tab.press("space"))

  // 60 kg × 8.58² / 2
  expect joules(tab)[0] == 2208.0 and prompt(tab) == "Plant on the pink"
}

test "she waits while the tab is hidden" {
  set_time_limit(2m)
  tab = open_game()
  tab.click("Vault 3.10 m")
  tab.press("space")
  wait(1s)
  tab.hide()
  wait(1m)
  tab.show()
  wait(500ms)
  expect prompt(tab) == "Tap on each mark"
}

test "Space that's still held from the plant doesn't skip the replay" {
  set_time_limit(2m)
  tab = open_game()
  tab.click("Vault 3.10 m")
  tab.key_down("space")
  wait(13s)
  tab.key_repeat("space")
  tab.key_up("space")
  expect tab.is_visible("Vault 3.10 m")
}

test "↑ that's already down as she takes off swings her" {
  set_time_limit(2m)
  tab = open_game()
  tab.click("Vault 3.10 m")
  sprint(() => tab.press("space"))
  tab.key_down("up")
  wait(8s)
  expect tab.has_text(css(".note h2"), "Cleared")
    and not tab.has_text(css(".advice"), "never swung")
}

test "↑ that's down before the takeoff is told to hang longer" {
  set_time_limit(2m)
  tab = open_game()
  tab.type("Grip", "400")
  tab.click("Vault 3.10 m")
  sprint(() => tab.press("space"))
  tab.key_down("up")
  expect becomes_true(5s, () => prompt(tab) == "Drag right")
  wait(250ms)
  tab.key_down("right")
  await_replay(tab)
  expect tab.has_text(css(".advice"), "Hang a moment longer")
}

test "a nudge of the mouse doesn't stop a swing that ↑ is holding" {
  set_time_limit(2m)
  tab = open_game()
  tab.click("Vault 3.10 m")
  sprint(() => tab.press("space"))
  wait(600ms)
  tab.key_down("up")
  wait(200ms)
  for x in [300.0, 301.0] { tab.point_at(css("#scene"), x, 300.0) }
  wait(7s)
  expect tab.has_text(css(".note h2"), "Cleared")
}

test "a key that's down counts from the takeoff, however long ago it was pressed" {
  set_time_limit(2m)
  tab = open_game()
  tab.click("Vault 3.10 m")
  taps_before_key = each(0, 4)
  var taps = 0
  sprint(() => {
    if taps == taps_before_key { tab.key_down("up") }
    tab.press("space")
    taps += 1
  })

  // Her quickest swing takes two seconds on screen.
  wait(2300ms)
  expect prompt(tab) is "Ride it…" | "Drag right"
}

fn tab_to(tab: BrowserTab, target: Str, key: Str = "tab") {
  for _ in 0..20 {
    if tab.is_focused(target) { return }
    tab.press(key)
  }

  expect tab.is_focused(target)
}

test "while she waits, Space presses a button that was tabbed to, but not one that was clicked" {
  set_time_limit(2m)
  tab = open_game()
  tab.click("Vault 3.10 m")
  tab_to(tab, "Practice")
  tab.press("space")
  expect tab.is_visible("Back to the contest")
  tab.click("Back to the contest")
  expect tab.count(css(".scorecard li")) == 0

  tab_to(tab, "Pass to 3.40 m")
  tab.press("space")
  wait(500ms)
  expect tab.is_visible("Bar at 3.40 m") and prompt(tab) == "Tap to set off"

  tab.click("Ash, firm")
  tab.press("space")
  wait(500ms)
  expect prompt(tab) == "Tap on each mark" and tab.attribute("Ash, firm", "aria-pressed") == "true"
}

// The gear can be changed at any other time.
fn is_on_her_way(tab: BrowserTab) -> Bool { tab.is_disabled("Grip") }

test "wherever Tab has gone while she waits, Space sets her off unless it's on a button" {
  set_time_limit(2m)
  tab = open_game()
  if each(false, true) { tab.click("Practice") }
  tab.click("Vault 3.10 m")
  for _ in 0..each(0..=9) { tab.press("tab") }
  is_on_button = tab.count(css("button:focus")) == 1
  tab.press("space")
  expect is_on_her_way(tab) == not is_on_button
}

test "Space sets her off after a click on any button, even one that Tab had reached" {
  set_time_limit(2m)
  tab = open_game()
  tab.click("Vault 3.10 m")
  button = each("Turn sound off", "Oak, stiff", "Pass to 3.40 m")
  if each(false, true) { tab_to(tab, button) }
  tab.click(button)
  tab.press("space")
  expect is_on_her_way(tab)
}

test "Space opens the lesson that Tab has reached, and Tab leads back to the stadium" {
  set_time_limit(2m)
  tab = open_game()
  miss(tab)
  tab.click("Vault 3.10 m")
  tab.click("Pass to 3.40 m")
  tab_to(tab, css("summary"))
  tab.press("space")
  expect tab.count(css("details[open]")) == 1 and not is_on_her_way(tab)
  tab_to(tab, css("#stage"), key: "shift+tab")
  tab.press("space")
  expect is_on_her_way(tab)
}

test "a right click, Ctrl+Space and Alt+Space don't set her off" {
  tab = open_game()
  tab.click("Vault 3.10 m")
  tab.right_click(css("#scene"))
  wait(500ms)
  expect prompt(tab) == "Tap to set off"
  for chord in ["ctrl+space", "alt+space"] {
    tab.press(chord)
    wait(500ms)
    expect prompt(tab) == "Tap to set off"
  }

  tab.press("space")
  wait(500ms)
  expect prompt(tab) == "Tap on each mark"
}

test "the arrows move the grip's slider while she waits, and not on the runway" {
  tab = open_game()
  tab.click("Vault 3.10 m")
  tab.focus("Grip")
  for key in ["right", "up"] { tab.press(key) }
  wait(500ms)
  expect tab.texts(css(".grip output")) == ["3.90 m"] and prompt(tab) == "Tap to set off"
  tab.press("space")
  wait(500ms)
  tab.press("right")
  expect tab.texts(css(".grip output")) == ["3.90 m"] and prompt(tab) == "Tap on each mark"
}

test "↑ that was down as she switched tabs is no longer held when she comes back" {
  set_time_limit(2m)
  (is_switched, outcome, reach) = each((true, "Missed 3.10 m", 285), (false, "Cleared 3.10 m", 353))
  tab = open_game()
  tab.key_down("up")
  tab.click("Vault 3.10 m")
  if is_switched {
    tab.hide()
    tab.show()
  }

  sprint(() => tab.press("space"))
  await_replay(tab)
  expect tab.texts(css(".note h2")) == [outcome] and good_for(tab) == reach
  expect tab.has_text(css(".advice"), "She hung from the pole and never swung.") == is_switched
}
