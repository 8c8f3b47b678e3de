import test_tabs { BrowserTab, css, role, wait }
import ../helpers { miss, open_game, pass, vault_well }

with test_tabs

test "three misses in a row end the contest, even across a pass, and only the cleared bar counts" {
  set_time_limit(4m)
  tab = open_game()
  vault_well(tab)
  miss(tab)
  miss(tab)
  expect tab.is_visible(role(:img, "2 of 3 misses")) and tab.count(css(".result")) == 0
  tab.click("Pass to 3.70 m")
  miss(tab)
  expect tab.texts(css(".scorecard li")) == ["3.10 m O", "3.40 m XX", "3.70 m X"]
  expect tab.texts(css(".result p")) == ["You cleared 3.10 m"]
    and tab.texts(css("#score")) == ["3.10 m"]
  expect tab.count(css(".scorecard button")) == 0

  tab.click("New contest")
  expect tab.is_visible(role(:img, "0 of 3 misses")) and tab.texts(css("#score")) == ["–"]
  expect tab.is_visible("Pass to 3.40 m")
}

test "the gear and the bar can be changed until she sets off, and not after" {
  tab = open_game()
  tab.click("Vault 3.10 m")
  tab.click("Oak, stiff")
  tab.type("Grip", "410")
  tab.click("Pass to 3.40 m")
  expect tab.texts(css("output")) == ["4.10 m"] and tab.texts(css("#needed b")) == ["8.2 m/s"]

  // The focus is still on the last button, which Space mustn't press again.
  tab.press("space")
  wait(500ms)
  expect tab.is_disabled("Reed, soft") and tab.is_disabled("Grip")
  expect tab.is_disabled("Pass to 3.70 m")
}

test "a bar that's raised while she waits is the one that she has to clear" {
  set_time_limit(2m)
  tab = open_game()
  tab.click("Vault 3.10 m")
  pass(tab, times: 6)
  helpers.vault_by_keys(tab)
  expect helpers.prompt(tab) == "Miss"
  wait(3s)
  expect tab.texts(css(".scorecard li")) == ["4.50 m X"]
}

// Uses each control that works during a replay and leaves the bar alone.
fn use_controls(tab: BrowserTab) {
  tab.click("Pause the replay")
  tab.type("Moment in the replay", "70")
  tab.click("Willow, medium")
  tab.type("Grip", "380")
  tab.click(css("#scene"))
  tab.press("up")
}

test "no control wipes out her misses, in the replay or on the runway" {
  set_time_limit(4m)
  tab = open_game()

  // They're also used while she has no misses, which is the state that a slip might put back.
  use_controls(tab)
  miss(tab)
  miss(tab)
  use_controls(tab)
  for (pole, grip, switch) in [("Oak, stiff", "410", "off"), ("Willow, medium", "380", "on")] {
    tab.click(pole)
    tab.type("Grip", grip)
    tab.click("Turn sound {switch}")
    pass(tab)
    tab.hide()
    tab.show()
    if tab.count(css(".onward")) == 1 { tab.click(css(".onward")) }
    expect tab.is_visible(role(:img, "2 of 3 misses"))
  }

  tab.press("space")
  wait(12s)
  expect tab.texts(css(".scorecard li")) == ["3.10 m XX", "3.70 m X"]
  expect tab.texts(css(".result p")) == ["No height cleared"]
}

test "a pass after two misses keeps them, though she also passed before her first attempt" {
  set_time_limit(3m)
  tab = open_game()
  tab.click("Pass to 3.40 m")
  miss(tab)
  miss(tab)
  tab.click("Pass to 3.70 m")
  expect tab.is_visible("Vault 3.70 m") and tab.is_visible(role(:img, "2 of 3 misses"))
  miss(tab)
  expect tab.texts(css(".scorecard li")) == ["3.40 m XX", "3.70 m X"]
  expect tab.texts(css(".result p")) == ["No height cleared"]
}

test "she can pass as far as 5.50 m and no further, even after a reload" {
  set_time_limit(2m)
  tab = open_game()
  pass(tab, times: 22)
  tab.click("Pass to 5.50 m")
  expect tab.count(css(".scorecard button")) == 0 and tab.is_visible("Vault 5.50 m")
  tab.reload()
  expect tab.count(css(".scorecard button")) == 0 and tab.is_visible("Vault 5.50 m")
  tab.click("Practice")
  expect tab.value("Bar") == "550" and tab.is_visible("Vault 5.50 m")
}
