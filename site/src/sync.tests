// The contest, from one visit to the next.
import json
import test_tabs { BrowserTab, becomes_true, css, open_blank_tab, role, wait }
import ./helpers {
  await_replay, listed, miss, open_game, prompt, sprint, summary, vault_by_keys, vault_well,
}
import ./rules/contest { Contest }
import ./rules/gear { Gear }
import ./rules/records { Records }
import ./rules/technique { Technique, perform }

with test_tabs

fn expect_contest(tab: BrowserTab, button: Str, misses: Int, cleared: Str, marks: Str) {
  expect tab.texts(css(".onward")) == [button] and tab.texts(css("#score")) == [cleared]
  expect tab.is_visible(role(:img, "{misses} of 3 misses"))
  expect tab.texts(css(".scorecard li")).join(", ") == marks
}

test "the contest goes on after a reload, from the coach's replay" {
  set_time_limit(3m)
  tab = open_game()
  vault_well(tab)
  miss(tab)
  expect tab.count(css(".note")) == 1
  tab.reload()
  expect_contest(tab, "Vault 3.40 m", 1, "3.10 m", "3.10 m O, 3.40 m X")
  expect prompt(tab) == "The coach's vault" and tab.count(css(".note")) == 0

  vault_well(tab)
  tab.reload()
  expect_contest(tab, "Vault 3.70 m", 0, "3.40 m", "3.10 m O, 3.40 m XO")
}

test "a bar that she passed to is still there a week later" {
  first = open_game()
  first.click("Pass to 3.40 m")
  first.click("Pass to 3.70 m")
  first.close()
  wait(24h * 7)
  tab = open_game()
  expect_contest(tab, "Vault 3.70 m", 0, "–", "")
  expect tab.is_visible("Pass to 4.00 m")
}

test "a finished contest comes back with its result, and the next is kept in its place" {
  set_time_limit(4m)
  tab = open_game()
  vault_well(tab)
  for _ in 0..3 { miss(tab) }
  tab.reload()
  expect_contest(tab, "New contest", 3, "3.10 m", "3.10 m O, 3.40 m XXX")
  expect tab.texts(css(".result p")) == ["You cleared 3.10 m"]

  tab.click("New contest")
  tab.click("Pass to 3.40 m")
  tab.reload()
  expect_contest(tab, "Vault 3.40 m", 0, "–", "")
  expect tab.texts(css("#record")) == ["3.10 m"] and tab.count(css(".result")) == 0
}

test "a reload ends practice, and she's back in the contest" {
  set_time_limit(3m)
  tab = open_game()
  vault_well(tab)
  kept = tab.stored(:local, "vault-contest")
  tab.click("Practice")
  tab.click("Ash, firm")
  tab.type("Bar", "500")
  miss(tab)
  expect listed(tab).size == 1 and tab.stored(:local, "vault-contest") == kept
  tab.reload()
  expect_contest(tab, "Vault 3.40 m", 0, "3.10 m", "3.10 m O")
  expect tab.attribute("Ash, firm", "aria-pressed") == "true"

  tab.click("Practice")
  expect listed(tab).is_empty() and tab.value("Bar") == "340"
}

// Opens the page with what a version that kept no contest had saved.
fn open_with_old_records() -> BrowserTab {
  best = Performance.of(perform(Technique {}, Gear { grip: 420 }, 400))
  tab = open_game()
  tab.store(:local, "vault-records", json.encode(Records { highest_bar: 400, best }))
  tab.store(:local, "vault-gear", `{"pole":"willow","grip":420}`)
  tab.reload()
  tab
}

fn expect_only_old_records(tab: BrowserTab) {
  expect_contest(tab, "Vault 3.10 m", 0, "–", "")
  expect tab.texts(css("#record")) == ["4.00 m"] and tab.value("Grip") == "420"
  expect tab.attribute("Willow, medium", "aria-pressed") == "true"
  miss(tab)
  expect summary(tab).ends_with("The ghost is your 4.90 m.")
}

test "a contest that's missing or damaged costs her no record, best vault or gear" {
  set_time_limit(3m)
  tab = open_with_old_records()
  expect_only_old_records(tab)
  tab.store(:local, "vault-contest", "\{nonsense")
  tab.reload()
  expect_only_old_records(tab)

  tab.reload()
  expect_contest(tab, "Vault 3.10 m", 1, "–", "3.10 m X")
}

test "her marks stand when it's the records that are damaged" {
  set_time_limit(3m)
  tab = open_game()
  tab.type("Grip", "400")
  vault_well(tab)
  tab.store(:local, "vault-records", "\{nonsense")
  tab.reload()
  expect_contest(tab, "Vault 3.40 m", 0, "3.10 m", "3.10 m O")
  miss(tab)
  expect summary(tab).ends_with("The ghost is the coach's 4.29 m.")
}

test "in a browser that won't save, she plays on, and a reload starts a new contest" {
  set_time_limit(3m)
  tab = open_game()
  tab.set_storage_full(true)
  vault_well(tab)
  miss(tab)
  expect_contest(tab, "Vault 3.40 m", 1, "3.10 m", "3.10 m O, 3.40 m X")
  vault_well(tab)
  expect_contest(tab, "Vault 3.70 m", 0, "3.40 m", "3.10 m O, 3.40 m XO")
  tab.reload()
  expect_contest(tab, "Vault 3.10 m", 0, "–", "")
}

test "a contest that can't be saved shows just what one that's saved does" {
  (saving, full) = (open_blank_tab(), open_blank_tab(browser: "full"))
  full.set_storage_full(true)
  for tab in [saving, full] {
    tab.visit("/")
    tab.click("Vault 3.10 m")
    tab.click("Pass to 3.40 m")
  }

  expect full.screen() == saving.screen() and full.is_visible("Bar at 3.40 m")
}

test "a reload once she has set off is one miss, however often she reloads" {
  set_time_limit(2m)
  tab = open_game()
  tab.click("Vault 3.10 m")
  tab.reload()
  expect_contest(tab, "Vault 3.10 m", 0, "–", "")

  tab.click("Vault 3.10 m")
  tab.press("space")
  for _ in 0..2 {
    tab.reload()
    expect_contest(tab, "Vault 3.10 m", 1, "–", "3.10 m X")
  }

  tab.click("Vault 3.10 m")
  sprint(() => tab.press("space"))
  wait(600ms)
  expect prompt(tab) == "Drag up"
  tab.reload()
  expect_contest(tab, "Vault 3.10 m", 2, "–", "3.10 m XX")

  tab.click("Vault 3.10 m")
  tab.press("space")
  tab.close()
  later = open_game()
  expect_contest(later, "New contest", 3, "–", "3.10 m XXX")
  expect later.texts(css(".result p")) == ["No height cleared"] and later.count(css("#record")) == 0
}

test "a reload between the cheer and her landing keeps the clearance, the record and the best" {
  set_time_limit(2m)
  tab = open_game()
  tab.type("Grip", "400")

  // The clearance has a miss to wipe out, which a reload on the runway has left.
  tab.click("Vault 3.10 m")
  tab.press("space")
  wait(1s)
  tab.reload()

  tab.click("Vault 3.10 m")
  vault_by_keys(tab)
  expect becomes_true(2s, () => prompt(tab) == "Cleared!") and tab.count(css("#record")) == 0
  tab.reload()
  expect_contest(tab, "Vault 3.40 m", 0, "3.10 m", "3.10 m XO")
  expect tab.texts(css("#record")) == ["3.10 m"]
  miss(tab)
  expect tab.has_text(css(".summary"), "The ghost is your 4.")
}

test "a reload in the middle of a practice vault costs nothing" {
  tab = open_game()
  tab.click("Practice")
  tab.click("Vault 3.10 m")
  tab.press("space")
  wait(500ms)
  tab.reload()
  expect_contest(tab, "Vault 3.10 m", 0, "–", "")
}

// A tab that isn't being played is hidden, and so draws nothing.
fn switch_tabs(from: BrowserTab, to: BrowserTab) {
  from.hide()
  to.show()
}

test "two tabs take turns at one contest, and neither saves over the other's marks" {
  set_time_limit(4m)
  (first, second) = (open_game(), open_game())
  second.click("Vault 3.10 m")
  second.hide()
  vault_well(first)
  miss(first)
  switch_tabs(first, second)
  expect second.is_visible("Bar at 3.40 m")
  second.click("Pass to 3.70 m")
  second.press("space")
  wait(12s)
  switch_tabs(second, first)
  first.reload()
  expect_contest(first, "Vault 3.70 m", 2, "3.10 m", "3.10 m O, 3.40 m X, 3.70 m X")

  first.click("Vault 3.70 m")
  switch_tabs(first, second)
  miss(second)
  expect_contest(first, "New contest", 3, "3.10 m", "3.10 m O, 3.40 m X, 3.70 m XX")
  second.click("New contest")
  expect_contest(first, "Vault 3.10 m", 0, "–", "")
}

test "a tab that's in practice catches up when she comes back" {
  set_time_limit(2m)
  (first, second) = (open_game(), open_game())
  second.click("Practice")
  second.hide()
  first.click("Pass to 3.40 m")
  miss(first)
  switch_tabs(first, second)
  expect second.value("Bar") == "310"
  second.click("Back to the contest")
  expect_contest(second, "Vault 3.40 m", 1, "–", "3.40 m X")
}

test "a vault that's left in one tab before its verdict is dropped when she plays on in another" {
  set_time_limit(3m)
  first = open_game()
  first.click("Vault 3.10 m")
  sprint(() => first.press("space"))
  first.hide()
  second = open_game()
  expect_contest(second, "Vault 3.10 m", 0, "–", "")
  vault_well(second)
  switch_tabs(second, first)
  expect_contest(first, "Vault 3.40 m", 0, "3.10 m", "3.10 m O")
  first.reload()
  expect_contest(first, "Vault 3.40 m", 0, "3.10 m", "3.10 m O")
}

test "a vault that has no verdict is dropped when she passes in another tab" {
  set_time_limit(2m)
  first = open_game()
  first.click("Vault 3.10 m")
  first.press("space")
  wait(1s)
  first.hide()
  second = open_game()
  second.click("Pass to 3.40 m")
  switch_tabs(second, first)
  expect prompt(first) == "The coach's vault"
  for tab in [first, second] { expect_contest(tab, "Vault 3.40 m", 0, "–", "") }
}

test "of two vaults at one bar, the first to get its verdict is the one that counts in both tabs" {
  set_time_limit(3m)
  (first, second) = (open_game(), open_game())
  first.click("Vault 3.10 m")
  first.press("space")
  switch_tabs(first, second)
  second.click("Vault 3.10 m")
  vault_by_keys(second)
  expect becomes_true(2s, () => prompt(second) == "Cleared!")
  second.hide()
  if each(false, true) { first.reload() }
  first.show()
  wait(12s)
  expect first.texts(css("#record")) == ["3.10 m"]
  switch_tabs(first, second)
  await_replay(second)
  for tab in [first, second] { expect_contest(tab, "Vault 3.40 m", 0, "3.10 m", "3.10 m O") }
}

test "a new best keeps its ghost and its note when a second tab opens before she lands" {
  set_time_limit(2m)
  first = open_game()
  first.type("Grip", "400")
  first.click("Vault 3.10 m")
  vault_by_keys(first)
  expect becomes_true(2s, () => prompt(first) == "Cleared!")
  first.hide()
  second = open_game()
  switch_tabs(second, first)
  await_replay(first)
  expect summary(first) == "Good for 4.74 m, a new best! The ghost is the coach's 4.29 m."
  expect first.has_text(css(".advice"), "The swing lost most: 19 cm.")
  for tab in [first, second] {
    expect_contest(tab, "Vault 3.40 m", 0, "3.10 m", "3.10 m O")
    expect tab.texts(css("#record")) == ["3.10 m"]
  }
}

test "a vault counts once if she leaves the page in it and comes back" {
  set_time_limit(2m)
  tab = open_game()
  tab.click("Vault 3.10 m")
  tab.press("space")
  tab.visit("/icon.svg")
  tab.back()
  wait(1s)
  expect_contest(tab, "Vault 3.10 m", 1, "–", "3.10 m X")
}

test "closing a tab in mid-vault is no way to back out, though another is already open" {
  set_time_limit(2m)
  (first, second) = (open_game(), open_game())
  press = each("Vault 3.10 m", "Pass to 3.40 m", "space")
  if press == "space" { second.click("Vault 3.10 m") }
  first.click("Vault 3.10 m")
  first.press("space")
  first.close()
  if press == "space" { second.press(press) } else { second.click(press) }
  expect second.texts(css(".scorecard li")) == ["3.10 m X"] and second.is_enabled("Pass to 3.40 m")
}

// Saves a contest with two misses, as another tab would while this one is frozen.
fn miss_twice_unheard(tab: BrowserTab) {
  var contest = Contest()
  for _ in 0..2 { contest.record(0) }
  tab.store(:local, "vault-contest", json.encode(Card { contest }), is_heard: false)
}

test "a tab that slept through another's marks doesn't save over them" {
  set_time_limit(2m)
  tab = open_game()
  if each(false, true) {
    tab.click("Vault 3.10 m")
    tab.press("space")
    miss_twice_unheard(tab)
    wait(1s)
    tab.press("space")
  } else {
    miss_twice_unheard(tab)
    tab.click("Pass to 3.40 m")
  }

  expect_contest(tab, "Vault 3.10 m", 2, "–", "3.10 m XX")
  tab.reload()
  expect_contest(tab, "Vault 3.10 m", 2, "–", "3.10 m XX")
}

test "a tab that wakes in mid-air can't finish a vault whose turn another has taken" {
  set_time_limit(2m)
  tab = open_game()
  tab.click("Vault 3.10 m")
  sprint(() => tab.press("space"))
  wait(600ms)
  tab.hide()
  miss_twice_unheard(tab)
  wait(1h)
  tab.show()
  tab.key_down("up")
  wait(1s)
  expect_contest(tab, "Vault 3.10 m", 2, "–", "3.10 m XX")
  tab.reload()
  expect_contest(tab, "Vault 3.10 m", 2, "–", "3.10 m XX")
}

test "if saving stops in mid-vault, that vault isn't counted again" {
  set_time_limit(2m)
  tab = open_game()
  tab.click("Vault 3.10 m")
  tab.press("space")
  tab.set_storage_full(true)
  wait(12s)
  tab.click("Pass to 3.40 m")
  expect_contest(tab, "Vault 3.40 m", 1, "–", "3.10 m X")
  tab.set_storage_full(false)
  tab.click("Pass to 3.70 m")
  tab.reload()
  expect_contest(tab, "Vault 3.70 m", 1, "–", "3.10 m X")
}

test "a clearance that couldn't be saved doesn't come back as a miss" {
  set_time_limit(3m)
  tab = open_game()
  vault_well(tab)
  miss(tab)
  tab.click("Vault 3.40 m")
  var taps = 0
  sprint(() => {
    tab.press("space")
    taps += 1
    if taps == 1 { tab.set_storage_full(true) }
  })

  wait(600ms)
  tab.key_down("up")
  wait(1500ms)
  tab.key_down("right")
  await_replay(tab)
  expect_contest(tab, "Vault 3.70 m", 0, "3.40 m", "3.10 m O, 3.40 m XO")
  tab.reload()
  expect_contest(tab, "Vault 3.40 m", 1, "3.10 m", "3.10 m O, 3.40 m X")
}

test "whenever the browser is killed, three clearances come back with no miss among them" {
  set_time_limit(4m)
  tab = open_game()
  tab.type("Grip", "400")
  var saves = Set<Text?>()
  for _ in 0..3 {
    tab.click(css(".onward"))
    sprint(() => {
      tab.press("space")
      saves.add(tab.stored(:local, "vault-contest"))
    })

    for step in 1..=28 {
      wait(300ms)
      if step == 2 { tab.key_down("up") }
      if step == 7 { tab.key_down("right") }
      saves.add(tab.stored(:local, "vault-contest"))
    }

    for key in ["up", "right"] { tab.key_up(key) }
  }

  tab.close()
  var scorecards = Set<Text>()
  later = open_game()
  for save in saves {
    later.store(:local, "vault-contest", save, is_heard: false)
    later.reload()
    scorecards.add(later.texts(css(".scorecard li")).join(", "))
  }

  expect scorecards
    == Set.of(["", "3.10 m O", "3.10 m O, 3.40 m O", "3.10 m O, 3.40 m O, 3.70 m O"])
}
