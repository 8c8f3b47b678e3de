import test_tabs { BrowserTab, css, wait }
import ../helpers {
  await_replay, good_for, listed, miss, open_game, open_practice, play_exactly, prompt, summary,
}
import ../rules/gear { Gear }
import ../rules/technique { Technique, perform }
import ../rules/vault

with test_tabs

const willow = Gear { grip: 420 }

fn practice_vault(form: Technique, gear: Gear = willow) -> BrowserTab {
  tab = open_practice(gear)
  tab.click("Vault 4.00 m")
  play_exactly(tab, perform(form, gear, 400))
  tab
}

// Plays a retry that should come out as `planned`, with only the keys from the handover on.
fn retry_as(tab: BrowserTab, kind: Kind, planned: vault.Vault) {
  tab.click(kind.label)
  expect prompt(tab) == "Tap to set off"
  start = retry.Retry(kind, planned).start_tick
  last_kept = planned.cues[
    match kind {
      :plant => 5
      :swing => 6
      else => 7
    }
  ]
  play_exactly(tab, planned, start: start, from: last_kept.tick + 1)
}

// However high it goes, a practice vault is never called a new best.
fn expect_good_for(tab: BrowserTab, height: Int) {
  expect good_for(tab) == height and not summary(tab).contains("a new best")
}

fn leading(tab: BrowserTab) -> List<Text> { tab.texts(css(".leading")) }
fn change(tab: BrowserTab) -> Text { tab.texts(css(".change")).join("") }

test "a retry from the plant ignores wild taps until it's hers" {
  set_time_limit(3m)
  tab = practice_vault(Technique { stride_error: 0.6, plant_error: -0.9 })
  expect summary(tab).starts_with("She never got past the bar.") and change(tab) == ""
  expect tab.has_text(css("#needed"), "Her last was 8.1 m/s.")
  run = tab.texts(css(".note li"))[0]

  retry_as(tab, :plant, perform(Technique { stride_error: 0.6 }, willow, 400))
  expect_good_for(tab, 449)
  expect tab.texts(css(".note li"))[0] == run
  expect change(tab) == "The old vault never got past the bar."

  // She takes over 1.14 seconds in, and her foot lands on the pink 0.25 seconds after that.
  tab.click("From the plant")
  for _ in 0..22 {
    tab.press("space")
    expect prompt(tab) == "Watching"
    wait(50ms)
  }

  wait(290ms)
  expect prompt(tab) == "Plant on the pink"
  tab.press("space")
  await_replay(tab)
  expect tab.texts(css(".note li"))[..2] == [run, "Plant +7 cm"]
}

test "a late swing is mended from the swing, and both vaults can be replayed from the list" {
  set_time_limit(3m)
  tab = practice_vault(Technique { swing_delay: 0.4 })
  expect_good_for(tab, 432)
  expect leading(tab) == ["From the swing"]
  expect tab.has_text(css(".advice strong"), "The swing lost most")
  expect tab.texts(css(".note li"))[..2] == ["Run +74 cm", "Plant +2 cm"]
  late = tab.texts(css(".note"))

  retry_as(tab, :swing, perform(Technique {}, willow, 400))
  expect summary(tab) == "Good for 4.90 m. The ghost is the coach's 4.29 m."
  expect change(tab) == "It went 58 cm higher than the old vault."
  expect tab.texts(css(".note li"))[..2] == ["Run +74 cm", "Plant +2 cm"]
  mended = tab.texts(css(".note"))

  expect listed(tab) == ["Willow at 4.20 m Good for 4.90 m", "Willow at 4.20 m Good for 4.32 m"]
  for (place, note) in [(0, mended), (1, late)] {
    tab.click(listed(tab)[place])
    expect tab.texts(css(".note")) == note and prompt(tab) == "Replay"
    expect tab.texts(css(".logbook [aria-pressed=true]")) == [listed(tab)[place]]
  }

  // It's the one that's being replayed that's retried, and not the newest.
  tab.click("Watch again")
  await_replay(tab)
  expect listed(tab)[0] == "Willow at 4.20 m Good for 4.32 m"
}

test "a retry from the turn leaves her upside down until she's turned" {
  set_time_limit(4m)
  tab = practice_vault(Technique { turn_lead: 99.0 })
  expect_good_for(tab, 408)
  expect leading(tab) == ["From the turn"]
  tab.click("From the turn")
  tab.press("space")
  await_replay(tab)
  expect_good_for(tab, 376)
  expect change(tab) == "It went 32 cm lower than the old vault."

  retry_as(tab, :turn, perform(Technique {}, willow, 400))
  expect_good_for(tab, 490)
  expect change(tab) == "It went 114 cm higher than the old vault."

  // A key that's already held counts from the handover, which is as soon as she can turn.
  tab.click("From the turn")
  tab.key_down("right")
  tab.press("space")
  await_replay(tab)
  tab.key_up("right")
  expect_good_for(tab, 408)

  miss(tab)
  expect tab.is_disabled("From the turn") and tab.is_enabled("From the swing")
  expect tab.has_text(css(".advice strong"), "The rise") and leading(tab) == ["Watch again"]
}

test "watching again goes as high whatever is pressed, and higher on a softer pole" {
  set_time_limit(3m)
  tab = practice_vault(Technique { swing_delay: 0.09 }, gear: Gear { pole: :oak, grip: 425 })
  expect_good_for(tab, 427)
  expect tab.has_text(css(".advice"), "softer pole")

  tab.click("Watch again")
  var shown = Set<Text>()
  tab.key_down("right")
  while tab.count(css(".caption")) == 0 {
    shown.add(prompt(tab))
    expect tab.has_text(css(".prompt span"), "You're watching")
    tab.press("space")
    wait(200ms)
  }

  tab.key_up("right")
  expect shown == Set.of(["Watching", "Cleared!"])
  expect_good_for(tab, 427)
  expect change(tab) == "It went as high as the old vault."

  tab.click("Ash, firm")
  tab.click("Watch again")
  await_replay(tab)
  expect_good_for(tab, 482)
  expect change(tab) == "It went 55 cm higher than the old vault."
}

test "the coach's vault can be retried on a new page, and stopped in the air" {
  set_time_limit(2m)
  tab = open_game()
  tab.click("Practice")
  expect tab.value("Bar") == "310" and tab.value("Grip") == "380" and leading(tab).is_empty()
  tab.click("From the swing")
  wait(3s)
  tab.press("space")
  wait(1400ms)
  expect prompt(tab) == "Watching"
  wait(300ms)
  expect prompt(tab) == "Hang…"
  tab.press("escape")
  expect prompt(tab) == "The coach's vault" and listed(tab).is_empty()

  coachs = Technique { stride_error: 0.85, plant_error: -0.45 }
  retry_as(tab, :swing, perform(coachs, Gear {}, 310))
  expect summary(tab) == "Good for 4.31 m. The ghost is the coach's 4.29 m."
  expect change(tab) == "It went 2 cm higher than the old vault."
}

test "a whole vault stands out when the run lost most, and the plant's retry when that did" {
  set_time_limit(2m)
  (slip, label) = each(
    (Technique { stride_error: 1.1 }, "Vault 4.00 m"),
    (Technique { plant_error: none }, "From the plant"),
  )
  expect leading(practice_vault(slip, gear: Gear { grip: 370 })) == [label]
}
