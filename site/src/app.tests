import test_tabs { css, open_blank_tab, wait }
import ./helpers { await_replay, good_for, joules, open_game, prompt, vault_by_keys, vault_well }

with test_tabs

test "the stadium is drawn, with a dark sky above the runway" {
  tab = open_game()
  wait(100ms)
  sky = tab.color_at(css("#scene"), 300.0, 5.0)
  expect sky.a == 255 and sky.r < sky.b < 90
}

test "the first vault in README.md goes as it says, and so does the next on a higher grip" {
  set_time_limit(2m)
  tab = open_game()
  expect tab.value("Grip") == "380" and tab.attribute("Willow, medium", "aria-pressed") == "true"
  tab.click("Vault 3.10 m")
  vault_by_keys(tab, swing: 600ms, turn: 2100ms)
  expect prompt(tab) == "Cleared!"
  await_replay(tab)
  expect tab.texts(css(".scorecard li")) == ["3.10 m O"]
  expect tab.texts(css(".note h2, .summary, .advice")) == [
    "Cleared 3.10 m",
    "Good for 4.24 m. The ghost is the coach's 4.29 m.",
    "The swing lost most: 81 cm. The pole was straight before she was upside down. "
      + "Drag up in one quick stroke, or grip higher to give her more time.",
  ]

  tab.type("Grip", "400")
  vault_well(tab)
  expect tab.has_text(css(".summary"), "a new best! The ghost is the coach's 4.29 m.")
}

test "the lesson follows the coach's vault" {
  tab = open_game()
  for (moment, stage) in [("10", "Run"), ("40", "Plant"), ("70", "Swing"), ("150", "Turn")] {
    tab.type("Moment in the replay", moment)
    expect tab.texts(css(".current dt")) == [stage]
  }
}

test "the page fits a phone either way up, and a tablet" {
  tab = open_game()
  for (width, height) in [(340, 700), (844, 390), (768, 1024), (960, 600)] {
    tab.resize(width, height)
    expect not tab.overflows_horizontally(css("html"))
      and not tab.overflows_horizontally(css(".timeline"))
    expect not tab.bounding_box(css(".caption")).overlaps(tab.bounding_box(css(".scoreboard")))
    button = tab.bounding_box("Vault 3.10 m")
    expect button.y + button.height < F64(height)
  }
}

test "for someone who prefers less motion, the coach's vault is a still at its peak" {
  tab = open_blank_tab()
  tab.set_reduced_motion(true)
  tab.visit("/")
  before = joules(tab)
  wait(300ms)
  expect joules(tab) == before and before[2] > 2500.0 and tab.is_visible("Play the replay")
}

test "for someone who prefers less motion, her own replay is a still until it's played" {
  set_time_limit(2m)
  tab = open_game()
  tab.set_reduced_motion(true)
  tab.reload()
  tab.click("Vault 3.10 m")
  vault_by_keys(tab)
  await_replay(tab)
  still = joules(tab)
  expect good_for(tab) == 424 and still[2].is_near(2540.0, 10.0)
  wait(2s)
  expect joules(tab) == still
  tab.click("Play the replay")
  wait(1s)
  expect joules(tab)[2] < still[2] - 100.0
}

test "random clicks and keys break nothing" {
  set_time_limit(3m)
  open_game().run_random_steps(40)
}

test "the lesson explains practice, on a phone too" {
  tab = open_blank_tab()
  tab.add_touch_screen()
  tab.visit("/")
  expect tab.has_text(css(".lesson"), "In practice nothing counts")
  expect not tab.has_text(css(".lesson"), "Or use the keys")
}

test "practice fits a small phone, a tablet and a narrow window" {
  tab = open_game()
  tab.click("Practice")
  for (width, height) in [(340, 700), (720, 400), (768, 1024), (960, 600)] {
    tab.resize(width, height)
    for part in ["html", ".stage", ".choices button"] {
      expect not tab.overflows_horizontally(css(part))
    }

    expect tab.bounding_box(css(".choices")).x >= 0.0
    tab.click("From the swing")
    expect not tab.overflows_horizontally(css(".timeline"))
    expect not tab.bounding_box(css(".prompt")).overlaps(tab.bounding_box(css(".corner")))
    tab.click("Stop")
  }
}
