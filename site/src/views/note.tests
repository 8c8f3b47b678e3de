import test_tabs { BrowserTab, becomes_true, css, wait }
import ../helpers { beats, miss, open_game, pass, prompt, sprint, vault_well }

with test_tabs

// Each stage's centimeters against the ghost.
fn gains(tab: BrowserTab) -> List<Int> {
  tab.texts(css(".note li b")).map(text => {
    text.replace("−", "-").replace(" cm", "").to_int() else panic("not centimeters")
  })
}

test "a stalled vault is set against the coach's, stage by stage" {
  set_time_limit(2m)
  tab = open_game()
  expect tab.count(css(".note")) == 0
  miss(tab)
  expect tab.texts(css(".note h2")) == ["Missed 3.10 m"]
  expect tab.texts(css(".summary"))
    == ["She never got past the bar. The ghost is the coach's 4.29 m."]

  // A jog of 6.9 m/s is worth 347 cm, and the coach's 7.7 m/s is worth 406. With no plant, the jolt
  // takes 30% of her 243 cm of speed, which is 73 cm, where the coach lost 40.
  expect gains(tab)[..2] == [-59, -33]
  expect gains(tab).sum() == -429 and gains(tab).min() == gains(tab)[3]
  expect tab.texts(css(".advice strong")) == ["The rise lost most: {-gains(tab)[3]} cm."]
  expect tab.texts(css(".weakest b")) == ["−{-gains(tab)[3]} cm"]
  expect tab.has_text(css(".advice"), "She ran 6.9 m/s, and this gear needs 7.4 m/s.")

  // The miss hasn't become the ghost.
  miss(tab)
  expect tab.has_text(css(".summary"), "The ghost is the coach's 4.29 m.")
}

test "a sprint with no swing is blamed on the swing" {
  set_time_limit(2m)
  tab = open_game()
  tab.click("Vault 3.10 m")
  sprint(() => tab.press("space"))
  wait(8s)

  // A perfect run is worth 480 cm.
  expect gains(tab)[0] == 480 - 406
  expect tab.has_text(css(".advice"), "The swing lost most")
  expect tab.has_text(css(".advice"), "never swung")
  expect tab.has_text(css("#needed"), "Her last was 8.6 m/s.")

  // The gain's bar goes right from the middle and the loss's goes left, each as long as its figure.
  bars = tab.bounding_boxes(css(".track i"))
  (run, swing) = (bars[0], bars[2])
  expect (swing.x + swing.width).is_near(run.x, 1.0)
  expect (run.width / swing.width).is_near(F64(gains(tab)[0]) / F64(-gains(tab)[2]), 0.01)
  expect run.x > tab.bounding_boxes(css(".track"))[0].x + swing.width - 1.0
}

test "a vault that beats the coach's is the ghost from the next attempt on" {
  set_time_limit(3m)
  tab = open_game()
  tab.type("Grip", "400")
  vault_well(tab)
  expect tab.has_text(css(".summary"), "a new best! The ghost is the coach's 4.29 m.")
  expect tab.is_visible("The pale ghost is the coach's vault")
  reach = words.meters(429 + gains(tab).sum())
  expect tab.has_text(css(".summary"), "Good for {reach},")
  miss(tab)
  expect tab.has_text(css(".summary"), "The ghost is your {reach}.")
  expect tab.is_visible("The pale ghost is your best vault")
  expect gains(tab)[0] == 347 - 480
}

test "the ghost isn't called her best vault once she has just beaten it" {
  set_time_limit(3m)
  tab = open_game()
  for grip in ["390", "400"] {
    tab.type("Grip", grip)
    vault_well(tab)
  }

  expect tab.has_text(css(".summary"), "a new best! The ghost is your")
  expect tab.texts(css(".caption span")) == ["The pale ghost is your previous best"]
}

test "a missed plant gets the plant's name, its row and its advice" {
  set_time_limit(2m)
  tab = open_game()
  tab.click("Vault 3.10 m")
  tab.press("space")
  for gap in beats[..6] {
    wait(Duration.from_ms(gap))
    tab.press("space")
  }

  // She's slower off the ground, so the turn comes later than after a clean plant.
  wait(1300ms)
  tab.key_down("up")
  expect becomes_true(5s, () => prompt(tab) == "Drag right")
  wait(250ms)
  tab.key_down("right")
  wait(6s)

  // With no plant, the jolt takes 30% of her 375 cm of speed. That's 113 cm, and the coach lost 40.
  expect tab.texts(css(".advice strong")) == ["The plant lost most: 73 cm."]
  expect tab.texts(css(".weakest b")) == ["−73 cm"] and gains(tab)[1] == -73
  expect tab.has_text(css(".advice"), "She never planted")
}

test "her best stays the ghost after a lower clearance and after a higher miss" {
  set_time_limit(4m)
  tab = open_game()
  tab.type("Grip", "390")
  vault_well(tab)
  best = 429 + gains(tab).sum()
  ghost = "The ghost is your {words.meters(best)}."

  tab.type("Grip", "380")
  vault_well(tab)
  expect tab.texts(css(".note h2")) == ["Cleared 3.40 m"] and gains(tab).sum() < 0

  tab.type("Grip", "400")
  pass(tab, times: 12)
  vault_well(tab)
  expect tab.texts(css(".note h2")) == ["Missed 5.05 m"] and gains(tab).sum() > 0
  expect tab.texts(css(".summary")) == ["Good for {words.meters(best + gains(tab).sum())}. {ghost}"]

  miss(tab)
  expect tab.has_text(css(".summary"), ghost)
}

test "a jog on a high grip is given both speeds, and isn't sent to a stiffer pole" {
  set_time_limit(2m)
  tab = open_game()
  tab.type("Grip", "440")
  tab.click("Vault 3.10 m")
  tab.press("space")

  // With no stride taps, the plant comes this long after she sets off.
  wait(5066ms)
  tab.press("space")
  wait(680ms)
  tab.key_down("up")
  wait(9s)
  expect tab.has_text(css(".advice strong"), "The swing lost most")
  expect tab.texts(css(".advice"))[0].ends_with(
    " cm. The timing was good, but she put less into the pole. "
      + "She ran 6.9 m/s, and this gear needs 8.1 m/s."
  )
}

test "a retry that never got past the bar isn't given a difference in centimeters" {
  expect comparison(0, 432) == "This retry never got past the bar, though the old vault did."
  expect comparison(0, 0) == "This retry never got past the bar, and nor did the old vault."
}
