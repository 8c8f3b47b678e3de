import test_tabs { BrowserTab, css, wait }
import ./helpers { open_game, prompt, sprint }

with test_tabs

const scene = css("#scene")

// Taps her down the runway, and leaves the finger down from the plant.
fn sprint_by_touch(tab: BrowserTab) {
  tab.click("Vault 3.10 m")
  var is_down = false
  sprint(() => {
    if is_down { tab.finger_up() }
    tab.finger_down(scene, 100.0, 300.0)
    is_down = true
  })
}

test "a mouse plays a whole vault, even if its button is let go at the plant" {
  set_time_limit(2m)
  tab = open_game()
  tab.click("Vault 3.10 m")
  tab.point_at(scene, 100.0, 300.0)
  sprint(() => {
    tab.pointer_down()
    tab.pointer_up()
  })

  wait(200ms)
  expect prompt(tab) == "Hang…"
  wait(400ms)
  expect prompt(tab) == "Drag up"
  tab.point_at(scene, 100.0, 150.0)
  wait(2s)
  expect prompt(tab) == "Drag right"
  tab.point_at(scene, 260.0, 150.0)
  wait(2500ms)
  expect prompt(tab) == "Cleared!"
}

test "the last vault's drag doesn't swing her in the next one" {
  set_time_limit(2m)
  tab = open_game()
  tab.click("Vault 3.10 m")
  tab.point_at(scene, 100.0, 300.0)
  sprint(() => tab.press("space"))
  wait(600ms)
  tab.point_at(scene, 100.0, 290.0)
  tab.point_at(scene, 100.0, 150.0)
  wait(7s)
  tab.press("enter")
  sprint(() => tab.press("space"))
  wait(600ms)
  tab.point_at(scene, 100.0, 149.0)
  wait(4s)
  expect prompt(tab) == "Miss"
}

test "a touch that's interrupted in the swing can be picked up somewhere else" {
  set_time_limit(2m)
  tab = open_game()
  sprint_by_touch(tab)
  wait(600ms)
  tab.finger_move(scene, 100.0, 250.0)
  wait(500ms)
  tab.cancel_touch()
  tab.finger_down(scene, 200.0, 280.0)
  tab.finger_move(scene, 200.0, 150.0)
  wait(1500ms)
  tab.finger_move(scene, 360.0, 150.0)
  wait(2500ms)
  expect prompt(tab) == "Cleared!"
}

test "a pointer that never moves leaves her hanging, and she misses" {
  set_time_limit(2m)
  tab = open_game()
  sprint_by_touch(tab)
  wait(4500ms)
  expect prompt(tab) == "Miss"
}

test "whether the keys or the mouse is steering, a touch of the other doesn't hold her back" {
  set_time_limit(2m)
  is_by_keys = each(true, false)
  tab = open_game()
  tab.type("Grip", "400")
  tab.click("Vault 3.10 m")
  tab.point_at(scene, 100.0, 300.0)
  sprint(() => tab.press("space"))
  tab.point_at(scene, 101.0, 300.0)
  wait(600ms)
  if is_by_keys { tab.key_down("up") } else { tab.point_at(scene, 100.0, 150.0) }
  wait(500ms)
  if is_by_keys { tab.point_at(scene, 102.0, 300.0) } else { tab.press("up") }
  wait(1s)
  if is_by_keys { tab.key_down("right") } else { tab.point_at(scene, 260.0, 150.0) }
  wait(300ms)
  if is_by_keys { tab.point_at(scene, 103.0, 300.0) } else { tab.press("right") }
  wait(6s)
  expect tab.has_text(css(".summary"), "Good for 4.7")
}

// Clicks her down the runway from this far left of the stadium's edge, and swings her.
fn swing_near_the_edge(tab: BrowserTab, room: F64) {
  tab.type("Grip", "400")
  tab.click("Vault 3.10 m")
  x = tab.bounding_box(scene).width - room
  tab.point_at(scene, x, 350.0)
  sprint(() => {
    tab.pointer_down()
    tab.pointer_up()
  })

  wait(600ms)
  tab.point_at(scene, x, 200.0)
  wait(1500ms)
}

test "a flick of the mouse from the Vault button out over the panel turns her" {
  set_time_limit(2m)
  tab = open_game()
  swing_near_the_edge(tab, 90.0)
  tab.point_at(css(".panel"), 30.0, 200.0)
  wait(6s)
  expect tab.has_text(css(".summary"), "Good for 4.7")
}

test "a sweep of the mouse finishes the turn, however near the edge it starts" {
  set_time_limit(2m)
  room = each(18.0, 60.0)
  tab = open_game()
  swing_near_the_edge(tab, room)
  start = tab.bounding_box(scene).width - room
  for step in 1..=4 { tab.point_at(css(".game"), start + 35.0 * F64(step), 200.0) }
  wait(6s)
  expect tab.has_text(css(".summary"), "Good for 4.7")
}

test "a mouse that was moved off the stadium on the runway doesn't swing her" {
  set_time_limit(2m)
  tab = open_game()
  tab.click("Vault 3.10 m")
  sprint(() => {
    tab.point_at(scene, 100.0, 350.0)
    tab.point_at(css(".panel"), 30.0, 350.0)
    tab.press("space")
  })

  wait(600ms)
  for y in [200.0, 50.0] { tab.point_at(css(".panel"), 30.0, y) }
  wait(7s)
  expect tab.has_text(css(".advice"), "never swung")
}
