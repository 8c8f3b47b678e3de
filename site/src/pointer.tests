import test_tabs { BoundingBox, BrowserTab, becomes_true, css, open_blank_tab, wait }
import ./helpers { await_replay, good_for, listed, open_game, prompt, ribbon_labels, sprint }
import ./draw/camera
import ./rules/vector { at }

with test_tabs

const scene = css("#scene")

// Taps her down the runway, and leaves the finger down from the plant. She sets off as the first
// tap lifts, and the others count as they land.
fn sprint_by_touch(tab: BrowserTab, y: F64 = 300.0) {
  tab.tap("Vault 3.10 m")
  var taps = 0
  sprint(() => {
    if taps > 1 { tab.finger_up() }
    tab.finger_down(scene, 100.0, y)
    if taps == 0 { tab.finger_up() }
    taps += 1
  })
}

// Clicks her down the runway, with the mouse at this place in the stadium.
fn sprint_by_mouse(tab: BrowserTab, x: F64, y: F64) {
  tab.point_at(scene, x, y)
  sprint(() => {
    tab.pointer_down()
    tab.pointer_up()
  })
}

test "a mouse plays a whole vault, even if its button is let go at the plant" {
  set_time_limit(2m)
  tab = open_game()
  tab.click("Vault 3.10 m")
  sprint_by_mouse(tab, 100.0, 300.0)
  wait(200ms)
  expect prompt(tab) == "Hang…"
  wait(400ms)
  expect prompt(tab) == "Drag up"
  tab.point_at(scene, 100.0, 150.0)
  wait(2s)
  expect prompt(tab) == "Drag right"
  tab.point_at(scene, 260.0, 150.0)
  wait(2500ms)
  expect prompt(tab) == "Cleared!"
}

test "the last vault's drag doesn't swing her in the next one" {
  set_time_limit(2m)
  tab = open_game()
  tab.click("Vault 3.10 m")
  tab.point_at(scene, 100.0, 300.0)
  sprint(() => tab.press("space"))
  wait(600ms)
  tab.point_at(scene, 100.0, 290.0)
  tab.point_at(scene, 100.0, 150.0)
  wait(7s)
  tab.press("enter")
  sprint(() => tab.press("space"))
  wait(600ms)
  tab.point_at(scene, 100.0, 149.0)
  wait(4s)
  expect prompt(tab) == "Miss"
}

test "a touch that's interrupted in the swing can be picked up somewhere else" {
  set_time_limit(2m)
  tab = open_game()
  sprint_by_touch(tab)
  wait(600ms)
  tab.finger_move(scene, 100.0, 250.0)
  wait(500ms)
  tab.cancel_touch()
  tab.finger_down(scene, 200.0, 280.0)
  tab.finger_move(scene, 200.0, 150.0)
  wait(1500ms)
  tab.finger_move(scene, 360.0, 150.0)
  wait(2500ms)
  expect prompt(tab) == "Cleared!"
}

test "a pointer that never moves leaves her hanging, and she misses" {
  set_time_limit(2m)
  tab = open_game()
  sprint_by_touch(tab)
  wait(4500ms)
  expect prompt(tab) == "Miss"
}

test "whether the keys or the mouse is steering, a touch of the other doesn't hold her back" {
  set_time_limit(2m)
  is_by_keys = each(true, false)
  tab = open_game()
  tab.type("Grip", "400")
  tab.click("Vault 3.10 m")
  tab.point_at(scene, 100.0, 300.0)
  sprint(() => tab.press("space"))
  tab.point_at(scene, 101.0, 300.0)
  wait(600ms)
  if is_by_keys { tab.key_down("up") } else { tab.point_at(scene, 100.0, 150.0) }
  wait(500ms)
  if is_by_keys { tab.point_at(scene, 102.0, 300.0) } else { tab.press("up") }
  wait(1s)
  if is_by_keys { tab.key_down("right") } else { tab.point_at(scene, 260.0, 150.0) }
  wait(300ms)
  if is_by_keys { tab.point_at(scene, 103.0, 300.0) } else { tab.press("right") }
  wait(6s)
  expect 470 <= good_for(tab) < 480
}

// Clicks her down the runway from this far left of the stadium's edge, and swings her.
fn swing_near_the_edge(tab: BrowserTab, room: F64) {
  tab.type("Grip", "400")
  tab.click("Vault 3.10 m")
  x = tab.bounding_box(scene).width - room
  sprint_by_mouse(tab, x, 350.0)
  wait(600ms)
  tab.point_at(scene, x, 200.0)
  wait(1500ms)
}

test "a flick of the mouse from the Vault button out over the panel turns her" {
  set_time_limit(2m)
  tab = open_game()
  swing_near_the_edge(tab, 90.0)
  tab.point_at(css(".panel"), 30.0, 200.0)
  wait(6s)
  expect 470 <= good_for(tab) < 480
}

test "a sweep of the mouse finishes the turn, however near the edge it starts" {
  set_time_limit(2m)
  room = each(18.0, 60.0)
  tab = open_game()
  swing_near_the_edge(tab, room)
  start = tab.bounding_box(scene).width - room
  for step in 1..=4 { tab.point_at(css(".game"), start + 35.0 * F64(step), 200.0) }
  wait(6s)
  expect 470 <= good_for(tab) < 480
}

test "a mouse that was moved off the stadium on the runway doesn't swing her" {
  set_time_limit(2m)
  tab = open_game()
  tab.click("Vault 3.10 m")
  sprint(() => {
    tab.point_at(scene, 100.0, 350.0)
    tab.point_at(css(".panel"), 30.0, 350.0)
    tab.press("space")
  })

  wait(600ms)
  for y in [200.0, 50.0] { tab.point_at(css(".panel"), 30.0, y) }
  wait(7s)
  expect tab.has_text(css(".advice"), "never swung")
}

// Lines up a retry of the coach's vault, on her own gear.
fn retry_the_coach(label: Str) -> BrowserTab {
  tab = open_game()
  tab.click("Practice")
  tab.type("Grip", "375")
  tab.click(label)
  tab
}

fn await_prompt(tab: BrowserTab, title: Str) { expect becomes_true(8s, () => prompt(tab) == title) }

test "a drag that's made while she's watching does nothing, then or later" {
  set_time_limit(2m)
  tab = retry_the_coach("From the turn")
  tab.point_at(scene, 100.0, 300.0)
  tab.press("space")
  wait(2500ms)
  for (x, y) in [(100.0, 290.0), (100.0, 150.0), (300.0, 150.0)] { tab.point_at(scene, x, y) }
  await_prompt(tab, "Drag right")
  tab.point_at(scene, 301.0, 150.0)
  await_replay(tab)
  expect tab.has_text(css(".advice"), "She got to the bar without turning")
}

test "a pointer that lay still until the handover turns her with one move to the right" {
  set_time_limit(2m)
  is_touch = each(false, true)
  tab = retry_the_coach("From the turn")
  if is_touch {
    tab.tap(scene)
    tab.finger_down(scene, 100.0, 250.0)
  } else {
    tab.point_at(scene, 100.0, 250.0)
    tab.press("space")
  }

  await_prompt(tab, "Drag right")
  wait(200ms)
  if is_touch { tab.finger_move(scene, 215.0, 250.0) } else { tab.point_at(scene, 215.0, 250.0) }
  await_replay(tab)

  // That's about when the coach turns, and hers is good for 4.29 m. With no turn it's under 4 m.
  expect 420 <= good_for(tab) < 440
}

test "a retry from the swing is swung from where the mouse was at the takeoff" {
  set_time_limit(2m)
  is_swung = each(false, true)
  tab = retry_the_coach("From the swing")
  tab.point_at(scene, 100.0, 350.0)
  tab.pointer_down()
  tab.pointer_up()
  tab.point_at(scene, 100.0, 200.0)
  await_prompt(tab, "Drag up")
  tab.point_at(scene, 100.0, if is_swung { 80.0 } else { 199.0 })
  await_replay(tab)
  expect tab.is_enabled("From the turn") == is_swung
}

fn is_on_screen(box: BoundingBox, width: Int, height: Int) -> Bool {
  0.0 <= box.x
    and box.x + box.width <= F64(width)
    and 0.0 <= box.y
    and box.y + box.height <= F64(height)
}

// All that she could cover as she crosses a bar of 2.50 m to 5.50 m.
fn around_the_bar(tab: BrowserTab) -> BoundingBox {
  box = tab.bounding_box(scene)
  view = camera.following(0.8, box.width, box.height)
  (from, to) = (view.to_screen(at(-0.7, 6.4)), view.to_screen(at(2.3, 1.2)))
  BoundingBox { x: from.x, y: from.y, width: to.x - from.x, height: to.y - from.y }
}

test "on a phone, practice takes only a finger, and no scrolling" {
  set_time_limit(3m)
  (width, height) = each((390, 800), (800, 380))
  tab = open_phone()
  tab.resize(width, height)
  tab.tap("Practice")
  wait(200ms)
  expect ribbon_labels(tab) == 5

  sprint_by_touch(tab, y: 220.0)
  wait(600ms)
  tab.finger_move(scene, 100.0, 90.0)
  await_prompt(tab, "Cleared!")
  tab.finger_up()
  await_replay(tab)
  expect tab.count(css(".choices button")) == 5 and not tab.overflows_horizontally(css("html"))
  for box in tab.bounding_boxes(css(".stage button")) {
    expect is_on_screen(box, width, height) and not box.overlaps(around_the_bar(tab))
  }

  tab.tap("From the turn")
  tab.tap(scene)
  await_prompt(tab, "Drag right")
  tab.finger_down(scene, 100.0, 200.0)
  tab.finger_move(scene, 230.0, 200.0)
  tab.finger_up()
  await_replay(tab)
  expect tab.has_text(css(".change"), "cm higher")

  tab.tap("From the swing")
  tab.tap(scene)
  wait(2s)
  stop = tab.bounding_box("Stop")
  expect is_on_screen(stop, width, height) and not stop.overlaps(tab.bounding_box(scene))
  tab.tap("Stop")
  expect prompt(tab) == "Replay" and listed(tab).size == 2 and tab.bounding_box(scene).y == 0.0
}

fn open_phone() -> BrowserTab {
  tab = open_blank_tab()
  tab.add_touch_screen()
  tab.visit("/")
  tab.resize(390, 800)
  tab.set_frame_rate(11)
  tab
}

test "while she waits, a swipe on the stadium scrolls the page, and a tap sets her off" {
  set_time_limit(2m)
  tab = open_phone()
  tab.tap("Vault 3.10 m")
  tab.finger_down(scene, 200.0, 350.0)
  tab.finger_move(scene, 200.0, 150.0)
  tab.finger_up()
  expect tab.bounding_box(scene).y < -50.0 and prompt(tab) == "Tap to set off"
  wait(12s)
  expect tab.count(css(".scorecard li")) == 0 and prompt(tab) == "Tap to set off"

  tab.scroll_by(css(".timeline"), 0.0, -800.0)
  tab.tap(scene)
  wait(500ms)
  expect prompt(tab) == "Tap on each mark"
}

test "whichever way a finger moves while she waits, only a tap sets her off" {
  set_time_limit(2m)
  tab = open_phone()

  // The second is too large to scroll.
  if each(false, true) { tab.resize(1000, 700) }
  tab.tap("Vault 3.10 m")
  for (right, down) in [(0.0, 40.0), (40.0, 0.0), (-150.0, 0.0), (100.0, 100.0), (0.0, -40.0)] {
    tab.finger_down(scene, 200.0, 250.0)
    tab.finger_move(scene, 200.0 + right, 250.0 + down)
    tab.finger_move(scene, 200.0, 250.0)
    tab.finger_up()
    expect tab.is_enabled("Grip")
  }

  tab.finger_down(scene, 200.0, 250.0)
  tab.cancel_touch()
  expect tab.is_enabled("Grip")

  // No finger is quite still.
  tab.finger_down(scene, 200.0, 250.0)
  tab.finger_move(scene, 204.0, 246.0)
  tab.finger_up()
  expect tab.is_disabled("Grip")
}

test "a late swing is told so, though the mouse slipped at the takeoff" {
  set_time_limit(2m)
  tab = open_game()
  tab.type("Grip", "420")
  tab.click("Vault 3.10 m")
  sprint_by_mouse(tab, 100.0, 300.0)
  wait(200ms)
  tab.point_at(scene, 100.0, 291.0)
  wait(1350ms)
  tab.point_at(scene, 100.0, 150.0)
  wait(1250ms)
  tab.point_at(scene, 260.0, 150.0)
  await_replay(tab)
  expect 472 <= good_for(tab) < 477
  expect tab.has_text(css(".advice"), "The swing lost most")
  expect tab.has_text(css(".advice"), "She swung late")
    and tab.has_text(css(".advice"), "Drag up sooner")
}
