import test_tabs { BrowserTab, TestColor, becomes_true, css, wait }
import ../draw/camera
import ../draw/colors
import ../helpers {
  await_replay, good_for, hex, miss, open_game, pass, prompt, summary, vault_by_keys, vault_well,
}
import ../rules/coach
import ../rules/gear { Gear }
import ../rules/technique
import ../rules/trials { idle }
import ../rules/vector { Vector, at }

with test_tabs

// The color at a point in meters, when the camera is following her at `x`.
fn color_at(tab: BrowserTab, point: Vector, x: F64) -> TestColor {
  box = tab.bounding_box(css("#scene"))
  pixel = camera.following(x, box.width, box.height).to_screen(point)
  tab.color_at(css("#scene"), pixel.x, pixel.y)
}

fn show_moment(tab: BrowserTab, step: Int) {
  tab.resize(1400, 900)
  tab.type("Moment in the replay", "{step}")
  wait(200ms)
}

test "the replay draws her and the ghost where each was at the same time after takeoff" {
  set_time_limit(2m)
  frame = technique.perform(idle, Gear {}, 310).frame_along(0.65)
  (her, ghost) = (frame.joints(), coach.demonstrate().frame_along(0.65).joints())

  tab = open_game()
  miss(tab)
  show_moment(tab, 130)
  expect hex(color_at(tab, her.shoulder.blend(her.hip, 0.4), frame.center.x)) == "#ffffff"
  expect 100 < color_at(tab, ghost.hip, frame.center.x).g < 220
  expect color_at(tab, ghost.hip - at(1, 0), frame.center.x).g < 70
}

test "a bar that she clears stays at its height, and one that she hits falls" {
  set_time_limit(3m)
  tab = open_game()
  vault_well(tab)
  show_moment(tab, 200)
  expect hex(color_at(tab, at(0.8, 3.1), 2.5)) == colors.chalk

  pass(tab, times: 4)
  tab.resize(1000, 520)
  vault_well(tab)
  expect tab.texts(css(".note h2")) == ["Missed 4.40 m"]
  show_moment(tab, 200)

  // Her trail passes through where the bar was, and unlike the bar it has little red in it.
  expect color_at(tab, at(0.8, 4.4), 2.5).r < 130
}

// Passes this many times, and vaults on the Reed at 4.20 m. Returns the verdict that's shown.
fn swing_late(tab: BrowserTab, passes: Int, swing: Duration) -> Text {
  tab.click("Reed, soft")
  tab.type("Grip", "420")
  pass(tab, times: passes)
  tab.click(css(".onward"))
  vault_by_keys(tab, swing: swing, turn: 2800ms)
  expect becomes_true(3s, () => prompt(tab) is "Cleared!" | "Miss")
  verdict = prompt(tab)
  await_replay(tab)
  verdict
}

test "a foot that reaches under the bar and comes back doesn't spoil a vault that goes over it" {
  set_time_limit(2m)
  (swing, lowest, highest) = each((1230ms, 478, 484), (1050ms, 471, 472))
  tab = open_game()
  expect swing_late(tab, 3, swing) == "Cleared!"
  expect tab.texts(css(".scorecard li")) == ["4.00 m O"]
  expect lowest <= good_for(tab) <= highest
  expect summary(tab).contains("a new best!")
  show_moment(tab, 200)
  expect hex(color_at(tab, at(0.8, 4.0), 2.5)) == colors.chalk
}

test "a foot that hits the bar on the way up brings it down" {
  set_time_limit(2m)
  tab = open_game()
  expect swing_late(tab, 0, 1230ms) == "Miss"
  expect tab.texts(css(".scorecard li")) == ["3.10 m X"]
  expect 0 < good_for(tab) < 310
  show_moment(tab, 200)
  expect color_at(tab, at(0.8, 3.1), 2.5).r < 130
}

test "her trail is mostly speed as she takes off, and mostly height near the top" {
  vault = coach.demonstrate()
  tab = open_game()
  show_moment(tab, 170)
  x = vault.frame_along(0.85).center.x
  low = color_at(tab, vault.frame_along(0.21).center, x)
  high = color_at(tab, vault.frame_along(0.6).center, x)
  expect low.r > 200 and low.b < 100
  expect high.r < 100 and high.b > 200
}

test "the bar's label has moved out of her way as she comes down" {
  vault = coach.demonstrate()
  tab = open_game()
  for (step, sides) in [(80, (false, true)), (175, (true, false))] {
    show_moment(tab, step)
    x = vault.frame_along(F64(step) / 200.0).center.x
    has_text = (has_chalk(tab, at(-0.8, 4.4), x), has_chalk(tab, at(1.5, 4.4), x))
    expect has_text == sides
  }
}

// Whether there's any writing in the 20 cm to the right of a point.
fn has_chalk(tab: BrowserTab, from: Vector, x: F64) -> Bool {
  List
    .filled_by(20, i => F64(i) / 100.0)
    .any(step => { hex(color_at(tab, from + at(step, 0), x)) == colors.chalk })
}
