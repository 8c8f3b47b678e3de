import test_tabs { BrowserTab, css, wait }
import ../draw/colors
import ../helpers { hex, joules, open_game, ribbon_labels, sprint }

with test_tabs

// The flat ribbon's color at this share of its width, and this many joules up.
fn color_at(tab: BrowserTab, along: F64, level: F64) -> Text {
  box = tab.bounding_box(css("#ribbon"))
  y = box.height - (box.height - 20.0) * level / 4400.0
  hex(tab.color_at(css("#ribbon"), along * box.width - 3.0, y))
}

test "standing still, she has only the energy of her height" {
  tab = open_game()
  tab.type("Moment in the replay", "0")

  // 60 kg × 9.81 × 1.05 m
  expect joules(tab) == [0.0, 0.0, 618.0, 0.0]
}

test "her speed goes into the pole, and comes back as height" {
  tab = open_game()
  tab.type("Moment in the replay", "39")
  running = joules(tab)
  tab.type("Moment in the replay", "85")
  bent = joules(tab)
  tab.type("Moment in the replay", "150")
  flying = joules(tab)

  // The coach runs at 7.7 m/s, and 60 kg × 7.7² / 2 is 1,779 J.
  expect running[0].is_near(1779.0, 10.0) and running[1] == 0.0
  expect bent[0] < 400.0 and bent[1] > 800.0
  expect flying[1] < 20.0 and flying[2] > 2400.0
}

test "the ribbon's strands are as thick as the legend says" {
  tab = open_game()

  // In a tall window, 100 J is over two pixels of ribbon, which is clear of a blurred edge.
  tab.resize(1400, 900)
  tab.type("Moment in the replay", "70")
  wait(200ms)
  [speed, bend, height, _] = joules(tab) else panic("the legend has four figures")
  expect color_at(tab, 0.35, height - 100.0) == colors.height
  expect color_at(tab, 0.35, height + 100.0) == colors.bend
  expect color_at(tab, 0.35, height + bend - 100.0) == colors.bend
  expect color_at(tab, 0.35, height + bend + 100.0) == colors.speed
  expect color_at(tab, 0.35, height + bend + speed - 100.0) == colors.speed
  expect color_at(tab, 0.35, height + bend + speed + 100.0) == colors.lost
}

test "the replay stays where it's put until it's played again" {
  tab = open_game()
  tab.type("Moment in the replay", "70")
  wait(1s)
  expect tab.value("Moment in the replay") == "70"
  tab.click("Play the replay")
  wait(1s)
  tab.click("Pause the replay")
  expect (tab.value("Moment in the replay").to_int() else 0) > 85
}

test "a phone's ribbon names all five stages, even when the rise is over in a moment" {
  set_time_limit(2m)
  tab = open_game()
  tab.resize(390, 800)
  tab.click("Vault 3.10 m")
  sprint(() => tab.press("space"))
  wait(600ms)
  tab.key_down("right")
  wait(7s)
  expect tab.is_visible("Replay") and ribbon_labels(tab) == 5
}
