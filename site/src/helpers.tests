// Steps that the page's tests share.
import test_tabs { BrowserTab, TestColor, css, open_tab, wait }
import ./rules/gear { Gear }
import ./rules/playback
import ./rules/vault { Vault }

// Frames are costly to draw in a test, and the game doesn't depend on their size or their rate.
pub fn open_game() -> BrowserTab {
  tab = open_tab("/")
  tab.resize(1000, 520)
  tab.set_frame_rate(11)
  tab
}

// The milliseconds between the beats of a perfect run, from setting off to the plant.
pub const beats: List<Int> = [1582, 562, 536, 518, 498, 482, 466]

// Sets off, and taps on every beat. She takes off about 100 ms after this returns.
pub fn sprint(tap: fn()) {
  tap()
  for gap in beats {
    wait(Duration.from_ms(gap))
    tap()
  }
}

pub fn prompt(tab: BrowserTab) -> Text { tab.texts(css(".prompt strong")).join("") }

// Plays from the top of the runway until she's over the bar. The swing and the turn are timed from
// the plant.
pub fn vault_by_keys(tab: BrowserTab, swing: Duration = 600ms, turn: Duration = 2100ms) {
  sprint(() => tab.press("space"))
  wait(swing)
  tab.key_down("up")
  wait(turn - swing)
  tab.key_down("right")
  wait(3s)
  tab.key_up("up")
  tab.key_up("right")
}

// The legend's speed, bend, height and lost energy.
pub fn joules(tab: BrowserTab) -> List<F64> {
  tab.texts(css(".legend dd")).map(text => {
    text.replace(",", "").replace(" J", "").to_float() else panic("not a number of joules")
  })
}

pub fn hex(color: TestColor) -> Text { "#{color.r.hex(2)}{color.g.hex(2)}{color.b.hex(2)}" }

// Sends her down the runway with no help at all, and waits for the replay.
pub fn miss(tab: BrowserTab) {
  tab.click(css(".onward"))
  tab.press("space")
  wait(12s)
}

// Passes to a higher bar this many times.
pub fn pass(tab: BrowserTab, times: Int = 1) {
  for _ in 0..times { tab.click(css(".scorecard button")) }
}

// Plays the next bar well, and waits for the replay.
pub fn vault_well(tab: BrowserTab) {
  tab.click(css(".onward"))
  vault_by_keys(tab)
  wait(3s)
}

// Counts the names above the flat ribbon, by the runs of ink with a gap of 4 pixels between them.
pub fn ribbon_labels(tab: BrowserTab) -> Int {
  width = tab.bounding_box(css("#ribbon")).width.to_int_clamped()
  var count = 0, last_ink = -99
  for x in 0..width {
    if tab.color_at(css("#ribbon"), F64(x), 10.0).a == 0 { continue }
    if x - last_ink > 4 { count += 1 }
    last_ink = x
  }

  count
}

// Goes to practice, with this gear and the bar at 4.00 m.
pub fn open_practice(gear: Gear) -> BrowserTab {
  tab = open_game()
  tab.click("Practice")
  tab.click("{gear.pole.label}, {gear.pole.feel}")
  tab.type("Grip", "{gear.grip}")
  tab.type("Bar", "400")
  tab
}

// Sets off, presses each key on the very tick that makes `planned`, and waits for the replay. A
// retry starts at the tick `start`, and any key before the tick `from` is left out.
pub fn play_exactly(tab: BrowserTab, planned: Vault, start: Int = 0, from: Int = 0) {
  tab.press("space")
  var model = Vault(planned.gear, planned.bar), moment = F64(start) * vault.tick_seconds
  var held = List<Text>()
  for cue in planned.cues {
    var ms = 0
    while moment < (F64(cue.tick) - 0.6) * vault.tick_seconds {
      moment = playback.play(edit model, moment, 0.001)
      ms += 1
    }

    while model.ticks < cue.tick { model.tick() }
    model.obey(cue.command)
    wait(Duration.from_ms(ms))
    if cue.tick < from { continue }
    match cue.command {
      :tap => tab.press("space")
      :aim(aim) => {
        key = if aim == 200 { "right" } else { "up" }
        tab.key_down(key)
        held.push(key)
      }
    }
  }

  await_replay(tab)
  for key in held { tab.key_up(key) }
}

pub fn await_replay(tab: BrowserTab) {
  while tab.count(css(".caption")) == 0 { wait(200ms) }
}

pub fn summary(tab: BrowserTab) -> Text { tab.texts(css(".summary")).join("") }

// What the note says that her vault was good for, in centimeters.
pub fn good_for(tab: BrowserTab) -> Int {
  words = summary(tab).strip_prefix("Good for ") else panic("the note gives no height")
  words.cut_text(" m").0.replace(".", "").to_int() else panic("not a height in meters")
}

// The practice vaults that are listed.
pub fn listed(tab: BrowserTab) -> List<Text> { tab.texts(css(".logbook li")) }
