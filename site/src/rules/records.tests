import ./technique { Technique }

test "a vault that's saved and read back plays out exactly as it did" (gear: Gear, delay: u8) {
  steering = Technique { stride_error: 0.4, swing_delay: F64(delay) / 400.0 }
  original = technique.perform(steering, gear, 400)
  again = json.decode<Script>(json.encode(Script.of(original))).perform()
  expect again.splits == original.splits and again.frames == original.frames
}

fn script(bar: Int, reached: Int) -> Script {
  Script { gear: Gear {}, attempt: Attempt { bar, reached }, cues: [] }
}

test "the highest bar and the best vault can come from different attempts" {
  var records = Records {}
  for attempt in [script(310, 470), script(440, 445), script(500, 495), script(340, 400)] {
    records.add(attempt)
  }

  expect records == Records { highest_bar: 440, best: script(310, 470) }
}

test "a script that was edited by hand still ends" {
  cues: List<Cue> = [
    Cue { tick: 9_000_000_000, command: :tap },
    Cue { tick: -1, command: :aim(200) },
  ]
  expect Script { ..script(310, 900), cues }.perform().splits.reached == 0
}

test "a best that replays lower takes its new height, and goes if it now misses" {
  var records = Records { highest_bar: 440, best: script(440, 470) }
  records.remeasure(script(440, 470), 440)
  expect records.best == script(440, 440)

  // Another tab has replaced the one that this was about.
  records.remeasure(script(440, 470), 0)
  expect records.best == script(440, 440)

  records.remeasure(script(440, 440), 439)
  expect records == Records { highest_bar: 440, best: none }
}
