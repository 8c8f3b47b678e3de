import ./energy
import ./gear { Gear }
import ./stages { Splits }
import ./technique { Technique }
import ./vault { Cue }

test "a vault that's saved and read back plays out exactly as it did" (gear: Gear, delay: u8) {
  steering = Technique { stride_error: 0.4, swing_delay: F64(delay) / 400.0 }
  original = technique.perform(steering, gear, 400)
  again = json.decode<Performance>(json.encode(Performance.of(original))).repeat()
  expect again.splits == original.splits and again.frames == original.frames
}

// A change to the physics changes the vaults that players have saved, and forgets one that then
// misses its bar. These figures aren't worked out by hand. They're here so that it's never done by
// accident.
test "a best that's already saved replays to the same measurements" {
  saved = `{"highest_bar":500,"best":{"gear":{"pole":"oak","grip":450},`
    + `"attempt":{"bar":500,"reached":513},"cues":[{"tick":791,"command":"tap"},`
    + `{"tick":1072,"command":"tap"},{"tick":1340,"command":"tap"},{"tick":1599,"command":"tap"},`
    + `{"tick":1848,"command":"tap"},{"tick":2089,"command":"tap"},{"tick":2322,"command":"tap"},`
    + `{"tick":2474,"command":{"aim":100}},{"tick":3131,"command":{"aim":200}}]}}`
  vault = (json.decode<Records>(saved).best else panic("it has a best")).repeat()
  expect vault.splits == Splits {
    before_plant: 480,
    after_plant: 442,
    after_swing: 495,
    off_the_pole: 544,
    at_the_bar: 537,
    reached: 513,
  }

  expect energy.joules(vault.ledger.returned).is_near(2243.8, 0.1)
}

fn made(bar: Int, reached: Int) -> Performance {
  Performance {
    script: Flat(Script { gear: Gear {}, cues: [] }),
    attempt: Attempt { bar, reached },
  }
}

test "the highest bar and the best vault can come from different attempts" {
  var records = Records {}
  for attempt in [made(310, 470), made(440, 445), made(500, 495), made(340, 400)] {
    records.add(attempt)
  }

  expect records == Records { highest_bar: 440, best: made(310, 470) }
}

test "a script that was edited by hand still ends" {
  cues: List<Cue> = [
    Cue { tick: 9_000_000_000, command: :tap },
    Cue { tick: -1, command: :aim(200) },
  ]
  expect Script { gear: Gear {}, cues }.perform(310).splits.reached == 0
}

test "a best that replays lower takes its new height, and goes if it now misses" {
  var records = Records { highest_bar: 440, best: made(440, 470) }
  records.remeasure(made(440, 470), 440)
  expect records.best == made(440, 440)

  // Another tab has replaced the one that this was about.
  records.remeasure(made(440, 470), 0)
  expect records.best == made(440, 440)

  records.remeasure(made(440, 440), 439)
  expect records == Records { highest_bar: 440, best: none }
}
