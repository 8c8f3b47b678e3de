import ./technique { Technique }
import ./trials { watch_attempt }
import ./vault { Vault }

// This is what players have in their browsers, so it has to go on being read.
const two_attempts = `{"contest":{"number":2,"bar":370,"attempts":[{"bar":310,"reached":429},`
  + `{"bar":340,"reached":0}],"misses":1,"score":310}}`

test "a card that's already saved is read" {
  contest = (Card.read(two_attempts) else panic("it's sound")).contest
  expect contest.bar == 370 and contest.misses == 1 and contest.score == 310
  expect contest.scorecard().map(line => "{line.bar} {line.marks}") == ["310 O", "340 X"]
}

test "an older card keeps its marks, and gets none for a vault that it saved on the way" {
  older = two_attempts[..two_attempts.size - 1]
    + `,"under_way":{"gear":{"pole":"willow","grip":380},"cues":[{"tick":791,"command":"tap"}]}}`
  expect Card.read(older) == Card.read(two_attempts)
}

test "a damaged card isn't read" {
  miss = `{"bar":310,"reached":0}`
  text = each(
    "",
    "null",
    "[]",
    `{}`,
    `{"contest":{}}`,
    two_attempts[..60],
    two_attempts.replace(`"number":2`, `"number":9223372036854775807`),
    `{"contest":{"number":0,"bar":310,"misses":3,"attempts":[`
      + "{miss},{miss},{miss}"
      + `]},"counted":{"gear":{},"cues":[]}}`,
    `{"contest":{"number":0,"bar":340,"misses":0,"score":310,"attempts":[`
      + "{miss},{miss},{miss},"
      + `{"bar":310,"reached":400}]}}`,
  )

  expect Card.read(text) is none
}

// Gets her ready, and returns the vault that this drawn swing and turn would make.
fn line_up(edit meet: Meet, delay: u8, lead: u8) -> Vault {
  meet.get_ready()
  steering = Technique { swing_delay: F64(delay) / 400.0, turn_lead: F64(lead) / 400.0 }
  technique.perform(steering, meet.chosen, meet.contest.bar)
}

test "a vault that's cut short at any moment counts once, with any verdict that she was shown" (
  gear: Gear,
  passes: u8,
  delay: u8,
  lead: u8,
) {
  var meet = Meet(gear)
  for _ in 0..passes % 12 { meet.pass() }
  planned = line_up(edit meet, delay, lead)

  var before = meet.shown.verdict
  watch_attempt(edit meet, planned, now => {
    verdict = now.shown.verdict
    if now.mode == :vaulting and (verdict != before or now.shown.ticks % 1000 == 0) {
      card = Card.read(json.encode(Card.on_leaving(now))) else panic("it was just written")
      attempts = card.play_out().0.attempts
      expect attempts.size == 1 and attempts[0].bar == planned.bar
      expect verdict is none or attempts[0].is_cleared() == (verdict == :cleared)

      // If the browser is killed instead, it's only the verdict that makes it count.
      expect Card.of(now).play_out().0.attempts == if verdict is none { [] } else { attempts }
    }

    before = verdict
  })

  expect meet.shown.cues == planned.cues and Card.of(meet).play_out() == (meet.contest, none)
}

fn marks_of(contest: Contest) -> List<(Int, Bool)> {
  contest.attempts.map(attempt => (attempt.bar, attempt.is_cleared()))
}

test "whichever save is the last to be kept, it gives her only marks that she made" (
  gear: Gear,
  timings: [(u8, u8); 3],
) {
  var meet = Meet(gear), saves = List<Card>()
  for (delay, lead) in timings {
    planned = line_up(edit meet, delay, lead)
    watch_attempt(edit meet, planned, now => {
      if saves.last() != Card.of(now) { saves.push(Card.of(now)) }
    })
  }

  for save in saves {
    marks = marks_of(save.play_out().0)
    expect marks == marks_of(meet.contest)[..marks.size]
  }
}

// Every press waits for this, so a vault that couldn't be played out would stop the game.
test "a vault that's under way ends, whatever has become of its commands" (counted: Script) {
  expect Card { contest: Contest(), counted }.play_out().0.attempts.size == 1
}
