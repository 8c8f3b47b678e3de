// What the browser keeps of the contest.
import json { Json }
import ./contest { Attempt, Contest }
import ./gear { Gear }
import ./meet { Meet }
import ./records { Script }
import ./vault { Cue }

// Only damage gives a contest a higher number, which might leave none for the next.
const highest_number = 1 << 53

// A contest's vault as far as it has gone. It's kept so that a reload is no way to back out.
pub data UnderWay { gear: Gear, cues: List<Cue> }
pub UnderWay is Json

pub data Card { contest: Contest, under_way: UnderWay? = none }
  where under_way is none or not contest.is_over()

pub Card is Json

pub fn Card.of(meet: Meet) -> Card {
  claim identical(result.contest, meet.contest)
  claim if meet.mode == :vaulting and meet.practice is none {
    result.under_way == UnderWay { gear: meet.shown.gear, cues: meet.shown.cues }
  } else {
    result.under_way is none
  }

  if meet.mode != :vaulting or meet.practice is not none { return Card { contest: meet.contest } }
  under_way = UnderWay { gear: meet.shown.gear, cues: meet.shown.cues }
  Card { contest: meet.contest, under_way }
}

pub fn Card.read(text: Str) -> Card? {
  card = try json.try_decode<Card>(text)
  if card.contest.number <= highest_number { card } else { none }
}

// Whether saving it in the place of `saved` would take something back, or at best add nothing.
pub fn Card.is_behind(self, saved: Card) -> Bool {
  saved.contest.continues(@contest) and (saved.contest != @contest or @under_way is none)
}

// Lets any vault that was under way end with no more commands. Returns the contest after it, and
// that vault.
pub fn Card.play_out(self) -> (Contest, Script?) {
  claim (result.1 is none) == (@under_way is none) and result.0.continues(@contest)
  claim if result.1 is some(ended) {
    result.0.attempts
      == @contest.attempts + [Attempt { bar: @contest.bar, reached: ended.attempt.reached }]
  } else {
    identical(result.0, @contest)
  }

  begun = @under_way else return (@contest, none)
  unmeasured = Attempt { bar: @contest.bar, reached: 0 }
  ended = Script.of(Script { gear: begun.gear, attempt: unmeasured, cues: begun.cues }.perform())
  var contest = copy @contest
  contest.record(ended.attempt.reached)
  (contest, ended)
}
