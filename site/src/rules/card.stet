// What the browser keeps of the contest.
import json { Json }
import ./contest { Attempt, Contest }
import ./gear { Gear }
import ./meet { Meet }
import ./records { Script }
import ./vault { Cue }

// Only damage gives a contest a higher number, which might leave none for the next.
const highest_number = 1 << 53

// A contest's vault as far as it has gone. It's kept so that a reload is no way to back out.
pub data UnderWay { gear: Gear, cues: List<Cue> }
pub UnderWay is Json

pub data Card { contest: Contest, under_way: UnderWay? = none }
  where under_way is none or not contest.is_over()

pub Card is Json

pub fn Card.of(meet: Meet) -> Card {
  // Any save may be the last to be kept, so none has a vault that could still go either way.
  claim result.under_way is none or meet.shown.verdict is not none

  claim identical(result.contest, meet.contest)
  claim if meet.mode == :vaulting and meet.practice is none {
    result.under_way == UnderWay { gear: meet.shown.gear, cues: meet.shown.cues }
  } else {
    result.under_way is none
  }

  if meet.mode != :vaulting or meet.practice is not none { return Card { contest: meet.contest } }
  under_way = UnderWay { gear: meet.shown.gear, cues: meet.shown.cues }
  Card { contest: meet.contest, under_way }
}

pub fn Card.read(text: Str) -> Card? {
  card = try json.try_decode<Card>(text)
  if card.contest.number <= highest_number { card } else { none }
}

// Whether saving it in the place of `saved` would take something back, or at best add nothing.
pub fn Card.is_behind(self, saved: Card) -> Bool {
  // A card that has a later contest, more marks or a higher bar than the saved one isn't refused.
  spec now = @contest
  spec was = saved.contest
  claim if result {
    now.number < was.number
      or (now.number == was.number
        and now.attempts.size <= was.attempts.size
        and now.bar <= was.bar)
  }

  saved.contest.continues(@contest) and (saved.contest != @contest or @under_way is none)
}

// Lets any vault that was under way end with no more commands. Returns the contest after it, and
// that vault.
pub fn Card.play_out(self) -> (Contest, Script?) {
  claim (result.1 is none) == (@under_way is none) and result.0.continues(@contest)
  claim if result.1 is some(ended) {
    result.0.attempts
      == @contest.attempts + [Attempt { bar: @contest.bar, reached: ended.attempt.reached }]
  } else {
    identical(result.0, @contest)
  }

  begun = @under_way else return (@contest, none)
  unmeasured = Attempt { bar: @contest.bar, reached: 0 }
  ended = Script.of(Script { gear: begun.gear, attempt: unmeasured, cues: begun.cues }.perform())
  var contest = copy @contest
  contest.record(ended.attempt.reached)
  (contest, ended)
}

// A page that opens on what another saved has all of her marks, in their order. It has the very
// same contest unless she was on her way, and then it has that one attempt more.
pub proof fn comes_back(left: Meet, gear: Gear) {
  require left.contest.number <= highest_number

  spec card = Card.of(left)
  claim Card.read(json.encode(card)) == card
  claim if card.play_out() returns (contest, _) and Meet(gear) returns opened {
    back = resumed(opened, contest)
    if left.mode == :vaulting and left.practice is none {
      back.attempts.size == left.contest.attempts.size + 1
        and back.attempts[..left.contest.attempts.size] == left.contest.attempts
        and back.attempts.last()?.bar == left.contest.bar
    } else {
      back == left.contest
    }
  }
}

spec fn resumed(opened: Meet, kept: Contest) -> Contest {
  var meet = copy opened
  meet.resume(kept)
  meet.contest
}
