// What the browser keeps of the contest.
import json { Json }
import ./contest { Attempt, Contest }
import ./gear { Gear }
import ./meet { Meet }
import ./records { Performance }
import ./script { Script }

// Only damage gives a contest a higher number, which might leave none for the next.
const highest_number = 1 << 53

// `counted` is a vault that counts even if she never lands, since its verdict has been shown or she
// has left the page.
pub data Card { contest: Contest, counted: Script? = none }
  where counted is none or not contest.is_over()

// An older card's `under_way` was saved from her first step, so it may not be how the vault went.
pub Card is Json { removed = ["under_way"] }

// What's saved while the page is open.
pub fn Card.of(meet: Meet) -> Card {
  // Any save may be the last to be kept, so none has a vault that could still go either way.
  claim result.counted is none or meet.shown.verdict is not none

  claim identical(result.contest, meet.contest)
  claim meet.shown.verdict is none or identical(result, Card.on_leaving(meet))

  if meet.is_decided() { Card.on_leaving(meet) } else { Card { contest: meet.contest } }
}

// What's saved as the page goes, so that a reload is no way to back out.
pub fn Card.on_leaving(meet: Meet) -> Card {
  claim identical(result.contest, meet.contest)
  claim if meet.is_attempting() {
    result.counted == Script { gear: meet.shown.gear, cues: meet.shown.cues }
  } else {
    result.counted is none
  }

  if not meet.is_attempting() { return Card { contest: meet.contest } }
  Card { contest: meet.contest, counted: Script.of(meet.shown) }
}

pub fn Card.read(text: Str) -> Card? {
  card = try json.try_decode<Card>(text)
  if card.contest.number <= highest_number { card } else { none }
}

// Whether saving it in the place of `saved` would take something back, or at best add nothing.
pub fn Card.is_behind(self, saved: Card) -> Bool {
  // A card that has a later contest, more marks or a higher bar than the saved one isn't refused.
  spec now = @contest
  spec was = saved.contest
  claim if result {
    now.number < was.number
      or (now.number == was.number
        and now.attempts.size <= was.attempts.size
        and now.bar <= was.bar)
  }

  saved.contest.continues(@contest) and (saved.contest != @contest or @counted is none)
}

// Lets any vault that counts end with no more commands. Returns the contest after it, and that
// vault.
pub fn Card.play_out(self) -> (Contest, Performance?) {
  claim (result.1 is none) == (@counted is none) and result.0.continues(@contest)
  claim if result.1 is some(ended) {
    result.0.attempts
      == @contest.attempts + [Attempt { bar: @contest.bar, reached: ended.attempt.reached }]
  } else {
    identical(result.0, @contest)
  }

  begun = @counted else return (@contest, none)
  ended = Performance.of(begun.perform(@contest.bar))
  var contest = copy @contest
  contest.record(ended.attempt.reached)
  (contest, ended)
}

// A page that opens on what another saved has all of her marks, in their order. It has the very
// same contest, or one attempt more if she left in mid-vault or that vault had its verdict.
pub proof fn comes_back(left: Meet, was_killed: Bool, gear: Gear) {
  require left.contest.number <= highest_number

  spec card = if was_killed { Card.of(left) } else { Card.on_leaving(left) }
  claim Card.read(json.encode(card)) == card
  claim if card.play_out() returns (contest, _) and Meet(gear) returns opened {
    back = resumed(opened, contest)
    is_lost = was_killed and left.shown.verdict is none
    if left.is_attempting() and not is_lost {
      back.attempts.size == left.contest.attempts.size + 1
        and back.attempts[..left.contest.attempts.size] == left.contest.attempts
        and back.attempts.last()?.bar == left.contest.bar
    } else {
      back == left.contest
    }
  }
}

spec fn resumed(opened: Meet, kept: Contest) -> Contest {
  var meet = copy opened
  meet.resume(kept)
  meet.contest
}
