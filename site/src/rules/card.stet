// What the browser keeps of the contest.
import json { Json }
import ./contest { Contest }
import ./meet { Meet }

// Only damage gives a contest a higher number, which might leave none for the next.
const highest_number = 1 << 53

pub data Card { contest: Contest }
pub Card is Json

pub fn Card.of(meet: Meet) -> Card {
  claim identical(result.contest, meet.contest)

  Card { contest: meet.contest }
}

pub fn Card.read(text: Str) -> Card? {
  card = try json.try_decode<Card>(text)
  if card.contest.number <= highest_number { card } else { none }
}
