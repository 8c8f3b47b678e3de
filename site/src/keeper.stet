// Keeps the page's meet, and saves its contest. Only this file can write to it, so every control
// goes through `change`.
import ./rules/card { Card }
import ./rules/meet { Meet, carries_on }
import ./saved

var meet = Meet(saved.last_gear())

pub live current = @meet

// Each caller has to prove that its step is a fair one, and so can't put back an earlier copy.
pub fn change(step: fn(edit Meet)) {
  var next = copy @meet
  step(edit next)
  proved require carries_on(@meet, next)
  if Card.of(next) != Card.of(@meet) { saved.set_card(Card.of(next)) }
  @meet = next
}
