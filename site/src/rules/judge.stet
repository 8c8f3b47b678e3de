// Gives a vault its verdict, as soon as it can no longer go either way.
import ./contest { Attempt }
import ./crossing { Crossing }
import ./energy { Ledger }
import ./flight { Flight }
import ./vault { tick_seconds }

// In any pose, all of her is within this many meters of her center of mass, with some to spare.
const longest_reach = 1.3

pub type Verdict = cleared | missed

pub type Judge {
  // Once playing ahead has shown this, she's left to hit the bar and it isn't played again.
  is_bound_to_hit: Bool = false,
}

pub fn Judge.new() -> Judge { Judge {} }

// `attempt` is how things stand so far. Returns none while it could still go either way.
pub fn Judge.decide(
  edit self,
  attempt: Attempt,
  crossing: Crossing,
  flight: Flight,
  ledger: Ledger,
) -> Verdict? {
  claim if result is some(given) { (given == :cleared) == (attempt.reached >= attempt.bar) }
  claim if flight.has_landed { result is not none }

  if flight.has_landed {
    return if attempt.is_cleared() { :cleared } else { :missed }
  }

  if not attempt.is_cleared() {
    is_lost = crossing.has_hit(attempt.bar) or has_fallen_short(attempt.bar, flight, ledger)
    return if is_lost { :missed } else { none }
  }

  // All of her is over, but a limb may yet swing back into the bar.
  if not flight.is_past_steering(ledger) or @is_bound_to_hit { return none }
  @is_bound_to_hit = by_landing(crossing, flight, ledger).has_hit(attempt.bar)
  if @is_bound_to_hit { none } else { :cleared }
}

// She's coming down, and is already too low for any of her to be above the bar.
fn has_fallen_short(bar: Int, flight: Flight, ledger: Ledger) -> Bool {
  ledger.elevation() < F64(bar) / 100.0 - longest_reach and flight.velocity(ledger).y < 0.0
}

// Plays the rest of the flight ahead, on copies, with no more steering.
fn by_landing(so_far: Crossing, flight: Flight, books: Ledger) -> Crossing {
  var ahead = copy flight, ledger = copy books, crossing = copy so_far
  while not ahead.has_landed {
    ahead.advance(edit ledger, 0.0, tick_seconds)
    crossing.watch(ahead.joints(ledger))
  }

  crossing
}
