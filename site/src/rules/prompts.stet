// What the player should be doing at each moment of a vault.
import ./approach { plant_mark }
import ./poses { swing_done, turn_begun }
import ./timing { swing_delay, turn_lead }
import ./vault { Vault }
import ./vector { ramp }

// Words take time to read, so they change this much sooner, in the vault's slowed seconds.
const reaction = 0.08

pub table Prompt | is_steering: Bool | key: Str | title: Str          | hint: Str {
  set_off        | false             | "Space"  | "Tap to set off"    | "Then tap as each ring closes"
  watch          | false             | ""       | "Watching"          | ""
  run            | false             | "Space"  | "Tap on each mark"  | "Just as its ring closes"
  plant          | true              | "Space"  | "Plant on the pink" | "Press, and keep holding"
  hang           | true              | ""       | "Hang…"             | "Let the pole take her speed"
  swing          | true              | "hold ↑" | "Drag up"           | "Swing her hips over her head"
  ride           | true              | ""       | "Ride it…"          | "The pole is paying her back"
  turn           | true              | "hold →" | "Drag right"        | "Push off, and turn over the bar"
  cleared        | false             | ""       | "Cleared!"          | ""
  missed         | false             | ""       | "Miss"              | ""
}

pub fn prompt(vault: Vault) -> Prompt {
  claim (result == :cleared) == (vault.verdict == :cleared)
  claim (result == :missed) == (vault.verdict == :missed)

  if vault.verdict is some(verdict) {
    return if verdict == :cleared { :cleared } else { :missed }
  }

  flight = vault.flight else return on_the_runway(vault)
  if flight.progress < swing_done {
    return if flight.seconds < swing_delay - reaction { :hang } else { :swing }
  }

  is_near_bar = (vault.seconds_to_bar() else 0.0) <= turn_lead + reaction
  if is_near_bar or flight.progress > turn_begun { :turn } else { :ride }
}

fn on_the_runway(vault: Vault) -> Prompt {
  if vault.ticks == 0 { return :set_off }
  if vault.approach.x > vault.approach.beat_x(plant_mark - 1) + 0.6 { :plant } else { :run }
}

// In the air, a ring closes around her as the moment to move comes. `opening` goes from 1 to 0.
pub type Ring = up(opening: F64) | right(opening: F64)

pub fn ring(vault: Vault) -> Ring? {
  flight = try vault.flight
  match prompt(vault) {
    :hang | :swing => :up(ramp(flight.seconds, swing_delay, 0.0))
    :ride | :turn if flight.progress < 1.6 => {
      :right(ramp(try vault.seconds_to_bar(), turn_lead, turn_lead + 0.3))
    }
    else => none
  }
}
