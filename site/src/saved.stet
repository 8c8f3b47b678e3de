// What the browser remembers. The game keeps its own copies, so it plays on if a save fails.
// sync.stet says when the contest and the records are saved and taken up.
import storage
import ./rules/card { Card }
import ./rules/contest { Contest }
import ./rules/gear { Gear }
import ./rules/records { Performance, Records }

live record_slot = storage.slot("vault-records", Records {})
live gear_slot = storage.slot("vault-gear", Gear {})

// It's saved in mid-vault, when a notice would be in her way.
live card_slot = storage.slot(
  "vault-contest",
  Card { contest: Contest() },
  from_text: Card.read,
  shows_notice: false,
)

pub live highest_bar = @record_slot.value.highest_bar
pub live best = @record_slot.value.best
pub live card = @card_slot.value

pub fn last_gear() -> Gear { @gear_slot.value }

// A tab that's frozen in the background doesn't hear of another's saves.
pub fn newest_card() -> Card {
  @card_slot.read_again()
  @card
}

pub fn add_to_records(vault: Performance) { @record_slot.change(it => it.add(vault)) }

pub fn set_card(latest: Card) {
  if not latest.is_behind(newest_card()) { @card_slot.set(latest) }
}

pub fn set_gear(chosen: Gear) { @gear_slot.set(chosen) }

pub fn remeasure(vault: Performance, reached: Int) {
  if reached != vault.attempt.reached { @record_slot.change(it => it.remeasure(vault, reached)) }
}
