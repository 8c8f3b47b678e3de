// Keeps this tab up with the browser's storage, and so with other visits and tabs.
//
// A contest's vault counts from its verdict, or from the moment that she leaves the page in it.
// It's then saved on the contest's card, which keeper.stet writes at every change. If she never
// lands it here, the next tab to open or to play on plays it out with no more commands. Either way,
// any record is saved as it ends. A vault that doesn't count yet is dropped if the saved contest
// goes on without it.
import browser
import ./keeper
import ./playhead
import ./rules/card { Card }
import ./rules/contest { Contest }
import ./rules/meet { Meet }
import ./rules/records { Performance }
import ./saved

live mode = keeper.current.mode
live is_practice = keeper.current.practice is not none

// Another tab may save one at any time. One that comes after her verdict waits until she has
// landed.
task recall_saved_best {
  run while not keeper.current.is_decided()
  restart on saved.best

  best = saved.best else return
  keeper.change((edit meet) => meet.recall(best.repeat()))
}

task resume_on_opening {
  remeasure_saved_best()
  _ = play_out_and_resume()
}

// A reload or a closed tab sends this. A killed browser, or a tab that it drops, doesn't.
task count_vault_on_leaving {
  window.on_pagehide(_ => {
    if @mode == :vaulting and not play_out_and_resume() { save_on_leaving() }
  })
}

fn save_on_leaving() {
  card = Card.on_leaving(keeper.current)
  if card.counted is not none { saved.set_card(card) }
}

task follow_other_tabs {
  restart on saved.card.contest, @is_practice

  resume_as_saved()
}

// Takes a step that the player has asked for. If the saved contest has gone further, this only
// catches up with it, since her press was meant for the contest that she saw.
pub fn press(step: fn(edit Meet)) {
  if not play_out_and_resume() { keeper.change(step) }
}

// Drops the vault that she's making if one that counts has taken its turn, and returns whether it
// did. That may be another tab's, or this very one if she left the page and came back.
pub fn drop_if_overtaken() -> Bool { saved.card.counted is not none and play_out_and_resume() }

// For a tab that's about to play. It ends any saved vault that counts, and takes up the contest
// after it. Returns whether that changed hers.
fn play_out_and_resume() -> Bool {
  if keeper.current.is_decided() { return false }
  before = copy keeper.current
  if before.practice is not none { return false }

  // If her own contest couldn't be saved, it's ahead of this one.
  card = saved.newest_card()
  if not card.contest.continues(before.contest) { return false }
  resume(count_saved_vault(card, before))
  keeper.current.contest != before.contest
}

// For a tab that only looks on. It takes up the saved contest as it stands, and leaves a vault that
// counts to the tab that's playing it.
pub fn resume_as_saved() {
  kept = saved.newest_card().contest
  own = keeper.current.contest
  if @is_practice or kept == own or not kept.continues(own) { return }
  if keeper.current.is_decided() {
    // The other tab has played this vault out, and it has to end the same way here.
    while @mode == :vaulting { playhead.play_vault(1.0) }
    record_landed_vault()
  }

  resume(kept)
}

fn resume(kept: Contest) {
  was = keeper.current.mode
  keeper.change((edit meet) => meet.resume(kept))
  if @mode != was { playhead.rewind() }
}

// Returns the card's contest with any vault that counts in it, and saves that vault if it's a
// record.
fn count_saved_vault(card: Card, meet: Meet) -> Contest {
  proved require meet.practice is none

  (contest, ended) = card.play_out()
  if ended is some(vault) { saved.add_to_records(vault) }
  contest
}

// Saves the vault that she has just finished, if it's a record in a contest.
pub fn record_landed_vault() {
  finished = copy keeper.current
  if finished.practice is not none { return }
  remeasure_saved_best()
  record_last_attempt(finished)
}

fn record_last_attempt(meet: Meet) {
  proved require meet.practice is none

  saved.add_to_records(Performance.of(meet.last.vault))
}

// The saved height is corrected as the page opens and as a vault ends, and not whenever it changes.
// Otherwise tabs of two versions would correct each other without end.
fn remeasure_saved_best() {
  best = saved.best else return
  saved.remeasure(best, best.repeat().splits.reached)
}
