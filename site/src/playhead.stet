// The moment that's showing, in a vault that she's making or in a replay.
import browser
import ./keeper { change }
import ./rules/playback
import ./rules/vault { Vault }

live mode = keeper.current.mode
live shown = keeper.current.shown

// It's in the vault's own seconds.
var moment = opening_moment(@shown)
pub var is_paused = prefers_stillness()

pub live frame = @shown.frame_at(@moment)

fn prefers_stillness() -> Bool { Window.matches_media("(prefers-reduced-motion: reduce)") }

// For someone who prefers less motion, a replay opens as a still of the top of the vault.
fn opening_moment(replayed: Vault) -> F64 {
  if prefers_stillness() { replayed.moments.peak } else { playback.replay_start(replayed) }
}

// Goes to the start of a replay, or of a vault that's yet to be played.
pub fn rewind() {
  if @mode == :replay {
    (@moment, @is_paused) = (opening_moment(@shown), prefers_stillness())
  } else {
    @moment = @shown.seconds()
  }
}

// Plays on the vault that she's making. If it ends, its replay opens.
pub fn play_vault(real_seconds: F64) {
  change((edit meet) => { @moment = meet.play(@moment, real_seconds) })
  if @mode == :replay { rewind() }
}

pub fn play_replay(real_seconds: F64) {
  if not @is_paused { @moment = playback.advance(@shown, @moment, real_seconds) }
}

pub fn toggle_pause() { @is_paused = not @is_paused }

// Stops the replay at a place along the ribbon.
pub fn scrub(along: F64) {
  if @mode != :replay { return }
  @moment = @shown.frame_along(along).seconds
  @is_paused = true
}
