// The page's state: the vault that's showing, and the clock that moves it.
import ./rules/coach
import ./rules/playback

// A hidden tab gets no frames, so a longer gap than this counts as a pause.
const longest_gap_ms = 100.0

pub var vault = coach.demonstrate()

// The replay's place, in the vault's own seconds.
var playhead = playback.replay_start(@vault)
pub var is_paused = false

pub live frame = @vault.frame_at(@playhead)

task keep_time {
  var last = await Window.next_frame()
  loop {
    now = await Window.next_frame()
    seconds = min(now - last, longest_gap_ms) / 1000.0
    last = now
    if not @is_paused { @playhead = playback.advance(@vault, @playhead, seconds) }
  }
}

pub fn toggle_pause() { @is_paused = not @is_paused }

// Stops the replay at a place along the ribbon.
pub fn scrub(along: F64) {
  @playhead = @vault.frame_along(along).seconds
  @is_paused = true
}
