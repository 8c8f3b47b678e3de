// The page's state: the vault that's showing, and the clock that moves it.
import ./rules/coach
import ./rules/contest { Contest }
import ./rules/gear { Gear }
import ./rules/playback
import ./rules/review { Review }
import ./rules/vault { Command, Vault }

// A hidden tab gets no frames, so a longer gap than this counts as a pause.
const longest_gap_ms = 100.0

// She waits at the top of the runway, or is on her way, or her last vault is being replayed.
pub type Mode = ready | vaulting | replay

pub var mode = Mode.replay
pub var contest = Contest()
pub var chosen = Gear {}
pub var shown = coach.demonstrate()

var best = @shown
var is_best_own = false

// The last attempt's note, and the best vault that came before it.
pub var review: Review? = none
pub var ghost: Vault? = none
pub var is_ghost_own = false

// The moment that's showing, in the vault's own seconds.
var playhead = playback.replay_start(@shown)
var clock_ms = 0.0
pub var is_paused = false

pub live frame = @shown.frame_at(@playhead)

task keep_time {
  loop { catch_up(await Window.next_frame()) }
}

// Input calls this too, so a tap is judged by when it came and not by the frame before it.
fn catch_up(now_ms: F64) {
  seconds = (now_ms - @clock_ms).clamp(0.0, longest_gap_ms) / 1000.0
  @clock_ms = max(now_ms, @clock_ms)
  match @mode {
    :ready => {}
    :vaulting => advance_vault(seconds)
    :replay => if not @is_paused { @playhead = playback.advance(@shown, @playhead, seconds) }
  }
}

fn advance_vault(real_seconds: F64) {
  @playhead = playback.play(edit @shown, @playhead, real_seconds)
  if @shown.is_finished() { finish() }
}

fn finish() {
  @contest.record(@shown.splits.reached)
  note = Review.of(@shown, @best)
  (@review, @ghost, @is_ghost_own) = (note, @best, @is_best_own)
  if note.is_new_best() { (@best, @is_best_own) = (@shown, true) }
  @mode = :replay
  @playhead = playback.replay_start(@shown)
  @is_paused = false
}

pub fn get_ready() {
  if @mode == :vaulting { return }
  if @contest.is_over() { @contest = Contest() }
  @shown = Vault(@chosen, @contest.bar)
  @ghost = none
  @playhead = 0.0
  @mode = :ready
}

pub fn choose(gear: Gear) {
  if @mode == :vaulting { return }
  @chosen = gear
  if @mode == :ready { get_ready() }
}

pub fn pass() {
  if @mode == :vaulting { return }
  @contest.pass()
  if @mode == :ready { get_ready() }
}

// The first tap sets her off.
pub fn tap(now_ms: F64) {
  catch_up(now_ms)
  if @mode == :ready { @mode = :vaulting } else { command(:tap, now_ms) }
}

pub fn command(given: Command, now_ms: F64) {
  catch_up(now_ms)
  if @mode == :vaulting { @shown.obey(given) }
}

pub fn toggle_pause() { @is_paused = not @is_paused }

// Stops the replay at a place along the ribbon.
pub fn scrub(along: F64) {
  if @mode != :replay { return }
  @playhead = @shown.frame_along(along).seconds
  @is_paused = true
}
