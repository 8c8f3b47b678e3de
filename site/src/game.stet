// The page's state: the vault that's showing, and the clock that moves it.
import ./rules/best { Best }
import ./rules/coach
import ./rules/contest { Contest }
import ./rules/gear { Gear }
import ./rules/playback
import ./saved
import ./rules/records { Script }
import ./rules/review { Review }
import ./rules/vault { Command, Vault }

// A hidden tab gets no frames, so a longer gap than this counts as a pause.
const longest_gap_ms = 100.0

// She waits at the top of the runway, or is on her way, or her last vault is being replayed.
pub type Mode = ready | vaulting | replay

pub var mode = Mode.replay
pub var contest = Contest()
pub var chosen = saved.last_gear()
pub var shown = coach.demonstrate()

var best = first_best(@shown)

// The last attempt's note, and the best vault that came before it.
pub var review: Review? = none
pub var ghost: Best? = none

// The moment that's showing, in the vault's own seconds.
var playhead = opening_moment(@shown)
var clock_ms = 0.0
pub var is_paused = prefers_stillness()

pub live frame = @shown.frame_at(@playhead)

// The ghost stays away while she vaults.
pub live visible_ghost = if @mode == :replay { @ghost?.vault } else { none }

fn first_best(coachs: Vault) -> Best {
  var first = Best(coachs)
  if saved.best_script() is some(script) { first.consider(script.perform()) }
  first
}

fn prefers_stillness() -> Bool { Window.matches_media("(prefers-reduced-motion: reduce)") }

// For someone who prefers less motion, a replay opens as a still of the top of the vault.
fn opening_moment(replayed: Vault) -> F64 {
  if prefers_stillness() { replayed.moments.peak } else { playback.replay_start(replayed) }
}

task keep_time {
  loop { catch_up(await Window.next_frame()) }
}

// Input calls this too, so a tap is judged by when it came and not by the frame before it.
fn catch_up(now_ms: F64) {
  seconds = (now_ms - @clock_ms).clamp(0.0, longest_gap_ms) / 1000.0
  @clock_ms = max(now_ms, @clock_ms)
  match @mode {
    :ready => {}
    :vaulting => advance_vault(seconds)
    :replay => if not @is_paused { @playhead = playback.advance(@shown, @playhead, seconds) }
  }
}

fn advance_vault(real_seconds: F64) {
  @playhead = playback.play(edit @shown, @playhead, real_seconds)
  if @shown.is_finished() { finish() }
}

fn finish() {
  @contest.record(@shown.splits.reached)
  note = Review.of(@shown, @best.vault)
  (@review, @ghost) = (note, @best)
  @best.consider(@shown)
  saved.add_attempt(Script.of(@shown))
  @mode = :replay
  @playhead = opening_moment(@shown)
  @is_paused = prefers_stillness()
}

pub fn get_ready() {
  if @mode == :vaulting { return }
  if @contest.is_over() { @contest = Contest() }
  @shown = Vault(@chosen, @contest.bar)
  @playhead = 0.0
  @mode = :ready
}

pub fn choose(gear: Gear) {
  if @mode == :vaulting { return }
  @chosen = gear
  saved.set_gear(gear)
  if @mode == :ready { get_ready() }
}

pub fn pass() {
  if @mode == :vaulting { return }
  @contest.pass()
  if @mode == :ready { get_ready() }
}

// The first tap sets her off.
pub fn tap(now_ms: F64) {
  catch_up(now_ms)
  if @mode == :ready { @mode = :vaulting } else { command(:tap, now_ms) }
}

pub fn command(given: Command, now_ms: F64) {
  catch_up(now_ms)
  if @mode == :vaulting { @shown.obey(given) }
}

pub fn toggle_pause() { @is_paused = not @is_paused }

// Stops the replay at a place along the ribbon.
pub fn scrub(along: F64) {
  if @mode != :replay { return }
  @playhead = @shown.frame_along(along).seconds
  @is_paused = true
}
