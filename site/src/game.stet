// The page's controls, and the clock that moves the meet.
import browser
import ./keeper { change }
import ./playhead
import ./rules/gear { Gear }
import ./rules/practice { Setting }
import ./rules/retry { Kind }
import ./rules/vault { Aim }
import ./saved
import ./sync

// A hidden tab gets no frames, so a longer gap than this counts as a pause.
const longest_gap_ms = 100.0

pub live mode = keeper.current.mode
pub live contest = keeper.current.contest
pub live chosen = keeper.current.chosen
pub live shown = keeper.current.shown
live replay = keeper.current.replay()
pub live review = @replay.review
pub live ghost = @replay.ghost
pub live bar = keeper.current.bar()
pub live session = keeper.current.practice
pub live is_practice = @session is not none
pub live retry = keeper.current.retry
pub live is_watching = keeper.current.is_watching()

// The note on her latest vault, though in practice she may be replaying an earlier one.
pub live latest_review = @session?.vaults.first()?.review else keeper.current.last.review

// Practice goes on even after three misses.
pub live is_over = @contest.is_over() and not @is_practice

var clock_ms = 0.0

// How far through the motion the keys and the pointer each want her to be.
var keys_aim: Aim = 0
var pointer_aim: Aim = 0

// The ghost stays away while she vaults.
pub live visible_ghost = if @mode == :replay { @ghost?.vault } else { none }

task keep_time {
  loop { catch_up(await Window.next_frame()) }
}

// Input calls this too, so a tap is judged by when it came and not by the frame before it.
fn catch_up(now_ms: F64) {
  // She may have played on in another tab during a pause.
  if now_ms - @clock_ms > longest_gap_ms { sync.resume_as_saved() }
  seconds = (now_ms - @clock_ms).clamp(0.0, longest_gap_ms) / 1000.0
  @clock_ms = max(now_ms, @clock_ms)
  match @mode {
    :ready => {}
    :vaulting => advance_vault(seconds)
    :replay => playhead.play_replay(seconds)
  }
}

fn advance_vault(real_seconds: F64) {
  if sync.drop_if_overtaken() { return }
  playhead.play_vault(real_seconds)
  if @mode == :replay { sync.record_landed_vault() } else { follow_aim() }
}

// She follows whichever asks for more, so that one that's only nudged can't hold her back.
fn follow_aim() {
  change((edit meet) => meet.obey(:aim(max(@keys_aim, @pointer_aim))))
}

// The last vault's drag mustn't steer the next one.
fn rewind() {
  playhead.rewind()
  @pointer_aim = 0
}

pub fn get_ready() {
  sync.press((edit meet) => meet.get_ready())
  if @mode == :ready { rewind() }
}

pub fn try_again(kind: Kind) {
  if @mode != :replay { return }
  change((edit meet) => meet.try_again(kind))
  rewind()
}

pub fn toggle_practice() {
  if @mode == :vaulting { return }
  change((edit meet) => if meet.practice is none {
    meet.start_practice()
  } else {
    meet.end_practice()
  })

  rewind()
}

pub fn set_bar(height: Setting) { change((edit meet) => meet.set_bar(height)) }

pub fn pick(place: Int) {
  change((edit meet) => meet.pick(place))
  if @mode == :replay { rewind() }
}

pub live can_stop = @is_practice and @mode != :replay

pub fn stop() {
  if not @can_stop { return }
  change((edit meet) => meet.stop())
  rewind()
}

pub fn choose(gear: Gear) {
  change((edit meet) => meet.choose(gear))
  saved.set_gear(@chosen)
}

pub fn pass() { sync.press((edit meet) => meet.pass()) }

// The first tap sets her off.
pub fn tap(now_ms: F64) {
  catch_up(now_ms)
  if @mode == :replay { return }
  sync.press((edit meet) => if meet.mode == :ready { meet.set_off() } else { meet.obey(:tap) })
}

pub fn aim_by_keys(aim: Aim, now_ms: F64) {
  catch_up(now_ms)
  @keys_aim = aim
  follow_aim()
}

pub fn aim_by_pointer(aim: Aim, now_ms: F64) {
  catch_up(now_ms)
  @pointer_aim = aim
  follow_aim()
}
