// The page's controls, and the clock that moves the meet.
import browser
import ./keeper { change }
import ./playhead
import ./rules/contest { Contest }
import ./rules/gear { Gear }
import ./rules/practice { Setting }
import ./rules/retry { Kind }
import ./saved
import ./rules/vault { Aim }

// A hidden tab gets no frames, so a longer gap than this counts as a pause.
const longest_gap_ms = 100.0

pub live mode = keeper.current.mode
pub live contest = keeper.current.contest
pub live chosen = keeper.current.chosen
pub live shown = keeper.current.shown
live replay = keeper.current.replay()
pub live review = @replay.review
pub live ghost = @replay.ghost
pub live bar = keeper.current.bar()
pub live session = keeper.current.practice
pub live is_practice = @session is not none
pub live retry = keeper.current.retry
pub live is_watching = keeper.current.is_watching()

// The note on her latest vault, though in practice she may be replaying an earlier one.
pub live latest_review = @session?.vaults.first()?.review else keeper.current.last.review

// Practice goes on even after three misses.
pub live is_over = @contest.is_over() and not @is_practice

var clock_ms = 0.0

// How far through the motion the keys and the pointer each want her to be.
var keys_aim: Aim = 0
var pointer_aim: Aim = 0

// The ghost stays away while she vaults.
pub live visible_ghost = if @mode == :replay { @ghost?.vault } else { none }

// Another tab may save one at any time. One that comes after her verdict waits until she has
// landed.
task recall_saved_best {
  run while not keeper.current.is_decided()
  restart on saved.best_script

  script = saved.best_script else return
  change((edit meet) => meet.recall(script.perform()))
}

task pick_up_on_opening {
  remeasure_saved_best()
  _ = pick_up()
}

// A reload or a closed tab sends this. A killed browser, or a tab that it drops, doesn't.
task count_vault_on_leaving {
  window.on_pagehide(_ => {
    if @mode == :vaulting and not pick_up() { keeper.leave() }
  })
}

// Takes over the saved contest, which ends any vault that counts in it. Returns whether that
// changed hers. A press then does no more, since it was meant for the contest that she saw.
fn pick_up() -> Bool {
  if keeper.current.is_decided() { return false }
  before = copy keeper.current
  if before.practice is not none { return false }
  resume(saved.play_out(before))
  @contest != before.contest
}

task follow_other_tabs {
  restart on saved.card.contest, @is_practice

  follow_saved()
}

// A tab that only looks on leaves another's vault alone until it has ended.
fn follow_saved() {
  kept = saved.newest_card().contest
  if @is_practice or kept == @contest or not kept.continues(@contest) { return }
  if keeper.current.is_decided() {
    // The other tab has played this vault out, and it has to end the same way here.
    while @mode == :vaulting { playhead.play_vault(1.0) }
    finish()
  }

  resume(kept)
}

fn resume(kept: Contest) {
  was = keeper.current.mode
  change((edit meet) => meet.resume(kept))
  if was == :ready or @mode != was { rewind() }
}

// The saved height is corrected as the page opens and as a vault ends, and not whenever it changes.
// Otherwise tabs of two versions would correct each other without end.
fn remeasure_saved_best() {
  script = saved.best_script else return
  saved.remeasure(script, script.perform().splits.reached)
}

task keep_time {
  loop { catch_up(await Window.next_frame()) }
}

// Input calls this too, so a tap is judged by when it came and not by the frame before it.
fn catch_up(now_ms: F64) {
  // She may have played on in another tab during a pause.
  if now_ms - @clock_ms > longest_gap_ms { follow_saved() }
  seconds = (now_ms - @clock_ms).clamp(0.0, longest_gap_ms) / 1000.0
  @clock_ms = max(now_ms, @clock_ms)
  match @mode {
    :ready => {}
    :vaulting => advance_vault(seconds)
    :replay => playhead.play_replay(seconds)
  }
}

fn advance_vault(real_seconds: F64) {
  // Another tab's vault may have had its verdict first, or she may have left this one and come
  // back.
  if saved.card.counted is not none and pick_up() { return }
  playhead.play_vault(real_seconds)
  if @mode == :replay { finish() } else { follow_aim() }
}

// She follows whichever asks for more, so that one that's only nudged can't hold her back.
fn follow_aim() {
  change((edit meet) => meet.obey(:aim(max(@keys_aim, @pointer_aim))))
}

fn finish() {
  finished = copy keeper.current
  if finished.practice is none {
    remeasure_saved_best()
    saved.add_attempt(finished)
  }
}

// The last vault's drag mustn't steer the next one.
fn rewind() {
  playhead.rewind()
  @pointer_aim = 0
}

pub fn get_ready() {
  if pick_up() { return }
  change((edit meet) => meet.get_ready())
  if @mode == :ready { rewind() }
}

pub fn try_again(kind: Kind) {
  if @mode != :replay { return }
  change((edit meet) => meet.try_again(kind))
  rewind()
}

pub fn toggle_practice() {
  if @mode == :vaulting { return }
  change((edit meet) => if meet.practice is none {
    meet.start_practice()
  } else {
    meet.end_practice()
  })

  rewind()
}

pub fn set_bar(height: Setting) { change((edit meet) => meet.set_bar(height)) }

pub fn pick(place: Int) {
  change((edit meet) => meet.pick(place))
  if @mode == :replay { rewind() }
}

pub live can_stop = @is_practice and @mode != :replay

pub fn stop() {
  if not @can_stop { return }
  change((edit meet) => meet.stop())
  rewind()
}

pub fn choose(gear: Gear) {
  change((edit meet) => meet.choose(gear))
  saved.set_gear(@chosen)
}

pub fn pass() {
  if not pick_up() { change((edit meet) => meet.pass()) }
}

// The first tap sets her off.
pub fn tap(now_ms: F64) {
  catch_up(now_ms)
  if @mode != :replay and pick_up() { return }
  change((edit meet) => if meet.mode == :ready { meet.set_off() } else { meet.obey(:tap) })
}

pub fn aim_by_keys(aim: Aim, now_ms: F64) {
  catch_up(now_ms)
  @keys_aim = aim
  follow_aim()
}

pub fn aim_by_pointer(aim: Aim, now_ms: F64) {
  catch_up(now_ms)
  @pointer_aim = aim
  follow_aim()
}
