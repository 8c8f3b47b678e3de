// All that the rules are about while the page is open: the contest, the vault that's under way, and
// the best one. They're in one record so that the rules between them can be proved.
import ./best { Best, is_kept_or_beaten }
import ./coach
import ./contest { Attempt, Contest }
import ./gear { Gear }
import ./playback
import ./replay { Replay }
import ./vault { Command, Vault }

// She waits at the top of the runway, or is on her way, or her last vault is being replayed.
pub type Mode = ready | vaulting | replay

pub type Meet {
  pub readonly mode: Mode,
  pub readonly contest: Contest,
  pub readonly chosen: Gear,
  pub readonly shown: Vault,
  pub readonly best: Best,

  // Her last attempt, with its note and the best vault that came before it. At first it's the
  // coach's.
  pub readonly last: Replay,
}
  // She vaults at the contest's bar with the chosen gear, and never after three misses.
  claim if @mode != :replay {
    @shown.bar == @contest.bar and @shown.gear == @chosen and not @contest.is_over()
  }
  // No vault that cleared its bar in this contest is higher than the best one.
  claim every a in @contest.attempts { a.reached < a.bar or a.reached <= @best.reached() }
  claim every pub method { is_kept_or_beaten(old @best, @best) }
  // Once she has set off, she can't back out or start again.
  claim every pub method except [obey, play] {
    if old @mode == :vaulting { @mode == :vaulting and identical(@shown, old @shown) }
  }
  // Her attempts, and so her misses and her score, stand until the contest is over. So does the
  // bar, unless she raises it.
  claim every pub method except [play] {
    if not old @contest.is_over() {
      @contest.attempts == old @contest.attempts and @contest.bar >= old @contest.bar
    }
  }
  // Only a vault's end changes the note or the ghost.
  claim every pub method except [play] { identical(@last, old @last) }

// All that a control or the clock may do to the page's meet. The claims above are only about its
// methods, and this also rules out putting back an earlier copy.
pub spec fn carries_on(before: Meet, after: Meet) -> Bool {
  keeps_attempts(before, after)
    and (before.mode != :vaulting or goes_on(before.shown, after.shown))
    and is_kept_or_beaten(before.best, after.best)
}

// Her attempts stand until the contest is over, and a vault that ends is added to them.
spec fn keeps_attempts(before: Meet, after: Meet) -> Bool {
  (was, now) = (before.contest, after.contest)
  if was.is_over() {
    return now.attempts == was.attempts or now.attempts.is_empty()
  }

  has_ended = before.mode == :vaulting and after.mode != :vaulting
  ended = Attempt { bar: was.bar, reached: after.shown.splits.reached }
  now.bar >= was.bar
    and now.attempts == if has_ended { was.attempts + [ended] } else { was.attempts }
}

spec fn goes_on(before: Vault, after: Vault) -> Bool {
  after.ticks >= before.ticks and (before.verdict is none or after.verdict == before.verdict)
}

// It opens on a replay of the coach's vault.
pub fn Meet.new(chosen: Gear) -> Meet {
  claim result.contest.attempts.is_empty() and result.last.review is none
  claim identical(result.best.vault, coach.demonstrate()) and not result.best.is_own

  shown = coach.demonstrate()
  best = Best(shown)
  last = Replay.without_note(shown)
  Meet { mode: :replay, contest: Contest(), chosen, shown, best, last }
}

// Offers a vault from another visit or tab as the best.
pub fn Meet.recall(edit self, earlier: Vault) {
  claim if earlier.splits.reached >= earlier.bar { @best.reached() >= earlier.splits.reached }
  claim identical(@best, old @best) or identical(@best.vault, earlier)

  @best.consider(earlier)
}

// Sends her to the top of the runway, in a new contest if the last one is over.
pub fn Meet.get_ready(edit self) {
  claim if old @mode != :vaulting { @mode == :ready and @shown.ticks == 0 }
  claim if old @contest.is_over() { @contest.attempts.is_empty() }

  if @mode == :vaulting { return }
  if @contest.is_over() { @contest = Contest() }
  @shown = Vault(@chosen, @contest.bar)
  @mode = :ready
}

pub fn Meet.choose(edit self, gear: Gear) {
  claim @chosen == if old @mode == :vaulting { old @chosen } else { gear }
  claim identical(@contest, old @contest)

  if @mode == :vaulting { return }
  @chosen = gear
  if @mode == :ready { @shown = Vault(@chosen, @contest.bar) }
}

pub fn Meet.pass(edit self) {
  claim if old @mode != :vaulting and old @contest.can_pass() { @contest.bar > old @contest.bar }

  if @mode == :vaulting { return }
  @contest.pass()
  if @mode == :ready { @shown = Vault(@chosen, @contest.bar) }
}

pub fn Meet.set_off(edit self) {
  claim (@mode == :vaulting) == (old @mode != :replay) and identical(@shown, old @shown)

  if @mode == :ready { @mode = :vaulting }
}

pub fn Meet.obey(edit self, command: Command) {
  claim identical(self, Meet { ..old self, shown: @shown })
  claim @shown.ticks == old @shown.ticks and @shown.splits == old @shown.splits

  if @mode == :vaulting { @shown.obey(command) }
}

// Plays her vault on from the moment `seconds`, judges it if it ends, and returns the new moment.
pub fn Meet.play(edit self, seconds: F64, real_seconds: F64) -> F64 {
  // It's the same vault that goes on, however badly it's going.
  claim @shown.ticks >= old @shown.ticks and @shown.cues == old @shown.cues
  claim old @shown.verdict is none or @shown.verdict == old @shown.verdict

  claim if old @mode != :vaulting {
    identical(self, old self)
  } else if not @shown.is_finished() {
    identical(self, Meet { ..old self, shown: @shown })
  } else {
    // Each vault is recorded once, and is set beside the best one that came before it.
    @mode == :replay
      and @contest.attempts
        == old @contest.attempts
          + [Attempt { bar: old @contest.bar, reached: @shown.splits.reached }]
      and @contest.bar >= old @contest.bar
      and identical(@last, Replay(@shown, old @best))
      and (identical(@best, old @best) or identical(@best.vault, @shown))
  }

  if @mode != :vaulting { return seconds }
  moment = playback.play(edit @shown, seconds, real_seconds)
  if not @shown.is_finished() { return moment }

  @contest.record(@shown.splits.reached)
  @last = Replay(@shown, @best)
  @best.consider(@shown)
  @mode = :replay
  moment
}
