// All that the rules are about while the page is open: the contest, any practice, the vault that's
// under way, and the best one. They're in one record so that the rules between them can be proved.
import ./best { Best, is_kept_or_beaten }
import ./coach
import ./contest { Attempt, Contest }
import ./gear { Gear }
import ./playback
import ./practice { Practice, Setting, follows_in_list }
import ./replay { Replay }
import ./retry { Kind, Retry }
import ./review { Occasion }
import ./vault { Command, Vault }

// She waits to set off, or is on her way, or a finished vault is being replayed.
pub type Mode = ready | vaulting | replay

pub type Meet {
  pub readonly mode: Mode,
  pub readonly contest: Contest,
  pub readonly chosen: Gear,
  pub readonly shown: Vault,
  pub readonly best: Best,

  // Her last attempt in a contest, with its note and the best vault that came before it. At first
  // it's the coach's.
  pub readonly last: Frozen<Replay>,

  // The contest waits while there's one of these.
  pub readonly practice: Practice? = none,

  // What steers her until she takes over, if the vault that's lined up or under way is a retry.
  pub readonly retry: Retry? = none,

  // How many of the contest's attempts came from the browser's storage. Their best vault is saved
  // apart, and they stand even if it has been lost.
  resumed_attempts: Size = 0,
}
  // Nothing but the player ever steers her in a contest.
  claim if @retry is not none { @practice is not none and @mode != :replay }
  // She vaults with the chosen gear. In a contest it's at that bar, and never after three misses.
  claim if @mode != :replay {
    @shown.gear == @chosen
      and if @practice is some(session) {
        @shown.bar == session.bar
      } else {
        @shown.bar == @contest.bar and not @contest.is_over()
      }
  }
  claim if @practice is some(session) and session.was_ready { not @contest.is_over() }
  // The vault that's replayed is the one that the note is about.
  claim if @mode == :replay { identical(@shown, replayed(@last, @practice).vault) }
  // No vault that has cleared its bar in this contest since then is higher than the best one.
  claim @resumed_attempts <= @contest.attempts.size
  claim every i, a in @contest.attempts {
    i < @resumed_attempts or a.reached < a.bar or a.reached <= @best.reached()
  }
  claim every pub method except [resume] { @resumed_attempts <= old @resumed_attempts }
  claim every pub method { is_kept_or_beaten(old @best, @best) }
  // Other tabs hear of her vault at its verdict. Nothing that they send back can be its ghost.
  claim every pub method { keeps_ghost(old self, self) }
  // Once she has set off in a contest, she can't back out or start again. Only another tab can take
  // her turn.
  claim every pub method except [obey, play, resume] {
    if old @is_attempting() { @is_attempting() and identical(@shown, old @shown) }
  }
  // Her attempts, and so her misses and her score, stand until the contest is over. So does the
  // bar, unless she raises it. A saved contest only ever takes her further on.
  claim every pub method except [play, resume] {
    if not old @contest.is_over() {
      @contest.attempts == old @contest.attempts and @contest.bar >= old @contest.bar
    }
  }
  claim every pub method { @contest.continues(old @contest) }
  // Only a vault's end changes the contest's note or its ghost.
  claim every pub method except [play] { identical(@last, old @last) }
  // Practice leaves the contest alone, and the best vault too, unless one comes from another tab.
  claim every pub method { leaves_contest_waiting(old self, self) }
  claim every pub method except [recall] {
    if old @practice is not none or @practice is not none { identical(@best, old @best) }
  }
  // Only a vault's end changes the list, and only that or her choice changes the one that's
  // replayed.
  claim every pub method except [play] {
    if old @practice is some(was) and @practice is some(now) { identical(now.vaults, was.vaults) }
  }
  claim every pub method except [play, pick] {
    if old @practice is some(was) and @practice is some(now) { now.place == was.place }
  }

// All that a control or the clock may do to the page's meet. The claims above are only about its
// methods, and this also rules out putting back an earlier copy.
pub spec fn carries_on(before: Meet, after: Meet) -> Bool {
  may_be_stopped =
    (before.practice is not none or is_resumed(before, after)) and after.mode == :replay
  (keeps_attempts(before, after) or is_resumed(before, after))
    and after.contest.continues(before.contest)
    and (before.mode != :vaulting or goes_on(before.shown, after.shown) or may_be_stopped)
    and is_kept_or_beaten(before.best, after.best)
    and leaves_contest_waiting(before, after)
    and keeps_ghost(before, after)
}

// A contest's vault is set beside the best that there was when it got its verdict.
spec fn keeps_ghost(before: Meet, after: Meet) -> Bool {
  if not before.is_decided() { return true }
  identical(
    if after.mode == :vaulting { some(after.best) } else { after.last.ghost },
    some(before.best),
  )
}

// Her attempts stand until the contest is over, and a contest's vault that ends is added to them.
spec fn keeps_attempts(before: Meet, after: Meet) -> Bool {
  (was, now) = (before.contest, after.contest)
  if was.is_over() {
    return now.attempts == was.attempts or now.attempts.is_empty()
  }

  has_ended = before.is_attempting() and after.mode != :vaulting
  ended = Attempt { bar: was.bar, reached: after.shown.splits.reached }
  now.bar >= was.bar
    and now.attempts == if has_ended { was.attempts + [ended] } else { was.attempts }
}

// The contest is replaced by a saved one, between vaults or in the place of one that has no
// verdict. A proof can't see the browser's storage, so the sign of that is that every attempt
// counts as resumed: only `resume` raises that count, and a vault that she ends here leaves it one
// short. A contest with no attempts has the sign too, so it's only tested that a later one came
// from storage.
spec fn is_resumed(before: Meet, after: Meet) -> Bool {
  is_overtaken = before.shown.verdict is none and after.contest != before.contest
  (before.mode != :vaulting or is_overtaken)
    and after.resumed_attempts == after.contest.attempts.size
}

spec fn goes_on(before: Vault, after: Vault) -> Bool {
  after.ticks >= before.ticks and (before.verdict is none or after.verdict == before.verdict)
}

// Nothing in the contest changes in practice, or on the way in or out. Nor can she go in while
// she's on her way.
spec fn leaves_contest_waiting(before: Meet, after: Meet) -> Bool {
  if before.practice is none and after.practice is none { return true }
  identical(after.contest, before.contest)
    and identical(after.last, before.last)
    and not before.is_attempting()
}

// It opens on a replay of the coach's vault.
pub fn Meet.new(chosen: Gear) -> Meet {
  claim result.contest.attempts.is_empty() and result.last.review is none
  claim identical(result.best.vault, coach.demonstrate()) and not result.best.is_own
  claim result.practice is none and result.mode == :replay and result.contest == Contest()

  shown = coach.demonstrate()
  best = Best(shown)
  last = Frozen.of(Replay.without_note(shown))
  Meet { mode: :replay, contest: Contest(), chosen, shown, best, last }
}

// The vault that's being replayed, or that was before she got ready.
pub fn Meet.replay(self) -> Frozen<Replay> { replayed(@last, @practice) }

fn replayed(last: Frozen<Replay>, session: Practice?) -> Frozen<Replay> {
  if session is some(open) and not open.vaults.is_empty() { open.vaults[open.place] } else { last }
}

// The height of her next vault's bar.
pub fn Meet.bar(self) -> Int { next_bar(@contest, @practice) }

fn next_bar(contest: Contest, session: Practice?) -> Int { session?.bar else contest.bar }

// Whether a contest's vault is under way.
pub fn Meet.is_attempting(self) -> Bool {
  // Other claims lean on this, so it has one of its own.
  claim result == (@mode == :vaulting and @practice is none)

  @mode == :vaulting and @practice is none
}

// Whether a contest's vault has had its verdict, and she has yet to land and come to rest.
pub fn Meet.is_decided(self) -> Bool { @is_attempting() and @shown.verdict is not none }

// The vault to show once a control has changed any of these: the one that's replayed, or else her
// next, as it is before she sets off. It can't be a method, since a meet's claims don't hold again
// until it has this vault.
fn to_show(
  mode: Mode,
  gear: Gear,
  retry: Retry?,
  contest: Contest,
  session: Practice?,
  last: Frozen<Replay>,
) -> Vault {
  if mode == :replay { return replayed(last, session).vault }
  bar = next_bar(contest, session)
  if retry is some(again) { again.line_up(gear, bar) } else { Vault(gear, bar) }
}

// Offers a vault from another visit or tab as the best. It's refused while it could be the very one
// that she's finishing.
pub fn Meet.recall(edit self, earlier: Vault) {
  claim if earlier.splits.reached >= earlier.bar and not @is_decided() {
    @best.reached() >= earlier.splits.reached
  }

  claim identical(@best, old @best) or identical(@best.vault, earlier)

  if not @is_decided() { @best.consider(earlier) }
}

// Takes up a contest from another visit or tab, if that has gone further than this one. A vault
// that has no verdict yet is then dropped.
pub fn Meet.resume(edit self, saved: Contest) {
  spec is_free = old @practice is none and (old @mode != :vaulting or old @shown.verdict is none)
  claim @contest == if is_free and saved.continues(old @contest) { saved } else { old @contest }
  claim @chosen == old @chosen and identical(@best, old @best)
  claim @contest != old @contest or identical(self, old self)

  if @is_decided() or @practice is not none { return }
  if saved == @contest or not saved.continues(@contest) { return }
  (@contest, @resumed_attempts) = (saved, saved.attempts.size)
  if saved.is_over() or @mode == :vaulting { @mode = :replay }
  @shown = to_show(@mode, @chosen, @retry, @contest, @practice, @last)
}

// Sends her to the top of the runway. Outside practice, that's in a new contest if the last is
// over.
pub fn Meet.get_ready(edit self) {
  claim if old @mode != :vaulting { @mode == :ready and @shown.ticks == 0 }
  claim if old @contest.is_over() and @practice is none { @contest.attempts.is_empty() }

  if @mode == :vaulting { return }
  if @contest.is_over() and @practice is none {
    (@contest, @resumed_attempts) = (@contest.next(), 0)
  }

  (@mode, @retry) = (:ready, none)
  @shown = to_show(@mode, @chosen, @retry, @contest, @practice, @last)
}

// Lines up a retry of the vault that's being replayed. One that she only watches starts at once.
pub fn Meet.try_again(edit self, kind: Kind) {
  claim if old @mode == :replay and @practice is not none and kind.is_open(old @shown) {
    identical(@retry, some(Retry(kind, old @shown))) and (@mode == :vaulting) == (kind == :watch)
  } else {
    identical(self, old self)
  }

  if @mode != :replay or @practice is none or not kind.is_open(@shown) { return }
  @retry = Retry(kind, @shown)
  @mode = if kind == :watch { :vaulting } else { :ready }
  @shown = to_show(@mode, @chosen, @retry, @contest, @practice, @last)
}

pub fn Meet.choose(edit self, gear: Gear) {
  claim @chosen == if old @mode == :vaulting { old @chosen } else { gear }
  claim identical(@contest, old @contest)

  if @mode == :vaulting { return }
  @chosen = gear
  if @mode == :ready {
    @shown = to_show(@mode, @chosen, @retry, @contest, @practice, @last)
  }
}

pub fn Meet.pass(edit self) {
  claim if old @mode != :vaulting and @practice is none and old @contest.can_pass() {
    @contest.bar > old @contest.bar
  }

  if @mode == :vaulting or @practice is not none { return }
  @contest.pass()
  if @mode == :ready {
    @shown = to_show(@mode, @chosen, @retry, @contest, @practice, @last)
  }
}

pub fn Meet.start_practice(edit self) {
  claim @chosen == old @chosen
  claim if old @mode != :vaulting and old @practice is none {
    @practice is some(session)
      and session.bar == @contest.bar
      and session.vaults.is_empty()
      and @mode == :replay
  }

  if @mode == :vaulting or @practice is not none { return }
  @practice = Practice(@contest.bar, @mode == :ready)
  @mode = :replay
  @shown = to_show(@mode, @chosen, @retry, @contest, @practice, @last)
}

pub fn Meet.end_practice(edit self) {
  claim @chosen == old @chosen and (old @mode == :vaulting or @practice is none)

  if @mode == :vaulting { return }
  session = @practice.take() else return
  @retry = none
  @mode = if session.was_ready { :ready } else { :replay }
  @shown = to_show(@mode, @chosen, @retry, @contest, @practice, @last)
}

pub fn Meet.set_bar(edit self, bar: Setting) {
  claim @bar() == if old @mode != :vaulting and @practice is not none { bar } else { old @bar() }

  if @mode == :vaulting { return }
  edit session = @practice else return
  session.set_bar(bar)
  if @mode == :ready {
    @shown = to_show(@mode, @chosen, @retry, @contest, @practice, @last)
  }
}

// Replays the practice vault at this place in the list.
pub fn Meet.pick(edit self, place: Int) {
  if @mode == :vaulting { return }
  edit session = @practice else return
  session.pick(place)
  (@mode, @retry) = (:replay, none)
  @shown = to_show(@mode, @chosen, @retry, @contest, @practice, @last)
}

// Abandons a practice vault, for the replay that came before it.
pub fn Meet.stop(edit self) {
  claim if old @practice is none {
    identical(self, old self)
  } else {
    identical(self, Meet { ..old self, mode: :replay, shown: old @replay().vault, retry: none })
  }

  if @practice is none { return }
  (@mode, @retry) = (:replay, none)
  @shown = to_show(@mode, @chosen, @retry, @contest, @practice, @last)
}

pub fn Meet.set_off(edit self) {
  claim (@mode == :vaulting) == (old @mode != :replay) and identical(@shown, old @shown)

  if @mode == :ready { @mode = :vaulting }
}

// Whether it's a retry that she has yet to take over.
pub fn Meet.is_watching(self) -> Bool { @retry is some(retry) and retry.is_watched(@shown) }

pub fn Meet.obey(edit self, command: Command) {
  claim identical(self, Meet { ..old self, shown: @shown, retry: @retry })
  claim @shown.ticks == old @shown.ticks and @shown.splits == old @shown.splits
  claim if old @is_watching() { identical(@shown, old @shown) }

  if @mode != :vaulting { return }
  if edit @retry is some(retry) { retry.hear(edit @shown, command) } else { @shown.obey(command) }
}

// Plays her vault on from the moment `seconds`, judges it if it ends, and returns the new moment.
pub fn Meet.play(edit self, seconds: F64, real_seconds: F64) -> F64 {
  // It's the same vault that goes on, however badly it's going.
  claim @shown.ticks >= old @shown.ticks
  claim old @retry is not none or @shown.cues == old @shown.cues
  claim old @shown.verdict is none or @shown.verdict == old @shown.verdict
  claim (@practice is none) == (old @practice is none)

  claim if old @practice is some(was) and @practice is some(now) and @mode != old @mode {
    now.place == 0 and follows_in_list(was.vaults, now.vaults)
  }

  // Each vault is recorded once, and is set beside the best one that came before it.
  claim if old @mode != :vaulting {
    identical(self, old self)
  } else if not @shown.is_finished() {
    identical(self, Meet { ..old self, shown: @shown })
  } else if @practice is not none {
    @mode == :replay
      and identical(@replay().value, Replay(@shown, old @best, in_practice(old @retry)))
  } else {
    @mode == :replay
      and @contest.attempts
        == old @contest.attempts
          + [Attempt { bar: old @contest.bar, reached: @shown.splits.reached }]
      and @contest.bar >= old @contest.bar
      and identical(@last.value, Replay(@shown, old @best, :contest))
      and (identical(@best, old @best) or identical(@best.vault, @shown))
  }

  if @mode != :vaulting { return seconds }
  moment = playback.play(edit @shown, seconds, real_seconds, retry: @retry)
  if not @shown.is_finished() { return moment }

  if edit @practice is some(session) {
    session.add(Frozen.of(Replay(@shown, @best, in_practice(@retry))))
  } else {
    @contest.record(@shown.splits.reached)
    @last = Frozen.of(Replay(@shown, @best, :contest))
    @best.consider(@shown)
  }

  (@mode, @retry) = (:replay, none)
  moment
}

fn in_practice(retry: Retry?) -> Occasion {
  if retry is some(again) { :retry(again.old_height) } else { :practice }
}
