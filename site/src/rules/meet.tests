import ./gear { Grip }
import ./technique { Technique, perform }
import ./stages
import ./script { Script }
import ./trials { idle, watch_attempt }

fn Meet.attempt(edit self, planned: Vault) {
  watch_attempt(edit self, planned, _ => {}, coasting: 0.1)
}

table Form | technique: Technique {
  idle     | idle
  ragged   | Technique { stride_error: 0.85, turn_lead: 0.3 }
  perfect  | Technique {}
}

type Step = vault(Form) | pass | grip(Grip) | get_ready
type Steps = List<Step> where it.size <= 14

test "a meet agrees with a plain list of attempts" (steps: Steps) {
  var meet = Meet(Gear {}), chosen = Gear {}, attempts = List<Attempt>(), best = 429
  for step in steps {
    is_over = attempts.size >= 3 and attempts[attempts.size - 3..].all(a => a.reached < a.bar)
    if is_over and step is :vault(_) | :get_ready { attempts.clear() }
    match step {
      :pass => meet.pass()
      :get_ready => meet.get_ready()
      :grip(grip) => {
        chosen = Gear { grip }
        meet.choose(chosen)
      }
      :vault(form) => {
        meet.get_ready()
        bar = meet.contest.bar
        planned = perform(form.technique, chosen, bar)
        meet.attempt(planned)
        reached = Int(planned.splits.reached)
        expect meet.last.ghost?.reached() == best and meet.last.ghost?.is_own == (best > 429)
        expect meet.last.review?.lead() == reached - best
        attempts.push(Attempt { bar, reached })
        if reached >= bar { best = max(best, reached) }
      }
    }

    expect meet.contest.attempts == attempts and meet.best.reached() == best
    expect meet.contest.score == attempts.filter(a => a.reached >= a.bar).map(a => a.bar).max()
  }
}

test "her best outlasts a lower clearance, a higher miss and the end of the contest" {
  var meet = Meet(Gear { grip: 400 })
  for (grip, passes) in [(400, 0), (380, 0), (420, 15), (420, 0), (420, 0), (380, 0)] {
    meet.choose(Gear { grip: Grip(grip) })
    for _ in 0..passes { meet.pass() }
    meet.get_ready()
    meet.attempt(perform(Technique {}, meet.chosen, meet.contest.bar))
    expect meet.best.vault.gear.grip == 400
    if grip == 420 { expect meet.shown.splits.reached > meet.best.reached() }
  }

  expect meet.contest.attempts.size == 1 and meet.last.ghost?.vault.gear.grip == 400
}

// Plays her next vault with this technique, and returns what it was good for.
fn Meet.vault(edit self, form: Technique) -> Int {
  @get_ready()
  @attempt(perform(form, @chosen, @bar()))
  @shown.splits.reached
}

type Drill =
  | vault(Form)
  | stop_after(u8)
  | watch_again
  | stop_retry(Kind, u8)
  | set_bar(u8)
  | grip(Grip)
  | pick(u8)
  | pass
  | get_ready
  | start_again

type Drills = List<Drill> where it.size <= 10
type Opening = List<Form> where it.size <= 4

test "practice agrees with a plain list of vaults, and leaves the contest as it was" (
  opening: Opening,
  is_ready: Bool,
  drills: Drills,
) {
  var meet = Meet(Gear {})
  for form in opening { _ = meet.vault(form.technique) }
  if is_ready { meet.get_ready() }
  left = copy meet
  meet.start_practice()

  var bar = left.contest.bar
  var gear = Gear {}
  var played = List<Vault>()
  var replayed = copy left.last.vault
  for drill in drills {
    match drill {
      :vault(form) => {
        _ = meet.vault(form.technique)
        replayed = perform(form.technique, gear, bar)
        played.push(replayed)
        expect meet.replay().review?.weakest
          == stages.weakest(replayed.splits, left.best.vault.splits)
        expect meet.replay().review?.is_new_best() == false
      }
      :stop_after(steps) => {
        meet.get_ready()
        meet.set_off()
        _ = meet.play(0.0, F64(steps) / 40.0)
        meet.stop()
      }
      :watch_again => {
        meet.stop()
        meet.try_again(:watch)
        while meet.mode == :vaulting { _ = meet.play(meet.shown.seconds(), 0.1) }
        expect meet.replay().review?.occasion == :retry(replayed.splits.reached)
        replayed = Script { gear, cues: replayed.cues }.perform(bar)
        played.push(replayed)
      }
      :stop_retry(kind, steps) => {
        meet.try_again(kind)
        meet.set_off()
        _ = meet.play(meet.shown.seconds(), F64(steps) / 100.0)
        meet.stop()
      }
      :set_bar(step) => {
        bar = 250 + Int(step % 61) * 5
        meet.set_bar(Setting(bar))
      }
      :grip(grip) => {
        gear = Gear { grip }
        meet.choose(gear)
      }
      :pick(back) => if back < min(played.size, 5) {
        meet.pick(back)
        replayed = played[played.size - 1 - back]
      }
      :pass => meet.pass()
      :get_ready => meet.get_ready()
      :start_again => meet.start_practice()
    }

    listed = meet.practice?.vaults.map(replay => replay.vault.cues) else []
    expect listed == played.reversed()[..min(played.size, 5)].map(vault => vault.cues)
    expect meet.bar() == bar and meet.replay().vault == replayed
    expect meet.shown == if meet.mode == :replay { replayed } else { Vault(gear, bar) }
  }

  meet.end_practice()
  var unpracticed = copy left
  unpracticed.choose(gear)
  expect meet == unpracticed
}

test "a contest's vault can't be stopped, or left for practice" {
  var meet = Meet(Gear {})
  meet.get_ready()
  meet.set_off()
  _ = meet.play(0.0, 1.0)
  before = copy meet
  meet.stop()
  meet.start_practice()
  meet.set_bar(250)
  meet.try_again(:watch)
  expect meet == before
}

test "only her last five practice vaults are listed, newest first" {
  var meet = Meet(Gear {})
  meet.start_practice()
  for grip in 380..=430 by 10 {
    meet.choose(Gear { grip: Grip(grip) })
    _ = meet.vault(Technique {})
  }

  expect meet.practice?.vaults.map(replay => Int(replay.vault.gear.grip))
    == [430, 420, 410, 400, 390]
  expect meet.best.reached() == 429
}

test "a retry that's waiting follows the gear and the bar, and is still a retry" {
  var meet = Meet(Gear {})
  meet.start_practice()
  meet.try_again(:swing)
  meet.choose(Gear { pole: :ash, grip: 420 })
  meet.set_bar(450)
  expect meet.mode == :ready and meet.is_watching()
  expect meet.shown == Retry(:swing, coach.demonstrate()).line_up(meet.chosen, 450)
}

test "a contest's vault can only be retried in practice" {
  var meet = Meet(Gear {})
  _ = meet.vault(Technique {})
  meet.try_again(each(Kind.all))
  expect meet.mode == :replay and meet.retry is none
}
