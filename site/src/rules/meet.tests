import ./gear { Grip }
import ./technique { Technique, perform }

// Plays a whole vault a tick at a time, with the commands that make `planned`.
fn Meet.attempt(edit self, planned: Vault) {
  @set_off()
  for cue in planned.cues {
    while @shown.ticks < cue.tick { _ = @play(@shown.seconds(), 0.001) }
    @obey(cue.command)
  }

  while @mode == :vaulting { _ = @play(@shown.seconds(), 0.1) }
}

table Form | technique: Technique {
  idle     | Technique { stride_error: none, plant_error: none, swing_delay: 99.0 }
  ragged   | Technique { stride_error: 0.85, turn_lead: 0.3 }
  perfect  | Technique {}
}

type Step = vault(Form) | pass | grip(Grip) | get_ready
type Steps = List<Step> where it.size <= 14

test "a meet agrees with a plain list of attempts" (steps: Steps) {
  var meet = Meet(Gear {}), chosen = Gear {}, attempts = List<Attempt>(), best = 429
  for step in steps {
    is_over = attempts.size >= 3 and attempts[attempts.size - 3..].all(a => a.reached < a.bar)
    if is_over and step is :vault(_) | :get_ready { attempts.clear() }
    match step {
      :pass => meet.pass()
      :get_ready => meet.get_ready()
      :grip(grip) => {
        chosen = Gear { grip }
        meet.choose(chosen)
      }
      :vault(form) => {
        meet.get_ready()
        bar = meet.contest.bar
        planned = perform(form.technique, chosen, bar)
        meet.attempt(planned)
        reached = Int(planned.splits.reached)
        expect meet.last.ghost?.reached() == best and meet.last.ghost?.is_own == (best > 429)
        expect meet.last.review?.lead() == reached - best
        attempts.push(Attempt { bar, reached })
        if reached >= bar { best = max(best, reached) }
      }
    }

    expect meet.contest.attempts == attempts and meet.best.reached() == best
    expect meet.contest.score == attempts.filter(a => a.reached >= a.bar).map(a => a.bar).max()
  }
}

test "her best outlasts a lower clearance, a higher miss and the end of the contest" {
  var meet = Meet(Gear { grip: 400 })
  for (grip, passes) in [(400, 0), (380, 0), (420, 15), (420, 0), (420, 0), (380, 0)] {
    meet.choose(Gear { grip: Grip(grip) })
    for _ in 0..passes { meet.pass() }
    meet.get_ready()
    meet.attempt(perform(Technique {}, meet.chosen, meet.contest.bar))
    expect meet.best.vault.gear.grip == 400
    if grip == 420 { expect meet.shown.splits.reached > meet.best.reached() }
  }

  expect meet.contest.attempts.size == 1 and meet.last.ghost?.vault.gear.grip == 400
}
