import ./gear { Gear, Pole }
import ./technique { Technique, perform }
import ./trials { Share, bar_between, between, sound, suited }
import ./vault { Aim }

// Plays as someone would who does what each prompt says, a quarter of a second after it appears.
fn follow(bar: Int) -> List<Prompt> {
  var vault = Vault(suited, bar), seen = List<Prompt>(), ticks_since = 0
  while not vault.is_finished() {
    now = prompt(vault)
    ticks_since += 1
    if seen.last() != now {
      seen.push(now)
      ticks_since = 0
    }

    if vault.flight is none { sound.steer(edit vault) }
    if ticks_since == 38 and now == :swing { vault.obey(:aim(100)) }
    if ticks_since == 38 and now == :turn { vault.obey(:aim(200)) }
    vault.tick()
  }

  seen
}

test "the prompts come in order, and following them clears a good height" {
  expect follow(450) == [:set_off, :run, :plant, :hang, :swing, :ride, :turn, :cleared]
}

test "a bar that's too high is never called cleared" {
  seen = follow(500)
  expect seen.last() == :missed and not seen.has(:cleared)
}

// Plays a vault to its end, and lists each change of prompt from the first verdict on.
fn verdicts(edit vault: Vault, steer: fn(edit Vault)) -> List<Prompt> {
  var seen = List<Prompt>()
  while not vault.is_finished() {
    steer(edit vault)
    vault.tick()
    now = prompt(vault)
    if (now is :cleared | :missed or not seen.is_empty()) and seen.last() != now { seen.push(now) }
  }

  seen
}

test "a vault whose leg comes back into the bar is never called cleared" {
  var vault = Vault(Gear { pole: :oak, grip: 420 }, 340)
  expect verdicts(edit vault, (edit now) => Technique { turn_lead: 0.05 }.steer(edit now))
    == [:missed]
  expect vault.splits.reached == 328
}

// She gets one verdict, which stays and is the scorecard's. A cheer comes while she's in the air.
fn expect_one_verdict(gear: Gear, bar: Int, steer: fn(edit Vault)) {
  var vault = Vault(gear, bar), is_cheered_in_the_air = false
  seen = verdicts(edit vault, (edit now) => {
    if prompt(now) == :cleared and now.ledger.elevation() > 1.5 { is_cheered_in_the_air = true }
    steer(edit now)
  })

  is_cleared = vault.splits.reached >= bar
  expect seen == [if is_cleared { Prompt.cleared } else { :missed }]
  expect is_cheered_in_the_air == is_cleared
}

test "however she's steered, she gets one verdict, and it's the scorecard's" (
  gear: Gear,
  stride: Share,
  swing: Share,
  turn: Share,
  drags: [(u8, Aim)],
  bar: Share,
) {
  technique = Technique {
    stride_error: between(0.0, 1.0, stride),
    swing_delay: between(0.0, 0.5, swing),
    turn_lead: between(0.0, 0.5, turn),
  }

  // Once she has begun to turn, each drag waits its number of ticks after the one before.
  var next = 0, waited = 0
  expect_one_verdict(gear, bar_between(310, 410, bar), (edit vault) => {
    if vault.progress() <= turn_begun { return technique.steer(edit vault) }
    (wait, aim) = drags.get(next) else return
    waited += 1
    if waited <= wait { return }
    vault.obey(:aim(aim))
    (next, waited) = (next + 1, 0)
  })
}

test "however late she turns, and however near the bar, she gets one verdict" {
  gear = Gear { pole: each(Pole.all), grip: each(390, 420, 450) }
  for lead in [-40, -25, -10, 0, 5, 10, 20, 45, 70] {
    technique = Technique { turn_lead: F64(lead) / 100.0 }
    reached = Int(perform(technique, gear, 600).splits.reached)
    for spare in [-1, 0, 10, 25, 40, 60, 90] {
      expect_one_verdict(
        gear,
        max(310, reached - spare),
        (edit vault) => technique.steer(edit vault),
      )
    }
  }
}
