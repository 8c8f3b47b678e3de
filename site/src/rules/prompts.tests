import ./gear { Gear }
import ./technique { Technique }

// Plays as someone would who does what each prompt says, a quarter of a second after it appears.
fn follow(bar: Int) -> List<Prompt> {
  var vault = Vault(Gear { grip: 395 }, bar), seen = List<Prompt>(), ticks_since = 0
  while not vault.is_finished() {
    now = prompt(vault)
    ticks_since += 1
    if seen.last() != now {
      seen.push(now)
      ticks_since = 0
    }

    if vault.flight is none { Technique { stride_error: 0.5 }.steer(edit vault) }
    if ticks_since == 38 and now == :swing { vault.obey(:aim(100)) }
    if ticks_since == 38 and now == :turn { vault.obey(:aim(200)) }
    vault.tick()
  }

  seen
}

test "the prompts come in order, and following them clears a good height" {
  expect follow(450) == [:set_off, :run, :plant, :hang, :swing, :ride, :turn, :cleared]
}

test "a bar that's too high is never called cleared" {
  seen = follow(500)
  expect seen.last() == :missed and not seen.has(:cleared)
}

// Plays a vault to its end, and lists each change of prompt from the first verdict on.
fn verdicts(edit vault: Vault, steer: fn(edit Vault)) -> List<Prompt> {
  var seen = List<Prompt>()
  while not vault.is_finished() {
    steer(edit vault)
    vault.tick()
    now = prompt(vault)
    if (now is :cleared | :missed or not seen.is_empty()) and seen.last() != now { seen.push(now) }
  }

  seen
}

test "a vault whose leg comes back into the bar is never called cleared" {
  var vault = Vault(Gear { pole: :oak, grip: 420 }, 340)
  expect verdicts(edit vault, (edit now) => Technique { turn_lead: 0.05 }.steer(edit now))
    == [:missed]
  expect vault.splits.reached == 328
}
