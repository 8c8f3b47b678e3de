import ./gear { Gear }
import ./technique { Technique }

// Plays as someone would who does what each prompt says, a quarter of a second after it appears.
fn follow(bar: Int) -> List<Prompt> {
  var vault = Vault(Gear { grip: 395 }, bar), seen = List<Prompt>(), ticks_since = 0
  while not vault.is_finished() {
    now = prompt(vault)
    ticks_since += 1
    if seen.last() != now {
      seen.push(now)
      ticks_since = 0
    }

    if vault.flight is none { Technique { stride_error: 0.5 }.steer(edit vault) }
    if ticks_since == 38 and now == :swing { vault.obey(:aim(100)) }
    if ticks_since == 38 and now == :turn { vault.obey(:aim(200)) }
    vault.tick()
  }

  seen
}

test "the prompts come in order, and following them clears a good height" {
  expect follow(450) == [:set_off, :run, :plant, :hang, :swing, :ride, :turn, :cleared]
}

test "a bar that's too high is never called cleared" {
  seen = follow(500)
  expect seen.last() == :missed and not seen.has(:cleared)
}
