import ./coach
import ./script { Script }
import ./technique { Technique, perform }

const willow = Gear { grip: 420 }

// Plays a retry to its end, with the commands that `player` gives before each tick.
fn play(kind: Kind, earlier: Vault, gear: Gear, player: fn(Vault, Bool) -> List<Command>) -> Vault {
  var retry = Retry(kind, earlier)
  var vault = retry.line_up(gear, 400)
  while not vault.is_finished() {
    for command in player(vault, retry.is_watched(vault)) { retry.hear(edit vault, command) }
    retry.steer(edit vault)
    vault.tick()
  }

  vault
}

// What someone with this technique would do now.
fn commands(form: Technique, vault: Vault) -> List<Command> {
  var ahead = copy vault
  form.steer(edit ahead)
  ahead.cues[vault.cues.size..].map(cue => cue.command)
}

fn on_time(kind: Kind, earlier: Vault, gear: Gear = willow) -> Vault {
  play(kind, earlier, gear, (vault, _) => commands(Technique {}, vault))
}

test "a retry from the plant keeps her speed, however wildly she taps before it's hers" {
  earlier = perform(Technique { stride_error: 0.6, plant_error: -0.9 }, willow, 400)
  expect earlier.moments.run_speed.to_fixed(1) == "8.1" and earlier.splits.reached == 0
  again = play(:plant, earlier, willow, (vault, is_watched) => {
    if is_watched { [:tap] } else { commands(Technique {}, vault) }
  })

  expect again.moments.run_speed == earlier.moments.run_speed and again.splits.reached == 449
}

test "a retry from the swing mends a late one" {
  earlier = perform(Technique { swing_delay: 0.4 }, willow, 400)
  expect earlier.splits.reached == 432 and on_time(:swing, earlier).splits.reached == 490
  expect on_time(:swing, coach.demonstrate(), gear: Gear {}).splits.reached == 431
}

test "a retry from the turn has none of the old turn, and can itself be retried" {
  earlier = perform(Technique { turn_lead: 99.0 }, willow, 400)
  idle = play(:turn, earlier, willow, (_, _) => [:aim(0)])
  expect earlier.splits.reached == 408 and idle.splits.reached == 376 and idle.progress() == 1.0
  expect on_time(:turn, idle).splits.reached == 490

  // A key that's held all along turns her as soon as she can.
  expect play(:turn, idle, willow, (_, _) => [:aim(200)]).frames == earlier.frames
}

test "a retry from the turn needs a vault that got upside down, give or take a shaky hand" {
  hanging = perform(Technique { swing_delay: 99.0 }, willow, 400)
  expect Kind.all.filter(kind => not kind.is_open(hanging)) == [:turn]
  for (aim, is_open) in [(85, false), (95, true)] {
    expect Kind.turn.is_open(play(:swing, hanging, willow, (_, _) => [:aim(Aim(aim))])) == is_open
  }
}

test "watching again gives the same vault, or what another pole makes of it" {
  oak = Gear { pole: :oak, grip: 425 }
  earlier = perform(Technique { swing_delay: 0.09 }, oak, 400)
  same = play(:watch, earlier, oak, (_, _) => [:tap, :aim(200)])
  expect earlier.splits.reached == 427 and same == earlier
  expect on_time(:watch, earlier, gear: Gear { ..oak, pole: :ash }).splits.reached == 482
}

// A command, and the ticks to wait before it.
data Move { pause: u8, command: Command }
type Moves = List<Move> where it.size <= 30

// The moves go round until she has landed, so they reach every stage.
fn scrambled(gear: Gear, moves: [Move]) -> Vault {
  var vault = Vault(gear, 310), next = 0
  while not vault.is_finished() {
    for _ in 0..=Int(moves.get(next)?.pause else 0) { vault.tick() }
    move = moves.get(next) else continue
    vault.obey(move.command)
    next = (next + 1) % moves.size
  }

  vault
}

test "on the same gear, she moves exactly as before until the handover, whatever is pressed" (
  gear: Gear,
  moves: Moves,
  noise: Command,
) {
  earlier = scrambled(gear, moves)
  for kind in Kind.all.filter(kind => kind.is_open(earlier)) {
    var handover: Vault? = none
    again = play(kind, earlier, gear, (vault, is_watched) => {
      if not is_watched and handover is none { handover = vault }
      expect is_watched == (handover is none)
      [:tap, noise]
    })

    expect (handover is none) == (kind == :watch)
    watched = handover else again
    expect watched.frames == earlier.frames[..watched.frames.size]
    expect again.ledger.returned <= again.ledger.stored

    // She takes over within a tick of the moment that's promised.
    halfway = (watched.approach.beat_x(5) + watched.approach.beat_x(6)) / 2.0
    match kind {
      :plant => expect halfway <= watched.approach.x < halfway + 0.02
      :swing => expect watched.seconds() == earlier.moments.takeoff
      :turn => expect 0.9 <= watched.progress() < 0.904
      :watch => expect again.frames == earlier.frames
    }
  }
}

test "on other gear, watching again is the very attempt that the note tried" (
  gear: Gear,
  other: Gear,
  moves: Moves,
) {
  earlier = scrambled(gear, moves)
  tried = Script { ..Script.of(earlier), gear: other }.perform(earlier.bar)
  expect play(:watch, earlier, other, (_, _) => []).frames == tried.frames
}

test "every retry starts 1.5 seconds before the takeoff" (gear: Gear, moves: Moves, kind: Kind) {
  earlier = scrambled(gear, moves)
  waiting = Retry(kind, earlier).line_up(gear, 400)
  expect (waiting.seconds() + 1.5).is_near(earlier.moments.takeoff else 0.0, 0.001)
}
