// Another try at a vault. It keeps the old one's taps and drags up to some stage, at the same
// ticks, and the player takes over from there.
import ./approach { plant_mark }
import ./gear { Gear }
import ./poses { swing_done }
import ./stages { Stage }
import ./vault { Aim, Command, Cue, Vault, inverted_aim }

// It starts 1.5 seconds before the takeoff.
const lead_in_ticks = 750

// `stage` is the one that it's a way to work on. The rise is up to the gear.
pub table Kind | stage: Stage | label: Str       | hint: Str {
  plant        | :plant       | "From the plant" | "You take over just before the pink"
  swing        | :swing       | "From the swing" | "You take over at the takeoff"
  turn         | :turn        | "From the turn"  | "You take over once she's upside down"
  watch        | :rise        | "Watch again"    | "You're watching the same taps and drags"
}

pub fn Kind.is_open(self, earlier: Vault) -> Bool {
  self != :turn or earlier.progress() >= swing_done
}

pub type Retry {
  pub readonly kind: Kind,
  pub readonly start_tick: Int,

  // The old vault's commands, and what it was good for.
  cues: List<Cue>,
  pub readonly old_height: Int,

  // What the player is asking for. It waits here until she takes over.
  aim: Aim = 0,
}

pub fn Retry.new(kind: Kind, earlier: Vault) -> Retry {
  claim result.kind == kind and result.old_height == earlier.splits.reached

  takeoff = earlier.moments.takeoff else panic("a finished vault has taken off")
  start_tick = (takeoff / vault.tick_seconds).round().to_int_clamped() - lead_in_ticks
  Retry { kind, start_tick, cues: earlier.cues, old_height: earlier.splits.reached }
}

// The vault as it is while it waits for her tap.
pub fn Retry.line_up(self, gear: Gear, bar: Int) -> Vault {
  var vault = Vault(gear, bar)
  for _ in 0..@start_tick {
    @steer(edit vault)
    vault.tick()
  }

  vault
}

// Whether she has yet to take over.
pub fn Retry.is_watched(self, vault: Vault) -> Bool {
  match @kind {
    :plant => vault.approach.nearest_mark() != plant_mark
    :swing => vault.flight is none
    :turn => vault.progress() < swing_done
    :watch => true
  }
}

// Hears a command from the player.
pub fn Retry.hear(edit self, edit vault: Vault, command: Command) {
  claim if old @is_watched(old vault) { identical(vault, old vault) }

  match command {
    :tap => if not @is_watched(vault) { vault.obey(:tap) }
    :aim(aim) => @aim = aim
  }
}

// Gives the vault its commands for the coming tick.
pub fn Retry.steer(self, edit vault: Vault) {
  // She turns only when the player asks, unless it's all being watched again.
  claim before Vault.obey(_, command) {
    if command is :aim(aim) { @kind == :watch or aim <= max(100, @aim) }
  }

  if not @is_watched(vault) {
    // The old swing may not be quite finished as she takes over.
    return vault.obey(:aim(max(@kept_aim(vault.ticks), @aim)))
  }

  if @cues.has(Cue { tick: vault.ticks, command: :tap }) { vault.obey(:tap) }
  vault.obey(:aim(@kept_aim(vault.ticks)))
}

// While she's watching, the vault gets the same commands whatever she has pressed.
pub proof fn watching_is_unaffected(retry: Retry, vault: Vault, command: Command) {
  require retry.is_watched(vault)
  claim identical(steered(retry, vault, some(command)), steered(retry, vault, none))
}

spec fn steered(retry: Retry, vault: Vault, pressed: Command?) -> Vault {
  var hearing = retry, after = vault
  if pressed is some(command) { hearing.hear(edit after, command) }
  hearing.steer(edit after)
  after
}

fn Retry.kept_aim(self, tick: Int) -> Aim {
  var old_aim: Aim = 0
  for cue in @cues {
    if cue.tick <= tick and cue.command is :aim(aim) { old_aim = aim }
  }

  match @kind {
    :plant | :swing => 0
    :turn => min(old_aim, inverted_aim)
    :watch => old_aim
  }
}
