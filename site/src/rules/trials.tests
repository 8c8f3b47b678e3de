// The vaults that the tests share, and a way to draw others.
import ./gear { Gear }
import ./meet { Meet }
import ./technique { Technique }
import ./vault { Vault }

// A good vault that isn't perfect, and the gear that suits its speed.
pub const sound = Technique { stride_error: 0.5 }
pub const suited = Gear { grip: 395 }

// She gets no help at all.
pub const idle = Technique { stride_error: none, plant_error: none, swing_delay: 99.0 }

// What a vault is good for, with the bar at 4.00 m.
pub fn reach(form: Technique, gear: Gear = suited) -> Int {
  technique.perform(form, gear, 400).splits.reached
}

// A drawn place in a range. There are enough to split one into 100, 120 or 150 even steps.
const whole = 600
pub type Share = Int where 0 <= it <= whole

// The number that's this far from `low` to `high`.
pub fn between(low: F64, high: F64, share: Share) -> F64 {
  low + (high - low) * F64(share) / F64(whole)
}

pub fn bar_between(low: Int, high: Int, share: Share) -> Int { low + (high - low) * share / whole }

// Any time up to a tick's length brings on the next one.
const one_tick = 0.001

// Sets her off and plays a whole vault a tick at a time, with the commands that make `planned`.
// `watch` sees the meet before and after each tick. After the last command, the clock moves by
// `coasting` seconds at a time.
pub fn watch_attempt(edit meet: Meet, planned: Vault, watch: fn(Meet), coasting: F64 = one_tick) {
  meet.set_off()
  while meet.mode == :vaulting {
    for cue in planned.cues {
      if cue.tick == meet.shown.ticks { meet.obey(cue.command) }
    }

    watch(meet)
    is_coasting = planned.cues.all(cue => cue.tick <= meet.shown.ticks)
    _ = meet.play(meet.shown.seconds(), if is_coasting { coasting } else { one_tick })
    watch(meet)
  }
}
