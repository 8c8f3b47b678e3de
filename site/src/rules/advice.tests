import ./gear { Gear, Grip, Pole }
import ./technique { Technique, perform }
import ./trials { Share, bar_between, between, sound, suited }
import ./vault { Aim }

fn says(stage: Stage, technique: Technique, words: Str, gear: Gear = suited) -> Bool {
  about(stage, perform(technique, gear, 400)).contains(words)
}

test "the run" {
  expect says(:run, Technique { stride_error: none }, "6.9 m/s, because 6 marks went by")
  expect says(:run, Technique { stride_error: 0.8 }, "7.8 m/s, because your taps ran late")
  expect says(:run, Technique { stride_error: -0.8 }, "your taps ran early")
}

// A run whose taps come this many centimeters late, mark by mark.
fn run_with(errors: [Int]) -> Vault {
  var vault = Vault(Gear {}, 400)
  while vault.flight is none {
    mark = min(vault.approach.nearest_mark() else 0, errors.size - 1)
    Technique { stride_error: F64(errors[mark]) / 100.0 }.steer(edit vault)
    vault.tick()
  }

  vault
}

test "five perfect taps and an early one aren't called late" {
  expect about(:run, run_with([22, 22, 22, -100, 22, 22])).contains("your taps ran early")
}

type Lateness = Int where -60 <= it <= 60

test "the run is blamed on the side whose taps cost her more speed" (drawn: [Lateness; 6]) {
  errors = drawn.map(error => Int(error))
  without_late_taps = run_with(errors.map(error => min(error, 0))).moments.run_speed
  without_early_taps = run_with(errors.map(error => max(error, 0))).moments.run_speed

  // A tap waits for the next tick, so a close call could go either way.
  if without_late_taps.is_near(without_early_taps, 0.03) { return }
  side = if without_late_taps > without_early_taps { "late" } else { "early" }
  expect about(:run, run_with(errors)).contains("your taps ran {side}")
}

test "the plant" {
  expect says(:plant, Technique { plant_error: none }, "never planted")
  expect says(:plant, Technique { plant_error: -0.9 }, "cm early")
  expect says(:plant, Technique { plant_error: 0.7 }, "cm late")
  expect says(:plant, Technique {}, "was clean")
}

test "the swing" {
  expect says(:swing, Technique { ..sound, swing_delay: 99.0 }, "never swung")
  expect says(:swing, Technique { ..sound, swing_delay: 0.45 }, "swung late")
  expect says(:swing, Technique { ..sound, swing_delay: 0.0 }, "Hang a moment longer")
  expect says(:swing, Technique {}, "grip higher", gear: Gear { grip: 360 })
  expect says(:swing, sound, "timing was good")
}

test "the rise" {
  stiff = Gear { pole: :oak, grip: 460 }
  expect says(
    :rise,
    Technique { stride_error: none },
    "ran 6.9 m/s, and this gear needs 8.5",
    gear: stiff,
  )
  expect says(:rise, Technique { plant_error: none }, "Plant cleanly", gear: stiff)
  expect says(:rise, Technique {}, "Grip higher")
  expect says(:rise, Technique {}, "always has to", gear: stiff)
}

test "the turn" {
  expect says(:turn, Technique { ..sound, turn_lead: -9.0 }, "without turning")
  expect says(:turn, Technique { ..sound, turn_lead: 0.25 }, "turned late")
  expect says(
    :turn,
    Technique { stride_error: 1.0, swing_delay: 0.5 },
    "still swinging",
    gear: Gear {},
  )
  expect says(:turn, Technique { ..sound, turn_lead: 0.65 }, "more to give")
  expect says(:turn, Technique { turn_lead: 99.0 }, "more to give", gear: Gear {
    pole: :oak,
    grip: 440,
  })

  expect says(:turn, sound, "timing was good")
}

test "a stall on the softest pole isn't told to take a softer one" {
  slow = perform(Technique { stride_error: none }, Gear { pole: :reed, grip: 420 }, 400)
  expect about(:rise, slow).ends_with("Run faster, or take a lower grip.")
}

test "no advice asks for a pole or a grip that isn't in the locker" (
  stride: Share,
  swing: Share,
  turn: Share,
) {
  technique = Technique {
    stride_error: between(0.0, 1.0, stride),
    swing_delay: between(0.0, 0.5, swing),
    turn_lead: between(0.0, 2.0 / 3.0, turn),
  }

  for pole in [Pole.reed, Pole.oak] {
    for gear in [Gear { pole, grip: 360 }, Gear { pole, grip: 460 }] {
      vault = perform(technique, gear, 400)
      words = Stage.all.map(stage => about(stage, vault)).join(" ").lower_ascii()
      expect not words.contains(if pole == :reed { "softer" } else { "stiffer" })
      expect not words.contains(if gear.grip == 360 { "lower" } else { "higher" })
    }
  }
}

// Any vault from a jog to a sprint, with any timing, at a bar from 3.10 m to 4.60 m.
data Trial { gear: Gear, stride: Share?, plant: Share, swing: Share, turn: Share, bar: Share }

fn Trial.vault(self) -> Vault {
  technique = Technique {
    stride_error: @stride.map(share => between(0.0, 1.0, share)),
    plant_error: between(0.0, 1.0, @plant),
    swing_delay: between(0.0, 0.5, @swing),
    turn_lead: between(0.0, 2.0 / 3.0, @turn),
  }

  perform(technique, @gear, bar_between(310, 460, @bar))
}

// Whether her taps and drags, at the same moments and the same bar, are good for more on this gear.
fn does_better(vault: Vault, pole: Pole, grip: Int) -> Bool {
  var again = Vault(Gear { pole, grip: Grip(grip) }, vault.bar)
  while not again.is_finished() {
    for cue in vault.cues {
      if cue.tick == again.ticks { again.obey(cue.command) }
    }

    again.tick()
  }

  again.splits.reached > vault.splits.reached
}

fn has_any(words: Str, phrases: [Str]) -> Bool { phrases.any(phrase => words.contains(phrase)) }

test "gear that would cure the fault is suggested just when she'd have gone higher on it" (
  drawn: Trial,
) {
  vault = drawn.vault()
  Gear { pole, grip } = vault.gear
  is_softer_better = Pole.all[..Int(pole)].any(other => does_better(vault, other, grip))
  is_stiffer_better = Pole.all[Int(pole) + 1..].any(other => does_better(vault, other, grip))
  is_higher_better = does_better(vault, pole, min(grip + 10, 460))

  for stage in Stage.all {
    words = about(stage, vault).lower_ascii()
    is_early = has_any(words, ["stalled", "peaked"])
    wants_support = words.contains("the timing was good")
    wants_time = has_any(words, ["upside down", "never became height", "she turned late"])
    expect words.contains("softer") == (is_early and is_softer_better)
    expect words.contains("stiffer") == (wants_support and is_stiffer_better)
    expect words.contains("higher") == (wants_time and is_higher_better)
    expect words.contains("lower") == (is_early and grip > 360)

    // What's left out leaves no loose ends.
    expect words.ends_with(".") and not has_any(words, ["  ", " .", "..", ",.", " or.", ". or"])
  }
}

// Checks the two speeds in this advice, which it has just when her run was too slow for her gear.
fn expect_speeds(words: Str, vault: Vault) {
  (ran, needed) = (vault.moments.run_speed, vault.gear.needed_speed())
  expect words.contains("this gear needs") == (ran < needed - 0.05)
  if ran >= needed - 0.05 { return }
  figures = words.split(' ').list().filter_map(word => word.to_float())
  expect figures.size == 2 and figures[0] < figures[1]
  expect figures[0].is_near(ran, 0.051) and figures[1].is_near(needed, 0.051)
}

test "good timing after a run that was too slow for her gear gets both speeds" (drawn: Trial) {
  vault = drawn.vault()
  for stage in Stage.all {
    words = about(stage, vault)
    if words.contains("The timing was good") { expect_speeds(words, vault) }
  }
}

test "however nearly fast enough she was, the speed that she ran reads as the lower" {
  gear = Gear { pole: each(Pole.all), grip: 440 }
  for error in 35..=75 {
    vault = perform(Technique { stride_error: F64(error) / 100.0, plant_error: none }, gear, 310)
    for words in Stage.all.map(stage => about(stage, vault)) {
      if has_any(words, ["The timing was good", "stalled", "peaked"]) {
        expect_speeds(words, vault)
      }
    }
  }
}

test "a vault that peaks early is told that it fell short only if it missed" {
  gear = Gear { pole: each(Pole.all), grip: each(400, 425, 450) }
  for stride_error in [0.0, 0.5, 0.8] {
    for swing_delay in [0.05, 0.09, 0.2] {
      technique = Technique { stride_error, swing_delay }
      reached = perform(technique, gear, 310).splits.reached
      for bar in [310, max(310, Int(reached)), max(310, Int(reached) + 1)] {
        vault = perform(technique, gear, bar)
        is_cleared = vault.splits.reached >= bar
        is_early = vault.moments.peak_x < 0.6
        expect about(:rise, vault).contains("short of the bar") == (is_early and not is_cleared)
        expect about(:rise, vault).contains("peaked before the bar") == (is_early and is_cleared)
      }
    }
  }
}

test "however she clears a bar, no advice says that she fell short of it" (drawn: Trial) {
  vault = drawn.vault()
  if vault.splits.reached < vault.bar { return }
  for stage in Stage.all {
    expect not has_any(about(stage, vault), ["short", "stalled"])
  }
}

// Ticks after the takeoff. A slip covers up to 30 hundredths of the swing, by a move of the pointer
// or by a touch of ↑. The real stroke may be sudden, or take up to 6 ticks for each hundredth.
data Swing { slip_at: u8, slip: Int, is_by_key: Bool, stroke_at: u8?, pace: Int }
  where 0 <= slip <= 30 and 0 <= pace <= 6

fn Swing.aim(self, tick: Int) -> Aim {
  // She takes three ticks over a hundredth, and is still for a moment before the stroke.
  has_slipped =
    tick >= @slip_at and Int(@slip_at) + 3 * @slip + 20 <= (@stroke_at.map(at => Int(at)) else 999)
  slipped = if not has_slipped {
    0
  } else if @is_by_key {
    if tick < @slip_at + 3 * @slip { 100 } else { 0 }
  } else {
    @slip
  }

  start = @stroke_at else return Aim(slipped)
  if tick < start { return Aim(slipped) }
  Aim(if @pace == 0 { 100 } else { min(100, @slip + 1 + (tick - start) / @pace) })
}

test "the swing's timing is judged by the real stroke, whatever slip came before it" (
  gear: Gear,
  swing: Swing,
) {
  var vault = Vault(gear, 310), tick = 0
  while vault.flight is none {
    Technique {}.steer(edit vault)
    vault.tick()
  }

  while not vault.is_finished() {
    vault.obey(:aim(swing.aim(tick)))
    vault.tick()
    tick += 1
  }

  // The ring closes at the 100th tick.
  words = about(:swing, vault)
  expect words.contains("never swung") == (swing.stroke_at is none)
  start = swing.stroke_at else return
  expect words.contains("She swung late") == (start >= 150)
  expect words.contains("Hang a moment longer")
    == (start < 60 and not vault.splits.is_swing_unfinished)
}
