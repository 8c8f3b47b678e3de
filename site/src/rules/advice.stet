// What the coach says went wrong in a stage, and what to do about it.
import ../words { speed }
import ./approach { plant_mark, stride_marks }
import ./gear { highest_grip, lowest_grip }
import ./hindsight { favors_higher_grip, favors_softer_pole, favors_stiffer_pole }
import ./pit
import ./stages { Stage }
import ./timing { earliest_swing, earliest_turn, latest_swing, latest_turn }
import ./vault { Vault }

// The note lets a run be this many meters a second too slow for her gear, and her peak be this many
// meters before the bar.
const speed_slack = 0.05
const peak_slack = 0.2

pub fn about(stage: Stage, vault: Vault) -> Text {
  match stage {
    :run => about_run(vault)
    :plant => about_plant(vault)
    :swing => about_swing(vault)
    :rise => about_rise(vault)
    :turn => about_turn(vault)
  }
}

fn about_run(vault: Vault) -> Text {
  taps = vault.approach.taps[..stride_marks].filter_map(tap => tap)
  skipped = stride_marks - taps.size

  // A tap counts by what it cost her, so a perfect one is neither early nor late.
  lateness =
    taps.sum(tap => if tap.error > 0.0 { 1.0 - tap.quality() } else { tap.quality() - 1.0 })
  fault = if skipped > 0 {
    "{skipped.with_noun("mark", "marks")} went by with no tap"
  } else if lateness > 0.0 {
    "your taps ran late"
  } else {
    "your taps ran early"
  }

  "She only got to {speed(vault.moments.run_speed)}, because {fault}. Tap once as each ring closes."
}

fn about_plant(vault: Vault) -> Text {
  tap = vault.approach.taps[plant_mark]
    else return "She never planted, so the pole snatched her off the ground. Press on the pink mark."
  if tap.quality() == 1.0 {
    return "The plant was clean. A faster run just loses more in the jolt."
  }

  distance = (tap.error.abs() * 100.0).to_fixed(0)
  side = if tap.error < 0.0 { "early" } else { "late" }
  "The plant came {distance} cm {side}, and the jolt ate her speed. Press as the pink ring closes."
}

fn about_swing(vault: Vault) -> Text {
  start = vault.moments.swing.start
    else return "She hung from the pole and never swung. Drag up as the green ring closes."
  if swung_late(vault) {
    return "She swung late, when the pole was already springing back. Drag up sooner."
  }

  if vault.splits.is_swing_unfinished {
    return "The pole was straight before she was upside down. Drag up in one quick stroke"
      + "{or_higher_grip(vault)}."
  }

  if start < earliest_swing {
    return "She swung before the pole had bent, which braked her. Hang a moment longer."
  }

  about_good_timing(
    vault,
    "she put less into the pole",
    "A stiffer one gives her more to work against",
  )
}

fn about_rise(vault: Vault) -> Text {
  if peaked_early(vault) { return about_early_peak(vault) }
  fault = "Some of her speed carried her forward, and never became height."
  if vault.gear.grip == highest_grip { return "{fault} A little always has to." }
  if favors_higher_grip(vault) { "{fault} Grip higher." } else { fault }
}

fn about_turn(vault: Vault) -> Text {
  if turned_early(vault) {
    return "She turned while the pole still had more to give. Ride it until the green ring closes."
  }

  if peaked_early(vault) { return about_early_peak(vault) }
  lead = vault.moments.turn_lead else 0.0
  if lead <= 0.0 {
    "She got to the bar without turning, so her head trailed low. Drag right as the ring closes."
  } else if lead < latest_turn and swung_late(vault) {
    "She was still swinging when it was time to turn. Drag up sooner."
  } else if lead < latest_turn {
    "She turned late, with little push off the pole. Drag right sooner{or_higher_grip(vault)}."
  } else {
    about_good_timing(vault, "she got less from her push", "A stiffer pole is firmer to push from")
  }
}

fn about_good_timing(vault: Vault, fault: Str, case_for_stiffer: Str) -> Text {
  var words = "The timing was good, but {fault}."
  if ran_too_slowly(vault) { words.add(" {both_speeds(vault)}.") }
  if favors_stiffer_pole(vault) { words.add(" {case_for_stiffer}.") }
  words
}

fn swung_late(vault: Vault) -> Bool { (vault.moments.swing.start else 0.0) > latest_swing }
fn turned_early(vault: Vault) -> Bool { (vault.moments.turn_lead else 0.0) > earliest_turn }

fn ran_too_slowly(vault: Vault) -> Bool {
  vault.moments.run_speed < vault.gear.needed_speed() - speed_slack
}

fn both_speeds(vault: Vault) -> Text {
  (ran, needed) = (vault.moments.run_speed, vault.gear.needed_speed())
  places = if speed(ran) == speed(needed) { 2 } else { 1 }
  "She ran {speed(ran, places: places)}, and this gear needs {speed(needed, places: places)}"
}

fn peaked_early(vault: Vault) -> Bool { vault.moments.peak_x < pit.bar_x - peak_slack }

fn about_early_peak(vault: Vault) -> Text {
  cause = if ran_too_slowly(vault) {
    "{both_speeds(vault)}. Run faster"
  } else if turned_early(vault) {
    "Ride it longer before you turn"
  } else {
    "Plant cleanly and hang before you swing"
  }

  fault = if vault.attempt().is_cleared() {
    "She peaked before the bar"
  } else {
    "The pole stalled short of the bar"
  }

  "{fault}. {cause}{or_easier_gear(vault)}."
}

fn or_higher_grip(vault: Vault) -> Str {
  if favors_higher_grip(vault) { ", or grip higher to give her more time" } else { "" }
}

fn or_easier_gear(vault: Vault) -> Str {
  match (vault.gear.grip > lowest_grip, favors_softer_pole(vault)) {
    (true, true) => ", or take a lower grip or a softer pole"
    (true, false) => ", or take a lower grip"
    (false, true) => ", or take a softer pole"
    (false, false) => ""
  }
}
