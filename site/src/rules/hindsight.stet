// Whether other gear would have helped. It plays her attempt again on that gear, with the same taps
// and drags at the same moments, at the same bar.
import ./gear { Gear, Grip, Pole, highest_grip }
import ./script { Script }
import ./vault { Vault }

// A higher grip is tried this many centimeters up.
const grip_step = 10

pub fn favors_softer_pole(vault: Vault) -> Bool {
  Pole.all.any(pole => pole.strength < vault.gear.pole.strength and favors_pole(vault, pole))
}

pub fn favors_stiffer_pole(vault: Vault) -> Bool {
  Pole.all.any(pole => pole.strength > vault.gear.pole.strength and favors_pole(vault, pole))
}

pub fn favors_higher_grip(vault: Vault) -> Bool {
  grip = Grip(min(vault.gear.grip + grip_step, highest_grip))
  grip > vault.gear.grip and favors(vault, Gear { ..vault.gear, grip })
}

fn favors_pole(vault: Vault, pole: Pole) -> Bool { favors(vault, Gear { ..vault.gear, pole }) }

fn favors(vault: Vault, gear: Gear) -> Bool { height_on(vault, gear) > vault.splits.reached }

fn height_on(vault: Vault, gear: Gear) -> Int {
  Script { ..Script.of(vault), gear }.perform(vault.bar).splits.reached
}
