// A vault as the gear and the commands that made it, which take far less room than its frames.
import json { Json }
import ./gear { Gear }
import ./vault { Cue, Vault }

pub data Script { gear: Gear, cues: List<Cue> }
pub Script is Json

pub fn Script.of(vault: Vault) -> Script {
  claim result.gear == vault.gear and result.cues == vault.cues

  Script { gear: vault.gear, cues: vault.cues }
}

// Plays it to its end, with no more commands after its last.
pub fn Script.perform(self, bar: Int) -> Vault {
  var vault = Vault(@gear, bar)
  for cue in @cues {
    while vault.ticks < cue.tick and not vault.is_finished() { vault.tick() }
    vault.obey(cue.command)
  }

  while not vault.is_finished() { vault.tick() }
  vault
}
