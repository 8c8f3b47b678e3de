// What's kept from one visit to the next: the highest bar cleared, and the best vault.
import json { Json }
import ./contest { Attempt }
import ./gear { Gear }
import ./vault { Cue, Vault }

// A vault is kept as the commands that made it, which take far less room than its frames.
pub data Script { gear: Gear, attempt: Attempt, cues: List<Cue> }
pub Script is Json

pub fn Script.of(vault: Vault) -> Script {
  claim result.attempt == Attempt { bar: vault.bar, reached: vault.splits.reached }
  claim result.gear == vault.gear and result.cues == vault.cues

  Script { gear: vault.gear, attempt: vault.attempt(), cues: vault.cues }
}

pub fn Script.perform(self) -> Vault {
  var vault = Vault(@gear, @attempt.bar)
  for cue in @cues {
    while vault.ticks < cue.tick and not vault.is_finished() { vault.tick() }
    vault.obey(cue.command)
  }

  while not vault.is_finished() { vault.tick() }
  vault
}

pub data Records { highest_bar: Int? = none, best: Script? = none }
pub Records is Json

pub fn Records.add(edit self, script: Script) {
  // A miss sets no record, however high it flew.
  claim if script.attempt.reached < script.attempt.bar {
    identical(self, old self)
  } else {
    @highest_bar == max(script.attempt.bar, (old @highest_bar) else script.attempt.bar)
  }

  // A record is never lost to a lower vault.
  claim if old @best is some(before) {
    @best is some(after) and after.attempt.reached >= before.attempt.reached
  }

  // A clearance becomes the best just when it's higher than the one that was kept.
  claim if script.attempt.reached >= script.attempt.bar {
    if old @best is some(before) and before.attempt.reached >= script.attempt.reached {
      @best == before
    } else {
      @best == script
    }
  }

  attempt = script.attempt
  if not attempt.is_cleared() { return }
  @highest_bar = max(attempt.bar, @highest_bar else attempt.bar)
  if @best is some(best) and best.attempt.reached >= attempt.reached { return }
  @best = script
}

// A script that another version saved may replay to another height. Its old figure would then keep
// out vaults that are really higher.
pub fn Records.remeasure(edit self, script: Script, reached: Int) {
  claim @highest_bar == old @highest_bar
  claim if old @best != script {
    @best == old @best
  } else if reached < script.attempt.bar {
    @best is none
  } else {
    @best == Script { ..script, attempt: Attempt { bar: script.attempt.bar, reached } }
  }

  if @best != script { return }
  attempt = Attempt { ..script.attempt, reached }
  @best = if attempt.is_cleared() { Script { ..script, attempt } } else { none }
}
