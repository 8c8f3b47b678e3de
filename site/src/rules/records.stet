// What's kept from one visit to the next: the highest bar cleared, and the best vault.
import format { Flat }
import json { Json }
import ./contest { Attempt }
import ./script { Script }
import ./vault { Vault }

// A finished vault's script, and how it went.
pub data Performance { script: Flat<Script>, attempt: Attempt }
pub Performance is Json

pub fn Performance.of(vault: Vault) -> Performance {
  claim result.attempt == Attempt { bar: vault.bar, reached: vault.splits.reached }
  claim result.script == Flat(Script.of(vault))

  Performance { script: Flat(Script.of(vault)), attempt: vault.attempt() }
}

pub fn Performance.repeat(self) -> Vault { @script.value.perform(@attempt.bar) }

pub data Records { highest_bar: Int? = none, best: Performance? = none }
pub Records is Json

pub fn Records.add(edit self, vault: Performance) {
  // A miss sets no record, however high it flew.
  claim if vault.attempt.reached < vault.attempt.bar {
    identical(self, old self)
  } else {
    @highest_bar == max(vault.attempt.bar, (old @highest_bar) else vault.attempt.bar)
  }

  // A record is never lost to a lower vault.
  claim if old @best is some(before) {
    @best is some(after) and after.attempt.reached >= before.attempt.reached
  }

  // A clearance becomes the best just when it's higher than the one that was kept.
  claim if vault.attempt.reached >= vault.attempt.bar {
    if old @best is some(before) and before.attempt.reached >= vault.attempt.reached {
      @best == before
    } else {
      @best == vault
    }
  }

  attempt = vault.attempt
  if not attempt.is_cleared() { return }
  @highest_bar = max(attempt.bar, @highest_bar else attempt.bar)
  if @best is some(best) and best.attempt.reached >= attempt.reached { return }
  @best = vault
}

// A script that another version saved may replay to another height. Its old figure would then keep
// out vaults that are really higher.
pub fn Records.remeasure(edit self, vault: Performance, reached: Int) {
  claim @highest_bar == old @highest_bar
  claim if old @best != vault {
    @best == old @best
  } else if reached < vault.attempt.bar {
    @best is none
  } else {
    @best == Performance { ..vault, attempt: Attempt { bar: vault.attempt.bar, reached } }
  }

  if @best != vault { return }
  attempt = Attempt { ..vault.attempt, reached }
  @best = if attempt.is_cleared() { Performance { ..vault, attempt } } else { none }
}
