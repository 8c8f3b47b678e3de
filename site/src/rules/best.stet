// The best vault, which is the ghost. It's the coach's, until the player clears a bar with a higher
// one.
import ./vault { Vault }

pub type Best { pub readonly vault: Vault, pub readonly is_own: Bool }
  // A miss is never her best, however high it flew.
  claim if @is_own { @vault.splits.reached >= @vault.bar }
  // The best only ever gives way to a higher vault of hers.
  claim every method { is_kept_or_beaten(old self, self) }

pub spec fn is_kept_or_beaten(before: Best, after: Best) -> Bool {
  identical(after, before) or (after.is_own and after.reached() > before.reached())
}

pub fn Best.new(coachs: Vault) -> Best {
  claim identical(result.vault, coachs) and not result.is_own

  Best { vault: coachs, is_own: false }
}

pub fn Best.reached(self) -> Int { @vault.splits.reached }

pub fn Best.consider(edit self, challenger: Vault) {
  spec reached = challenger.splits.reached
  claim if reached >= challenger.bar and reached > old @vault.splits.reached {
    identical(@vault, challenger) and @is_own
  } else {
    identical(self, old self)
  }

  attempt = challenger.attempt()
  if attempt.is_cleared() and attempt.reached > @reached() {
    self = Best { vault: challenger, is_own: true }
  }
}
