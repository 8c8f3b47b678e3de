// A finished vault, with its note and the ghost that it was set beside. The coach's has neither.
import ./best { Best }
import ./review { Occasion, Review }
import ./vault { Vault }

pub type Replay {
  pub readonly vault: Vault,
  pub readonly review: Review?,
  pub readonly ghost: Best?,
}
  // However long it's kept, its note is about this vault and this ghost.
  claim if @review is some(note) {
    @ghost is some(best) and note.splits == @vault.splits and note.best == best.vault.splits
  }

pub fn Replay.without_note(vault: Vault) -> Replay { Replay { vault, review: none, ghost: none } }

pub fn Replay.new(vault: Vault, best: Best, occasion: Occasion) -> Replay {
  claim identical(result.vault, vault) and identical(result.ghost, some(best))
  claim identical(result.review, some(Review.of(vault, best.vault, occasion: occasion)))

  Replay { vault, review: Review.of(vault, best.vault, occasion: occasion), ghost: best }
}
