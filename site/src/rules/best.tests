import ./coach
import ./gear { Gear }
import ./technique { Technique, perform }

// A perfect vault, which is good for more on a higher grip.
fn vault(grip: gear.Grip, bar: Int) -> Vault { perform(Technique {}, Gear { grip }, bar) }

test "the best is the highest vault that cleared its bar" {
  (low, good, high) = (vault(360, 310), vault(400, 310), vault(420, 520))
  expect 310 <= low.splits.reached < 429 < good.splits.reached < high.splits.reached < 520

  var best = Best(coach.demonstrate())
  for loser in [low, high, coach.demonstrate()] { best.consider(loser) }
  expect best.reached() == 429 and not best.is_own

  for challenger in [good, low, high] { best.consider(challenger) }
  expect best.vault.frames == good.frames and best.is_own
}

test "of two vaults that are as good, the earlier stays" {
  var best = Best(coach.demonstrate())
  for bar in [310, 340] { best.consider(vault(400, bar)) }
  expect best.vault.bar == 310
}
