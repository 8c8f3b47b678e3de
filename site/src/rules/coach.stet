// The coach's own vault. It's sound but unhurried, and it's the one to beat until you have a
// better.
import ./gear { Gear }
import ./technique { Technique }
import ./vault { Vault }

pub fn demonstrate() -> Vault {
  technique.perform(Technique { stride_error: 0.85, plant_error: -0.45 }, Gear { grip: 375 }, 420)
}

expect 420 <= demonstrate().splits.reached < 440
