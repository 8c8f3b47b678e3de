import ../rules/energy
import ../rules/gear { Gear }
import ../rules/technique { Technique }

test "even a sprint with an early push fits on the flat ribbon" (gear: Gear, lead: u8) {
  vault = technique.perform(Technique { turn_lead: F64(lead) / 100.0 }, gear, 400)
  expect energy.joules(vault.ledger.worked) <= full_joules
}
