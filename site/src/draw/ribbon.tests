import ../rules/energy
import ../rules/gear { Gear }
import ../rules/technique { Technique }

test "even a sprint with an early push fits on the flat ribbon" (gear: Gear, lead: u8) {
  vault = technique.perform(Technique { turn_lead: F64(lead) / 100.0 }, gear, 400)
  expect energy.joules(vault.ledger.worked) <= full_joules
}

fn spread_out(middles: [F64]) -> List<F64> {
  var labels = middles.map(middle => Label { stage: :run, middle, width: 30.0 })
  spread(edit labels, 300.0)
  labels.map(label => label.middle)
}

test "names move only as far as they must to stay apart and on the ribbon" {
  expect spread_out([40.0, 100.0, 200.0]) == [40.0, 100.0, 200.0]
  expect spread_out([5.0, 100.0, 110.0, 120.0]) == [15.0, 100.0, 130.0, 160.0]
  expect spread_out([100.0, 280.0, 295.0]) == [100.0, 255.0, 285.0]
}
