import ./vector { Vector }

test "the last stride flows into the takeoff" {
  last = running(takeoff_phase, 1.0).joints(Vector {})
  first = vaulting(0.0).joints(Vector {})
  for i, (_, end) in last.bones() { expect (end - first.bones()[i].1).length() < 0.001 }
}

test "the swing takes her hips from below her head to above it" {
  hanging = vaulting(0.0).joints(Vector {})
  expect hanging.hand.y > hanging.head.y > hanging.hip.y > hanging.trail_foot.y
  upside_down = vaulting(inverted).joints(Vector {})
  expect upside_down.trail_foot.y > upside_down.hip.y > upside_down.head.y
}

test "in the turn, her feet go over first" {
  piked = vaulting(1.6).joints(Vector {})
  expect piked.lead_foot.x > piked.hip.x > piked.head.x
}
