test "the energy in a pole is the work that it took to bend it" (gear: Gear) {
  var work = 0.0
  for millimeter in 0..1500 {
    work += gear.force((F64(millimeter) + 0.5) / 1000.0) / 1000.0
    expect gear.strain(F64(millimeter + 1) / 1000.0).is_near(work, 0.01)
  }
}

test "a straight pole neither pushes nor pulls" (gear: Gear) {
  expect gear.force(-0.1) == 0.0 and gear.strain(-0.1) == 0.0
}

test "a higher grip makes a pole feel softer" {
  expect Gear { grip: 440 }.force(0.5) < Gear { grip: 380 }.force(0.5)
}
