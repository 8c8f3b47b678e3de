test "a pole that's asked for more than it holds gives back only what it stored" {
  var ledger = Ledger()
  ledger.transfer(:muscle, :speed, 1000)
  ledger.transfer(:speed, :bend, 600)
  ledger.transfer(:bend, :lost, 50)
  ledger.transfer(:bend, :speed, 9000)
  expect (ledger.stored, ledger.returned) == (600, 550)
  expect (ledger.speed, ledger.bend, ledger.lost) == (950, 0, 50)
}

test "speed and height are read back in meters" {
  var ledger = Ledger()
  ledger.transfer(:muscle, :speed, 1_920_000)
  expect ledger.pace() == 8.0 and of_speed(8.0) == 1_920_000
  ledger.transfer(:speed, :height, 1_177_200)
  expect ledger.elevation().is_near(2.0, 1e-9) and of_height(2.0) == 1_177_200
}
