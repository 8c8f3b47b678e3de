const best = Splits {
  before_plant: 450,
  after_plant: 410,
  off_the_pole: 500,
  at_the_bar: 470,
  reached: 455,
}

test "a loss is charged to the stage that made it, and not to those that follow" {
  slow = Splits {
    before_plant: 400,
    after_plant: 358,
    off_the_pole: 455,
    at_the_bar: 425,
    reached: 400,
  }

  expect Stage.all.map(stage => loss(slow, best, stage)) == [50, 2, -7, 0, 10]
  expect weakest(slow, best) == :run
}

test "a higher vault can still have lost something" {
  higher = Splits {
    before_plant: 490,
    after_plant: 450,
    off_the_pole: 540,
    at_the_bar: 510,
    reached: 480,
  }

  expect weakest(higher, best) == :turn
}

test "a tie goes to the earlier stage" {
  tied = Splits {
    before_plant: 450,
    after_plant: 400,
    off_the_pole: 490,
    at_the_bar: 450,
    reached: 435,
  }

  expect weakest(tied, best) == :plant
}

test "no stage is named when none fell behind" { expect weakest(best, best) is none }
