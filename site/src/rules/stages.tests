fn splits(heights: [Centimeters]) -> Splits {
  Splits {
    before_plant: heights[0],
    after_plant: heights[1],
    after_swing: heights[2],
    off_the_pole: heights[3],
    at_the_bar: heights[4],
    reached: heights[5],
  }
}

const best = splits([450, 410, 460, 500, 470, 455])

fn losses(vault: Splits) -> List<Int> { Stage.all.map(stage => loss(vault, best, stage)) }

test "a loss is charged to the stage that made it, and not to those that follow" {
  slow = splits([400, 358, 415, 455, 425, 400])
  expect losses(slow) == [50, 2, -7, 0, 10]
  expect weakest(slow, best) == :run
}

test "a higher vault can still have lost something" {
  expect weakest(splits([490, 450, 500, 540, 510, 480]), best) == :turn
}

test "a tie goes to the earlier stage" {
  expect weakest(splits([450, 400, 450, 490, 450, 435]), best) == :plant
}

test "no stage is named when none fell behind" { expect weakest(best, best) is none }

test "a weak push off the pole is charged to the turn, and not to the swing" {
  expect losses(splits([450, 410, 460, 460, 430, 415])) == [0, 0, 0, 0, 40]
}

test "a swing that never ended is charged with all that followed" {
  thrown = Splits { ..splits([450, 410, 410, 410, 380, 260]), is_swing_unfinished: true }
  expect losses(thrown) == [0, 0, 195, 0, 0]
}
