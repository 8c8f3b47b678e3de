// In this area, each stroke is 140 pixels long.
const area = at(800, 500)

fn aim_after(start: Vector, moves: [Vector], progress: F64 = 0.0) -> Aim {
  var drag = Drag(start, area, progress)
  for point in moves { drag.move_to(point) }
  drag.aim()
}

test "up swings her, and right turns her" {
  start = at(300, 400)
  expect aim_after(start, [at(300, 330)]) == 50
  expect aim_after(start, [at(300, 100)]) == 100
  expect aim_after(start, [at(300, 260), at(384, 260)]) == 150
  expect aim_after(start, [at(300, 260), at(700, 260)]) == 200
}

test "drifting sideways on the way up doesn't start the turn" {
  expect aim_after(at(300, 400), [at(330, 360), at(360, 310), at(380, 255)]) == 100
  expect aim_after(at(300, 400), [at(600, 400)]) == 0
}

test "an arc that sags, or that cuts the corner, still finishes the motion" {
  expect aim_after(at(300, 400), [at(300, 260), at(440, 390)]) == 200
  expect aim_after(at(300, 400), [at(300, 300), at(440, 300)]) == 200
}

test "the whole motion fits when it starts near the top right corner" {
  expect aim_after(at(740, 60), [at(740, 10), at(790, 10)]) == 200
}

test "a finger that slipped carries on from where she is" {
  expect aim_after(at(300, 300), [at(300, 300)], progress: 0.5) == 50
  expect aim_after(at(300, 300), [at(300, 230)], progress: 0.5) == 100
  expect aim_after(at(300, 300), [at(440, 300)], progress: 1.0) == 200
}
