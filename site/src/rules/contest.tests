fn after(vaults: [Int]) -> Contest {
  var contest = Contest()
  for reached in vaults { contest.record(reached) }
  contest
}

test "the score is the bar that she cleared, however high she flew" {
  contest = after([480, 339])
  expect contest.score == 310 and contest.bar == 340 and contest.misses == 1
}

test "a vault that reaches the bar exactly clears it" {
  expect after([310]).score == 310
  expect after([309]).score is none
  expect after([309, 310]).scorecard() == [Line { bar: 310, marks: "XO" }]
}

test "a clearance wipes out the misses before it" {
  contest = after([0, 0, 400, 0, 0])
  expect not contest.is_over()
  expect contest.scorecard() == [Line { bar: 310, marks: "XXO" }, Line { bar: 340, marks: "XX" }]
}

test "misses follow her when she passes, and nothing counts after the third" {
  var contest = after([400, 0, 0])
  contest.pass()
  contest.record(360)
  expect contest.is_over()
  contest.record(500)
  contest.pass()
  expect contest.score == 310 and contest.bar == 370 and contest.attempts.size == 4
}

test "the bar rises by smaller steps as it gets higher" {
  var contest = Contest(), heights = List<Int>()
  while contest.can_pass() {
    heights.push(contest.bar)
    contest.pass()
  }

  expect heights[..12] == [310, 340, 370, 400, 420, 440, 450, 460, 470, 480, 485, 490]
  expect contest.bar == 550
}
