fn after(vaults: [Int]) -> Contest {
  var contest = Contest()
  for reached in vaults { contest.record(reached) }
  contest
}

test "the score is the bar that she cleared, however high she flew" {
  contest = after([480, 339])
  expect contest.score == 310 and contest.bar == 340 and contest.misses == 1
}

test "a vault that reaches the bar exactly clears it" {
  expect after([310]).score == 310
  expect after([309]).score is none
  expect after([309, 310]).scorecard() == [Line { bar: 310, marks: "XO" }]
}

test "a clearance wipes out the misses before it" {
  contest = after([0, 0, 400, 0, 0])
  expect not contest.is_over()
  expect contest.scorecard() == [Line { bar: 310, marks: "XXO" }, Line { bar: 340, marks: "XX" }]
}

test "misses follow her when she passes, and nothing counts after the third" {
  var contest = after([400, 0, 0])
  contest.pass()
  contest.record(360)
  expect contest.is_over()
  contest.record(500)
  contest.pass()
  expect contest.score == 310 and contest.bar == 370 and contest.attempts.size == 4
}

test "the bar rises by smaller steps as it gets higher" {
  var contest = Contest(), heights = List<Int>()
  while contest.can_pass() {
    heights.push(contest.bar)
    contest.pass()
  }

  expect heights[..12] == [310, 340, 370, 400, 420, 440, 450, 460, 470, 480, 485, 490]
  expect contest.bar == 550
}

type Move = pass | miss | clear(u8) | start_next

test "a contest reads back as it was written, and continues only what came before" (
  moves: List<Move>,
) {
  var contest = Contest(), history = [contest] + List<Contest>()
  for move in moves {
    match move {
      :pass => contest.pass()
      :miss => contest.record(contest.bar - 1)
      :clear(spare) => contest.record(contest.bar + spare)
      :start_next => if contest.is_over() { contest = contest.next() }
    }

    expect json.try_decode<Contest>(json.encode(contest)) == contest
    for earlier in history {
      expect contest.continues(earlier) and earlier.continues(contest) == (earlier == contest)
    }

    history.push(contest)
  }
}

test "a contest with another mark in the same place doesn't continue this one" {
  expect not after([400, 400]).continues(after([0])) and not after([0, 0]).continues(after([400]))
}

test "a contest that breaks the rules can't be read" {
  text = json.encode(after([400, 0]))
  (sound, damaged) = each(
    (`"misses":1`, `"misses":0`),
    (`"misses":1`, `"misses":-9223372036854775808`),
    (`"score":310`, `"score":340`),
    (`,"score":310`, ""),
    (`"number":0`, `"number":-1`),
    (`"bar":340,"attempts"`, `"bar":310,"attempts"`),
    (`"bar":340,"attempts"`, `"bar":345,"attempts"`),
    (`"bar":340,"attempts"`, `"bar":9000,"attempts"`),
    (`"bar":340,"reached":0`, `"bar":370,"reached":0`),
    (`"bar":340,"reached":0`, `"bar":5,"reached":0`),
    (`"reached":0`, `"reached":340`),
  )

  expect text.contains(sound) and json.try_decode<Contest>(text.replace(sound, damaged)) is none
}
