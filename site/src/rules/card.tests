// This is what players have in their browsers, so it has to go on being read.
const two_attempts = `{"contest":{"number":2,"bar":370,"attempts":[{"bar":310,"reached":429},`
  + `{"bar":340,"reached":0}],"misses":1,"score":310}}`

test "a card that's already saved is read" {
  contest = (Card.read(two_attempts) else panic("it's sound")).contest
  expect contest.bar == 370 and contest.misses == 1 and contest.score == 310
  expect contest.scorecard().map(line => "{line.bar} {line.marks}") == ["310 O", "340 X"]
}

test "a damaged card isn't read" {
  miss = `{"bar":310,"reached":0}`
  text = each(
    "",
    "null",
    "[]",
    `{}`,
    `{"contest":{}}`,
    two_attempts[..60],
    two_attempts.replace(`"number":2`, `"number":9223372036854775807`),
    `{"contest":{"number":0,"bar":340,"misses":0,"score":310,"attempts":[`
      + "{miss},{miss},{miss},"
      + `{"bar":310,"reached":400}]}}`,
  )

  expect Card.read(text) is none
}
