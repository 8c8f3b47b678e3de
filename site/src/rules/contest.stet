// A contest: the bar only goes up, three misses in a row end it, and only cleared heights count.
// Heights are in centimeters.
import json { Json }

pub const opening_height = 310
pub const misses_allowed = 3

// The bar can't be passed beyond this, since no vault gets near it.
const highest_pass = 550

// `reached` is the highest bar that the vault would have cleared.
pub data Attempt { bar: Int, reached: Int }
pub Attempt is Json

pub fn Attempt.is_cleared(self) -> Bool { @reached >= @bar }

// It's saved as it is, and one that breaks these claims can't be read back.
pub type Contest {
  // How many came before it, which tells a new contest from an old copy of this one.
  pub readonly number: Int,
  pub readonly bar: Int,
  pub readonly attempts: List<Attempt>,

  // The misses since she last cleared a bar. Passing to a higher bar doesn't wipe them out.
  pub readonly misses: Int,
  pub readonly score: Int?,
}
  claim 0 <= @misses <= 3 and @misses <= @attempts.size
  claim every i in @attempts.size - @misses..@attempts.size { not @attempts[i].is_cleared() }
  claim @misses == @attempts.size or @attempts[@attempts.size - @misses - 1].is_cleared()
  // Nobody vaults again after three misses in a row.
  claim every i in 0..@attempts.size { not ends_in_three_misses(@attempts, i) }
  // The score is a bar that she cleared, and she cleared none higher.
  claim if @score is some(best) {
    any a in @attempts { a.is_cleared() and a.bar == best }
  }
  claim every a in @attempts {
    not a.is_cleared() or (@score is some(best) and a.bar <= best)
  }
  claim if @score is some(best) { best < @bar }
  // The bar has only gone up, and past the highest pass only by a step for each attempt.
  claim is_height(@bar) and @bar <= highest_pass + 5 * @attempts.size
  claim every a in @attempts { is_height(a.bar) and a.bar <= @bar }
  claim every i in 1..@attempts.size { @attempts[i - 1].bar <= @attempts[i].bar }
  claim @number >= 0

pub Contest is Json

// Whether a contest's bar ever stands at this height.
fn is_height(bar: Int) -> Bool {
  bar is 310 | 340 | 370 | 400 | 420 | 440 | 450 | 460 | 470 or (bar >= 480 and bar % 5 == 0)
}

// Whether the first `count` attempts end in three misses.
spec fn ends_in_three_misses(attempts: [Attempt], count: Int) -> Bool {
  3 <= count <= attempts.size
    and not attempts[count - 1].is_cleared()
    and not attempts[count - 2].is_cleared()
    and not attempts[count - 3].is_cleared()
}

pub fn Contest.new() -> Contest {
  claim result.attempts.is_empty()

  Contest { number: 0, bar: opening_height, attempts: [], misses: 0, score: none }
}

pub fn Contest.next(self) -> Contest {
  claim identical(result, Contest { ..Contest(), number: @number + 1 })

  Contest { ..Contest(), number: @number + 1 }
}

// Whether it's `earlier` with any more attempts and passes, or a contest that came after it.
pub fn Contest.continues(self, earlier: Contest) -> Bool {
  // Going on from one never loses or moves a mark, or lowers the bar, short of a new contest.
  claim if result and @number <= earlier.number {
    @number == earlier.number
      and @bar >= earlier.bar
      and every i, attempt in earlier.attempts { @attempts.get(i) == attempt }
  }

  if @number != earlier.number { return @number > earlier.number }
  count = earlier.attempts.size
  @bar >= earlier.bar and @attempts.size >= count and @attempts[..count] == earlier.attempts
}

pub fn Contest.is_over(self) -> Bool {
  claim result == ends_in_three_misses(@attempts, @attempts.size)

  @misses == misses_allowed
}

// Judges a vault against the bar as it stands. Once the contest is over, this does nothing.
pub fn Contest.record(edit self, reached: Int) {
  claim if old @is_over() {
    identical(self, old self)
  } else {
    @attempts == old @attempts + [Attempt { bar: old @bar, reached }]
  }

  claim if reached < old @bar { @score == old @score and @bar == old @bar }
  claim if reached >= old @bar and not old @is_over() { @score == old @bar and @misses == 0 }

  if @is_over() { return }
  attempt = Attempt { bar: @bar, reached }
  @attempts.push(attempt)
  if attempt.is_cleared() {
    @score = @bar
    @misses = 0
    @bar = next_height(@bar)
  } else {
    @misses += 1
  }
}

pub fn Contest.can_pass(self) -> Bool { not @is_over() and @bar < highest_pass }

// Skips to the next height without vaulting.
pub fn Contest.pass(edit self) {
  claim identical(self, Contest { ..old self, bar: @bar })
  claim if old @can_pass() { @bar > old @bar } else { @bar == old @bar }

  if @can_pass() { @bar = next_height(@bar) }
}

pub fn next_height(bar: Int) -> Int {
  bar + match bar {
    ..400 => 30
    400..440 => 20
    440..480 => 10
    else => 5
  }
}

// One height on the scorecard, with an X for each miss and an O for a clearance.
pub data Line { key bar: Int, marks: Text }

pub fn Contest.scorecard(self) -> List<Line> {
  var marks = Map<Int, Text>()
  for attempt in @attempts {
    marks.get_or_insert(attempt.bar, "").add(if attempt.is_cleared() { "O" } else { "X" })
  }

  marks.map((bar, text) => Line { bar, marks: text })
}
