// What's kept for as long as she practices. Heights are in centimeters.
import ./replay { Replay }

pub const lowest_setting = 250
pub const highest_setting = 550
pub const setting_step = 5

const vaults_listed = 5

// A height that she may set the bar to.
pub type Setting = Int where lowest_setting <= it <= highest_setting and it % setting_step == 0

pub type Practice {
  pub readonly bar: Int,

  // Her last few vaults, newest first, and the place in that list of the one that's replayed.
  // They're frozen because the page copies its meet at every frame.
  pub readonly vaults: List<Frozen<Replay>> = [],
  pub readonly place: Size = 0,

  // Whether she left the contest from the top of the runway, and not from its replay.
  pub readonly was_ready: Bool,
}
  claim @vaults.size <= 5 and (@place < @vaults.size or @place == 0)
  // None of them is ever called a new best.
  claim every replay in @vaults { replay.review is some(note) and not note.is_new_best() }

pub fn Practice.new(bar: Int, was_ready: Bool) -> Practice { Practice { bar, was_ready } }

pub fn Practice.set_bar(edit self, bar: Setting) { @bar = bar }

// The earlier vaults have each moved down a place, and only a sixth is dropped.
pub spec fn follows_in_list(was: [Frozen<Replay>], now: [Frozen<Replay>]) -> Bool {
  now.size == min(was.size + 1, 5) and every i in 1..now.size { identical(now[i], was[i - 1]) }
}

pub fn Practice.add(edit self, take replay: Frozen<Replay>) {
  proved require replay.review is some(note) and not note.is_new_best()
  claim @place == 0 and identical(@vaults[0], replay)
  claim follows_in_list(old @vaults, @vaults)

  @vaults.insert(0, replay)
  @vaults.truncate(vaults_listed)
  @place = 0
}

pub fn Practice.pick(edit self, place: Int) {
  require 0 <= place < @vaults.size

  @place = place
}
