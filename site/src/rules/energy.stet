// The books of one vault. Energy is counted in whole millijoules, so that rounding can't create
// any. The simulation only asks for transfers, and reads her speed and height back from here.

pub const mass = 60.0
pub const gravity = 9.81

pub type Millijoules = Int where it >= 0

pub type Source = muscle | speed | bend | height
pub type Sink = speed | bend | height | lost

pub type Ledger {
  pub readonly speed: Millijoules,
  pub readonly bend: Millijoules,
  pub readonly height: Millijoules,
  pub readonly lost: Millijoules,

  // All the work that her muscles have done.
  pub readonly worked: Millijoules,

  // All that has ever gone into the pole, and all that it has given back to her.
  pub readonly stored: Millijoules,
  pub readonly returned: Millijoules,
}
  // The pole never returns more than it stored, even counting what it still holds.
  claim @returned + @bend <= @stored
  // Nothing comes from nowhere: every millijoule is one that she worked for.
  claim @speed + @bend + @height + @lost == @worked

pub fn Ledger.new() -> Ledger {
  claim result.worked == 0 and result.stored == 0 and result.returned == 0

  Ledger { speed: 0, bend: 0, height: 0, lost: 0, worked: 0, stored: 0, returned: 0 }
}

// What she carries in her own body.
pub fn Ledger.carried(self) -> Int { @speed + @height }

// Moves as much of `wanted` as the source has. This is the only way to change a ledger.
pub fn Ledger.transfer(edit self, from: Source, to: Sink, wanted: Millijoules) {
  spec moved = if from == :muscle { wanted } else { min(wanted, old @held(from)) }
  claim @worked - old @worked == share(from == :muscle, moved)
  claim @speed - old @speed == share(to == :speed, moved) - share(from == :speed, moved)
  claim @bend - old @bend == share(to == :bend, moved) - share(from == :bend, moved)
  claim @height - old @height == share(to == :height, moved) - share(from == :height, moved)

  // The pole's two totals are honest. Each rise in bend counts as stored, and whatever she gains
  // without working for it counts as returned.
  claim @stored - old @stored == max(0, @bend - old @bend)
  claim @returned - old @returned == max(0, @carried() - old @carried() - (@worked - old @worked))

  amount = if from == :muscle { wanted } else { min(wanted, @held(from)) }
  match from {
    :muscle => @worked += amount
    :speed => @speed -= amount
    :bend => @bend -= amount
    :height => @height -= amount
  }

  match to {
    :speed => @speed += amount
    :bend => @bend += amount
    :height => @height += amount
    :lost => @lost += amount
  }

  if to == :bend and from != :bend { @stored += amount }
  if from == :bend and to is :speed | :height { @returned += amount }
}

spec fn share(applies: Bool, amount: Int) -> Int {
  if applies { amount } else { 0 }
}

fn Ledger.held(self, source: Source) -> Millijoules {
  match source {
    :muscle => 0
    :speed => @speed
    :bend => @bend
    :height => @height
  }
}

// Her speed, in meters a second.
pub fn Ledger.pace(self) -> F64 { (2.0 * joules(@speed) / mass).sqrt() }

// The height of her center of mass, in meters.
pub fn Ledger.elevation(self) -> F64 { meters_of_lift(@height) }

pub fn millijoules(joules: F64) -> Int {
  (joules * 1000.0).round().to_int() else panic("an energy isn't a finite number")
}

pub fn joules(millijoules: Int) -> F64 { F64(millijoules) / 1000.0 }

pub fn of_speed(meters_a_second: F64) -> Int {
  millijoules(mass * meters_a_second * meters_a_second / 2.0)
}

pub fn of_height(meters: F64) -> Int { millijoules(mass * gravity * meters) }

// How high this much energy would lift her.
pub fn meters_of_lift(amount: Int) -> F64 { joules(amount) / (mass * gravity) }
