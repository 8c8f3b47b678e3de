// The run. Her takeoff foot lands on a row of marks, and the player taps as it lands on each.
// Every mark but the last adds speed, and the last is the plant.
import ./body { Pose }
import ./gear { Gear }
import ./pit
import ./poses
import ./vector { Vector, at, ease, ramp }

pub const stride_marks = 6
pub const plant_mark = stride_marks

// The height of her center of mass as she runs.
pub const running_height = 1.05

const stride_length = 4.0
const lead_in = 6.0

// Her speed without a single tap, and what each perfect tap adds, in meters a second.
const jogging_speed = 6.9
const stride_boost = 0.28

// A tap is perfect within the first distance of its beat, and worthless beyond the second.
const perfect_error = 0.25
const worthless_error = 1.4

// A tap whose quality is above this is shown and sounded as a good one.
const good_quality = 0.6

// `error` is how many meters late the tap came. It's negative for an early one.
pub data Tap { error: F64 }

pub fn Tap.quality(self) -> F64 { ramp(@error.abs(), worthless_error, perfect_error) }
pub fn Tap.is_good(self) -> Bool { @quality() > good_quality }

pub type Approach {
  gear: Gear,
  pub readonly x: F64,

  // Where she is as the pole strikes the back of the box.
  pub readonly takeoff_x: F64,
  pub readonly taps: List<Tap?>,
}
  claim @taps.size == plant_mark + 1

pub fn Approach.new(gear: Gear) -> Approach {
  hand = poses.takeoff.joints(at(0, running_height)).hand - pit.box
  takeoff_x = -(gear.length() * gear.length() - hand.y * hand.y).sqrt() - hand.x
  var approach = Approach { gear, x: 0.0, takeoff_x, taps: List.filled(plant_mark + 1, none) }
  approach.x = approach.start_x()
  approach
}

// Where she is as her foot lands on a mark.
pub fn Approach.beat_x(self, mark: Int) -> F64 {
  @takeoff_x - (F64(plant_mark - mark) + poses.takeoff_phase) * stride_length
}

pub fn Approach.start_x(self) -> F64 { @beat_x(0) - lead_in }

// The mark that a tap would count toward now.
pub fn Approach.nearest_mark(self) -> Int? {
  ((@x - @beat_x(0)) / stride_length).round().to_int(0, plant_mark)
}

// Only the first tap at a mark counts, so hammering gets her nowhere.
pub fn Approach.tap(edit self) {
  mark = @nearest_mark() else return
  if @taps[mark] is none { @taps[mark] = Tap { error: @x - @beat_x(mark) } }
}

pub fn Approach.quality(self, mark: Int) -> F64 { @taps[mark]?.quality() else 0.0 }

// The speed that she has earned so far.
pub fn Approach.earned_speed(self) -> F64 {
  var speed = jogging_speed * (0.03 + 0.97 * ramp(@x - @start_x(), 0.0, 7.0)).sqrt()
  for mark in 0..stride_marks { speed += stride_boost * @quality(mark) }
  speed
}

pub fn Approach.advance(edit self, meters: F64) { @x = min(@x + meters, @takeoff_x) }

pub fn Approach.is_done(self) -> Bool { @x >= @takeoff_x }

pub fn Approach.pose(self) -> Pose {
  covered = @x - @start_x()

  // She sets off with two short strides, which lengthen to meet the marks.
  strides = if covered < lead_in {
    2.0 * (covered / lead_in).pow(0.75)
  } else {
    (covered - lead_in) / stride_length
  }

  running = poses.running(strides, ease(@takeoff_x - @x, 4.0, 0.3))
  poses.standing.blend(running, ease(covered, 0.0, 0.6))
}

// She carries the tip high, and lets it fall so that it slides into the box as she takes off.
pub fn Approach.pole_tip(self, hand: Vector) -> Vector {
  tip_height = pit.box.y + 4.7 * (1.0 - ((@x - @takeoff_x) / 18.0).exp())
  rise = tip_height - hand.y
  hand + at((@gear.length() * @gear.length() - rise * rise).sqrt(), rise)
}
