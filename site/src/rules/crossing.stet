// Watches her pass between the uprights, to find the highest bar that she would have cleared.
import ./body { Joints }
import ./pit { bar_x }
import ./vector { Vector }

// Half the thickness of a limb, in meters.
const limb_radius = 0.07

pub type Crossing {
  // The lowest and the highest that any of her has been in the plane of the bar.
  span: (F64, F64)? = none,

  // A bone that's through isn't watched, since a foot may swing back under the bar without fault.
  bones_through: Set<Int> = Set(),
  is_past: Bool = false,
  last_bones: List<(Vector, Vector)> = [],
}

pub fn Crossing.new() -> Crossing { Crossing {} }

pub fn Crossing.watch(edit self, joints: Joints) {
  bones = joints.bones()
  for i, (from, to) in bones {
    if @bones_through.has(i) { continue }
    @measure(from, to)

    // A steep bone's end goes through between two looks, so the path of each end is measured too.
    if @last_bones.get(i) is some((last_from, last_to)) {
      @measure(last_from, from)
      @measure(last_to, to)
    }

    if from.x >= bar_x and to.x >= bar_x { @bones_through.add(i) }
  }

  @is_past = @bones_through.size == bones.size
  @last_bones = bones
}

// Notes the height at which a line meets the plane of the bar, if it does.
fn Crossing.measure(edit self, from: Vector, to: Vector) {
  if (from.x < bar_x) == (to.x < bar_x) { return }
  y = from.blend(to, (bar_x - from.x) / (to.x - from.x)).y
  (low, high) = @span else (y, y)
  @span = (min(low, y - limb_radius), max(high, y + limb_radius))
}

// In whole centimeters. It's 0 until all of her is through.
pub fn Crossing.clearance(self) -> Int {
  (low, _) = @span else return 0
  if @is_past { centimeters(low) } else { 0 }
}

// Whether she has been both below and above a bar at this height, and so has gone through it.
pub fn Crossing.has_struck(self, bar: Int) -> Bool {
  (low, high) = @span else return false
  centimeters(low) < bar <= centimeters(high)
}

// Heights are rounded down, as an official would.
pub fn centimeters(meters: F64) -> Int { (meters * 100.0).floor().to_int_clamped(0) }
