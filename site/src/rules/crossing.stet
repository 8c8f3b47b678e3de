// Watches her pass between the uprights, to find the highest bar that she would have cleared.
import ./body { Joints }
import ./pit { bar_x }

// Half the thickness of a limb, in meters.
const limb_radius = 0.07

pub type Crossing {
  // The lowest and the highest that any of her has been in the plane of the bar.
  span: (F64, F64)? = none,

  // A bone that's through isn't watched, since a foot may swing back under the bar without fault.
  bones_through: Set<Int> = Set(),
  is_past: Bool = false,
}

pub fn Crossing.new() -> Crossing { Crossing {} }

pub fn Crossing.watch(edit self, joints: Joints) {
  bones = joints.bones()
  for i, (from, to) in bones {
    if from.x >= bar_x and to.x >= bar_x { @bones_through.add(i) }
    if @bones_through.has(i) or (from.x < bar_x and to.x < bar_x) { continue }
    y = from.blend(to, (bar_x - from.x) / (to.x - from.x)).y
    (low, high) = @span else (y, y)
    @span = (min(low, y - limb_radius), max(high, y + limb_radius))
  }

  @is_past = @bones_through.size == bones.size
}

// In whole centimeters. It's 0 until all of her is through.
pub fn Crossing.clearance(self) -> Int {
  (low, _) = @span else return 0
  if @is_past { centimeters(low) } else { 0 }
}

// Whether she has been both below and above a bar at this height, and so has gone through it.
pub fn Crossing.has_struck(self, bar: Int) -> Bool {
  (low, high) = @span else return false
  centimeters(low) < bar <= centimeters(high)
}

// Heights are rounded down, as an official would.
pub fn centimeters(meters: F64) -> Int { (meters * 100.0).floor().to_int_clamped(0) }
