// Watches her pass between the uprights, to find the highest bar that she would have cleared.
import ./body { Joints }
import ./pit { bar_x }
import ./vector { Vector }

// Half the thickness of a limb, in meters.
const limb_radius = 0.07

pub type Crossing {
  // The lowest and the highest that any bone has been, on its way through the plane of the bar.
  span: (F64, F64)? = none,
  bones_through: Set<Int> = Set(),
  is_past: Bool = false,

  // A bone that's through may swing back under the bar without fault, but not into it. These are
  // the heights, in centimeters, at which one has come back.
  kicked: Set<Int> = Set(),
  last_bones: List<(Vector, Vector)> = [],
}

pub fn Crossing.new() -> Crossing { Crossing {} }

pub fn Crossing.watch(edit self, joints: Joints) {
  // A bar at any height is struck when a bone touches it, and in no other way.
  claim every bar: Int {
    @has_struck(bar)
      == (old @has_struck(bar)
        or any i, bone in joints.bones() { touches(old @last_bones.get(i) else bone, bone, bar) })
  }

  bones = joints.bones()
  for i, bone in bones {
    if swept(@last_bones.get(i) else bone, bone) is some(heights) {
      if @bones_through.has(i) {
        for bar in centimeters(heights.0) + 1..=centimeters(heights.1) { @kicked.add(bar) }
      } else {
        @span = widened(@span, heights)
      }
    }

    if bone.0.x >= bar_x and bone.1.x >= bar_x { @bones_through.add(i) }
  }

  @is_past = @bones_through.size == bones.size
  @last_bones = bones
}

spec fn touches(was: (Vector, Vector), now: (Vector, Vector), bar: Int) -> Bool {
  swept(was, now) is some((low, high)) and centimeters(low) < bar <= centimeters(high)
}

// The heights that a bone covered in the plane of the bar, as it moved between two looks. A steep
// one can go right through in that time, so the path of each end is measured too.
fn swept(was: (Vector, Vector), now: (Vector, Vector)) -> (F64, F64)? {
  var heights: (F64, F64)? = none
  for (from, to) in [was, now, (was.0, now.0), (was.1, now.1)] {
    if (from.x < bar_x) == (to.x < bar_x) { continue }
    y = from.blend(to, (bar_x - from.x) / (to.x - from.x)).y
    heights = widened(heights, (y - limb_radius, y + limb_radius))
  }

  heights
}

fn widened(span: (F64, F64)?, more: (F64, F64)) -> (F64, F64) {
  (low, high) = span else more
  (min(low, more.0), max(high, more.1))
}

// The highest bar that she would have left standing, in whole centimeters. It's 0 until all of her
// is through, and if she knocked off the real `bar`, it's below that one.
pub fn Crossing.clearance(self, bar: Int) -> Int {
  // Neither the real bar nor the one that she's said to be good for counts if she struck it.
  claim result == 0 or not @has_struck(result)
  claim result == 0 or result < bar or not @has_struck(bar)

  // A bar that all of her went over, and none of her came back into, is cleared.
  claim if @is_past and @span is some((lowest, _)) {
    bar > centimeters(lowest) or @kicked.has(bar) or result >= bar
  }

  (low, _) = @span else return 0
  if not @is_past { return 0 }
  var height = centimeters(low)
  if @kicked.has(bar) { height = min(height, bar) }
  while height != 0 and @kicked.has(height) {
    invariant height <= centimeters(low) and (height <= bar or not @kicked.has(bar))
    invariant bar > centimeters(low) or @kicked.has(bar) or height >= bar

    height -= 1
  }

  height
}

// Whether she has swung back into a bar at this height, or has been both below and above it, and
// so has gone through it.
pub fn Crossing.has_struck(self, bar: Int) -> Bool {
  (low, high) = @span else return false
  @kicked.has(bar) or centimeters(low) < bar <= centimeters(high)
}

// Heights are rounded down, as an official would.
pub fn centimeters(meters: F64) -> Int { (meters * 100.0).floor().to_int_clamped(0) }
