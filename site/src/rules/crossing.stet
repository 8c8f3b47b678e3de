// Watches her pass between the uprights, to find the highest bar that she would have cleared.
import ./body { Joints, bone_count }
import ./pit { bar_x }
import ./vector { Vector }

// Half the thickness of a limb, in meters.
const limb_radius = 0.07

// Bars are named by their heights, in centimeters.
pub type Crossing {
  // The bars that a bone has hit in their plane, whichever way it was going.
  bars_hit: Set<Int> = Set(),

  // For each bone that has been right through, the highest bar that it went over on its way. So it
  // may reach under the bar first, or swing back under it afterward.
  gone_over: Map<Int, Int> = Map(),
  last_bones: List<(Vector, Vector)> = [],
}

pub fn Crossing.new() -> Crossing { Crossing {} }

pub fn Crossing.watch(edit self, joints: Joints) {
  // A bar at any height is hit when a bone meets it, and in no other way.
  claim every bar: Int {
    @has_hit(bar)
      == (old @has_hit(bar)
        or any i, bone in joints.bones() { hits(old @last_bones.get(i) else bone, bone, bar) })
  }

  // A bone that comes through above a bar has gone over it, whatever it does before or after.
  claim every i, bone in joints.bones() {
    every bar: Int {
      @has_gone_over(i, bar)
        == (old @has_gone_over(i, bar) or goes_over(old @last_bones.get(i) else bone, bone, bar))
    }
  }

  bones = joints.bones()
  for i, bone in bones {
    invariant every bar: Int {
      @has_hit(bar)
        == (old @has_hit(bar)
          or any j in 0..i { hits(@last_bones.get(j) else bones[j], bones[j], bar) })
    }

    invariant every j, other in bones {
      every bar: Int {
        @has_gone_over(j, bar)
          == (old @has_gone_over(j, bar)
            or (j < i and goes_over(@last_bones.get(j) else other, other, bar)))
      }
    }

    (low, high) = swept(@last_bones.get(i) else bone, bone) else continue
    under = centimeters(low)
    add_all(edit @bars_hit, under + 1, centimeters(high))
    if is_through(bone) { @gone_over[i] = max(under, @gone_over.get(i) else under) }
  }

  @last_bones = bones
}

fn add_all(edit bars: Set<Int>, lowest: Int, highest: Int) {
  claim every bar: Int {
    bars.has(bar) == ((old bars).has(bar) or lowest <= bar <= highest)
  }

  for bar in lowest..=highest { bars.add(bar) }
}

fn is_through(bone: (Vector, Vector)) -> Bool { bone.0.x >= bar_x and bone.1.x >= bar_x }

spec fn goes_over(was: (Vector, Vector), now: (Vector, Vector), bar: Int) -> Bool {
  is_through(now) and swept(was, now) is some((low, _)) and bar <= centimeters(low)
}

spec fn hits(was: (Vector, Vector), now: (Vector, Vector), bar: Int) -> Bool {
  swept(was, now) is some((low, high)) and centimeters(low) < bar <= centimeters(high)
}

// The heights that a bone covered in the plane of the bar, as it moved between two looks. A steep
// one can go right through in that time, so the path of each end is measured too.
fn swept(was: (Vector, Vector), now: (Vector, Vector)) -> (F64, F64)? {
  var heights: (F64, F64)? = none
  for (from, to) in [was, now, (was.0, now.0), (was.1, now.1)] {
    if (from.x < bar_x) == (to.x < bar_x) { continue }
    y = from.blend(to, (bar_x - from.x) / (to.x - from.x)).y
    heights = widened(heights, (y - limb_radius, y + limb_radius))
  }

  heights
}

fn widened(span: (F64, F64)?, more: (F64, F64)) -> (F64, F64) {
  (low, high) = span else more
  (min(low, more.0), max(high, more.1))
}

// The highest bar that she would have passed over and left standing. It's 0 until all of her is
// through, and if she hit the real `bar`, it's below that one.
pub fn Crossing.clearance(self, bar: Int) -> Int {
  claim @is_good_for(result, bar)

  var height = @gone_over.get(0) else return 0
  for bone in 1..bone_count { height = min(height, @gone_over.get(bone) else return 0) }
  if @has_hit(bar) { height = min(height, bar) }
  while height != 0 and @has_hit(height) { height -= 1 }
  height
}

pub spec fn Crossing.is_good_for(self, reached: Int, bar: Int) -> Bool {
  // Neither the real bar nor the one that she's said to be good for counts if she hit it.
  is_earned =
    @has_passed_over(reached) and not @has_hit(reached) and (reached < bar or not @has_hit(bar))

  // She's good for any bar that all of her went over and none of her hit. None of those is
  // above the one that her first bone went over.
  is_highest = every height in reached + 1..=(@gone_over.get(0) else 0) {
    if @has_passed_over(height) and not @has_hit(height) { @has_hit(bar) and bar < height }
  }

  (reached == 0 or is_earned) and is_highest
}

pub fn Crossing.has_hit(self, bar: Int) -> Bool { @bars_hit.has(bar) }

pub spec fn Crossing.has_passed_over(self, bar: Int) -> Bool {
  every bone in 0..bone_count { @has_gone_over(bone, bar) }
}

spec fn Crossing.has_gone_over(self, bone: Int, bar: Int) -> Bool {
  @gone_over.get(bone) is some(highest) and bar <= highest
}

// Heights are rounded down, as an official would.
pub fn centimeters(meters: F64) -> Int { (meters * 100.0).floor().to_int_clamped(0) }
