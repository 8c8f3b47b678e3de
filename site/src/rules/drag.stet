// The gesture that steers her in the air: up to swing, and then right to turn. It's measured from
// wherever the pointer was as she took off, in pixels, with y pointing down.
import ./vault { Aim, aim_for }
import ./vector { Vector, at, ramp }

// Near an edge of the stadium the strokes get shorter, but never shorter than this.
const shortest_stroke = 40.0
const margin = 12.0

// A hand wanders sideways, so this much of the stroke to the right does nothing.
const slack = 0.2

pub type Drag {
  pub readonly origin: Vector,
  pub readonly pointer: Vector,
  area: Vector,

  // The furthest that the pointer has been up its stroke, from 0 to 1.
  lift: F64,
}

// `progress` is how far through the motion she already is, so a finger that slipped can carry on.
pub fn Drag.new(pointer: Vector, area: Vector, progress: F64) -> Drag {
  var drag = Drag { origin: pointer, pointer, area, lift: min(progress, 1.0) }
  drag.origin += at(-drag.stroke() * max(0.0, progress - 1.0), drag.stroke() * drag.lift)
  drag
}

// A new gesture, from where the pointer is now.
pub fn Drag.restarted(self, progress: F64) -> Drag { Drag(@pointer, @area, progress) }

fn Drag.stroke(self) -> F64 { (0.28 * min(@area.x, @area.y)).clamp(80.0, 150.0) }

fn Drag.stroke_within(self, room: F64) -> F64 { (room - margin).clamp(shortest_stroke, @stroke()) }

// The point on the gesture's track that stands for this much progress.
pub fn Drag.track(self, progress: F64) -> Vector {
  up = @stroke_within(@origin.y) * ramp(progress, 0.0, 1.0)
  right = @stroke_within(@area.x - @origin.x) * ramp(progress, 1.0, 2.0)
  @origin + at(right, -up)
}

pub fn Drag.move_to(edit self, pointer: Vector) {
  @pointer = pointer

  // The track follows the pointer sideways until the swing is well under way.
  if @lift < 0.6 { @origin.x = pointer.x }
  if @lift == 0.0 { @origin.y = max(@origin.y, pointer.y) }
  @lift = max(@lift, ramp(pointer.y, @origin.y, @track(1.0).y))
}

pub fn Drag.aim(self) -> Aim {
  turn = ramp(@pointer.x, @track(1.0 + slack).x, @track(2.0).x)

  // A sweep to the right finishes a swing that stopped short.
  progress = if turn > 0.0 { 1.0 + turn } else { @lift }
  aim_for(progress)
}
