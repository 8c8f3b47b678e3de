// The mouse, the pen and the finger. A press taps, and once she's in the air a move steers.
import page
import ./game
import ./rules/drag { Drag }
import ./rules/vector { Vector, at }

// A finger that strays more than this many pixels is swiping.
const tap_slack = 10.0

// Until it steers, this starts again at every move, so that it's under the pointer at that moment.
pub var gesture: Drag? = none

// The latest finger to come down is the one that steers.
var steering_id = 0

// While she waits, a finger or a pen may have come to scroll the page. This is where it came down,
// for as long as it could still be a tap.
var tap_start: Vector? = none

live is_steering = game.mode == :vaulting and game.shown.flight is not none and not game.is_watching

// What's left of the last vault's gesture mustn't steer the next one. In a retry the pointer may
// lie still until she takes over, so its place is kept, and the drag is measured from there.
task restart_gesture {
  restart on game.mode, game.is_watching

  @gesture = if game.retry is none { none } else { @gesture?.restarted(game.shown.progress()) }
}

pub fn press(event: PointerEvent) {
  if event.button != 0 { return }
  may_scroll = game.mode == :ready and (event.touch or event.pen)
  @tap_start = if may_scroll { locate(event).0 } else { none }
  if not may_scroll { game.tap(event.time_stamp) }
  if event.touch or not @is_steering { begin(event) }
}

// The whole page hears this, so that a drag can run past the edge of the stadium.
pub fn move(event: PointerEvent) {
  if event.touch and event.id != @steering_id { return }
  if @tap_start is some(start) and (locate(event).0 - start).length() > tap_slack {
    @tap_start = none
  }

  if not @is_steering { return begin(event) }
  var moved = @gesture else return begin(event)
  moved.move_to(locate(event).0)
  @gesture = moved
  game.aim_by_pointer(moved.aim(), event.time_stamp)
}

// A tap sets her off as it lifts.
pub fn release(event: PointerEvent) {
  is_tap = @tap_start is not none and event.id == @steering_id
  forget_touch(event)
  if is_tap and game.mode == :ready { game.tap(event.time_stamp) }
}

// A finger that lifts or is interrupted steers no more. A mouse goes on steering with its button
// up, so clicking the plant works as well as holding it.
pub fn forget_touch(event: PointerEvent) {
  @tap_start = none
  if event.touch and event.id == @steering_id { @gesture = none }
}

fn begin(event: PointerEvent) {
  @steering_id = event.id
  (point, area) = locate(event)
  progress = if @is_steering { game.shown.progress() } else { 0.0 }
  is_in_stadium = 0.0 <= point.x <= area.x and 0.0 <= point.y <= area.y
  @gesture = if is_in_stadium { Drag(point, area, progress) } else { none }
}

// The pointer's place, measured from the stadium's top left corner, and the stadium's size.
fn locate(event: PointerEvent) -> (Vector, Vector) {
  box = page.rect("#scene") else panic("the stadium is always on the page")
  (at(event.client_x - box.x, event.client_y - box.y), at(box.width, box.height))
}
