// The mouse, the pen and the finger. A press taps, and once she's in the air a move steers.
import ./game
import ./rules/drag { Drag }
import ./rules/vector { at }

// On the runway this starts again at every move, so that it's under the pointer at takeoff.
pub var gesture: Drag? = none

// The latest finger to land is the one that steers.
var steering_id = 0

live is_airborne = game.mode == :vaulting and game.shown.flight is not none

// What's left of the last vault's gesture mustn't steer the next one.
task forget_gesture {
  restart on game.mode

  @gesture = none
}

pub fn press(event: PointerEvent) {
  if event.button != 0 { return }
  game.tap(event.time_stamp)
  if event.touch or not @is_airborne { begin(event) }
}

pub fn move(event: PointerEvent) {
  if event.touch and event.id != @steering_id { return }
  if not @is_airborne { return begin(event) }
  var moved = @gesture else return begin(event)
  moved.move_to(at(event.x, event.y))
  @gesture = moved
  game.aim_by_pointer(moved.aim(), event.time_stamp)
}

// A mouse goes on steering with its button up, so clicking the plant works as well as holding it.
pub fn release(event: PointerEvent) {
  if event.touch and event.id == @steering_id { @gesture = none }
}

fn begin(event: PointerEvent) {
  @steering_id = event.id
  progress = if @is_airborne { game.shown.progress() } else { 0.0 }
  @gesture = Drag(at(event.x, event.y), at(event.width, event.height), progress)
}
