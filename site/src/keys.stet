// The keyboard. Space taps, and she swings or turns for as long as an arrow key is held.
// Escape stops a practice vault.
import ./game

var is_up_held = false
var is_right_held = false

live aim = if @is_right_held { 200 } else if @is_up_held { 100 } else { 0 }

pub fn press(event: KeyEvent) {
  // Space may still be down from the plant, and mustn't press the button that appears afterward.
  if event.key == " " and event.repeat { return event.prevent_default() }
  if event.ctrl or event.meta or event.alt { return }
  match event.key {
    " " if game.mode != :replay => game.tap(event.time_stamp)
    "Escape" if game.can_stop => game.stop()
    "ArrowUp" | "ArrowRight" => {
      hold(event, true)

      // Between vaults, the arrows also move the sliders.
      if game.mode != :vaulting { return }
    }
    else => return
  }

  event.prevent_default()
}

pub fn release(event: KeyEvent) {
  if event.key is "ArrowUp" | "ArrowRight" { hold(event, false) }
}

fn hold(event: KeyEvent, is_held: Bool) {
  if event.key == "ArrowUp" { @is_up_held = is_held } else { @is_right_held = is_held }
  game.aim_by_keys(@aim, event.time_stamp)
}

// A key that's let go in another window is never reported.
task release_on_blur {
  loop {
    await Window.wait_for(["blur"])
    (@is_up_held, @is_right_held) = (false, false)
    game.aim_by_keys(0, 0.0)
  }
}
