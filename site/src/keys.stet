// The keyboard. Space taps, and she swings or turns for as long as an arrow key is held.
// Escape stops a practice vault.
import browser
import ./game
import ./rules/vault { inverted_aim, turned_aim }

var is_up_held = false
var is_right_held = false

// What the latest click gave the focus to, until Tab moves on.
var clicked: Element? = none

live aim = if @is_right_held { turned_aim } else if @is_up_held { inverted_aim } else { 0 }

pub fn press(event: KeyEvent) {
  // Space may still be down from the plant, and mustn't press the button that appears afterward.
  if event.key == " " and event.repeat { return event.prevent_default() }
  if event.ctrl or event.meta or event.alt { return }
  match event.key {
    " " if game.mode == :ready and is_on_tabbed_button() => return
    " " if game.mode != :replay => game.tap(event.time_stamp)
    "Tab" => {
      @clicked = none
      return
    }
    "Escape" if game.can_stop => game.stop()
    "ArrowUp" | "ArrowRight" => {
      hold(event, true)

      // Between vaults, the arrows also move the sliders.
      if game.mode != :vaulting { return }
    }
    else => return
  }

  event.prevent_default()
}

// A key that presses a button sends a click too, but with no count.
task notice_clicks {
  document.on_click(event => if event.detail > 0 { @clicked = document.active_element })
}

// :focus-visible can't tell, since any key turns that on.
fn is_on_tabbed_button() -> Bool {
  focused = document.active_element else return false
  focused.matches("button, summary") and not focused.is_same_node(@clicked)
}

pub fn release(event: KeyEvent) {
  if event.key is "ArrowUp" | "ArrowRight" { hold(event, false) }
}

fn hold(event: KeyEvent, is_held: Bool) {
  if event.key == "ArrowUp" { @is_up_held = is_held } else { @is_right_held = is_held }
  game.aim_by_keys(@aim, event.time_stamp)
}

// A key that's let go in another window is never reported.
task release_on_blur {
  loop {
    await Window.wait_for(["blur"])
    (@is_up_held, @is_right_held) = (false, false)
    game.aim_by_keys(0, 0.0)
  }
}
