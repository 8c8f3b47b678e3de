import test_tabs
import ./helpers { open_game }

test "sound stays off once it's turned off" with test_tabs {
  tab = open_game()
  tab.click("Turn sound off")
  tab.reload()
  tab.click("Turn sound on")
  expect tab.is_visible("Turn sound off")
}
