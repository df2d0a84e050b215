// Turning the sound off and on.
import test_tabs
import ./testing/tabs { leave_card, open_game, start_ball, text_of }

with test_tabs

test "the sound can be turned off, and stays off" {
  tab = start_ball(open_game(), :vicarage)
  tab.click("Turn sound off")
  tab.press("space")
  expect text_of(tab, "#drops") == "9 drops"
  tab.reload()
  tab.click("Play The Vicarage Hop")
  leave_card(tab)
  expect tab.is_visible("Turn sound on")
  tab.press("m")
  expect tab.is_visible("Turn sound off")
  for key in ["p", "m", "p"] { tab.press(key) }
  expect tab.is_visible("Turn sound on")
}
