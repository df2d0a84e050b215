// Pausing, and carrying on.
import test_tabs { becomes_true, css, wait }
import ./testing/tabs { empty_the_glass, leave_card, open_game, start_ball, text_of }

with test_tabs

test "a pause stops the clock, and the key that ends it spills nothing" {
  set_time_limit(2m)
  tab = start_ball(open_game(), :vicarage)
  tab.press(each("p", "escape"))
  wait(5s)
  expect tab.is_visible("Carry on") and text_of(tab, "#time") == "1:30"
  tab.press(each("space", "p", "escape"))
  wait(2s)
  expect not tab.is_visible("Carry on")
  expect text_of(tab, "#time") == "1:28" and text_of(tab, "#drops") == "10 drops"
}

test "the game stays paused when Escape is held a little too long" {
  tab = start_ball(open_game(), :vicarage)
  tab.key_down("escape")
  wait(500ms)
  tab.key_repeat("escape")
  tab.key_up("escape")
  wait(3s)
  expect tab.is_visible("Carry on") and text_of(tab, "#time") == "1:30"
}

test "after the Pause button has been used, Space still splashes" {
  tab = start_ball(open_game(), :vicarage)
  tab.click("Pause")
  tab.click("Carry on")
  wait(500ms)
  tab.press("space")
  expect text_of(tab, "#drops") == "9 drops" and not tab.is_visible("Carry on")
}

test "going to another tab pauses the game, and it can be started again or left" {
  tab = start_ball(open_game(), :vicarage)
  tab.press("space")
  tab.hide()
  wait(1m)
  tab.show()
  expect text_of(tab, "#time") == "1:30"
  tab.click("Start this ball again")
  leave_card(tab)
  expect text_of(tab, "#drops") == "10 drops" and tab.count(css(".smitten, .lovelorn")) == 0
  tab.click("Pause")
  tab.click("Leave the ball")
  expect tab.is_visible("Play The Vicarage Hop")
}

test "once the night is over, nothing pauses it or holds up the paper" {
  tab = start_ball(open_game(), :vicarage)
  empty_the_glass(tab)
  tab.press("p")
  tab.hide()
  tab.show()
  expect tab.is_disabled("Pause") and tab.count(css("dialog")) == 0
  expect becomes_true(3s, () => tab.is_visible("The Morning Tattler"))
}
