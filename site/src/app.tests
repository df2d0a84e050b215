import test_tabs { BrowserTab, becomes_true, css, wait }
import ./testing/tabs {
  empty_the_glass, leave_card, open_card, open_game, open_on_phone, start_ball, take_gold_gazes,
  text_of,
}

with test_tabs

test "the ballroom is painted" {
  set_time_limit(2m)
  tab = start_ball(open_game(), :vicarage)
  wait(100ms)
  box = tab.bounding_box(css("#ballroom"))
  expect tab.color_at(css("#ballroom"), box.width / 2.0, box.height / 2.0).a == 255
}

test "a splash that isn't late does what the words beside the button said that it would" {
  set_time_limit(2m)
  tab = start_ball(open_game(), :vicarage)
  for drops in reverse 5..10 {
    wait(1300ms)
    (guest, seen) = (text_of(tab, "#nearest"), text_of(tab, "#seen"))
    before = tab.texts(css(".guests li"))
    tab.press("space")
    for i, row in tab.texts(css(".guests li")) {
      if row.starts_with(guest) {
        expect row.lower_ascii() == "{guest} adores {seen}".lower_ascii()
      } else {
        expect row == before[i]
      }
    }

    expect text_of(tab, "#drops") == "{drops} drops"
  }
}

test "the key, the button and the floor each pour one drop, and a held key pours no more" {
  set_time_limit(2m)
  tab = start_ball(open_game(), :vicarage)
  tab.key_down("space")
  tab.key_repeat("space")
  tab.key_up("space")
  expect text_of(tab, "#drops") == "9 drops"
  tab.click("Splash")
  expect text_of(tab, "#drops") == "8 drops"
  tab.click(css("#ballroom"))
  expect text_of(tab, "#drops") == "7 drops"
  tab.focus("Splash")
  tab.key_down("enter")
  tab.key_repeat("enter")
  tab.key_up("enter")
  expect text_of(tab, "#drops") == "6 drops"
  tab.right_click(css("#ballroom"))
  expect text_of(tab, "#drops") == "6 drops"
}

test "nobody counts toward the ring until the last match closes it" {
  set_time_limit(2m)
  tab = start_ball(open_game(), :vicarage)
  for _ in 0..4 {
    expect text_of(tab, "#ring") == "0 of 4"
    take_gold_gazes(tab, 1)
  }

  expect text_of(tab, "#ring") == "4 of 4" and tab.count(css(".in-ring")) == 4
  expect text_of(tab, "#chain") == "4"
    and tab.is_visible("The ring is closed, and everybody dances!")
}

test "a double click on Play doesn't skip the card, and one on the card doesn't spill a drop" {
  tab = open_card(open_game(), :royal)
  tab.click("Very good, madam")
  wait(500ms)
  tab.click("Very good, madam")
  tab.click(css("#ballroom"))
  expect text_of(tab, "h1") == "The Royal Ball" and text_of(tab, "#drops") == "18 drops"
  expect tab.count(css(".guests li", showing: "is unattached")) == 12
}

test "once the night is over, nothing pauses it or holds up the paper" {
  tab = start_ball(open_game(), :vicarage)
  empty_the_glass(tab)
  tab.press("p")
  tab.hide()
  tab.show()
  expect tab.is_disabled("Pause") and tab.count(css("dialog")) == 0
  expect becomes_true(3s, () => tab.is_visible("The Morning Tattler"))
}

test "a pause stops the clock, and the key that ends it spills nothing" {
  set_time_limit(2m)
  tab = start_ball(open_game(), :vicarage)
  tab.press(each("p", "escape"))
  wait(5s)
  expect tab.is_visible("Carry on") and text_of(tab, "#time") == "1:30"
  tab.press(each("space", "p", "escape"))
  wait(2s)
  expect not tab.is_visible("Carry on")
  expect text_of(tab, "#time") == "1:28" and text_of(tab, "#drops") == "10 drops"
}

test "the game stays paused when Escape is held a little too long" {
  tab = start_ball(open_game(), :vicarage)
  tab.key_down("escape")
  wait(500ms)
  tab.key_repeat("escape")
  tab.key_up("escape")
  wait(3s)
  expect tab.is_visible("Carry on") and text_of(tab, "#time") == "1:30"
}

// Whatever screen comes up while a key is down, its repeats and its release mustn't work that one.
test "a key that's held down acts once, even if a pause or the paper comes meanwhile" {
  set_time_limit(2m)
  key = each("space", "enter", "escape", "p", "m")
  (focus, comes) = each(
    ("Splash", "nothing"),
    ("Turn sound off", "nothing"),
    ("Splash", "a pause"),
    ("Splash", "the paper"),
  )
  tab = start_ball(open_game(), :vicarage)
  tab.focus(focus)
  if comes == "the paper" { empty_the_glass(tab) }

  tab.key_down(key)
  if comes == "a pause" {
    tab.hide()
    tab.show()
  }

  wait(if comes == "the paper" { 4s } else { 500ms })
  before = outline(tab)
  for _ in 0..3 {
    tab.key_repeat(key)
    expect outline(tab) == before
  }

  tab.key_up(key)
  expect outline(tab) == before
}

fn outline(tab: BrowserTab) -> (Text, Text?) {
  (text_of(tab, "h1, #drops, dialog h2"), tab.stored(:local, "muted"))
}

test "after the Pause button has been used, Space still splashes" {
  tab = start_ball(open_game(), :vicarage)
  tab.click("Pause")
  tab.click("Carry on")
  wait(500ms)
  tab.press("space")
  expect text_of(tab, "#drops") == "9 drops" and not tab.is_visible("Carry on")
}

test "going to another tab pauses the game, and it can be started again or left" {
  tab = start_ball(open_game(), :vicarage)
  tab.press("space")
  tab.hide()
  wait(1m)
  tab.show()
  expect text_of(tab, "#time") == "1:30"
  tab.click("Start this ball again")
  leave_card(tab)
  expect text_of(tab, "#drops") == "10 drops" and tab.count(css(".smitten, .lovelorn")) == 0
  tab.click("Pause")
  tab.click("Leave the ball")
  expect tab.is_visible("Play The Vicarage Hop")
}

test "the sound can be turned off, and stays off" {
  tab = start_ball(open_game(), :vicarage)
  tab.click("Turn sound off")
  tab.press("space")
  expect text_of(tab, "#drops") == "9 drops"
  tab.reload()
  tab.click("Play The Vicarage Hop")
  leave_card(tab)
  expect tab.is_visible("Turn sound on")
  tab.press("m")
  expect tab.is_visible("Turn sound off")
  for key in ["p", "m", "p"] { tab.press(key) }
  expect tab.is_visible("Turn sound on")
}

test "on a phone, the scores and the button are both in view, and a tap pours one drop" {
  (width, height) = each((360, 640), (800, 380))
  tab = open_on_phone(width: width, height: height)
  expect not tab.overflows_horizontally(css("html"))
  start_ball(tab, :royal, by_touch: true)
  button = tab.bounding_box("Splash")
  expect tab.bounding_box(css("h1")).y >= 0.0 and button.y + button.height <= F64(height)
  expect not tab.overflows_horizontally(css("html"))
  tab.tap("Splash")
  tab.tap(css("#ballroom"))
  expect text_of(tab, "#drops") == "16 drops"
}

fn has_scrolled(tab: BrowserTab) -> Bool { tab.bounding_box(css("#top")).y < 0.0 }

test "swiping up the room to read the dance card spills nothing" {
  tab = start_ball(open_on_phone(), :vicarage, by_touch: true)
  tab.finger_down(css("#ballroom"), 190.0, 400.0)
  tab.finger_move(css("#ballroom"), 190.0, 100.0)
  tab.finger_up()
  expect has_scrolled(tab)
  expect text_of(tab, "#drops") == "10 drops"
}

test "wherever a finger slides, it pours a drop or scrolls the page, and never both" {
  set_time_limit(2m)
  part = css(each("h1", "#ballroom", "#nearest", "#splash"))
  distance = each(0.0, 6.0, 25.0, 150.0)
  tab = start_ball(open_on_phone(), :vicarage, by_touch: true)
  box = tab.bounding_box(part)
  (x, y) = (box.width / 2.0, box.height / 2.0)
  tab.finger_down(part, x, y)
  tab.finger_move(part, x, y - min(distance, box.y + y))
  tab.finger_up()
  is_press = not has_scrolled(tab) and [css("#ballroom"), css("#splash")].has(part)
  expect text_of(tab, "#drops") == if is_press { "9 drops" } else { "10 drops" }
}

// A test's finger leaves no glide behind it, so the wheel moves the page. test/gliding.mjs has a
// real one.
test "a finger that lands on a moving page pours nothing, however long it stays, but a mouse does" {
  set_time_limit(2m)
  part = css(each("#ballroom", "#splash"))
  tab = start_ball(open_on_phone(), :vicarage, by_touch: true)
  tab.scroll_by(part, 0.0, 30.0)
  tab.finger_down(part, 100.0, 30.0)
  wait(each(0ms, 1s))
  tab.finger_up()
  expect has_scrolled(tab) and text_of(tab, "#drops") == "10 drops"
  tab.scroll_by(part, 0.0, 30.0)
  tab.click(part)
  expect text_of(tab, "#drops") == "9 drops"
  wait(300ms)
  tab.tap(part)
  expect text_of(tab, "#drops") == "8 drops"
}

test "pinching the room to zoom spills nothing" {
  tab = start_ball(open_on_phone(), :vicarage, by_touch: true)
  tab.finger_down(css("#ballroom"), 190.0, 200.0)
  tab.finger_down(css("#ballroom"), 190.0, 260.0, finger: 2)
  tab.finger_move(css("#ballroom"), 190.0, 400.0, finger: 2)
  for finger in 1..=2 { tab.finger_up(finger: finger) }
  expect text_of(tab, "#drops") == "10 drops"
}

test "the button pours as a finger lands on it, and the room as a mouse goes down" {
  tab = start_ball(open_on_phone(), :vicarage, by_touch: true)
  tab.finger_down("Splash", 50.0, 20.0)
  expect text_of(tab, "#drops") == "9 drops"
  tab.finger_up()
  tab.hover(css("#ballroom"))
  tab.pointer_down()
  expect text_of(tab, "#drops") == "8 drops"
  tab.pointer_up()
  expect text_of(tab, "#drops") == "8 drops"
}

fn splash_when(tab: BrowserTab, guest: Str, seen: Str) {
  expect becomes_true(
    60s,
    () => text_of(tab, "#nearest") == guest and text_of(tab, "#seen") == seen,
  )
  tab.press("space")
}

test "a couple is a ring of two, a hanger-on doesn't count, and a new splash breaks it up" {
  set_time_limit(2m)
  tab = start_ball(open_game(seed: 1), :vicarage)
  splash_when(tab, "The Widow Thrice", "Mr. Dactyl")
  splash_when(tab, "Mr. Dactyl", "The Widow Thrice")
  expect tab.is_visible("Mr. Dactyl falls for the Widow Thrice.")
  splash_when(tab, "Lady Marzipan", "Mr. Dactyl")
  expect text_of(tab, "#ring") == "2 of 4" and text_of(tab, "#chain") == "3"
  expect tab.texts(css(".in-ring b")) == ["The Widow Thrice", "Mr. Dactyl"]
  splash_when(tab, "The Widow Thrice", "The coat rack")
  expect text_of(tab, "#ring") == "0 of 4" and text_of(tab, "#chain") == "3"
  expect tab.texts(css(".guests span"))
    == ["adores the coat rack", "adores Mr. Dactyl", "adores the Widow Thrice", "is unattached"]
}

test "clicking about at random breaks nothing" {
  set_time_limit(2m)
  start_ball(open_game(), :vicarage).run_random_steps(60)
}
