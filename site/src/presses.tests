// Which keys, clicks and touches count as presses. The card's and the paper's own are tested with
// them.
import test_tabs { BrowserTab, css, wait }
import ./testing/tabs { empty_the_glass, open_card, open_game, open_on_phone, start_ball, text_of }

with test_tabs

test "the key, the button and the floor each pour one drop, and a held key pours no more" {
  set_time_limit(2m)
  tab = start_ball(open_game(), :vicarage)
  tab.key_down("space")
  tab.key_repeat("space")
  tab.key_up("space")
  expect text_of(tab, "#drops") == "9 drops"
  tab.click("Splash")
  expect text_of(tab, "#drops") == "8 drops"
  tab.click(css("#ballroom"))
  expect text_of(tab, "#drops") == "7 drops"
  tab.focus("Splash")
  tab.key_down("enter")
  tab.key_repeat("enter")
  tab.key_up("enter")
  expect text_of(tab, "#drops") == "6 drops"
  tab.right_click(css("#ballroom"))
  expect text_of(tab, "#drops") == "6 drops"
}

test "a double click on Play doesn't skip the card, and one on the card doesn't spill a drop" {
  tab = open_card(open_game(), :royal)
  tab.click("Very good, madam")
  wait(500ms)
  tab.click("Very good, madam")
  tab.click(css("#ballroom"))
  expect text_of(tab, "h1") == "The Royal Ball" and text_of(tab, "#drops") == "18 drops"
  expect tab.count(css(".guests li", showing: "is unattached")) == 12
}

// Whatever screen comes up while a key is down, its repeats and its release mustn't work that one.
test "a key that's held down acts once, even if a pause or the paper comes meanwhile" {
  set_time_limit(2m)
  key = each("space", "enter", "escape", "p", "m")
  (focus, comes) = each(
    ("Splash", "nothing"),
    ("Turn sound off", "nothing"),
    ("Splash", "a pause"),
    ("Splash", "the paper"),
  )
  tab = start_ball(open_game(), :vicarage)
  tab.focus(focus)
  if comes == "the paper" { empty_the_glass(tab) }

  tab.key_down(key)
  if comes == "a pause" {
    tab.hide()
    tab.show()
  }

  wait(if comes == "the paper" { 4s } else { 500ms })
  before = outline(tab)
  for _ in 0..3 {
    tab.key_repeat(key)
    expect outline(tab) == before
  }

  tab.key_up(key)
  expect outline(tab) == before
}

fn outline(tab: BrowserTab) -> (Text, Text?) {
  (text_of(tab, "h1, #drops, dialog h2"), tab.stored(:local, "muted"))
}

test "the button pours as a finger lands on it, and the room as a mouse goes down" {
  tab = start_ball(open_on_phone(), :vicarage, by_touch: true)
  tab.finger_down("Splash", 50.0, 20.0)
  expect text_of(tab, "#drops") == "9 drops"
  tab.finger_up()
  tab.hover(css("#ballroom"))
  tab.pointer_down()
  expect text_of(tab, "#drops") == "8 drops"
  tab.pointer_up()
  expect text_of(tab, "#drops") == "8 drops"
}

fn has_scrolled(tab: BrowserTab) -> Bool { tab.bounding_box(css("#top")).y < 0.0 }

test "swiping up the room to read the dance card spills nothing" {
  tab = start_ball(open_on_phone(), :vicarage, by_touch: true)
  tab.finger_down(css("#ballroom"), 190.0, 400.0)
  tab.finger_move(css("#ballroom"), 190.0, 100.0)
  tab.finger_up()
  expect has_scrolled(tab)
  expect text_of(tab, "#drops") == "10 drops"
}

test "wherever a finger slides, it pours a drop or scrolls the page, and never both" {
  set_time_limit(2m)
  part = css(each("h1", "#ballroom", "#nearest", "#splash"))
  distance = each(0.0, 6.0, 25.0, 150.0)
  tab = start_ball(open_on_phone(), :vicarage, by_touch: true)
  box = tab.bounding_box(part)
  (x, y) = (box.width / 2.0, box.height / 2.0)
  tab.finger_down(part, x, y)
  tab.finger_move(part, x, y - min(distance, box.y + y))
  tab.finger_up()
  is_press = not has_scrolled(tab) and [css("#ballroom"), css("#splash")].has(part)
  expect text_of(tab, "#drops") == if is_press { "9 drops" } else { "10 drops" }
}

// A test's finger leaves no glide behind it, so the wheel moves the page. test/gliding.mjs has a
// real one.
test "a finger that lands on a moving page pours nothing, however long it stays, but a mouse does" {
  set_time_limit(2m)
  part = css(each("#ballroom", "#splash"))
  tab = start_ball(open_on_phone(), :vicarage, by_touch: true)
  tab.scroll_by(part, 0.0, 30.0)
  tab.finger_down(part, 100.0, 30.0)
  wait(each(0ms, 1s))
  tab.finger_up()
  expect has_scrolled(tab) and text_of(tab, "#drops") == "10 drops"
  tab.scroll_by(part, 0.0, 30.0)
  tab.click(part)
  expect text_of(tab, "#drops") == "9 drops"
  wait(300ms)
  tab.tap(part)
  expect text_of(tab, "#drops") == "8 drops"
}

test "pinching the room to zoom spills nothing" {
  tab = start_ball(open_on_phone(), :vicarage, by_touch: true)
  tab.finger_down(css("#ballroom"), 190.0, 200.0)
  tab.finger_down(css("#ballroom"), 190.0, 260.0, finger: 2)
  tab.finger_move(css("#ballroom"), 190.0, 400.0, finger: 2)
  for finger in 1..=2 { tab.finger_up(finger: finger) }
  expect text_of(tab, "#drops") == "10 drops"
}

test "a tap on the room with two fingers pours two drops" {
  tab = start_ball(open_on_phone(), :vicarage, by_touch: true)
  tab.finger_down(css("#ballroom"), 190.0, 200.0)
  tab.finger_down(css("#ballroom"), 190.0, 260.0, finger: 2)
  for finger in 1..=2 { tab.finger_up(finger: finger) }
  expect text_of(tab, "#drops") == "8 drops"
}
