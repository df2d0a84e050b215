import test_tabs { css, wait }
import ./testing/tabs { leave_card, open_card, open_game, open_on_phone, text_of }

with test_tabs

const royal_wishes: List<Text> = [
  "Admiral Fathom must adore the Widow Thrice",
  "Lord Tuppence must adore the Duchess of Crumb",
  "Miss Pennywhistle must adore Madame Vibrato",
  "Keep Professor Ibid and Colonel Bluster apart",
  "Keep the Bishop of Snood and Lady Marzipan apart",
]

test "a seed gives the same guests as ever, and the same wishes on every visit" {
  tab = open_card(open_game(seed: 3), :royal)
  for _ in 0..2 {
    guests = tab.texts(css(".guests b"))
    expect guests[0] == "The Widow Thrice" and guests[11] == "Lady Marzipan"
    expect tab.texts(css(".greeting .wishes p")) == royal_wishes
    expect tab.count(css(".greeting .portrait")) == 10
    tab.reload()
    open_card(tab, :royal)
  }
}

test "without a seed, starting again brings a new card" {
  tab = open_card(open_game(), :royal)
  first = text_of(tab, ".greeting .wishes p")
  leave_card(tab)
  tab.press("p")
  expect text_of(tab, ".interval .wishes p") == first
  tab.click("Start this ball again")
  expect tab.count(css(".greeting .wishes p")) == 5 and text_of(tab, ".greeting .wishes p") != first
}

test "the night waits on the card, and the key that leaves it pours nothing, even if it's held" {
  set_time_limit(2m)
  key = each("space", "enter", "escape")
  tab = open_card(open_game(seed: 3), :royal)
  wait(10s)
  expect text_of(tab, "#time") == "2:30"
  tab.key_down(key)
  for _ in 0..4 {
    wait(525ms)
    tab.key_repeat(key)
  }

  tab.key_up(key)
  expect tab.count(css("dialog")) == 0 and tab.is_focused("Splash")
  expect text_of(tab, "#time") == "2:28" and text_of(tab, "#drops") == "18 drops"
}

test "a long press on the card, the room or Splash goes on, and pours nothing" {
  set_time_limit(2m)
  part = css(each(".greeting h2", "#ballroom", "#splash"))
  is_finger = each(true, false)
  tab = open_on_phone(height: 800)
  tab.tap("Play The Vicarage Hop")
  wait(500ms)

  // What's behind a dialog can't be a target, so the place is measured from the card.
  card = css(".greeting")
  (from, to) = (tab.bounding_box(card), tab.bounding_box(part))
  (x, y) = (to.x - from.x + 20.0, to.y - from.y + 20.0)
  if is_finger {
    tab.finger_down(card, x, y)
    wait(450ms)
    tab.finger_up()
  } else {
    tab.point_at(card, x, y)
    tab.pointer_down()
    wait(450ms)
    tab.pointer_up()
  }

  wait(500ms)
  expect tab.count(css("dialog")) == 0 and text_of(tab, "#drops") == "10 drops"
}

test "every list has the wishes with their badges, and all but her card say how they stand" {
  tab = open_card(open_game(seed: 3), :royal)
  list = each(".greeting", ".dance-card", ".interval")
  if list != ".greeting" { leave_card(tab) }
  if list == ".interval" { tab.press("p") }
  expect tab.texts(css("{list} .wishes p")) == royal_wishes
  expect text_of(tab, "{list} .wish-badge.admirer") == "1|2|3"
  expect text_of(tab, "{list} .wearer:last-child .beloved") == "1|2|3"
  expect text_of(tab, "{list} .wish-badge.enemy") == "4|4|5|5"
  expect text_of(tab, "{list} .wishes small")
    == if list == ".greeting" { "" } else { "Not granted|Not granted|Not granted|Granted|Granted" }
}

test "on a small phone, all five wishes are in view at once, and the card can be left" {
  set_time_limit(2m)
  (width, height) = each((360, 640), (640, 360))
  tab = open_on_phone(width: width, height: height, seed: each(3, 207))
  tab.tap(css(".ball", showing: "The Royal Ball"))
  wait(500ms)
  button = tab.bounding_box("Very good, madam")
  rows = tab.bounding_boxes(css(".greeting li"))
  expect rows.size == 5 and button.y + button.height <= F64(height)
  expect rows.all(row => row.y >= 0.0 and row.y + row.height <= button.y)
  expect rows.all(row => row.x >= 0.0 and row.x + row.width <= F64(width))
  expect not tab.overflows_horizontally(css(".greeting, .greeting li, .greeting p"))
  tab.tap("Very good, madam")
  expect tab.count(css("dialog")) == 0 and text_of(tab, "#drops") == "18 drops"
}

test "presses that come too soon leave the card up, and it can still be left" {
  tab = open_card(open_game(seed: 3), :royal)
  key = each("space", "enter", "escape")
  for _ in 0..3 { tab.press(key) }
  leave_card(tab)
  wait(1500ms)
  expect text_of(tab, "#time") == "2:29" and text_of(tab, "#drops") == "18 drops"
}

test "on the card, M turns the sound off or on just once, and P does nothing" {
  tab = open_card(open_game(), :vicarage)
  wait(500ms)
  sound_button = css(".tools button:first-child")
  tab.press("m")
  expect tab.attribute(sound_button, "aria-label") == "Turn sound on"
  tab.key_down("m")
  for _ in 0..3 {
    tab.key_repeat("m")
    expect tab.attribute(sound_button, "aria-label") == "Turn sound off"
  }

  tab.key_up("m")
  before = tab.screen()
  tab.press("p")
  wait(1.5s)
  expect tab.screen() == before and tab.is_visible("Very good, madam")
}
