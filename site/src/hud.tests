import test_tabs { BrowserTab, becomes_true, css, wait }
import ./testing/tabs { open_game, open_on_phone, start_ball, take_gold_gazes, text_of }

with test_tabs

test "a splash that isn't late does what the words beside the button said that it would" {
  set_time_limit(2m)
  tab = start_ball(open_game(), :vicarage)
  for drops in reverse 5..10 {
    wait(1300ms)
    (guest, seen) = (text_of(tab, "#nearest"), text_of(tab, "#seen"))
    before = tab.texts(css(".guests li"))
    tab.press("space")
    for i, row in tab.texts(css(".guests li")) {
      if row.starts_with(guest) {
        expect row.lower_ascii() == "{guest} adores {seen}".lower_ascii()
      } else {
        expect row == before[i]
      }
    }

    expect text_of(tab, "#drops") == "{drops} drops"
  }
}

test "nobody counts toward the ring until the last match closes it" {
  set_time_limit(2m)
  tab = start_ball(open_game(), :vicarage)
  for _ in 0..4 {
    expect text_of(tab, "#ring") == "0 of 4"
    take_gold_gazes(tab, 1)
  }

  expect text_of(tab, "#ring") == "4 of 4" and tab.count(css(".in-ring")) == 4
  expect text_of(tab, "#chain") == "4"
    and tab.is_visible("The ring is closed, and everybody dances!")
}

fn splash_when(tab: BrowserTab, guest: Str, seen: Str) {
  expect becomes_true(
    60s,
    () => text_of(tab, "#nearest") == guest and text_of(tab, "#seen") == seen,
  )
  tab.press("space")
}

test "a couple is a ring of two, a hanger-on doesn't count, and a new splash breaks it up" {
  set_time_limit(2m)
  tab = start_ball(open_game(seed: 1), :vicarage)
  splash_when(tab, "The Widow Thrice", "Mr. Dactyl")
  splash_when(tab, "Mr. Dactyl", "The Widow Thrice")
  expect tab.is_visible("Mr. Dactyl falls for the Widow Thrice.")
  splash_when(tab, "Lady Marzipan", "Mr. Dactyl")
  expect text_of(tab, "#ring") == "2 of 4" and text_of(tab, "#chain") == "3"
  expect tab.texts(css(".in-ring b")) == ["The Widow Thrice", "Mr. Dactyl"]
  splash_when(tab, "The Widow Thrice", "The coat rack")
  expect text_of(tab, "#ring") == "0 of 4" and text_of(tab, "#chain") == "3"
  expect tab.texts(css(".guests span"))
    == ["adores the coat rack", "adores Mr. Dactyl", "adores the Widow Thrice", "is unattached"]
}

test "the scores warn of the last two drops and the last fifteen seconds, and then dawn comes" {
  set_time_limit(3m)
  tab = start_ball(open_game(seed: 3), :vicarage)
  for _ in 0..7 { tab.press("space") }
  expect text_of(tab, "#drops") == "3 drops" and text_of(tab, ".low dd") == ""
  tab.press("space")
  expect text_of(tab, ".low dd") == "2 drops"
  wait(74.4s)
  expect text_of(tab, "#time") == "0:16" and text_of(tab, ".low dd") == "2 drops"
  expect becomes_true(300ms, () => text_of(tab, "#time") == "0:15")
  expect text_of(tab, ".low dd") == "2 drops|0:15"
  wait(15.2s)
  expect tab.is_visible("Dawn! The carriages are at the door.")
}

// The Regimental Ball has the longest title, and with seed 207 it soon shows the longest names too.
fn wait_for_longest_names(tab: BrowserTab) {
  expect becomes_true(
    5s,
    () => tab.texts(css("#nearest, #seen")) == ["The Duchess of Crumb", "The grandfather clock"],
  )
}

test "in half of a laptop's screen, Pause is in view and the button hides no name" {
  tab = start_ball(open_game(seed: 207), :regimental)
  wait_for_longest_names(tab)
  tab.resize(640, 600)
  pause = tab.bounding_box("Pause")
  expect pause.x + pause.width <= 640.0
  expect not tab.bounding_box(css("#nearest")).overlaps(tab.bounding_box("Splash"))
}

const parts = "h1, .scores div, .tools button, .controls small, #nearest, #seen, #splash, #ballroom"

// The dance card may be out of view, but it mustn't be in the way.
fn fits(tab: BrowserTab, width: F64, height: F64) -> Bool {
  boxes = tab.bounding_boxes(css(parts))
  all = tab.bounding_boxes(css("{parts}, .dance-card"))
  boxes.size == 13
    and boxes.all(box => box.x >= 0.0 and box.x + box.width <= width)
    and boxes.all(box => box.y >= 0.0 and box.y + box.height <= height)
    and all.all(box => all.count(other => other.overlaps(box)) == 1)
    and not tab.overflows_horizontally(css("html, h1, .scores div, .controls p"))
}

test "in a window of any shape, the room, the scores and the controls are in view and apart" {
  set_time_limit(4m)
  tab = start_ball(open_game(seed: 207), :regimental)
  wait_for_longest_names(tab)
  height = each(320, 400, 480, 481, 600, 720, 900)
  var misfits = List<Int>()
  for width in 320..=1000 by 40 {
    tab.resize(width + 1, height)
    if not fits(tab, F64(width + 1), F64(height)) { misfits.push(width + 1) }
  }

  expect misfits == []
}

test "in a window of any shape, the word on a wish is in view, and hides no other" {
  set_time_limit(2m)
  tab = start_ball(open_game(seed: 1), :vicarage)
  expect becomes_true(5s, () => tab.is_visible(css("#stake")))
  for (width, height) in [(320, 568), (390, 664), (560, 320), (800, 380), (640, 600), (1000, 720)] {
    tab.resize(width, height)
    stake = tab.bounding_box(css("#stake"))
    expect stake.x >= 0.0 and stake.x + stake.width <= F64(width) and stake.y >= 0.0
    others = tab.bounding_boxes(css(".controls small, #nearest, #seen, #splash, .dance-card"))
    expect not others.any(other => other.overlaps(stake))
  }
}

test "on a phone, the scores and the button are both in view, and a tap pours one drop" {
  (width, height) = each((360, 640), (800, 380))
  tab = open_on_phone(width: width, height: height)
  expect not tab.overflows_horizontally(css("html"))
  start_ball(tab, :royal, by_touch: true)
  button = tab.bounding_box("Splash")
  expect tab.bounding_box(css("h1")).y >= 0.0 and button.y + button.height <= F64(height)
  expect not tab.overflows_horizontally(css("html"))
  tab.tap("Splash")
  tab.tap(css("#ballroom"))
  expect text_of(tab, "#drops") == "16 drops"
}
