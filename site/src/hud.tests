import test_tabs { BrowserTab, becomes_true, css }
import ./testing/tabs { open_game, start_ball }

with test_tabs

// The Regimental Ball has the longest title, and with seed 207 it soon shows the longest names too.
fn wait_for_longest_names(tab: BrowserTab) {
  expect becomes_true(
    5s,
    () => tab.texts(css("#nearest, #seen")) == ["The Duchess of Crumb", "The grandfather clock"],
  )
}

test "in half of a laptop's screen, Pause is in view and the button hides no name" {
  tab = start_ball(open_game(seed: 207), :regimental)
  wait_for_longest_names(tab)
  tab.resize(640, 600)
  pause = tab.bounding_box("Pause")
  expect pause.x + pause.width <= 640.0
  expect not tab.bounding_box(css("#nearest")).overlaps(tab.bounding_box("Splash"))
}

const parts = "h1, .scores div, .tools button, .controls small, #nearest, #seen, #splash, #ballroom"

// The dance card may be out of view, but it mustn't be in the way.
fn fits(tab: BrowserTab, width: F64, height: F64) -> Bool {
  boxes = tab.bounding_boxes(css(parts))
  all = tab.bounding_boxes(css("{parts}, .dance-card"))
  boxes.size == 13
    and boxes.all(box => box.x >= 0.0 and box.x + box.width <= width)
    and boxes.all(box => box.y >= 0.0 and box.y + box.height <= height)
    and all.all(box => all.count(other => other.overlaps(box)) == 1)
    and not tab.overflows_horizontally(css("html, h1, .scores div, .controls p"))
}

test "in a window of any shape, the room, the scores and the controls are in view and apart" {
  set_time_limit(4m)
  tab = start_ball(open_game(seed: 207), :regimental)
  wait_for_longest_names(tab)
  height = each(320, 400, 480, 481, 600, 720, 900)
  var misfits = List<Int>()
  for width in 320..=1000 by 40 {
    tab.resize(width + 1, height)
    if not fits(tab, F64(width + 1), F64(height)) { misfits.push(width + 1) }
  }

  expect misfits == []
}

test "in a window of any shape, the word on a wish is in view, and hides no other" {
  set_time_limit(2m)
  tab = start_ball(open_game(seed: 1), :vicarage)
  expect becomes_true(5s, () => tab.is_visible(css("#stake")))
  for (width, height) in [(320, 568), (390, 664), (560, 320), (800, 380), (640, 600), (1000, 720)] {
    tab.resize(width, height)
    stake = tab.bounding_box(css("#stake"))
    expect stake.x >= 0.0 and stake.x + stake.width <= F64(width) and stake.y >= 0.0
    others = tab.bounding_boxes(css(".controls small, #nearest, #seen, #splash, .dance-card"))
    expect not others.any(other => other.overlaps(stake))
  }
}
