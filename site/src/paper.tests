import test_tabs { BoundingBox, BrowserTab, becomes_true, css, wait }
import ./testing/tabs { empty_the_glass, leave_card, open_on_phone, start_ball, text_of }

with test_tabs

fn is_paper_up(tab: BrowserTab) -> Bool { tab.count(css(".paper")) == 1 }

// Taps the middle of a place on the screen, whatever is there now.
fn tap_at(tab: BrowserTab, place: BoundingBox) {
  top = css(if tab.count(css("dialog")) > 0 { "dialog" } else { "main" })
  box = tab.bounding_box(top)
  tab.finger_down(top, place.x + place.width / 2.0 - box.x, place.y + place.height / 2.0 - box.y)
  tab.finger_up()
}

test "tapping on where Splash was doesn't throw away the paper" {
  set_time_limit(2m)
  tab = start_ball(open_on_phone(seed: 3), :vicarage)
  tab.set_reduced_motion(true)  // Otherwise the paper would spin in, and dodge the first taps.
  splash = tab.bounding_box("Splash")
  for _ in 0..40 {
    if is_paper_up(tab) { break }
    tap_at(tab, splash)
    wait(250ms)
  }

  expect tab.bounding_box("Play again").overlaps(splash)
  for _ in 0..12 {
    tap_at(tab, splash)
    expect is_paper_up(tab)
    wait(250ms)
  }

  wait(1s)
  tab.tap("Play again")
  expect tab.is_visible("Very good, madam") and text_of(tab, "#drops") == "10 drops"
}

// Returns in the frame that brings the paper. It doesn't spin in, so that its buttons are under the
// finger from the start.
fn catch_the_paper(tab: BrowserTab) {
  tab.set_reduced_motion(true)
  expect becomes_true(3s, () => is_paper_up(tab))
}

fn press(tab: BrowserTab, target: Str, is_finger: Bool, hold: Duration = 0ms) {
  if is_finger {
    tab.finger_down(target, 10.0, 10.0)
  } else {
    tab.point_at(target, 10.0, 10.0)
    tab.pointer_down()
  }

  wait(hold)
  if is_finger { tab.finger_up() } else { tab.pointer_up() }
}

test "no press on the paper does anything until it has had 0.4 seconds with none, and then all do" {
  set_time_limit(4m)
  is_finger = each(true, false)
  tab = start_ball(open_on_phone(seed: 3), :vicarage)
  empty_the_glass(tab)
  catch_the_paper(tab)
  before = tab.screen()
  targets = tab.texts(css(".paper button")) + [css(".masthead")]
  for (gap, hold) in [(390ms, 0ms), (100ms, 450ms), (390ms, 100ms)] {
    for target in targets {
      wait(gap)
      press(tab, target, is_finger, hold: hold)
      expect tab.screen() == before and tab.is_focused(css(".paper h2"))
    }
  }

  wait(410ms)
  press(tab, "Copy the column", is_finger)
  expect becomes_true(100ms, () => tab.is_visible("Copied"))
  press(tab, "The season", is_finger)
  expect tab.is_visible("Play The Vicarage Hop")
}

test "keys work on the paper at once, whatever is being tapped" {
  set_time_limit(2m)
  (key, next) =
    each(("enter", "Very good, madam"), ("space", "Very good, madam"), ("escape", "The season"))
  tab = start_ball(open_on_phone(seed: 3), :vicarage)
  empty_the_glass(tab)
  catch_the_paper(tab)
  tab.tap(css(".masthead"))
  tab.press_in("Play again", key)
  expect not is_paper_up(tab) and tab.is_visible(next)
}

test "the next night's paper waits for a lull too" {
  set_time_limit(2m)
  tab = start_ball(open_on_phone(seed: 3), :vicarage)
  empty_the_glass(tab)
  catch_the_paper(tab)
  wait(410ms)
  tab.tap("Play again")
  leave_card(tab)
  wait(500ms)
  empty_the_glass(tab)
  catch_the_paper(tab)
  tab.tap("Play again")
  expect is_paper_up(tab)
}
