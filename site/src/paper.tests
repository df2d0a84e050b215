import test_tabs { BoundingBox, BrowserTab, css, wait }
import ./app { leave_card, open_on_phone, text_of }

with test_tabs

// The paper doesn't spin in here, so that its buttons are under the finger from the start.
fn start_on_phone() -> BrowserTab {
  tab = open_on_phone(390, 664, address: "/?seed=3")
  tab.set_reduced_motion(true)
  tab.click("Play The Vicarage Hop")
  leave_card(tab)
  wait(500ms)
  tab
}

fn is_paper_up(tab: BrowserTab) -> Bool { tab.count(css(".paper")) == 1 }

// Taps the middle of a place on the screen, whatever is there now.
fn tap_at(tab: BrowserTab, place: BoundingBox) {
  top = css(if tab.count(css("dialog")) > 0 { "dialog" } else { "main" })
  box = tab.bounding_box(top)
  tab.finger_down(top, place.x + place.width / 2.0 - box.x, place.y + place.height / 2.0 - box.y)
  tab.finger_up()
}

test "tapping on where Splash was doesn't throw away the paper" {
  set_time_limit(2m)
  tab = start_on_phone()
  splash = tab.bounding_box("Splash")
  for _ in 0..40 {
    if is_paper_up(tab) { break }
    tap_at(tab, splash)
    wait(250ms)
  }

  expect tab.bounding_box("Play again").overlaps(splash)
  for _ in 0..12 {
    tap_at(tab, splash)
    expect is_paper_up(tab)
    wait(250ms)
  }

  wait(1s)
  tab.tap("Play again")
  expect tab.is_visible("Very good, madam") and text_of(tab, "#drops") == "10 drops"
}
