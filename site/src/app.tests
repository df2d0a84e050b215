import test_tabs { BrowserTab, becomes_true, css, open_tab, wait }

with test_tabs

fn text_of(tab: BrowserTab, selector: Str) -> Text { tab.texts(css(selector)).join("|") }

fn start_ball() -> BrowserTab {
  tab = open_tab("/")
  tab.set_frame_rate(10)
  tab
}

// Waits for the page to say that the moment is good, and takes it.
fn make_a_match(tab: BrowserTab) {
  expect becomes_true(60s, () => tab.is_visible("Sees a good match"))
  tab.press("space")
}

test "the ballroom is painted" {
  tab = start_ball()
  wait(100ms)
  box = tab.bounding_box(css("#ballroom"))
  expect tab.color_at(css("#ballroom"), box.width / 2.0, box.height / 2.0).a == 255
}

test "a splash does what the words beside the button said that it would" {
  tab = start_ball()
  for drops in reverse 5..10 {
    wait(1300ms)
    (guest, seen) = (text_of(tab, "#nearest"), text_of(tab, "#seen"))
    before = tab.texts(css(".dance-card li"))
    tab.press("space")
    for i, row in tab.texts(css(".dance-card li")) {
      if row.starts_with(guest) {
        expect row.lower_ascii() == "{guest} adores {seen}".lower_ascii()
      } else {
        expect row == before[i]
      }
    }

    expect text_of(tab, "#drops") == "{drops} drops"
  }
}

test "the key, the button and the floor each pour one drop, and a held key pours no more" {
  tab = start_ball()
  tab.key_down("space")
  tab.key_repeat("space")
  tab.key_up("space")
  expect text_of(tab, "#drops") == "9 drops"
  tab.click("Splash")
  expect text_of(tab, "#drops") == "8 drops"
  tab.click(css("#ballroom"))
  expect text_of(tab, "#drops") == "7 drops"
  tab.focus("Splash")
  tab.key_down("enter")
  tab.key_repeat("enter")
  tab.key_up("enter")
  expect text_of(tab, "#drops") == "6 drops"
  tab.right_click(css("#ballroom"))
  expect text_of(tab, "#drops") == "6 drops"
}

test "nobody counts toward the ring until the last match closes it" {
  tab = start_ball()
  for _ in 0..4 {
    expect text_of(tab, "#ring") == "0 of 4"
    make_a_match(tab)
  }

  expect text_of(tab, "#ring") == "4 of 4" and tab.count(css(".in-ring")) == 4
  expect text_of(tab, "#chain") == "4"
}
