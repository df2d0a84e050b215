import test_tabs { BrowserTab, becomes_true, css, open_tab }

with test_tabs

// With this seed, the longest title and the longest names are soon on show together.
fn show_longest_names() -> BrowserTab {
  tab = open_tab("/?seed=207")
  tab.set_frame_rate(10)
  tab.click(css(".ball", showing: "The Regimental Ball"))
  expect becomes_true(
    5s,
    () => tab.texts(css("#nearest, #seen")) == ["The Duchess of Crumb", "The grandfather clock"],
  )
  tab
}

test "in half of a laptop's screen, Pause is in view and the button hides no name" {
  tab = show_longest_names()
  tab.resize(640, 600)
  pause = tab.bounding_box("Pause")
  expect pause.x + pause.width <= 640.0
  expect not tab.bounding_box(css("#nearest")).overlaps(tab.bounding_box("Splash"))
}
