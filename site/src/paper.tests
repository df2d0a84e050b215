// What the morning paper shows, and what its buttons do. gossip.tests has its wording.
import test_tabs { BoundingBox, BrowserTab, becomes_true, css, wait }
import ./testing/nights { party_at }
import ./testing/tabs {
  empty_the_glass, leave_card, open_game, open_on_phone, start_ball, take_gold_gazes, text_of,
  wait_for_paper,
}
import ./words { name_of }

with test_tabs

test "a win is reported in the paper, which leads on to the next ball" {
  set_time_limit(2m)
  tab = start_ball(open_game(), :vicarage)
  take_gold_gazes(tab, 4)
  expect text_of(tab, "#ring") == "4 of 4"
  wait_for_paper(tab)
  expect text_of(tab, ".paper h2") == "Love goes round at the vicarage"

  // The paper and the dance card name the same beloved for each guest.
  (names, crushes) = (tab.texts(css(".guests b")), tab.texts(css(".guests span")))
  stories = tab.texts(css(".notices li"))
  expect stories.size == 4 and tab.count(css(".notices .in-ring")) == 4
  for i, name in names {
    beloved = crushes[i].strip_prefix("adores ") else panic("{name} is unattached")
    expect stories.count(story => story.starts_with(name) and story.contains(beloved)) == 1
  }

  tab.click("On to The Rose Soirée")
  expect text_of(tab, "#ring") == "0 of 6" and text_of(tab, "#drops") == "12 drops"
}

test "a win at the last ball has its own headline, and leads on to no other" {
  set_time_limit(4m)
  tab = start_ball(open_game(seed: 3), :royal)
  take_gold_gazes(tab, 12)
  expect text_of(tab, "#ring, #drops") == "12 of 12|6 drops"
  wait_for_paper(tab)
  expect text_of(tab, ".paper h2") == "Entire court elopes in a circle"
  expect tab.texts(css(".paper button")) == ["The season", "Copy the column", "Play again"]
}

test "the clock runs down to dawn, and a quiet night is reported too" {
  set_time_limit(2m)
  tab = start_ball(open_game(), :vicarage)
  wait(30s)
  expect text_of(tab, "#time") == "1:00"
  wait(63s)
  expect text_of(tab, ".paper h2") == "Nothing whatever happens at ball"
  expect tab.count(css(".notices li", showing: "went home unattached")) == 4
  tab.press("escape")
  expect tab.is_visible("Play The Vicarage Hop")
}

test "the column can be copied, and its button says so for three seconds" {
  set_time_limit(2m)
  tab = start_ball(open_game(), :vicarage)
  empty_the_glass(tab)
  wait_for_paper(tab)
  tab.click("Copy the column")
  expect becomes_true(1s, () => tab.is_visible("Copied"))
  lines = (tab.copied() else "").lines().map(line => Text(line))
  expect lines[5..]
    == tab.texts(css(".notices li")) + [Text("")] + tab.texts(css("#hostess, .reports li"))
  wait(2.9s)
  expect text_of(tab, ".copy") == "Copied"
  wait(100ms)
  expect text_of(tab, ".copy") == "Copy the column"
}

test "the largest ball's paper has a notice for all twelve, with each thing that they fell for" {
  set_time_limit(2m)
  tab = start_ball(open_game(seed: 1), :royal, until: 0ms)

  // The rules say what these presses do, since the words beside Splash don't tell of a late one.
  twin = party_at(:royal, 1, 9.0, presses: List.filled_by(18, i => F64(i + 1) / 2.0))
  splashes = twin.splashes.map(
    splash => (
      capitalized(twin.roster[splash.guest].name),
      name_of(twin, splash.thing).lower_ascii(),
    )
  )
  var late_presses = 0
  for (guest, thing) in splashes {
    wait(500ms)
    expect text_of(tab, "#nearest") == guest
    if text_of(tab, "#seen").lower_ascii() != thing { late_presses += 1 }
    tab.press("space")
  }

  expect late_presses == 1
  wait_for_paper(tab)
  (names, stories) = (tab.texts(css(".notices b")), tab.texts(css(".notices li")))
  expect names.size == 12 and names.sorted() == tab.texts(css(".guests b")).sorted()
  for i, name in names {
    seen = splashes.filter(((guest, _)) => guest == name).map(((_, thing)) => thing)
    expect seen.all(thing => stories[i].lower_ascii().contains(thing))
    expect seen.is_empty() == stories[i].contains("went home unattached")
  }

  expect stories.any(story => story.contains("Earlier in the evening"))
}

test "when the potion runs out, more presses neither splash nor skip the paper" {
  tab = start_ball(open_game(), :vicarage)
  empty_the_glass(tab)
  wait_for_paper(tab)
  tab.press("space")
  tab.press("enter")
  expect text_of(tab, "#opening").contains("ran dry, after 10 drops")
  expect tab.texts(css(".paper footer button")) == ["The season", "Copy the column", "Play again"]
  tab.click("Play again")
  expect text_of(tab, "#drops") == "10 drops" and text_of(tab, "#time") == "1:30"
}

fn is_paper_up(tab: BrowserTab) -> Bool { tab.count(css(".paper")) == 1 }

// Taps the middle of a place on the screen, whatever is there now.
fn tap_at(tab: BrowserTab, place: BoundingBox) {
  top = css(if tab.count(css("dialog")) > 0 { "dialog" } else { "main" })
  box = tab.bounding_box(top)
  tab.finger_down(top, place.x + place.width / 2.0 - box.x, place.y + place.height / 2.0 - box.y)
  tab.finger_up()
}

test "tapping on where Splash was doesn't throw away the paper" {
  set_time_limit(2m)
  tab = start_ball(open_on_phone(seed: 3), :vicarage)
  tab.set_reduced_motion(true)  // Otherwise the paper would spin in, and dodge the first taps.
  splash = tab.bounding_box("Splash")
  for _ in 0..40 {
    if is_paper_up(tab) { break }
    tap_at(tab, splash)
    wait(250ms)
  }

  expect tab.bounding_box("Play again").overlaps(splash)
  for _ in 0..12 {
    tap_at(tab, splash)
    expect is_paper_up(tab)
    wait(250ms)
  }

  wait(1s)
  tab.tap("Play again")
  expect tab.is_visible("Very good, madam") and text_of(tab, "#drops") == "10 drops"
}

// Returns in the frame that brings the paper. It doesn't spin in, so that its buttons are under the
// finger from the start.
fn catch_the_paper(tab: BrowserTab) {
  tab.set_reduced_motion(true)
  expect becomes_true(3s, () => is_paper_up(tab))
}

fn press(tab: BrowserTab, target: Str, is_finger: Bool, hold: Duration = 0ms) {
  if is_finger {
    tab.finger_down(target, 10.0, 10.0)
  } else {
    tab.point_at(target, 10.0, 10.0)
    tab.pointer_down()
  }

  wait(hold)
  if is_finger { tab.finger_up() } else { tab.pointer_up() }
}

test "no press on the paper does anything until it has had 0.4 seconds with none, and then all do" {
  set_time_limit(4m)
  is_finger = each(true, false)
  tab = start_ball(open_on_phone(seed: 3), :vicarage)
  empty_the_glass(tab)
  catch_the_paper(tab)
  before = tab.screen()
  targets = tab.texts(css(".paper button")) + [css(".masthead")]
  for (gap, hold) in [(390ms, 0ms), (100ms, 450ms), (390ms, 100ms)] {
    for target in targets {
      wait(gap)
      press(tab, target, is_finger, hold: hold)
      expect tab.screen() == before and tab.is_focused(css(".paper h2"))
    }
  }

  wait(410ms)
  press(tab, "Copy the column", is_finger)
  expect becomes_true(100ms, () => tab.is_visible("Copied"))
  press(tab, "The season", is_finger)
  expect tab.is_visible("Play The Vicarage Hop")
}

test "keys work on the paper at once, whatever is being tapped" {
  set_time_limit(2m)
  (key, next) =
    each(("enter", "Very good, madam"), ("space", "Very good, madam"), ("escape", "The season"))
  tab = start_ball(open_on_phone(seed: 3), :vicarage)
  empty_the_glass(tab)
  catch_the_paper(tab)
  tab.tap(css(".masthead"))
  tab.press_in("Play again", key)
  expect not is_paper_up(tab) and tab.is_visible(next)
}

test "the next night's paper waits for a lull too" {
  set_time_limit(2m)
  tab = start_ball(open_on_phone(seed: 3), :vicarage)
  empty_the_glass(tab)
  catch_the_paper(tab)
  wait(410ms)
  tab.tap("Play again")
  leave_card(tab)
  wait(500ms)
  empty_the_glass(tab)
  catch_the_paper(tab)
  tab.tap("Play again")
  expect is_paper_up(tab)
}
