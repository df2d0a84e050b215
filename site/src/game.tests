// Whole nights on the page, and how they turn out for the hostess. Each seed is one where the
// guests who are needed soon come to the tray.
import test_tabs { becomes_true, wait }
import ./testing/nights { lettered }
import ./testing/tabs {
  gold, has_farewell, open_game, read_paper, splash_all, standing, start_ball, text_of, winnings,
}

with test_tabs

// README.md has this night as its example.
test "four gold gazes at the Hop earn three hearts and the rosette" {
  set_time_limit(3m)
  tab = start_ball(open_game(seed: 5), :vicarage)
  for news in [
    "The Bishop of Snood falls for Dame Hilda Yonder.",
    "Dame Hilda Yonder falls for Mr. Dactyl.",
    "Mr. Dactyl falls for the Widow Thrice.",
    "The Widow Thrice falls for the Bishop of Snood.",
  ] {
    expect becomes_true(60s, () => tab.is_visible(gold))
    wait(200ms)
    tab.press("space")
    expect text_of(tab, ".dance-card [role=status]") == news
  }

  expect read_paper(tab) == "3 of 3 hearts, Rosette earned, yes"
  expect tab.is_visible("On to The Rose Soirée")
}

test "a match shows as granted from its splash on, and its rosette is saved before the paper comes" {
  set_time_limit(3m)
  tab = start_ball(open_game(seed: 5), :vicarage)
  expect standing(tab) == "Not granted"
  expect splash_all(tab, "AB") == ["{gold}|Would grant a wish"]
  expect standing(tab) == "Granted"
  expect splash_all(tab, "BC CD DA") == [gold, gold, gold]
  expect standing(tab) == "Granted" and text_of(tab, "#ring") == "4 of 4"
  tab.reload()
  expect winnings(tab) == "3* 0 0 0 0"
}

test "gold gazes can close the ring the wrong way round, with never a word of the wish" {
  set_time_limit(3m)
  tab = start_ball(open_game(seed: 161), :vicarage)
  expect splash_all(tab, "BA AD DC CB") == [gold, gold, gold, gold]
  expect standing(tab) == "Not granted" and text_of(tab, "#ring") == "4 of 4"
  expect read_paper(tab) == "3 of 3 hearts, No rosette, no"
  tab.reload()
  expect winnings(tab) == "3 0 0 0 0"
}

test "a second chance isn't gold, but says that it would grant a wish" {
  set_time_limit(4m)
  tab = start_ball(open_game(seed: 20), :vicarage)
  expect splash_all(tab, "AC AB BC CD DA")
    == [gold, "Is looking at|Would grant a wish", gold, gold, gold]
  expect read_paper(tab) == "2 of 3 hearts, Rosette earned, yes" and not has_farewell(tab)
  story = text_of(tab, ".notices li")
  twin = Party(:vicarage, 20)
  expect story.contains(twin.roster[lettered(twin, 'B')].name)
  expect story.contains("it had been {twin.roster[lettered(twin, 'C')].name}.")
}

test "the gaze that would close the ring is gold, and says that it would spoil a feud" {
  set_time_limit(3m)
  tab = start_ball(open_game(seed: 41), :soiree)
  expect standing(tab) == "Not granted|Granted"
  _ = splash_all(tab, "DA AB BE EF FC")
  expect standing(tab) == "Granted|Granted"
  expect splash_all(tab, "CD") == ["{gold}|Would spoil a wish"]
  expect standing(tab) == "Granted|Not granted" and text_of(tab, "#ring") == "6 of 6"
  expect read_paper(tab) == "3 of 3 hearts, No rosette, yes, no"
}
