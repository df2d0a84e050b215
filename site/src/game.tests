// Whole nights with the hostess, played on the page. Each seed is one where the guests who are
// needed soon come to the tray.
import test_tabs { BrowserTab, becomes_true, css, wait }
import ./testing/nights { lettered }
import ./testing/tabs {
  advice, crush_of, empty_the_glass, gold, has_farewell, open_game, open_on_phone, read_paper,
  splash_all, standing, start_ball, take_gold_gazes, text_of, winnings,
}

with test_tabs

test "a match shows as granted from its splash on, and its rosette is saved before the paper comes" {
  set_time_limit(3m)
  tab = start_ball(open_game(seed: 5), :vicarage)
  expect standing(tab) == "Not granted"
  expect splash_all(tab, "AB") == ["{gold}|Would grant a wish"]
  expect standing(tab) == "Granted"
  expect splash_all(tab, "BC CD DA") == [gold, gold, gold]
  expect standing(tab) == "Granted" and text_of(tab, "#ring") == "4 of 4"
  tab.reload()
  expect winnings(tab) == "3* 0 0 0 0"
}

test "gold gazes can close the ring the wrong way round, with never a word of the wish" {
  set_time_limit(3m)
  tab = start_ball(open_game(seed: 161), :vicarage)
  expect splash_all(tab, "BA AD DC CB") == [gold, gold, gold, gold]
  expect standing(tab) == "Not granted" and text_of(tab, "#ring") == "4 of 4"
  expect read_paper(tab) == "3 of 3 hearts, No rosette, no"
  tab.reload()
  expect winnings(tab) == "3 0 0 0 0"
}

test "a second chance isn't gold, but says that it would grant a wish" {
  set_time_limit(4m)
  tab = start_ball(open_game(seed: 20), :vicarage)
  expect splash_all(tab, "AC AB BC CD DA")
    == [gold, "Is looking at|Would grant a wish", gold, gold, gold]
  expect read_paper(tab) == "2 of 3 hearts, Rosette earned, yes" and not has_farewell(tab)
  story = text_of(tab, ".notices li")
  twin = Party(:vicarage, 20)
  expect story.contains(twin.roster[lettered(twin, 'B')].name)
  expect story.contains("it had been {twin.roster[lettered(twin, 'C')].name}.")
}

test "the gaze that would close the ring is gold, and says that it would spoil a feud" {
  set_time_limit(3m)
  tab = start_ball(open_game(seed: 41), :soiree)
  expect standing(tab) == "Not granted|Granted"
  _ = splash_all(tab, "DA AB BE EF FC")
  expect standing(tab) == "Granted|Granted"
  expect splash_all(tab, "CD") == ["{gold}|Would spoil a wish"]
  expect standing(tab) == "Granted|Not granted" and text_of(tab, "#ring") == "6 of 6"
  expect read_paper(tab) == "3 of 3 hearts, No rosette, yes, no"
}

test "hearts that were saved before there were wishes open unchanged, with no rosettes" {
  tab = open_game(seed: 1)
  tab.store(:local, "diary", `{"ratings":{"vicarage":3,"soiree":2}}`)
  tab.reload()
  expect winnings(tab) == "3 2 0 0 0" and tab.is_visible("Play The Regimental Ball")
  expect text_of(tab, "nav h2") == "The season"
}

test "two tabs that are played at the same time lose none of each other's winnings" {
  set_time_limit(4m)
  (first, second) = (start_ball(open_game(seed: 5), :vicarage), open_game(seed: 5))
  _ = splash_all(first, "AB BC CD")
  first.press("p")

  // These are as a newer and an older game would write them.
  second.store(:local, "rosettes", `{"balls":["royal"]}`)
  second.store(:local, "diary", `{"ratings":{"royal":1}}`)
  first.press("p")
  wait(500ms)
  _ = splash_all(first, "DA")
  wait(500ms)
  expect winnings(second) == "3* 0 0 0 1*"
  second.store(:local, "diary", `{"ratings":{"royal":1,"vicarage":3,"soiree":2}}`)
  first.reload()
  expect winnings(first) == "3* 2 0 0 1*"
}

test "the last rosette brings the farewell just once, and a lost night takes nothing away" {
  set_time_limit(8m)
  tab = open_game(seed: 79)
  tab.store(
    :local,
    "diary",
    `{"ratings":{"vicarage":1,"soiree":3,"regimental":3,"winter":3,"royal":3}}`,
  )
  tab.store(:local, "rosettes", `{"balls":["vicarage","soiree","regimental","royal"]}`)
  tab.reload()
  expect tab.is_visible("Play The Winter Gala") and text_of(tab, "nav h2") == "The season"
  for is_first in [true, false] {
    start_ball(tab, :winter)
    _ = splash_all(tab, "IH JA FC BI CD GE AB DG EJ HF")
    expect read_paper(tab) == "3 of 3 hearts, Rosette earned, yes, yes, yes, yes"
    expect has_farewell(tab) == is_first
    tab.click("The season")
    expect tab.is_visible("Play The Vicarage Hop") and tab.is_visible("The season is complete")
  }

  start_ball(tab, :winter)
  empty_the_glass(tab)
  expect read_paper(tab).starts_with("0 of 3 hearts, No rosette") and not has_farewell(tab)
  tab.reload()
  expect winnings(tab) == "1* 3* 3* 3* 3*" and tab.is_visible("The season is complete")
}

test "a late press counts for the wish, the hearts, the rosette and the paper" {
  set_time_limit(3m)
  tab = start_ball(open_game(seed: 3, frame_rate: 20), :vicarage, until: 3100ms)
  expect text_of(tab, "#nearest, #seen") == "The Widow Thrice|The wallpaper"
  expect advice(tab) == "Is looking at"
  tab.press("space")
  expect crush_of(tab, "The Widow Thrice") == "Mr. Dactyl" and standing(tab) == "Granted"
  expect text_of(tab, "#drops") == "9 drops"
  take_gold_gazes(tab, 3)
  expect read_paper(tab) == "3 of 3 hearts, Rosette earned, yes"
  [notice] = tab.texts(css(".notices li")).filter(story => story.starts_with("The Widow"))
    else panic("she should have one notice")
  expect notice.contains("Mr. Dactyl") and not notice.contains("wallpaper")
}

test "keys, clicks and taps are all forgiven for a quarter of a second, and no longer" {
  set_time_limit(2m)
  way = each("key", "click on the room", "click on Splash", "tap on the room", "tap on Splash")
  (time, crush, wish) =
    each((3100ms, "Mr. Dactyl", "Granted"), (3250ms, "the wallpaper", "Not granted"))
  tab = start_ball(open_on_phone(seed: 3, frame_rate: 20), :vicarage, until: time)
  target = css(if way.ends_with("room") { "#ballroom" } else { "#splash" })
  if way == "key" {
    tab.press("space")
  } else if way.starts_with("click") {
    tab.click(target)
  } else {
    tab.tap(target)
  }

  expect crush_of(tab, "The Widow Thrice") == crush and standing(tab) == wish
  expect text_of(tab, "#drops") == "9 drops"
}

test "a late press that spoils a feud shows on the dance card" {
  set_time_limit(2m)
  tab = start_ball(open_game(seed: 33, frame_rate: 20), :soiree, until: 2950ms)
  expect text_of(tab, "#nearest, #seen") == "Madame Vibrato|The grandfather clock"
  expect advice(tab) == "Is looking at" and standing(tab) == "Not granted|Granted"
  tab.press("space")
  expect crush_of(tab, "Madame Vibrato") == "the Widow Thrice"
  expect standing(tab) == "Not granted|Not granted"
}

test "a press just after a gold gaze takes what the words say, if that one is now hidden" {
  set_time_limit(2m)
  tab = start_ball(open_game(seed: 12, frame_rate: 20), :regimental, until: 2650ms)
  expect text_of(tab, "#nearest, #seen") == "The Bishop of Snood|The harp"
  tab.press("space")
  expect crush_of(tab, "The Bishop of Snood") == "the harp"
  expect text_of(tab, "#drops") == "13 drops"
}

test "a guest who trails after the waiter's admirer is fetched, and the words show the tick" {
  set_time_limit(3m)
  tab = start_ball(open_game(seed: 9, frame_rate: 20), :vicarage, until: 1500ms)
  tab.press("space")
  wait(2200ms)
  tab.press("space")
  expect crush_of(tab, "The Duchess of Crumb") == "the waiter"
  expect crush_of(tab, "The Bishop of Snood") == "the Duchess of Crumb"
  tab.set_frame_rate(10)
  expect becomes_true(60s, () => tab.is_visible("Would grant a wish"))
  expect text_of(tab, "#nearest, #seen") == "The Bishop of Snood|Colonel Bluster"
  tab.press("space")
  expect crush_of(tab, "The Bishop of Snood") == "Colonel Bluster"
  expect standing(tab) == "Granted"
}

// A browser that's killed can undo a minute of what was saved, in any area but :unsent.
fn kill_after(tab: BrowserTab, steps: fn()) {
  before = Map.of(tab.stored_keys(:local), key => (key, tab.stored(:local, key)))
  steps()
  wait(1s)
  for key in tab.stored_keys(:local) {
    tab.store(:local, key, before.get(key) else none, is_heard: false)
  }

  tab.reload()
  wait(1s)
}

test "whatever was saved before, it's all there with the new win after a kill or a reload" {
  set_time_limit(4m)

  // These are as the game saved them before a win could outlast a kill, and before there were
  // wishes.
  (hearts, balls, before, after) = each(
    (`{"ratings":{"soiree":2}}`, some(`{"balls":["soiree"]}`), "0 2* 0 0 0", "3* 2* 0 0 0"),
    (`{"ratings":{"vicarage":1,"royal":3}}`, none, "1 0 0 0 3", "3* 0 0 0 3"),
  )
  is_killed = each(true, false)
  tab = open_game(seed: 5)
  tab.store(:local, "diary", hearts)
  tab.store(:local, "rosettes", balls)
  tab.reload()
  expect winnings(tab) == before
  start_ball(tab, :vicarage)
  _ = splash_all(tab, "AB BC CD")
  if is_killed {
    kill_after(tab, () => { _ = splash_all(tab, "DA") })
  } else {
    _ = splash_all(tab, "DA")
    tab.reload()
  }

  expect winnings(tab) == after
}

test "a rosette that outlasted a kill counts toward the farewell, which still comes just once" {
  set_time_limit(4m)
  (outlasted, is_the_last) =
    each((`{"balls":["royal"]}`, true), (`{"balls":["royal","vicarage"]}`, false))
  tab = open_game(seed: 5)
  tab.store(:local, "rosettes", `{"balls":["soiree","regimental","winter"]}`)
  tab.store(:unsent, "lasting-rosettes", outlasted)
  start_ball(tab, :vicarage)
  _ = splash_all(tab, "AB BC CD DA")
  expect read_paper(tab) == "3 of 3 hearts, Rosette earned, yes"
  expect has_farewell(tab) == is_the_last
}
