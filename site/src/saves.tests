// What the page saves, and what it makes of saves that it finds.
import test_tabs { BrowserTab, becomes_true, css, wait }
import ./testing/tabs {
  empty_the_glass, has_farewell, open_game, read_paper, splash_all, start_ball, take_gold_gazes,
  text_of, wait_for_paper, winnings,
}

with test_tabs

test "a win is remembered, even by someone who leaves before the paper comes" {
  set_time_limit(2m)
  tab = start_ball(open_game(), :vicarage)
  take_gold_gazes(tab, 4)
  tab.reload()
  expect winnings(tab) == "3 0 0 0 0"
  expect tab.count(css(".ball .earned")) == 3 and tab.is_visible("Play The Rose Soirée")
}

test "a win at a later ball is remembered under that ball" {
  set_time_limit(2m)
  tab = start_ball(open_game(seed: 1), :soiree)
  take_gold_gazes(tab, 6)
  tab.reload()
  expect winnings(tab) == "0 3 0 0 0"
}

test "a wasted drop costs a heart, but a better night isn't forgotten" {
  set_time_limit(2m)
  tab = start_ball(open_game(), :vicarage)
  tab.store(:local, "diary", `{"ratings":{"vicarage":3}}`)
  expect becomes_true(30s, () => text_of(tab, "#seen") == "The coat rack")
  wait(300ms)  // Any sooner, and the gold gaze that came before would be forgiven.
  tab.press("space")
  take_gold_gazes(tab, 4)
  expect text_of(tab, "#ring") == "4 of 4"
  wait_for_paper(tab)
  expect tab.attribute(css(".paper .rating"), "aria-label") == "2 of 3 hearts"
  expect text_of(tab, ".notices li").contains("Earlier in the evening it had been the coat rack.")
  tab.click("The season")
  expect winnings(tab) == "3 0 0 0 0"
}

test "the party behind the invitation earns no hearts" {
  set_time_limit(2m)
  tab = open_game()
  wait(70s)
  expect tab.is_visible("Play The Vicarage Hop") and tab.stored(:local, "diary") is none
  expect tab.stored(:local, "rosettes") is none and tab.stored_keys(:unsent).is_empty()
}

test "a diary that can't be read is treated as empty" {
  tab = open_game()
  tab.store(:local, "diary", `{"ratings":{"vicarage":99}}`)
  tab.reload()
  expect tab.count(css(".earned")) == 0 and tab.is_visible("Play The Vicarage Hop")
}

test "hearts that were saved before there were wishes open unchanged, with no rosettes" {
  tab = open_game(seed: 1)
  tab.store(:local, "diary", `{"ratings":{"vicarage":3,"soiree":2}}`)
  tab.reload()
  expect winnings(tab) == "3 2 0 0 0" and tab.is_visible("Play The Regimental Ball")
  expect text_of(tab, "nav h2") == "The season"
}

test "the invitation shows the best of both places" {
  tab = open_game()
  tab.store(:local, "diary", `{"ratings":{"vicarage":3,"soiree":1}}`)
  tab.store(:local, "rosettes", `{"balls":["vicarage"]}`)
  tab.store(:unsent, "lasting-diary", `{"ratings":{"vicarage":1,"soiree":2}}`)
  tab.store(:unsent, "lasting-rosettes", `{"balls":["soiree"]}`)
  tab.reload()
  expect winnings(tab) == "3* 2* 0 0 0" and tab.is_visible("Play The Regimental Ball")
}

test "a bad rating loses the hearts of its own place, and nothing else" {
  tab = open_game()
  tab.store(:local, "diary", `{"ratings":{"vicarage":99,"royal":3}}`)
  tab.store(:local, "rosettes", `{"balls":["royal"]}`)
  tab.store(:unsent, "lasting-diary", `{"ratings":{"soiree":2}}`)
  tab.reload()
  expect winnings(tab) == "0 2 0 0 0*"
}

test "a win is added to both places, and only the older one takes in the other's rosettes" {
  set_time_limit(2m)
  tab = open_game(seed: 5)
  tab.store(:local, "diary", `{"ratings":{"soiree":1}}`)
  tab.store(:local, "rosettes", `{"balls":["soiree"]}`)
  tab.store(:unsent, "lasting-diary", `{"ratings":{"royal":2}}`)
  tab.store(:unsent, "lasting-rosettes", `{"balls":["royal"]}`)
  _ = splash_all(start_ball(tab, :vicarage), "AB BC CD DA")
  expect tab.stored(:local, "diary") == `{"ratings":{"soiree":1,"vicarage":3}}`
  expect tab.stored(:local, "rosettes") == `{"balls":["soiree","royal","vicarage"]}`
  expect tab.stored(:unsent, "lasting-diary") == `{"ratings":{"royal":2,"vicarage":3}}`
  expect tab.stored(:unsent, "lasting-rosettes") == `{"balls":["royal","vicarage"]}`
}

test "two tabs that are played at the same time lose none of each other's winnings" {
  set_time_limit(4m)
  (first, second) = (start_ball(open_game(seed: 5), :vicarage), open_game(seed: 5))
  _ = splash_all(first, "AB BC CD")
  first.press("p")

  // These are as a newer and an older game would write them.
  second.store(:local, "rosettes", `{"balls":["royal"]}`)
  second.store(:local, "diary", `{"ratings":{"royal":1}}`)
  first.press("p")
  wait(500ms)
  _ = splash_all(first, "DA")
  wait(500ms)
  expect winnings(second) == "3* 0 0 0 1*"
  second.store(:local, "diary", `{"ratings":{"royal":1,"vicarage":3,"soiree":2}}`)
  first.reload()
  expect winnings(first) == "3* 2 0 0 1*"
}

// A browser that's killed can undo a minute of what was saved, in any area but :unsent.
fn kill_after(tab: BrowserTab, steps: fn()) {
  before = Map.of(tab.stored_keys(:local), key => (key, tab.stored(:local, key)))
  steps()
  wait(1s)
  for key in tab.stored_keys(:local) {
    tab.store(:local, key, before.get(key) else none, is_heard: false)
  }

  tab.reload()
  wait(1s)
}

test "whatever was saved before, it's all there with the new win after a kill or a reload" {
  set_time_limit(4m)

  // These are as the game saved them before a win could outlast a kill, and before there were
  // wishes.
  (hearts, balls, before, after) = each(
    (`{"ratings":{"soiree":2}}`, some(`{"balls":["soiree"]}`), "0 2* 0 0 0", "3* 2* 0 0 0"),
    (`{"ratings":{"vicarage":1,"royal":3}}`, none, "1 0 0 0 3", "3* 0 0 0 3"),
  )
  is_killed = each(true, false)
  tab = open_game(seed: 5)
  tab.store(:local, "diary", hearts)
  tab.store(:local, "rosettes", balls)
  tab.reload()
  expect winnings(tab) == before
  start_ball(tab, :vicarage)
  _ = splash_all(tab, "AB BC CD")
  if is_killed {
    kill_after(tab, () => { _ = splash_all(tab, "DA") })
  } else {
    _ = splash_all(tab, "DA")
    tab.reload()
  }

  expect winnings(tab) == after
}

test "the last rosette brings the farewell just once, and a lost night takes nothing away" {
  set_time_limit(8m)
  tab = open_game(seed: 79)
  tab.store(
    :local,
    "diary",
    `{"ratings":{"vicarage":1,"soiree":3,"regimental":3,"winter":3,"royal":3}}`,
  )
  tab.store(:local, "rosettes", `{"balls":["vicarage","soiree","regimental","royal"]}`)
  tab.reload()
  expect tab.is_visible("Play The Winter Gala") and text_of(tab, "nav h2") == "The season"
  for is_first in [true, false] {
    start_ball(tab, :winter)
    _ = splash_all(tab, "IH JA FC BI CD GE AB DG EJ HF")
    expect read_paper(tab) == "3 of 3 hearts, Rosette earned, yes, yes, yes, yes"
    expect has_farewell(tab) == is_first
    tab.click("The season")
    expect tab.is_visible("Play The Vicarage Hop") and tab.is_visible("The season is complete")
  }

  start_ball(tab, :winter)
  empty_the_glass(tab)
  expect read_paper(tab).starts_with("0 of 3 hearts, No rosette") and not has_farewell(tab)
  tab.reload()
  expect winnings(tab) == "1* 3* 3* 3* 3*" and tab.is_visible("The season is complete")
}

test "a rosette that outlasted a kill counts toward the farewell, which still comes just once" {
  set_time_limit(4m)
  (outlasted, is_the_last) =
    each((`{"balls":["royal"]}`, true), (`{"balls":["royal","vicarage"]}`, false))
  tab = open_game(seed: 5)
  tab.store(:local, "rosettes", `{"balls":["soiree","regimental","winter"]}`)
  tab.store(:unsent, "lasting-rosettes", outlasted)
  start_ball(tab, :vicarage)
  _ = splash_all(tab, "AB BC CD DA")
  expect read_paper(tab) == "3 of 3 hearts, Rosette earned, yes"
  expect has_farewell(tab) == is_the_last
}
