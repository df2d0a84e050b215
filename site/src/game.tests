// Whole nights with the hostess, played on the page. Each seed is one where the guests who are
// needed soon come to the tray.
import test_tabs { BrowserTab, becomes_true, css, open_tab, wait }
import ./app { leave_card, open_on_phone, ratings, text_of }
import ./testing/nights { lettered }
import ./words { capitalized }

with test_tabs

// The `party` is only there to give the guests' names.
type Night { tab: BrowserTab, party: Party }

fn begin(ball: Ball, seed: Int) -> Night { begin_in(open_with_seed(seed), ball, seed) }

fn open_with_seed(seed: Int) -> BrowserTab {
  tab = open_tab("/?seed={seed}")
  tab.set_frame_rate(10)
  tab
}

fn begin_in(tab: BrowserTab, ball: Ball, seed: Int) -> Night {
  tab.click(css(".ball", showing: ball.title))
  leave_card(tab)
  wait(500ms)
  Night { tab, party: Party(ball, seed) }
}

fn Night.name(self, letter: u8) -> Text { @party.roster[lettered(@party, letter)].name }

fn Night.advice(self) -> Text { text_of(@tab, ".controls p:last-child small, #stake") }

fn Night.standing(self) -> Text { text_of(@tab, ".dance-card .wishes small") }

// "AB BC" splashes A while A sees B at the tray, and then B while B sees C. This gives what the
// words beside Splash said each time.
fn Night.splash(self, splashes: Str) -> List<Text> {
  var said = List<Text>()
  for pair in splashes.words() {
    names = pair.bytes.map(letter => capitalized(@name(letter)))
    expect becomes_true(
      60s,
      () => @tab.texts(css("#nearest, #seen")) == names and @advice() != "Is looking at",
    )
    said.push(@advice())
    @tab.press("space")
  }

  said
}

// Waits for the paper, and gives its hearts, its rosette and whether each wish was granted. The
// copied column has to say the same of the wishes, and of any farewell.
fn Night.read_paper(self) -> Text {
  expect becomes_true(7s, () => @tab.is_visible("The Morning Tattler"))
  wait(1s)
  @tab.click("Copy the column")
  expect becomes_true(1s, () => @tab.is_visible("Copied"))
  copied = @tab.copied() else ""
  expect @tab.texts(css("#hostess, .reports li")).all(line => copied.contains(line))
  expect copied.contains("hung up his tray") == @has_farewell()

  marks = ["rating", "rosette"].map(
    mark => @tab.attribute(css(":is(.review, .hostess) .{mark}"), "aria-label") else "none"
  )
  reports = @tab.texts(css(".reports li")).map(report => {
    if report.contains(" was granted.") {
      "yes"
    } else if report.contains(" was not granted.") {
      "no"
    } else {
      report
    }
  })

  "{marks.join(", ")}, {reports.join(", ")}"
}

fn Night.has_farewell(self) -> Bool { @tab.is_visible("Farewell to the waiter of the age") }

// Gives each ball's hearts, with a star for its rosette, as the invitation shows them.
fn season(tab: BrowserTab) -> Text {
  var marks = List<Text>()
  for i, rating in ratings(tab) {
    label = tab.attribute(css(".ball:nth-of-type({i + 1}) .rosette"), "aria-label")
    marks.push(rating.first_bytes(1) + if label == "Rosette earned" { "*" } else { "" })
  }

  marks.join(" ")
}

const gold: Text = "Sees a good match"

test "a match shows as granted from its splash on, and its rosette is saved before the paper comes" {
  set_time_limit(3m)
  night = begin(:vicarage, 5)
  expect night.standing() == "Not granted"
  expect night.splash("AB") == ["{gold}|Would grant a wish"]
  expect night.standing() == "Granted"
  expect night.splash("BC CD DA") == [gold, gold, gold]
  expect night.standing() == "Granted" and text_of(night.tab, "#ring") == "4 of 4"
  night.tab.reload()
  expect season(night.tab) == "3* 0 0 0 0"
}

test "gold gazes can close the ring the wrong way round, with never a word of the wish" {
  set_time_limit(3m)
  night = begin(:vicarage, 161)
  expect night.splash("BA AD DC CB") == [gold, gold, gold, gold]
  expect night.standing() == "Not granted" and text_of(night.tab, "#ring") == "4 of 4"
  expect night.read_paper() == "3 of 3 hearts, No rosette, no"
  night.tab.reload()
  expect season(night.tab) == "3 0 0 0 0"
}

test "a second chance isn't gold, but says that it would grant a wish" {
  set_time_limit(4m)
  night = begin(:vicarage, 20)
  expect night.splash("AC AB BC CD DA")
    == [gold, "Is looking at|Would grant a wish", gold, gold, gold]
  expect night.read_paper() == "2 of 3 hearts, Rosette earned, yes" and not night.has_farewell()
  story = text_of(night.tab, ".notices li")
  expect story.contains("{night.name('B')}") and story.contains("it had been {night.name('C')}.")
}

test "the gaze that would close the ring is gold, and says that it would spoil a feud" {
  set_time_limit(3m)
  night = begin(:soiree, 41)
  expect night.standing() == "Not granted|Granted"
  _ = night.splash("DA AB BE EF FC")
  expect night.standing() == "Granted|Granted"
  expect night.splash("CD") == ["{gold}|Would spoil a wish"]
  expect night.standing() == "Granted|Not granted" and text_of(night.tab, "#ring") == "6 of 6"
  expect night.read_paper() == "3 of 3 hearts, No rosette, yes, no"
}

test "hearts that were saved before there were wishes open unchanged, with no rosettes" {
  tab = open_with_seed(1)
  tab.store(:local, "diary", `{"ratings":{"vicarage":3,"soiree":2}}`)
  tab.reload()
  expect season(tab) == "3 2 0 0 0" and tab.is_visible("Play The Regimental Ball")
  expect text_of(tab, "nav h2") == "The season"
}

test "two tabs that are played at the same time lose none of each other's winnings" {
  set_time_limit(4m)
  (first, second) = (begin(:vicarage, 5), open_with_seed(5))
  _ = first.splash("AB BC CD")
  first.tab.press("p")

  // These are as a newer and an older game would write them.
  second.store(:local, "rosettes", `{"balls":["royal"]}`)
  second.store(:local, "diary", `{"ratings":{"royal":1}}`)
  first.tab.press("p")
  wait(500ms)
  _ = first.splash("DA")
  wait(500ms)
  expect season(second) == "3* 0 0 0 1*"
  second.store(:local, "diary", `{"ratings":{"royal":1,"vicarage":3,"soiree":2}}`)
  first.tab.reload()
  expect season(first.tab) == "3* 2 0 0 1*"
}

test "the last rosette brings the farewell just once, and a lost night takes nothing away" {
  set_time_limit(8m)
  tab = open_with_seed(79)
  tab.store(
    :local,
    "diary",
    `{"ratings":{"vicarage":1,"soiree":3,"regimental":3,"winter":3,"royal":3}}`,
  )
  tab.store(:local, "rosettes", `{"balls":["vicarage","soiree","regimental","royal"]}`)
  tab.reload()
  expect tab.is_visible("Play The Winter Gala") and text_of(tab, "nav h2") == "The season"
  for is_first in [true, false] {
    night = begin_in(tab, :winter, 79)
    _ = night.splash("IH JA FC BI CD GE AB DG EJ HF")
    expect night.read_paper() == "3 of 3 hearts, Rosette earned, yes, yes, yes, yes"
    expect night.has_farewell() == is_first
    tab.click("The season")
    expect tab.is_visible("Play The Vicarage Hop") and tab.is_visible("The season is complete")
  }

  night = begin_in(tab, :winter, 79)
  for _ in 0..16 { tab.press("space") }
  expect night.read_paper().starts_with("0 of 3 hearts, No rosette") and not night.has_farewell()
  tab.reload()
  expect season(tab) == "1* 3* 3* 3* 3*" and tab.is_visible("The season is complete")
}

// Plays up to a moment that's counted from the start of play.
fn begin_and_wait(tab: BrowserTab, ball: Ball, seed: Int, time: Duration) -> Night {
  tab.set_frame_rate(20)
  night = begin_in(tab, ball, seed)
  wait(time - 500ms)
  night
}

fn Night.crush_of(self, name: Str) -> Text {
  rows = @tab.texts(css(".guests li"))
  rows.filter_map(row => Text(try row.strip_prefix("{name} adores "))).join("|")
}

test "a late press counts for the wish, the hearts, the rosette and the paper" {
  set_time_limit(3m)
  night = begin_and_wait(open_with_seed(3), :vicarage, 3, 3100ms)
  expect text_of(night.tab, "#nearest, #seen") == "The Widow Thrice|The wallpaper"
  expect night.advice() == "Is looking at"
  night.tab.press("space")
  expect night.crush_of("The Widow Thrice") == "Mr. Dactyl" and night.standing() == "Granted"
  expect text_of(night.tab, "#drops") == "9 drops"
  for _ in 0..3 {
    expect becomes_true(60s, () => night.tab.is_visible(gold))
    night.tab.press("space")
  }

  expect night.read_paper() == "3 of 3 hearts, Rosette earned, yes"
  [notice] = night.tab.texts(css(".notices li")).filter(story => story.starts_with("The Widow"))
    else panic("she should have one notice")
  expect notice.contains("Mr. Dactyl") and not notice.contains("wallpaper")
}

test "keys, clicks and taps are all forgiven for a quarter of a second, and no longer" {
  set_time_limit(2m)
  way = each("key", "click on the room", "click on Splash", "tap on the room", "tap on Splash")
  (time, crush, standing) =
    each((3100ms, "Mr. Dactyl", "Granted"), (3250ms, "the wallpaper", "Not granted"))
  night = begin_and_wait(open_on_phone(390, 664, "/?seed=3"), :vicarage, 3, time)
  target = css(if way.ends_with("room") { "#ballroom" } else { "#splash" })
  if way == "key" {
    night.tab.press("space")
  } else if way.starts_with("click") {
    night.tab.click(target)
  } else {
    night.tab.tap(target)
  }

  expect night.crush_of("The Widow Thrice") == crush and night.standing() == standing
  expect text_of(night.tab, "#drops") == "9 drops"
}

test "a late press that spoils a feud shows on the dance card" {
  set_time_limit(2m)
  night = begin_and_wait(open_with_seed(33), :soiree, 33, 2950ms)
  expect text_of(night.tab, "#nearest, #seen") == "Madame Vibrato|The grandfather clock"
  expect night.advice() == "Is looking at" and night.standing() == "Not granted|Granted"
  night.tab.press("space")
  expect night.crush_of("Madame Vibrato") == "the Widow Thrice"
  expect night.standing() == "Not granted|Not granted"
}

test "a press just after a gold gaze takes what the words say, if that one is now hidden" {
  set_time_limit(2m)
  night = begin_and_wait(open_with_seed(12), :regimental, 12, 2650ms)
  expect text_of(night.tab, "#nearest, #seen") == "The Bishop of Snood|The harp"
  night.tab.press("space")
  expect night.crush_of("The Bishop of Snood") == "the harp"
  expect text_of(night.tab, "#drops") == "13 drops"
}

test "a guest who trails after the waiter's admirer is fetched, and the words show the tick" {
  set_time_limit(3m)
  night = begin_and_wait(open_with_seed(9), :vicarage, 9, 1500ms)
  night.tab.press("space")
  wait(2200ms)
  night.tab.press("space")
  expect night.crush_of("The Duchess of Crumb") == "the waiter"
  expect night.crush_of("The Bishop of Snood") == "the Duchess of Crumb"
  night.tab.set_frame_rate(10)
  expect becomes_true(60s, () => night.tab.is_visible("Would grant a wish"))
  expect text_of(night.tab, "#nearest, #seen") == "The Bishop of Snood|Colonel Bluster"
  night.tab.press("space")
  expect night.crush_of("The Bishop of Snood") == "Colonel Bluster"
  expect night.standing() == "Granted"
}

// A browser that's killed can undo a minute of what was saved, in any area but :unsent.
fn kill_after(tab: BrowserTab, steps: fn()) {
  before = Map.of(tab.stored_keys(:local), key => (key, tab.stored(:local, key)))
  steps()
  wait(1s)
  for key in tab.stored_keys(:local) {
    tab.store(:local, key, before.get(key) else none, is_heard: false)
  }

  tab.reload()
  wait(1s)
}

test "whatever was saved before, it's all there with the new win after a kill or a reload" {
  set_time_limit(4m)

  // These are as the game saved them before a win could outlast a kill, and before there were
  // wishes.
  (hearts, balls, before, after) = each(
    (`{"ratings":{"soiree":2}}`, some(`{"balls":["soiree"]}`), "0 2* 0 0 0", "3* 2* 0 0 0"),
    (`{"ratings":{"vicarage":1,"royal":3}}`, none, "1 0 0 0 3", "3* 0 0 0 3"),
  )
  is_killed = each(true, false)
  tab = open_with_seed(5)
  tab.store(:local, "diary", hearts)
  tab.store(:local, "rosettes", balls)
  tab.reload()
  expect season(tab) == before
  night = begin_in(tab, :vicarage, 5)
  _ = night.splash("AB BC CD")
  if is_killed {
    kill_after(tab, () => { _ = night.splash("DA") })
  } else {
    _ = night.splash("DA")
    tab.reload()
  }

  expect season(tab) == after
}

test "a rosette that outlasted a kill counts toward the farewell, which still comes just once" {
  set_time_limit(4m)
  (outlasted, is_the_last) =
    each((`{"balls":["royal"]}`, true), (`{"balls":["royal","vicarage"]}`, false))
  tab = open_with_seed(5)
  tab.store(:local, "rosettes", `{"balls":["soiree","regimental","winter"]}`)
  tab.store(:unsent, "lasting-rosettes", outlasted)
  night = begin_in(tab, :vicarage, 5)
  _ = night.splash("AB BC CD DA")
  expect night.read_paper() == "3 of 3 hearts, Rosette earned, yes"
  expect night.has_farewell() == is_the_last
}
