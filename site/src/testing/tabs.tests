// Helpers for tests that play on the page.
import test_tabs { BrowserTab, becomes_true, css, open_blank_tab, open_tab, wait }
import ../party { Party }
import ../season { Ball }
import ../words { capitalized }
import ./nights { lettered }

// The words beside Splash say this while the gaze is gold.
pub const gold: Text = "Sees a good match"

// Opens the invitation. Every frame has to be drawn, so a low rate makes a night quick to play.
pub fn open_game(seed: Int? = none, frame_rate: Int = 10) -> BrowserTab {
  tab = open_tab(address_for(seed))
  tab.set_frame_rate(frame_rate)
  tab
}

pub fn open_on_phone(
  width: Int = 390,
  height: Int = 664,
  seed: Int? = none,
  frame_rate: Int = 10,
) -> BrowserTab {
  tab = open_blank_tab()
  tab.add_touch_screen()
  tab.resize(width, height)
  tab.set_frame_rate(frame_rate)
  tab.visit(address_for(seed))
  tab
}

fn address_for(seed: Int?) -> Text {
  if seed is some(number) { "/?seed={number}" } else { "/" }
}

// Goes from the invitation to the hostess's card.
pub fn open_card(tab: BrowserTab, ball: Ball) -> ignorable BrowserTab {
  tab.click(css(".ball", showing: ball.title))
  tab
}

// Gives the hostess's card a moment, and then starts play.
pub fn leave_card(tab: BrowserTab) {
  wait(500ms)
  expect tab.is_visible("Very good, madam")
  tab.press("space")
}

// Goes from the invitation into play, `until` a time that's counted from the start of play. By half
// a second, presses count.
pub fn start_ball(
  tab: BrowserTab,
  ball: Ball,
  until: Duration = 500ms,
  by_touch: Bool = false,
) -> ignorable BrowserTab {
  if by_touch {
    tab.tap(css(".ball", showing: ball.title))
    wait(500ms)
    tab.tap("Very good, madam")
  } else {
    leave_card(open_card(tab, ball))
  }

  wait(until)
  tab
}

pub fn take_gold_gazes(tab: BrowserTab, count: Int) {
  for _ in 0..count {
    expect becomes_true(60s, () => tab.is_visible(gold))
    tab.press("space")
  }
}

// "AB BC" splashes A while A sees B at the tray, and then B while B sees C, by the letters of
// `lettered`. It needs a seed where those guests soon come to the tray. This gives what the words
// beside Splash said each time.
pub fn splash_all(tab: BrowserTab, splashes: Str) -> List<Text> {
  party = party_as_it_began(tab)
  var said = List<Text>()
  for pair in splashes.words() {
    names = pair.bytes.map(letter => capitalized(party.roster[lettered(party, letter)].name))
    expect becomes_true(
      60s,
      () => tab.texts(css("#nearest, #seen")) == names and advice(tab) != "Is looking at",
    )
    said.push(advice(tab))
    tab.press("space")
  }

  said
}

fn party_as_it_began(tab: BrowserTab) -> Party {
  title = text_of(tab, "h1")
  ball = Ball.all.first_where(ball => ball.title == title) else panic("no ball has begun")
  seed = tab.address().strip_prefix("/?seed=")?.to_int() else panic("the tab has no seed")
  Party(ball, seed)
}

// Pours every drop that's left, all at once.
pub fn empty_the_glass(tab: BrowserTab) {
  drops = text_of(tab, "#drops").cut(' ').0.to_int() else panic("the potion has no score")
  for _ in 0..drops { tab.press("space") }
  expect text_of(tab, "#drops") == "0 drops" and tab.is_visible("That was the last drop.")
}

// Waits for the paper to come, which takes longer after a win, and then for it to spin in.
pub fn wait_for_paper(tab: BrowserTab) {
  is_won = tab.is_visible("The ring is closed, and everybody dances!")
  expect becomes_true(if is_won { 7s } else { 3s }, () => tab.is_visible("The Morning Tattler"))
  wait(1s)
}

pub fn text_of(tab: BrowserTab, selector: Str) -> Text { tab.texts(css(selector)).join("|") }

// Gives what the words beside Splash say of the gaze, and of any wish that's at stake.
pub fn advice(tab: BrowserTab) -> Text { text_of(tab, ".controls p:last-child small, #stake") }

// Gives what the dance card says of each wish.
pub fn standing(tab: BrowserTab) -> Text { text_of(tab, ".dance-card .wishes small") }

pub fn crush_of(tab: BrowserTab, name: Str) -> Text {
  rows = tab.texts(css(".guests li"))
  rows.filter_map(row => Text(try row.strip_prefix("{name} adores "))).join("|")
}

// Waits for the paper, and gives its hearts, its rosette and whether each wish was granted. The
// copied column has to say the same of the wishes, and of any farewell.
pub fn read_paper(tab: BrowserTab) -> Text {
  wait_for_paper(tab)
  tab.click("Copy the column")
  expect becomes_true(1s, () => tab.is_visible("Copied"))
  copied = tab.copied() else ""
  expect tab.texts(css("#hostess, .reports li")).all(line => copied.contains(line))
  expect copied.contains("hung up his tray") == has_farewell(tab)

  marks = ["rating", "rosette"].map(
    mark => tab.attribute(css(":is(.review, .hostess) .{mark}"), "aria-label") else "none"
  )
  reports = tab.texts(css(".reports li")).map(report => {
    if report.contains(" was granted.") {
      "yes"
    } else if report.contains(" was not granted.") {
      "no"
    } else {
      report
    }
  })

  "{marks.join(", ")}, {reports.join(", ")}"
}

pub fn has_farewell(tab: BrowserTab) -> Bool { tab.is_visible("Farewell to the waiter of the age") }

// Gives each ball's hearts, with a star for its rosette, as the invitation shows them.
pub fn winnings(tab: BrowserTab) -> Text {
  var marks = List<Text>()
  for place in 1..=5 {
    rating = tab.attribute(css(".ball:nth-of-type({place}) .rating"), "aria-label") else "none"
    rosette = tab.attribute(css(".ball:nth-of-type({place}) .rosette"), "aria-label")
    hearts = rating.strip_suffix(" of 3 hearts") else panic("{rating} isn't a rating")
    marks.push(hearts + if rosette == "Rosette earned" { "*" } else { "" })
  }

  marks.join(" ")
}
