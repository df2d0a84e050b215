// These run a twin of the page's party, and read the canvas at the places where things should be.
import test_tabs { BrowserTab, TestColor, becomes_true, css, wait }
import ./art/camera { Camera }
import ./demo
import ./party { Party }
import ./season { Ball }
import ./testing/nights { party_at }
import ./testing/tabs { empty_the_glass, leave_card, open_game, start_ball, wait_for_paper }
import ./things { Thing }
import ./vector { Vector }
import ./wishes { Effect }
import ./words { capitalized, name_of }

with test_tabs

type Twins { tab: BrowserTab, party: Party }

fn Twins.new(ball: Ball = :vicarage, seed: Int = 1) -> Twins {
  tab = open_game(seed: seed)
  tab.set_reduced_motion(true)
  Twins { tab: start_ball(tab, ball), party: party_at(ball, seed, 0.5) }
}

fn Twins.next_frame(edit self) {
  wait(100ms)
  for _ in 0..6 { @party.step() }
}

// Gives up after half a minute of the party's time, and says what never came.
fn Twins.wait_for(edit self, description: Str, is_wanted: fn(Party) -> Bool) {
  for _ in 0..300 {
    if is_wanted(@party) { return }
    @next_frame()
  }

  panic("half a minute went by without {description}")
}

// The words beside the button have to agree with the twin, whose rules are the proved ones.
fn Twins.splash(edit self) {
  guest = @party.floor.nearest_guest()
  names = [Thing.guest(guest), @party.floor.first_in_sight(guest)].map(
    thing => capitalized(name_of(@party, thing))
  )
  expect @tab.texts(css("#nearest, #seen")) == names
  expect @tab.is_visible("Sees a good match") == @party.gaze().is_gold
  @tab.press("space")
  _ = @party.splash()
}

fn Twins.place(self, guest: Int) -> Vector { @party.floor.guests[guest].position }

fn Twins.color_at(self, place: Vector, height: F64 = 0.0) -> TestColor {
  box = @tab.bounding_box(css("#ballroom"))
  camera = Camera.fitting(box.width, box.height)
  pixel = camera.origin + camera.project(place, height: height) * camera.scale
  @tab.color_at(css("#ballroom"), pixel.x, pixel.y)
}

// Waits until the hearts that travel along the ribbons are well clear of their middles.
fn Twins.wait_for_bare_ribbons(edit self) {
  @next_frame()
  @wait_for("bare ribbons", party => (party.seconds * 0.8 + 0.2).floor_mod(1.0) < 0.4)
}

fn Twins.ribbon_color(self, from: Vector, to: Vector) -> Text {
  hex(@color_at((from + to) / 2.0, height: 18.0))
}

// The dancers hide some of the ribbons, so each is read as the dance turns it into view.
fn Twins.expect_ribbons(edit self, guests: [Int], color: Str) {
  var unread = Set.of(guests)
  for _ in 0..20 { @next_frame() }
  for _ in 0..15 {
    if unread.is_empty() { break }
    @wait_for_bare_ribbons()
    for guest in copy unread {
      beloved = @party.hearts.sweetheart(guest) else panic("a match has come undone")
      (from, to) = (@place(guest), @place(beloved))
      if is_covered(@party, (from + to) / 2.0, 35.0) { continue }
      expect @ribbon_color(from, to) == color
      _ = unread.swap_remove(guest)
    }
  }

  expect unread.is_empty()
}

fn hex(color: TestColor) -> Text { "#{color.r.hex(2)}{color.g.hex(2)}{color.b.hex(2)}" }

// This reads a sleeve, since a badge or a gold heart may cover the rest.
fn Twins.expect_guests_in_place(self) {
  for guest, character in @party.roster {
    expect hex(@color_at(@place(guest) + Vector { x: 10.0 }, height: 26.0)) == character.color
  }
}

test "the ballroom is painted" {
  set_time_limit(2m)
  tab = start_ball(open_game(), :vicarage)
  wait(100ms)
  box = tab.bounding_box(css("#ballroom"))
  expect tab.color_at(css("#ballroom"), box.width / 2.0, box.height / 2.0).a == 255
}

test "each guest is drawn where they stand, in their own color" {
  set_time_limit(2m)
  Twins().expect_guests_in_place()
}

test "a click on the party behind the invitation splashes nobody" {
  set_time_limit(2m)
  tab = open_game(seed: 1)
  tab.click(css("#ballroom"))
  var twins = Twins { tab, party: demo.new_party(1) }
  for _ in 0..8 { twins.next_frame() }
  twins.expect_guests_in_place()
}

test "the gaze is drawn the way that the nearest guest faces, and is gold for a good match" {
  set_time_limit(2m)
  var twins = Twins()
  is_gold = each(true, false)
  twins.wait_for(
    "an arrowhead in plain view",
    party => party.gaze().is_gold == is_gold and bare_arrowhead(party) is not none,
  )
  arrowhead = bare_arrowhead(twins.party) else panic("it was there a moment ago")
  expect is_painted(
    twins.color_at(arrowhead),
    if is_gold { (255, 214, 64) } else { (200, 220, 255) },
  )
}

// The arrow is painted a second time, faintly, and that blend can round down by one.
fn is_painted(color: TestColor, paint: (Int, Int, Int)) -> Bool {
  [paint.0 - color.r, paint.1 - color.g, paint.2 - color.b].all(gap => 0 <= gap <= 1)
}

test "a gaze that would grant a wish carries a tick, and one that would spoil it a cross" {
  set_time_limit(3m)
  (effect, ground) = each((Effect.grants, (143, 240, 188)), (Effect.spoils, (208, 31, 60)))
  var twins = if effect == :grants { Twins() } else { Twins(ball: :soiree, seed: 33) }
  twins.wait_for("a wish at stake", party => party.gaze().stake == effect)
  (floor, guest) = (twins.party.floor, twins.party.floor.nearest_guest())
  length = floor.sight_distance(guest, floor.first_in_sight(guest)) else panic("it's on a guest")
  middle = twins.place(guest) + Vector.polar(floor.guests[guest].facing, (length + 19.0) / 2.0)
  expect is_painted(twins.color_at(middle, height: 11.0), ground)

  // A cross covers this spot, and a tick doesn't.
  expect is_painted(twins.color_at(middle + Vector { x: -3.0 }, height: 3.0), ground)
    == (effect == :grants)
}

// Finds the head of the gaze's arrow, if it's holding still and nobody stands in front of it.
fn bare_arrowhead(party: Party) -> Vector? {
  guest = party.floor.nearest_guest()
  length = try party.floor.sight_distance(guest, party.floor.first_in_sight(guest))
  viewer = party.floor.guests[guest]
  head = viewer.position + Vector.polar(viewer.facing, length - 20.0)
  if is_covered(party, head, 35.0) or party.rounds.seconds_staring() < 0.3 { none } else { head }
}

fn is_covered(party: Party, place: Vector, half_width: F64) -> Bool {
  (party.floor.guests + [party.floor.waiter]).any(person => {
    (person.position.x - place.x).abs() < half_width and -45.0 < person.position.y - place.y < 170.0
  })
}

test "a ribbon runs to the coat rack in blue" {
  set_time_limit(2m)
  var twins = Twins()
  twins.wait_for(
    "a look at the coat rack",
    party => party.floor.first_in_sight(party.floor.nearest_guest()) == :prop(:coat_rack),
  )
  suitor = twins.party.floor.nearest_guest()
  twins.splash()
  twins.wait_for_bare_ribbons()
  expect twins.ribbon_color(twins.place(suitor), twins.party.floor.props[:coat_rack]) == "#9fc4ff"
}

test "a chain's ribbons are pink, and turn gold when it closes" {
  set_time_limit(4m)
  var twins = Twins()
  for made in 1..=4 {
    twins.wait_for("a gold gaze", party => party.gaze().is_gold)
    admirer = twins.party.floor.nearest_guest()
    twins.splash()
    if made == 1 {
      twins.wait_for_bare_ribbons()
      beloved = twins.party.hearts.sweetheart(admirer) else panic("the match wasn't made")
      expect twins.ribbon_color(twins.place(admirer), twins.place(beloved)) == "#ff5d9e"
    }
  }

  twins.expect_ribbons([0, 1, 2, 3], "#f2c14e")
}

// A couple dance so close that they hide their own ribbons, so those can't be read. They mostly
// hide their follower's too, and these three guests are chosen because theirs soon comes into view.
test "the ribbon of a guest who trails after the ring stays pink" {
  set_time_limit(8m)
  var twins = Twins()
  for (guest, other) in [(0, 3), (3, 0), (2, 3)] {
    twins.wait_for(
      "the next match",
      party => party.floor.nearest_guest() == guest
        and party.floor.first_in_sight(guest) == :guest(other),
    )
    twins.splash()
  }

  expect twins.party.hearts.ring() == [0, 3]
  twins.expect_ribbons([2], "#ff5d9e")
}

// Finds where the middle of a guest's gold heart is, at a height of 14.
fn Twins.heart_place(self, guest: Int) -> Vector {
  @place(guest)
    + Vector { x: if @party.wishes.any(wish => wish.names(guest)) { 16.0 } else { 0.0 } }
}

test "both guests of a wish wear its badge, in the shape of their part in it" {
  set_time_limit(2m)
  var twins = Twins(ball: :royal, seed: 3)
  for _ in 0..20 { twins.next_frame() }

  // Admiral Fathom must adore the Widow Thrice, and Professor Ibid has a feud. Only an arrow fills
  // its corner.
  for (guest, ground, is_arrow) in [
    (6, "#ffc2de", true), (0, "#ffc2de", false), (8, "#2a1526", false),
  ] {
    middle = twins.place(guest) + Vector { x: -7.0 }
    expect hex(twins.color_at(middle + Vector { x: -7.5 }, height: 14.0)) == ground
    expect (hex(twins.color_at(middle + Vector { x: -11.5 }, height: 22.0)) == ground) == is_arrow
  }
}

test "in a crowd, no gold heart or badge is painted over a face" {
  set_time_limit(2m)
  var twins = Twins(ball: :royal, seed: 3)
  favors = ["#ffd640", "#ffc2de", "#a8f0d4", "#bcd8ff", "#e0c4ff"]
  twins.wait_for("a gold gaze", party => party.gaze().is_gold)
  for _ in 0..6 {
    for guest in 0..12 {
      for height in [35.0, 45.0] {
        expect not favors.has(hex(twins.color_at(twins.place(guest), height: height)))
      }
    }

    for _ in 0..4 { twins.next_frame() }
  }
}

test "the good match that's in sight wears a gold heart" {
  set_time_limit(2m)
  var twins = Twins()
  twins.wait_for("a gold gaze", party => party.gaze().is_gold)
  :guest(seen) = twins.party.floor.first_in_sight(twins.party.floor.nearest_guest())
    else panic("a good match is a guest")
  expect hex(twins.color_at(twins.heart_place(seen), height: 14.0)) == "#ffd640"
}

test "after a pause, the room shows a good match as soon as the words do" {
  set_time_limit(2m)
  var twins = Twins()
  for _ in 0..2 {
    twins.tab.press("p")
    wait(100ms)
  }

  expect becomes_true(30s, () => twins.tab.is_visible("Sees a good match"))
  for _ in 0..300 {
    if twins.party.gaze().is_gold { break }
    for _ in 0..6 { twins.party.step() }
  }

  // The heart on a good match swells as the gaze reaches them, and only then covers this spot.
  :guest(seen) = twins.party.floor.first_in_sight(twins.party.floor.nearest_guest())
    else panic("a good match is a guest")
  expect hex(twins.color_at(twins.heart_place(seen) + Vector { x: 11.0 }, height: 21.0))
    == "#ffd640"
}

// Reads the colors along the path that the waiter takes as a ball opens.
fn Twins.view_of_doorway(self) -> List<Text> {
  List.filled_by(16, i => hex(@color_at(Vector { x: F64(i) * -10.0, y: 225.0 }, height: 25.0)))
}

// If the room goes on changing once the party has stopped, it wasn't showing what a press acts on.
test "however play began, the room that's on show is the party as it stands" {
  set_time_limit(2m)
  twins = Twins()
  way_in = each(
    List<Text>(),
    ["Pause", "Carry on"],
    ["Pause", "Start this ball again"],
    ["Pause", "Leave the ball", "Play The Vicarage Hop"],
    ["Play again"],
  )
  if way_in == ["Play again"] {
    empty_the_glass(twins.tab)
    wait_for_paper(twins.tab)
  }

  for button in way_in {
    twins.tab.press_in(button, "enter")
    if twins.tab.is_visible("Very good, madam") { leave_card(twins.tab) }
    wait(300ms)
  }

  // This stops straight after a frame. A `wait` would add some that take no time, and hide a lag.
  (earlier, clock) = (twins.view_of_doorway(), twins.tab.texts(css("#time")))
  expect becomes_true(2s, () => twins.tab.texts(css("#time")) != clock)
  latest = twins.view_of_doorway()
  expect latest != earlier
  twins.tab.press("p")
  wait(300ms)
  expect twins.view_of_doorway() == latest
}
