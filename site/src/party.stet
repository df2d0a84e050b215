// One night at one ball. Two things can happen in it: a `splash`, which alone can change who adores
// what, and a `step`, which lets a moment pass.
import math { pi, tau }
import random { Rng }
import ./cast { Character }
import ./diary { Rating }
import ./floor { Floor, Person }
import ./footwork { step_seconds }
import ./hearts { Hearts }
import ./matchmaking
import ./season { Ball }
import ./things { Thing }
import ./vector { Vector }
import ./waiter { Rounds }
import ./wishes { Effect, Wish }

part proofs/forgiving

// A press is forgiven for this long after a gold gaze ends.
const allowance_seconds = 0.25

// What the player is shown: the nearest `guest`, and what's first in their sight. It `is_gold` if
// that's a good match, and `stake` is what falling for it would do for the hostess.
pub data Gaze { guest: Int, seen: Thing, is_at_tray: Bool, is_gold: Bool, stake: Effect? }

// `ends` is when the gaze ended, or will end if it lasts no longer.
type GoldGaze { guest: Int, other: Int, ends: F64 }

pub data Splash { guest: Int, thing: Thing, seconds: F64 }
pub type Ending = ring_closed | potion_spent | dawn

pub type Party {
  pub readonly ball: Ball,
  pub readonly roster: List<Character>,
  pub readonly wishes: List<Wish>,
  pub readonly floor: Floor,
  pub readonly hearts: Hearts,
  pub readonly splashes: List<Splash> = [],
  pub readonly seconds: F64 = 0.0,
  pub readonly ending: Ending? = none,
  pub readonly good_matches: List<List<Int>>,
  pub readonly rounds: Rounds,
  latest_gold: GoldGaze? = none,
  rng: Rng,
}
  claim @floor.guests.size == @hearts.crushes.size > 0
  claim @hearts.crushes.size == @ball.guest_count
  // The night is won when every guest is in one ring, and only then.
  claim (@ending == Ending.ring_closed) == @hearts.is_one_ring()
  // Nobody pours more potion than there is.
  claim @splashes.size <= @ball.drops and (@splashes.size < @ball.drops or @ending is not none)
  // Otherwise the night lasts until the potion or the time has run out, and no longer.
  claim if @ending == Ending.potion_spent { @splashes.size == @ball.drops }
  claim if @ending == Ending.dawn { @seconds >= @ball.seconds }
  claim if @ending is none { @seconds < @ball.seconds }
  // Every splash landed on a guest, and what each guest adores is what their last splash showed
  // them.
  claim every splash in @splashes { 0 <= splash.guest < @hearts.crushes.size }
  claim every guest, crush in @hearts.crushes { crush == history(@splashes, guest).last() }
  // The hints are never out of date, and nor is the gaze that a late press would take.
  claim matchmaking.is_advice_for(@good_matches, @hearts)
  claim if @latest_gold is some(gold) { matchmaking.would_help(@hearts, gold.guest, gold.other) }
  // No guest is named in two wishes, and there's a ring of the whole party that grants them all.
  claim wishes.name_different_guests(@wishes, @ball.guest_count)
  claim wishes.can_all_be_granted(@wishes, @ball.guest_count)

// Lists all that a guest has fallen for, from first to last.
pub spec fn history(splashes: [Splash], guest: Int) -> [Thing] {
  splashes.filter(splash => splash.guest == guest).map(splash => splash.thing)
}

pub fn Party.new(ball: Ball, seed: Int, has_hostess: Bool = true) -> Party {
  claim result.ball == ball and result.seconds == 0.0
  claim result.splashes.is_empty() and result.ending is none and result.latest_gold is none
  claim result.wishes == if has_hostess { wishes.draw(ball, seed) } else { [] }

  var rng = random.new(seed)
  guests = List.filled_by(ball.guest_count, guest => arrival(guest, ball.guest_count))
  at_the_door = Person { position: Vector { y: 232.0 }, facing: pi }
  hearts = Hearts(ball.guest_count)
  roster = rng.sample(Character.all, ball.guest_count)
  Party {
    ball,
    roster,
    rng,
    wishes: if has_hostess { wishes.draw(ball, seed) } else { [] },
    floor: Floor { guests, waiter: at_the_door, props: ball.props() },
    good_matches: matchmaking.good_matches(hearts),
    rounds: Rounds(ball.guest_count),
    hearts,
  }
}

// The guests start out evenly spread, with a gap in front of the waiter.
fn arrival(guest: Int, guest_count: Int) -> Person {
  angle = pi / 2.0 + tau * (F64(guest) + 1.0) / (F64(guest_count) + 1.0)
  Person {
    position: Vector.polar(angle, if guest % 2 == 0 { 215.0 } else { 150.0 }),
    facing: angle + 2.0,
  }
}

// Splashes the guest who's nearest the waiter. Once the night is over, it does nothing.
pub fn Party.splash(edit self) -> Splash? {
  claim (result is none) == (old @ending is not none)
  claim if result is none { identical(self, old self) }
  claim @ball == old @ball and identical(@seconds, old @seconds) and identical(@wishes, old @wishes)
  claim if result is some(splash) {
    0 <= splash.guest < @floor.guests.size
      and (not any guest in 0..@floor.guests.size {
        @floor.distance_from_waiter(guest) < @floor.distance_from_waiter(splash.guest)
      })
  }

  // Late or not, the guest falls for the nearest thing in their line of sight as the drop lands.
  claim if result is some(splash) { @floor.is_first_in_sight(splash.guest, splash.thing) }

  // After a late press the guest has looked back. Otherwise nobody has stirred.
  claim if result is some(splash) and old @looking_back() is not none {
    old @latest_gold is some(gold)
      and splash.thing == :guest(gold.other)
      and identical(@floor, (old @floor).with_look(splash.guest, gold.other))
  } else {
    identical(@floor, old @floor)
  }

  // Whoever presses on gold or on a tick gets what they were shown, whatever came just before.
  claim if result is some(splash) and (old @gaze().is_gold or old @gaze().stake == Effect.grants) {
    (old @floor).is_first_in_sight(splash.guest, splash.thing)
  }

  claim if result is not none { @latest_gold is none }
  claim if result is some(splash) {
    every guest, crush in @hearts.crushes {
      if guest == splash.guest {
        crush == splash.thing
      } else {
        crush == old @hearts.crushes[guest]
      }
    }
  }

  claim if result is some(splash) { identical(@splashes, old @splashes + [splash]) }
  claim if result is not none and (old @gaze().is_gold or old @looking_back() is not none) {
    matchmaking.splashes_needed(@hearts) < matchmaking.splashes_needed(old @hearts)
  }

  // For the guest at the tray, what was said of the wishes is just what comes about.
  claim if result is some(splash)
      and old @rounds.guest_at_tray() == splash.guest
      and old @looking_back() is none {
    (old @gaze().stake == Effect.grants) == wishes.is_newly_granted(@wishes, old @hearts, @hearts)
      and (old @gaze().stake == Effect.spoils)
        == wishes.is_newly_granted(@wishes, @hearts, old @hearts)
  }

  if @ending is not none { return none }
  guest = @floor.nearest_guest()
  if @looking_back() is some(turned) { @floor = turned }
  splash = Splash { guest, thing: @floor.first_in_sight(guest), seconds: @seconds }
  @latest_gold = none
  @hearts.fall_for(guest, splash.thing)
  @splashes.push(splash)
  @good_matches = matchmaking.good_matches(@hearts)
  @rounds.note_splash(guest)
  if @splashes.size == @ball.drops { @ending = :potion_spent }
  if @hearts.is_one_ring() { @ending = :ring_closed }
  splash
}

// Lets a moment pass. The dancing goes on after the night has been decided.
pub fn Party.step(edit self) {
  claim identical(@hearts, old @hearts) and identical(@splashes, old @splashes)
  claim if old @ending is not none { @ending == old @ending }
  claim @ball == old @ball and identical(@seconds, old @seconds + step_seconds)
  claim identical(@wishes, old @wishes)

  // Only a gold gaze is remembered, and only the latest.
  claim if @gaze().is_gold {
    @latest_gold is some(gold)
      and @is_showing(gold)
      and identical(gold.ends, @seconds + step_seconds)
  } else {
    identical(@latest_gold, old @latest_gold)
  }

  @seconds += step_seconds
  footwork.move_cat(edit @floor, @seconds)
  footwork.move_guests(edit @floor, @hearts, @rounds.guest_at_tray(), edit @rng, @seconds)
  footwork.make_room(edit @floor)
  @rounds.step(edit @floor, @good_matches, @wishes, @hearts, @ball.glance)
  if @ending is none and @seconds >= @ball.seconds { @ending = :dawn }

  // A gold gaze is kept for a late press, and there can only be one at the tray.
  if @rounds.guest_at_tray() is none { return }
  gaze = @gaze()
  if gaze.is_gold and gaze.seen is :guest(other) {
    @latest_gold = GoldGaze { guest: gaze.guest, other, ends: @seconds + step_seconds }
  }
}

// Only the guest at the tray gets gold, or a word on the wishes. A splash in passing may do as
// well, but the chance is gone too soon to be worth pointing out.
pub fn Party.gaze(self) -> Gaze {
  claim result.guest == @floor.nearest_guest()
    and result.seen == @floor.first_in_sight(result.guest)
  claim result.is_at_tray == (@rounds.guest_at_tray() == result.guest)
  claim result.is_gold
    == (result.is_at_tray
      and result.seen is :guest(other)
      and matchmaking.would_help(@hearts, result.guest, other))

  guest = @floor.nearest_guest()
  seen = @floor.first_in_sight(guest)
  is_at_tray = @rounds.guest_at_tray() == guest
  Gaze {
    guest,
    seen,
    is_at_tray,
    is_gold: is_at_tray and seen is :guest(other) and @good_matches[guest].has(other),
    stake: if is_at_tray { @effect_on_wishes(guest, seen) } else { none },
  }
}

// Says what it would do for the hostess if a guest fell for a thing.
fn Party.effect_on_wishes(self, guest: Int, thing: Thing) -> Effect? {
  proved require 0 <= guest < @hearts.crushes.size
  proved require if thing is :guest(other) { other != guest and 0 <= other < @hearts.crushes.size }

  wish = try @wishes.first_where(wish => wish.names(guest))
  var after = copy @hearts
  after.fall_for(guest, thing)
  if wish.is_granted(after) == wish.is_granted(@hearts) { return none }
  if wish.is_granted(after) { :grants } else { :spoils }
}

// This is the gaze that's gold just now.
spec fn Party.is_showing(self, gold: GoldGaze) -> Bool {
  @gaze().is_gold and @gaze().guest == gold.guest and @gaze().seen == :guest(gold.other)
}

// If a press now would be late, this gives the room with the guest turned to look back.
fn Party.looking_back(self) -> Floor? {
  claim (result is not none)
    == (@latest_gold is some(gold)
      and gold.guest == @floor.nearest_guest()
      and @seconds - gold.ends <= 0.25 + step_seconds / 2.0
      and not @gaze().is_gold
      and @gaze().stake != Effect.grants
      and @floor.with_look(gold.guest, gold.other).first_in_sight(gold.guest) == :guest(gold.other))
  claim if result is some(turned) and @latest_gold is some(gold) {
    identical(turned, @floor.with_look(gold.guest, gold.other))
  }

  gold = try @latest_gold

  // The extra half step keeps rounding from deciding the last moment.
  is_soon_enough = @seconds - gold.ends <= allowance_seconds + step_seconds / 2.0
  if not is_soon_enough { return none }
  now = @gaze()
  if now.guest != gold.guest or now.is_gold or now.stake == Effect.grants { return none }
  turned = @floor.with_look(gold.guest, gold.other)
  if turned.first_in_sight(gold.guest) == :guest(gold.other) { turned } else { none }
}

pub fn Party.drops_left(self) -> Int {
  claim result >= 0 and result + @splashes.size == @ball.drops

  @ball.drops - @splashes.size
}

// The clock stops at the splash that ends the night, though the dancing goes on.
pub fn Party.seconds_left(self) -> F64 {
  if @ending is none or @ending == Ending.dawn { return max(@ball.seconds - @seconds, 0.0) }
  @ball.seconds - (@splashes.last()?.seconds else 0.0)
}

// A closed ring earns one heart, or two with no more than two drops wasted, or three with none.
pub fn Party.rating(self) -> Rating {
  spec wasted = @splashes.size - @hearts.crushes.size
  claim (result > 0) == @hearts.is_one_ring()
  claim (result > 1) == (@hearts.is_one_ring() and 0 <= wasted <= 2)
  claim (result > 2) == (@hearts.is_one_ring() and wasted == 0)

  if @ending != Ending.ring_closed { return 0 }
  match @splashes.size - @ball.guest_count {
    0 => 3
    1 | 2 => 2
    else => 1
  }
}

// The rosette is for closing the ring with every wish granted, however many drops it took.
pub fn Party.earns_rosette(self) -> Bool {
  claim result == (@hearts.is_one_ring() and every wish in @wishes { wish.is_granted(@hearts) })

  // It never comes without a heart, or to a night that's still going on.
  claim if result { @rating() > 0 and @ending is not none }

  @ending == Ending.ring_closed and @wishes.all(wish => wish.is_granted(@hearts))
}
