// How the guests move: the free ones mill about, the smitten follow, and closed loops dance.
import math { pi, tau }
import random { Rng }
import ./floor { Disc, Floor, Person, floor_radius, person_radius }
import ./hearts { Hearts }
import ./matchmaking { admirer_count }
import ./vector { Vector, turn_toward }

// The party moves in short, equal steps, so that it plays the same on every screen.
pub const step_seconds = 1.0 / 60.0

// Speeds are in floor units a second.
const strolling_speed = 50.0
const running_speed = 200.0
const turning_speed = 7.0
const following_gap = 60.0
const personal_space = 18.0

// Moves everyone by one step, except a guest who's busy with the waiter.
pub fn move_guests(edit floor: Floor, hearts: Hearts, busy: Int?, edit rng: Rng, seconds: F64) {
  require floor.guests.size == hearts.crushes.size
  claim floor.guests.size == old floor.guests.size

  for guest in 0..floor.guests.size {
    if busy == guest { continue }
    var person = floor.guests[guest]
    circle = hearts.loop_through(guest)
    match hearts.crushes[guest] {
      none => mill(edit person, floor, admirer_count(hearts, :guest(guest)) > 0, edit rng)
      some(:wallpaper) => admire_wallpaper(edit person)
      some(thing) => {
        beloved = floor.disc_of(thing) else panic("a guest adores something that isn't here")
        if not circle.is_empty() {
          approach(edit person, place_in_dance(floor, circle))
        } else if thing is :prop(prop) and prop != :cat {
          serenade(edit person, beloved, seconds + F64(guest) * 2.0)
        } else {
          follow(edit person, beloved)
        }

        face(edit person, (beloved.center - person.position).angle())
      }
    }

    floor.guests[guest] = person
  }
}

pub fn walk(edit person: Person, velocity: Vector) {
  person.position += velocity * step_seconds
  person.stride += velocity.length() * step_seconds
}

fn approach(edit person: Person, place: Vector) {
  walk(edit person, ((place - person.position) * 3.5).limited_to(running_speed))
}

fn face(edit person: Person, angle: F64) {
  person.facing = turn_toward(person.facing, angle, turning_speed * step_seconds)
}

fn mill(edit person: Person, floor: Floor, is_leading: Bool, edit rng: Rng) {
  person.patience -= step_seconds
  if person.patience <= 0.0 {
    person.goal = roomy_spot(floor, person.position.angle(), is_leading, edit rng)
    person.patience = 2.5 + 2.0 * rng.float()
  }

  ahead = person.goal - person.position
  if ahead.length() < 4.0 { return }
  heading = ahead.with_length(1.0) + shyness(floor, person.position)
  walk(edit person, heading.with_length(strolling_speed))
  face(edit person, heading.angle())
}

// A stroller steers round the others, and gives the waiter's stop a wide berth, or it would be a
// jam.
fn shyness(floor: Floor, position: Vector) -> Vector {
  var push = Vector {}
  for other in floor.guests + [floor.waiter] {
    away = position - other.position
    push += away.with_length(max(0.0, 1.0 - away.length() / 150.0))
  }

  push
}

// Picks the least crowded of a few places, so that the party spreads over the floor. The leader of
// a line always goes the same way round, which bends the line and keeps it from tangling.
fn roomy_spot(floor: Floor, angle: F64, is_leading: Bool, edit rng: Rng) -> Vector {
  var best = Vector {}, most_room = -1.0
  for _ in 0..6 {
    turn = if is_leading { -0.6 - 0.9 * rng.float() } else { 3.6 * rng.float() - 2.0 }
    spot = Vector.polar(angle + turn, 120.0 + 135.0 * rng.float())
    room = floor.guests.sum(
      other => min(spot.distance_to(other.position), 170.0)
        + min(spot.distance_to(other.goal), 170.0)
    )
    if room > most_room { (best, most_room) = (spot, room) }
  }

  best
}

fn follow(edit person: Person, beloved: Disc) {
  ahead = beloved.center - person.position
  if ahead.length() <= following_gap { return }
  approach(edit person, beloved.center - ahead.with_length(following_gap))

  // Followers cut corners, so a long line would wind itself into a knot in the middle.
  crowding = max(0.0, 180.0 - person.position.length())
  walk(edit person, person.position.with_length(crowding * 0.4))
}

// Furniture doesn't go anywhere, so its suitors pace to and fro in front of it.
fn serenade(edit person: Person, prop: Disc, seconds: F64) {
  angle = prop.center.angle() + pi + 0.7 * (seconds * 0.9).sin()
  hurry_to(edit person, prop.center + Vector.polar(angle, prop.radius + 40.0))
}

fn admire_wallpaper(edit person: Person) {
  angle = person.position.angle()
  hurry_to(edit person, Vector.polar(angle - 0.04, floor_radius - person_radius - 4.0))
  face(edit person, angle - 0.7)
}

fn hurry_to(edit person: Person, place: Vector) {
  walk(edit person, ((place - person.position) * 3.5).limited_to(2.0 * strolling_speed))
}

// Finds where the first guest of a loop should be. The loop spreads into a circle with each guest
// just behind their beloved, and aiming a little ahead keeps it turning.
fn place_in_dance(floor: Floor, circle: [Int]) -> Vector {
  count = F64(circle.size)
  var middle = Vector {}
  for guest in circle { middle += floor.guests[guest].position / count }

  var bearing = Vector {}
  for i, guest in circle {
    bearing += Vector.polar((floor.guests[guest].position - middle).angle() - tau * F64(i) / count)
  }

  if circle.size == floor.guests.size {
    return Vector.polar(bearing.angle() + 0.3, 60.0 + 9.5 * count)
  }

  radius = 14.0 + 9.5 * count
  center = middle.with_length(middle.length().clamp(90.0, max(90.0, 230.0 - radius)))
  center + Vector.polar(bearing.angle() + 0.35, radius)
}

// Guests step out of each other's way, and keep clear of the waiter, the props and the wall.
pub fn make_room(edit floor: Floor) {
  claim floor.guests.size == old floor.guests.size

  things = floor.things()
  for guest in 0..floor.guests.size {
    var position = floor.guests[guest].position
    for thing in things {
      if thing == :guest(guest) { continue }
      disc = floor.disc_of(thing) else continue
      position = nudged_out(position, disc.center, disc.radius + person_radius + personal_space)
    }

    floor.guests[guest].position = position.limited_to(floor_radius - person_radius)
  }
}

// The nudge is soft, so that two who meet head on can squeeze past.
pub fn nudged_out(position: Vector, center: Vector, clearance: F64) -> Vector {
  away = position - center
  overlap = clearance - away.length()
  if overlap <= 0.0 { return position }
  position + Vector.polar(away.angle() + 0.3, min(overlap * 0.25, 4.0))
}

// The cat, if there is one, prowls in and out among the guests.
pub fn move_cat(edit floor: Floor, seconds: F64) {
  claim identical(floor.guests, old floor.guests)

  if edit floor.props.get(:cat) is some(cat) {
    cat = Vector.polar(seconds * 0.22, 150.0 - 70.0 * (seconds * 0.37).cos())
  }
}
