import random
import ./party { Party }
import ./testing/nights { arrange, let_pass }
import ./things { Thing }

// Moves the guests with no waiter making his rounds, since he'd hold some up and wave others back.
fn mingle(edit floor: Floor, hearts: Hearts, from: Int, to: Int) {
  var rng = random.new(from)
  for step in from * 60..to * 60 {
    move_cat(edit floor, F64(step) * step_seconds)
    move_guests(edit floor, hearts, none, edit rng, F64(step) * step_seconds)
    make_room(edit floor)
  }
}

test "free guests mill about, and stay in the room" {
  party = Party(:royal, 1)
  var floor = copy party.floor
  var farthest = List.filled(12, 0.0)
  start = each(0..3)
  for second in start..start + 12 {
    mingle(edit floor, party.hearts, second, second + 1)
    for guest, person in floor.guests {
      farthest[guest] =
        max(farthest[guest], person.position.distance_to(party.floor.guests[guest].position))
      expect person.position.length() < floor_radius
    }
  }

  expect farthest.all(distance => distance > 40.0)
}

test "a smitten guest keeps up with whatever they adore" {
  thing =
    each(Thing.guest(3), Thing.prop(:coat_rack), Thing.prop(:swan), Thing.prop(:cat), Thing.waiter)
  var party = Party(:royal, 1)
  arrange(edit party, 0, thing)
  var floor = copy party.floor
  mingle(edit floor, party.hearts, 0, 10)
  for second in 10..25 {
    mingle(edit floor, party.hearts, second, second + 1)
    beloved = floor.disc_of(thing) else panic("it isn't here")
    expect floor.guests[0].position.distance_to(beloved.center) < 120.0
  }
}

test "the cat prowls to every side of the room" {
  var party = Party(:royal, 1), corners = Set<(Bool, Bool)>()
  for _ in 0..30 {
    let_pass(edit party, 1)
    cat = party.floor.props[:cat]
    corners.add((cat.x > 0.0, cat.y > 0.0))
  }

  expect corners.size == 4
}

fn turn_between(from: F64, to: F64) -> F64 { (to - from + pi).floor_mod(tau) - pi }

test "everyone in a line of twelve follows the one that they adore, and looks at them" {
  var party = Party(:royal, each(0..3))
  head = each(0, 11)
  line = List.filled_by(12, place => (head - place).abs())
  for place in 1..12 { arrange(edit party, line[place], :guest(line[place - 1])) }
  var floor = copy party.floor
  mingle(edit floor, party.hearts, 0, 15)
  for second in 15..30 {
    mingle(edit floor, party.hearts, second, second + 1)
    for place in 1..12 {
      admirer = floor.guests[line[place]]
      ahead = floor.guests[line[place - 1]].position - admirer.position
      expect ahead.length() < 120.0
      expect turn_between(admirer.facing, ahead.angle()).abs() < 0.3
    }
  }
}

test "a loop that's smaller than the party dances too, round its own middle" {
  size = each(2, 3, 5)
  var party = Party(:regimental, 1)
  for guest in 0..size { arrange(edit party, guest, :guest((guest + 1) % size)) }
  var floor = copy party.floor, turned = 0.0
  mingle(edit floor, party.hearts, 0, 10)
  for second in 10..20 {
    before = (floor.guests[1].position - floor.guests[0].position).angle()
    mingle(edit floor, party.hearts, second, second + 1)
    turned += turn_between(before, (floor.guests[1].position - floor.guests[0].position).angle())
  }

  expect turned > tau
}

test "a guest who adores the wallpaper goes to it" {
  var party = Party(:vicarage, 1)
  arrange(edit party, 0, :wallpaper)
  let_pass(edit party, 6)
  expect party.floor.guests[0].position.length() > 290.0
}

test "the whole ring dances round the middle, with each guest just behind their beloved" {
  var party = Party(:regimental, 1)
  order = [0, 5, 2, 7, 4, 1, 6, 3, 0]
  for i in 0..8 { arrange(edit party, order[i], :guest(order[i + 1])) }
  let_pass(edit party, 6)
  before = party.floor.guests[0].position
  for i in 0..8 {
    here = party.floor.guests[order[i]].position
    next = party.floor.guests[order[i + 1]].position
    expect here.length().is_near(130.0, 10.0)
    expect (next.angle() - here.angle()).floor_mod(tau).is_near(tau / 8.0, 0.1)
  }

  let_pass(edit party, 1)
  expect party.floor.guests[0].position.distance_to(before) > 80.0
}
