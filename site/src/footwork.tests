import ./party { Party, arrange, let_pass }
import ./things { Thing }

fn gap(party: Party, guest: Int, thing: Thing) -> F64 {
  disc = party.floor.disc_of(thing) else panic("it isn't here")
  party.floor.guests[guest].position.distance_to(disc.center)
}

test "free guests mill about, and stay in the room" {
  var party = Party(:royal, each(0..3))
  start = copy party.floor.guests
  let_pass(edit party, 12)
  for guest, person in party.floor.guests {
    expect person.position.distance_to(start[guest].position) > 40.0
    expect person.position.length() < floor_radius
  }
}

test "a smitten guest keeps up with whatever they adore" {
  thing =
    each(Thing.guest(3), Thing.prop(:coat_rack), Thing.prop(:swan), Thing.prop(:cat), Thing.waiter)
  var party = Party(:royal, 1)
  arrange(edit party, 0, thing)
  let_pass(edit party, 10)
  for _ in 0..15 {
    let_pass(edit party, 1)
    expect gap(party, 0, thing) < 120.0
  }
}

test "a guest who adores the wallpaper goes to it" {
  var party = Party(:vicarage, 1)
  arrange(edit party, 0, :wallpaper)
  let_pass(edit party, 6)
  expect party.floor.guests[0].position.length() > 290.0
}

test "the whole ring dances round the middle, with each guest just behind their beloved" {
  var party = Party(:regimental, 1)
  order = [0, 5, 2, 7, 4, 1, 6, 3, 0]
  for i in 0..8 { arrange(edit party, order[i], :guest(order[i + 1])) }
  let_pass(edit party, 6)
  before = party.floor.guests[0].position
  for i in 0..8 {
    here = party.floor.guests[order[i]].position
    next = party.floor.guests[order[i + 1]].position
    expect here.length().is_near(130.0, 10.0)
    expect (next.angle() - here.angle()).floor_mod(tau).is_near(tau / 8.0, 0.1)
  }

  let_pass(edit party, 1)
  expect party.floor.guests[0].position.distance_to(before) > 80.0
}
