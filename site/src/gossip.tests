import ./party { arrange, let_pass }
import ./things { Prop }

// With this seed, the guests are always these four.
fn vicarage() -> Party {
  party = Party(:vicarage, 1)
  expect party.roster == [:widow, :debutante, :poet, :colonel]
  party
}

fn at_dawn(matches: [(Int, Thing)]) -> Party {
  var party = vicarage()
  for (guest, thing) in matches { arrange(edit party, guest, thing) }
  let_pass(edit party, 91)
  party
}

const rack = Thing.prop(:coat_rack)

test "the column reports every attachment, even those that were replaced" {
  party = at_dawn([(1, :prop(:fern)), (1, :waiter), (3, :guest(1)), (1, rack), (0, :guest(3))])
  expect clipping(party).lines() == [
    "The Morning Tattler, on The Vicarage Hop",
    "THREE FOUND COURTING THE COAT RACK",
    "",
    "The sun rose and the carriages were called, with 5 drops of a certain pink cordial spilled. No ring was formed.",
    "",
    "The Widow Thrice thinks that Colonel Bluster would make a splendid fourth.",
    "Colonel Bluster has surrendered unconditionally to Lady Marzipan.",
    "Lady Marzipan is smitten with the coat rack, which is said to be tall and a good listener. Earlier in the evening it had been the potted fern, and then the waiter.",
    "Mr. Dactyl went home unattached, and looked very well on it.",
  ]
}

test "falling for the same thing twice running is told once" {
  party = at_dawn([(0, :waiter), (0, :waiter), (0, :guest(2)), (0, :guest(2))])
  expect story(party, column.notices(party)[0])
    == "thinks that Mr. Dactyl would make a splendid fourth. Earlier in the evening it had been the waiter."
}

test "the headline goes to the biggest story" {
  expect headline(at_dawn([])) == "Nothing whatever happens at ball"
  expect headline(at_dawn([(0, :guest(1))])) == "Much pursuit, no ring"
  expect headline(at_dawn([(0, :wallpaper)])) == "Guest found courting the wallpaper"
  expect headline(at_dawn([(0, :waiter), (1, rack), (2, :guest(1))]))
    == "Two found courting the coat rack"
  expect headline(at_dawn([(0, :guest(1)), (1, :guest(0)), (2, rack)]))
    == "Ring of two snubs the other two"
}

test "a guest who trails after the ring isn't reported as being in it" {
  party = at_dawn([(0, :guest(1)), (1, :guest(2)), (2, :guest(3)), (3, :guest(1))])
  expect headline(party) == "Ring of three snubs the other guest"
  expect opening(party).ends_with("Only three of the four guests were in the ring.")
  expect column.notices(party).map(notice => (notice.guest, notice.is_in_ring))
    == [(1, true), (2, true), (3, true), (0, false)]
}

test "a win reports the drops, and the time that was left when the ring closed" {
  var party = vicarage()
  let_pass(edit party, 20)
  arrange(edit party, 0, rack)
  for guest in 0..4 { arrange(edit party, guest, :guest((guest + 1) % 4)) }
  let_pass(edit party, 10)
  expect headline(party) == "Love goes round at the vicarage"
  expect opening(party)
    .ends_with("It took 5 drops of a certain pink cordial, with 1:10 left until dawn.")
}

test "every story names the thing that's adored" {
  thing =
    each(Prop.all.map(prop => Thing.prop(prop)) + [Thing.waiter, Thing.wallpaper, Thing.guest(11)])
  party = Party(:royal, 1)
  for guest in 0..11 {
    expect romance(party, guest, thing).contains(name_of(party, thing))
  }
}
