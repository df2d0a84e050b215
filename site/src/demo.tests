import ./testing/nights { goes_on }

test "the demonstration courts the coat rack, and then closes the ring" {
  var party = new_party(each(0..5))
  expect party.wishes.is_empty()
  while goes_on(edit party) {
    if wants_splash(party) { _ = party.splash() }
  }

  expect party.splashes[2].thing == :prop(:coat_rack) and party.hearts.is_one_ring()
}
