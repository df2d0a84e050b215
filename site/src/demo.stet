// Plays the party that's shown behind the invitation.
import ./party { Party }
import ./season { Ball }

pub const ball = Ball.soiree

// It makes good matches, but its third drop goes to the coat rack, to show what can go wrong.
pub fn wants_splash(party: Party) -> Bool {
  if party.rounds.seconds_staring() < party.ball.glance * 0.7 { return false }
  if party.splashes.size != 2 { return party.is_good_moment() }
  party.floor.first_in_sight(party.floor.nearest_guest()) == :prop(:coat_rack)
}

test "the demonstration courts the coat rack, and then closes the ring" {
  var party = Party(ball, each(0..5))
  while party.ending is none {
    party.step()
    if wants_splash(party) { _ = party.splash() }
  }

  expect party.splashes[2].thing == :prop(:coat_rack) and party.hearts.is_one_ring()
}
