// Plays the party that's shown behind the invitation.
import ./party { Party }

pub fn new_party(seed: Int) -> Party { Party(:soiree, seed, has_hostess: false) }

// It makes good matches, but its third drop goes to the coat rack, to show what can go wrong.
pub fn wants_splash(party: Party) -> Bool {
  if party.rounds.seconds_staring() < party.ball.glance * 0.7 { return false }
  if party.splashes.size != 2 { return party.is_good_moment() }
  party.floor.first_in_sight(party.floor.nearest_guest()) == :prop(:coat_rack)
}
