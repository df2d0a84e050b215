// Plays the party that's shown behind the invitation.
import ./party { Party }

pub fn new_party(seed: Int) -> Party { Party(:soiree, seed, has_hostess: false) }

// It makes good matches, but its third drop goes to the coat rack, to show what can go wrong.
pub fn wants_splash(party: Party) -> Bool {
  if party.rounds.seconds_staring() < party.ball.glance * 0.7 { return false }
  gaze = party.gaze()
  if party.splashes.size == 2 { gaze.seen == :prop(:coat_rack) } else { gaze.is_gold }
}
