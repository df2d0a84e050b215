// Keeps the music going during a ball, and has the button that silences it.
import icons { Icon }
import ./game
import ./matchmaking
import ./party { Ending }
import ./sound
import ./waltz

live warmth = F64(matchmaking.longest_chain(game.party.hearts)) / F64(game.party.roster.size)
live is_dancing = game.party.ending == Ending.ring_closed
live is_underway = game.phase == :playing and game.party.ending is none

// Timers are uneven, so notes are handed over a little early, to be played by the audio's clock.
task keep_the_beat {
  run while game.phase == :playing and (@is_underway or @is_dancing) and not sound.is_muted

  var beat = 0, due = 0.0
  while sound.now() is some(now) {
    due = max(due, now + 0.02)
    if due < now + 0.2 {
      length = if @is_dancing { 0.25 } else { 0.4 - 0.06 * @warmth }
      for note in waltz.notes_on(beat, @warmth) {
        sound.play(note.voice, note.pitch, due, note.beats * length)
      }

      beat += 1
      due += length
    }

    await sleep(70ms)
  }
}

// The ear is quicker than the eye, so a gold gaze is heard as well as seen.
task announce_gold_gaze {
  run while @is_underway and game.party.gaze().is_gold

  sound.ping()
}

pub view SoundButton() {
  <button
    class="icon ghost"
    aria-label={if sound.is_muted { "Turn sound on" } else { "Turn sound off" }}
    on.click={sound.toggle()}
  >
    <Icon name={if sound.is_muted { icons.volume_x } else { icons.volume_2 }}/>
  </button>
}
