// Makes the page's sounds with Web Audio. Nothing is heard before the player starts a ball.
import browser
import storage
import ./waltz { Voice }

live saved_muting = storage.slot("muted", false)
pub live is_muted = @saved_muting.value

var audio: AudioContext? = none

pub fn toggle() {
  @saved_muting.set(not @is_muted)
  wake()
}

// A browser allows sound only after a press, so the handlers that start play call this.
pub fn wake() {
  if @audio is none and window.supports("AudioContext") { @audio = AudioContext() }
}

// Gives the time on the audio's own clock, or none if there's to be no sound.
pub fn now() -> F64? {
  if @is_muted { none } else { @audio?.current_time }
}

table loudness(voice: Voice) -> F64 {
  :bass    => 0.2
  :strings => 0.04
  :flute   => 0.08
  :bell    => 0.03
}

pub fn play(voice: Voice, pitch: Int, start: F64, seconds: F64, slide: Int = 0) {
  context = @audio else return
  tone = OscillatorNode(context, type: if voice == :bell { :sine } else { :triangle })
  tone.frequency.set_value_at_time(frequency(pitch), start)
  tone.frequency.exponential_ramp_to_value_at_time(frequency(pitch + slide), start + seconds)
  volume = GainNode(context)
  volume.gain.set_value_at_time(0, start)
  volume.gain.linear_ramp_to_value_at_time(loudness(voice), start + 0.015)
  volume.gain.exponential_ramp_to_value_at_time(0.002, start + seconds * 1.5)
  tone.connect(volume)
  volume.connect(context.destination)
  tone.start(start)
  tone.stop(start + seconds * 1.5)
}

fn frequency(pitch: Int) -> F64 { 440.0 * (F64(pitch - 69) / 12.0).exp2() }

// A splash that helped gets a run up a harp, and one that didn't gets a groan from the trombone.
pub fn splash(has_helped: Bool) {
  start = now() else return
  play(:flute, 62, start, 0.08, slide: 24)
  if has_helped {
    for i, pitch in [72, 76, 79, 84, 88] { play(:flute, pitch, start + 0.06 * F64(i + 1), 0.35) }
  } else {
    play(:bass, 58, start + 0.1, 0.25, slide: -1)
    play(:bass, 56, start + 0.38, 0.6, slide: -3)
  }
}

pub fn ping() {
  if now() is some(start) { play(:flute, 96, start, 0.12) }
}
