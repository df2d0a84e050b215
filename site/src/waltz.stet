// The band's one waltz. Pitches are MIDI numbers, in which 60 is middle C.

pub type Voice = bass | strings | flute | bell
pub data Note { voice: Voice, pitch: Int, beats: F64 = 1.0 }

// Each bar has a root, a chord, and a pitch for each of its three beats. A 0 holds the note before.
data Bar { root: Int, chord: [Int; 2], melody: [Int; 3] }

fn tonic(melody: [Int; 3]) -> Bar { Bar { root: 48, chord: [64, 67], melody } }
fn dominant(melody: [Int; 3]) -> Bar { Bar { root: 43, chord: [62, 65], melody } }
fn subdominant(melody: [Int; 3]) -> Bar { Bar { root: 41, chord: [60, 65], melody } }

const bars: List<Bar> = [
  tonic([76, 0, 79]), tonic([84, 83, 81]), dominant([79, 0, 77]), dominant([74, 0, 0]),
  dominant([74, 0, 77]), dominant([83, 81, 79]), tonic([81, 0, 79]), tonic([76, 0, 0]),
  tonic([76, 79, 84]), tonic([88, 0, 86]), subdominant([84, 0, 81]), subdominant([77, 81, 84]),
  tonic([79, 0, 76]), dominant([77, 83, 86]), tonic([84, 0, 0]), tonic([0, 79, 77]),
]

// The band fills out as the party does. `warmth` is the share of the guests in the longest chain.
pub fn notes_on(beat: Size, warmth: F64) -> List<Note> {
  bar = bars[beat / 3 % bars.size]
  count = beat % 3
  var notes: List<Note> = if count == 0 {
    [Note { voice: :bass, pitch: bar.root }]
  } else {
    bar.chord.map(pitch => Note { voice: :strings, pitch, beats: 0.5 })
  }

  pitch = bar.melody[count]
  if pitch == 0 { return notes }
  beats = if count < 2 and bar.melody[count + 1] == 0 { 2.2 } else { 1.1 }
  if warmth > 0.0 { notes.push(Note { voice: :flute, pitch, beats }) }
  if warmth > 0.7 { notes.push(Note { voice: :bell, pitch: pitch + 12, beats }) }
  notes
}

test "the tune joins in with the first chain, and the bells when it's long" {
  expect notes_on(0, 0.0).map(note => note.voice) == [:bass]
  expect notes_on(0, 0.5).map(note => note.voice) == [:bass, :flute]
  expect notes_on(0, 1.0).map(note => note.voice) == [:bass, :flute, :bell]
  expect notes_on(48 + 2, 1.0) == notes_on(2, 1.0)
}
