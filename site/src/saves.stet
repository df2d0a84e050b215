// What the player has won, as the browser keeps it.
//
// Each win is saved in two places. Older games read and write only the `older` one, and only the
// `lasting` one outlasts a browser that's killed. The player has the best of both.
import storage
import ./diary { Diary, Rosettes }
import ./party { Party }

live older_diary = storage.slot("diary", Diary {})
live older_rosettes = storage.slot("rosettes", Rosettes {})

live lasting_diary = storage.slot("lasting-diary", Diary {}, area: :unsent)
live lasting_rosettes = storage.slot("lasting-rosettes", Rosettes {}, area: :unsent)

pub live diary = @older_diary.value.merged_with(@lasting_diary.value)
pub live rosettes = @older_rosettes.value.merged_with(@lasting_rosettes.value)

// Returns true if the night earned the rosette that completes the season. Neither place need have
// all of the other four, so to tell that, the older one takes in the lasting one's.
pub fn save_win(party: Party) -> Bool {
  outlasted = copy @lasting_rosettes.value
  _ = save_in(@lasting_diary, @lasting_rosettes, party)
  save_in(@older_diary, @older_rosettes, party, earlier: outlasted)
}

// Adds a win to one place. A rosette goes in along with any `earlier` ones, and the result is true
// if it's the one that makes five there.
fn save_in(
  diary_slot: storage.slot<Diary>,
  rosettes_slot: storage.slot<Rosettes>,
  party: Party,
  earlier: Rosettes = Rosettes {},
) -> Bool {
  diary_slot.change(it => it.record(party.ball, party.rating()))
  if not party.earns_rosette() { return false }
  rosettes_slot.change(it => {
    it = it.merged_with(earlier)
    it.award(party.ball)
  })
}
