// What things are called, on the page and in the paper.
import ./party { Party }
import ./things { Thing }

pub fn name_of(party: Party, thing: Thing) -> Text {
  match thing {
    :guest(guest) => party.roster[guest].name
    :prop(prop) => prop.title
    :waiter => "the waiter"
    :wallpaper => "the wallpaper"
  }
}

pub fn capitalized(text: Str) -> Text {
  first = text.first_bytes(1)
  first.upper_ascii() + (text.strip_prefix(first) else "")
}

expect capitalized("the Widow Thrice") == "The Widow Thrice"

// Rounds up, so that a clock reads 0:00 only when the time is gone.
pub fn minutes_and_seconds(seconds: F64) -> Text {
  whole = seconds.ceil().to_int_clamped(0, 5999)
  "{whole / 60}:{(whole % 60).zero_pad(2)}"
}

expect minutes_and_seconds(60.2) == "1:01"
expect minutes_and_seconds(-3.0) == "0:00"
