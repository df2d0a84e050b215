// What things are called, on the page and in the paper.
import ./party { Party }
import ./season { Ball }
import ./things { Thing }
import ./wishes { Wish }

pub fn name_of(party: Party, thing: Thing) -> Text {
  match thing {
    :guest(guest) => party.roster[guest].name
    :prop(prop) => prop.title
    :waiter => "the waiter"
    :wallpaper => "the wallpaper"
  }
}

pub table hostess(ball: Ball) -> Str {
  :vicarage   => "the vicar's wife"
  :soiree     => "Lady Trellis"
  :regimental => "the General's mother"
  :winter     => "Countess Hoarfrost"
  :royal      => "the Queen"
}

pub fn wording(party: Party, wish: Wish) -> Text {
  (first, second) = (party.roster[wish.first].name, party.roster[wish.second].name)
  match wish.kind {
    :love_match => "{capitalized(first)} must adore {second}"
    :feud => "Keep {first} and {second} apart"
  }
}

// What a guest cries out on falling for something.
pub fn sigh(party: Party, thing: Thing) -> Text {
  match thing {
    :guest(guest) => "Oh, {party.roster[guest].pet_name}!"
    :prop(:coat_rack) => "So tall! So silent!"
    :prop(:fern) => "Such fronds!"
    :prop(:clock) => "That face! Those hands!"
    :prop(:cake) => "You have so many layers!"
    :prop(:armor) => "My knight!"
    :prop(:harp) => "Be still, my heartstrings!"
    :prop(:swan) => "Why so cold, my love?"
    :prop(:cat) => "Notice me!"
    :waiter => "I have waited so long!"
    :wallpaper => "Those stripes!"
  }
}

pub fn capitalized(text: Str) -> Text {
  first = text.first_bytes(1)
  first.upper_ascii() + (text.strip_prefix(first) else "")
}

expect capitalized("the Widow Thrice") == "The Widow Thrice"

// Rounds up, so that a clock reads 0:00 only when the time is gone.
pub fn minutes_and_seconds(seconds: F64) -> Text {
  whole = seconds.ceil().to_int_clamped(0, 5999)
  "{whole / 60}:{(whole % 60).zero_pad(2)}"
}

expect minutes_and_seconds(60.2) == "1:01"
expect minutes_and_seconds(-3.0) == "0:00"

pub fn spelled(count: Int) -> Text {
  numbers = "no one two three four five six seven eight nine ten eleven twelve".words().list()
  if numbers.get(count) is some(word) { word } else { "{count}" }
}
