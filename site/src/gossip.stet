// The society column, in the words of the Morning Tattler's correspondent.
import ./cast { Character }
import ./column { Notice }
import ./diary { Rating }
import ./party { Ending, Party }
import ./season { Ball }
import ./things { Thing }
import ./words { capitalized, hostess, minutes_and_seconds, name_of, spelled }

pub fn headline(party: Party) -> Text {
  if party.ending == Ending.ring_closed { return triumph(party.ball) }
  ring_size = party.hearts.ring().size
  if column.longest_queue(party) is some((thing, count)) and count >= ring_size {
    who = if count == 1 { "guest" } else { spelled(count) }
    return capitalized("{who} found courting {name_of(party, thing)}")
  }

  if ring_size > 0 {
    return "Ring of {spelled(ring_size)} snubs the other {others(party.roster.size - ring_size)}"
  }

  if party.splashes.is_empty() {
    "Nothing whatever happens at ball"
  } else {
    "Much pursuit, no ring"
  }
}

fn others(count: Int) -> Text {
  if count == 1 { "guest" } else { spelled(count) }
}

table triumph(ball: Ball) -> Str {
  :vicarage   => "Love goes round at the vicarage"
  :soiree     => "Six hearts, one circle, no shame"
  :regimental => "Regiment surrounded by itself"
  :winter     => "Ring of ten melts society"
  :royal      => "Entire court elopes in a circle"
}

pub fn opening(party: Party) -> Text {
  drops = party.splashes.size.with_noun("drop", "drops")
  match party.ending else panic("the paper went to press before the night was over") {
    :ring_closed => "All {spelled(party.roster.size)} guests were last seen dancing in one great ring, each in pursuit of the next. It took {drops} of a certain pink cordial, with {minutes_and_seconds(party.seconds_left())} left until dawn."
    :potion_spent =>
      "The evening broke up when a certain pink cordial ran dry, after {drops}. {turnout(party)}"
    :dawn => "The sun rose and the carriages were called, with {drops} of a certain pink cordial spilled. {turnout(party)}"
  }
}

fn turnout(party: Party) -> Text {
  ring_size = party.hearts.ring().size
  if ring_size == 0 { return "No ring was formed." }
  "Only {spelled(ring_size)} of the {spelled(party.roster.size)} guests were in the ring."
}

// Each review also says how to earn the next heart.
pub table review(rating: Rating) -> Str {
  0 => "One great ring would have saved the evening."
  1 => "A damp success. The best waiters waste two drops at most."
  2 => "Very nearly perfect, but for a little spillage."
  3 => "Not a drop wasted. The waiter is a genius."
}

// This says whether the rosette was earned, and leads in to the reports on the wishes.
pub fn hostess_verdict(party: Party) -> Text {
  name = capitalized(hostess(party.ball))
  if party.earns_rosette() {
    "{name} got her way in everything, and has pinned her rosette on the waiter."
  } else if party.wishes.all(wish => wish.is_granted(party.hearts)) {
    "{name} got her way but not her ring, so the rosette stays in its box."
  } else {
    "{name} did not get her way, and is keeping her rosette."
  }
}

// Each of a night's wishes has its own remarks, for when it's granted and for when it isn't.
const remarks: List<(Text, Text)> = [
  ("She is taking all the credit.", "She has taken to the sofa."),
  ("She says that she always knew.", "The smelling salts were sent for."),
  ("She has written to all her friends.", "She is not at home to callers."),
  ("The china is safe.", "The china did not survive."),
  ("The lawyers have been stood down.", "The lawyers are delighted."),
]

// Reports each wish as the night left it.
pub fn wish_reports(party: Party) -> List<Text> {
  List.filled_by(party.wishes.size, i => {
    wish = party.wishes[i]
    (first, second) = (party.roster[wish.first].name, party.roster[wish.second].name)
    hope = match wish.kind {
      :love_match => "{first} should adore {second}"
      :feud => "{first} and {second} be kept apart"
    }

    if wish.is_granted(party.hearts) {
      "Her wish that {hope} was granted. {remarks[i].0}"
    } else {
      "Her wish that {hope} was not granted. {remarks[i].1}"
    }
  })
}

pub const farewell_headline = "Farewell to the waiter of the age"
pub const farewell = "With five rosettes on his lapel, the waiter has hung up his tray. Five hostesses wept on the quay, the band played until its strings gave out, and all society waved him off, in a ring. The coat rack was too moved to speak. We shall not see his like again."

// Tells what became of a guest, in words that follow on from their name.
pub fn story(party: Party, notice: Notice) -> Text {
  crush = notice.crush else return "went home unattached, and looked very well on it."
  earlier = given_up(notice.attachments).map(thing => name_of(party, thing))
  latest = romance(party, notice.guest, crush)
  if earlier.is_empty() { return latest }
  "{latest} Earlier in the evening it had been {earlier.join(", and then ")}."
}

// Lists, in order, each attachment that gave way to a different one.
spec fn changes_of_heart(attachments: [Thing]) -> [Thing] {
  latest = attachments.last() else return []
  before = attachments[..attachments.size - 1]
  changes_of_heart(before)
    + if before.last() is some(previous) and previous != latest { [previous] } else { [] }
}

// A second helping of the same attachment isn't a change of heart.
fn given_up(attachments: [Thing]) -> List<Thing> {
  claim result == changes_of_heart(attachments)
  claim every thing in attachments { result.has(thing) or attachments.last() == thing }
  claim every thing in result { attachments.has(thing) }

  var earlier = List<Thing>()
  for i in 1..attachments.size {
    if attachments[i - 1] != attachments[i] { earlier.push(attachments[i - 1]) }
  }

  earlier
}

fn romance(party: Party, guest: Int, crush: Thing) -> Text {
  name = name_of(party, crush)
  match crush {
    :guest(other) if party.hearts.sweetheart(other) == guest =>
      "adores {name}, and the feeling is shockingly mutual."
    :guest(_) => courtship(party.roster[guest], name)
    :prop(:coat_rack) => "is smitten with {name}, which is said to be tall and a good listener."
    :prop(:fern) => "has an understanding with {name}, and hopes it will grow."
    :prop(:clock) => "has asked {name} for both of its hands. It wants more time."
    :prop(:cake) => "is sweet on {name}. Friends expect it to end in tiers."
    :prop(:armor) => "is devoted to {name}, and swears there is someone sensitive inside."
    :prop(:harp) => "has fallen for {name}, though there are strings attached."
    :prop(:swan) => "is courting {name}, and reports signs of a thaw."
    :prop(:cat) => "worships {name}, who considers this correct."
    :waiter => "is pursuing {name}, who says that it is not his table."
    :wallpaper => "is deeply attached to {name}. We are told it is part of a pattern."
  }
}

// Each character has a turn of phrase, so no two in one paper are alike.
fn courtship(character: Character, name: Str) -> Text {
  match character {
    :duchess => "has graciously consented to dote on {name}."
    :colonel => "has surrendered unconditionally to {name}."
    :heiress => "would give up half a fortune for {name}."
    :bishop => "was heard singing the praises of {name}."
    :soprano => "broke three glasses serenading {name}."
    :admiral => "is sailing close behind {name}."
    :debutante => "has swooned twice in the direction of {name}."
    :poet => "is up all night seeking a rhyme for {name}."
    :widow => "thinks that {name} would make a splendid fourth."
    :banker => "takes a compound interest in {name}."
    :explorer => "would follow {name} to the ends of the earth."
    :professor => "is making a very close study of {name}."
  }
}

// The whole column as plain text, for sending to a friend.
pub fn clipping(party: Party, has_farewell: Bool = false) -> Text {
  lines = column.notices(party)
    .map(notice => "{capitalized(party.roster[notice.guest].name)} {story(party, notice)}")
  wishes = ([hostess_verdict(party)] + wish_reports(party)).join("\n")
  last_word = if has_farewell { "\n\n{farewell_headline.upper_ascii()}\n{farewell}" } else { "" }
  "The Morning Tattler, on {party.ball.title}\n{headline(party).upper_ascii()}\n\n{opening(party)}\n\n{lines.join("\n")}\n\n{wishes}{last_word}"
}
