import ./testing/nights { arrange, arrange_all, let_pass }
import ./things { Prop }

// With this seed, the guests are always these four.
fn vicarage() -> Party {
  party = Party(:vicarage, 1)
  expect party.roster == [:widow, :debutante, :poet, :colonel]
  party
}

fn at_dawn(matches: [(Int, Thing)]) -> Party {
  var party = vicarage()
  for (guest, thing) in matches { arrange(edit party, guest, thing) }
  let_pass(edit party, 91)
  party
}

const rack = Thing.prop(:coat_rack)

test "the column reports every attachment, even those that were replaced" {
  party = at_dawn([(1, :prop(:fern)), (1, :waiter), (3, :guest(1)), (1, rack), (0, :guest(3))])
  expect clipping(party).lines() == [
    "The Morning Tattler, on The Vicarage Hop",
    "THREE FOUND COURTING THE COAT RACK",
    "",
    "The sun rose and the carriages were called, with 5 drops of a certain pink cordial spilled. No ring was formed.",
    "",
    "The Widow Thrice thinks that Colonel Bluster would make a splendid fourth.",
    "Colonel Bluster has surrendered unconditionally to Lady Marzipan.",
    "Lady Marzipan is smitten with the coat rack, which is said to be tall and a good listener. Earlier in the evening it had been the potted fern, and then the waiter.",
    "Mr. Dactyl went home unattached, and looked very well on it.",
    "",
    "The vicar's wife got her way but not her ring, so the rosette stays in its box.",
    "Her wish that the Widow Thrice should adore Colonel Bluster was granted. She is taking all the credit.",
  ]
}

test "a wish that's granted when dawn comes is reported so, though it earns nothing" {
  party = at_dawn([(0, :guest(3))])
  expect wish_reports(party)[0].contains(" was granted.")
  expect party.ending == Ending.dawn and party.rating() == 0 and not party.earns_rosette()
}

test "all five of the last ball's wishes are reported as the night left them" {
  var party = Party(:royal, 3)
  arrange_all(edit party, "AB CD CA EF GH JI JA")
  expect hostess_verdict(party) == "The Queen did not get her way, and is keeping her rosette."
  expect wish_reports(party) == [
    "Her wish that Admiral Fathom should adore the Widow Thrice was granted. She is taking all the credit.",
    "Her wish that Lord Tuppence should adore the Duchess of Crumb was not granted. The smelling salts were sent for.",
    "Her wish that Miss Pennywhistle should adore Madame Vibrato was granted. She has written to all her friends.",
    "Her wish that Professor Ibid and Colonel Bluster be kept apart was not granted. The china did not survive.",
    "Her wish that the Bishop of Snood and Lady Marzipan be kept apart was granted. The lawyers have been stood down.",
  ]
}

test "falling for the same thing twice running is told once" {
  party = at_dawn([(0, :waiter), (0, :waiter), (0, :guest(2)), (0, :guest(2))])
  expect story(party, column.notices(party)[0])
    == "thinks that Mr. Dactyl would make a splendid fourth. Earlier in the evening it had been the waiter."
}

test "a guest who gets all eighteen drops has every change of heart told, in order" {
  var party = Party(:royal, 1), names = List<Text>()
  things = Prop.all.map(prop => Thing.prop(prop)) + List.filled_by(10, i => Thing.guest(i))
  for thing in things {
    arrange(edit party, 11, thing)
    names.push(name_of(party, thing))
  }

  expect clipping(party)
    .lines()[5]
    .ends_with("{names[17]}. Earlier in the evening it had been {names[..17].join(", and then ")}.")
}

// With so few to choose from, a guest often stays with an attachment, or goes back to an old one.
type Suitor = Int where 0 <= it <= 2
type Choice = Int where 0 <= it <= 3
type Night = List<(Suitor, Choice)> where it.size <= 18

test "each story tells just what happened to that guest" (night: Night) {
  var party = Party(:royal, 1), told = List.filled(12, List<Text>())
  for (guest, choice) in night {
    thing = [rack, Thing.waiter, Thing.wallpaper, Thing.guest((guest + 1) % 3)][choice]
    arrange(edit party, guest, thing)
    name = name_of(party, thing)
    if told[guest].last() != name { told[guest].push(name) }
  }

  for notice in column.notices(party) {
    text = story(party, notice)
    (present, past) = text.cut_text(" Earlier in the evening it had been ")
    var names = copy told[notice.guest]
    expect present.contains(names.pop() else "went home unattached")
    if names.is_empty() {
      expect past is none
    } else {
      expect past == "{names.join(", and then ")}."
    }
  }
}

test "the headline goes to the biggest story" {
  expect headline(at_dawn([])) == "Nothing whatever happens at ball"
  expect headline(at_dawn([(0, :guest(1))])) == "Much pursuit, no ring"
  expect headline(at_dawn([(0, :wallpaper)])) == "Guest found courting the wallpaper"
  expect headline(at_dawn([(0, :waiter), (1, rack), (2, :guest(1))]))
    == "Two found courting the coat rack"
  expect headline(at_dawn([(0, :guest(1)), (1, :guest(0)), (2, rack)]))
    == "Ring of two snubs the other two"
}

test "the headline counts a whole queue, which wins a tie with the ring" {
  var party = Party(:royal, 1)
  arrange(edit party, 0, :guest(1))
  arrange(edit party, 1, :guest(0))
  arrange(edit party, 11, rack)
  expect headline(party) == "Ring of two snubs the other ten"
  arrange(edit party, 10, :guest(11))
  expect headline(party) == "Two found courting the coat rack"
  for guest in 1..10 { arrange(edit party, guest, :guest(guest + 1)) }
  expect headline(party) == "Twelve found courting the coat rack"
}

test "only a couple's feelings are reported as mutual" {
  party = at_dawn([(0, :guest(1)), (1, :guest(0)), (2, :guest(0))])
  expect column.notices(party).map(notice => story(party, notice)) == [
    "adores Lady Marzipan, and the feeling is shockingly mutual.",
    "adores the Widow Thrice, and the feeling is shockingly mutual.",
    "is up all night seeking a rhyme for the Widow Thrice.",
    "went home unattached, and looked very well on it.",
  ]
}

test "no two things have the same name, so the column can't confuse them" {
  party = Party(:royal, 1)
  things = party.floor.things() + [Thing.wallpaper]
  expect Set.of(things.map(thing => name_of(party, thing))).size == 22
}

test "a guest who trails after the ring isn't reported as being in it" {
  party = at_dawn([(0, :guest(1)), (1, :guest(2)), (2, :guest(3)), (3, :guest(1))])
  expect headline(party) == "Ring of three snubs the other guest"
  expect opening(party).ends_with("Only three of the four guests were in the ring.")
  expect column.notices(party).map(notice => (notice.guest, notice.is_in_ring))
    == [(1, true), (2, true), (3, true), (0, false)]
}

test "a win reports the drops, and the time that was left when the ring closed" {
  var party = vicarage()
  let_pass(edit party, 20)
  arrange(edit party, 0, rack)
  for guest in 0..4 { arrange(edit party, guest, :guest((guest + 1) % 4)) }
  let_pass(edit party, 10)
  expect headline(party) == "Love goes round at the vicarage"
  expect opening(party)
    .ends_with("It took 5 drops of a certain pink cordial, with 1:10 left until dawn.")
}

test "every story names the thing that's adored" {
  thing =
    each(Prop.all.map(prop => Thing.prop(prop)) + [Thing.waiter, Thing.wallpaper, Thing.guest(11)])
  party = Party(:royal, 1)
  for guest in 0..11 {
    expect romance(party, guest, thing).contains(name_of(party, thing))
  }
}
