import random
import ./testing/rings { hearts_of, search_for_ring }

test "the head of a chain should fall for a newcomer, and for its tail only at the end" {
  expect good_matches(hearts_of("12--")) == [[], [], [3], [0]]
  expect good_matches(hearts_of("123-")) == [[], [], [], [0]]
  expect good_matches(hearts_of("1230")) == [[], [], [], []]
}

test "a line at the coat rack is mended at its head" {
  expect good_matches(hearts_of("r012")) == [[3], [], [], []]
}

test "two couples take two splashes, and anyone can start" {
  expect splashes_needed(hearts_of("1032")) == 2
  expect good_matches(hearts_of("1032")) == [[2, 3], [2, 3], [0, 1], [0, 1]]
}

// These are all the ways for four guests to stand in one ring.
const rings_of_four: List<Text> = ["1230", "1302", "2310", "2031", "3201", "3012"]

test "for every party of four, the count is that of the closest ring, and there's always advice" {
  plan = each("-", "r", "1", "2", "3")
    + each("-", "0", "2", "3")
    + each("-", "0", "1", "3")
    + each("-", "0", "1", "2")
  changes = rings_of_four.map(ring => [0, 1, 2, 3].count(guest => ring[guest] != plan[guest]))
  hearts = hearts_of(plan)
  expect splashes_needed(hearts) == changes.min()
  expect good_matches(hearts).all(others => others.is_empty()) == hearts.is_one_ring()
}

test splashes_needed {
  hearts_of("10320")    => 2  // Two couples, and a hanger-on who can break into one of them.
  hearts_of("103202")   => 2  // Now each couple has one.
  hearts_of("103200")   => 3
  hearts_of("1230-")    => 2  // A loop of four has to open to let the fifth in.
  hearts_of("12300")    => 1
  hearts_of("12305674") => 2
}

// A guest who's paired with themself adores the coat rack, or nothing.
fn paired_with(partners: [Int]) -> Hearts {
  require partners.all(other => 0 <= other < partners.size)

  var hearts = Hearts(partners.size)
  for guest, other in partners {
    if other != guest {
      hearts.fall_for(guest, :guest(other))
    } else if guest % 2 == 1 {
      hearts.fall_for(guest, :prop(:coat_rack))
    }
  }

  hearts
}

test "for every party of up to six, the count is what a search finds" {
  set_time_limit(2m)
  count = each(2..=6)
  for code in 0..count.pow(count) {
    hearts = paired_with(List.filled_by(count, guest => code / count.pow(guest) % count))
    expect (hearts, splashes_needed(hearts)) == (hearts, search_for_ring(hearts.crushes))
  }
}

type PartySize = Int where 7 <= it <= 12

// A shuffle makes several loops, and each stray splash then opens one or hangs it on another.
test "in a larger party, the count is what a search finds, and advice takes one off it" (
  count: PartySize,
  seed: u32,
) {
  set_time_limit(2m)
  var rng = random.new(seed), partners = List.filled_by(count, guest => guest)
  rng.shuffle(edit partners)
  for _ in 0..rng.below(count) { partners[rng.below(count)] = rng.below(count) }
  var hearts = paired_with(partners)
  needed = search_for_ring(hearts.crushes)
  expect splashes_needed(hearts) == needed

  advice = good_matches(hearts)
  guest = rng.below(count)
  other = advice[guest].last() else (guest + 1) % count
  hearts.fall_for(guest, :guest(other))
  expect (search_for_ring(hearts.crushes) == needed - 1) == advice[guest].has(other)
}

// Lists the ways to split a number of guests into groups that are no larger than `largest`.
fn splits(count: Int, largest: Int) -> List<List<Int>> {
  if count == 0 { return [[]] }
  var found = List<List<Int>>()
  for size in 1..=min(count, largest) {
    for rest in splits(count - size, size) { found.push([size] + rest) }
  }

  found
}

test "however twelve guests are split into loops, it takes a splash for each to join them" {
  sizes = each(splits(12, 11))
  var partners = List<Int>()
  for size in sizes {
    first = partners.size
    for i in 0..size { partners.push(first + (i + 1) % size) }
  }

  hearts = paired_with(partners)
  expect splashes_needed(hearts) == sizes.size
  expect hearts.ring().size == if sizes[0] == 1 { 0 } else { sizes[0] }
}

test "a chain is counted in guests, and furniture isn't one" {
  expect longest_chain(hearts_of("-r--")) == 0
  expect longest_chain(hearts_of("r01-3")) == 3
  expect longest_chain(hearts_of("1232")) == 4
}
