import ./hearts { hearts_of }

test "the head of a chain should fall for a newcomer, and for its tail only at the end" {
  expect good_matches(hearts_of("12--")) == [[], [], [3], [0]]
  expect good_matches(hearts_of("123-")) == [[], [], [], [0]]
  expect good_matches(hearts_of("1230")) == [[], [], [], []]
}

test "a line at the coat rack is mended at its head" {
  expect good_matches(hearts_of("r012")) == [[3], [], [], []]
}

test "two couples take two splashes, and anyone can start" {
  expect splashes_needed(hearts_of("1032")) == 2
  expect good_matches(hearts_of("1032")) == [[2, 3], [2, 3], [0, 1], [0, 1]]
}

// These are all the ways for four guests to stand in one ring.
const rings: List<Text> = ["1230", "1302", "2310", "2031", "3201", "3012"]

test "for every party of four, the count is that of the closest ring, and there's always advice" {
  plan = each("-", "r", "1", "2", "3")
    + each("-", "0", "2", "3")
    + each("-", "0", "1", "3")
    + each("-", "0", "1", "2")
  changes = rings.map(ring => [0, 1, 2, 3].count(guest => ring[guest] != plan[guest]))
  hearts = hearts_of(plan)
  expect splashes_needed(hearts) == changes.min()
  expect good_matches(hearts).all(matches => matches.is_empty()) == hearts.is_one_ring()
}

test "a chain is counted in guests, and furniture isn't one" {
  expect longest_chain(hearts_of("-r--")) == 0
  expect longest_chain(hearts_of("r01-3")) == 3
  expect longest_chain(hearts_of("1232")) == 4
}
