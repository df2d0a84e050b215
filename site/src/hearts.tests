import ./testing/rings { hearts_of }

test "a chain isn't a ring until it closes" {
  expect hearts_of("----").ring() == []
  expect hearts_of("123-").ring() == []
  expect hearts_of("123r").ring() == []
  expect hearts_of("1230").ring() == [0, 1, 2, 3]
  expect hearts_of("1230").is_one_ring()
}

test "guests who trail after a loop don't count" {
  expect hearts_of("12342").ring() == [2, 3, 4]
  expect not hearts_of("12342").is_one_ring()
}

test "of two loops, only the larger is the ring" {
  expect hearts_of("10342").ring() == [2, 3, 4]
  expect not hearts_of("10342").is_one_ring()
  expect hearts_of("1032").ring() == [0, 1]
}

test "a new attachment replaces the old one, and can break a ring" {
  var hearts = hearts_of("120")
  hearts.fall_for(1, :prop(:coat_rack))
  expect hearts == hearts_of("1r0")
  expect hearts.ring() == []
}

test "an empty room has no ring" { expect not Hearts(0).is_one_ring() }
