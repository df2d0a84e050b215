import ./testing/rings { hearts_of, search_for_ring }

test "a match is granted while the first adores the second, and not the other way round" {
  wish = Wish { kind: :love_match, first: 0, second: 1 }
  expect ["1---", "10--", "1230"].all(plan => wish.is_granted(hearts_of(plan)))
  expect not ["----", "-0--", "2-1-", "r---"].any(plan => wish.is_granted(hearts_of(plan)))
}

test "a feud is granted while neither adores the other" {
  wish = Wish { kind: :feud, first: 2, second: 3 }
  expect ["----", "--00", "3-0r"].all(plan => wish.is_granted(hearts_of(plan)))
  expect not ["--3-", "---2", "--32"].any(plan => wish.is_granted(hearts_of(plan)))
}

test "each ball has its number of matches and feuds, and nobody is named twice" (seed: Int) {
  for i, ball in Ball.all {
    wishes = draw(ball, seed)
    expect wishes.count(wish => wish.kind == :love_match) == [1, 1, 2, 2, 3][i]
    expect wishes.count(wish => wish.kind == :feud) == [0, 1, 1, 2, 2][i]
    named = wishes.map(wish => wish.first) + wishes.map(wish => wish.second)
    expect Set.of(named).size == 2 * wishes.size
    expect named.all(guest => 0 <= guest < ball.guest_count)
  }
}

test "a search finds a ring that grants all of a night's wishes" {
  ball = each(Ball.all)
  wishes = draw(ball, each(0..8))
  expect search_for_ring(Hearts(ball.guest_count).crushes, wishes: wishes) == ball.guest_count
}

test "any guest may be wished on any other" {
  expect Set.of(List.filled_by(200, seed => draw(:vicarage, seed))).size == 4 * 3
}

test "a chance is owed to those who must change their minds, and not to those they're wished on" {
  wishes = [
    Wish { kind: :love_match, first: 0, second: 1 },
    Wish { kind: :feud, first: 2, second: 3 },
  ]
  (plan, owed) = each(("----", "0"), ("r0--", "0"), ("1-01", ""), ("1-3-", "2"), ("2-32", "023"))
  hearts = hearts_of(plan)
  expect [0, 1, 2, 3]
      .filter(guest => is_owed_a_chance(wishes, hearts, guest))
      .map(guest => "{guest}")
      .join("")
    == owed
}
