// Helpers for tests of who adores whom, with no room.
import ../hearts { Hearts }
import ../things { Thing }
import ../wishes { Wish }

// Builds hearts from a letter for each guest: a digit adores that guest, "r" adores the coat rack,
// and "-" adores nothing.
pub fn hearts_of(plan: Str) -> Hearts {
  var hearts = Hearts(plan.size)
  for guest, letter in plan.bytes {
    if letter == '-' { continue }
    if letter == 'r' {
      hearts.fall_for(guest, :prop(:coat_rack))
    } else if letter.to_digit(10) is some(other) and other != guest and other < plan.size {
      hearts.fall_for(guest, :guest(other))
    } else {
      panic("{plan} isn't a plan")
    }
  }

  hearts
}

// Searches the ways to stand everyone in one ring, for the one that takes the fewest new
// attachments. `fewest[used][last]` is the best for a line from guest 0 to `last`, through the
// guests whose bits are set in `used`. The ring has to grant the `wishes`, and it's 99 if none can.
pub fn search_for_ring(crushes: [Thing?], wishes: [Wish] = []) -> Int {
  count = crushes.size
  cost = List.filled_by(
    count,
    guest => List.filled_by(count, other => if wishes.any(wish => forbids(wish, guest, other)) {
      99
    } else if crushes[guest] == Thing.guest(other) {
      0
    } else {
      1
    }),
  )
  var fewest = List.filled(1 << count, List.filled(count, 99))
  fewest[1][0] = 0
  for used in 1..fewest.size by 2 {
    for last in 0..count {
      so_far = fewest[used][last]
      if so_far == 99 { continue }
      for next in 0..count {
        longer = used | (1 << next)
        if longer != used {
          fewest[longer][next] = min(fewest[longer][next], so_far + cost[last][next])
        }
      }
    }
  }

  var best = 99
  for last in 1..count {
    best = min(best, fewest[fewest.size - 1][last] + cost[last][0])
  }

  best
}

fn forbids(wish: Wish, guest: Int, other: Int) -> Bool {
  match wish.kind {
    :love_match => guest == wish.first and other != wish.second
    :feud => [(guest, other), (other, guest)].has((wish.first, wish.second))
  }
}
