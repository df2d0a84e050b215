// Why a night's wishes can all be granted: the ring that they were read off grants them.
part of wishes

spec fn lists_everyone_once(ring: [Int]) -> Bool {
  (every guest in ring { 0 <= guest < ring.size })
    and (every guest in 0..ring.size { ring.has(guest) })
    and every i in 0..ring.size {
      every j in 0..i { ring[j] != ring[i] }
    }
}

// Has each guest in a list adore the next, and the last adore the first.
fn joined_up(ring: [Int]) -> Hearts {
  proved require ring.size >= 2 and lists_everyone_once(ring)
  claim result.crushes.size == ring.size and result.is_loop(ring)

  var hearts = Hearts(ring.size)
  for i in 1..ring.size {
    invariant every j in 1..i { hearts.crushes[ring[j - 1]] == Thing.guest(ring[j]) }

    hearts.fall_for(ring[i - 1], :guest(ring[i]))
  }

  hearts.fall_for(ring[ring.size - 1], :guest(ring[0]))
  hearts
}

proof fn her_ring_grants_them(ring: [Int], ball: Ball, wishes: [Wish]) {
  require ring.size == ball.guest_count and lists_everyone_once(ring)
  require wishes.size == ball.love_matches + ball.feuds
  require every i, wish in wishes { wish == read_off(ring, ball, i) }
  claim can_all_be_granted(wishes, ball.guest_count)

  hearts = joined_up(ring)
  prove every wish in wishes { wish.is_granted(hearts) }
}
