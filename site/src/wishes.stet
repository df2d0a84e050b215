// What the hostess wants for her guests.
import random
import ./hearts { Hearts }
import ./season { Ball }
import ./things { Thing }

part proofs/granting

pub type Kind = love_match | feud

// In a match, `first` must adore `second`. In a feud, neither may adore the other.
pub data Wish { kind: Kind, first: Int, second: Int }

pub fn Wish.names(self, guest: Int) -> Bool { guest == @first or guest == @second }

pub fn Wish.is_granted(self, hearts: Hearts) -> Bool {
  require 0 <= @first < hearts.crushes.size, 0 <= @second < hearts.crushes.size
  spec adores = hearts.crushes[@first] == Thing.guest(@second)
  spec is_adored = hearts.crushes[@second] == Thing.guest(@first)
  claim result == if @kind == :love_match { adores } else { not adores and not is_adored }

  match @kind {
    :love_match => hearts.sweetheart(@first) == @second
    :feud => hearts.sweetheart(@first) != @second and hearts.sweetheart(@second) != @first
  }
}

// Each wish names two guests who are at the party, and no guest is named in two wishes.
pub spec fn name_different_guests(wishes: [Wish], guest_count: Int) -> Bool {
  (every wish in wishes {
    0 <= wish.first < guest_count and 0 <= wish.second < guest_count and wish.first != wish.second
  })
    and every i, wish in wishes {
      every j, other in wishes {
        i == j or not (other.names(wish.first) or other.names(wish.second))
      }
    }
}

// By `no_loop_is_larger`, a loop that holds everyone wins the night.
spec fn is_perfect_ring(hearts: Hearts, ring: [Int], wishes: [Wish], guest_count: Int) -> Bool {
  hearts.crushes.size == guest_count
    and hearts.is_loop(ring)
    and hearts.holds_everyone(ring)
    and every wish in wishes { wish.is_granted(hearts) }
}

pub spec fn can_all_be_granted(wishes: [Wish], guest_count: Int) -> Bool {
  any hearts: Hearts {
    any ring: [Int] { is_perfect_ring(hearts, ring, wishes, guest_count) }
  }
}

// The hostess pictures the whole party in a ring, and reads her wishes off it, so they can't clash.
pub fn draw(ball: Ball, seed: Int) -> List<Wish> {
  claim result.size == ball.love_matches + ball.feuds
  claim every i, wish in result { (wish.kind == :love_match) == (i < ball.love_matches) }
  claim name_different_guests(result, ball.guest_count)
  claim can_all_be_granted(result, ball.guest_count)

  // A stream of their own leaves the seed's guests, and their strolls, as they'd be without wishes.
  var rng = random.stream(seed, 1), ring = List.filled_by(ball.guest_count, guest => guest)
  rng.shuffle(edit ring)
  wishes = List.filled_by(ball.love_matches + ball.feuds, i => read_off(ring, ball, i))
  proof her_ring_grants_them(ring, ball, wishes)
  wishes
}

// The matches are neighbors at the start of the ring. The feuds come after, with others in between.
fn read_off(ring: [Int], ball: Ball, i: Int) -> Wish {
  if i < ball.love_matches {
    return Wish { kind: :love_match, first: ring[2 * i], second: ring[2 * i + 1] }
  }

  place = ball.love_matches + i
  Wish { kind: :feud, first: ring[place], second: ring[place + ball.feuds + 1] }
}

// Finds the one that a guest is wished to adore.
pub fn intended(wishes: [Wish], guest: Int) -> Int? {
  wishes.first_where(wish => wish.kind == :love_match and wish.first == guest)?.second
}

// A second chance is owed to a guest who should adore someone and doesn't, or adores their enemy.
pub fn is_owed_a_chance(wishes: [Wish], hearts: Hearts, guest: Int) -> Bool {
  wishes.any(wish => match wish.kind {
    :love_match => wish.first == guest and not wish.is_granted(hearts)
    :feud => wish.names(guest) and hearts.sweetheart(guest) is some(other) and wish.names(other)
  })
}

// What a change of heart does for the hostess.
pub type Effect = grants | spoils

pub spec fn is_newly_granted(wishes: [Wish], before: Hearts, after: Hearts) -> Bool {
  any wish in wishes { not wish.is_granted(before) and wish.is_granted(after) }
}
