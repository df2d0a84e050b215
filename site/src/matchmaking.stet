// Advice on which splashes would help. It guides the waiter and the hints, and decides nothing.
import ./hearts { Hearts }
import ./things { Thing }

pub fn admirer_count(hearts: Hearts, thing: Thing) -> Int {
  hearts.crushes.count(crush => crush == thing)
}

// Gives the fewest splashes that could close the ring. Each guest without an admirer needs one, and
// so does each small loop that nobody outside it leads into.
pub fn splashes_needed(hearts: Hearts) -> Int {
  if hearts.is_one_ring() { return 0 }
  var needed = 0
  for guest in 0..hearts.crushes.size {
    circle = hearts.loop_through(guest)
    is_sealed = circle.all(member => admirer_count(hearts, :guest(member)) == 1)
    if admirer_count(hearts, :guest(guest)) == 0 { needed += 1 }

    // A loop is counted once, at its first member.
    if is_sealed and circle.min() == guest { needed += 1 }
  }

  needed
}

// Gives the hearts as they'd be if one guest fell for another.
fn with_match(hearts: Hearts, guest: Int, other: Int) -> Hearts {
  require 0 <= guest < hearts.crushes.size, 0 <= other < hearts.crushes.size, other != guest

  var trial = copy hearts
  trial.fall_for(guest, :guest(other))
  trial
}

pub spec fn would_help(hearts: Hearts, guest: Int, other: Int) -> Bool {
  0 <= guest < hearts.crushes.size
    and 0 <= other < hearts.crushes.size
    and other != guest
    and splashes_needed(with_match(hearts, guest, other)) < splashes_needed(hearts)
}

// The advice names every match that would help, and no other.
pub spec fn is_advice_for(advice: [List<Int>], hearts: Hearts) -> Bool {
  advice.size == hearts.crushes.size and every guest, others in advice {
    every other: Int { others.has(other) == would_help(hearts, guest, other) }
  }
}

// Lists, for each guest, those whom they could fall for to bring the ring a splash closer.
pub fn good_matches(hearts: Hearts) -> List<List<Int>> {
  claim is_advice_for(result, hearts)

  needed = splashes_needed(hearts)
  var advice = List.filled(hearts.crushes.size, List<Int>())
  for guest in 0..hearts.crushes.size {
    for other in 0..hearts.crushes.size {
      invariant every who, others in advice {
        every whom: Int {
          others.has(whom)
            == ((who < guest or (who == guest and whom < other)) and would_help(hearts, who, whom))
        }
      }

      if other == guest { continue }
      if splashes_needed(with_match(hearts, guest, other)) < needed { advice[guest].push(other) }
    }
  }

  advice
}

// Counts the guests in the longest line of admirers. One guest alone isn't a line.
pub fn longest_chain(hearts: Hearts) -> Int {
  claim result != 1
  claim every guest in 0..hearts.crushes.size { hearts.chain_from(guest).size <= max(result, 1) }
  claim result == 0
    or any guest in 0..hearts.crushes.size { hearts.chain_from(guest).size == result }

  var longest = 0
  for guest in 0..hearts.crushes.size {
    if hearts.sweetheart(guest) is not none {
      longest = max(longest, hearts.chain_from(guest).size)
    }
  }

  longest
}
