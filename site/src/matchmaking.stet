// Advice on which splashes would help. It guides the waiter and the hints, and decides nothing.
import ./hearts { Hearts }
import ./things { Thing }

pub fn admirer_count(hearts: Hearts, thing: Thing) -> Int {
  hearts.crushes.count(crush => crush == thing)
}

// Gives the fewest splashes that could close the ring. Each guest without an admirer needs one, and
// so does each small loop that nobody outside it leads into.
pub fn splashes_needed(hearts: Hearts) -> Int {
  if hearts.is_one_ring() { return 0 }
  var needed = 0
  for guest in 0..hearts.crushes.size {
    circle = hearts.loop_through(guest)
    is_sealed = circle.all(member => admirer_count(hearts, :guest(member)) == 1)
    if admirer_count(hearts, :guest(guest)) == 0 { needed += 1 }

    // A loop is counted once, at its first member.
    if is_sealed and circle.min() == guest { needed += 1 }
  }

  needed
}

// Lists, for each guest, those whom they could fall for to bring the ring a splash closer.
pub fn good_matches(hearts: Hearts) -> List<List<Int>> {
  needed = splashes_needed(hearts)
  var matches = List.filled(hearts.crushes.size, List<Int>())
  for guest in 0..hearts.crushes.size {
    for other in 0..hearts.crushes.size {
      if other == guest { continue }
      var trial = copy hearts
      trial.fall_for(guest, :guest(other))
      if splashes_needed(trial) < needed { matches[guest].push(other) }
    }
  }

  matches
}

// Counts the guests in the longest line of admirers. One guest alone isn't a line.
pub fn longest_chain(hearts: Hearts) -> Int {
  var longest = 0
  for guest in 0..hearts.crushes.size {
    if hearts.sweetheart(guest) is not none {
      longest = max(longest, hearts.chain_from(guest).size)
    }
  }

  longest
}
