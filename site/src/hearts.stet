// Who adores what, and which guests make up the ring. A guest is known by their place in the list.
import ./things { Thing }

// Each guest has one slot, so nobody can adore two things at once.
pub type Hearts { pub readonly crushes: List<Thing?> }
  // Nobody adores themself, or a guest who isn't at the party.
  claim every guest, crush in @crushes {
    if crush is some(:guest(other)) { other != guest and 0 <= other < @crushes.size }
  }

pub fn Hearts.new(guest_count: Size) -> Hearts {
  claim result.crushes.size == guest_count
  claim every crush in result.crushes { crush is none }

  Hearts { crushes: List.filled(guest_count, none) }
}

pub fn Hearts.fall_for(edit self, guest: Int, thing: Thing) {
  proved require 0 <= guest < @crushes.size
  proved require if thing is :guest(other) { other != guest and 0 <= other < @crushes.size }
  claim @crushes.size == old @crushes.size and @crushes[guest] == thing
  claim every other in 0..@crushes.size { other == guest or @crushes[other] == old @crushes[other] }

  @crushes[guest] = thing
}

// Returns the fellow guest that this one adores, and none if it's anything else or nothing.
pub fn Hearts.sweetheart(self, guest: Int) -> Int? {
  if @crushes[guest] is some(:guest(other)) { other } else { none }
}

// In a chain nobody appears twice, and each guest adores the next.
pub spec fn Hearts.is_chain(self, guests: [Int]) -> Bool {
  guests.size > 0
    and (every guest in guests { 0 <= guest < @crushes.size })
    and (every i in 0..guests.size {
      every j in 0..i { guests[j] != guests[i] }
    })
    and (every i in 1..guests.size { @crushes[guests[i - 1]] == Thing.guest(guests[i]) })
}

// A closed loop is a chain whose last guest adores its first.
pub spec fn Hearts.is_loop(self, guests: [Int]) -> Bool {
  @is_chain(guests) and @crushes[guests[guests.size - 1]] == Thing.guest(guests[0])
}

pub spec fn Hearts.holds_everyone(self, guests: [Int]) -> Bool {
  every guest in 0..@crushes.size { guests.has(guest) }
}

// A chain takes in the whole party just when it's as long as the guest list.
spec fn Hearts.size_tells_all(self, guests: [Int]) -> Bool {
  guests.size <= @crushes.size and (guests.size == @crushes.size) == @holds_everyone(guests)
}

// Follows the attachments from a guest until they leave the guests, or come back on themselves.
pub fn Hearts.chain_from(self, start: Int) -> List<Int> {
  require 0 <= start < @crushes.size
  claim @is_chain(result) and result[0] == start
  claim if @sweetheart(result[result.size - 1]) is some(next) { result.has(next) }
  claim @size_tells_all(result)

  var chain: List<Int> = [start], is_met = List.filled(@crushes.size, false)
  is_met[start] = true
  loop {
    // The chain stays a chain, and meets someone new each time round, so the walk has to end.
    invariant @is_chain(chain) and chain[0] == start and is_met.size == @crushes.size
    invariant every guest in 0..is_met.size { is_met[guest] == chain.has(guest) }
    invariant chain.size == is_met.count(met => met)
    decreases is_met.size - chain.size

    next = @sweetheart(chain[chain.size - 1]) else return chain
    if is_met[next] { return chain }
    is_met[next] = true
    chain.push(next)
  }
}

// Returns the closed loop that a guest is in, starting with them, or no one if they aren't in one.
pub fn Hearts.loop_through(self, guest: Int) -> List<Int> {
  require 0 <= guest < @crushes.size
  claim result.is_empty() or (@is_loop(result) and @size_tells_all(result))
  claim result.is_empty() or result[0] == guest

  chain = @chain_from(guest)
  if @sweetheart(chain[chain.size - 1]) == guest { chain } else { [] }
}

// The ring is the largest closed loop. Those who only trail after it aren't part of it.
pub fn Hearts.ring(self) -> List<Int> {
  claim result.is_empty() or (@is_loop(result) and @size_tells_all(result))
  claim every guest in 0..@crushes.size { @loop_through(guest).size <= result.size }

  var largest = List<Int>()
  for guest in 0..@crushes.size {
    found = @loop_through(guest)
    if found.size > largest.size { largest = found }
  }

  largest
}

pub fn Hearts.is_one_ring(self) -> Bool {
  claim result == (@is_loop(@ring()) and @holds_everyone(@ring()))
  claim if result {
    every crush in @crushes { crush is some(:guest(_)) }
  }

  ring = @ring()
  not ring.is_empty() and ring.size == @crushes.size
}

// No closed loop is overlooked: the ring is at least as large as any that there is, and a loop of
// the whole party always wins.
pub proof fn no_loop_is_larger(hearts: Hearts, guests: [Int]) {
  require hearts.is_loop(guests)
  claim hearts.ring().size >= guests.size
  claim if hearts.holds_everyone(guests) { hearts.is_one_ring() }

  chain = hearts.chain_from(guests[0])
  chains_agree(hearts, chain, guests, min(chain.size, guests.size))
  prove chain == guests
}

// Two chains that start with the same guest go on the same way, since each guest has one crush.
proof fn chains_agree(hearts: Hearts, a: [Int], b: [Int], length: Int) {
  require hearts.is_chain(a) and hearts.is_chain(b) and a[0] == b[0]
  require 1 <= length <= min(a.size, b.size)
  claim every i in 0..length { a[i] == b[i] }

  if length > 1 { chains_agree(hearts, a, b, length - 1) }
}
