// The facts for the morning's society column. gossip.stet puts them into words.
import ./party { Party, history }
import ./things { Thing }

// `attachments` has all that a guest fell for, in order, and `crush` is what they adore in the end.
pub data Notice { key guest: Int, attachments: List<Thing>, crush: Thing?, is_in_ring: Bool }

// Gives one notice for each guest. Each line of admirers is told from its tail to its head.
pub fn notices(party: Party) -> List<Notice> {
  claim result.size == party.hearts.crushes.size
  claim every guest in 0..party.hearts.crushes.size {
    any notice in result { notice.guest == guest }
  }

  claim every notice in result {
    0 <= notice.guest < party.hearts.crushes.size
      and notice.crush == party.hearts.crushes[notice.guest]
      and notice.is_in_ring == party.hearts.ring().has(notice.guest)
  }

  // Nothing is left out, made up or out of order, and the last attachment is the one that stands.
  claim every notice in result {
    notice.attachments == history(party.splashes, notice.guest)
      and notice.attachments.last() == notice.crush
  }

  order = telling_order(party)
  all = List.filled_by(party.hearts.crushes.size, guest => notice_for(party, guest))
  all.sorted_by(notice => order.find(notice.guest) else order.size)
}

fn notice_for(party: Party, guest: Int) -> Notice {
  Notice {
    guest,
    attachments: party.splashes.filter(splash => splash.guest == guest).map(splash => splash.thing),
    crush: party.hearts.crushes[guest],
    is_in_ring: party.hearts.ring().has(guest),
  }
}

// The ring is the big news, and then come the longest chains. A guest may be listed more than once.
fn telling_order(party: Party) -> List<Int> {
  chains = List.filled_by(party.hearts.crushes.size, guest => party.hearts.chain_from(guest))
  party.hearts.ring() + chains.sorted_by(chain => -chain.size).flat_map(chain => chain)
}

// Finds the thing other than a guest that has the most people lined up behind it, and how many.
pub fn longest_queue(party: Party) -> (Thing, Int)? {
  var queues = Map<Thing, Int>()
  for guest in 0..party.hearts.crushes.size {
    chain = party.hearts.chain_from(guest)
    thing = party.hearts.crushes[chain[chain.size - 1]] else continue
    if thing is not :guest(_) { queues.get_or_insert(thing, 0) += 1 }
  }

  queues.map((thing, count) => (thing, count)).max_by(((_, count)) => count)
}
