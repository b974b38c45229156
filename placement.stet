// Settles who gets which slot, once a frame's nodes have been put in order of precedence.

pub type NodeId = u64

// A node, and the slot that it prefers.
pub data Bid { node: NodeId, slot: Size }

pub spec fn has_no_repeats(owners: [NodeId?]) -> Bool {
  every slot in 0..owners.size {
    every other in 0..slot { owners[slot] is none or owners[slot] != owners[other] }
  }
}

// Whether no earlier bid wants the same slot.
pub spec fn wins(bids: [Bid], at: Int) -> Bool {
  require 0 <= at < bids.size

  every earlier in 0..at { bids[earlier].slot != bids[at].slot }
}

// Whether `slot` is reached before `other`, going up from `start` and wrapping around.
pub spec fn is_nearer(start: Int, slot: Int, other: Int) -> Bool {
  if (slot >= start) == (other >= start) { slot < other } else { slot >= start }
}

// Whether a slot isn't free when the bid at `at` falls back: it went to a bid that preferred it, or
// to an earlier one.
pub spec fn is_taken(bids: [Bid], at: Int, owners: [NodeId?], slot: Int) -> Bool {
  require 0 <= slot < owners.size

  any i, rival in bids {
    owners[slot] == rival.node and (rival.slot == slot or i < at)
  }
}

// Whether every slot on the way from the first bid's to this bid's own was taken.
pub spec fn skips_no_free_slot(bids: [Bid], at: Int, owners: [NodeId?]) -> Bool {
  require 0 <= at < bids.size

  every slot, owner in owners {
    every passed in 0..owners.size {
      if owner == bids[at].node and is_nearer(bids[0].slot, passed, slot) {
        is_taken(bids, at, owners, passed)
      }
    }
  }
}

// Gives each slot to the first bid for it. The other bids then take the free slots in turn, going
// up from the first bid's slot and wrapping around. Starting there, and not at slot 0, makes every
// slot equally likely for every node. But the losers land close to one another, so one's slot gives
// away much of the next one's (see the open questions in NOTES.md).
pub fn place(bids: [Bid], edit owners: [NodeId?]) {
  require bids.size <= owners.size
  proved require bids.all_distinct(bid => bid.node), every bid in bids { bid.slot < owners.size }
  proved require every owner in owners { owner is none }

  claim has_no_repeats(owners)
  claim every bid in bids { owners.has(bid.node) }
  claim every owner in owners {
    owner is none or any bid in bids { owner == bid.node }
  }

  claim every at, bid in bids {
    if wins(bids, at) { owners[bid.slot] == bid.node }
  }

  claim every at, bid in bids {
    owners[bid.slot] == bid.node or skips_no_free_slot(bids, at, owners)
  }

  claim if bids.size == owners.size { not owners.has(none) }

  // Going backward, an earlier bid overwrites a later one, so there's no branch to mispredict.
  for at, bid in reverse bids {
    invariant every slot, owner in owners {
      owner is none or any b in bids[at..] { owner == b.node and b.slot == slot }
    }

    invariant every i in at..bids.size {
      if wins(bids, i) { owners[bids[i].slot] == bids[i].node }
    }

    owners[bid.slot] = bid.node
  }

  var cursor = (bids.first() else return).slot
  for at, bid in bids {
    invariant has_no_repeats(owners)

    // The bids so far have a slot each.
    invariant every i in 0..at { owners.has(bids[i].node) }

    // No winner has been displaced.
    invariant every i in 0..bids.size {
      if wins(bids, i) { owners[bids[i].slot] == bids[i].node }
    }

    // A bid that's still to come has its preferred slot, or none.
    invariant every i in at..bids.size {
      every slot, owner in owners {
        if owner == bids[i].node { slot == bids[i].slot }
      }
    }

    // The cursor has left no free slot behind it, so searching on from there is the same as
    // searching from the start.
    invariant every slot, owner in owners {
      if is_nearer(bids[0].slot, slot, cursor) { owner is not none }
    }

    // What a loser passes over was won, or went to an earlier loser.
    invariant every slot, owner in owners { owner is none or is_taken(bids, at, owners, slot) }
    invariant every i in 0..at {
      owners[bids[i].slot] == bids[i].node or skips_no_free_slot(bids, i, owners)
    }

    if owners[bid.slot] == bid.node { continue }
    proof a_slot_is_free(bids, owners, at)
    cursor = next_free_slot(owners, cursor)
    owners[cursor] = bid.node
  }

  proof pigeonhole(bids, bid => some(bid.node), owners)
}

// What `place` does to an idle frame, as a value that claims can name.
pub fn placed(bids: [Bid], slot_count: Size) -> List<NodeId?> {
  require bids.size <= slot_count
  proved require bids.all_distinct(bid => bid.node), every bid in bids { bid.slot < slot_count }

  var owners = List<NodeId?>.filled(slot_count, none)
  place(bids, edit owners)
  owners
}

fn next_free_slot(owners: [NodeId?], from: Size) -> Size {
  require from < owners.size
  proved require owners.has(none)
  claim result < owners.size and owners[result] is none
  claim every slot, owner in owners {
    if is_nearer(from, slot, result) { owner is not none }
  }

  for slot in from..owners.size {
    if owners[slot] is none { return slot }
  }

  for slot in 0..from {
    if owners[slot] is none { return slot }
  }

  never
}

// While a bid has no slot, the others are too few to fill the frame.
proof fn a_slot_is_free(bids: [Bid], owners: [NodeId?], unplaced: Int) {
  require 0 <= unplaced < bids.size <= owners.size, not owners.has(bids[unplaced].node)
  require has_no_repeats(owners)
  require every owner in owners {
    owner is none or any bid in bids { owner == bid.node }
  }

  claim owners.has(none)

  if not owners.has(none) {
    pigeonhole(owners, owner => owner, bids.map(bid => some(bid.node)))
  }
}
