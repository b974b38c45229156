// Settles who gets which slot, once a frame's nodes have been put in order of precedence.

pub type NodeId = u64

// A node, and the slot that it prefers.
pub data Bid { node: NodeId, slot: Size }

pub spec fn has_no_repeats(owners: [NodeId?]) -> Bool {
  every slot in 0..owners.size {
    every other in 0..slot { owners[slot] is none or owners[slot] != owners[other] }
  }
}

// Whether no earlier bid wants the same slot.
pub spec fn wins(bids: [Bid], at: Int) -> Bool {
  require 0 <= at < bids.size

  every earlier in 0..at { bids[earlier].slot != bids[at].slot }
}

// Gives each slot to the first bid for it. The other bids then take the free slots in turn, going
// up from the first bid's slot and wrapping around. Starting there, and not at slot 0, makes every
// slot equally likely for every node, so that losing a contest doesn't make a node easier to jam.
pub fn place(bids: [Bid], edit owners: [NodeId?]) {
  require bids.size <= owners.size
  proved require bids.all_distinct(bid => bid.node), every bid in bids { bid.slot < owners.size }
  proved require every owner in owners { owner is none }

  claim has_no_repeats(owners)
  claim every bid in bids { owners.has(bid.node) }
  claim every owner in owners {
    owner is none or any bid in bids { owner == bid.node }
  }

  claim every at, bid in bids {
    if wins(bids, at) { owners[bid.slot] == bid.node }
  }

  claim if bids.size == owners.size { not owners.has(none) }

  // Going backward, an earlier bid overwrites a later one, so there's no branch to mispredict.
  for at, bid in reverse bids {
    invariant every slot, owner in owners {
      owner is none or any b in bids[at..] { owner == b.node and b.slot == slot }
    }

    invariant every i in at..bids.size {
      if wins(bids, i) { owners[bids[i].slot] == bids[i].node }
    }

    owners[bid.slot] = bid.node
  }

  var cursor = (bids.first() else return).slot
  for at, bid in bids {
    // The bids so far have one slot each, and no winner has been displaced.
    invariant has_no_repeats(owners)
    invariant every i in 0..at { owners.has(bids[i].node) }
    invariant every i in 0..bids.size {
      if wins(bids, i) { owners[bids[i].slot] == bids[i].node }
    }

    // A bid that's still to come has its preferred slot, or none.
    invariant every i in at..bids.size {
      every slot, owner in owners {
        if owner == bids[i].node { slot == bids[i].slot }
      }
    }

    if owners[bid.slot] == bid.node { continue }
    proof a_slot_is_free(bids, owners, at)
    cursor = next_free_slot(owners, cursor)
    owners[cursor] = bid.node
  }

  proof pigeonhole(bids, bid => some(bid.node), owners)
}

// What `place` does to an idle frame, as a value that claims can name.
pub fn placed(bids: [Bid], slot_count: Size) -> List<NodeId?> {
  require bids.size <= slot_count
  proved require bids.all_distinct(bid => bid.node), every bid in bids { bid.slot < slot_count }

  var owners = List<NodeId?>.filled(slot_count, none)
  place(bids, edit owners)
  owners
}

fn next_free_slot(owners: [NodeId?], from: Size) -> Size {
  require from < owners.size
  proved require owners.has(none)
  claim result < owners.size and owners[result] is none

  for slot in from..owners.size {
    if owners[slot] is none { return slot }
  }

  for slot in 0..from {
    if owners[slot] is none { return slot }
  }

  never
}

// While a bid has no slot, the others are too few to fill the frame.
proof fn a_slot_is_free(bids: [Bid], owners: [NodeId?], unplaced: Int) {
  require 0 <= unplaced < bids.size <= owners.size, not owners.has(bids[unplaced].node)
  require has_no_repeats(owners)
  require every owner in owners {
    owner is none or any bid in bids { owner == bid.node }
  }

  claim owners.has(none)

  if not owners.has(none) {
    pigeonhole(owners, owner => owner, bids.map(bid => some(bid.node)))
  }
}
