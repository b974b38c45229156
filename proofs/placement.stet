// Why the rule gives each bid one slot, and each slot to the right bid.

part of placement

// The list has each idle slot once, and no other. So a random position favors none of them.
spec fn Seating.lists_the_idle_slots(self) -> Bool {
  @free.all_distinct(slot => slot)
    and (every slot in @free { 0 <= slot < @owners.size })
    and every slot, owner in @owners { (owner is none) == @free.has(slot) }
}

// Each bid has one slot, or else is one of the losers from `turn` on.
spec fn Seating.accounts_for(self, bids: [Bid], turn: Int) -> Bool {
  require 0 <= turn <= @losers.size

  has_no_repeats(@owners)
    and @losers.all_distinct(node => node)
    and (every later in turn..@losers.size { not @owners.has(@losers[later]) })
    and (every bid in bids {
      @owners.has(bid.node) or any later in turn..@losers.size { @losers[later] == bid.node }
    })
    and (every loser in @losers {
      any bid in bids { bid.node == loser }
    })
    and every owner in @owners {
      owner is none or any bid in bids { owner == bid.node }
    }
}

proof fn giving_keeps_the_list(seating: Seating, at: Int, node: NodeId) {
  require seating.lists_the_idle_slots(), 0 <= at < seating.free.size

  claim seating.give(at, node).lists_the_idle_slots()
}

proof fn contests_are_sound(bids: [Bid], slot_count: Size) {
  require bids.all_distinct(bid => bid.node), every bid in bids { bid.slot < slot_count }

  spec seating = after_contests(bids, slot_count)

  claim seating.lists_the_idle_slots() and seating.accounts_for(bids, 0)
  claim every slot, owner in seating.owners {
    (owner is not none) == any bid in bids { bid.slot == slot }
  }

  claim every at, bid in bids {
    if wins(bids, at) { seating.owners[bid.slot] == bid.node }
  }

  if bids.last() is some(bid) {
    contests_are_sound(bids[..bids.size - 1], slot_count)
    spec before = after_contests(bids[..bids.size - 1], slot_count)
    if before.free.find(bid.slot) is some(at) { giving_keeps_the_list(before, at, bid.node) }
  }
}

proof fn draws_are_sound(bids: [Bid], slot_count: Size, turns: Int, draw: fn(NodeId) -> u64) {
  spec start = after_contests(bids, slot_count)

  require bids.all_distinct(bid => bid.node), every bid in bids { bid.slot < slot_count }
  require bids.size <= slot_count, 0 <= turns <= start.losers.size

  spec seating = after_draws(start, turns, draw)

  claim seating.losers == start.losers
  claim seating.lists_the_idle_slots() and seating.accounts_for(bids, turns)
  claim every at, bid in bids {
    if wins(bids, at) { seating.owners[bid.slot] == bid.node }
  }

  if turns == 0 {
    contests_are_sound(bids, slot_count)
  } else {
    draws_are_sound(bids, slot_count, turns - 1, draw)
    spec before = after_draws(start, turns - 1, draw)
    spec loser = start.losers[turns - 1]
    giving_keeps_the_list(before, draw(loser) % before.free.size, loser)
  }
}
