// Settles who gets which slot, once a frame's nodes have been put in order of precedence.

part proofs/placement

import ./free_slots { FreeSlots, lookahead, swap_removed }

pub type NodeId = u64

// A node, and the slot that it prefers.
pub data Bid { node: NodeId, slot: Size }

// A node, and the position that it has drawn in the list of free slots.
data Loser { node: NodeId, position: Size }

// Room for `place` to work in.
pub type Workspace { free: FreeSlots, losers: List<Loser> }
  claim @losers.size == @free.slot_count()

pub fn Workspace.new(slot_count: Size) -> Workspace {
  claim result.slot_count() == slot_count

  Workspace {
    free: FreeSlots(slot_count),
    losers: List.filled(slot_count, Loser { node: 0, position: 0 }),
  }
}

pub spec fn Workspace.slot_count(self) -> Int { @losers.size }

pub spec fn has_no_repeats(owners: [NodeId?]) -> Bool {
  every slot in 0..owners.size {
    every other in 0..slot { owners[slot] is none or owners[slot] != owners[other] }
  }
}

// Whether no earlier bid wants the same slot.
pub spec fn wins(bids: [Bid], at: Int) -> Bool {
  require 0 <= at < bids.size

  every earlier in 0..at { bids[earlier].slot != bids[at].slot }
}

// A frame that's partly placed, with its free slots as a plain list.
spec data Seating { owners: List<NodeId?>, free: List<Int>, losers: List<NodeId> }

// Gives a node the slot at some position in the list.
spec fn Seating.give(self, at: Int, node: NodeId) -> Seating {
  require 0 <= at < @free.size, 0 <= @free[at] < @owners.size

  Seating { ..self, owners: @owners.with_item_at(@free[at], node), free: swap_removed(@free, at) }
}

// Each bid in turn takes the slot that it prefers, or loses if that has gone.
spec fn after_contests(bids: [Bid], slot_count: Size) -> Seating {
  claim result.owners.size == slot_count
  claim every slot in result.free { 0 <= slot < slot_count }
  claim result.free.size - result.losers.size == slot_count - bids.size

  bid = bids.last() else {
    all = range_list(0, slot_count)
    return Seating { owners: all.map(_ => none), free: all, losers: [] }
  }

  before = after_contests(bids[..bids.size - 1], slot_count)
  if before.free.find(bid.slot) is some(at) {
    before.give(at, bid.node)
  } else {
    Seating { ..before, losers: before.losers + [bid.node] }
  }
}

// Each of the first `turns` losers in turn takes the free slot that it draws.
spec fn after_draws(start: Seating, turns: Int, draw: fn(NodeId) -> u64) -> Seating {
  require 0 <= turns <= start.losers.size <= start.free.size
  require every slot in start.free { 0 <= slot < start.owners.size }

  claim result.owners.size == start.owners.size and result.free.size == start.free.size - turns
  claim every slot in result.free { 0 <= slot < start.owners.size }

  if turns == 0 { return start }
  before = after_draws(start, turns - 1, draw)
  loser = start.losers[turns - 1]
  before.give(draw(loser) % before.free.size, loser)
}

// The owners that the rule gives.
pub spec fn placed(bids: [Bid], slot_count: Size, draw: fn(NodeId) -> u64) -> [NodeId?] {
  require bids.size <= slot_count

  start = after_contests(bids, slot_count)
  after_draws(start, start.losers.size, draw).owners
}

// Gives each slot to the first bid for it. The other bids then choose in turn, and each takes the
// free slot that `draw` picks for its node. If the preferences and the draws are random, no slot is
// favored at any step, so every way of placing the nodes is equally likely.
pub fn place(
  bids: [Bid],
  draw: fn(NodeId) -> u64,
  edit owners: [NodeId?],
  edit workspace: Workspace,
) {
  require bids.size <= owners.size
  proved require workspace.slot_count() == owners.size
  proved require bids.all_distinct(bid => bid.node), every bid in bids { bid.slot < owners.size }

  claim owners == placed(bids, owners.size, draw)
  claim has_no_repeats(owners)
  claim every bid in bids { owners.has(bid.node) }
  claim every owner in owners {
    owner is none or any bid in bids { owner == bid.node }
  }

  claim every at, bid in bids {
    if wins(bids, at) { owners[bid.slot] == bid.node }
  }

  claim if bids.size == owners.size { not owners.has(none) }
  claim workspace.slot_count() == owners.size

  edit free = workspace.free
  free.refill()
  owners.fill(none)
  var loser_count = 0
  for done, bid in bids {
    invariant owners == after_contests(bids[..done], owners.size).owners
    invariant free.items() == after_contests(bids[..done], owners.size).free
    invariant loser_count == after_contests(bids[..done], owners.size).losers.size
    invariant every turn, node in after_contests(bids[..done], owners.size).losers {
      workspace.losers[turn].node == node
    }

    if bids.get(done + lookahead) is some(coming) {
      free.prefetch(coming.slot)
      owners.prefetch(coming.slot)
    }

    if free.find(bid.slot) is some(at) {
      owners[free.swap_remove(at)] = bid.node
    } else {
      workspace.losers[loser_count].node = bid.node
      loser_count += 1
    }
  }

  // The draws have their own loop so that the next one can look ahead. In a single loop, a frame of
  // a million slots takes nearly twice as long.
  spec start = after_contests(bids, owners.size)
  edit losers = workspace.losers[..loser_count]
  for turn, edit loser in losers {
    invariant every i, other in losers {
      other.node == start.losers[i]
        and (i >= turn or other.position == draw(other.node) % (free.size - i))
    }

    loser.position = Int(draw(loser.node) % u64(free.size - turn))
  }

  for turn, loser in losers {
    invariant free.slot_count() == owners.size
    invariant owners == after_draws(start, turn, draw).owners
    invariant free.items() == after_draws(start, turn, draw).free

    if losers.get(turn + lookahead) is some(coming) { free.prefetch(coming.position) }
    owners[free.swap_remove(loser.position)] = loser.node
  }

  proof draws_are_sound(bids, owners.size, start.losers.size, draw)
}
