// Carries what's proved of ranks over to ids.

part of schedule

spec fn Schedule.bid_at(self, place: Int, frame: Frame) -> Bid {
  require 0 <= place < @rotation().lineup(frame).size()

  proof rotation.lineup_is_admitted(@rotation(), frame, place)

  node = @nodes[@rotation().lineup(frame).rank_at(place)]
  Bid { node, slot: @preferred_slot(node, frame) }
}

// The bids that `assign` makes.
spec fn Schedule.bids(self, frame: Frame) -> [Bid] {
  range_list(0, @rotation().lineup(frame).size()).map(place => @bid_at(place, frame))
}

proof fn lineup_is_whose_turn_it_is(schedule: Schedule, frame: Frame) {
  spec turns = schedule.rotation()
  spec lineup = turns.lineup(frame)
  spec bids = schedule.bids(frame)

  claim bids.size == lineup.size() == min(schedule.nodes.size, schedule.slot_count)
  claim every place in 0..lineup.size() { 0 <= lineup.rank_at(place) < schedule.nodes.size }
  claim bids.all_distinct(bid => bid.node)
  claim every bid in bids {
    schedule.has_turn(bid.node, frame) and bid.slot == schedule.preferred_slot(bid.node, frame)
  }

  claim every node: NodeId {
    if schedule.has_turn(node, frame) {
      any bid in bids { bid.node == node }
    }
  }

  rotation.lineup_is_full(turns, frame)
  prove every place in 0..lineup.size() {
    0 <= lineup.rank_at(place) < turns.nodes and turns.admits(lineup.rank_at(place), frame)
  } by {
    rotation.lineup_is_admitted(turns, frame, place)
  }

  prove every later in 0..lineup.size() {
    every earlier in 0..later { lineup.rank_at(earlier) != lineup.rank_at(later) }
  } by {
    rotation.lineup_is_in_order(turns, frame, earlier, later)
  }

  prove every rank in 0..turns.nodes {
    if turns.admits(rank, frame) {
      any place in 0..lineup.size() { lineup.rank_at(place) == rank }
    }
  } by {
    rotation.admitted_is_in_lineup(turns, rank, frame)
  }
}
