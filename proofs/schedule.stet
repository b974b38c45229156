// Carries what's proved of ranks over to ids.

part of schedule

spec fn Schedule.bid_at(self, place: Int, frame: Frame) -> Bid {
  require 0 <= place < @rotation().lineup(frame).size()

  proof rotation.lineup_is_admitted(@rotation(), frame, place)

  node = @nodes[@rotation().lineup(frame).rank_at(place)]
  Bid { node, slot: @preferred_slot(node, frame) }
}

// The bids that `assign` makes.
spec fn Schedule.bids(self, frame: Frame) -> [Bid] {
  range_list(0, @rotation().lineup(frame).size()).map(place => @bid_at(place, frame))
}

// What the rule of placement makes of those bids.
spec fn Schedule.placed(self, frame: Frame) -> [NodeId?] {
  proof rotation.lineup_is_full(@rotation(), frame)

  placement.placed(@bids(frame), @slot_count, node => @draw(node, frame))
}

proof fn lineup_is_whose_turn_it_is(schedule: Schedule, frame: Frame) {
  spec turns = schedule.rotation()
  spec lineup = turns.lineup(frame)
  spec bids = schedule.bids(frame)

  claim bids.size == lineup.size() == min(schedule.nodes.size, schedule.slot_count)
  claim every place in 0..lineup.size() { 0 <= lineup.rank_at(place) < schedule.nodes.size }
  claim bids.all_distinct(bid => bid.node)
  claim every bid in bids {
    schedule.has_turn(bid.node, frame) and bid.slot == schedule.preferred_slot(bid.node, frame)
  }

  claim every node: NodeId {
    if schedule.has_turn(node, frame) {
      any bid in bids { bid.node == node }
    }
  }

  prove every place in 0..lineup.size() {
    0 <= lineup.rank_at(place) < turns.nodes and turns.admits(lineup.rank_at(place), frame)
  } by {
    rotation.lineup_is_admitted(turns, frame, place)
  }

  prove every later in 0..lineup.size() {
    every earlier in 0..later { lineup.rank_at(earlier) != lineup.rank_at(later) }
  } by {
    rotation.lineup_is_in_order(turns, frame, earlier, later)
  }

  prove every rank in 0..turns.nodes {
    if turns.admits(rank, frame) {
      any place in 0..lineup.size() { lineup.rank_at(place) == rank }
    }
  } by {
    rotation.admitted_is_in_lineup(turns, rank, frame)
  }
}

// So the winners leave the list of free slots, and the losers draw from it, in order of precedence.
pub proof fn first_bids_have_precedence(schedule: Schedule, frame: Frame) {
  spec bids = schedule.bids(frame)

  claim every later, loser in bids {
    every winner in bids[..later] { schedule.goes_before(winner.node, loser.node, frame) }
  }

  spec turns = schedule.rotation()
  spec lineup = turns.lineup(frame)
  lineup_is_whose_turn_it_is(schedule, frame)
  prove every place, bid in bids { schedule.rank_of(bid.node) == lineup.rank_at(place) }
  prove every later in 0..lineup.size() {
    every earlier in 0..later {
      turns.goes_before(lineup.rank_at(earlier), lineup.rank_at(later), frame)
    }
  } by {
    rotation.lineup_is_in_order(turns, frame, earlier, later)
  }
}

proof fn contests_are_fair(schedule: Schedule, frame: Frame, owners: [NodeId?]) {
  spec bids = schedule.bids(frame)

  require owners.size == schedule.slot_count
  require every at, bid in bids {
    if placement.wins(bids, at) { owners[bid.slot] == bid.node }
  }

  claim every node: NodeId {
    if schedule.has_turn(node, frame) { schedule.is_fair_to(node, frame, owners) }
  }

  lineup_is_whose_turn_it_is(schedule, frame)
  first_bids_have_precedence(schedule, frame)
  prove every at, bid in bids { schedule.is_fair_to(bid.node, frame, owners) } by {
    if bids.find_where(rival => rival.slot == bid.slot) is some(first) {
      prove first <= at and placement.wins(bids, first)
    }
  }
}

// A schedule holds nothing but its key, its slot count and its set.
pub proof fn history_leaves_no_trace(a: Schedule, b: Schedule) {
  require a.is_same_network(b)

  claim identical(a, b)

  // A set has only one ascending order.
  same_members_sorted(a.nodes, b.nodes, (x, y) => x < y)
}

// Shows that `waited` means what it says.
pub proof fn waits_are_counted(schedule: Schedule, node: NodeId, frame: Frame) {
  require frame < Int.max_value()

  claim schedule.waited(node, 0) == 0
  claim if schedule.nodes.has(node) {
    schedule.waited(node, frame + 1)
      == if schedule.has_turn(node, frame) { 0 } else { schedule.waited(node, frame) + 1 }
  }

  if schedule.rank_of(node) is some(rank) {
    rotation.waits_are_counted(schedule.rotation(), rank, frame)
  }
}

// Frame f admits member f mod size of each team, and none of the others.
pub proof fn members_take_turns(schedule: Schedule, team: Size, member: Size, frame: Frame) {
  spec teams = Rotation { nodes: schedule.nodes.size, slots: schedule.slot_count }

  require team < schedule.slot_count, member < teams.team_size(team)

  claim schedule.has_turn(schedule.nodes[teams.team_start(team) + member], frame)
    == (frame % teams.team_size(team) == member)

  rotation.members_take_turns(teams, team, member, frame)
}

// After the first round, a node that's left out would have lost a contest with any that has a turn.
pub proof fn turns_go_by_precedence(
  schedule: Schedule,
  served: NodeId,
  other: NodeId,
  frame: Frame,
) {
  require frame >= schedule.nodes.size / schedule.slot_count, schedule.nodes.has(other)
  require schedule.has_turn(served, frame), not schedule.has_turn(other, frame)

  claim schedule.goes_before(served, other, frame)

  // Ranks are in order of id, so this is the rotation's own rule.
  if schedule.rank_of(served) is some(inside) and schedule.rank_of(other) is some(outside) {
    rotation.longest_waits_are_admitted(schedule.rotation(), inside, outside, frame)
  }
}
