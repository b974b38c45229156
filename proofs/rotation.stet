// Why the rotation is fair, and why a lineup is exactly the admitted nodes in order.

part of rotation

// The teams cover all the ranks, and are as equal as they can be, with the small ones first. That
// leaves only one way to cut them.
pub proof fn teams_are_even(rotation: Rotation, earlier: Size, later: Size) {
  require earlier <= later < rotation.slots

  claim rotation.team_start(0) == 0 and rotation.team_start(rotation.slots) == rotation.nodes
  claim 0 <= rotation.team_size(later) - rotation.team_size(earlier) <= 1
}

pub proof fn members_take_turns(rotation: Rotation, team: Size, member: Size, frame: Frame) {
  require team < rotation.slots, member < rotation.team_size(team)

  spec rank = rotation.team_start(team) + member

  claim 0 <= rank < rotation.nodes
  claim rotation.admits(rank, frame) == (frame % rotation.team_size(team) == member)

  spec size = rotation.small_team_size()
  spec small_teams = rotation.slots - rotation.large_teams()
  if team < small_teams {
    member_of_team(team, small_teams, size, member)
  } else {
    member_of_team(team - small_teams, rotation.large_teams(), size + 1, member)
  }
}

// Shows that `waited` means what it says.
pub proof fn waits_are_counted(rotation: Rotation, rank: Size, frame: Frame) {
  require rank < rotation.nodes, frame < Int.max_value()

  claim rotation.waited(rank, 0) == 0
  claim rotation.waited(rank, frame + 1)
    == if rotation.admits(rank, frame) { 0 } else { rotation.waited(rank, frame) + 1 }
}

pub proof fn waits_are_bounded(rotation: Rotation, rank: Size, frame: Frame) {
  require rank < rotation.nodes

  claim 0 <= rotation.waited(rank, frame) < rotation.nodes.ceil_div(rotation.slots)
}

pub proof fn longest_waits_are_admitted(
  rotation: Rotation,
  inside: Size,
  outside: Size,
  frame: Frame,
) {
  require inside < rotation.nodes, outside < rotation.nodes
  require rotation.admits(inside, frame), not rotation.admits(outside, frame)

  claim rotation.waited(inside, frame) >= rotation.waited(outside, frame)

  // After the first round, a tie goes to the lower rank too.
  claim if frame >= rotation.nodes / rotation.slots { rotation.goes_before(inside, outside, frame) }
}

pub proof fn lineup_is_full(rotation: Rotation, frame: Frame) {
  claim rotation.lineup(frame).size() == min(rotation.nodes, rotation.slots)
}

pub proof fn lineup_is_admitted(rotation: Rotation, frame: Frame, place: Size) {
  require place < rotation.lineup(frame).size()

  spec rank = rotation.lineup(frame).rank_at(place)

  claim 0 <= rank < rotation.nodes
  claim rotation.admits(rank, frame)

  // Which of the two runs it's from decides the size of its team.
  claim (rank < rotation.small_ranks())
    == ((place < rotation.lineup(frame).ahead.count) == (frame < rotation.small_team_size()))

  spec lineup = rotation.lineup(frame)
  spec run = if place < lineup.ahead.count { lineup.ahead } else { lineup.behind }
  spec team = if place < lineup.ahead.count { place } else { place - lineup.ahead.count }
  member_of_team(team, run.count, run.stride, frame % run.stride)
}

proof fn member_of_team(team: Int, teams: Int, size: Int, member: Int) {
  require 0 <= team < teams, 0 <= member < size

  claim 0 <= member + team * size < teams * size
  claim (member + team * size) % size == member
}

pub proof fn admitted_is_in_lineup(rotation: Rotation, rank: Size, frame: Frame) {
  require rank < rotation.nodes, rotation.admits(rank, frame)

  spec lineup = rotation.lineup(frame)

  claim any place in 0..lineup.size() { lineup.rank_at(place) == rank }

  spec size = rotation.small_team_size()
  spec is_small = rank < rotation.small_ranks()
  spec team = if is_small { rank / size } else { (rank - rotation.small_ranks()) / (size + 1) }
  spec place = if is_small == (frame < size) { team } else { lineup.ahead.count + team }
  prove 0
    <= team
    < if is_small { rotation.slots - rotation.large_teams() } else { rotation.large_teams() }
  prove 0 <= place < lineup.size()
  prove lineup.rank_at(place) == rank
}

pub proof fn lineup_is_in_order(rotation: Rotation, frame: Frame, earlier: Size, later: Size) {
  require earlier < later < rotation.lineup(frame).size()

  spec lineup = rotation.lineup(frame)

  claim rotation.goes_before(lineup.rank_at(earlier), lineup.rank_at(later), frame)

  lineup_is_admitted(rotation, frame, earlier)
  lineup_is_admitted(rotation, frame, later)
}
