fn admitted(rotation: Rotation, frame: Frame) -> List<Int> {
  List.filled_by(rotation.nodes, rank => rank).filter(rank => rotation.admits(rank, frame))
}

test "the members of each team take turns" {
  rotation = Rotation { nodes: 7, slots: 3 }
  expect admitted(rotation, 0) == [0, 2, 4]
  expect admitted(rotation, 1) == [1, 3, 5]
  expect admitted(rotation, 2) == [0, 2, 6]
  expect admitted(rotation, 3) == [1, 3, 4]
}

test "everyone is admitted if there are enough slots" {
  rotation = Rotation { nodes: 3, slots: each(3, 4, 100) }
  expect admitted(rotation, each(0, 1, Int.max_value())) == [0, 1, 2]
}

test "once everyone has had a turn, the longest waits are admitted, and then the lowest ranks" {
  rotation = Rotation { nodes: each(0..14), slots: each(1..7) }
  var waits = List.filled(rotation.nodes, 0)
  for frame in 0..60 {
    by_wait = List.filled_by(rotation.nodes, rank => rank).sorted_by(rank => (-waits[rank], rank))
    if frame >= rotation.nodes / rotation.slots {
      expect admitted(rotation, frame) == by_wait.first_items(rotation.slots).sorted()
    }

    for rank in 0..rotation.nodes {
      waits[rank] = if rotation.admits(rank, frame) { 0 } else { waits[rank] + 1 }
      expect waits[rank] < rotation.nodes.ceil_div(rotation.slots)
    }
  }
}

fn lined_up(rotation: Rotation, frame: Frame) -> List<Int> {
  lineup = rotation.lineup(frame)
  List.filled_by(lineup.size(), place => lineup.rank_at(place))
}

test "a lineup has the admitted nodes, by longest wait and then by rank" {
  rotation = Rotation { nodes: each(0..14), slots: each(1..7) }
  var waits = List.filled(rotation.nodes, 0)
  for frame in 0..60 {
    expected = admitted(rotation, frame).sorted_by(rank => (-waits[rank], rank))
    expect lined_up(rotation, frame) == expected
    for rank, edit wait in waits {
      wait = if expected.has(rank) { 0 } else { wait + 1 }
    }
  }
}
