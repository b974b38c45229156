// Places nodes 1, 2, 3 and so on, which want the given slots. A 0 in the result is an idle slot.
fn outcome(wanted: [Int], slots: Size) -> List<NodeId> {
  bids = List.filled_by(wanted.size, at => Bid { node: u64(at + 1), slot: wanted[at] })
  var owners = List<NodeId?>.filled(slots, none)
  place(bids, edit owners)
  owners.map(owner => owner else 0)
}

expect outcome([], 2) == [0, 0]
expect outcome([2, 0], 3) == [2, 0, 1]

test "the first bid wins, and the others take the free slots in order" {
  expect outcome([1, 1, 1], 5) == [0, 1, 2, 3, 0]
  expect outcome([2, 2, 2, 2], 4) == [3, 4, 1, 2]
}

test "a loser doesn't take the slot that a later bid prefers" {
  expect outcome([0, 0, 1], 3) == [1, 3, 2]
}

test "over all preferences, each node gets each slot equally often" {
  var times = Map<(NodeId, Int), Int>()
  for n in 0..256 {
    for slot, node in outcome([n % 4, n / 4 % 4, n / 16 % 4, n / 64], 4) {
      times.increment((node, slot))
    }
  }

  expect times.values() == List.filled(16, 64)
}
