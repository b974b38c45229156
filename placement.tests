// Places nodes 1, 2, 3 and so on, which want the given slots and make the given draws. A 0 in the
// result is an idle slot.
fn outcome(wanted: [Int], draws: [Int], slots: Size) -> List<NodeId> {
  bids = List.filled_by(wanted.size, at => Bid { node: u64(at + 1), slot: wanted[at] })
  var owners = List<NodeId?>.filled(slots, none), workspace = Workspace(slots)
  place(bids, node => u64(draws[Int(node) - 1]), edit owners, edit workspace)
  owners.map(owner => owner else 0)
}

expect outcome([], [], 2) == [0, 0]
expect outcome([2, 0], [], 3) == [2, 0, 1]

test "the first bid wins, and the others draw from the free slots in order" {
  // The list is [0, 4, 2, 3] for node 2, and then [0, 3, 2].
  expect outcome([1, 1, 1], [0, 1, 1], 5) == [0, 1, 0, 3, 2]

  // It's [0, 1, 3], then [3, 1], and then [3].
  expect outcome([2, 2, 2, 2], [0, 6, 7, 8], 4) == [2, 3, 1, 4]
}

test "a loser doesn't take the slot that a later bid prefers" {
  expect outcome([0, 0, 1], [0, each(0..3), 0], 3) == [1, 3, 2]
}

fn digits(n: Int, base: Int, count: Size) -> List<Int> {
  List.filled_by(count, at => n / base.pow(at) % base)
}

test "over all preferences and draws, each way of placing the nodes comes up equally often" {
  // Every size that the list can have when a node draws from it divides `draws`.
  (nodes, slots, ways, draws) = each((2, 3, 6, 2), (3, 5, 60, 12), (4, 4, 24, 6))
  var times = Map<List<NodeId>, Int>()
  for wanted in 0..slots.pow(nodes) {
    // The first node never loses.
    for drawn in 0..draws.pow(nodes - 1) {
      times.increment(
        outcome(digits(wanted, slots, nodes), [0] + digits(drawn, draws, nodes - 1), slots)
      )
    }
  }

  expect times.values() == List.filled(ways, slots.pow(nodes) * draws.pow(nodes - 1) / ways)
}
