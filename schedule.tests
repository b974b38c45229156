type SmallId = u8 where it < 8  // With few ids, the lists often overlap.

fn ids(small: [SmallId]) -> List<NodeId> { small.map(id => u64(id)) }

test "a change that's made at once ends as it would if it were made one id at a time" (
  nodes: List<SmallId>,
  register: List<SmallId>,
  remove: List<SmallId>,
) {
  start = Schedule([42; 16], 2, ids(nodes))
  var stepwise = copy start
  {
    for node in ids(register) { stepwise.register(node) }
    for node in ids(remove) { stepwise.remove(node) }
  } catch expected {
    _ = start.flips_for(ids(register), ids(remove)) catch refusal {
      expect refusal == expected
      return
    }

    panic("it wasn't refused")
  }

  expect start.flipped(start.flips_for(ids(register), ids(remove))).nodes == stepwise.nodes
}

test "an id can't be twice in one list, but can be in both" {
  schedule = Schedule([42; 16], 2, [1, 2])
  expect schedule.flips_for([9, 3, 9, 1], []) fails :already_registered(9)
  expect schedule.flips_for([], [2, 2, 9]) fails :not_registered(2)
  expect schedule.flips_for([1], [1]) fails :already_registered(1)
  expect schedule.flips_for([9, 3], [9, 1]) == [1, 3]
}
