const key = [u8(7); 16]

fn spell(slot_count: Int, nodes: [NodeId], frames: Size) -> Spell {
  Spell { schedule: Schedule(key, slot_count, nodes), frames }
}

test "a wait is counted across changes, up to the node's first slot" {
  // Node 5 has the third turn of three, and then the second.
  spells = [spell(1, [1, 2, 5], 2), spell(1, [1, 5, 9], 3), spell(1, [1, 2, 5], 9)]
  expect wait_through(spells, 5, start: 0) == 4
  expect wait_through(spells[..1], 5, start: 0) == 2
  expect wait_through(spells, 5, start: 2) == 0
}
