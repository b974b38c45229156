import ./helpers { ascending }

type SmallId = u8 where it < 12  // With few ids, the lists often overlap.

test "flipping takes out the ids that were in, and puts in those that weren't" (
  some_ids: List<SmallId>,
  some_flips: List<SmallId>,
) {
  ids = ascending(some_ids.map(id => u64(id)))
  flips = ascending(some_flips.map(id => u64(id)))
  expect flip_all(ids, flips)
    == (ids.filter(id => not flips.has(id)) + flips.filter(id => not ids.has(id))).sorted()
}
