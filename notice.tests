import ./helpers { ascending, bytes_of }

fn small_network() -> Schedule { Schedule([42; 16], 2, [1, 2, 3, 4, 5]) }

// These are README.md's examples, which were worked out by a separate program.
test "a notice's bytes are the ones that README.md gives" {
  network = small_network()
  full = Notice { first: 0, last: 9, start: :full([1, 2, 3, 4, 5]), changes: [] }
  expect full.encode(network) == bytes_of([0, 9, 1, 5, 1, 2, 3, 4, 5, 0xafaa90cc58ae2ae2])

  changes: List<Change> = [Change { frame: 10, flips: [6] }]
  short = Notice { first: 5, last: 10, start: :short(fingerprint(network)), changes }
  expect short.encode(network)
    == bytes_of([5, 10, 0, 0xded457d0127213b6, 10, 1, 6, 0x2efb23ca5a849ae2])
}

test "a notice reads back" (
  first: u32,
  hash: u64?,
  nodes: List<NodeId>,
  flips: List<List<NodeId>>,
) {
  var changes = List<Change>()
  for n, ids in flips {
    if not ids.is_empty() {
      changes.push(Change { frame: Int(first) + n, flips: ascending(ids) })
    }
  }

  start: Start = if hash is some(value) { :short(value) } else { :full(ascending(nodes)) }
  sent = Notice { first, last: Int(first) + max(flips.size - 1, 0), start, changes }
  expect decode(sent.encode(small_network()), small_network()) == sent
}

fn tagged(words: [u64]) -> List<u8> {
  bytes_of(words + [small_network().hash_words(tag_label, words)])
}

test "words that break the layout are invalid, even with the right tag" {
  end = u64(Int.max_value())
  expect decode(tagged([5, end - 1, 1, 2, 3, 4, 5, 1, 7, 9, 2, 3, 8]), small_network()) succeeds

  broken: List<List<u64>> = [
    [],
    [5, 9, 0],
    [9, 5, 0, 0],     // It covers no frames.
    [5, end, 0, 0],   // That frame can't run.
    [5, 9, 2, 0],     // There's no such kind.
    [5, 9, 1, 2, 3],  // There are too few ids.
    [5, 9, 1, u64.max_value()],
    [5, 9, 1, 2, 4, 3],  // The ids don't ascend.
    [5, 9, 0, 0, 6, 2, 3, 3],
    [5, 9, 0, 0, 4, 1, 3],  // The change is outside the cover.
    [5, 9, 0, 0, 10, 1, 3],
    [5, 9, 0, 0, 6, 1, 3, 6, 1, 4],  // The changes' frames don't ascend.
    [5, 9, 0, 0, 6, 0],              // The change has no ids.
    [5, 9, 0, 0, 6],
  ]

  for words in broken {
    expect decode(tagged(words), small_network()) fails Invalid {}
  }
}

// Slots come from the hashes of 16 and 17 bytes, and two ids take 16.
test "a set's fingerprint isn't the hash that gives a slot" {
  slot_count = 1 << 40
  network = Schedule([42; 16], slot_count, [3, 7])
  expect fingerprint(network) % u64(slot_count) != u64(network.preferred_slot(7, 3))
}
