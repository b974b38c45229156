// Sets of ids, as ascending lists. A change to a set is another such list, of the ids that it
// flips: those that were in go out, and those that were out come in.

import ./placement { NodeId }

pub spec fn ascends(ids: [NodeId]) -> Bool { ids.strictly_sorted((a, b) => a < b) }

pub fn is_ascending(ids: [NodeId]) -> Bool {
  claim result == ascends(ids)

  for i in 1..ids.size {
    if ids[i - 1] >= ids[i] { return false }
  }

  true
}

// Returns the ids that are in just one of the two lists.
pub fn flip_all(ids: [NodeId], flips: [NodeId]) -> List<NodeId> {
  proved require ascends(ids), ascends(flips)

  claim ascends(result)
  claim every node: NodeId { result.has(node) == (ids.has(node) != flips.has(node)) }

  var merged = List<NodeId>(), i = 0, j = 0
  merged.reserve_exact(ids.size + flips.size)
  while i < ids.size or j < flips.size {
    invariant every node in merged + ids[..i] + flips[..j] {
      (i == ids.size or node < ids[i]) and (j == flips.size or node < flips[j])
    }

    invariant every node: NodeId {
      merged.has(node) == (ids[..i].has(node) != flips[..j].has(node))
    }

    decreases ids.size - i + flips.size - j

    if j == flips.size or (i < ids.size and ids[i] < flips[j]) {
      merged.push(ids[i])
      i += 1
    } else if i == ids.size or flips[j] < ids[i] {
      merged.push(flips[j])
      j += 1
    } else {
      i += 1
      j += 1
    }
  }

  merged
}

// Returns the position at which it put the id in, or took it out.
pub inline fn flip(edit ids: List<NodeId>, node: NodeId) -> Size {
  proved require ascends(ids)

  claim ascends(ids)
  claim every other: NodeId { ids.has(other) == ((old ids).has(other) != (other == node)) }
  claim if (old ids).has(node) {
    result < (old ids).size
      and (old ids)[result] == node
      and ids == (old ids)[..result] + (old ids)[result + 1..]
  } else {
    result <= (old ids).size and ids == (old ids)[..result] + [node] + (old ids)[result..]
  }

  at = ids.partition_point(other => other < node)
  if ids.get(at) == node { _ = ids.remove(at) } else { ids.insert(at, node) }
  at
}
