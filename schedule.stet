// What the base station and each node keep: the key, the slot count and the registered set.

import ./placement { NodeId }
import ./rotation { SlotCount }

pub type Key = [u8; 16]

pub type RosterError = already_registered(NodeId) | not_registered(NodeId)

RosterError is Shown {
  fn text(self) -> Text {
    match self {
      :already_registered(node) => "node {node} is already registered"
      :not_registered(node) => "node {node} isn't registered"
    }
  }
}

pub type Schedule { key: Key, pub readonly slot_count: SlotCount, pub readonly nodes: List<NodeId> }
  // The ids ascend, so their order says nothing about when they were registered.
  claim @nodes.strictly_sorted((a, b) => a < b)

// `nodes` is a set, so it may be in any order, and an id that it repeats counts once.
pub fn Schedule.new(key: Key, slot_count: SlotCount, nodes: [NodeId] = []) -> Schedule {
  claim result.key == key and result.slot_count == slot_count
  claim every node: NodeId { result.nodes.has(node) == nodes.has(node) }

  var ascending = nodes.sorted()
  ascending.dedup()
  Schedule { key, slot_count, nodes: ascending }
}

// Returns a node's position in `nodes`, or none if it isn't registered.
internal fn Schedule.rank_of(self, node: NodeId) -> Size? {
  claim result == @nodes.find(node)

  rank = @nodes.partition_point(other => other < node)
  if rank < @nodes.size and @nodes[rank] == node { rank } else { none }
}

pub fn Schedule.register(edit self, node: NodeId) fails RosterError {
  claim fails == (old @nodes).has(node)
  claim if fails { identical(self, old self) }
  claim @key == old @key and @slot_count == old @slot_count
  claim every other: NodeId {
    @nodes.has(other) == (other == node or (old @nodes).has(other))
  }

  if @rank_of(node) is not none { fail :already_registered(node) }
  @nodes.insert(@nodes.partition_point(other => other < node), node)
}

pub fn Schedule.remove(edit self, node: NodeId) fails RosterError {
  claim fails == not (old @nodes).has(node)
  claim if fails { identical(self, old self) }
  claim @key == old @key and @slot_count == old @slot_count
  claim every other: NodeId {
    @nodes.has(other) == (other != node and (old @nodes).has(other))
  }

  rank = @rank_of(node) else fail :not_registered(node)
  _ = @nodes.remove(rank)
}
