// What the base station and each node keep (the key, the slot count and the registered set), and
// how each of them works out a frame's assignment from it.

part proofs/schedule

import siphash
import ./id_lists { ascends }
import ./placement { Bid, NodeId, Workspace }
import ./rotation { Frame, Rotation, SlotCount }

pub type Key = [u8; 16]

pub type RosterError = already_registered(NodeId) | not_registered(NodeId)

RosterError is Shown {
  fn text(self) -> Text {
    match self {
      :already_registered(node) => "node {node} is already registered"
      :not_registered(node) => "node {node} isn't registered"
    }
  }
}

pub type Schedule { key: Key, pub readonly slot_count: SlotCount, pub readonly nodes: List<NodeId> }
  // The ids ascend, so their order says nothing about when they were registered.
  claim @nodes.strictly_sorted((a, b) => a < b)

// `nodes` is a set, so it may be in any order, and an id that it repeats counts once.
pub fn Schedule.new(key: Key, slot_count: SlotCount, nodes: [NodeId] = []) -> Schedule {
  claim result.key == key and result.slot_count == slot_count
  claim every node: NodeId { result.nodes.has(node) == nodes.has(node) }

  var ascending = nodes.sorted()
  ascending.dedup()
  Schedule { key, slot_count, nodes: ascending }
}

// Returns a node's position in `nodes`, or none if it isn't registered.
internal fn Schedule.rank_of(self, node: NodeId) -> Size? {
  claim result == @nodes.find(node)

  rank = @nodes.partition_point(other => other < node)
  if rank < @nodes.size and @nodes[rank] == node { rank } else { none }
}

pub fn Schedule.register(edit self, node: NodeId) fails RosterError {
  claim fails == (old @nodes).has(node)
  claim if fails { identical(self, old self) }
  claim @key == old @key and @slot_count == old @slot_count
  claim every other: NodeId {
    @nodes.has(other) == (other == node or (old @nodes).has(other))
  }

  if @rank_of(node) is not none { fail :already_registered(node) }
  @nodes.insert(@nodes.partition_point(other => other < node), node)
}

pub fn Schedule.remove(edit self, node: NodeId) fails RosterError {
  claim fails == not (old @nodes).has(node)
  claim if fails { identical(self, old self) }
  claim @key == old @key and @slot_count == old @slot_count
  claim every other: NodeId {
    @nodes.has(other) == (other != node and (old @nodes).has(other))
  }

  rank = @rank_of(node) else fail :not_registered(node)
  _ = @nodes.remove(rank)
}

// Removes a node if it's registered, and otherwise registers it. Returns the rank that it had or
// has.
internal fn Schedule.flip(edit self, node: NodeId) -> Size { id_lists.flip(edit @nodes, node) }

// Whether some nodes can be registered, and then some removed.
pub spec fn Schedule.allows(self, register: [NodeId], remove: [NodeId]) -> Bool {
  register.all_distinct(node => node)
    and remove.all_distinct(node => node)
    and (every node in register { not @nodes.has(node) })
    and (every node in remove { @nodes.has(node) or register.has(node) })
}

// Returns the ids that would be flipped by registering some nodes and then removing some, one by
// one. It fails as the first of those calls to fail would.
internal fn Schedule.flips_for(self, register: [NodeId], remove: [NodeId]) -> List<NodeId>
    fails RosterError {
  claim succeeds == @allows(register, remove)
  claim if succeeds { ascends(result) }
  claim if succeeds {
    every node: NodeId { result.has(node) == (register.has(node) != remove.has(node)) }
  }

  var added = Set<NodeId>(), removed = Set<NodeId>()
  for at, node in register {
    invariant every other: NodeId { added.has(other) == register[..at].has(other) }
    invariant register[..at].all_distinct(other => other)
    invariant every other in register[..at] { not @nodes.has(other) }

    if @rank_of(node) is not none or not added.add(node) { fail :already_registered(node) }
  }

  for at, node in remove {
    invariant every other: NodeId { removed.has(other) == remove[..at].has(other) }
    invariant remove[..at].all_distinct(other => other)
    invariant every other in remove[..at] { @nodes.has(other) or register.has(other) }

    is_in = @rank_of(node) is not none or added.has(node)
    if not is_in or not removed.add(node) { fail :not_registered(node) }
  }

  id_lists.flip_all(register.sorted(), remove.sorted())
}

// Whether flipping some ids gives the other schedule.
pub spec fn Schedule.leads_to(self, other: Schedule, flips: [NodeId]) -> Bool {
  @has_same_settings(other) and every node: NodeId {
    other.nodes.has(node) == (@nodes.has(node) != flips.has(node))
  }
}

internal fn Schedule.flipped(self, flips: [NodeId]) -> Schedule {
  proved require ascends(flips)

  claim @leads_to(result, flips)

  Schedule { key: @key, slot_count: @slot_count, nodes: id_lists.flip_all(@nodes, flips) }
}

// Who transmits in one frame. Make it once, and reuse it for every frame.
pub type Assignment {
  pub readonly owners: List<NodeId?>,  // The index is the slot, and an idle slot has none.

  // Room to work in.
  bids: List<Bid>,
  workspace: Workspace,
}
  claim @bids.size == @workspace.slot_count() == @owners.size
  claim placement.has_no_repeats(@owners)

pub fn Assignment.new(slot_count: SlotCount) -> Assignment {
  claim result.owners.size == slot_count and every owner in result.owners { owner is none }

  Assignment {
    owners: List<NodeId?>.filled(slot_count, none),
    bids: List.filled(slot_count, Bid { node: 0, slot: 0 }),
    workspace: Workspace(slot_count),
  }
}

pub fn Assignment.slot_of(self, node: NodeId) -> Size? {
  claim never allocates
  claim never frees
  claim if result is some(slot) { slot < @owners.size }
  claim every slot, owner in @owners { (result == slot) == (owner == node) }

  @owners.find(node)
}

// The slot that a node asks for: SipHash-2-4 of the frame number and then the id, as eight
// little-endian bytes each, modulo the slot count.
pub fn Schedule.preferred_slot(self, node: NodeId, frame: Frame) -> Size {
  claim result < @slot_count
  claim result == siphash.siphash(@key, u64(frame).le_bytes() + node.le_bytes()) % @slot_count

  var message = [u8(0); 16]
  message.store_le64(0, u64(frame))
  message.store_le64(8, node)
  Int(siphash.siphash(@key, message) % u64(@slot_count))
}

// The number that picks a node's slot if it loses. The extra byte keeps this message apart from
// every preference's, so that neither hash says anything about the other.
fn Schedule.draw(self, node: NodeId, frame: Frame) -> u64 {
  claim result == siphash.siphash(@key, u64(frame).le_bytes() + node.le_bytes() + [1])

  var message = [u8(1); 17]
  message.store_le64(0, u64(frame))
  message.store_le64(8, node)
  siphash.siphash(@key, message)
}

// Starts a message for the hashes that notices and saves use, with room for `size` more bytes. It's
// longer than any preference's or draw's, so its hash says nothing about those.
fn Schedule.start_message(self, label: Str, size: Size) -> List<u8> {
  require label.size == 16

  var message = List<u8>()
  message.reserve_exact(24 + size)
  message.extend(label)
  message.put_le64(u64(@slot_count))
  message
}

internal fn Schedule.hash_words(self, label: Str, words: [u64]) -> u64 {
  require label.size == 16

  var message = @start_message(label, 8 * words.size)
  message.put_le64s(words, word => word)
  siphash.siphash(@key, message)
}

internal fn Schedule.hash_bytes(self, label: Str, bytes: [u8]) -> u64 {
  require label.size == 16

  var message = @start_message(label, bytes.size)
  message.extend(bytes)
  siphash.siphash(@key, message)
}

internal fn Schedule.rotation(self) -> Rotation {
  Rotation { nodes: @nodes.size, slots: @slot_count }
}

// Whether a node has a slot in a frame. It hashes nothing, so a node can use it to sleep through
// the other frames.
pub fn Schedule.has_turn(self, node: NodeId, frame: Frame) -> Bool {
  claim never allocates
  claim never frees

  @rank_of(node) is some(rank) and @rotation().admits(rank, frame)
}

// How many frames in a row a node would have sat out when `frame` begins, if the present set had
// been registered since frame 0.
pub spec fn Schedule.waited(self, node: NodeId, frame: Frame) -> Int {
  claim if @nodes.has(node) { 0 <= result < @nodes.size.ceil_div(@slot_count) }

  rank = @rank_of(node) else return 0
  proof rotation.waits_are_bounded(@rotation(), rank, frame)
  @rotation().waited(rank, frame)
}

// The order of precedence: the longer wait, and then the lower id.
pub spec fn Schedule.goes_before(self, node: NodeId, other: NodeId, frame: Frame) -> Bool {
  @waited(node, frame) > @waited(other, frame)
    or (@waited(node, frame) == @waited(other, frame) and node < other)
}

// Whether the slot that `node` prefers went to it, or to a rival that has precedence over it.
pub spec fn Schedule.is_fair_to(self, node: NodeId, frame: Frame, owners: [NodeId?]) -> Bool {
  slot = @preferred_slot(node, frame)
  winner = (owners.get(slot) else none) else return false
  @preferred_slot(winner, frame) == slot and (winner == node or @goes_before(winner, node, frame))
}

pub spec fn Schedule.has_same_settings(self, other: Schedule) -> Bool {
  @key == other.key and @slot_count == other.slot_count
}

pub spec fn Schedule.is_same_network(self, other: Schedule) -> Bool {
  @has_same_settings(other) and every node: NodeId { @nodes.has(node) == other.nodes.has(node) }
}

// Replaces `assignment` with that of `frame`. Frames can be asked for in any order.
pub fn Schedule.assign(self, frame: Frame, edit assignment: Assignment) {
  require assignment.owners.size == @slot_count

  claim never allocates
  claim never frees
  claim assignment.owners.size == @slot_count
  claim every node: NodeId { assignment.owners.has(node) == @has_turn(node, frame) }
  claim every node: NodeId {
    if @has_turn(node, frame) { @is_fair_to(node, frame, assignment.owners) }
  }

  // The losers take the slots that they draw, in order of precedence. What `assignment` held before
  // makes no difference.
  claim assignment.owners == @placed(frame)

  // Nobody who is left out has waited longer than a node that has a slot.
  claim every served in @nodes {
    every other in @nodes {
      if assignment.owners.has(served) and not assignment.owners.has(other) {
        @waited(served, frame) >= @waited(other, frame)
      }
    }
  }

  // No slot is idle while a node waits.
  claim if assignment.owners.has(none) {
    every node in @nodes { assignment.owners.has(node) }
  }

  lineup = @rotation().lineup(frame)
  proof lineup_is_whose_turn_it_is(self, frame)
  edit bids = assignment.bids[..lineup.size()]
  for place, edit bid in bids {
    invariant every i in 0..place { bids[i] == @bid_at(i, frame) }

    node = @nodes[lineup.rank_at(place)]
    bid = Bid { node, slot: @preferred_slot(node, frame) }
  }

  prove bids == @bids(frame)
  placement.place(
    bids,
    node => @draw(node, frame),
    edit assignment.owners,
    edit assignment.workspace,
  )
  proof contests_are_fair(self, frame, assignment.owners)
}

// Returns the owner of each slot in a frame. Unlike `assign`, it allocates.
pub fn Schedule.owners_of(self, frame: Frame) -> List<NodeId?> {
  claim result == @placed(frame)

  var assignment = Assignment(@slot_count)
  @assign(frame, edit assignment)
  assignment.owners
}
