import sim
import tasks
import ./model { Model }

const key: Key = [0, 1, 2, 3, 4, 5, 6, 7, 8, 9, 10, 11, 12, 13, 14, 15]

test "the registered set is kept in order, without repeats" {
  var schedule = Schedule(key, 2, [30, 10, 30])
  schedule.register(20)
  schedule.register(u64.max_value())
  schedule.register(0)
  schedule.remove(10)
  expect schedule.nodes == [0, 20, 30, u64.max_value()]
}

test "a node can't be registered or removed twice" {
  var schedule = Schedule(key, 2, [7])
  expect schedule.register(7) fails :already_registered(7)
  schedule.remove(7)
  expect schedule.remove(7) fails :not_registered(7)
  expect schedule.nodes.is_empty()
}

test "a schedule on its own accepts a change after any frame" {
  var schedule = Schedule(key, 1, [1, 2, 3]), assignment = Assignment(1)
  for frame in 0..3 {
    schedule.assign(frame, edit assignment)
    expect schedule.register(u64(frame + 4)) succeeds
    expect schedule.remove(u64(frame + 1)) succeeds
  }
}

expect "{RosterError.already_registered(7)}" == "node 7 is already registered"
expect "{RosterError.not_registered(7)}" == "node 7 isn't registered"

type FewSlots = Int where 1 <= it <= 9

// The SipHash-2-4 test vectors give 0x3f2acc7f57c29bdb for this key and the bytes 0 to 15.
test "the preferred slot is the hash of the frame and the id" {
  schedule = Schedule(key, 1000)
  expect schedule.preferred_slot(0x0f0e_0d0c_0b0a_0908, 0x0706_0504_0302_0100)
    == 0x3f2a_cc7f_57c2_9bdb % 1000
}

// This is README.md's example, which was worked out by a separate program.
test "the losers take the slots that they draw" {
  schedule = Schedule([42; 16], 5, [1, 2, 3, 4])
  expect schedule.nodes.map(node => schedule.preferred_slot(node, 6)) == [4, 4, 4, 1]
  expect schedule.owners_of(6) == [2, 4, none, 3, 1]
}

test "a frame with no nodes is idle" { expect Schedule(key, 2).owners_of(5) == [none, none] }

test "a lone node hops to its preferred slot, and another key sends it elsewhere" {
  schedule = Schedule(key, 16, [42])
  slots = List.filled_by(200, frame => schedule.owners_of(frame).find(42) else panic("no slot"))
  expect slots == List.filled_by(200, frame => schedule.preferred_slot(42, frame))
  expect Set.of(slots).size == 16

  other = Schedule([9; 16], 16, [42])
  expect slots != List.filled_by(200, frame => other.preferred_slot(42, frame))
}

fn expect_same_as_model(
  any_key: Key,
  slot_count: SlotCount,
  nodes: [NodeId],
  frames: Size,
  start: Frame = 0,
) {
  schedule = Schedule(any_key, slot_count, nodes)
  var model = Model(any_key, slot_count, nodes), assignment = Assignment(slot_count)
  model.skip_to(start)
  for frame in start..start + frames {
    schedule.assign(frame, edit assignment)
    owners = model.step()
    expect assignment.owners == owners
    for node in nodes {
      expect assignment.slot_of(node) == owners.find(node)
      expect schedule.has_turn(node, frame) == owners.has(node)
    }
  }
}

test "every small network agrees with the model" {
  nodes = List.filled_by(each(0..20), n => u64(1000 - 7 * n))
  expect_same_as_model(key, each(1..8), nodes, frames: 2 * nodes.size + 3)
}

test "any network agrees with the model" (any_key: Key, slot_count: FewSlots, nodes: List<NodeId>) {
  expect_same_as_model(any_key, slot_count, nodes, frames: 2 * nodes.size + 3)
}

test "wide frames agree with the model, early and late in a network's life" {
  slot_count = each(17, 64, 257)

  // Half empty, just full, one node too many, and with teams of two sizes.
  node_count = each(slot_count / 2, slot_count, slot_count + 1, slot_count * 7 / 2)
  nodes = List.filled_by(node_count, n => u64(n) *% 0x9e37_79b9_7f4a_7c15)
  start = each(0, (1 << 32) - 3, Int.max_value() - 6)
  expect_same_as_model(key, slot_count, nodes, frames: 6, start)
}

type ManySlots = Int where 1 <= it <= 80
type ManyNodes = Int where 0 <= it <= 200

test "any network agrees with the model in any frame" (
  any_key: Key,
  slot_count: ManySlots,
  node_count: ManyNodes,
  frame: Frame,
) {
  nodes = List.filled_by(node_count, n => u64(n) *% 0x9e37_79b9_7f4a_7c15)

  // The model counts one frame past the last that it runs.
  start = min(frame, Int.max_value() - 1)
  expect_same_as_model(any_key, slot_count, nodes, frames: 1, start)
}

test "a node that isn't registered has no slot" {
  schedule = Schedule(key, 4, [1, 3])
  var assignment = Assignment(4)
  schedule.assign(0, edit assignment)
  stranger = u64(each(0, 2, 4))
  expect not schedule.has_turn(stranger, 0) and assignment.slot_of(stranger) is none
}

test "an assignment that was made for another slot count is refused" {
  sim.allow_panics(1)
  size = each(3, 5)
  expect tasks.isolated(() => {
    var assignment = Assignment(size)
    Schedule(key, 4, [1, 3]).assign(0, edit assignment)
  }) fails tasks.StopReport { .. }
}

// Returns the first frame, counting up from `start` by `step`, in which two nodes want one slot.
fn first_contest(schedule: Schedule, a: NodeId, b: NodeId, start: Frame, step: Int) -> Frame {
  var frame = start
  while schedule.preferred_slot(a, frame) != schedule.preferred_slot(b, frame) { frame += step }
  frame
}

test "of two nodes that have waited equally, the lower id wins" {
  schedule = Schedule(key, 2, [20, 10])
  frame = first_contest(schedule, 10, 20, start: 1, step: 1)
  expect schedule.owners_of(frame)[schedule.preferred_slot(10, frame)] == 10
}

test "in the first round, a tie can go to a higher id, because the lower one has no turn" {
  schedule = Schedule(key, 2, [1, 2, 3, 4])
  expect schedule.preferred_slot(2, 0) == 0 and schedule.preferred_slot(3, 0) == 0
  expect schedule.owners_of(0) == [3, 1]
}

test "a longer wait beats a lower id" {
  // Node 10 is in every frame, and node 30 is in the odd ones.
  schedule = Schedule(key, 2, [10, 20, 30])
  frame = first_contest(schedule, 10, 30, start: 1, step: 2)
  slot = schedule.preferred_slot(10, frame)
  expect schedule.owners_of(frame)[slot] == 30 and schedule.owners_of(frame)[1 - slot] == 10
}

fn numbered_network(slot_count: SlotCount, node_count: Size) -> Schedule {
  Schedule([42; 16], slot_count, List.filled_by(node_count, n => u64(n + 1)))
}

test "the slots of the nodes before it say nothing about the last node's" {
  // All are in every frame, so nodes 254 to 256 are the last three to choose.
  schedule = numbered_network(slot_count: 256, node_count: 256)
  var assignment = Assignment(256), gaps = List.filled(256, 0), gap_changes = List.filled(256, 0)
  for frame in 0..20_000 {
    schedule.assign(frame, edit assignment)
    a = assignment.slot_of(254) else panic("no slot")
    b = assignment.slot_of(255) else panic("no slot")
    c = assignment.slot_of(256) else panic("no slot")
    gaps[(c - b).floor_mod(256)] += 1
    gap_changes[(c - 2 * b + a).floor_mod(256)] += 1
  }

  // Chance would give about 78 of each.
  expect (gaps.max() else 0) <= 150
  expect (gap_changes.max() else 0) <= 150
}

// How often each way of placing the nodes comes up, in as many frames as `frame_at` is asked for.
fn count_placings(frames: Size, frame_at: fn(Size) -> List<NodeId?>) -> List<Int> {
  var times = Map<List<NodeId?>, Int>()
  for n in 0..frames { times.increment(frame_at(n)) }
  times.values()
}

test "each of the 60 ways to place three nodes in five slots comes up about as often" {
  schedule = numbered_network(slot_count: 5, node_count: 3)
  counts = count_placings(60_000, frame => schedule.owners_of(frame))
  expect counts.size == 60 and counts.all(count => 850 <= count <= 1150)
}

test "so does each of the 24 ways to fill four slots" {
  schedule = numbered_network(slot_count: 4, node_count: 4)
  counts = count_placings(24_000, frame => schedule.owners_of(frame))
  expect counts.size == 24 and counts.all(count => 850 <= count <= 1150)
}

test "in each of those frames, a slot that anyone prefers goes to the lowest id that does" {
  schedule = numbered_network(slot_count: 4, node_count: 4)
  for frame in 0..24_000 {
    for slot, owner in schedule.owners_of(frame) {
      lowest = schedule.nodes.first_where(node => schedule.preferred_slot(node, frame) == slot)
      if lowest is some(node) { expect owner == node }
    }
  }
}

type FewestSlots = Int where 1 <= it <= 4

// A listener knows the set and the frame number, so only the key is left to vary.
test "over keys, every way of placing any frame's nodes is equally likely" (
  first_key: Key,
  slot_count: FewestSlots,
  nodes: List<NodeId>,
  frame: Frame,
) {
  var ways = 1
  for placed in 0..min(Set.of(nodes).size, slot_count) { ways *= slot_count - placed }
  counts = count_placings(1000 * ways, n => {
    var nth_key = first_key
    nth_key.store_le64(0, u64(n))
    Schedule(nth_key, slot_count, nodes).owners_of(frame)
  })

  // That's over six standard deviations each way.
  expect counts.size == ways and counts.all(count => 800 <= count <= 1200)
}

// With few ids, steps often name the same node.
type SmallId = u8 where it < 12
type Change = register(SmallId) | remove(SmallId)

test "an end's history makes no difference" (
  slot_count: FewSlots,
  changes: List<Change>,
  frame: Frame,
) {
  var veteran = Schedule(key, slot_count)
  var assignment = Assignment(slot_count)
  var members = Set<NodeId>()
  for step, change in changes {
    match change {
      :register(node) => if members.add(node) { veteran.register(node) }
      :remove(node) => if members.swap_remove(node) { veteran.remove(node) }
    }

    veteran.assign(step, edit assignment)
  }

  veteran.assign(frame, edit assignment)
  expect assignment.owners == Schedule(key, slot_count, members.keys()).owners_of(frame)
}
