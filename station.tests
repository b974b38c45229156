import ./model { Model }

const key = [u8(42); 16]

test "a station runs the model's frames, and counts the same waits" {
  slot_count = each(1..6)
  nodes = List.filled_by(each(0..14), n => u64(3 * n))
  var station = Station(Schedule(key, slot_count, nodes)), model = Model(key, slot_count, nodes)
  for frame in 0..40 {
    expect station.advance() == frame
    expect station.assignment.owners == model.step()
    expect station.waiting_times() == nodes.map(node => Wait { node, frames: model.waits[node] })
    for node in nodes { expect station.waiting_time(node) == model.waits[node] }
  }

  expect station.waiting_time(1) is none
}

test "nobody has a slot before a station's first frame" {
  station = Station(Schedule(key, 2, [1, 2, 3]), first_frame: each(0, 7))
  expect station.assignment.owners == [none, none]
}

test "a restarted station carries on with the same assignments" {
  schedule = Schedule(key, 3, [1, 2, 3, 4, 5, 6, 7])
  var original = Station(schedule), restarted = Station(schedule, first_frame: 11)
  for _ in 0..11 { _ = original.advance() }
  for _ in 0..10 {
    expect restarted.advance() == original.advance()
    expect restarted.assignment.owners == original.assignment.owners
  }

  expect restarted.waiting_times() == original.waiting_times()
}

test "a restarted station counts waits from the restart, even if the set has stood since frame 0" {
  schedule = Schedule(key, 1, [1, 2, 3])
  var original = Station(schedule), restarted = Station(schedule, first_frame: 4)
  for _ in 0..5 { _ = original.advance() }
  _ = restarted.advance()
  expect original.waiting_time(3) == 2 and restarted.waiting_time(3) == 1
}

test "frame numbers don't wrap around" {
  var station = Station(Schedule(key, 1, [1, 2]), first_frame: Int.max_value() - 1)
  expect station.advance() == Int.max_value() - 1
  expect station.advance() fails OutOfFrames {}
  expect station.waiting_times().map(wait => wait.frames) == [0, 1]
}

test "a change takes effect in the next frame, and keeps the other nodes' waits" {
  var station = Station(Schedule(key, 1, [10, 20, 30]))
  _ = station.advance()
  station.register(15)
  station.remove(10)
  expect station.assignment.owners == [10]
  expect station.waiting_times().map(wait => (wait.node, wait.frames))
    == [(15, 0), (20, 1), (30, 1)]

  _ = station.advance()
  expect station.assignment.owners == [20]
}

test "a refused change doesn't count as one" {
  var station = Station(Schedule(key, 1, [10]))
  _ = station.advance()
  expect station.register(10) fails :already_registered(10)
  expect station.remove(20) fails :not_registered(20)
  expect station.changed_at == 0
}

test "once a set has stood for its bound, contests go by the waits that the station reports" {
  var station = Station(Schedule(key, 5, List.filled_by(13, n => u64(2 * n))), each(0..12))
  for _ in 0..2 { _ = station.advance() }
  station.register(each(1, 13, 99))
  for _ in 0..3 { _ = station.advance() }
  for _ in 0..20 {
    waits = Map.of(station.waiting_times(), wait => (wait.node, wait.frames))
    frame = station.advance()
    owners = station.assignment.owners.filter_map(owner => owner)
    for node, wait in waits {
      if owners.has(node) {
        winner = owners[station.schedule.preferred_slot(node, frame)]
        expect (-waits[winner], winner) <= (-wait, node)
      } else {
        expect owners.all(owner => waits[owner] >= wait)
      }
    }
  }
}

// This is the first open question in NOTES.md.
test "just after a change, a newcomer can beat a node that has really waited longer" {
  // Nodes 5 and 30 will have the even frames, so run up to one in which they want the same slot.
  var station = Station(Schedule(key, 2, [10, 20, 30, 40]))
  loop {
    for _ in 0..2 { _ = station.advance() }
    slot = station.schedule.preferred_slot(5, station.next_frame)
    if station.schedule.preferred_slot(30, station.next_frame) == slot { break }
  }

  station.remove(10)
  station.register(5)
  expect station.waiting_time(5) == 0 and station.waiting_time(30) == 1
  frame = station.advance()
  expect station.assignment.slot_of(5) == station.schedule.preferred_slot(30, frame)
}

// So is this.
test "a change in every frame can keep a node out, and its waiting time shows that" {
  var station = Station(Schedule(key, 1, [5]))
  for frame in 0..20 {
    rival: NodeId = if frame % 2 == 0 { 1 } else { 9 }
    station.register(rival)
    _ = station.advance()
    station.remove(rival)
  }

  expect station.waiting_time(5) == 20
}

// Returns the longest wait that any node has had by the end of some more frames.
fn longest_wait(edit station: Station, frames: Size) -> Int {
  var longest = 0
  for _ in 0..frames {
    _ = station.advance()
    longest = max(longest, station.waiting_times().map(wait => wait.frames).max() else 0)
  }

  longest
}

test "with 1,000 nodes and 16 slots, one change can stretch a wait from 62 frames to 124" {
  var station = Station(Schedule(key, 16, List.filled_by(1000, n => u64(n))))
  expect longest_wait(edit station, 100) == 62

  // Each higher id moves down a rank, so a node whose turn was next finds that it has just passed.
  station.remove(0)
  station.register(1000)
  expect longest_wait(edit station, 63) == 124
  expect longest_wait(edit station, 100) == 62
}

test "changes that come just inside the bound can each add another 62 frames" {
  var station = Station(Schedule(key, 16, List.filled_by(1000, n => u64(n))))
  expect longest_wait(edit station, 100) == 62
  for changes in 1..=5 {
    station.remove(u64(changes - 1))
    station.register(u64(changes + 999))
    expect longest_wait(edit station, 62) == 62 * (changes + 1)
  }
}

test "one node that joins and leaves in alternate frames keeps a quarter of the network out" {
  var station = Station(Schedule(key, 16, List.filled_by(1000, n => u64(n))))
  for frame in 0..1000 {
    _ = station.advance()
    if frame % 2 == 0 { station.remove(0) } else { station.register(0) }
  }

  expect station.waiting_times().count(wait => wait.frames == 1000) == 248
}

test "the same node does bounded harm if each set is left to stand for its bound" {
  var station = Station(Schedule(key, 16, List.filled_by(1000, n => u64(n))))
  for _ in 0..1000 {
    expect longest_wait(edit station, 1) <= 124
    if station.next_frame - station.changed_at >= station.schedule.nodes.size.ceil_div(16) {
      if station.waiting_time(0) is none { station.register(0) } else { station.remove(0) }
    }
  }

  expect station.changed_at == 15 * 63
}

fn toggle(edit station: Station, node: NodeId) {
  if station.schedule.nodes.has(node) { station.remove(node) } else { station.register(node) }
}

test "a node that tries to join or leave before every frame keeps nobody waiting over 124 frames" {
  var station = Station(Schedule(key, 16, List.filled_by(1000, n => u64(n + 1))))
  for _ in 0..5000 {
    toggle(edit station, 0) catch _ {}
    expect longest_wait(edit station, 1) <= 124
  }
}

type FewSlots = Int where 1 <= it <= 4
type SmallId = u8 where it < 12  // With few ids, steps often name the same node.
type Step = toggle(SmallId) | run(SmallId)

test "through any changes, the waits are the real ones, and each set adds less than its bound" (
  slot_count: FewSlots,
  steps: List<Step>,
) {
  var station = Station(Schedule(key, slot_count)), waits = Map<NodeId, Int>(), quiet_frames = 0

  // For each node, the sum of bound - 1 over the sets that its present wait has had frames in.
  var allowed = Map<NodeId, Int>()
  for step in steps {
    match step {
      :toggle(node) => {
        quiet_frames = 0
        if waits.swap_remove(node) is none {
          waits[node] = 0
          allowed[node] = 0
          station.register(node)
        } else {
          station.remove(node)
        }
      }
      :run(frames) => for _ in 0..frames {
        frame = station.advance()
        quiet_frames += 1
        owners = Schedule(key, slot_count, waits.keys()).owners_of(frame)
        expect station.assignment.owners == owners
        bound = station.schedule.nodes.size.ceil_div(slot_count)
        for node, edit wait in waits {
          wait = if owners.has(node) { 0 } else { wait + 1 }
          if wait <= 1 { allowed[node] = 0 }
          if wait == 1 or quiet_frames == 1 { allowed[node] += bound - 1 }
          expect min(wait, quiet_frames) < bound
          expect wait <= allowed[node]
        }
      }
    }

    expect Map.of(station.waiting_times(), wait => (wait.node, wait.frames)) == waits
  }
}

test "a large network is served in time" {
  nodes = List.filled_by(20_011, n => u64(n) *% 0x9e37_79b9_7f4a_7c15)
  var station = Station(Schedule(key, 4096, nodes), first_frame: 1 << 40)
  for _ in 0..12 {
    _ = station.advance()
    expect Set.of(station.assignment.owners.filter_map(owner => owner)).size == 4096
    expect station.waiting_times().all(wait => wait.frames < 5)
  }
}
