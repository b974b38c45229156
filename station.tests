import ./helpers { crowded_station, key, run, small_station, toggle, waits_of }

test "nobody has a slot before a station's first frame" {
  station = Station(Schedule(key, 2, [1, 2, 3]), first_frame: each(0, 7))
  expect station.assignment.owners == [none, none]
}

test "a new station that starts at a later frame has the same assignments" {
  schedule = Schedule(key, 3, [1, 2, 3, 4, 5, 6, 7])
  var original = Station(schedule), newer = Station(schedule, first_frame: 11)
  run(edit original, 11)
  for _ in 0..10 {
    expect newer.advance() == original.advance()
    expect newer.assignment.owners == original.assignment.owners
  }

  expect newer.waiting_times() == original.waiting_times()
}

test "a new station counts waits from its first frame, even if the set has stood since frame 0" {
  schedule = Schedule(key, 1, [1, 2, 3])
  var original = Station(schedule), newer = Station(schedule, first_frame: 4)
  run(edit original, 5)
  _ = newer.advance()
  expect original.waiting_time(3) == 2 and newer.waiting_time(3) == 1
}

test "a set that has run a frame can't change until it has stood for its bound" {
  var station = small_station()
  run(edit station, 1)
  waits = station.waiting_times()
  expect station.register(6) fails TooSoon { frames_left: 2 }
  expect station.remove(5) fails TooSoon { frames_left: 2 }
  expect station.frames_until_change() == 2
  expect station.register(5) fails :already_registered(5)
  expect station.remove(9) fails :not_registered(9)
  expect station.schedule.nodes == [1, 2, 3, 4, 5] and station.waiting_times() == waits
  run(edit station, 1)
  expect station.frames_until_change() == 1
  run(edit station, 1)
  expect station.frames_until_change() == 0

  // Changes between the same two frames count as one, and it's the new set's bound that applies.
  station.register(6)
  station.register(7)
  run(edit station, 1)
  expect station.remove(1) fails TooSoon { frames_left: 3 }
  run(edit station, 3)
  expect station.remove(1) succeeds
}

test "a set that fits in one frame can change after every frame" {
  var station = Station(Schedule(key, 4))
  for node in 1..=5 {
    station.register(u64(node))
    run(edit station, 1)
  }

  expect station.register(6) fails TooSoon { frames_left: 1 }
}

test "a new station accepts changes before its first frame" {
  var station = small_station(first_frame: 1000)
  station.register(6)
  run(edit station, 1)
  expect station.register(7) fails TooSoon { frames_left: 2 }
}

test "a change that's undone before the next frame still counts as one" {
  var station = Station(Schedule(key, 1, [1, 2, 3]))
  run(edit station, 3)
  station.remove(3)
  station.register(3)
  run(edit station, 1)
  expect station.frames_until_change() == 2
}

test "once a set has stood for its bound, contests go by the waits that the station reports" {
  var station = Station(Schedule(key, 5, List.filled_by(13, n => u64(2 * n))), each(0..12))
  run(edit station, 3)
  station.register(each(1, 13, 99))
  run(edit station, 3)
  for _ in 0..20 {
    waits = Map.of(station.waiting_times(), wait => (wait.node, wait.frames))
    frame = station.advance()
    owners = station.assignment.owners.filter_map(owner => owner)
    for node, wait in waits {
      if owners.has(node) {
        winner = owners[station.schedule.preferred_slot(node, frame)]
        expect (-waits[winner], winner) <= (-wait, node)
      } else {
        expect owners.all(owner => waits[owner] >= wait)
      }
    }
  }
}

// Contests go by the wait that all ends can work out.
test "just after a change, a newcomer can beat a node that has really waited longer" {
  // Nodes 5 and 30 will have the even frames, so run up to one in which they want the same slot.
  var station = Station(Schedule(key, 2, [10, 20, 30, 40]))
  loop {
    run(edit station, 2)
    slot = station.schedule.preferred_slot(5, station.next_frame)
    if station.schedule.preferred_slot(30, station.next_frame) == slot { break }
  }

  station.remove(10)
  station.register(5)
  expect station.waiting_time(5) == 0 and station.waiting_time(30) == 1
  frame = station.advance()
  expect station.assignment.slot_of(5) == station.schedule.preferred_slot(30, frame)
}

// Returns the longest wait that any node has had by the end of some more frames.
fn longest_wait(edit station: Station, frames: Size) -> Int {
  var longest = 0
  for _ in 0..frames {
    _ = station.advance()
    longest = max(longest, station.waiting_times().map(wait => wait.frames).max() else 0)
  }

  longest
}

test "with 1,000 nodes and 16 slots, one change can stretch a wait from 62 frames to 124" {
  var station = Station(Schedule(key, 16, List.filled_by(1000, n => u64(n))))
  expect longest_wait(edit station, 100) == 62

  // Each higher id moves down a rank, so a node whose turn was next finds that it has just passed.
  station.remove(0)
  station.register(1000)
  expect longest_wait(edit station, 63) == 124
  expect longest_wait(edit station, 100) == 62
}

test "a change that comes just inside the bound is refused, so it can't add another 62 frames" {
  var station = Station(Schedule(key, 16, List.filled_by(1000, n => u64(n))))
  run(edit station, 100)
  for changes in 0..5 {
    station.remove(u64(changes))
    station.register(u64(changes + 1000))
    expect longest_wait(edit station, 62) == 124
    expect station.remove(999) fails TooSoon { frames_left: 1 }
    expect longest_wait(edit station, 1) == 62
  }
}

test "a node that tries to join or leave before every frame keeps nobody waiting over 124 frames" {
  var station = crowded_station()
  var accepted = List<Frame>()
  for frame in 0..5000 {
    was_in = station.schedule.nodes.has(0)
    toggle(edit station, 0) catch TooSoon(_) {}
    if station.schedule.nodes.has(0) != was_in { accepted.push(frame) }
    expect longest_wait(edit station, 1) <= 124
  }

  expect accepted == List.filled_by(80, n => 63 * n)
}

pub type FewSlots = Int where 1 <= it <= 4
type SmallId = u8 where it < 12  // With few ids, steps often name the same node.
type Step = toggle(SmallId) | run(SmallId)

test "whatever is asked, the waits are the real ones, and none spans more than one change" (
  slot_count: FewSlots,
  steps: List<Step>,
) {
  var station = Station(Schedule(key, slot_count)), waits = Map<NodeId, Int>(), quiet_frames = 0

  // For each node, the bound of each set that its present wait has had frames in.
  var bounds = Map<NodeId, List<Int>>()
  for step in steps {
    bound = waits.size.ceil_div(slot_count)
    frames_left = if 0 < quiet_frames < bound { bound - quiet_frames } else { 0 }
    expect station.frames_until_change() == frames_left
    match step {
      :toggle(node) if frames_left > 0 => {
        expect toggle(edit station, node) fails TooSoon { frames_left }
      }
      :toggle(node) => {
        quiet_frames = 0
        if waits.swap_remove(node) is none {
          waits[node] = 0
          bounds[node] = []
          station.register(node)
        } else {
          station.remove(node)
        }
      }
      :run(frames) => for _ in 0..frames {
        frame = station.advance()
        quiet_frames += 1
        owners = Schedule(key, slot_count, waits.keys()).owners_of(frame)
        expect station.assignment.owners == owners
        for node, edit wait in waits {
          wait = if owners.has(node) { 0 } else { wait + 1 }
          if wait <= 1 { bounds[node] = [] }
          if wait == 1 or quiet_frames == 1 { bounds[node].push(bound) }
          expect min(wait, quiet_frames) < bound
          expect bounds[node].size <= 2 and wait <= bounds[node].sum(each => each - 1)
        }
      }
    }

    expect Map.of(station.waiting_times(), wait => (wait.node, wait.frames)) == waits
  }
}

type FewFrames = Int where 1 <= it <= 4
pub type Call = book(SmallId, Bool) | toggle(SmallId) | run(FewFrames) | notice(FewFrames) | cancel

// Makes any call but a cancellation, and returns a booking's frame. A booking flips its node, and
// may flip it back.
pub fn make(edit station: Station, call: Call) -> Frame? {
  match call {
    :book(id, is_undone) => {
      node = u64(id)
      if station.last_schedule().nodes.has(node) {
        frame = station.book(remove: [node])
        return if is_undone { station.book(register: [node]) } else { frame }
      }

      return if is_undone { station.book([node], [node]) } else { station.book([node]) }
    }
    :toggle(node) => toggle(edit station, node) catch TooSoon(_) {}
    :run(frames) => run(edit station, frames)
    :notice(frames) => _ = station.short_notice(frames)
    :cancel => {}
  }

  none
}
