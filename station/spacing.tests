import ../helpers { crowded_station, key, run, small_station, toggle }
import ../station { FewSlots, SmallId }

test "a set that has run a frame can't change until it has stood for its bound" {
  var station = small_station()
  run(edit station, 1)
  waits = station.waiting_times()
  expect station.register(6) fails TooSoon { frames_left: 2 }
  expect station.remove(5) fails TooSoon { frames_left: 2 }
  expect station.frames_until_change() == 2
  expect station.register(5) fails :already_registered(5)
  expect station.remove(9) fails :not_registered(9)
  expect station.schedule.nodes == [1, 2, 3, 4, 5] and station.waiting_times() == waits
  run(edit station, 1)
  expect station.frames_until_change() == 1
  run(edit station, 1)
  expect station.frames_until_change() == 0

  // Changes between the same two frames count as one, and it's the new set's bound that applies.
  station.register(6)
  station.register(7)
  run(edit station, 1)
  expect station.remove(1) fails TooSoon { frames_left: 3 }
  run(edit station, 3)
  expect station.remove(1) succeeds
}

test "a set that fits in one frame can change after every frame" {
  var station = Station(Schedule(key, 4))
  for node in 1..=5 {
    station.register(u64(node))
    run(edit station, 1)
  }

  expect station.register(6) fails TooSoon { frames_left: 1 }
}

test "a new station accepts changes before its first frame" {
  var station = small_station(first_frame: 1000)
  station.register(6)
  run(edit station, 1)
  expect station.register(7) fails TooSoon { frames_left: 2 }
}

test "a change that's undone before the next frame still counts as one" {
  var station = Station(Schedule(key, 1, [1, 2, 3]))
  run(edit station, 3)
  station.remove(3)
  station.register(3)
  run(edit station, 1)
  expect station.frames_until_change() == 2
}

// Returns the longest wait that any node has had by the end of some more frames.
fn longest_wait(edit station: Station, frames: Size) -> Int {
  var longest = 0
  for _ in 0..frames {
    _ = station.advance()
    longest = max(longest, station.waiting_times().map(wait => wait.frames).max() else 0)
  }

  longest
}

test "with 1,000 nodes and 16 slots, one change can stretch a wait from 62 frames to 124" {
  var station = Station(Schedule(key, 16, List.filled_by(1000, n => u64(n))))
  expect longest_wait(edit station, 100) == 62

  // Each higher id moves down a rank, so a node whose turn was next finds that it has just passed.
  station.remove(0)
  station.register(1000)
  expect longest_wait(edit station, 63) == 124
  expect longest_wait(edit station, 100) == 62
}

test "a change that comes just inside the bound is refused, so it can't add another 62 frames" {
  var station = Station(Schedule(key, 16, List.filled_by(1000, n => u64(n))))
  run(edit station, 100)
  for changes in 0..5 {
    station.remove(u64(changes))
    station.register(u64(changes + 1000))
    expect longest_wait(edit station, 62) == 124
    expect station.remove(999) fails TooSoon { frames_left: 1 }
    expect longest_wait(edit station, 1) == 62
  }
}

test "a node that tries to join or leave before every frame keeps nobody waiting over 124 frames" {
  var station = crowded_station()
  var accepted = List<Frame>()
  for frame in 0..5000 {
    was_in = station.schedule.nodes.has(0)
    toggle(edit station, 0) catch TooSoon(_) {}
    if station.schedule.nodes.has(0) != was_in { accepted.push(frame) }
    expect longest_wait(edit station, 1) <= 124
  }

  expect accepted == List.filled_by(80, n => 63 * n)
}

type Step = toggle(SmallId) | run(SmallId)

test "whatever is asked, the waits are the real ones, and none spans more than one change" (
  slot_count: FewSlots,
  steps: List<Step>,
) {
  var station = Station(Schedule(key, slot_count)), waits = Map<NodeId, Int>(), quiet_frames = 0

  // For each node, the bound of each set that its present wait has had frames in.
  var bounds = Map<NodeId, List<Int>>()
  for step in steps {
    bound = waits.size.ceil_div(slot_count)
    frames_left = if 0 < quiet_frames < bound { bound - quiet_frames } else { 0 }
    expect station.frames_until_change() == frames_left
    match step {
      :toggle(node) if frames_left > 0 => {
        expect toggle(edit station, node) fails TooSoon { frames_left }
      }
      :toggle(node) => {
        quiet_frames = 0
        if waits.swap_remove(node) is none {
          waits[node] = 0
          bounds[node] = []
          station.register(node)
        } else {
          station.remove(node)
        }
      }
      :run(frames) => for _ in 0..frames {
        frame = station.advance()
        quiet_frames += 1
        owners = Schedule(key, slot_count, waits.keys()).owners_of(frame)
        expect station.assignment.owners == owners
        for node, edit wait in waits {
          wait = if owners.has(node) { 0 } else { wait + 1 }
          if wait <= 1 { bounds[node] = [] }
          if wait == 1 or quiet_frames == 1 { bounds[node].push(bound) }
          expect min(wait, quiet_frames) < bound
          expect bounds[node].size <= 2 and wait <= bounds[node].sum(each => each - 1)
        }
      }
    }

    expect Map.of(station.waiting_times(), wait => (wait.node, wait.frames)) == waits
  }
}
