import ./helpers { key, run, toggle }

test "nobody has a slot before a station's first frame" {
  station = Station(Schedule(key, 2, [1, 2, 3]), first_frame: each(0, 7))
  expect station.assignment.owners == [none, none]
}

test "a new station that starts at a later frame has the same assignments" {
  schedule = Schedule(key, 3, [1, 2, 3, 4, 5, 6, 7])
  var original = Station(schedule), newer = Station(schedule, first_frame: 11)
  run(edit original, 11)
  for _ in 0..10 {
    expect newer.advance() == original.advance()
    expect newer.assignment.owners == original.assignment.owners
  }

  expect newer.waiting_times() == original.waiting_times()
}

test "a new station counts waits from its first frame, even if the set has stood since frame 0" {
  schedule = Schedule(key, 1, [1, 2, 3])
  var original = Station(schedule), newer = Station(schedule, first_frame: 4)
  run(edit original, 5)
  _ = newer.advance()
  expect original.waiting_time(3) == 2 and newer.waiting_time(3) == 1
}

test "once a set has stood for its bound, contests go by the waits that the station reports" {
  var station = Station(Schedule(key, 5, List.filled_by(13, n => u64(2 * n))), each(0..12))
  run(edit station, 3)
  station.register(each(1, 13, 99))
  run(edit station, 3)
  for _ in 0..20 {
    waits = Map.of(station.waiting_times(), wait => (wait.node, wait.frames))
    frame = station.advance()
    owners = station.assignment.owners.filter_map(owner => owner)
    for node, wait in waits {
      if owners.has(node) {
        winner = owners[station.schedule.preferred_slot(node, frame)]
        expect (-waits[winner], winner) <= (-wait, node)
      } else {
        expect owners.all(owner => waits[owner] >= wait)
      }
    }
  }
}

// Contests go by the wait that all ends can work out.
test "just after a change, a newcomer can beat a node that has really waited longer" {
  // Nodes 5 and 30 will have the even frames, so run up to one in which they want the same slot.
  var station = Station(Schedule(key, 2, [10, 20, 30, 40]))
  loop {
    run(edit station, 2)
    slot = station.schedule.preferred_slot(5, station.next_frame)
    if station.schedule.preferred_slot(30, station.next_frame) == slot { break }
  }

  station.remove(10)
  station.register(5)
  expect station.waiting_time(5) == 0 and station.waiting_time(30) == 1
  frame = station.advance()
  expect station.assignment.slot_of(5) == station.schedule.preferred_slot(30, frame)
}

// The tests in station/ draw their histories from these. They're here, and not in helpers.tests,
// because `make` needs a private method.

pub type FewSlots = Int where 1 <= it <= 4
pub type SmallId = u8 where it < 12  // With few ids, steps often name the same node.
type FewFrames = Int where 1 <= it <= 4
pub type Call = book(SmallId, Bool) | toggle(SmallId) | run(FewFrames) | notice(FewFrames) | cancel

// Makes any call but a cancellation, and returns a booking's frame. A booking flips its node, and
// may flip it back.
pub fn make(edit station: Station, call: Call) -> Frame? {
  match call {
    :book(id, is_undone) => {
      node = u64(id)
      if station.last_schedule().nodes.has(node) {
        frame = station.book(remove: [node])
        return if is_undone { station.book(register: [node]) } else { frame }
      }

      return if is_undone { station.book([node], [node]) } else { station.book([node]) }
    }
    :toggle(node) => toggle(edit station, node) catch TooSoon(_) {}
    :run(frames) => run(edit station, frames)
    :notice(frames) => _ = station.short_notice(frames)
    :cancel => {}
  }

  none
}
