import ../helpers { key, run, small_station, waits_of }
import ../station { Call, FewSlots, make }

test "a cancellation takes all the bookings for its frame, and they hold off no other change" {
  var station = small_station()
  run(edit station, 1)
  expect station.book(register: [6]) == 3 and station.book(remove: [1]) == 3
  expect station.cancel(3) == Cancelled { registered: [6], removed: [1] }
  expect station.cancel(3) fails NothingBooked { frame: 3 }
  run(edit station, 2)
  expect waits_of(station) == [(1, 0), (2, 1), (3, 2), (4, 1), (5, 0)]
  expect station.advance() == 3 and station.assignment.owners == [2, 3]
  expect station.register(6) succeeds
}

test "only a change that's still waiting can be cancelled" {
  var station = small_station()
  run(edit station, 1)
  expect station.book(register: [6]) == 3
  before = copy station
  for frame in [0, 1, 2, 4, Int.max_value()] {
    expect station.cancel(frame) fails NothingBooked { frame }
  }

  expect station == before
  run(edit station, 2)
  expect station.cancel(3) fails NothingBooked { frame: 3 }
  expect station.schedule.nodes.has(6)
}

test "a change for the next frame has been brought in, whether it's booked or direct" {
  var station = small_station()
  if each(true, false) { expect station.book(register: [6]) == 0 } else { station.register(6) }
  if each(true, false) { _ = station.short_notice(5) }
  expect station.cancel(0) fails NothingBooked { frame: 0 }
  expect station.schedule.nodes.has(6)
}

test "a cancelled change whose ids cancel out restarts no wait, and holds off no other" {
  var station = small_station()
  run(edit station, 1)
  expect station.book(remove: [3]) == 3 and station.book(register: [3]) == 3

  // This notice stops just short of the change.
  if each(false, true) { _ = station.short_notice(2) }
  var uncancelled = copy station
  expect station.cancel(3) == Cancelled { registered: [], removed: [] }
  run(edit station, 2)
  run(edit uncancelled, 2)
  expect station.waiting_time(3) == 2 and uncancelled.waiting_time(3) == 0
  run(edit station, 1)
  run(edit uncancelled, 1)
  expect station.frames_until_change() == 0 and uncancelled.frames_until_change() == 2
}

test "a cancellation answers in ascending order, without the ids that cancel out" {
  var station = small_station()
  run(edit station, 1)
  expect station.book(register: [9, 7, 8], remove: [8, 4, 2]) == 3
  expect station.cancel(3) == Cancelled { registered: [7, 9], removed: [2, 4] }
  expect station.book(register: [7]) == 3
}

test "a booking with no ids leaves nothing to cancel" {
  var station = small_station()
  run(edit station, 1)
  expect station.cancel(station.book()) fails NothingBooked { frame: 3 }
}

test "a change can be cancelled until a notice covers its frame" {
  var station = small_station(longest_cover: Int.max_value())
  run(edit station, 1)
  expect station.book(register: [6]) == 3
  _ = station.short_notice(2)
  var just_in_time = copy station
  expect just_in_time.cancel(3) succeeds

  _ = station.short_notice(each(3, 4, Int.max_value()))
  before = copy station
  expect station.cancel(3) fails AlreadyCovered { frame: 3, registered: [6], removed: [] }
  expect station.cancel(2) fails NothingBooked { frame: 2 }
  expect station == before
}

test "a refused cancellation names its ids, so that the opposite can be booked" {
  var station = small_station()
  _ = station.short_notice(10)
  expect station.book(register: [7, 6], remove: [1]) == 10
  run(edit station, 1)
  _ = station.short_notice(10)
  expect station.cancel(10) fails AlreadyCovered { frame: 10, registered: [6, 7], removed: [1] }
  expect station.book(register: [1], remove: [6, 7]) == 13
}

test "a covered change whose ids cancel out stays, as it may have held up a later one" {
  var station = small_station()
  run(edit station, 1)
  expect station.book(register: [8], remove: [8]) == 3
  _ = station.short_notice(3)
  expect station.book(register: [6]) == 6
  expect station.cancel(3) fails AlreadyCovered { frame: 3, registered: [], removed: [] }
  expect station.cancel(6) == Cancelled { registered: [6], removed: [] }
  expect station.book(register: [7]) == 6
}

expect "{NothingBooked { frame: 3 }}" == "nothing is booked for frame 3"

expect "{AlreadyCovered { frame: 3, registered: [6], removed: [] }}"
  == "a notice has already covered the change at frame 3"

// Runs a frame or gives a notice, and returns all that can be seen of it.
fn go_on(edit station: Station, step: Int) -> (List<u8>, List<NodeId?>, List<Wait>, Int) {
  var bytes = List<u8>()
  match step {
    0 => run(edit station, 1)
    1 => bytes = station.short_notice(1)
    else => bytes = station.full_notice(2)
  }

  (bytes, station.assignment.owners, station.waiting_times(), station.frames_until_change())
}

test "after frames, notices and an earlier change, a cancelled one still leaves no trace" {
  // Node 6 comes in at frame 5, and the set then has to stand until frame 11.
  var station = Station(Schedule(key, 1, [1, 2, 3, 4, 5]))
  run(edit station, 3)
  expect station.book(register: [6]) == 5
  _ = station.short_notice(3)
  var twin = copy station
  for node in [u64(6), 3, 7, 3] {
    is_in = station.last_schedule().nodes.has(node)
    frame = if is_in { station.book(remove: [node]) } else { station.book(register: [node]) }
    expect frame == 11
    step = each(0..3)
    expect go_on(edit station, step) == go_on(edit twin, step)
  }

  expect station.cancel(11) == Cancelled { registered: [7], removed: [6] }
  if each(false, true) { expect station.book(remove: [2]) == twin.book(remove: [2]) }
  for step in 0..45 {
    expect go_on(edit station, step % 3) == go_on(edit twin, step % 3)
  }
}

// Leaves out what can make no difference to a later call.
fn essence(take station: Station) -> Station {
  station.free_spent_changes()
  station.fingerprint = none
  station
}

test "after any accepted cancellation, a station is the one that never had those bookings" (
  slot_count: FewSlots,
  calls: List<Call>,
) {
  first = Station(Schedule(key, slot_count, [1, 2, 3, 4, 5]))
  var station = copy first, history = List<(Call, Frame?)>()
  for call in calls {
    history.push((call, make(edit station, call)))

    // Each booking is tried on a copy, which a `cancel` carries on with.
    for frame in history.filter_map(((_, booked)) => booked) {
      var cancelled = copy station, twin = copy first
      _ = cancelled.cancel(frame) catch _ { continue }
      others = history.filter(((_, booked)) => booked != frame)
      for (other, booked) in others { expect make(edit twin, other) == booked }
      expect essence(cancelled) == essence(twin)
      if call is :cancel {
        station = cancelled
        history = others
      }
    }
  }
}
