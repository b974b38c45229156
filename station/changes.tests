import ../helpers { key, run, small_station, waits_of }

test "a change takes effect in the next frame, and keeps the other nodes' waits" {
  var station = Station(Schedule(key, 1, [10, 20, 30]))
  run(edit station, 4)
  station.register(15)
  station.remove(10)
  expect station.assignment.owners == [10]
  expect waits_of(station) == [(15, 0), (20, 2), (30, 1)]

  _ = station.advance()
  expect station.assignment.owners == [20]
}

test "a refused change doesn't count as one" {
  var station = Station(Schedule(key, 1, [10]))
  _ = station.advance()
  expect station.register(10) fails :already_registered(10)
  expect station.remove(20) fails :not_registered(20)
  expect station.changed_at == 0
}

expect "{TooSoon { frames_left: 1 }}" == "the set can't change for 1 more frame"
expect "{TooSoon { frames_left: 2 }}" == "the set can't change for 2 more frames"

test "bookings take effect by themselves, once the set has stood for its bound" {
  var station = small_station()
  run(edit station, 1)
  expect station.book(register: [6]) == 3
  expect station.book(remove: [1]) == 3
  expect station.book(register: [6]) fails :already_registered(6)
  expect station.book(register: [7], remove: [9]) fails :not_registered(9)
  expect station.register(8) fails TooSoon { frames_left: 2 }
  run(edit station, 1)
  expect station.schedule.nodes == [1, 2, 3, 4, 5]
  run(edit station, 1)
  expect waits_of(station) == [(2, 1), (3, 2), (4, 1), (5, 0), (6, 0)]
  expect station.advance() == 3 and station.assignment.owners == [3, 4]
}

test "a booking for the next frame is made at once, and direct changes can join it" {
  var station = small_station()
  run(edit station, 3)
  expect station.book(register: [6], remove: [1]) == 3
  expect station.schedule.nodes == [2, 3, 4, 5, 6] and station.changed_at == 3
  expect station.register(7) succeeds
}

test "a node that's booked out and in again for one frame starts waiting from 0" {
  var station = small_station()
  run(edit station, 1)
  expect station.book(remove: [3]) == 3 and station.book(register: [3]) == 3
  expect station.book(register: [6], remove: [6]) == 3
  run(edit station, 2)
  expect waits_of(station) == [(1, 0), (2, 1), (3, 0), (4, 1), (5, 0)]

  // It cancels out, but still counts as a change.
  run(edit station, 1)
  expect station.frames_until_change() == 2
}

test "ids that are booked one at a time make the same change as one booking of them all" {
  var singly = small_station(), together = small_station()
  run(edit singly, 1)
  run(edit together, 1)
  expect singly.book(register: [9]) == 3 and singly.book(register: [7]) == 3
  expect singly.book(remove: [2]) == 3
  expect singly.book(register: [8]) == 3 and singly.book(remove: [7]) == 3
  expect together.book(register: [9, 7, 8], remove: [2, 7]) == 3

  short = singly.short_notice(5)
  expect short == together.short_notice(5) and short.size == 80
  expect singly.save() == together.save() and singly.save().size == 60

  var station = each(singly, together)
  run(edit station, 2)
  expect waits_of(station) == [(1, 0), (3, 2), (4, 1), (5, 0), (8, 0), (9, 0)]
  expect station.advance() == 3 and station.assignment.owners == [5, 1]
}

test "a booking with no ids isn't a change" {
  var station = small_station()
  run(edit station, 1)
  expect station.book() == 3
  run(edit station, 3)
  expect station.changed_at == 0 and station.frames_until_change() == 0
}

test "a direct change is checked against the present set, and not the booked one" {
  var station = small_station()
  run(edit station, 1)
  _ = station.book(register: [6], remove: [1])
  expect station.register(1) fails :already_registered(1)
  expect station.remove(6) fails :not_registered(6)
  expect station.register(6) fails TooSoon { frames_left: 2 }
}

test "a booking fails if it would come after the last frame that can run" {
  last = Int.max_value() - 1
  var in_time = small_station(last - 3), too_late = small_station(last - 2)
  run(edit in_time, 1)
  run(edit too_late, 1)
  expect in_time.book(register: [6]) == last
  expect too_late.book(register: [6]) fails OutOfFrames {}
  expect too_late.book(register: [5]) fails :already_registered(5)

  // A direct change doesn't fail for lack of frames.
  run(edit too_late, 2)
  expect too_late.book(register: [6]) fails OutOfFrames {}
  expect too_late.register(6) succeeds
}
