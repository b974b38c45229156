import ../helpers { key, run, small_station }

fn read_back(bytes: [u8]) -> Notice { notice.decode(bytes, Schedule(key, 2)) }

fn cover_of(bytes: [u8]) -> (Frame, Frame) {
  told = read_back(bytes)
  (told.first, told.last)
}

test "a notice keeps changes out of the frames that it covers" {
  var station = small_station()
  expect station.last_covered is none
  expect cover_of(station.full_notice(10)) == (0, 9) and station.last_covered == 9
  expect station.register(6) fails TooSoon { frames_left: 10 }
  expect station.book(register: [6]) == 10
  run(edit station, 5)

  short = station.short_notice(6)
  expect cover_of(short) == (5, 10) and short.size <= 72
  expect station.book(register: [7]) == 13
  expect station.short_notice(1) == short and station.last_covered == 10
}

test "a notice tells of the direct changes at its first frame, from the set before them" {
  var station = small_station()
  run(edit station, 3)
  station.register(7)
  station.remove(2)
  expect station.book(register: [6], remove: [7]) == 3
  told = read_back(station.full_notice(1))
  expect told.start == :full([1, 2, 3, 4, 5])
  expect told.changes == [Change { frame: 3, flips: [2, 6] }]

  run(edit station, 1)
  expect read_back(station.full_notice(1))
    == Notice { first: 4, last: 4, start: :full([1, 3, 4, 5, 6]), changes: [] }
}

test "a notice leaves out the changes that cancel out, and those beyond its cover" {
  var station = small_station()
  _ = station.short_notice(1)
  expect station.book(register: [6]) == 3 and station.book(remove: [6]) == 3
  _ = station.short_notice(4)
  expect station.book(register: [7]) == 6
  expect read_back(station.short_notice(6)).changes.is_empty()
}

test "a mistaken notice doesn't freeze the set" {
  var station = small_station()
  _ = station.short_notice(Int.max_value()) catch _ {}
  expect station.book(remove: [5]) == 0
}

test "a notice for more than 10,000 frames is refused, and changes nothing" {
  var station = small_station()
  expect station.short_notice(Int.max_value()) fails TooLong { limit: 10_000 }
  expect station.full_notice(10_001) fails TooLong { limit: 10_000 }
  expect station.last_covered is none and station == small_station()
  expect cover_of(station.short_notice(10_000)) == (0, 9999)
  expect station.book(remove: [5]) == 10_000
}

test "an operator can choose the longest cover" {
  limit = each(1, 20, 20_000)
  var station = small_station(longest_cover: limit)
  run(edit station, 7)
  expect station.full_notice(limit + 1) fails TooLong { limit }
  expect cover_of(station.full_notice(limit)) == (7, 6 + limit)
}

test "a notice is too long even where the frame numbers run out first" {
  var station = small_station(Int.max_value() - each(0, 3))
  expect station.short_notice(10_001) fails TooLong { limit: 10_000 }
  expect station.full_notice(10_001) fails TooLong { limit: 10_000 }
}

expect "{TooLong { limit: 20 }}" == "a notice can cover at most 20 frames"

test "cover stops at the last frame that can run" {
  end = Int.max_value()
  var station = small_station(end - 3)
  expect cover_of(station.short_notice(10)) == (end - 3, end - 1)
  expect station.book(register: [6]) fails OutOfFrames {}
  expect station.register(6) fails TooSoon { frames_left: 3 }
  run(edit station, 3)
  expect station.short_notice(1) fails OutOfFrames {}
  expect station.full_notice(1) fails OutOfFrames {}
}

test "the frames left don't overflow after a booking for the very last frame" {
  end = Int.max_value()
  var station = small_station(longest_cover: end)
  _ = station.short_notice(end - 1)
  expect station.book(register: [6]) == end - 1
  expect cover_of(station.full_notice(end)) == (0, end - 1)
  expect station.register(7) fails TooSoon { frames_left: end }
  expect station.book(register: [7]) fails OutOfFrames {}
}
