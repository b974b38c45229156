import ./helpers { crowded_station, follower_of, key, run, small_station, with_bit_flipped }
import ./station { AlreadyCovered, Cancelled, Station, TooSoon }

// Node 6 is booked for frame 10, and node 7 for frame 13. The full notice covers frames 0 to 9, and
// the short one 5 to 10.
data Scene { station: Station, full: List<u8>, short: List<u8> }

fn after_frame_4() -> Scene {
  var station = small_station()
  full = station.full_notice(10)
  expect station.book(register: [6]) == 10
  run(edit station, 5)
  short = station.short_notice(6)
  expect station.book(register: [7]) == 13
  Scene { station, full, short }
}

test "a follower knows the frames that its latest notice covers, and no others" {
  scene = after_frame_4()
  var a = follower_of(scene.full)
  expect a.owners_of(9) == [2, 3]
  expect a.owners_of(10) fails UnknownFrame { frame: 10 }

  expect a.hear(scene.short) == :accepted
  expect a.owners_of(10) == [5, 2]
  expect a.owners_of(4) fails UnknownFrame { frame: 4 }
  expect a.owners_of(11) fails UnknownFrame { frame: 11 }
  expect a.hear(scene.full) == :ignored and a.hear(scene.short) == :ignored
  expect a.owners_of(10) == [5, 2]
}

test "a new follower knows no frame, and needs a full notice" {
  var follower = Follower(key, 2)
  expect follower.hear(after_frame_4().short) fails OutOfStep {}
  expect follower.owners_of(5) fails UnknownFrame { frame: 5 }

  // That's so even when the set is empty.
  var empty = Station(Schedule(key, 2))
  expect follower.hear(empty.short_notice(1)) fails OutOfStep {}
}

test "having no turn differs from not knowing" {
  follower = follower_of(after_frame_4().full)
  var assignment = Assignment(2)
  follower.assign(9, edit assignment)
  expect assignment.owners == [2, 3]
  expect follower.has_turn(2, 9) and not follower.has_turn(1, 9)
  expect follower.has_turn(1, 10) fails UnknownFrame { frame: 10 }
  expect follower.assign(10, edit assignment) fails UnknownFrame { frame: 10 }
}

test "a follower that missed a change is out of step until it hears a full notice" {
  scene = after_frame_4()
  var station = copy scene.station
  var a = follower_of(scene.full), b = follower_of(scene.full), c = follower_of(scene.full)
  expect a.hear(scene.short) == :accepted

  run(edit station, 5)
  expect c.hear(station.short_notice(2)) == :accepted and c.owners_of(11) == [3, 6]

  expect station.advance() == 10
  short = station.short_notice(5)
  expect a.hear(short) == :accepted and c.hear(short) == :accepted
  expect a.owners_of(15) == [7, 1] and a.owners_of(13) == [2, 5]
  expect b.hear(short) fails OutOfStep {}
  expect b.owners_of(9) == [2, 3]
  expect b.owners_of(13) fails UnknownFrame { frame: 13 }

  expect b.hear(station.full_notice(5)) == :accepted
  for frame in 11..=15 {
    expect station.advance() == frame
    for follower in [a, b, c] {
      expect follower.owners_of(frame) == station.assignment.owners
    }
  }
}

test "a notice that's damaged, or from another network, is invalid" {
  scene = after_frame_4()
  good = each(scene.full, scene.short)
  var follower = follower_of(scene.full)
  for size in 0..good.size { expect follower.hear(good[..size]) fails Invalid {} }
  for bit in 0..8 * good.size {
    expect follower.hear(with_bit_flipped(good, bit)) fails Invalid {}
  }

  for byte in 0..256 { expect follower.hear(good + [u8(byte)]) fails Invalid {} }
  expect follower == follower_of(scene.full)

  var stranger = each(Follower(key, 3), Follower([43; 16], 2))
  expect stranger.hear(good) fails Invalid {}
}

test "a follower stays in step with a new station that has the same nodes" {
  var original = small_station(), same = small_station(1000)
  var other = Station(Schedule(key, 2, [1, 2, 3, 4, 6]), first_frame: 1000)
  full = original.full_notice(10)
  var first = follower_of(full), second = follower_of(full)
  expect first.hear(same.short_notice(10)) == :accepted
  expect first.owners_of(1009) == same.schedule.owners_of(1009)
  expect second.hear(other.short_notice(10)) fails OutOfStep {}
}

test "a follower goes by its latest notice, even if a new station starts inside the cover" {
  scene = after_frame_4()
  var follower = follower_of(scene.full), newer = small_station(each(2, 5, 7))
  expect follower.hear(scene.short) == :accepted
  expect follower.hear(newer.short_notice(20)) == :accepted
  expect follower.owners_of(10) == newer.schedule.owners_of(10)
}

test "a follower works out the last frame that can run" {
  last = Int.max_value() - 1
  var station = small_station(last - 2)
  follower = follower_of(station.full_notice(10))
  expect follower.owners_of(last) == station.schedule.owners_of(last)
  expect follower.owners_of(last + 1) fails UnknownFrame { .. }
}

test "a follower that hears one notice in 200 agrees on every frame, and no wait is over 124" {
  var station = crowded_station()
  var follower = Follower(key, 16), booked = List<Frame>()
  expect follower.hear(station.full_notice(200)) == :accepted
  expect station.register(0) fails TooSoon { frames_left: 200 }
  for frame in 0..5000 {
    if frame % 10 == 0 {
      k = u64(frame / 10)
      booked.push_unique(station.book(register: [1001 + k], remove: [1 + k]))
    }

    short = station.short_notice(200)
    if frame % 200 == 0 {
      expect follower.hear(short) == if frame == 0 { :ignored } else { :accepted }
    }

    _ = station.advance()
    expect follower.owners_of(frame) == station.assignment.owners
    expect station.waiting_times().all(wait => wait.frames <= 124)
  }

  expect booked == List.filled_by(81, n => 200 + 63 * n)
}

test "a cancellation leaves an earlier change, and no trace in a notice" {
  var station = small_station()
  var follower = follower_of(station.full_notice(10))
  expect station.book(register: [6]) == 10
  expect follower.hear(station.short_notice(11)) == :accepted
  var booked_once = copy station
  expect station.book(register: [7], remove: [6]) == 13
  expect station.cancel(13) == Cancelled { registered: [7], removed: [6] }
  expect station.book(register: [6]) fails :already_registered(6)

  short = station.short_notice(20)
  expect short == booked_once.short_notice(20)
  expect follower.hear(short) == :accepted
  run(edit station, 11)
  expect follower.owners_of(10) == [5, 2] and station.assignment.owners == [5, 2]
  run(edit station, 4)
  expect follower.owners_of(14) == [6, 3] and station.assignment.owners == [6, 3]
}

test "a follower that has heard of a change still agrees after an attempt to cancel it" {
  scene = after_frame_4()
  var station = copy scene.station, follower = follower_of(scene.full)
  expect follower.hear(scene.short) == :accepted
  expect station.cancel(10) fails AlreadyCovered { frame: 10, registered: [6], removed: [] }
  run(edit station, 6)
  expect follower.owners_of(10) == station.assignment.owners
}

test "a follower that misses the change booked in place of a cancelled one is out of step" {
  var station = crowded_station()
  var a = Follower(key, 16), b = Follower(key, 16)
  full = station.full_notice(100)
  expect a.hear(full) == :accepted and b.hear(full) == :accepted

  // The last id is the word before the tag.
  expect full.le64(full.size - 16) == 1000
  for bit in 0..64 {
    expect a.hear(with_bit_flipped(full, 8 * (full.size - 16) + bit)) fails Invalid {}
  }

  expect station.book(remove: [1000]) == 100
  expect station.cancel(100) == Cancelled { registered: [], removed: [1000] }
  expect station.book(remove: [999]) == 100
  expect a.hear(station.short_notice(101)) == :accepted
  for frame in 0..=100 {
    expect station.advance() == frame
    expect a.owners_of(frame) == station.assignment.owners
  }

  expect station.schedule.nodes.has(1000) and not station.schedule.nodes.has(999)
  short = station.short_notice(10)
  expect a.hear(short) == :accepted
  expect b.hear(short) fails OutOfStep {}
}
