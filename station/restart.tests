import codec
import ../follower { Follower }
import ../helpers {
  bytes_of, crowded_station, follower_of, key, run, small_station, toggle, waits_of,
  with_bit_flipped,
}
import ../notice { Invalid }

fn resumed(station: Station, frame: Frame) -> Station {
  Station.resume(station.save(), key, station.schedule.slot_count, frame)
}

test "a removal that was promised still happens at a resumed station" {
  var station = small_station(), follower = Follower(key, 2)
  _ = station.advance()
  expect station.book(remove: [5]) == 3
  expect follower.hear(station.full_notice(10)) == :accepted

  station = resumed(station, 11)
  expect station.schedule.nodes == [1, 2, 3, 4]
  expect follower.hear(station.short_notice(5)) == :accepted
}

// After frame 0, node 5 is booked out for frame 3, a full notice covers frames 1 to 10, and node 6
// is booked in for frame 11.
data Scene { station: Station, full: List<u8>, saved: List<u8> }

fn scene() -> Scene {
  var station = small_station()
  _ = station.advance()
  expect station.book(remove: [5]) == 3
  full = station.full_notice(10)
  expect station.book(register: [6]) == 11
  Scene { saved: station.save(), station, full }
}

test "a station that resumes past its cover has made its changes, and its follower is in step" {
  var follower = Follower(key, 2), ran_on = scene().station
  expect follower.hear(scene().full) == :accepted
  run(edit ran_on, 10)

  var station = Station.resume(scene().saved, key, 2, frame: 11)
  expect waits_of(station) == [(1, 0), (2, 1), (3, 0), (4, 1), (6, 0)]
  expect station.frames_until_change() == 0 and station.assignment.owners == [none, none]
  short = station.short_notice(5)
  expect short == ran_on.short_notice(5)
  expect follower.hear(short) == :accepted and follower.owners_of(11) == [2, 6]
  expect station.advance() == 11 and station.assignment.owners == [2, 6]
}

test "a station that resumes inside its cover keeps that, and its waiting changes" {
  var station = Station.resume(scene().saved, key, 2, frame: 2)
  expect waits_of(station) == [(1, 1), (2, 0), (3, 1), (4, 0), (5, 2)]
  expect station.last_covered == 10
  expect station.register(7) fails TooSoon { frames_left: 9 }
  expect station.cancel(11) == Cancelled { registered: [6], removed: [] }
  expect station.advance() == 2 and station.assignment.owners == [5, 1]
  expect station.advance() == 3 and station.assignment.owners == [2, 4]
}

test "a station resumes at any frame, however far ahead" {
  var station = Station.resume(scene().saved, key, 2, frame: 1 << 62)
  expect waits_of(station) == [(1, 1), (2, 0), (3, 0), (4, 2), (6, 1)]
  expect station.advance() == 1 << 62 and station.assignment.owners == [4, 1]

  var at_the_end = resumed(station, Int.max_value() - 1)
  _ = at_the_end.advance()
  expect resumed(station, Int.max_value()).save() == at_the_end.save()
  expect resumed(at_the_end, Int.max_value()).save() == at_the_end.save()
}

test "a station that resumes just after a direct change can add to it, and tell of both" {
  var station = small_station()
  var follower = follower_of(station.full_notice(3))
  run(edit station, 3)
  station.register(7)

  station = resumed(station, 3)
  station.remove(2)
  expect waits_of(station) == [(1, 0), (3, 2), (4, 1), (5, 0), (7, 0)]
  short = station.short_notice(4)
  expect short == bytes_of([3, 6, 0, 0xded457d0127213b6, 3, 2, 2, 7, 0xa57bc30ab5c67432])
  expect follower.hear(short) == :accepted and follower.owners_of(3) == [3, 4]
  expect station.advance() == 3 and station.assignment.owners == [3, 4]
}

test "a station with no nodes resumes, and can then take the lowest id and the highest" {
  top = u64.max_value()
  var station = resumed(Station(Schedule(key, 2)), 1000)
  expect station.advance() == 1000 and station.assignment.owners == [none, none]
  expect station.book(register: [top, 0]) == 1001

  station = resumed(station, 1002)
  expect waits_of(station) == [(0, 0), (top, 0)]
  expect station.advance() == 1002 and station.assignment.owners == [0, top]
}

// README.md warns of this.
test "a stale save brings back a cancelled change, and forgets the cover" {
  var station = small_station()
  run(edit station, 1)
  expect station.book(register: [6]) == 3
  stale = station.save()
  _ = station.cancel(3)
  follower = follower_of(station.full_notice(10))

  station = Station.resume(stale, key, 2, frame: 5)
  expect station.schedule.nodes == [1, 2, 3, 4, 5, 6] and station.last_covered is none
  expect station.advance() == 5 and station.assignment.owners == [6, 3]
  expect follower.owners_of(5) == [5, 2]
}

// Operators keep their saves across an upgrade, so don't renew the bytes in this test or the next.
test "a save with a direct change and two waiting ones has these bytes" {
  top = u64.max_value()
  var station = small_station(longest_cover: 20)
  station.register(7)
  _ = station.short_notice(2)
  expect station.book(remove: [3]) == 3 and station.book(register: [3]) == 3
  _ = station.short_notice(4)
  expect station.book(register: [top], remove: [1]) == 6
  saved = station.save()
  expect codec.hex(saved)
    == "88ae00fd0a0a15c8312c37f43914c1d9f04107144600000000000000a203ae00497faca340410303eb0201"
      + "00000000000000ffffffffffffffffeb01ffffffffffffffff0603460102030405070099c673c44637a818"

  station = Station.resume(saved, key, 2, frame: 3)
  expect waits_of(station) == [(1, 2), (2, 1), (3, 0), (4, 2), (5, 1), (7, 0)]
  expect station.advance() == 3 and station.assignment.owners == [4, 1]

  station = Station.resume(saved, key, 2, frame: 6)
  expect waits_of(station) == [(2, 1), (3, 0), (4, 2), (5, 1), (7, 0), (top, 0)]
  expect station.advance() == 6 and station.assignment.owners == [2, 5]
}

test "a save from the first release still resumes" {
  saved = codec.from_hex(
    "88ae00fd0a0a15c8312c37f43914c1d9f04019102745010001000000a203ae00497faca341054003410641060b0a"
      + "450102030405018617561c1aeb1c41"
  ) else panic("that isn't hex")
  expect Station.resume(saved, key, 2, frame: 2) == resumed(scene().station, 2)
}

test "a station can't resume at a frame that it had already run" {
  expect Station.resume(scene().saved, key, 2, frame: 1) succeeds
  expect Station.resume(scene().saved, key, 2, frame: 0) fails TooEarly { next_frame: 1 }
}

test "a station that began at a late frame resumes no earlier than its next, with its own waits" {
  var station = small_station(first_frame: 5000)
  run(edit station, 1)
  for frame in [0, 4000, 5000] {
    expect resumed(station, frame) fails TooEarly { next_frame: 5001 }
  }

  station = resumed(station, 5001)
  expect waits_of(station) == [(1, 0), (2, 1), (3, 1), (4, 1), (5, 0)]
  expect station.frames_until_change() == 2
}

test "a save that's damaged, or from another network, is invalid, even if it's too early" {
  saved = scene().saved
  frame = each(0, 1)
  damaged = List.filled_by(8 * saved.size, bit => with_bit_flipped(saved, bit))
    + List.filled_by(saved.size, size => copy saved[..size])
    + List.filled_by(256, byte => saved + [u8(byte)])
  for bytes in damaged {
    expect Station.resume(bytes, key, 2, frame) fails InvalidSave {}
  }

  expect Station.resume(saved, key, each(3, 1 << 40), frame) fails InvalidSave {}
  expect Station.resume(saved, [43; 16], 2, frame) fails InvalidSave {}
}

test "a large save is invalid with a bit flipped anywhere along it" {
  set_time_limit(120s)
  nodes = List.filled_by(100_000, n => u64(n) * 2_654_435_761 % (1 << 32))
  saved = Station(Schedule(key, 256, nodes)).save()
  expect saved.size == 500_042
  expect Station.resume(saved, key, 256, frame: 0) succeeds
  for at in 0..=499_499 by 1001 {
    expect Station.resume(with_bit_flipped(saved, 8 * at), key, 256, frame: 0) fails InvalidSave {}
  }
}

test "a save that no station could have made is invalid, even with the right tag" {
  var station = small_station()
  run(edit station, 1)
  _ = station.book(remove: [5])
  _ = station.short_notice(10)
  _ = station.book(register: [6])
  good = station.to_save()
  expect Station.resume(good.encode(station.schedule), key, 2, 1) succeeds

  out = good.changes[0]
  broken = [
    Save { ..good, changed_at: 2 },
    Save { ..good, longest_cover: 9 },
    Save { ..good, last_covered: Int.max_value(), longest_cover: Int.max_value() },
    Save { ..good, last_covered: 2 },  // The second change would have joined the first.
    Save { ..good, nodes: [1, 2, 3, 5, 4] },
    Save { ..good, waiting_since: [1, 0, 1, 0] },
    Save { ..good, waiting_since: [1, 0, 1, 0, 1] },
    Save { ..good, flips: [1] },  // The set didn't change at the next frame.
    Save { ..good, changes: [SavedChange { ..out, frame: 1 }] },
    Save { ..good, changes: [SavedChange { ..out, frame: 2 }] },  // The bound is 3.
    Save { ..good, changes: [out, out] },
    Save { ..good, changes: [SavedChange { ..out, flips: [5, 4] }] },
    Save { ..good, changes: [SavedChange { ..out, flips: [6] }] },  // Its wait has no start.
  ]

  frame = each(0, 1)
  for saved in broken {
    expect Station.resume(saved.encode(station.schedule), key, 2, frame) fails InvalidSave {}
  }
}

test "a notice isn't a save, and a save isn't a notice" {
  var follower = Follower(key, 2)
  expect Station.resume(scene().full, key, 2, frame: 1) fails InvalidSave {}
  expect follower.hear(scene().saved) fails Invalid {}
}

test "a save shows nothing of the key or the slots, but for its tag" {
  saves = [key, [43; 16]].map(secret => {
    var station = Station(Schedule(secret, 4, [1, 2, 3, 4, 5, 6, 7, 8, 9]))
    _ = station.advance()
    _ = station.book(register: [10])
    _ = station.short_notice(5)
    saved = station.save()
    (copy saved[..saved.size - 8], station.assignment.owners)
  })

  expect saves[0].0 == saves[1].0 and saves[0].1 != saves[1].1
}

test "a resumed station keeps its longest cover" {
  var station = resumed(small_station(longest_cover: 20), 7)
  expect station.short_notice(21) fails TooLong { limit: 20 }
  short = station.short_notice(20)
  expect short.le64(0) == 7 and short.le64(8) == 26 and station.last_covered == 26
}

test "resuming before every frame lets in no more changes, and stretches no wait" {
  set_time_limit(120s)
  var station = crowded_station()
  var steady = copy station, accepted = List<Frame>(), longest = 0, saved = List<u8>()
  for frame in 0..5000 {
    saved = station.save()
    station = Station.resume(saved, key, 16, frame)
    {
      toggle(edit station, 0)
      accepted.push(frame)
    } catch TooSoon(_) {}

    toggle(edit steady, 0) catch TooSoon(_) {}

    expect station.advance() == steady.advance()
    expect station.assignment.owners == steady.assignment.owners
    waits = station.waiting_times()
    expect waits == steady.waiting_times()
    for wait in waits { longest = max(longest, wait.frames) }
  }

  expect accepted == List.filled_by(80, n => 63 * n) and longest == 122
  for bit in 0..8 * saved.size {
    expect Station.resume(with_bit_flipped(saved, bit), key, 16, 4999) fails InvalidSave {}
  }
}

expect "{TooEarly { next_frame: 1 }}" == "the saved station can't resume before frame 1"
expect "{InvalidSave {}}" == "the bytes aren't a save of this network's"
