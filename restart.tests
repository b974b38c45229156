import ./uplink { Follower, Frame, Schedule, Station }

const key = [u8(42); 16]

fn small_station() -> Station { Station(Schedule(key, 2, [1, 2, 3, 4, 5])) }

fn restarted(station: Station, frame: Frame) -> Station {
  Station.resume(station.save(), key, station.schedule.slot_count, frame)
}

test "a removal that was promised still happens after a restart" {
  var station = small_station(), follower = Follower(key, 2)
  _ = station.advance()
  expect station.book(remove: [5]) == 3
  expect follower.hear(station.full_notice(10)) == :accepted

  station = restarted(station, 11)
  expect station.schedule.nodes == [1, 2, 3, 4]
  expect follower.hear(station.short_notice(5)) == :accepted
}
