// Saves and resumes a million nodes in a built program. No claim limits that time, so this is what
// notices if it starts to grow with the frames that are skipped.

import uplink { Schedule, Station }
import ./support { in_time, insist, key }

const slot_count = 256

fn resumed(station: Station, frame: Int, time_limit: Duration) -> Station {
  var outcome: Station? = none
  in_time("saving, and resuming at frame {frame},", time_limit, () => {
    outcome = Station.resume(station.save(), key, slot_count, frame)
  })

  outcome else panic("it didn't resume")
}

fn main() {
  _ = resumed(Station(Schedule(key, slot_count, [1, 2, 3, 4, 5])), 1 << 62, 1s)

  var station = Station(Schedule(key, slot_count, List.filled_by(1_000_000, n => u64(2 * n))))
  _ = station.advance()
  for n in 0..2000 { _ = station.book(register: [u64(1000 * n + 1)]) }
  soon = resumed(station, 4000, 5s)
  late = resumed(station, 1 << 62, 5s)
  insist(
    soon.schedule.nodes.size == 1_002_000 and late.schedule.nodes == soon.schedule.nodes,
    "the booked change wasn't brought in",
  )

  while station.next_frame < 4000 { _ = station.advance() }
  insist(
    soon.waiting_times() == station.waiting_times(),
    "the waits aren't those of a station that ran on",
  )
}
