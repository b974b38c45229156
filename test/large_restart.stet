// Saves and resumes a million nodes in a built program. No claim limits that time, so this is what
// notices if it starts to grow with the frames that are skipped.

import uplink { Key, Schedule, Station }

const key: Key = [42; 16]
const slot_count = 256

type Broken { rule: Text }

Broken is Shown {
  fn text(self) -> Text { @rule }
}

fn restarted(station: Station, frame: Int, time_limit: Duration) -> Station {
  start = Clock.monotonic()
  saved = station.save()
  resumed = Station.resume(saved, key, slot_count, frame)
  elapsed = Clock.monotonic() - start
  Console.print("saving {saved.size} bytes and resuming at frame {frame} took {elapsed}")
  if elapsed >= time_limit { fail Broken { rule: "that took over {time_limit}" } }
  resumed
}

fn main() {
  _ = restarted(Station(Schedule(key, slot_count, [1, 2, 3, 4, 5])), 1 << 62, 1s)

  var station = Station(Schedule(key, slot_count, List.filled_by(1_000_000, n => u64(2 * n))))
  _ = station.advance()
  for n in 0..2000 { _ = station.book(register: [u64(1000 * n + 1)]) }
  soon = restarted(station, 4000, 5s)
  late = restarted(station, 1 << 62, 5s)
  if soon.schedule.nodes.size != 1_002_000 or late.schedule.nodes != soon.schedule.nodes {
    fail Broken { rule: "the booked change wasn't brought in" }
  }

  while station.next_frame < 4000 { _ = station.advance() }
  if soon.waiting_times() != station.waiting_times() {
    fail Broken { rule: "the waits aren't those of a station that ran on" }
  }
}
