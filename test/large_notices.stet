// Runs a million nodes through bookings, cancellations and notices in a built program. No claim
// limits their time, so this is what notices if a frame or a short notice starts to take time in
// proportion to the nodes.

import uplink { Assignment, Cancelled, Follower, Schedule, Station }
import ./support { in_time, insist, key, scattered_id }

const slot_count = 256
const node_count = 1_000_000
const time_limit = 5s

// Runs 10,000 frames at both ends, with a short notice before each.
fn run(edit station: Station, edit follower: Follower, cover: Int, most_bytes: Int) {
  var assignment = Assignment(slot_count)
  for _ in 0..10_000 {
    short = station.short_notice(cover)
    insist(short.size <= most_bytes, "a short notice had {short.size} bytes")
    insist(follower.hear(short) == :accepted, "a short notice was ignored")
    follower.assign(station.advance(), edit assignment)
    insist(assignment.owners == station.assignment.owners, "the ends disagreed")
  }
}

fn main() {
  nodes = List.filled_by(node_count, scattered_id)
  var station = Station(Schedule(key, slot_count)), follower = Follower(key, slot_count)
  in_time("booking a million nodes", time_limit, () => {
    insist(station.book(register: nodes) == 0, "the booking wasn't for frame 0")
  })

  insist(follower.hear(station.full_notice(1)) == :accepted, "the full notice was ignored")
  _ = station.advance()
  in_time("a quiet run", time_limit, () => {
    run(edit station, edit follower, cover: 1, most_bytes: 48)
  })

  // A mistake that would replace every node. A notice first keeps it out of the next frame.
  _ = station.short_notice(1)
  strangers = List.filled_by(node_count, n => scattered_id(node_count + n))
  mistake = station.book(register: strangers, remove: nodes)
  expected = Cancelled { registered: strangers.sorted(), removed: nodes.sorted() }
  in_time("cancelling two million ids", time_limit, () => {
    insist(station.cancel(mistake) == expected, "the cancellation gave the wrong ids")
  })

  // Each of these changes is repeated in thousands of notices, and mustn't be worked out for each.
  for n in 0..3 {
    frame = station.book(register: [scattered_id(node_count + n)], remove: [scattered_id(n)])
    _ = station.short_notice(frame + 1 - station.next_frame)
  }

  in_time("a run with changes", time_limit, () => {
    run(edit station, edit follower, cover: 10_000, most_bytes: 48 + 24 * 6)
  })

  insist(not station.schedule.nodes.has(scattered_id(2)), "the last change wasn't brought in")
}
