// Runs a network of a million slots through a built program. No claim limits a frame's time, so
// this is what notices if it stops being in proportion to the slots.

import uplink { NodeId, Schedule, Station }

const slot_count = 1_000_000
const node_count = 9_500_000
const bound = 10

// A frame takes as long as three or four hashes a slot. Searching the list of free slots for each
// winner's would give the same answers, and take thousands.
const most_hashes_per_slot = 100

type Broken { rule: Text }

Broken is Shown {
  fn text(self) -> Text { @rule }
}

fn scattered_id(n: Int) -> NodeId { u64(n) *% 0x9e37_79b9_7f4a_7c15 }

// How long this machine takes to hash once for each slot.
fn time_to_hash(schedule: Schedule) -> Duration {
  start = Clock.monotonic()
  var total = 0
  for n in 0..slot_count { total += schedule.preferred_slot(u64(n), 0) }

  // Using the total stops the compiler from dropping the work.
  if total == 0 { fail Broken { rule: "every node wants slot 0" } }
  Clock.monotonic() - start
}

fn main() {
  nodes = List.filled_by(node_count, scattered_id)
  var station = Station(Schedule([42; 16], slot_count, nodes), first_frame: 1 << 40)
  time_limit = time_to_hash(station.schedule) * most_hashes_per_slot

  var served = List<NodeId>()
  for _ in 0..bound {
    start = Clock.monotonic()
    _ = station.advance()
    elapsed = Clock.monotonic() - start
    if elapsed > time_limit {
      fail Broken { rule: "a frame took {elapsed}, and the limit is {time_limit}" }
    }

    for owner in station.assignment.owners {
      served.push(owner else fail Broken { rule: "a slot was idle while nodes waited" })
    }
  }

  served.sort()
  served.dedup()
  if served != station.schedule.nodes {
    fail Broken { rule: "the nodes served in {bound} frames aren't the registered ones" }
  }
}
