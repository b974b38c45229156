// Runs a network of a million slots through a built program. No claim limits a frame's time, so
// this is what notices if it stops being in proportion to the slots.

import uplink { NodeId, Schedule, Station }
import ./support { Broken, in_time, insist, key, scattered_id, time_of }

const slot_count = 1_000_000
const node_count = 9_500_000
const bound = 10

// A frame takes as long as three or four hashes a slot. Searching the list of free slots for each
// winner's would give the same answers, and take thousands.
const most_hashes_per_slot = 100

// How long this machine takes to hash once for each slot.
fn time_to_hash(schedule: Schedule) -> Duration {
  time_of(() => {
    var total = 0
    for n in 0..slot_count { total += schedule.preferred_slot(u64(n), 0) }

    // Using the total stops the compiler from dropping the work.
    insist(total > 0, "every node wants slot 0")
  })
}

fn main() {
  nodes = List.filled_by(node_count, scattered_id)
  var station = Station(Schedule(key, slot_count, nodes), first_frame: 1 << 40)
  time_limit = time_to_hash(station.schedule) * most_hashes_per_slot

  var served = List<NodeId>()
  for _ in 0..bound {
    in_time("a frame", time_limit, () => { _ = station.advance() })
    for owner in station.assignment.owners {
      served.push(owner else fail Broken { rule: "a slot was idle while nodes waited" })
    }
  }

  served.sort()
  served.dedup()
  insist(
    served == station.schedule.nodes,
    "the nodes served in {bound} frames aren't the registered ones",
  )
}
