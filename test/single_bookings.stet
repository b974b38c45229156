// Books ids one at a time in a built program, and compares the time with that of making the same
// changes directly. No claim limits a booking's time.

import uplink { NodeId, Schedule, Station }
import ./support { Broken, insist, key, time_of }

const slot_count = 256
const most_times_slower = 3

// Other scripts run at the same time, and can hold up either side.
const tries = 3

// The bookings are made after running a frame, unless they're due at frame 0.
fn compare(name: Str, nodes: [NodeId], ids: [NodeId], due: Int, joins: Bool = true) {
  schedule = Schedule(key, slot_count, nodes)
  for _ in 0..tries {
    var direct = Station(schedule), booked = Station(schedule)
    if due > 0 { _ = booked.advance() }
    direct_time = time_of(() => {
      for id in ids {
        if joins { direct.register(id) } else { direct.remove(id) }
      }
    })

    booked_time = time_of(() => {
      for id in ids {
        frame = if joins { booked.book(register: [id]) } else { booked.book(remove: [id]) }
        if frame != due { fail Broken { rule: "{name}: a booking gave frame {frame}" } }
      }
    })

    Console.print("{name}: {booked_time} booked, {direct_time} direct")
    while booked.next_frame < due { _ = booked.advance() }
    insist(booked.schedule.nodes == direct.schedule.nodes, "{name}: the sets differ")
    if booked_time <= direct_time * most_times_slower { return }
  }

  fail Broken { rule: "{name}: the bookings took over {most_times_slower} times as long" }
}

fn scattered_32_bit_id(n: Int) -> NodeId { u64(n) * 2_654_435_761 % (1 << 32) }

// A direct change's time depends on where its id falls, and is least at the end of the set.
fn compare_each_order(is_later: Bool, joins: Bool) {
  others = List.filled_by(1000, n => u64(n))
  orders: List<(Str, List<NodeId>)> = [
    ("ascending", List.filled_by(if joins { 200_000 } else { 20_000 }, n => u64(1000 + n))),
    ("descending", List.filled_by(20_000, n => u64(100_000 - n))),
    ("scattered", List.filled_by(20_000, n => 1000 + scattered_32_bit_id(n))),
  ]

  for (order, ids) in orders {
    nodes = if joins { copy others } else { copy others + ids }
    due = if is_later { nodes.size.ceil_div(slot_count) } else { 0 }
    compare("{order} ids {if joins { "in" } else { "out" }} at frame {due}", nodes, ids, due, joins)
  }
}

fn main() {
  for is_later in [false, true] {
    for joins in [true, false] { compare_each_order(is_later, joins) }
  }

  compare("an empty station", [], List.filled_by(100_000, scattered_32_bit_id), due: 0)

  evens = List.filled_by(1_000_000, n => u64(2 * n))
  compare("a million nodes", evens, List.filled_by(2000, n => u64(1000 * n + 1)), due: 3907)
}
