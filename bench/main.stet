// Times the package on networks of several sizes.

import uplink { Assignment, NodeId, Schedule, SlotCount, Station }

// Prints the mean time of `work`. Its results are added up so that the compiler has to keep it.
fn time<E>(name: Str, calls: Int, work: fn(Int) -> Int fails E) fails E {
  start = Clock.monotonic()
  var checksum = 0
  for call in 0..calls { checksum +%= work(call) }
  elapsed = Clock.monotonic() - start
  Console.print(
    "  {name.pad_end(20)} {"{elapsed.micros() * 1000 / calls}".pad_start(10)} ns  ({checksum})"
  )
}

fn scattered_id(n: Int) -> NodeId { u64(n) *% 0x9e37_79b9_7f4a_7c15 }

fn measure(node_count: Size, slot_count: SlotCount) {
  Console.print("{node_count} nodes, {slot_count} slots")
  nodes = List.filled_by(node_count, scattered_id)
  schedule = Schedule([42; 16], slot_count, nodes)
  var assignment = Assignment(slot_count), station = Station(schedule)
  frames = 20_000_000 / slot_count

  time("new", 5, _ => Schedule([42; 16], slot_count, nodes).nodes.size)
  time("hash", 1_000_000, frame => schedule.preferred_slot(0, frame))
  time("has_turn", 1_000_000, frame => Int(schedule.has_turn(nodes[frame % node_count], frame)))
  time("assign", frames, frame => {
    schedule.assign(frame, edit assignment)
    assignment.slot_of(0) else 0
  })

  time("advance", frames, _ => station.advance())
  time("waiting_times", 5, _ => station.waiting_times().size)
  time("register and remove", 100, n => {
    station.register(scattered_id(node_count + n))
    station.remove(scattered_id(node_count + n))
    n
  })
}

fn main() {
  measure(100, 16)
  measure(10_000, 256)
  measure(500, 65_536)
  measure(1_000_000, 65_536)
  measure(10_000_000, 1_000_000)
}
