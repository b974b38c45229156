import ../helpers { key, run }
import ../model { Model }
import ../station { Call, FewSlots, make }

test "a station runs the model's frames, and counts the same waits" {
  slot_count = each(1..6)
  nodes = List.filled_by(each(0..14), n => u64(3 * n))
  var station = Station(Schedule(key, slot_count, nodes)), model = Model(key, slot_count, nodes)
  for frame in 0..40 {
    expect station.advance() == frame
    expect station.assignment.owners == model.step()
    expect station.waiting_times() == nodes.map(node => Wait { node, frames: model.waits[node] })
    for node in nodes { expect station.waiting_time(node) == model.waits[node] }
  }

  expect station.waiting_time(1) is none
}

test "frame numbers don't wrap around" {
  var station = Station(Schedule(key, 1, [1, 2]), first_frame: Int.max_value() - 1)
  expect station.advance() == Int.max_value() - 1
  expect station.advance() fails OutOfFrames {}
  expect station.waiting_times().map(wait => wait.frames) == [0, 1]
}

test "a large network is served in time" {
  nodes = List.filled_by(20_011, n => u64(n) *% 0x9e37_79b9_7f4a_7c15)
  var station = Station(Schedule(key, 4096, nodes), first_frame: 1 << 40)
  for _ in 0..12 {
    _ = station.advance()
    expect Set.of(station.assignment.owners.filter_map(owner => owner)).size == 4096
    expect station.waiting_times().all(wait => wait.frames < 5)
  }
}

test "skipping frames leaves a station as running them would" (
  slot_count: FewSlots,
  calls: List<Call>,
) {
  var station = Station(Schedule(key, slot_count, [1, 2, 3, 4, 5]))
  for call in calls { _ = make(edit station, call) }
  var ran = copy station
  for _ in 0..30 {
    var skipped = copy station
    skipped.skip_to(ran.next_frame)
    expect Station { ..skipped, assignment: ran.assignment } == ran
    run(edit ran, 1)
  }
}
