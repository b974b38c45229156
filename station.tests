import ./model { Model }

const key = [u8(7); 16]

test "a station runs the model's frames, and counts the same waits" {
  slot_count = each(1..6)
  nodes = List.filled_by(each(0..14), n => u64(3 * n))
  var station = Station(Schedule(key, slot_count, nodes)), model = Model(key, slot_count, nodes)
  for frame in 0..40 {
    expect station.advance() == frame
    expect station.assignment.owners == model.step()
    expect station.waiting_times() == nodes.map(node => Wait { node, frames: model.waits[node] })
    for node in nodes { expect station.waiting_time(node) == model.waits[node] }
  }

  expect station.waiting_time(1) is none
}

test "a restarted station carries on with the same assignments" {
  schedule = Schedule(key, 3, [1, 2, 3, 4, 5, 6, 7])
  var original = Station(schedule), restarted = Station(schedule, first_frame: 11)
  for _ in 0..11 { _ = original.advance() }
  for _ in 0..10 {
    expect restarted.advance() == original.advance()
    expect restarted.assignment.owners == original.assignment.owners
  }

  expect restarted.waiting_times() == original.waiting_times()
}

test "frame numbers don't wrap around" {
  var station = Station(Schedule(key, 1, [1, 2]), first_frame: Int.max_value() - 1)
  expect station.advance() == Int.max_value() - 1
  expect station.advance() fails OutOfFrames {}
  expect station.waiting_times().map(wait => wait.frames) == [0, 1]
}
