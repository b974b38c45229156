// A base station and one of its nodes, which work out the same frames without exchanging a
// schedule.

import uplink { Assignment, Key, NodeId, Schedule, Station }

const slot_count = 3
const sensor: NodeId = 13

// Runs some frames, and prints what the station assigned beside what the sensor worked out.
fn run(edit station: Station, at_sensor: Schedule, frames: Size) {
  var seen_by_sensor = Assignment(slot_count)
  for _ in 0..frames {
    frame = station.advance()
    owners = station.assignment.owners.map(owner => owner.map(node => "{node}") else "--")
    waits = station.waiting_times().map(wait => "{wait.node}:{wait.frames}")

    at_sensor.assign(frame, edit seen_by_sensor)
    action = seen_by_sensor.slot_of(sensor).map(slot => "slot {slot}") else "asleep"
    Console.print(
      "{"{frame}".pad_start(5)}  {owners.join(" ")}  {action.pad_end(7)}  {waits.join(" ")}"
    )
  }
}

fn main() {
  // A real network's key has to be secret and random. This one makes the output repeatable.
  key: Key = [42; 16]
  var station = Station(Schedule(key, slot_count, [11, 12, 13, 14, 15, 16, 17]))
  var at_sensor = Schedule(key, slot_count, [17, 16, 15, 14, 13, 12, 11])

  Console.print("frame  owners    node {sensor}  waiting times")
  run(edit station, at_sensor, 6)

  // Both ends have to make a change between the same two frames.
  Console.print("Node 18 joins, and 11, 12, 14, 15, 16 and 17 leave.")
  station.register(18)
  at_sensor.register(18)
  leavers: List<NodeId> = [11, 12, 14, 15, 16, 17]
  for node in leavers {
    station.remove(node)
    at_sensor.remove(node)
  }

  run(edit station, at_sensor, 4)
}
