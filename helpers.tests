// What several test files share.

import ./uplink { Follower, Frame, FrameCount, Key, NodeId, Schedule, Station }

pub const key: Key = [42; 16]

// Without a longest cover it passes none on, so that the tests see the station's own default.
pub fn small_station(first_frame: Frame = 0, longest_cover: FrameCount? = none) -> Station {
  schedule = Schedule(key, 2, [1, 2, 3, 4, 5])
  limit = longest_cover else return Station(schedule, first_frame)
  Station(schedule, first_frame, limit)
}

// It has 16 slots and nodes 1 to 1,000, so its bound is 63.
pub fn crowded_station() -> Station {
  Station(Schedule(key, 16, List.filled_by(1000, n => u64(n + 1))))
}

pub fn follower_of(full_notice: [u8]) -> Follower {
  var follower = Follower(key, 2)
  expect follower.hear(full_notice) == :accepted
  follower
}

pub fn run(edit station: Station, frames: Size) {
  for _ in 0..frames { _ = station.advance() }
}

// Removes a node directly if it's registered, and otherwise registers it.
pub fn toggle(edit station: Station, node: NodeId) {
  if station.schedule.nodes.has(node) { station.remove(node) } else { station.register(node) }
}

pub fn waits_of(station: Station) -> List<(NodeId, Int)> {
  station.waiting_times().map(wait => (wait.node, wait.frames))
}

pub fn ascending(ids: [NodeId]) -> List<NodeId> { Set.of(ids).keys().sorted() }

pub fn with_bit_flipped(take bytes: List<u8>, bit: Int) -> List<u8> {
  bytes[bit / 8] ^= u8(1) << (bit % 8)
  bytes
}

pub fn bytes_of(words: [u64]) -> List<u8> { words.flat_map(word => copy word.le_bytes()[..]) }
