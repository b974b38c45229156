// A slow, plain version of the allocator, written from SPEC.md and README.md. It replays frames one
// by one and counts the waits as it goes. It calls nothing of the package's.

import siphash

pub type Model {
  key: [u8; 16],
  slots: Int,
  teams: List<List<u64>>,
  pub waits: Map<u64, Int>,
  frame: Int,
}

pub fn Model.new(key: [u8; 16], slots: Int, nodes: [u64]) -> Model {
  // Each team takes its share of the nodes that are left, so the small teams come first.
  var left = Set.of(nodes).keys().sorted(), teams = List<List<u64>>()
  for teams_left in reverse 1..=slots {
    share = left.size / teams_left
    if share > 0 { teams.push(copy left[..share]) }
    left.remove_range(0, share)
  }

  Model { key, slots, teams, waits: Map.of(nodes, node => (node, 0)), frame: 0 }
}

// Jumps ahead to a frame that's too late to reach by steps. A wait only goes back to a node's last
// slot, so it's enough to replay the turns of the largest team.
pub fn Model.skip_to(edit self, frame: Int) {
  round = @teams.map(team => team.size).max() else 0
  @frame = max(@frame, frame - round)
  while @frame < frame { _ = @step() }
}

fn Model.wanted(self, node: u64) -> Int {
  message = concat([u64(@frame).le_bytes(), node.le_bytes()])
  Int(siphash.siphash(@key, message) % u64(@slots))
}

fn Model.drawn(self, node: u64, choices: Int) -> Int {
  message = concat([u64(@frame).le_bytes(), node.le_bytes(), [u8(1)]])
  Int(siphash.siphash(@key, message) % u64(choices))
}

// Returns the owners of the next frame's slots.
pub fn Model.step(edit self) -> List<u64?> {
  admitted = @teams.map(team => team[@frame % team.size]).sorted_by(node => (-@waits[node], node))
  wishes = admitted.map(node => @wanted(node))
  var owners = List.filled_by(@slots, slot => wishes.find(slot).map(at => admitted[at]))

  var free = List.filled_by(@slots, slot => slot)
  for winner in admitted.filter(node => owners.has(node)) {
    free.swap_remove(free.find(@wanted(winner)) else panic("won twice"))
  }

  for loser in admitted.filter(node => not owners.has(node)) {
    owners[free.swap_remove(@drawn(loser, free.size))] = loser
  }

  for node in @waits.keys() {
    @waits[node] = if owners.has(node) { 0 } else { @waits[node] + 1 }
  }

  @frame += 1
  owners
}
