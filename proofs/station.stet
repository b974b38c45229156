// The flips that a station tells of, which give the nodes of each frame.

part of station

// Whether a node is flipped at a frame, by a change that's made or a booked one before `end`.
spec fn Station.flips_before(self, end: Int, node: NodeId, frame: Int) -> Bool {
  (frame == @next_frame and @flips.has(node)) or any at in @spent..min(end, @changes.size) {
    @changes[at].frame == frame and @changes[at].flips.has(node)
  }
}

// A waiting change holds its frame's set, and its flips lead back to that of the frame before.
proof fn change_gives_its_sets(station: Station, at: Size) {
  require station.spent <= at < station.changes.size

  spec change = station.changes[at]

  claim every node: NodeId {
    station.has_in(node, change.frame) == change.schedule.nodes.has(node)
      and station.has_in(node, change.frame - 1)
        == (change.schedule.nodes.has(node) != change.flips.has(node))
  }
}
