// The flips that a station tells of, which give the nodes of each frame.

part of station

// Whether a node is flipped at a frame, by a change that's been made or by a booking before `end`.
spec fn Station.flips_before(self, end: Int, node: NodeId, frame: Int) -> Bool {
  (frame == @next_frame and @flips.has(node)) or any at in @spent..min(end, @bookings.size) {
    @bookings[at].frame == frame and @bookings[at].flips.has(node)
  }
}
