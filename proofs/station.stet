// The flips that a station tells of, which give the nodes of each frame.

part of station

// Whether a node is flipped at a frame, by a change that's been made or by a booking before `end`.
spec fn Station.flips_before(self, end: Int, node: NodeId, frame: Int) -> Bool {
  (frame == @next_frame and @flips.has(node)) or any at in @spent..min(end, @bookings.size) {
    @bookings[at].frame == frame and @bookings[at].flips.has(node)
  }
}

// A waiting booking holds its frame's set, and its flips lead back to that of the frame before.
proof fn booking_gives_its_sets(station: Station, at: Size) {
  require station.spent <= at < station.bookings.size

  spec booking = station.bookings[at]

  claim every node: NodeId {
    station.has_in(node, booking.frame) == booking.schedule.nodes.has(node)
      and station.has_in(node, booking.frame - 1)
        == (booking.schedule.nodes.has(node) != booking.flips.has(node))
  }
}
