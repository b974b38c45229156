// A change that a station has booked. The frame that brings it in may not allocate, so it holds the
// station's next lists ready made.

import ./placement { NodeId }
import ./rotation { Frame }
import ./schedule { Schedule }

pub data Booking {
  frame: Frame,  // The first frame of its set.
  schedule: Schedule,
  flips: List<NodeId>,  // How that differs from the set of the frame before.

  // By rank, the frame that each node's wait begins with. It's `frame` for a node that the booking
  // registers, and 0 for the others until it's brought in.
  waiting_since: List<Frame>,
}

pub fn Booking.new(
  frame: Frame,
  before: Schedule,
  flips: [NodeId],
  newcomers: [NodeId],
) -> Booking {
  schedule = before.flipped(flips)
  var waiting_since = List<Frame>.filled(schedule.nodes.size, 0)
  for node in newcomers {
    if schedule.rank_of(node) is some(rank) { waiting_since[rank] = frame }
  }

  Booking { frame, schedule, flips, waiting_since }
}

// Carries over the waits of an earlier set, for the nodes that stay and aren't registered anew.
pub fn Booking.carry_waits(edit self, nodes: [NodeId], waiting_since: [Frame]) {
  var earlier = 0
  for rank, node in @schedule.nodes {
    while earlier < nodes.size and nodes[earlier] < node { earlier += 1 }
    if earlier < nodes.size and nodes[earlier] == node {
      @waiting_since[rank] = max(@waiting_since[rank], waiting_since[earlier])
    }
  }
}

// Gives a station its new lists. The booking keeps the old ones, as a frame may not free them.
pub fn Booking.bring_in(
  edit self,
  edit schedule: Schedule,
  edit flips: List<NodeId>,
  edit waiting_since: List<Frame>,
) {
  @carry_waits(schedule.nodes, waiting_since)
  swap(edit @schedule, edit schedule)
  swap(edit @flips, edit flips)
  swap(edit @waiting_since, edit waiting_since)
}
