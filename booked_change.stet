// A frame's whole change, which is all the bookings for that frame. The frame that brings it in may
// not allocate, so it holds the station's next lists ready made.

import ./id_lists { ascends, flip_all }
import ./placement { NodeId }
import ./rotation { Frame }
import ./schedule { Schedule }

pub type BookedChange {
  pub readonly frame: Frame,  // The first frame of its set.
  pub readonly schedule: Schedule,
  pub readonly flips: List<NodeId>,  // How that differs from the set of the frame before.

  // By rank, the frame that each node's wait begins with. It's `frame` for a node that the change
  // registers, and 0 for the others until it's brought in.
  pub readonly waiting_since: List<Frame>,
}
  claim ascends(@flips) and @waiting_since.size == @schedule.nodes.size
  claim every since in @waiting_since { since <= @frame }

// A node's item in a list of waits, or 0 if it has none.
pub spec fn since_of(node: NodeId, schedule: Schedule, waiting_since: [Frame]) -> Int {
  rank = schedule.nodes.find(node) else return 0
  waiting_since.get(rank) else 0
}

// Whether a list has each node that flipping the ids brings in, and no node that stays in.
pub spec fn names_newcomers(newcomers: [NodeId], before: Schedule, ids: [NodeId]) -> Bool {
  every node: NodeId {
    if before.nodes.has(node) != ids.has(node) { newcomers.has(node) == ids.has(node) }
  }
}

pub spec fn BookedChange.since(self, node: NodeId) -> Int {
  since_of(node, @schedule, @waiting_since)
}

// Whether it can be the next change after a set that begins at the frame `began`.
pub spec fn BookedChange.follows(self, before: Schedule, began: Frame) -> Bool {
  @schedule.has_same_settings(before)
    and @frame > began
    and @frame >= began + before.nodes.size.ceil_div(before.slot_count)
    and @leads_on_from(before)
}

// Whether its flips lead from that set to its own, and it starts the waits of the new nodes.
pub spec fn BookedChange.leads_on_from(self, before: Schedule) -> Bool {
  every node: NodeId {
    @schedule.nodes.has(node) == (before.nodes.has(node) != @flips.has(node))
      and if @schedule.nodes.has(node) {
        @since(node) == @frame or (@since(node) == 0 and before.nodes.has(node))
      }
  }
}

pub fn BookedChange.new(
  frame: Frame,
  before: Schedule,
  flips: [NodeId],
  newcomers: [NodeId],
) -> BookedChange {
  proved require ascends(flips)

  claim result.frame == frame and result.flips == flips
  claim result.schedule.has_same_settings(before)
  claim every node: NodeId {
    result.schedule.nodes.has(node) == (before.nodes.has(node) != flips.has(node))
  }

  claim every node in result.schedule.nodes {
    result.since(node) == if newcomers.has(node) { frame } else { 0 }
  }

  schedule = before.flipped(flips)
  var waiting_since = List<Frame>.filled(schedule.nodes.size, 0)
  for at, node in newcomers {
    invariant every rank, since in waiting_since {
      since == if newcomers[..at].has(schedule.nodes[rank]) { frame } else { 0 }
    }

    if schedule.rank_of(node) is some(rank) { waiting_since[rank] = frame }
  }

  BookedChange { frame, schedule, flips, waiting_since }
}

// The nodes whose waits it starts, in ascending order.
pub fn BookedChange.newcomers(self) -> List<NodeId> {
  claim every node: NodeId {
    result.has(node) == (@schedule.nodes.has(node) and @since(node) == @frame)
  }

  var newcomers = List<NodeId>()
  for rank, node in @schedule.nodes {
    if @waiting_since[rank] == @frame { newcomers.push(node) }
  }

  newcomers
}

// Takes in another booking, as `flip_nodes` does.
pub fn BookedChange.add(edit self, ids: [NodeId], newcomers: [NodeId]) {
  proved require ascends(ids), names_newcomers(newcomers, @schedule, ids)

  claim @frame == old @frame and @schedule.has_same_settings(old @schedule)
  claim every node: NodeId {
    @flips.has(node) == ((old @flips).has(node) != ids.has(node))
      and @schedule.nodes.has(node) == ((old @schedule.nodes).has(node) != ids.has(node))
  }

  claim every node in @schedule.nodes {
    @since(node) == if ids.has(node) { @frame } else { (old self).since(node) }
  }

  flip_nodes(ids, newcomers, @frame, edit @schedule, edit @flips, edit @waiting_since)
}

// Carries over the waits of an earlier set, for the nodes that stay and aren't registered anew.
fn BookedChange.carry_waits(edit self, before: Schedule, waiting_since: [Frame]) {
  require waiting_since.size == before.nodes.size
  proved require every since in waiting_since { since <= @frame }

  claim @frame == old @frame and @flips == old @flips and identical(@schedule, old @schedule)
  claim every node in @schedule.nodes {
    @since(node) == max((old self).since(node), since_of(node, before, waiting_since))
  }

  var earlier = 0
  for rank, node in @schedule.nodes {
    invariant earlier == 0 or (rank > 0 and before.nodes[earlier - 1] < @schedule.nodes[rank - 1])
    invariant every at, since in @waiting_since {
      since
        == if at < rank {
          max((old @waiting_since)[at], since_of(@schedule.nodes[at], before, waiting_since))
        } else {
          (old @waiting_since)[at]
        }
    }

    while earlier < before.nodes.size and before.nodes[earlier] < node { earlier += 1 }

    if earlier < before.nodes.size and before.nodes[earlier] == node {
      @waiting_since[rank] = max(@waiting_since[rank], waiting_since[earlier])
    }
  }
}

// Gives a station its new lists. The change keeps the old ones, as a frame may not free them.
pub fn BookedChange.bring_in(
  edit self,
  edit schedule: Schedule,
  edit flips: List<NodeId>,
  edit waiting_since: List<Frame>,
) {
  require waiting_since.size == schedule.nodes.size
  proved require ascends(flips), every since in waiting_since { since <= @frame }

  claim @frame == old @frame and identical(schedule, old @schedule) and flips == old @flips
  claim waiting_since.size == schedule.nodes.size
  claim every rank, since in waiting_since {
    since == max(
      (old self).since(schedule.nodes[rank]),
      since_of(schedule.nodes[rank], old schedule, old waiting_since),
    )
  }

  @carry_waits(schedule, waiting_since)
  swap(edit @schedule, edit schedule)
  swap(edit @flips, edit flips)
  swap(edit @waiting_since, edit waiting_since)
}

// Counts the flips that were made before it, for the same frame, as its own.
fn BookedChange.add_flips(edit self, earlier: [NodeId]) {
  proved require ascends(earlier)

  claim identical(self, BookedChange { ..old self, flips: @flips })
  claim every node: NodeId {
    @flips.has(node) == ((old @flips).has(node) != earlier.has(node))
  }

  @flips = flip_all(earlier, @flips)
}

// Flips some ids in a station's three lists, or in a booked change's. The waits of those that come
// in begin at `frame`. The caller names those in `newcomers`, which saves a search for the others.
// It's inline, with its helpers, so that a direct change pays nothing for sharing it.
pub inline fn flip_nodes(
  ids: [NodeId],
  newcomers: [NodeId],
  frame: Frame,
  edit schedule: Schedule,
  edit flips: List<NodeId>,
  edit waiting_since: List<Frame>,
) {
  require waiting_since.size == schedule.nodes.size
  proved require ascends(ids), names_newcomers(newcomers, schedule, ids)
  proved require ascends(flips), every since in waiting_since { since <= frame }

  claim schedule.has_same_settings(old schedule) and ascends(flips)
  claim every node: NodeId {
    flips.has(node) == ((old flips).has(node) != ids.has(node))
      and schedule.nodes.has(node) == ((old schedule.nodes).has(node) != ids.has(node))
  }

  claim waiting_since.size == schedule.nodes.size
  claim every rank, since in waiting_since {
    node = schedule.nodes[rank]
    since == if ids.has(node) { frame } else { since_of(node, old schedule, old waiting_since) }
  }

  // For one id, editing the lists in place is much faster than making them anew.
  if ids is [node] {
    rank = schedule.flip(node)
    has_joined = schedule.nodes.size > waiting_since.size
    if has_joined { waiting_since.insert(rank, frame) } else { _ = waiting_since.remove(rank) }
    _ = id_lists.flip(edit flips, node)
  } else {
    var change = BookedChange(frame, schedule, ids, newcomers)
    change.add_flips(flips)
    change.bring_in(edit schedule, edit flips, edit waiting_since)
  }
}
