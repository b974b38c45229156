// The terms that a station's claims are written in. None of this is built.

part of station

// Whether a frame is still to run, and a notice has covered it.
pub spec fn Station.covers(self, frame: Int) -> Bool {
  @last_covered is some(last) and @next_frame <= frame <= last
}

// Whether a node is registered in the latest frame, or will be in a later one as things stand.
pub spec fn Station.has_in(self, node: NodeId, frame: Int) -> Bool {
  if frame < @next_frame { return @schedule.nodes.has(node) != @flips.has(node) }
  at = @changes.find_last_where(change => change.frame <= frame) else -1
  if at >= @spent { @changes[at].schedule.nodes.has(node) } else { @schedule.nodes.has(node) }
}

// Whether two ascending lists have just the nodes that join at a frame, and those that leave.
pub spec fn Station.changes_by(self, registered: [NodeId], removed: [NodeId], frame: Int) -> Bool {
  ascends(registered) and ascends(removed) and every node: NodeId {
    was_in = @has_in(node, frame - 1)
    is_in = @has_in(node, frame)
    registered.has(node) == (is_in and not was_in) and removed.has(node) == (was_in and not is_in)
  }
}

pub spec fn Station.has_bookings(self) -> Bool { @spent < @changes.size }

// Whether a change that hasn't been brought in is booked for a frame.
pub spec fn Station.is_booked(self, frame: Int) -> Bool {
  any at in @spent..@changes.size { @changes[at].frame == frame }
}

// Whether such a change registers a node, whose wait then starts at 0.
pub spec fn Station.is_booked_in(self, node: NodeId, frame: Int) -> Bool {
  any at in @spent..@changes.size {
    @changes[at].frame == frame and @changes[at].since(node) == frame
  }
}

// Whether a change can take effect at a frame. That hasn't run and isn't covered, and the last set
// either begins with it, or has by then run enough frames to have had a slot for each node.
pub spec fn Station.can_change_at(self, frame: Int) -> Bool {
  stood = frame - @last_change()
  frame >= @next_frame
    and not @covers(frame)
    and (stood == 0 or stood * @schedule.slot_count >= @last_schedule().nodes.size)
}

// Whether a notice covers what the station has promised, and gives the nodes of each such frame.
internal spec fn Station.is_told_by(self, told: Notice) -> Bool {
  told.first == @next_frame
    and told.last == @last_covered
    and @starts_from(told.start)
    and every node: NodeId {
      every frame in told.first..=told.last {
        @has_in(node, frame) == (@has_in(node, frame - 1) != flips_at(told.changes, node, frame))
      }
    }
}

internal spec fn Station.starts_from(self, start: Start) -> Bool {
  match start {
    :short(hash) => every earlier: Schedule {
      if earlier.leads_to(@schedule, @flips) { hash == notice.fingerprint(earlier) }
    }
    :full(nodes) => ascends(nodes)
      and every node: NodeId { nodes.has(node) == @has_in(node, @next_frame - 1) }
  }
}

// Whether it differs from an earlier station only in having covered some frames.
internal spec fn Station.has_covered(self, before: Station, frames: FrameCount) -> Bool {
  @last_covered is some(last)
    and last == max(min(@next_frame + frames, Int.max_value()) - 1, before.last_covered else 0)
    and @changes == before.changes[before.spent..]
    and @spent == 0
    and identical(self, Station {
      ..before,
      last_covered: @last_covered,
      changes: @changes,
      spent: 0,
      fingerprint: @fingerprint,
    })
}

// Whether it's another station field for field, apart from the spent changes that each has yet to
// free, and some extra changes that are booked after the other's.
internal spec fn Station.has_same_state_as(self, other: Station, extra_changes: Size) -> Bool {
  @changes.size - @spent == other.changes.size - other.spent + extra_changes
    and (every at in 0..other.changes.size - other.spent {
      identical(@changes[@spent + at], other.changes[other.spent + at])
    })
    and identical(self, Station { ..other, changes: @changes, spent: @spent })
}

// This says less. The two may also differ in their latest assignment, and in whether they have
// worked out the fingerprint, since no later call depends on those.
internal spec fn Station.has_same_future_as(self, other: Station) -> Bool {
  identical(@schedule, other.schedule)
    and @next_frame == other.next_frame
    and @changed_at == other.changed_at
    and @last_covered == other.last_covered
    and @longest_cover == other.longest_cover
    and @waiting_since == other.waiting_since
    and @flips == other.flips
    and @changes.size - @spent == other.changes.size - other.spent
    and @awaits_rest_of(other)
}
