// Takes back a change that no notice has covered.

part of station

// The ids that a cancelled change would have registered and removed, each in ascending order.
pub data Cancelled { registered: List<NodeId>, removed: List<NodeId> }

// No change is waiting for the frame: none was booked, or it has been cancelled or brought in.
pub data NothingBooked { frame: Frame }

NothingBooked is Shown {
  fn text(self) -> Text { "nothing is booked for frame {@frame}" }
}

// A notice has covered the frame, so followers may have heard of its change, and later bookings may
// have been put off for it. The lists are those that a cancellation would have answered with.
pub data AlreadyCovered { frame: Frame, registered: List<NodeId>, removed: List<NodeId> }

AlreadyCovered is Shown {
  fn text(self) -> Text { "a notice has already covered the change at frame {@frame}" }
}

// Cancels all the bookings for a frame, unless a notice has covered it.
pub fn Station.cancel(edit self, frame: Frame) -> Cancelled fails NothingBooked | AlreadyCovered {
  claim if not (old self).is_booked(frame) {
    fails NothingBooked
  } else if (old self).covers(frame) {
    fails AlreadyCovered
  } else {
    succeeds
  }

  claim if fails { identical(self, old self) }
  claim identical(self, Station { ..old self, changes: @changes })
  claim if succeeds {
    (old self).changes_by(result.registered, result.removed, frame)
  }

  claim if fails AlreadyCovered(refusal) {
    refusal.frame == frame and @changes_by(refusal.registered, refusal.removed, frame)
  }

  // No change is left waiting behind it, at a frame that it might have pushed back.
  claim if succeeds { @last_change() < frame }

  // Just those ids are put back, from that frame on, and the other changes stay.
  claim if succeeds {
    every node: NodeId {
      every other: Frame {
        (@has_in(node, other) != (old self).has_in(node, other))
          == (other >= frame and (result.registered.has(node) or result.removed.has(node)))
      }
    }
  }

  claim if succeeds {
    every other: Frame {
      @is_booked(other) == (other != frame and (old self).is_booked(other))
    }
  }

  claim if succeeds {
    every node: NodeId {
      every other: Frame {
        @is_booked_in(node, other) == (other != frame and (old self).is_booked_in(node, other))
      }
    }
  }

  at = @changes.find_where(change => change.frame == frame) else fail NothingBooked { frame }
  if at < @spent { fail NothingBooked { frame } }
  proof change_gives_its_sets(self, at)

  change = @changes[at]
  registered = change.flips.filter(node => change.schedule.rank_of(node) is not none)
  removed = change.flips.filter(node => change.schedule.rank_of(node) is none)

  if frame - @next_frame < @frames_covered() { fail AlreadyCovered { frame, registered, removed } }

  // Only a covered change has others after it, so no later booking's set or frame depends on it.
  _ = @changes.remove(at)
  Cancelled { registered, removed }
}
