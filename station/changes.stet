// Changes the registered set, directly or by booking.

part of station

// A direct change was refused, because a booking wouldn't take effect at the next frame.
pub data TooSoon { frames_left: Int }

TooSoon is Shown {
  fn text(self) -> Text {
    "the set can't change for {@frames_left.with_noun("more frame", "more frames")}"
  }
}

// Registers a node from the next frame on. Its wait starts at 0.
pub fn Station.register(edit self, node: NodeId) fails RosterError | TooSoon {
  claim fails == ((old @schedule.nodes).has(node) or (old self).frames_until_change() > 0)
  claim if succeeds {
    @waiting_time(node) == 0 and @changed_at == @next_frame
  } else {
    identical(self, old self)
  }

  claim @schedule.has_same_settings(old @schedule)
  claim @next_frame == old @next_frame and identical(@assignment, old @assignment)
  claim every other: NodeId {
    other == node or @waiting_time(other) == (old self).waiting_time(other)
  }

  if @schedule.rank_of(node) is not none { fail RosterError.already_registered(node) }
  @refuse_if_too_soon()
  @change_now([node], newcomers: [node])
}

// Removes a node from the next frame on.
pub fn Station.remove(edit self, node: NodeId) fails RosterError | TooSoon {
  claim fails == (not (old @schedule.nodes).has(node) or (old self).frames_until_change() > 0)
  claim if succeeds {
    @waiting_time(node) is none and @changed_at == @next_frame
  } else {
    identical(self, old self)
  }

  claim @schedule.has_same_settings(old @schedule)
  claim @next_frame == old @next_frame and identical(@assignment, old @assignment)
  claim every other: NodeId {
    other == node or @waiting_time(other) == (old self).waiting_time(other)
  }

  if @schedule.rank_of(node) is none { fail RosterError.not_registered(node) }
  @refuse_if_too_soon()
  @change_now([node], newcomers: [])
}

fn Station.refuse_if_too_soon(self) fails TooSoon {
  frames_left = @frames_until_change()
  if frames_left > 0 { fail TooSoon { frames_left } }
}

// Books a change, and returns the frame at which it takes effect. The nodes are checked in order,
// first `register` and then `remove`, against the set as earlier bookings leave it.
pub fn Station.book(edit self, register: [NodeId] = [], remove: [NodeId] = []) -> Frame
    fails RosterError | OutOfFrames {
  spec is_valid = (old self).last_schedule().allows(register, remove)
  spec due = old @next_frame + (old self).frames_until_change()
  spec is_change = register.size + remove.size > 0

  claim if not is_valid {
    fails RosterError
  } else if due >= Int.max_value() {
    fails OutOfFrames
  } else {
    succeeds and result == due
  }

  claim if succeeds and is_change { @last_change() == due } else { identical(self, old self) }
  claim @schedule.has_same_settings(old @schedule) and @last_covered == old @last_covered
  claim @next_frame == old @next_frame and identical(@assignment, old @assignment)
  claim every node: NodeId {
    every frame: Frame {
      @has_in(node, frame)
        == if succeeds and frame >= due {
          ((old self).has_in(node, frame) or register.has(node)) and not remove.has(node)
        } else {
          (old self).has_in(node, frame)
        }
    }
  }

  // It's made at once if it's for the next frame, and otherwise leaves the present set alone.
  claim if succeeds and is_change and due == @next_frame {
    @changed_at == due and every node in @schedule.nodes {
      @waiting_time(node) == if register.has(node) { 0 } else { (old self).waiting_time(node) }
    }
  } else {
    identical(@schedule, old @schedule)
      and @changed_at == old @changed_at
      and @waiting_since == old @waiting_since
  }

  claim if succeeds and due > @next_frame {
    every node in @last_schedule().nodes {
      @is_booked_in(node, due) == (register.has(node) or (old self).is_booked_in(node, due))
    }
  }

  claim every node: NodeId {
    every frame: Frame {
      frame == due or @is_booked_in(node, frame) == (old self).is_booked_in(node, frame)
    }
  }

  flips = @last_schedule().flips_for(register, remove)
  frames_left = @frames_until_change()
  if frames_left >= Int.max_value() - @next_frame { fail OutOfFrames {} }
  frame = @next_frame + frames_left
  if register.is_empty() and remove.is_empty() { return frame }

  @free_spent_changes()
  if frame == @next_frame {
    @change_now(flips, newcomers: register)
  } else if edit @changes.last() is some(change) and change.frame == frame {
    change.add(flips, newcomers: register)
  } else {
    // The first booking for a later frame copies the set, so that the frame needn't.
    @changes.push(BookedChange(frame, @last_schedule(), flips, newcomers: register))
  }

  frame
}

// Flips some ids from the next frame on.
inline fn Station.change_now(edit self, ids: [NodeId], newcomers: [NodeId]) {
  proved require @frames_until_change() == 0
  proved require ascends(ids), names_newcomers(newcomers, @schedule, ids)

  flip_nodes(ids, newcomers, @next_frame, edit @schedule, edit @flips, edit @waiting_since)
  @changed_at = @next_frame

  // So the set that a notice starts from is the same, and its fingerprint is still good.
  prove every node: NodeId {
    (@schedule.nodes.has(node) != @flips.has(node))
      == ((old @schedule.nodes).has(node) != (old @flips).has(node))
  }
}
