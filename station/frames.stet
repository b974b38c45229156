// Runs frames, or skips them.

part of station

pub data OutOfFrames {}

OutOfFrames is Shown {
  fn text(self) -> Text { "the frame numbers have run out" }
}

// Runs the next frame, and returns its number. Then it brings in any change that's booked for the
// frame after.
pub fn Station.advance(edit self) -> Frame fails OutOfFrames {
  claim never allocates
  claim never frees
  claim fails == (old @next_frame == Int.max_value())
  claim if succeeds {
    result == old @next_frame and @next_frame == result + 1
  } else {
    identical(self, old self)
  }

  // Each frame has the set that was booked for it, and only a booking changes the set.
  claim @schedule.has_same_settings(old @schedule) and @last_covered == old @last_covered
  claim every node: NodeId {
    every frame: Frame {
      if frame >= old @next_frame { @has_in(node, frame) == (old self).has_in(node, frame) }
    }
  }

  claim every node: NodeId {
    every frame: Frame {
      frame == @next_frame or @is_booked_in(node, frame) == (old self).is_booked_in(node, frame)
    }
  }

  claim if (old self).is_booked(@next_frame) {
    @changed_at == @next_frame
  } else {
    identical(@schedule, old @schedule) and @changed_at == old @changed_at
  }

  claim if succeeds and 0 < (old self).frames_until_change() < Int.max_value() {
    @frames_until_change() == (old self).frames_until_change() - 1
  }

  claim if succeeds { @is_step_from(old self) }
  claim if succeeds { @assignment.owners == (old @schedule).owners_of(result) }
  claim if succeeds {
    every node in @schedule.nodes {
      if (old self).is_booked_in(node, @next_frame) or @assignment.owners.has(node) {
        @waiting_time(node) == 0
      } else {
        (old self).waiting_time(node) is some(before) and @waiting_time(node) == before + 1
      }
    }
  }

  frame = @next_frame
  if frame == Int.max_value() { fail OutOfFrames {} }
  @schedule.assign(frame, edit @assignment)
  @move_to(frame + 1)
  frame
}

// Leaves the station as running up to a frame would, apart from its assignment. It takes one pass
// over the nodes for each change, however many frames there are.
fn Station.skip_to(edit self, frame: Frame) {
  require frame >= @next_frame

  claim @next_frame == frame and identical(@assignment, old @assignment)
  claim every start: Station {
    if (old self).has_run_from(start) { @has_run_from(start) }
  }

  while @next_frame < frame {
    invariant @next_frame >= old @next_frame and @changed_at >= old @changed_at
    invariant @changed_at == old @changed_at
      or every since in @waiting_since { since > old @changed_at }

    decreases frame - @next_frame

    spec before = self
    @move_to(min(frame, @changes.get(@spent)?.frame else frame))
    prove every start: Station {
      if before.has_run_from(start) { @has_run_from(start) }
    } by {
      run_goes_on(start, before, self)
    }
  }
}

// Counts the frames before `frame` as run, and brings in any change that's booked for it. It can go
// no further than the next change.
inline fn Station.move_to(edit self, frame: Frame) {
  proved require frame > @next_frame
  proved require @spent == @changes.size or frame <= @changes[@spent].frame

  claim @next_frame == frame and @is_step_from(old self)
  claim identical(@assignment, old @assignment)

  if frame == @next_frame + 1 {
    restart_waits(@schedule.rotation(), @next_frame, edit @waiting_since)
  } else {
    skip_waits(@schedule.rotation(), @next_frame, frame, edit @waiting_since)
  }

  @next_frame = frame
  if not @flips.is_empty() {
    @flips.clear()
    @fingerprint = none
  }

  if edit @changes.get(@spent) is some(change) and change.frame == frame {
    prove every since in @waiting_since { since > @changed_at }
    change.bring_in(edit @schedule, edit @flips, edit @waiting_since)
    @changed_at = frame
    @spent += 1
  }
}

// Restarts the waits of the nodes that have a turn in a frame, and touches no other node.
fn restart_waits(turns: rotation.Rotation, frame: Frame, edit waiting_since: [Frame]) {
  require waiting_since.size == turns.nodes, frame < Int.max_value()

  claim every rank, since in waiting_since {
    since == if turns.admits(rank, frame) { frame + 1 } else { (old waiting_since)[rank] }
  }

  lineup = turns.lineup(frame)
  for place in 0..lineup.size() {
    invariant every done in 0..place {
      0 <= lineup.rank_at(done) < turns.nodes and waiting_since[lineup.rank_at(done)] == frame + 1
    }

    invariant every rank, since in waiting_since {
      turns.admits(rank, frame) or since == (old waiting_since)[rank]
    }

    proof rotation.lineup_is_admitted(turns, frame, place)
    waiting_since[lineup.rank_at(place)] = frame + 1
  }

  prove every rank in 0..turns.nodes {
    if turns.admits(rank, frame) { waiting_since[rank] == frame + 1 }
  } by {
    rotation.admitted_is_in_lineup(turns, rank, frame)
  }
}

// The same for the frames `first..end`, in one pass over all the nodes.
fn skip_waits(turns: rotation.Rotation, first: Frame, end: Frame, edit waiting_since: [Frame]) {
  require waiting_since.size == turns.nodes

  claim every rank, since in waiting_since {
    began = end - turns.waited(rank, end)
    since == if began > first { began } else { (old waiting_since)[rank] }
  }

  for rank, edit since in waiting_since {
    began = turns.wait_began(rank, end)
    if began > first { since = began }
  }
}
