// Promises followers who is registered in the coming frames.

part of station

// A notice was refused, because it was for more frames than the station's longest cover.
pub data TooLong { limit: FrameCount }

TooLong is Shown {
  fn text(self) -> Text {
    "a notice can cover at most {@limit.with_noun("frame", "frames")}"
  }
}

// Returns a notice to broadcast, for the followers that are in step. It covers `frames` frames from
// the next on, or as far as an earlier notice did, and no change can be added to those.
pub fn Station.short_notice(edit self, frames: FrameCount) -> List<u8> fails TooLong | OutOfFrames {
  claim if frames > @longest_cover {
    fails TooLong(refusal) and refusal.limit == @longest_cover
  } else if @next_frame == Int.max_value() {
    fails OutOfFrames
  } else {
    succeeds
  }

  claim if fails { identical(self, old self) } else { @has_covered(old self, frames) }
  claim if succeeds {
    notice.decode(result, @schedule) returns told and told.start is :short(_) and @is_told_by(told)
  }

  @cover(frames)
  fingerprint = @fingerprint else @work_out_fingerprint()
  @fingerprint = fingerprint
  @notice_from(:short(fingerprint))
}

// The same, with the set too, so that any follower can start from it.
pub fn Station.full_notice(edit self, frames: FrameCount) -> List<u8> fails TooLong | OutOfFrames {
  claim if frames > @longest_cover {
    fails TooLong(refusal) and refusal.limit == @longest_cover
  } else if @next_frame == Int.max_value() {
    fails OutOfFrames
  } else {
    succeeds
  }

  claim if fails { identical(self, old self) } else { @has_covered(old self, frames) }
  claim if succeeds {
    notice.decode(result, @schedule) returns told and told.start is :full(_) and @is_told_by(told)
  }

  @cover(frames)
  @notice_from(:full(flip_all(@schedule.nodes, @flips)))
}

fn Station.cover(edit self, frames: FrameCount) fails TooLong | OutOfFrames {
  if frames > @longest_cover { fail TooLong { limit: @longest_cover } }
  can_run = Int.max_value() - @next_frame
  if can_run == 0 { fail OutOfFrames {} }
  @last_covered = @next_frame + max(min(frames, can_run), @frames_covered()) - 1
  @free_spent_changes()
}

fn Station.work_out_fingerprint(self) -> u64 {
  claim @starts_from(:short(result))

  earlier = @schedule.flipped(@flips)
  prove every other: Schedule {
    if other.leads_to(@schedule, @flips) { identical(other, earlier) }
  } by {
    history_leaves_no_trace(other, earlier)
  }

  notice.fingerprint(earlier)
}

fn Station.notice_from(self, take start: Start) -> List<u8> {
  require @frames_covered() > 0
  proved require @starts_from(start)

  claim notice.decode(result, @schedule) returns told
    and told.start == old start
    and @is_told_by(told)

  last = @last_covered else never
  var listed = List<Change>()
  if not @flips.is_empty() { listed.push(Change { frame: @next_frame, flips: @flips }) }
  for at in @spent..@changes.size {
    invariant notice.are_well_formed(
      listed,
      @next_frame,
      min(last, if at == @spent { @next_frame } else { @changes[at - 1].frame }),
    )
    invariant every node: NodeId {
      every frame: Int {
        flips_at(listed, node, frame) == @flips_before(at, node, frame)
      }
    }

    change = @changes[at]
    if change.frame > last { break }
    if not change.flips.is_empty() {
      listed.push(Change { frame: change.frame, flips: change.flips })
    }
  }

  prove every node: NodeId {
    every frame in @next_frame..=last {
      @has_in(node, frame)
        == (@has_in(node, frame - 1) != @flips_before(@changes.size, node, frame))
    }
  }

  told = Notice { first: @next_frame, last, start, changes: listed }
  proof notice.reads_back(told, @schedule, @schedule)
  told.encode(@schedule)
}
