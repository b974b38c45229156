// The base station: a schedule, a frame counter, how long each node has really waited, and the
// changes that it has booked and told its followers of.

part station/cancelling, station/changes, station/frames, station/notices, station/restart
part station/spacing, station/specs
part proofs/restart, proofs/station

import ./booked_change { BookedChange, flip_nodes, names_newcomers, since_of }
import ./id_lists { ascends, flip_all, is_ascending }
import ./notice { Change, Notice, Start, flips_at }
import ./placement { NodeId }
import ./rotation { Frame, FrameCount, SlotCount }
import ./save { InvalidSave, Save, SavedChange }
import ./schedule { Assignment, Key, RosterError, Schedule, history_leaves_no_trace }

pub type Station {
  pub readonly schedule: Schedule,
  pub readonly assignment: Assignment,  // That of the latest frame. It's idle before the first.
  pub readonly next_frame: Frame,
  pub readonly changed_at: Frame,            // The first frame of the present registered set.
  pub readonly last_covered: Frame? = none,  // The last frame that any notice has covered.
  pub readonly longest_cover: FrameCount,    // The most frames that a notice may be for.

  // By rank, the frame that each node's wait began with. Keeping this, and not a count, means that
  // a frame only touches the nodes that it serves.
  waiting_since: List<Frame>,

  // The booked changes, in order of frame. The first `spent` have been brought in, and are
  // only waiting for a call that may free them.
  changes: List<BookedChange> = [],
  spent: Size = 0,

  // A notice starts from the set of the latest frame, or at first from the one that the station was
  // made with. These are the ids flipped since, and that set's fingerprint once a notice needs it.
  flips: List<NodeId> = [],
  fingerprint: u64? = none,
}
  claim @assignment.owners.size == @schedule.slot_count
  claim @waiting_since.size == @schedule.nodes.size and @changed_at <= @next_frame
  claim every rank, since in @waiting_since {
    since <= @next_frame
      and @next_frame - max(since, @changed_at)
        == min(@schedule.rotation().waited(rank, @next_frame), @next_frame - @changed_at)
  }

  claim ascends(@flips) and (@flips.is_empty() or @changed_at == @next_frame)
  claim @last_covered != Int.max_value()
  claim @spent <= @changes.size
  claim @changes.strictly_sorted((a, b) => a.frame < b.frame)
  claim every at in 0..@spent { @changes[at].frame <= @changed_at }
  claim every at in @spent..@changes.size {
    @changes[at].frame > @next_frame
      and @changes[at].schedule.has_same_settings(@schedule)
      and if at == @spent {
        @changes[at].follows(@schedule, @changed_at)
      } else {
        @changes[at].follows(@changes[at - 1].schedule, @changes[at - 1].frame)
      }
  }

  // A booking joins the last change, unless a notice has covered that.
  claim every at in @spent..@changes.size - 1 {
    @last_covered is some(last) and @changes[at].frame <= last
  }

  claim if @fingerprint is some(hash) {
    every start: Schedule {
      if start.leads_to(@schedule, @flips) { hash == notice.fingerprint(start) }
    }
  }

  // However mistaken a notice is, it holds off changes for no longer than the operator allowed.
  claim if @last_covered is some(last) { last < @next_frame + @longest_cover }
  claim every method { @longest_cover == old @longest_cover }

  // No wait spans two changes: when the set changes, every wait began after the last change.
  claim every method {
    @changed_at == old @changed_at or every since in @waiting_since { since > old @changed_at }
  }

  // A notice's promise is kept: a covered frame stays covered until it runs, with the same nodes.
  claim every method {
    every frame: Frame {
      if (old self).covers(frame) and frame >= @next_frame {
        @covers(frame)
          and every node: NodeId { @has_in(node, frame) == (old self).has_in(node, frame) }
      }
    }
  }

pub data Wait { node: NodeId, frames: Int }

// A new station knows of no earlier promise, so one that restarts should use `resume`. If it can't,
// it must still carry on from the frame number that its nodes have reached.
pub fn Station.new(
  take schedule: Schedule,
  first_frame: Frame = 0,
  longest_cover: FrameCount = 10_000,
) -> Station {
  claim identical(result.schedule, old schedule)
  claim result.next_frame == first_frame and result.changed_at == first_frame
  claim result.longest_cover == longest_cover and result.last_covered is none
  claim every node in result.schedule.nodes { result.waiting_time(node) == 0 }
  claim every owner in result.assignment.owners { owner is none }

  Station {
    assignment: Assignment(schedule.slot_count),
    next_frame: first_frame,
    changed_at: first_frame,
    longest_cover,
    waiting_since: List.filled(schedule.nodes.size, first_frame),
    schedule,
  }
}

// How many frames have been run since a node last had a slot, or else since it was registered. It's
// none for a node that isn't registered.
pub fn Station.waiting_time(self, node: NodeId) -> Int? {
  claim (result is not none) == @schedule.nodes.has(node)

  // The part of a wait that has passed since the set last changed is under the bound.
  claim if result is some(frames) {
    0
      <= min(frames, @next_frame - @changed_at)
      < @schedule.nodes.size.ceil_div(@schedule.slot_count)
  }

  // Contests go by `waited`. That's the real wait of any node that has had a slot since the last
  // change, and of every node if the station has run this set since frame 0.
  claim if result is some(frames) and (frames < @next_frame - @changed_at or @changed_at == 0) {
    frames == @schedule.waited(node, @next_frame)
  }

  rank = try @schedule.rank_of(node)
  @next_frame - @waiting_since[rank]
}

// Every node's waiting time, in order of id.
pub fn Station.waiting_times(self) -> List<Wait> {
  claim result.size == @schedule.nodes.size
  claim every rank, wait in result {
    wait.node == @schedule.nodes[rank] and @waiting_time(wait.node) == wait.frames
  }

  List.filled_by(@schedule.nodes.size, rank => Wait {
    node: @schedule.nodes[rank],
    frames: @next_frame - @waiting_since[rank],
  })
}

fn Station.free_spent_changes(edit self) {
  @changes.remove_range(0, @spent)
  @spent = 0
}
