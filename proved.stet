// Rules that span several calls, each as a function that makes them. The package's users can't
// import this file.

import ./placement { NodeId }
import ./rotation { Frame }
import ./schedule { Assignment, Schedule }

// One end of the link, after any history at all.
pub data End { schedule: Schedule, assignment: Assignment }
  where assignment.owners.size == schedule.slot_count

pub fn ends_agree(edit a: End, edit b: End, frame: Frame) {
  proved require a.schedule.is_same_network(b.schedule)

  claim a.assignment.owners == b.assignment.owners

  proof schedule.history_leaves_no_trace(a.schedule, b.schedule)
  a.schedule.assign(frame, edit a.assignment)
  b.schedule.assign(frame, edit b.assignment)
}

// Two nodes that each work out their own slot never transmit over each other.
pub fn collide(edit a: End, a_id: NodeId, edit b: End, b_id: NodeId, frame: Frame) -> Bool {
  proved require a.schedule.is_same_network(b.schedule), a_id != b_id

  claim not result

  ends_agree(edit a, edit b, frame)
  a.assignment.slot_of(a_id) is some(slot) and b.assignment.slot_of(b_id) == slot
}

// Wherever it starts, a run of nodes / slots frames, rounded up, has a slot for each node.
pub fn is_served_in_time(edit end: End, node: NodeId, start: Frame) -> Bool {
  require start <= Int.max_value() - end.schedule.nodes.size

  claim result == end.schedule.nodes.has(node)

  bound = end.schedule.nodes.size.ceil_div(end.schedule.slot_count)
  for frame in start..start + bound {
    invariant if end.schedule.nodes.has(node) { end.schedule.waited(node, frame) >= frame - start }

    end.schedule.assign(frame, edit end.assignment)
    if end.assignment.slot_of(node) is not none { return true }
  }

  false
}
