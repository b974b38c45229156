// Rules that span several calls, each as a function that makes them. The package's users can't
// import this file.

// The same line in uplink.stet only covers what that file imports.
must be proved

part proofs/proved

import ./follower { Follower, Heard }
import ./notice
import ./placement { NodeId }
import ./rotation { Frame, FrameCount }
import ./save
import ./schedule { Assignment, Key, Schedule }
import ./station { Station, TooEarly, run_begins, run_goes_on, runs_agree }

// Anything that an operator can ask of a station.
pub type Request =
  | register(NodeId)
  | remove(NodeId)
  | book(List<NodeId>, List<NodeId>)
  | cancel(Frame)
  | short_notice(FrameCount)
  | full_notice(FrameCount)
  | advance

fn ask(edit station: Station, request: Request) {
  // A wait goes on from where it began, or starts afresh.
  claim every node: NodeId {
    if station.waiting_time(node) is some(frames) and frames > 0 {
      (old station).waiting_time(node) is some(before)
        and station.next_frame - frames == old station.next_frame - before
    }
  }

  match request {
    :register(node) => station.register(node) catch _ {}
    :remove(node) => station.remove(node) catch _ {}
    :book(register, remove) => _ = station.book(register, remove) catch _ {}
    :cancel(frame) => _ = station.cancel(frame) catch _ {}
    :short_notice(frames) => _ = station.short_notice(frames) catch _ {}
    :full_notice(frames) => _ = station.full_notice(frames) catch _ {}
    :advance => _ = station.advance() catch _ {}
  }
}

// Ends that have the same set agree.

// One end of the link, after any history at all.
pub data End { schedule: Schedule, assignment: Assignment }
  where assignment.owners.size == schedule.slot_count

// Whatever they did before, they work out the same frame.
pub fn ends_agree(edit a: End, edit b: End, frame: Frame) {
  proved require a.schedule.is_same_network(b.schedule)

  claim a.assignment.owners == b.assignment.owners

  proof schedule.history_leaves_no_trace(a.schedule, b.schedule)
  a.schedule.assign(frame, edit a.assignment)
  b.schedule.assign(frame, edit b.assignment)
}

// Two nodes that each work out their own slot never transmit over each other.
pub fn collide(edit a: End, a_id: NodeId, edit b: End, b_id: NodeId, frame: Frame) -> Bool {
  proved require a.schedule.is_same_network(b.schedule), a_id != b_id

  claim not result

  ends_agree(edit a, edit b, frame)
  a.assignment.slot_of(a_id) is some(slot) and b.assignment.slot_of(b_id) == slot
}

// With nothing booked, a node that's told of each change that a station accepts, and of no other,
// works out every frame as the station does.
pub fn keeps_in_step(edit station: Station, edit end: End, requests: [Request]) -> Bool {
  proved require station.schedule.is_same_network(end.schedule), not station.has_bookings()

  claim result

  for request in requests {
    invariant station.schedule.is_same_network(end.schedule) and not station.has_bookings()

    match request {
      :register(node) => {
        station.register(node) catch _ { continue }
        end.schedule.register(node) catch _ {}
      }
      :remove(node) => {
        station.remove(node) catch _ { continue }
        end.schedule.remove(node) catch _ {}
      }
      :advance => {
        frame = station.advance() catch _ { continue }
        proof schedule.history_leaves_no_trace(station.schedule, end.schedule)
        end.schedule.assign(frame, edit end.assignment)
        if end.assignment.owners != station.assignment.owners { return false }
      }
      :cancel(_) | :short_notice(_) | :full_notice(_) => ask(edit station, request)
      :book(_, _) => {}  // It takes a follower to keep up with bookings.
    }
  }

  true
}

// No node waits too long.

// Wherever it starts, a run of nodes / slots frames, rounded up, has a slot for each node.
pub fn is_served_in_time(edit end: End, node: NodeId, start: Frame) -> Bool {
  require start <= Int.max_value() - end.schedule.nodes.size

  claim result == end.schedule.nodes.has(node)

  bound = end.schedule.nodes.size.ceil_div(end.schedule.slot_count)
  for frame in start..start + bound {
    invariant if end.schedule.nodes.has(node) { end.schedule.waited(node, frame) >= frame - start }

    end.schedule.assign(frame, edit end.assignment)

    // A slot shows that it's the node's turn, which only a registered node has.
    prove (end.assignment.slot_of(node) is not none) == end.assignment.owners.has(node)
    prove end.assignment.owners.has(node) == end.schedule.has_turn(node, frame)
    if end.assignment.slot_of(node) is not none { return true }
  }

  false
}

// The most frames that the present set can add to a wait.
spec fn longest_wait(station: Station) -> Int {
  max(station.schedule.nodes.size.ceil_div(station.schedule.slot_count) - 1, 0)
}

// Whatever an operator asks of a station, a node's wait goes back no further than the set before
// the present one, and is at most (old bound - 1) + (new bound - 1) frames.
pub fn waits_span_one_change(
  take network: Schedule,
  first_frame: Frame,
  requests: [Request],
  node: NodeId,
) -> ProofOnly<Bool> {
  claim result

  var station = Station(network, first_frame)
  spec var old_set_began = first_frame
  spec var old_longest_wait = 0
  for request in requests {
    invariant old_longest_wait >= 0 and old_set_began <= station.changed_at
    invariant if station.waiting_time(node) is some(frames) {
      station.next_frame - frames >= max(old_set_began, station.changed_at - old_longest_wait)
    }

    spec before = station
    ask(edit station, request)
    spec is_new_set = station.changed_at != before.changed_at

    // At a change, each wait began during the old set, and has had less than that set's bound.
    prove if is_new_set and station.waiting_time(node) is some(frames) {
      station.next_frame - frames > before.changed_at
    }

    prove if is_new_set and station.waiting_time(node) is some(frames) {
      frames <= longest_wait(before)
    }

    spec old_set_began = if is_new_set { before.changed_at } else { old_set_began }
    spec old_longest_wait = if is_new_set { longest_wait(before) } else { old_longest_wait }
  }

  frames = station.waiting_time(node) else 0
  proof_only(
    station.next_frame - frames >= old_set_began
      and frames <= old_longest_wait + longest_wait(station)
  )
}

// The frames from one change of the set to the next. Any schedule may follow any other, so a change
// can be any number of registrations and removals that are made between the same two frames.
pub data Spell { schedule: Schedule, frames: Size }

spec fn Spell.bound(self) -> Int { @schedule.nodes.size.ceil_div(@schedule.slot_count) }

// Counts the frames that a node sits out from `start` on, while the set changes around it.
// `waits_span_one_change` relies on a station's spacing rule. This covers the changes that escape
// that rule: those of a plain schedule, and those that are made by starting a new station.
pub fn wait_through(spells: [Spell], node: NodeId, start: Frame) -> Int {
  require spells.all(spell => spell.schedule.nodes.has(node))
  require spells.sum(spell => spell.frames) <= Int.max_value() - start

  // Each set adds less than its own bound to the wait.
  claim result <= spells.sum(spell => spell.bound() - 1)

  // If the next set stands for as long as its bound, the wait ends there, whatever comes after.
  claim if spells.size >= 2 and spells[1].frames >= spells[1].bound() {
    result <= (spells[0].bound() - 1) + (spells[1].bound() - 1)
  }

  var missed = 0
  for at, spell in spells {
    invariant 0 <= missed <= spells[..at].sum(done => done.bound() - 1)
    invariant every done in spells[..at] { done.frames < done.bound() }

    frames = wait_within(spell, node, start + missed)
    missed += frames
    if frames < spell.frames { break }
  }

  missed
}

fn wait_within(spell: Spell, node: NodeId, start: Frame) -> Int {
  require spell.schedule.nodes.has(node), spell.frames <= Int.max_value() - start

  claim 0 <= result <= spell.frames and result < spell.bound()

  // Only a slot stops the count early.
  claim result == spell.frames or spell.schedule.has_turn(node, start + result)

  for missed in 0..spell.frames {
    invariant spell.schedule.waited(node, start + missed) >= missed

    if spell.schedule.owners_of(start + missed).has(node) { return missed }
  }

  spell.frames
}

// Cancellations and restarts leave no trace.

// Bookings that make a new change, and are then cancelled, leave a station as it was.
pub fn cancelling_undoes(edit station: Station, bookings: [(List<NodeId>, List<NodeId>)]) {
  proved require 0 < station.frames_until_change() < Int.max_value() - station.next_frame
  proved require not station.is_booked(station.next_frame + station.frames_until_change())

  claim station.has_same_state_as(old station, extra_changes: 0)

  frame = station.next_frame + station.frames_until_change()
  for (register, remove) in bookings {
    invariant station.next_frame + station.frames_until_change() == frame
    invariant station.has_same_state_as(old station, if station.is_booked(frame) { 1 } else { 0 })

    _ = station.book(register, remove) catch _ {}
  }

  _ = station.cancel(frame) catch _ {}
}

// A station that's saved, and resumed at any later frame, is the one that runs on to that frame.
pub fn resumes_as_if_it_ran(edit station: Station, key: Key, frame: Frame) -> ProofOnly<Bool> {
  proved require station.schedule.has_same_settings(Schedule(key, station.schedule.slot_count))

  claim if frame < old station.next_frame { fails TooEarly } else { succeeds and result }

  saved = station.save()

  // Only the proof needs this, but a proof can't take it that such a call returns.
  contents = save.decode(saved, station.schedule)
  prove save.decode(saved, Schedule(key, station.schedule.slot_count)) == contents
  resumed = Station.resume(saved, key, station.schedule.slot_count, frame)
  proof run_begins(station)
  while station.next_frame < frame {
    // Both stations have run from the saved one, and that leaves only one state for each frame.
    invariant station.has_run_from(old station)

    spec before = station
    _ = station.advance()
    proof run_goes_on(old station, before, station)
  }

  proof runs_agree(old station, resumed, station)
  proof_only(resumed.has_same_future_as(station))
}

// Followers agree with their station.

// Whether a follower's sets are the station's, from the latest frame to the end of its own cover.
spec fn tracks(follower: Follower, station: Station) -> Bool {
  follower.network.has_same_settings(station.schedule) and every frame: Int {
    if frame >= station.next_frame - 1 and follower.reaches(frame) {
      station.last_covered is some(last) and frame <= last and every node: NodeId {
        follower.schedule_for(frame).nodes.has(node) == station.has_in(node, frame)
      }
    }
  }
}

// All that's taken on trust of the hash: if the set that a follower holds has the same fingerprint
// as that of the station's latest frame, it's the same set.
spec fn hash_is_sound_for(follower: Follower, station: Station) -> Bool {
  held = follower.schedule_for(station.next_frame - 1)
  if follower.fingerprint_for(station.next_frame - 1) is some(hash)
      and station.starts_from(:short(hash)) {
    every node: NodeId {
      held.nodes.has(node) == station.has_in(node, station.next_frame - 1)
    }
  }
}

fn give_notice(edit station: Station, frames: FrameCount, is_full: Bool) -> List<u8> {
  if is_full { station.full_notice(frames) } else { station.short_notice(frames) }
}

// Has a follower hear a new notice.
fn tell(
  edit station: Station,
  edit follower: Follower,
  frames: FrameCount,
  is_full: Bool,
) -> Heard {
  spec is_in_step =
    tracks(old follower, old station) and (old follower).reaches(old station.next_frame - 1)

  proved require follower.network.has_same_settings(station.schedule)
  proved require is_full or hash_is_sound_for(follower, station)

  spec can_give = frames <= old station.longest_cover and old station.next_frame < Int.max_value()

  claim if (is_full or is_in_step) and can_give { succeeds }
  claim if succeeds and (result == :accepted or is_in_step) { tracks(follower, station) }
  claim if succeeds {
    station.last_covered is some(last) and follower.reaches(last)
  }

  claim if succeeds and result == :ignored { identical(follower, old follower) }

  bytes = give_notice(edit station, frames, is_full)

  // Only the proof needs this, but a proof can't take it that such a call returns.
  told = notice.decode(bytes, station.schedule)
  prove station.is_told_by(told)
  prove notice.decode(bytes, follower.network) == told
  prove if is_in_step { follower.can_follow(told) }
  if follower.hear(bytes) == :ignored { return :ignored }
  proof notice_is_followed(follower, station, told)
  :accepted
}

// Whatever a follower heard before, once it accepts a notice it works out each frame that it knows
// as the station does, whatever the station is asked afterward.
pub fn follower_agrees(
  edit station: Station,
  edit follower: Follower,
  frames: FrameCount,
  is_full: Bool,
  requests: [Request],
) -> Bool {
  proved require follower.network.has_same_settings(station.schedule)
  proved require is_full or hash_is_sound_for(follower, station)

  claim result

  heard = tell(edit station, edit follower, frames, is_full) catch _ { return true }
  if heard == :ignored { return true }
  for request in requests {
    invariant tracks(follower, station)

    frame = station.next_frame
    spec before = station
    ask(edit station, request)
    if station.next_frame == frame { continue }
    owners = follower.owners_of(frame) catch _ { continue }
    proof schedule.history_leaves_no_trace(before.schedule, follower.schedule_for(frame))
    if owners != station.assignment.owners { return false }
  }

  true
}

// The follower hears nothing of a request, even one for a notice.
pub type Event = ask(Request) | tell_short(FrameCount) | tell_full(FrameCount)

// A new follower that hears a full notice, and then notices that leave no frame uncovered, refuses
// none of them.
pub fn stays_in_step(edit station: Station, key: Key, frames: FrameCount, events: [Event]) {
  proved require station.schedule.has_same_settings(Schedule(key, station.schedule.slot_count))

  claim succeeds

  if station.next_frame == Int.max_value() or frames > station.longest_cover { return }
  var follower = Follower(key, station.schedule.slot_count)
  _ = tell(edit station, edit follower, frames, is_full: true)
  var heard_to = station.last_covered else never
  for event in events {
    invariant tracks(follower, station) and follower.reaches(heard_to)

    if station.next_frame - 1 > heard_to or station.next_frame == Int.max_value() { return }
    match event {
      :ask(request) => ask(edit station, request)
      :tell_short(more) | :tell_full(more) => {
        if more > station.longest_cover { continue }
        _ = tell(edit station, edit follower, more, is_full: event is :tell_full(_))
        heard_to = station.last_covered else never
      }
    }
  }
}
