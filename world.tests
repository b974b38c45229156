// Runs a station and its followers through drawn histories, beside the model in plan_model.tests.

import ./helpers { key }
import ./plan_model { Plan }
import ./uplink {
  AlreadyCovered, Cancelled, Follower, Frame, NodeId, NothingBooked, OutOfStep, Schedule, Station,
  TooLong, TooSoon, UnknownFrame,
}

type FewSlots = Int where 1 <= it <= 3
type FewFrames = Int where 1 <= it <= 8
type ChangesBack = Int where 0 <= it <= 2
type SmallId = u8 where it < 8  // With few ids, steps often name the same node.

// A direct change or a booking flips its nodes. `cancel` counts back from the latest change, and
// `hear` from the latest notice. `resume` has the frames that the station is down for.
type Step =
  | direct(SmallId)
  | book(SmallId, SmallId)
  | cancel(ChangesBack)
  | run(FewFrames)
  | short(FewFrames)
  | full(FewFrames)
  | hear(SmallId)
  | resume(SmallId)

data Sent { bytes: List<u8>, first: Frame, last: Frame, is_full: Bool }

// A station beside its model, and two followers. `steady` hears each notice as it's given, and
// `lossy` hears only what the steps say.
type World {
  station: Station,
  plan: Plan,
  waits: Map<NodeId, Int>,
  sent: List<Sent> = [],
  steady: Listener,
  lossy: Listener,
}

type Listener { follower: Follower, accepted: Sent? = none }

fn Listener.hear(edit self, sent: Sent, plan: Plan) {
  if @accepted is some(held) and sent.last <= held.last {
    expect @follower.hear(sent.bytes) == :ignored
    return
  }

  is_in_step = sent.is_full
    or (@accepted is some(held)
      and plan.nodes_in(min(held.last, sent.first - 1)) == plan.nodes_in(sent.first - 1))
  if is_in_step {
    expect @follower.hear(sent.bytes) == :accepted
    @accepted = sent
  } else {
    before = copy @follower
    expect @follower.hear(sent.bytes) fails OutOfStep {}
    expect @follower == before
  }
}

// It looks at every frame near the cover, whether that has run or not.
fn Listener.expect_to_agree(self, plan: Plan) {
  held = @accepted else return
  for frame in reverse max(held.first - 2, 0)..held.last + 3 {
    if held.first <= frame <= held.last {
      expect @follower.owners_of(frame)
        == Schedule(key, plan.slots, plan.nodes_in(frame)).owners_of(frame)
    } else {
      expect @follower.owners_of(frame) fails UnknownFrame { .. }
    }
  }
}

fn World.change_directly(edit self, node: NodeId) {
  is_in = @waits.has(node)
  frames_left = @plan.earliest() - @plan.next_frame
  if frames_left > 0 {
    if is_in {
      expect @station.remove(node) fails TooSoon { frames_left }
    } else {
      expect @station.register(node) fails TooSoon { frames_left }
    }
  } else if is_in {
    @station.remove(node)
    _ = @plan.book([], [node])
  } else {
    @station.register(node)
    _ = @plan.book([node], [])
  }
}

// A node that's named twice is registered and then removed, if it isn't in already.
fn World.book(edit self, a: NodeId, b: NodeId) {
  booked = @plan.nodes_in(Int.max_value())
  named = Set.of([a, b]).keys()
  register = named.filter(node => not booked.has(node))
  remove = named.filter(node => booked.has(node) or a == b)
  expect @station.book(register, remove) == @plan.book(register, remove)
}

// If there haven't been that many changes, it tries the frame that a booking would get.
fn World.cancel(edit self, back: Int) {
  frames = Set.of(@plan.log.map(entry => entry.frame)).keys()
  frame = frames.get(frames.size - 1 - back) else @plan.earliest()
  before = copy @station
  match @plan.cancel(frame) {
    :cancelled(registered, removed) => {
      expect @station.cancel(frame) == Cancelled { registered, removed }
      return
    }
    :nothing_booked => expect @station.cancel(frame) fails NothingBooked { frame }
    :already_covered(registered, removed) => {
      expect @station.cancel(frame) fails AlreadyCovered { frame, registered, removed }
    }
  }

  expect @station == before
}

fn World.run_frame(edit self) {
  expect @station.advance() == @plan.next_frame
  expect @run_model_frame() == @station.assignment.owners
}

// The model is never down, but runs on.
fn World.resume(edit self, frames_down: Int) {
  for _ in 0..frames_down { _ = @run_model_frame() }
  @station = Station.resume(@station.save(), key, @plan.slots, @plan.next_frame)
  expect @station.assignment.owners.all(owner => owner is none)
}

// Returns the frame's owners.
fn World.run_model_frame(edit self) -> List<NodeId?> {
  frame = @plan.next_frame
  owners = Schedule(key, @plan.slots, @plan.nodes_in(frame)).owners_of(frame)
  @plan.next_frame += 1
  for node, edit wait in @waits {
    wait = if owners.has(node) { 0 } else { wait + 1 }

    // The wait's frames have no more than one change between them.
    expect Set.of(@plan.entries(frame - wait + 2, frame).map(entry => entry.frame)).size <= 1
  }

  @start_waits()
  owners
}

// Makes the changes that take effect at the next frame, which is harmless if it's done twice.
fn World.start_waits(edit self) {
  for entry in @plan.entries(@plan.next_frame, @plan.next_frame) {
    if entry.joins { @waits[entry.node] = 0 } else { _ = @waits.swap_remove(entry.node) }
  }
}

fn notice_of(edit station: Station, frames: Int, is_full: Bool) -> List<u8> {
  if is_full { station.full_notice(frames) } else { station.short_notice(frames) }
}

fn World.give_notice(edit self, frames: Int, is_full: Bool) {
  if not @plan.cover(frames) {
    before = copy @station
    limit = @plan.longest_cover
    expect notice_of(edit @station, frames, is_full) fails TooLong { limit }
    expect @station == before
    return
  }

  bytes = notice_of(edit @station, frames, is_full)
  sent = Sent { bytes, first: @plan.next_frame, last: @plan.last_covered, is_full }
  expect @station.last_covered == sent.last

  ids = @plan.entries(sent.first, sent.last).size
  expect bytes.size <= 48 + 24 * ids + if is_full { 8 * @waits.size } else { 0 }
  @steady.hear(sent, @plan)
  @sent.push(sent)
}

test "whatever is asked, and whatever is lost, late or repeated, all ends follow the model" (
  slots: FewSlots,
  first_ids: List<SmallId>,
  short_limit: FewFrames?,
  steps: List<Step>,
) {
  longest_cover = short_limit else 10_000
  first_nodes = first_ids.map(id => u64(id))
  var world = World {
    station: Station(Schedule(key, slots, first_nodes), longest_cover: longest_cover),
    plan: Plan { slots, first_nodes, longest_cover },
    waits: Map.of(first_nodes, node => (node, 0)),
    steady: Listener { follower: Follower(key, slots) },
    lossy: Listener { follower: Follower(key, slots) },
  }

  for step in steps {
    match step {
      :direct(node) => world.change_directly(node)
      :book(a, b) => world.book(a, b)
      :cancel(back) => world.cancel(back)
      :run(frames) => for _ in 0..frames { world.run_frame() }
      :short(frames) => world.give_notice(frames, is_full: false)
      :full(frames) => world.give_notice(frames, is_full: true)
      :resume(frames_down) => world.resume(frames_down)
      :hear(back) => if world.sent.get(world.sent.size - 1 - back) is some(sent) {
        world.lossy.hear(sent, world.plan)
      }
    }

    world.start_waits()
    expect Map.of(world.station.waiting_times(), wait => (wait.node, wait.frames)) == world.waits
    expect world.station.frames_until_change() == world.plan.earliest() - world.plan.next_frame
    world.steady.expect_to_agree(world.plan)
    world.lossy.expect_to_agree(world.plan)
  }
}
