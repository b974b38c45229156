import ./helpers { crowded_station, follower_of, key, run, small_station, with_bit_flipped }
import ./plan_model { Plan }
import ./station { AlreadyCovered, Cancelled, NothingBooked, Station, TooLong, TooSoon }

// Node 6 is booked for frame 10, and node 7 for frame 13. The full notice covers frames 0 to 9, and
// the short one 5 to 10.
data Scene { station: Station, full: List<u8>, short: List<u8> }

fn after_frame_4() -> Scene {
  var station = small_station()
  full = station.full_notice(10)
  expect station.book(register: [6]) == 10
  run(edit station, 5)
  short = station.short_notice(6)
  expect station.book(register: [7]) == 13
  Scene { station, full, short }
}

test "a follower knows the frames that its latest notice covers, and no others" {
  scene = after_frame_4()
  var a = follower_of(scene.full)
  expect a.owners_of(9) == [2, 3]
  expect a.owners_of(10) fails UnknownFrame { frame: 10 }

  expect a.hear(scene.short) == :accepted
  expect a.owners_of(10) == [5, 2]
  expect a.owners_of(4) fails UnknownFrame { frame: 4 }
  expect a.owners_of(11) fails UnknownFrame { frame: 11 }
  expect a.hear(scene.full) == :ignored and a.hear(scene.short) == :ignored
  expect a.owners_of(10) == [5, 2]
}

test "a new follower knows no frame, and needs a full notice" {
  var follower = Follower(key, 2)
  expect follower.hear(after_frame_4().short) fails OutOfStep {}
  expect follower.owners_of(5) fails UnknownFrame { frame: 5 }

  // That's so even when the set is empty.
  var empty = Station(Schedule(key, 2))
  expect follower.hear(empty.short_notice(1)) fails OutOfStep {}
}

test "having no turn differs from not knowing" {
  follower = follower_of(after_frame_4().full)
  var assignment = Assignment(2)
  follower.assign(9, edit assignment)
  expect assignment.owners == [2, 3]
  expect follower.has_turn(2, 9) and not follower.has_turn(1, 9)
  expect follower.has_turn(1, 10) fails UnknownFrame { frame: 10 }
  expect follower.assign(10, edit assignment) fails UnknownFrame { frame: 10 }
}

test "a follower that missed a change is out of step until it hears a full notice" {
  scene = after_frame_4()
  var station = copy scene.station
  var a = follower_of(scene.full), b = follower_of(scene.full), c = follower_of(scene.full)
  expect a.hear(scene.short) == :accepted

  run(edit station, 5)
  expect c.hear(station.short_notice(2)) == :accepted and c.owners_of(11) == [3, 6]

  expect station.advance() == 10
  short = station.short_notice(5)
  expect a.hear(short) == :accepted and c.hear(short) == :accepted
  expect a.owners_of(15) == [7, 1] and a.owners_of(13) == [2, 5]
  expect b.hear(short) fails OutOfStep {}
  expect b.owners_of(9) == [2, 3]
  expect b.owners_of(13) fails UnknownFrame { frame: 13 }

  expect b.hear(station.full_notice(5)) == :accepted
  for frame in 11..=15 {
    expect station.advance() == frame
    for follower in [a, b, c] {
      expect follower.owners_of(frame) == station.assignment.owners
    }
  }
}

test "a notice that's damaged, or from another network, is invalid" {
  scene = after_frame_4()
  good = each(scene.full, scene.short)
  var follower = follower_of(scene.full)
  for size in 0..good.size { expect follower.hear(good[..size]) fails Invalid {} }
  for bit in 0..8 * good.size {
    expect follower.hear(with_bit_flipped(good, bit)) fails Invalid {}
  }

  for byte in 0..256 { expect follower.hear(good + [u8(byte)]) fails Invalid {} }
  expect follower == follower_of(scene.full)

  var stranger = each(Follower(key, 3), Follower([43; 16], 2))
  expect stranger.hear(good) fails Invalid {}
}

test "a follower stays in step with a new station that has the same nodes" {
  var original = small_station(), same = small_station(1000)
  var other = Station(Schedule(key, 2, [1, 2, 3, 4, 6]), first_frame: 1000)
  full = original.full_notice(10)
  var first = follower_of(full), second = follower_of(full)
  expect first.hear(same.short_notice(10)) == :accepted
  expect first.owners_of(1009) == same.schedule.owners_of(1009)
  expect second.hear(other.short_notice(10)) fails OutOfStep {}
}

test "a follower goes by its latest notice, even if a new station starts inside the cover" {
  scene = after_frame_4()
  var follower = follower_of(scene.full), newer = small_station(each(2, 5, 7))
  expect follower.hear(scene.short) == :accepted
  expect follower.hear(newer.short_notice(20)) == :accepted
  expect follower.owners_of(10) == newer.schedule.owners_of(10)
}

test "a follower works out the last frame that can run" {
  last = Int.max_value() - 1
  var station = small_station(last - 2)
  follower = follower_of(station.full_notice(10))
  expect follower.owners_of(last) == station.schedule.owners_of(last)
  expect follower.owners_of(last + 1) fails UnknownFrame { .. }
}

test "a follower that hears one notice in 200 agrees on every frame, and no wait is over 124" {
  var station = crowded_station()
  var follower = Follower(key, 16), booked = List<Frame>()
  expect follower.hear(station.full_notice(200)) == :accepted
  expect station.register(0) fails TooSoon { frames_left: 200 }
  for frame in 0..5000 {
    if frame % 10 == 0 {
      k = u64(frame / 10)
      booked.push_unique(station.book(register: [1001 + k], remove: [1 + k]))
    }

    short = station.short_notice(200)
    if frame % 200 == 0 {
      expect follower.hear(short) == if frame == 0 { :ignored } else { :accepted }
    }

    _ = station.advance()
    expect follower.owners_of(frame) == station.assignment.owners
    expect station.waiting_times().all(wait => wait.frames <= 124)
  }

  expect booked == List.filled_by(81, n => 200 + 63 * n)
}

test "a cancellation leaves an earlier change, and no trace in a notice" {
  var station = small_station()
  var follower = follower_of(station.full_notice(10))
  expect station.book(register: [6]) == 10
  expect follower.hear(station.short_notice(11)) == :accepted
  var booked_once = copy station
  expect station.book(register: [7], remove: [6]) == 13
  expect station.cancel(13) == Cancelled { registered: [7], removed: [6] }
  expect station.book(register: [6]) fails :already_registered(6)

  short = station.short_notice(20)
  expect short == booked_once.short_notice(20)
  expect follower.hear(short) == :accepted
  run(edit station, 11)
  expect follower.owners_of(10) == [5, 2] and station.assignment.owners == [5, 2]
  run(edit station, 4)
  expect follower.owners_of(14) == [6, 3] and station.assignment.owners == [6, 3]
}

test "a follower that has heard of a change still agrees after an attempt to cancel it" {
  scene = after_frame_4()
  var station = copy scene.station, follower = follower_of(scene.full)
  expect follower.hear(scene.short) == :accepted
  expect station.cancel(10) fails AlreadyCovered { frame: 10, registered: [6], removed: [] }
  run(edit station, 6)
  expect follower.owners_of(10) == station.assignment.owners
}

test "a follower that misses the change booked in place of a cancelled one is out of step" {
  var station = crowded_station()
  var a = Follower(key, 16), b = Follower(key, 16)
  full = station.full_notice(100)
  expect a.hear(full) == :accepted and b.hear(full) == :accepted

  // The last id is the word before the tag.
  expect full.le64(full.size - 16) == 1000
  for bit in 0..64 {
    expect a.hear(with_bit_flipped(full, 8 * (full.size - 16) + bit)) fails Invalid {}
  }

  expect station.book(remove: [1000]) == 100
  expect station.cancel(100) == Cancelled { registered: [], removed: [1000] }
  expect station.book(remove: [999]) == 100
  expect a.hear(station.short_notice(101)) == :accepted
  for frame in 0..=100 {
    expect station.advance() == frame
    expect a.owners_of(frame) == station.assignment.owners
  }

  expect station.schedule.nodes.has(1000) and not station.schedule.nodes.has(999)
  short = station.short_notice(10)
  expect a.hear(short) == :accepted
  expect b.hear(short) fails OutOfStep {}
}

type FewSlots = Int where 1 <= it <= 3
type FewFrames = Int where 1 <= it <= 8
type ChangesBack = Int where 0 <= it <= 2
type SmallId = u8 where it < 8  // With few ids, steps often name the same node.

// A direct change or a booking flips its nodes. `cancel` counts back from the latest change, and
// `hear` from the latest notice. `resume` has the frames that the station is down for.
type Step =
  | direct(SmallId)
  | book(SmallId, SmallId)
  | cancel(ChangesBack)
  | run(FewFrames)
  | short(FewFrames)
  | full(FewFrames)
  | hear(SmallId)
  | resume(SmallId)

data Sent { bytes: List<u8>, first: Frame, last: Frame, is_full: Bool }

// A station beside its model, and two followers. `steady` hears each notice as it's given, and
// `lossy` hears only what the steps say.
type World {
  station: Station,
  plan: Plan,
  waits: Map<NodeId, Int>,
  sent: List<Sent> = [],
  steady: Listener,
  lossy: Listener,
}

type Listener { follower: Follower, accepted: Sent? = none }

fn Listener.hear(edit self, sent: Sent, plan: Plan) {
  if @accepted is some(held) and sent.last <= held.last {
    expect @follower.hear(sent.bytes) == :ignored
    return
  }

  is_in_step = sent.is_full
    or (@accepted is some(held)
      and plan.nodes_in(min(held.last, sent.first - 1)) == plan.nodes_in(sent.first - 1))
  if is_in_step {
    expect @follower.hear(sent.bytes) == :accepted
    @accepted = sent
  } else {
    before = copy @follower
    expect @follower.hear(sent.bytes) fails OutOfStep {}
    expect @follower == before
  }
}

// It looks at every frame near the cover, whether that has run or not.
fn Listener.expect_to_agree(self, plan: Plan) {
  held = @accepted else return
  for frame in reverse max(held.first - 2, 0)..held.last + 3 {
    if held.first <= frame <= held.last {
      expect @follower.owners_of(frame)
        == Schedule(key, plan.slots, plan.nodes_in(frame)).owners_of(frame)
    } else {
      expect @follower.owners_of(frame) fails UnknownFrame { .. }
    }
  }
}

fn World.change_directly(edit self, node: NodeId) {
  is_in = @waits.has(node)
  frames_left = @plan.earliest() - @plan.next_frame
  if frames_left > 0 {
    if is_in {
      expect @station.remove(node) fails TooSoon { frames_left }
    } else {
      expect @station.register(node) fails TooSoon { frames_left }
    }
  } else if is_in {
    @station.remove(node)
    _ = @plan.book([], [node])
  } else {
    @station.register(node)
    _ = @plan.book([node], [])
  }
}

// A node that's named twice is registered and then removed, if it isn't in already.
fn World.book(edit self, a: NodeId, b: NodeId) {
  booked = @plan.nodes_in(Int.max_value())
  named = Set.of([a, b]).keys()
  register = named.filter(node => not booked.has(node))
  remove = named.filter(node => booked.has(node) or a == b)
  expect @station.book(register, remove) == @plan.book(register, remove)
}

// If there haven't been that many changes, it tries the frame that a booking would get.
fn World.cancel(edit self, back: Int) {
  frames = Set.of(@plan.log.map(entry => entry.frame)).keys()
  frame = frames.get(frames.size - 1 - back) else @plan.earliest()
  before = copy @station
  match @plan.cancel(frame) {
    :cancelled(registered, removed) => {
      expect @station.cancel(frame) == Cancelled { registered, removed }
      return
    }
    :nothing_booked => expect @station.cancel(frame) fails NothingBooked { frame }
    :already_covered(registered, removed) => {
      expect @station.cancel(frame) fails AlreadyCovered { frame, registered, removed }
    }
  }

  expect @station == before
}

fn World.run_frame(edit self) {
  expect @station.advance() == @plan.next_frame
  expect @run_model_frame() == @station.assignment.owners
}

// The model is never down, but runs on.
fn World.resume(edit self, frames_down: Int) {
  for _ in 0..frames_down { _ = @run_model_frame() }
  @station = Station.resume(@station.save(), key, @plan.slots, @plan.next_frame)
  expect @station.assignment.owners.all(owner => owner is none)
}

// Returns the frame's owners.
fn World.run_model_frame(edit self) -> List<NodeId?> {
  frame = @plan.next_frame
  owners = Schedule(key, @plan.slots, @plan.nodes_in(frame)).owners_of(frame)
  @plan.next_frame += 1
  for node, edit wait in @waits {
    wait = if owners.has(node) { 0 } else { wait + 1 }

    // The wait's frames have no more than one change between them.
    expect Set.of(@plan.entries(frame - wait + 2, frame).map(entry => entry.frame)).size <= 1
  }

  @start_waits()
  owners
}

// Makes the changes that take effect at the next frame, which is harmless if it's done twice.
fn World.start_waits(edit self) {
  for entry in @plan.entries(@plan.next_frame, @plan.next_frame) {
    if entry.joins { @waits[entry.node] = 0 } else { _ = @waits.swap_remove(entry.node) }
  }
}

fn notice_of(edit station: Station, frames: Int, is_full: Bool) -> List<u8> {
  if is_full { station.full_notice(frames) } else { station.short_notice(frames) }
}

fn World.give_notice(edit self, frames: Int, is_full: Bool) {
  if not @plan.cover(frames) {
    before = copy @station
    limit = @plan.longest_cover
    expect notice_of(edit @station, frames, is_full) fails TooLong { limit }
    expect @station == before
    return
  }

  bytes = notice_of(edit @station, frames, is_full)
  sent = Sent { bytes, first: @plan.next_frame, last: @plan.last_covered, is_full }
  expect @station.last_covered == sent.last

  ids = @plan.entries(sent.first, sent.last).size
  expect bytes.size <= 48 + 24 * ids + if is_full { 8 * @waits.size } else { 0 }
  @steady.hear(sent, @plan)
  @sent.push(sent)
}

test "whatever is asked, and whatever is lost, late or repeated, all ends follow the model" (
  slots: FewSlots,
  first_ids: List<SmallId>,
  short_limit: FewFrames?,
  steps: List<Step>,
) {
  longest_cover = short_limit else 10_000
  first_nodes = first_ids.map(id => u64(id))
  var world = World {
    station: Station(Schedule(key, slots, first_nodes), longest_cover: longest_cover),
    plan: Plan { slots, first_nodes, longest_cover },
    waits: Map.of(first_nodes, node => (node, 0)),
    steady: Listener { follower: Follower(key, slots) },
    lossy: Listener { follower: Follower(key, slots) },
  }

  for step in steps {
    match step {
      :direct(node) => world.change_directly(node)
      :book(a, b) => world.book(a, b)
      :cancel(back) => world.cancel(back)
      :run(frames) => for _ in 0..frames { world.run_frame() }
      :short(frames) => world.give_notice(frames, is_full: false)
      :full(frames) => world.give_notice(frames, is_full: true)
      :resume(frames_down) => world.resume(frames_down)
      :hear(back) => if world.sent.get(world.sent.size - 1 - back) is some(sent) {
        world.lossy.hear(sent, world.plan)
      }
    }

    world.start_waits()
    expect Map.of(world.station.waiting_times(), wait => (wait.node, wait.frames)) == world.waits
    expect world.station.frames_until_change() == world.plan.earliest() - world.plan.next_frame
    world.steady.expect_to_agree(world.plan)
    world.lossy.expect_to_agree(world.plan)
  }
}
