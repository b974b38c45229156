// A node's end that learns the registered set from a station's notices.

part proofs/follower

import ./notice { Change, Invalid, Notice, flips_at }
import ./placement { NodeId }
import ./rotation { Frame, SlotCount }
import ./schedule { Assignment, Key, Schedule }

pub type Follower {
  pub readonly slot_count: SlotCount,
  internal readonly network: Schedule,  // It has no nodes.
  cover: Cover?,                        // That of the latest notice that was accepted.
}
  claim @network.slot_count == @slot_count and @network.nodes.is_empty()
  claim if @cover is some(cover) { cover.rosters[0].schedule.has_same_settings(@network) }

// A follower keeps a whole schedule for each set, so that no frame has to make one.
type Roster { schedule: Schedule, fingerprint: u64 }
  claim @fingerprint == notice.fingerprint(@schedule)

type Cover {
  first: Frame,
  last: Frame,
  changes: List<Change>,
  rosters: List<Roster>,  // The one that the changes start from, and then the one after each.
}
  claim @rosters.size == @changes.size + 1
  claim @changes.strictly_sorted((a, b) => a.frame < b.frame)
  claim every roster in @rosters { roster.schedule.has_same_settings(@rosters[0].schedule) }
  claim every at, change in @changes {
    @rosters[at].schedule.leads_to(@rosters[at + 1].schedule, change.flips)
  }

pub type Heard = accepted | ignored

// A short notice was refused, because the follower doesn't have the set that it starts from.
pub data OutOfStep {}

OutOfStep is Shown {
  fn text(self) -> Text { "the follower is out of step, and needs a full notice" }
}

// The latest notice that a follower accepted doesn't cover the frame.
pub data UnknownFrame { frame: Frame }

UnknownFrame is Shown {
  fn text(self) -> Text { "the follower doesn't know frame {@frame}" }
}

fn Roster.new(take schedule: Schedule) -> Roster {
  Roster { fingerprint: notice.fingerprint(schedule), schedule }
}

pub fn Follower.new(key: Key, slot_count: SlotCount) -> Follower {
  claim result.slot_count == slot_count
    and result.network.has_same_settings(Schedule(key, slot_count))
  claim every frame: Int { not result.reaches(frame) }

  Follower { slot_count, network: Schedule(key, slot_count), cover: none }
}

// Whether the latest notice that it accepted reaches as far as a frame.
pub spec fn Follower.reaches(self, frame: Int) -> Bool {
  @cover is some(cover) and frame <= cover.last
}

pub spec fn Follower.knows(self, frame: Int) -> Bool {
  @cover is some(cover) and cover.first <= frame <= cover.last
}

// The schedule that it has for a frame. Outside its cover, that's the nearest one that it has.
pub spec fn Follower.schedule_for(self, frame: Int) -> Schedule {
  claim result.has_same_settings(@network)

  cover = @cover else return @network
  cover.rosters[cover.changes_by(frame)].schedule
}

// That schedule's fingerprint, or none before a full notice.
internal spec fn Follower.fingerprint_for(self, frame: Int) -> u64? {
  cover = try @cover
  cover.rosters[cover.changes_by(frame)].fingerprint
}

// Whether it has the set that a notice starts from, as far as it can tell.
internal spec fn Follower.can_follow(self, told: Notice) -> Bool {
  if told.start is :short(fingerprint) { @fingerprint_for(told.first - 1) == fingerprint }
}

// Whether it knows just the frames of a notice, and their sets differ by that notice's changes.
internal spec fn Follower.goes_by(self, told: Notice) -> Bool {
  (every frame: Int { @knows(frame) == (told.first <= frame <= told.last) })
    and every node: NodeId {
      every frame: Frame {
        @schedule_for(frame).nodes.has(node)
          == (@schedule_for(frame - 1).nodes.has(node) != flips_at(told.changes, node, frame))
      }
    }
}

// Takes in a notice, or ignores one that reaches no further than the last that it accepted.
pub fn Follower.hear(edit self, bytes: [u8]) -> Heard fails Invalid | OutOfStep {
  claim identical(@network, old @network)
  claim if fails or result == :ignored { identical(self, old self) }
  claim if notice.decode(bytes, @network) returns told {
    if (old self).reaches(told.last) {
      succeeds and result == :ignored
    } else if (old self).can_follow(told) {
      succeeds and result == :accepted and @goes_by(told)
    } else {
      fails OutOfStep
    }
  } else {
    fails Invalid
  }

  claim if succeeds and result == :accepted and notice.decode(bytes, @network) returns told {
    match told.start {
      :full(nodes) => every node: NodeId {
        @schedule_for(told.first - 1).nodes.has(node) == nodes.has(node)
      }
      :short(_) => identical(@schedule_for(told.first - 1), (old self).schedule_for(told.first - 1))
    }
  }

  told = notice.decode(bytes, @network)
  if @cover is some(cover) and told.last <= cover.last { return :ignored }

  match told.start {
    :full(nodes) => {
      var cover = Cover {
        first: told.first,
        last: told.last,
        changes: [],
        rosters: [Roster(@network.flipped(nodes))],
      }

      cover.follow(told)
      @cover = cover
    }
    :short(fingerprint) => {
      edit cover = @cover else fail OutOfStep {}
      past = cover.changes_by(told.first - 1)
      if cover.rosters[past].fingerprint != fingerprint { fail OutOfStep {} }
      cover.forget(past)
      cover.follow(told)
    }
  }

  proof changes_give_each_set(self, told)
  :accepted
}

// How many of the changes take effect at or before a frame.
fn Cover.changes_by(self, frame: Int) -> Size {
  claim result <= @changes.size
  claim every at, change in @changes { (at < result) == (change.frame <= frame) }

  @changes.partition_point(change => change.frame <= frame)
}

fn Cover.forget(edit self, past: Size) {
  require past <= @changes.size

  claim identical(@rosters[0], (old @rosters)[past])

  @changes.remove_range(0, past)
  @rosters.remove_range(0, past)
}

// Becomes the cover of a notice that starts from the first roster. Notices repeat a change until
// its frame has run, so the rosters for the changes that are already here are kept.
fn Cover.follow(edit self, told: Notice) {
  proved require told.is_well_formed()

  claim @first == told.first and @last == told.last and @changes == told.changes
  claim identical(@rosters[0], (old @rosters)[0])

  known = @changes.common_prefix(told.changes).size
  @rosters.truncate(known + 1)
  for at in known..told.changes.size {
    invariant @rosters.size == at + 1 and identical(@rosters[0], (old @rosters)[0])
    invariant every roster in @rosters { roster.schedule.has_same_settings(@rosters[0].schedule) }
    invariant every done in 0..at {
      @rosters[done].schedule.leads_to(@rosters[done + 1].schedule, told.changes[done].flips)
    }

    @rosters.push(Roster(@rosters[at].schedule.flipped(told.changes[at].flips)))
  }

  @changes = told.changes
  @first = told.first
  @last = told.last
}

fn Follower.schedule_in(self, frame: Frame) -> read Schedule fails UnknownFrame {
  cover = @cover else fail UnknownFrame { frame }
  if not (cover.first <= frame <= cover.last) { fail UnknownFrame { frame } }
  cover.rosters[cover.changes_by(frame)].schedule
}

// These three are as on a schedule, for the frames that the follower knows.
pub fn Follower.assign(self, frame: Frame, edit assignment: Assignment) fails UnknownFrame {
  require assignment.owners.size == @slot_count

  claim never allocates
  claim never frees
  claim succeeds == @knows(frame)
  claim assignment.owners
    == if succeeds { @schedule_for(frame).owners_of(frame) } else { old assignment.owners }

  @schedule_in(frame).assign(frame, edit assignment)
}

pub fn Follower.has_turn(self, node: NodeId, frame: Frame) -> Bool fails UnknownFrame {
  claim never allocates
  claim never frees
  claim succeeds == @knows(frame)
  claim if succeeds { result == @schedule_for(frame).has_turn(node, frame) }

  @schedule_in(frame).has_turn(node, frame)
}

pub fn Follower.owners_of(self, frame: Frame) -> List<NodeId?> fails UnknownFrame {
  claim succeeds == @knows(frame)
  claim if succeeds { result == @schedule_for(frame).owners_of(frame) }

  @schedule_in(frame).owners_of(frame)
}
