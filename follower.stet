// A node's end that learns the registered set from a station's notices.

import ./notice { Change, Invalid, Notice }
import ./placement { NodeId }
import ./rotation { Frame, SlotCount }
import ./schedule { Assignment, Key, Schedule }

pub type Follower {
  pub readonly slot_count: SlotCount,
  network: Schedule,  // It has no nodes.
  cover: Cover?,      // That of the latest notice that was accepted.
}
  claim @network.slot_count == @slot_count and @network.nodes.is_empty()
  claim if @cover is some(cover) { cover.rosters[0].schedule.has_same_settings(@network) }

// A follower keeps a whole schedule for each set, so that no frame has to make one.
type Roster { schedule: Schedule, fingerprint: u64 }
  claim @fingerprint == notice.fingerprint(@schedule)

type Cover {
  first: Frame,
  last: Frame,
  changes: List<Change>,
  rosters: List<Roster>,  // The one that the changes start from, and then the one after each.
}
  claim @rosters.size == @changes.size + 1
  claim @changes.strictly_sorted((a, b) => a.frame < b.frame)
  claim every roster in @rosters { roster.schedule.has_same_settings(@rosters[0].schedule) }
  claim every at, change in @changes {
    @rosters[at].schedule.leads_to(@rosters[at + 1].schedule, change.flips)
  }

pub type Heard = accepted | ignored

// A short notice was refused, because the follower doesn't have the set that it starts from.
pub data OutOfStep {}

OutOfStep is Shown {
  fn text(self) -> Text { "the follower is out of step, and needs a full notice" }
}

// The latest notice that a follower accepted doesn't cover the frame.
pub data UnknownFrame { frame: Frame }

UnknownFrame is Shown {
  fn text(self) -> Text { "the follower doesn't know frame {@frame}" }
}

fn Roster.new(take schedule: Schedule) -> Roster {
  Roster { fingerprint: notice.fingerprint(schedule), schedule }
}

pub fn Follower.new(key: Key, slot_count: SlotCount) -> Follower {
  Follower { slot_count, network: Schedule(key, slot_count), cover: none }
}

// Takes in a notice, or ignores one that reaches no further than the last that it accepted.
pub fn Follower.hear(edit self, bytes: [u8]) -> Heard fails Invalid | OutOfStep {
  told = notice.decode(bytes, @network)
  if @cover is some(cover) and told.last <= cover.last { return :ignored }

  match told.start {
    :full(nodes) => {
      var cover = Cover {
        first: told.first,
        last: told.last,
        changes: [],
        rosters: [Roster(@network.flipped(nodes))],
      }

      cover.follow(told)
      @cover = cover
    }
    :short(fingerprint) => {
      edit cover = @cover else fail OutOfStep {}
      past = cover.changes_by(told.first - 1)
      if cover.rosters[past].fingerprint != fingerprint { fail OutOfStep {} }
      cover.forget(past)
      cover.follow(told)
    }
  }

  :accepted
}

// How many of the changes take effect at or before a frame.
fn Cover.changes_by(self, frame: Int) -> Size {
  claim result <= @changes.size
  claim every at, change in @changes { (at < result) == (change.frame <= frame) }

  @changes.partition_point(change => change.frame <= frame)
}

fn Cover.forget(edit self, past: Size) {
  require past <= @changes.size

  claim identical(@rosters[0], (old @rosters)[past])

  @changes.remove_range(0, past)
  @rosters.remove_range(0, past)
}

// Becomes the cover of a notice that starts from the first roster. Notices repeat a change until
// its frame has run, so the rosters for the changes that are already here are kept.
fn Cover.follow(edit self, told: Notice) {
  proved require told.is_well_formed()

  claim @first == told.first and @last == told.last and @changes == told.changes
  claim identical(@rosters[0], (old @rosters)[0])

  known = @changes.common_prefix(told.changes).size
  @rosters.truncate(known + 1)
  for at in known..told.changes.size {
    invariant @rosters.size == at + 1 and identical(@rosters[0], (old @rosters)[0])
    invariant every roster in @rosters { roster.schedule.has_same_settings(@rosters[0].schedule) }
    invariant every done in 0..at {
      @rosters[done].schedule.leads_to(@rosters[done + 1].schedule, told.changes[done].flips)
    }

    @rosters.push(Roster(@rosters[at].schedule.flipped(told.changes[at].flips)))
  }

  @changes = told.changes
  @first = told.first
  @last = told.last
}

fn Follower.schedule_in(self, frame: Frame) -> read Schedule fails UnknownFrame {
  cover = @cover else fail UnknownFrame { frame }
  if not (cover.first <= frame <= cover.last) { fail UnknownFrame { frame } }
  cover.rosters[cover.changes_by(frame)].schedule
}

// These three are as on a schedule, for the frames that the follower knows.
pub fn Follower.assign(self, frame: Frame, edit assignment: Assignment) fails UnknownFrame {
  require assignment.owners.size == @slot_count

  claim never allocates
  claim never frees

  @schedule_in(frame).assign(frame, edit assignment)
}

pub fn Follower.has_turn(self, node: NodeId, frame: Frame) -> Bool fails UnknownFrame {
  claim never allocates
  claim never frees

  @schedule_in(frame).has_turn(node, frame)
}

pub fn Follower.owners_of(self, frame: Frame) -> List<NodeId?> fails UnknownFrame {
  @schedule_in(frame).owners_of(frame)
}
