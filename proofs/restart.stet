// Why a resumed station is the one that would have run on.

part of station

// Whether a save holds all that a station needs to go on.
internal spec fn Station.is_saved_as(self, saved: Save) -> Bool {
  saved.next_frame == @next_frame
    and saved.changed_at == @changed_at
    and saved.last_covered == @last_covered
    and saved.longest_cover == @longest_cover
    and saved.nodes == @schedule.nodes
    and saved.waiting_since == @waiting_since
    and saved.flips == @flips
    and saved.changes.size == @changes.size - @spent
    and every at, record in saved.changes { is_saved_from(record, @changes[@spent + at]) }
}

spec fn is_saved_from(record: SavedChange, change: BookedChange) -> Bool {
  record.frame == change.frame and record.flips == change.flips and every node: NodeId {
    record.newcomers.has(node)
      == (change.schedule.nodes.has(node) and change.since(node) == change.frame)
  }
}

// Whether it has another station's waiting changes, apart from the first few.
spec fn Station.awaits_rest_of(self, other: Station) -> Bool {
  made = other.changes.size - (@changes.size - @spent)
  made >= other.spent and every at in @spent..@changes.size {
    identical(@changes[at], other.changes[made + at - @spent])
  }
}

// The frame that a node's wait will have begun with by `frame`, when the changes before `made`
// have been brought in.
spec fn Station.since_by(self, node: NodeId, frame: Frame, made: Int) -> Int {
  decreases made

  if not (@spent < made <= @changes.size) { return @since_in_set(node, frame) }
  change = @changes[made - 1]
  began = frame - change.schedule.waited(node, frame)
  if began > change.frame {
    began
  } else if change.since(node) == change.frame {
    change.frame
  } else {
    @since_by(node, change.frame, made - 1)
  }
}

// Whether it's what an earlier station becomes by its next frame, if that's asked only for frames.
internal spec fn Station.has_run_from(self, start: Station) -> Bool {
  opaque

  made = start.changes.size - (@changes.size - @spent)
  @next_frame >= start.next_frame
    and @last_covered == start.last_covered
    and @longest_cover == start.longest_cover
    and @awaits_rest_of(start)
    and (if made == start.spent {
      identical(@schedule, start.schedule)
        and @changed_at == start.changed_at
        and if @next_frame == start.next_frame { @flips == start.flips } else { @flips.is_empty() }
    } else {
      latest = start.changes[made - 1]
      identical(@schedule, latest.schedule)
        and @changed_at == latest.frame
        and if @next_frame == latest.frame { @flips == latest.flips } else { @flips.is_empty() }
    })
    and every rank, since in @waiting_since {
      since == start.since_by(@schedule.nodes[rank], @next_frame, made)
    }
}

// The same, for one step. That's at least one frame, and goes no further than the next change.
internal spec fn Station.is_step_from(self, before: Station) -> Bool {
  opaque

  @next_frame > before.next_frame
    and @last_covered == before.last_covered
    and @longest_cover == before.longest_cover
    and @changes.size == before.changes.size
    and (every at in @spent..@changes.size { identical(@changes[at], before.changes[at]) })
    and if before.changes.get(before.spent) is some(change) and change.frame <= @next_frame {
      @spent == before.spent + 1
        and @changed_at == change.frame == @next_frame
        and identical(@schedule, change.schedule)
        and @flips == change.flips
        and every rank, since in @waiting_since {
          node = @schedule.nodes[rank]
          since
            == if change.since(node) == change.frame {
              change.frame
            } else {
              before.since_in_set(node, @next_frame)
            }
        }
    } else {
      @spent == before.spent
        and @changed_at == before.changed_at
        and identical(@schedule, before.schedule)
        and @flips.is_empty()
        and every rank, since in @waiting_since {
          since == before.since_in_set(@schedule.nodes[rank], @next_frame)
        }
    }
}

// The frame that a node's wait will have begun with by `frame`, if the present set stands until
// then.
spec fn Station.since_in_set(self, node: NodeId, frame: Frame) -> Int {
  began = frame - @schedule.waited(node, frame)
  if began > @next_frame { began } else { since_of(node, @schedule, @waiting_since) }
}

// If a node has no turn from one frame to a later one, its last turn is the same for both.
proof fn turn_stays_last(network: Schedule, node: NodeId, frame: Frame, later: Frame) {
  require network.nodes.has(node), frame <= later
  decreases later

  claim later - network.waited(node, later) > frame
    or later - network.waited(node, later) == frame - network.waited(node, frame)

  if later > frame { turn_stays_last(network, node, frame, later - 1) }
}

internal proof fn run_begins(station: Station) { claim station.has_run_from(station) }

internal proof fn run_goes_on(start: Station, before: Station, after: Station) {
  require before.has_run_from(start), after.is_step_from(before)

  claim after.has_run_from(start)

  spec made = start.changes.size - (before.changes.size - before.spent)
  prove every node in before.schedule.nodes {
    before.since_in_set(node, after.next_frame) == start.since_by(node, after.next_frame, made)
  } by {
    turn_stays_last(before.schedule, node, before.next_frame, after.next_frame)
  }
}

internal proof fn runs_agree(start: Station, a: Station, b: Station) {
  require a.has_run_from(start), b.has_run_from(start), a.next_frame == b.next_frame

  claim a.has_same_future_as(b)
}

// A station's claims about its waiting changes.
spec fn can_wait(changes: [BookedChange], saved: Save, present: Schedule) -> Bool {
  changes.strictly_sorted((a, b) => a.frame < b.frame)
    and (every at in 0..changes.size - 1 {
      saved.last_covered is some(last) and changes[at].frame <= last
    })
    and every at, change in changes {
      change.frame > saved.next_frame
        and change.schedule.has_same_settings(present)
        and if at == 0 {
          change.follows(present, saved.changed_at)
        } else {
          change.follows(changes[at - 1].schedule, changes[at - 1].frame)
        }
    }
}
