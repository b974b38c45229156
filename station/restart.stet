// Carries a station across a restart.

part of station

// A station can't resume at a frame that had already run when it was saved.
pub data TooEarly { next_frame: Frame }

TooEarly is Shown {
  fn text(self) -> Text { "the saved station can't resume before frame {@next_frame}" }
}

// Returns bytes to resume from. They hold no key, and give away no slot.
pub fn Station.save(self) -> List<u8> {
  claim save.decode(result, @schedule) returns contents and @is_saved_as(contents)

  contents = @to_save()
  proof save.reads_back(contents, @schedule, @schedule)
  contents.encode(@schedule)
}

// Returns the saved station as it would be had it run up to the frame that the nodes have reached,
// but with an idle assignment.
pub fn Station.resume(saved: [u8], key: Key, slot_count: SlotCount, frame: Frame) -> Station
    fails InvalidSave | TooEarly {
  claim if succeeds {
    result.next_frame == frame and every owner in result.assignment.owners { owner is none }
  }

  claim if save.decode(saved, Schedule(key, slot_count)) returns contents {
    every start: Station {
      if start.is_saved_as(contents)
          and start.schedule.has_same_settings(Schedule(key, slot_count)) {
        if frame < start.next_frame {
          fails TooEarly
        } else {
          succeeds and result.has_run_from(start)
        }
      }
    }
  } else {
    fails InvalidSave
  }

  network = Schedule(key, slot_count)
  var station = restore(save.decode(saved, network), network) else fail InvalidSave {}
  if frame < station.next_frame { fail TooEarly { next_frame: station.next_frame } }
  station.skip_to(frame)
  station.free_spent_changes()
  station
}

fn Station.to_save(self) -> Save {
  claim @is_saved_as(result)

  Save {
    next_frame: @next_frame,
    changed_at: @changed_at,
    last_covered: @last_covered,
    longest_cover: @longest_cover,
    nodes: @schedule.nodes,
    waiting_since: @waiting_since,
    flips: @flips,
    changes: @changes[@spent..].map(change => SavedChange {
      frame: change.frame,
      flips: change.flips,
      newcomers: change.newcomers(),
    }),
  }
}

// The tag only shows that the writer had the key, so this still checks all of a station's claims.
fn restore(take saved: Save, network: Schedule) -> Station? {
  proved require network.nodes.is_empty()

  claim if result is some(station) {
    station.next_frame == old saved.next_frame
      and every owner in station.assignment.owners { owner is none }
  }

  claim every start: Station {
    if start.is_saved_as(old saved) and start.schedule.has_same_settings(network) {
      result is some(station) and station.has_run_from(start)
    }
  }

  next_frame = saved.next_frame
  if saved.changed_at > next_frame { return none }
  if saved.last_covered is some(last) {
    if last == Int.max_value() or last - next_frame >= saved.longest_cover { return none }
  }

  if not (is_ascending(saved.nodes) and is_ascending(saved.flips)) { return none }
  if not saved.flips.is_empty() and saved.changed_at != next_frame { return none }
  schedule = network.flipped(saved.nodes)
  prove every start: Station {
    if start.is_saved_as(saved) and start.schedule.has_same_settings(network) {
      identical(start.schedule, schedule)
    }
  } by {
    history_leaves_no_trace(start.schedule, schedule)
  }

  if not has_possible_waits(saved, schedule.rotation()) { return none }

  Station {
    changes: try restore_changes(saved, schedule),
    assignment: Assignment(schedule.slot_count),
    schedule,
    next_frame,
    changed_at: saved.changed_at,
    last_covered: saved.last_covered,
    longest_cover: saved.longest_cover,
    waiting_since: saved.waiting_since,
    flips: saved.flips,
  }
}

// Whether the part of each wait that has passed since the last change is what the turns give.
fn has_possible_waits(saved: Save, turns: rotation.Rotation) -> Bool {
  claim result
    == (saved.waiting_since.size == turns.nodes and every rank, since in saved.waiting_since {
      max(since, saved.changed_at)
        == max(saved.next_frame - turns.waited(rank, saved.next_frame), saved.changed_at)
    })

  if saved.waiting_since.size != turns.nodes { return false }
  for rank, since in saved.waiting_since {
    began = turns.wait_began(rank, saved.next_frame)
    if max(since, saved.changed_at) != max(began, saved.changed_at) { return false }
  }

  true
}

fn restore_changes(saved: Save, schedule: Schedule) -> List<BookedChange>? {
  claim every start: Station {
    if start.is_saved_as(saved) and identical(start.schedule, schedule) {
      result is some(changes)
        and changes.size == saved.changes.size
        and every at, change in changes { identical(change, start.changes[start.spent + at]) }
    }
  }

  claim if result is some(changes) { can_wait(changes, saved, schedule) }

  var changes = List<BookedChange>()
  for at, record in saved.changes {
    invariant changes.size == at and can_wait(changes, saved, schedule)
    invariant every start: Station {
      if start.is_saved_as(saved) and identical(start.schedule, schedule) {
        every done, change in changes { identical(change, start.changes[start.spent + done]) }
      }
    }

    if record.frame <= saved.next_frame { return none }
    change = if at == 0 {
      try restore_change(record, schedule, saved.changed_at)
    } else {
      earlier = changes[at - 1]
      if not (saved.last_covered is some(last) and earlier.frame <= last) { return none }
      try restore_change(record, earlier.schedule, earlier.frame)
    }

    changes.push(change)
  }

  changes
}

// Returns none unless it can be the next change after a set that begins at the frame `began`.
fn restore_change(record: SavedChange, before: Schedule, began: Frame) -> BookedChange? {
  claim if result is some(change) {
    change.frame == record.frame and change.follows(before, began)
  }

  claim every booked: BookedChange {
    if is_saved_from(record, booked) and booked.follows(before, began) {
      result is some(change) and identical(change, booked)
    }
  }

  bound = before.nodes.size.ceil_div(before.slot_count)
  if record.frame - began < max(bound, 1) or not is_ascending(record.flips) { return none }
  change = BookedChange(record.frame, before, record.flips, record.newcomers)
  prove every booked: BookedChange {
    if is_saved_from(record, booked) and booked.follows(before, began) { identical(change, booked) }
  } by {
    history_leaves_no_trace(booked.schedule, change.schedule)
    prove every rank, node in change.schedule.nodes {
      change.waiting_since[rank]
        == change.since(node)
        == booked.since(node)
        == booked.waiting_since[rank]
    }
  }

  for node in record.flips {
    if change.schedule.rank_of(node) is some(rank) and change.waiting_since[rank] != record.frame {
      return none
    }
  }

  change
}
