// Carries a station across a restart.

part of station

// A station can't resume at a frame that had already run when it was saved.
pub data TooEarly { next_frame: Frame }

TooEarly is Shown {
  fn text(self) -> Text { "the saved station can't resume before frame {@next_frame}" }
}

// Returns bytes to resume from. They hold no key, and give away no slot.
pub fn Station.save(self) -> List<u8> { @to_save().encode(@schedule) }

// Returns the saved station as it would be had it run up to the frame that the nodes have reached,
// but with an idle assignment.
pub fn Station.resume(saved: [u8], key: Key, slot_count: SlotCount, frame: Frame) -> Station
    fails InvalidSave | TooEarly {
  network = Schedule(key, slot_count)
  var station = restore(save.decode(saved, network), network) else fail InvalidSave {}
  if frame < station.next_frame { fail TooEarly { next_frame: station.next_frame } }
  station.skip_to(frame)
  station.free_spent_bookings()
  station
}

fn Station.to_save(self) -> Save {
  Save {
    next_frame: @next_frame,
    changed_at: @changed_at,
    last_covered: @last_covered,
    longest_cover: @longest_cover,
    nodes: @schedule.nodes,
    waiting_since: @waiting_since,
    flips: @flips,
    bookings: @bookings[@spent..].map(booking => SavedBooking {
      frame: booking.frame,
      flips: booking.flips,
      newcomers: booking.newcomers(),
    }),
  }
}

// The tag only shows that the writer had the key, so this still checks all of a station's claims.
fn restore(take saved: Save, network: Schedule) -> Station? {
  proved require network.nodes.is_empty()

  next_frame = saved.next_frame
  if saved.changed_at > next_frame { return none }
  if saved.last_covered is some(last) {
    if last == Int.max_value() or last - next_frame >= saved.longest_cover { return none }
  }

  if not (is_ascending(saved.nodes) and is_ascending(saved.flips)) { return none }
  if not saved.flips.is_empty() and saved.changed_at != next_frame { return none }
  schedule = network.flipped(saved.nodes)
  if not has_possible_waits(saved, schedule.rotation()) { return none }

  Station {
    bookings: try restore_bookings(saved, schedule),
    assignment: Assignment(schedule.slot_count),
    schedule,
    next_frame,
    changed_at: saved.changed_at,
    last_covered: saved.last_covered,
    longest_cover: saved.longest_cover,
    waiting_since: saved.waiting_since,
    flips: saved.flips,
  }
}

// Whether the part of each wait that has passed since the last change is what the turns give.
fn has_possible_waits(saved: Save, turns: rotation.Rotation) -> Bool {
  if saved.waiting_since.size != turns.nodes { return false }
  for rank, since in saved.waiting_since {
    began = turns.wait_began(rank, saved.next_frame)
    if max(since, saved.changed_at) != max(began, saved.changed_at) { return false }
  }

  true
}

fn restore_bookings(saved: Save, schedule: Schedule) -> List<Booking>? {
  var bookings = List<Booking>()
  for at, change in saved.bookings {
    if change.frame <= saved.next_frame { return none }
    booking = if at == 0 {
      try restore_booking(change, schedule, saved.changed_at)
    } else {
      earlier = bookings[at - 1]
      if not (saved.last_covered is some(last) and earlier.frame <= last) { return none }
      try restore_booking(change, earlier.schedule, earlier.frame)
    }

    bookings.push(booking)
  }

  bookings
}

// Returns none unless it can be the next change after a set that begins at the frame `began`.
fn restore_booking(change: SavedBooking, before: Schedule, began: Frame) -> Booking? {
  claim if result is some(booking) {
    booking.frame == change.frame and booking.follows(before, began)
  }

  bound = before.nodes.size.ceil_div(before.slot_count)
  if change.frame - began < max(bound, 1) or not is_ascending(change.flips) { return none }
  booking = Booking(change.frame, before, change.flips, change.newcomers)
  for node in change.flips {
    if booking.schedule.rank_of(node) is some(rank)
        and booking.waiting_since[rank] != change.frame {
      return none
    }
  }

  booking
}

// Leaves the station as running up to a frame would, apart from its assignment. It takes one pass
// over the nodes for each change, however many frames there are.
fn Station.skip_to(edit self, frame: Frame) {
  require frame >= @next_frame

  while @next_frame < frame {
    decreases frame - @next_frame

    @skip_within_set(min(frame, @bookings.get(@spent)?.frame else frame))
  }
}

// The same, up to a frame that's no later than the next change.
fn Station.skip_within_set(edit self, frame: Frame) {
  proved require frame > @next_frame
  proved require @spent == @bookings.size or frame <= @bookings[@spent].frame

  skip_waits(@schedule.rotation(), @next_frame, frame, edit @waiting_since)
  @next_frame = frame
  if not @flips.is_empty() {
    @flips.clear()
    @fingerprint = none
  }

  if edit @bookings.get(@spent) is some(booking) and booking.frame == frame {
    prove every since in @waiting_since { since > @changed_at }
    booking.bring_in(edit @schedule, edit @flips, edit @waiting_since)
    prove every rank, since in @waiting_since {
      @schedule.nodes.has(@schedule.nodes[rank]) and since > @changed_at
    }

    @changed_at = frame
    @spent += 1
  }
}

// Restarts the waits of the nodes that have a turn in the frames `first..end`.
fn skip_waits(turns: rotation.Rotation, first: Frame, end: Frame, edit waiting_since: [Frame]) {
  require waiting_since.size == turns.nodes

  claim every rank, since in waiting_since {
    began = end - turns.waited(rank, end)
    since == if began > first { began } else { (old waiting_since)[rank] }
  }

  for rank, edit since in waiting_since {
    began = turns.wait_began(rank, end)
    if began > first { since = began }
  }
}
