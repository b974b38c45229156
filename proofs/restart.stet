// Why a resumed station is the one that would have run on.

part of station

// Whether a save holds all that a station needs to go on.
internal spec fn Station.is_saved_as(self, saved: Save) -> Bool {
  saved.next_frame == @next_frame
    and saved.changed_at == @changed_at
    and saved.last_covered == @last_covered
    and saved.longest_cover == @longest_cover
    and saved.nodes == @schedule.nodes
    and saved.waiting_since == @waiting_since
    and saved.flips == @flips
    and saved.bookings.size == @bookings.size - @spent
    and every at, change in saved.bookings { is_booking_of(change, @bookings[@spent + at]) }
}

spec fn is_booking_of(change: SavedBooking, booking: Booking) -> Bool {
  change.frame == booking.frame and change.flips == booking.flips and every node: NodeId {
    change.newcomers.has(node)
      == (booking.schedule.nodes.has(node) and booking.since(node) == booking.frame)
  }
}

// Whether it has another station's waiting changes, apart from the first few.
spec fn Station.awaits_rest_of(self, other: Station) -> Bool {
  made = other.bookings.size - (@bookings.size - @spent)
  made >= other.spent and every at in @spent..@bookings.size {
    identical(@bookings[at], other.bookings[made + at - @spent])
  }
}

// The frame that a node's wait will have begun with by `frame`, when the bookings before `made`
// have been brought in.
spec fn Station.since_by(self, node: NodeId, frame: Frame, made: Int) -> Int {
  decreases made

  if not (@spent < made <= @bookings.size) { return @since_in_set(node, frame) }
  booking = @bookings[made - 1]
  began = frame - booking.schedule.waited(node, frame)
  if began > booking.frame {
    began
  } else if booking.since(node) == booking.frame {
    booking.frame
  } else {
    @since_by(node, booking.frame, made - 1)
  }
}

// Whether it's what an earlier station becomes by its next frame, if that's asked only for frames.
internal spec fn Station.has_run_from(self, start: Station) -> Bool {
  opaque

  made = start.bookings.size - (@bookings.size - @spent)
  @next_frame >= start.next_frame
    and @last_covered == start.last_covered
    and @longest_cover == start.longest_cover
    and @awaits_rest_of(start)
    and (if made == start.spent {
      identical(@schedule, start.schedule)
        and @changed_at == start.changed_at
        and if @next_frame == start.next_frame { @flips == start.flips } else { @flips.is_empty() }
    } else {
      latest = start.bookings[made - 1]
      identical(@schedule, latest.schedule)
        and @changed_at == latest.frame
        and if @next_frame == latest.frame { @flips == latest.flips } else { @flips.is_empty() }
    })
    and every rank, since in @waiting_since {
      since == start.since_by(@schedule.nodes[rank], @next_frame, made)
    }
}

// The same, for one step. That's at least one frame, and goes no further than the next change.
internal spec fn Station.is_step_from(self, before: Station) -> Bool {
  opaque

  @next_frame > before.next_frame
    and @last_covered == before.last_covered
    and @longest_cover == before.longest_cover
    and @bookings.size == before.bookings.size
    and (every at in @spent..@bookings.size { identical(@bookings[at], before.bookings[at]) })
    and if before.bookings.get(before.spent) is some(booking) and booking.frame <= @next_frame {
      @spent == before.spent + 1
        and @changed_at == booking.frame == @next_frame
        and identical(@schedule, booking.schedule)
        and @flips == booking.flips
        and every rank, since in @waiting_since {
          node = @schedule.nodes[rank]
          since
            == if booking.since(node) == booking.frame {
              booking.frame
            } else {
              before.since_in_set(node, @next_frame)
            }
        }
    } else {
      @spent == before.spent
        and @changed_at == before.changed_at
        and identical(@schedule, before.schedule)
        and @flips.is_empty()
        and every rank, since in @waiting_since {
          since == before.since_in_set(@schedule.nodes[rank], @next_frame)
        }
    }
}

// The frame that a node's wait will have begun with by `frame`, if the present set stands until
// then.
spec fn Station.since_in_set(self, node: NodeId, frame: Frame) -> Int {
  began = frame - @schedule.waited(node, frame)
  if began > @next_frame { began } else { since_of(node, @schedule, @waiting_since) }
}

// If a node has no turn from one frame to a later one, its last turn is the same for both.
proof fn turn_stays_last(network: Schedule, node: NodeId, frame: Frame, later: Frame) {
  require network.nodes.has(node), frame <= later
  decreases later

  claim later - network.waited(node, later) > frame
    or later - network.waited(node, later) == frame - network.waited(node, frame)

  if later > frame { turn_stays_last(network, node, frame, later - 1) }
}

internal proof fn run_begins(station: Station) { claim station.has_run_from(station) }

internal proof fn run_goes_on(start: Station, before: Station, after: Station) {
  require before.has_run_from(start), after.is_step_from(before)

  claim after.has_run_from(start)

  spec made = start.bookings.size - (before.bookings.size - before.spent)
  prove every node in before.schedule.nodes {
    before.since_in_set(node, after.next_frame) == start.since_by(node, after.next_frame, made)
  } by {
    turn_stays_last(before.schedule, node, before.next_frame, after.next_frame)
  }
}

// Whether two stations differ only in their latest assignment, in the spent bookings that they have
// yet to free, and in whether they have worked out the fingerprint. No later call depends on those.
internal spec fn Station.goes_on_as(self, other: Station) -> Bool {
  identical(@schedule, other.schedule)
    and @next_frame == other.next_frame
    and @changed_at == other.changed_at
    and @last_covered == other.last_covered
    and @longest_cover == other.longest_cover
    and @waiting_since == other.waiting_since
    and @flips == other.flips
    and @bookings.size - @spent == other.bookings.size - other.spent
    and @awaits_rest_of(other)
}

internal proof fn runs_agree(start: Station, a: Station, b: Station) {
  require a.has_run_from(start), b.has_run_from(start), a.next_frame == b.next_frame

  claim a.goes_on_as(b)
}

// A station's claims about its waiting changes.
spec fn can_wait(bookings: [Booking], saved: Save, present: Schedule) -> Bool {
  bookings.strictly_sorted((a, b) => a.frame < b.frame)
    and (every at in 0..bookings.size - 1 {
      saved.last_covered is some(last) and bookings[at].frame <= last
    })
    and every at, booking in bookings {
      booking.frame > saved.next_frame
        and booking.schedule.has_same_settings(present)
        and if at == 0 {
          booking.follows(present, saved.changed_at)
        } else {
          booking.follows(bookings[at - 1].schedule, bookings[at - 1].frame)
        }
    }
}
