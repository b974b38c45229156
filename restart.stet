// Carries a station across a restart.

part of station

// Leaves the station as running up to a frame would, apart from its assignment. It takes one pass
// over the nodes for each change, however many frames there are.
fn Station.skip_to(edit self, frame: Frame) {
  require frame >= @next_frame

  while @next_frame < frame {
    decreases frame - @next_frame

    @skip_within_set(min(frame, @bookings.get(@spent)?.frame else frame))
  }
}

// The same, up to a frame that's no later than the next change.
fn Station.skip_within_set(edit self, frame: Frame) {
  proved require frame > @next_frame
  proved require @spent == @bookings.size or frame <= @bookings[@spent].frame

  turns = @schedule.rotation()
  for rank, edit since in @waiting_since {
    began = turns.wait_began(rank, frame)
    if began > @next_frame { since = began }
  }

  @next_frame = frame
  if not @flips.is_empty() {
    @flips.clear()
    @fingerprint = none
  }

  if edit @bookings.get(@spent) is some(booking) and booking.frame == frame {
    booking.bring_in(edit @schedule, edit @flips, edit @waiting_since)
    @changed_at = frame
    @spent += 1
  }
}
