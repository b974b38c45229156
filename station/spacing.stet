// Finds the earliest frame at which the set can change.

part of station

// How many more frames must run before a booking that's made now takes effect. Until then, no node
// can be registered or removed directly. A change reshuffles the turns, so a set that has run a
// frame has to stand for its bound, which gives every node a slot.
pub fn Station.frames_until_change(self) -> Int {
  claim result >= 0

  claim every sooner in 0..result { not @can_change_at(@next_frame + sooner) }
  claim @can_change_at(@next_frame + result) or result == Int.max_value()

  until_last_change = @last_change() - @next_frame
  if until_last_change >= @frames_covered() { return until_last_change }

  // A set that's booked for the very last frames can have to stand for longer than an Int holds.
  bound = @last_schedule().nodes.size.ceil_div(@schedule.slot_count)
  max(until_last_change.checked_add(bound) else Int.max_value(), @frames_covered())
}

// The set as all the bookings leave it.
fn Station.last_schedule(self) -> read Schedule {
  if @spent < @changes.size { @changes[@changes.size - 1].schedule } else { @schedule }
}

// The first frame of that set.
fn Station.last_change(self) -> Frame {
  if @spent < @changes.size { @changes[@changes.size - 1].frame } else { @changed_at }
}

// How many of the frames that haven't run a notice has covered.
fn Station.frames_covered(self) -> Int {
  last = @last_covered else return 0
  max(last + 1 - @next_frame, 0)
}
