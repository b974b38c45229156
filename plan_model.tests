// A slow, plain version of bookings, cancellations and cover, written from the tickets' words. It
// logs each registration and removal with its frame, and replays the log to answer anything. It
// calls nothing of the package's.

pub data Entry { frame: Int, node: u64, joins: Bool }

pub data Plan {
  slots: Int,
  first_nodes: List<u64>,
  longest_cover: Int,
  log: List<Entry> = [],
  next_frame: Int = 0,
  last_covered: Int = -1,
}

pub fn Plan.nodes_in(self, frame: Int) -> List<u64> {
  var nodes = Set.of(@first_nodes)
  for entry in @log.filter(entry => entry.frame <= frame) {
    _ = if entry.joins { nodes.add(entry.node) } else { nodes.swap_remove(entry.node) }
  }

  nodes.keys().sorted()
}

pub fn Plan.bound_in(self, frame: Int) -> Int { @nodes_in(frame).size.ceil_div(@slots) }

// The frame that a booking would get.
pub fn Plan.earliest(self) -> Int {
  last_change = @log.last()?.frame else 0
  var frame = @next_frame
  loop {
    is_spaced = frame == last_change or frame - last_change >= @bound_in(last_change)
    if frame > @last_covered and frame >= last_change and is_spaced { return frame }
    frame += 1
  }
}

pub fn Plan.book(edit self, register: [u64], remove: [u64]) -> Int {
  frame = @earliest()
  for node in register { @log.push(Entry { frame, node, joins: true }) }
  for node in remove { @log.push(Entry { frame, node, joins: false }) }
  frame
}

pub type Outcome =
  | cancelled(List<u64>, List<u64>)
  | nothing_booked
  | already_covered(List<u64>, List<u64>)

// Forgets a frame's bookings, unless the frame is covered.
pub fn Plan.cancel(edit self, frame: Int) -> Outcome {
  if frame <= @next_frame or @entries(frame, frame).is_empty() { return :nothing_booked }
  booked = @nodes_in(frame)
  left = @nodes_in(frame - 1)
  registered = booked.filter(node => not left.has(node))
  removed = left.filter(node => not booked.has(node))
  if frame <= @last_covered { return :already_covered(registered, removed) }
  @log.retain(entry => entry.frame != frame)
  :cancelled(registered, removed)
}

// Returns false if that's too long.
pub fn Plan.cover(edit self, frames: Int) -> Bool {
  if frames > @longest_cover { return false }
  @last_covered = max(@last_covered, @next_frame + frames - 1)
  true
}

// The registrations and removals that take effect from one frame to another, both included.
pub fn Plan.entries(self, first: Int, last: Int) -> List<Entry> {
  @log.filter(entry => first <= entry.frame <= last)
}
