// What the scripts share. It has no main, so it isn't run as one.

import uplink { Key, NodeId }

pub const key: Key = [42; 16]

pub data Broken { rule: Text }

Broken is Shown {
  fn text(self) -> Text { @rule }
}

pub fn insist(holds: Bool, rule: Str) {
  if not holds { fail Broken { rule } }
}

pub fn time_of<E>(work: fn() fails E) -> Duration fails E {
  start = Clock.monotonic()
  work()
  Clock.monotonic() - start
}

// Prints how long some work took, and fails unless that's under the limit.
pub fn in_time<E>(name: Str, limit: Duration, work: fn() fails E) fails E | Broken {
  elapsed = time_of(work)
  Console.print("{name} took {elapsed}")
  insist(elapsed < limit, "{name} took over {limit}")
}

// Each n has its own id, and they're spread over all 64 bits.
pub fn scattered_id(n: Int) -> NodeId { u64(n) *% 0x9e37_79b9_7f4a_7c15 }
