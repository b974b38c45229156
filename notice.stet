// What a station tells its followers, and the bytes that carry it. README.md gives their layout.

part proofs/notice

import ./id_lists { ascends, is_ascending }
import ./placement { NodeId }
import ./rotation { Frame }
import ./schedule { Schedule }

pub data Change { frame: Frame, flips: List<NodeId> }

// The set that a notice's changes start from, which is that of the frame before its first.
pub type Start = short(u64) | full(List<NodeId>)

pub data Notice { first: Frame, last: Frame, start: Start, changes: List<Change> }

pub spec fn flips_at(changes: [Change], node: NodeId, frame: Int) -> Bool {
  any change in changes { change.frame == frame and change.flips.has(node) }
}

pub spec fn Notice.is_well_formed(self) -> Bool {
  @first <= @last < Int.max_value()
    and (if @start is :full(nodes) { ascends(nodes) })
    and are_well_formed(@changes, @first, @last)
}

pub spec fn are_well_formed(changes: [Change], first: Int, last: Int) -> Bool {
  changes.strictly_sorted((a, b) => a.frame < b.frame) and every change in changes {
    first <= change.frame <= last and ascends(change.flips) and change.flips.size > 0
  }
}

// The bytes are damaged, or were made with another key or slot count.
pub data Invalid {}

Invalid is Shown {
  fn text(self) -> Text { "the bytes aren't a notice of this network's" }
}

const short_kind: u64 = 0
const full_kind: u64 = 1

// The labels keep a set's hash from ever passing for a notice's.
const set_label = "uplink set      "
const tag_label = "uplink notice   "

// What a short notice has in place of the set.
pub fn fingerprint(schedule: Schedule) -> u64 { schedule.hash_words(set_label, schedule.nodes) }

// `network` only gives the key and the slot count, here and in `decode`.
pub fn Notice.encode(self, network: Schedule) -> List<u8> {
  var words = @words()
  words.push(network.hash_words(tag_label, words))
  var bytes = List<u8>()
  bytes.put_le64s(words, word => word)
  bytes
}

fn Notice.words(self) -> List<u64> {
  claim result == @layout()

  var words: List<u64> = [u64(@first), u64(@last)]
  match @start {
    :short(hash) => words.extend([short_kind, hash])
    :full(nodes) => {
      words.push(full_kind)
      put_ids(edit words, nodes)
    }
  }

  for change in @changes {
    words.push(u64(change.frame))
    put_ids(edit words, change.flips)
  }

  words
}

fn put_ids(edit words: List<u64>, ids: [NodeId]) {
  words.push(u64(ids.size))
  words.extend(ids)
}

pub fn decode(bytes: [u8], network: Schedule) -> Notice fails Invalid {
  claim if succeeds { result.is_well_formed() }

  if bytes.is_empty() or bytes.size % 8 != 0 { fail Invalid {} }
  words = bytes[..bytes.size - 8].load_le64s(word => word)
  if bytes.load_le64(bytes.size - 8) != network.hash_words(tag_label, words) { fail Invalid {} }
  parse(words) else fail Invalid {}
}

// The tag only shows that the sender has the key, so this still checks all that a follower needs.
fn parse(words: [u64]) -> Notice? {
  claim if result is some(told) { told.is_well_formed() }
  claim every told: Notice {
    if told.is_written_as(words) { result == told }
  }

  if words.size < 4 or not (words[0] <= words[1] < u64(Int.max_value())) { return none }
  first = Int(words[0])
  last = Int(words[1])

  var at = 4
  start: Start = if words[2] == short_kind {
    :short(words[3])
  } else if words[2] == full_kind {
    nodes = try ids_at(words, 3)
    at += nodes.size
    :full(nodes)
  } else {
    return none
  }

  var changes = List<Change>(), earliest = first
  while at < words.size {
    invariant at <= words.size
      and earliest == if changes.last() is some(change) { change.frame + 1 } else { first }
    invariant every told: Notice {
      if told.is_written_as(words) {
        changes.size <= told.changes.size
          and changes == told.changes[..changes.size]
          and words[at..] == told.changes[changes.size..].flat_map(change_layout)
      }
    }

    prove every told: Notice {
      if told.is_written_as(words) {
        changes.size < told.changes.size and is_next(told.changes[changes.size..], words, at)
      }
    } by {
      first_change_is_next(told.changes[changes.size..], words, at)
    }

    if not (u64(earliest) <= words[at] <= u64(last)) { return none }
    frame = Int(words[at])
    flips = try ids_at(words, at + 1)
    if flips.is_empty() { return none }
    at += 2 + flips.size
    earliest = frame + 1
    changes.push(Change { frame, flips })
  }

  Notice { first, last, start, changes }
}

// Reads a count, and then that many ascending ids.
fn ids_at(words: [u64], at: Size) -> List<NodeId>? {
  claim if result is some(ids) { ascends(ids) and at + ids.size < words.size }
  claim every ids: List<NodeId> {
    if ascends(ids) and has_ids_at(words, at, ids) { result == ids }
  }

  count = try words.get(at)
  rest = words[at + 1..]
  if count > u64(rest.size) { return none }
  ids = rest[..Int(count)]
  if not is_ascending(ids) { return none }
  copy ids
}
