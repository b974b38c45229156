// What a station keeps across a restart, and the bytes that hold it.

import bytes { Bytes }
import ./placement { NodeId }
import ./rotation { Frame, FrameCount }
import ./schedule { Schedule }

// It has no assignment, as that would give slots away. The fields are as in a station.
pub data Save {
  next_frame: Frame,
  changed_at: Frame,
  last_covered: Frame?,
  longest_cover: FrameCount,
  nodes: List<NodeId>,
  waiting_since: List<Frame>,
  flips: List<NodeId>,
  changes: List<SavedChange>,  // Just those that are still waiting.
}

// A field's name is part of the bytes, and this one had another when the first saves were made.
Save is Bytes { changes as "bookings" }

// The newcomers are the nodes whose waits it starts, which include any that it books out and in.
pub data SavedChange { frame: Frame, flips: List<NodeId>, newcomers: List<NodeId> }

// The bytes are damaged, aren't a save, or were made with another key or slot count.
pub data InvalidSave {}

InvalidSave is Shown {
  fn text(self) -> Text { "the bytes aren't a save of this network's" }
}

// The label keeps a save from ever passing for a notice, or a notice for a save.
const tag_label = "uplink save     "

// `network` only gives the key and the slot count, here and in `decode`.
pub fn Save.encode(self, network: Schedule) -> List<u8> {
  var out = bytes.encode(self)
  out.put_le64(network.hash_bytes(tag_label, out))
  out
}

pub fn decode(saved: [u8], network: Schedule) -> Save fails InvalidSave {
  if saved.size < 8 { fail InvalidSave {} }
  body = saved[..saved.size - 8]
  if saved.load_le64(body.size) != network.hash_bytes(tag_label, body) { fail InvalidSave {} }
  bytes.try_decode<Save>(body) else fail InvalidSave {}
}

// Any station with the same key and slot count reads the save that was written.
pub proof fn reads_back(saved: Save, writer: Schedule, reader: Schedule) {
  require writer.has_same_settings(reader)

  claim decode(saved.encode(writer), reader) == saved
}
