// Why a notice reads back as it was written.

part of notice

spec fn Notice.head(self) -> [u64] {
  match @start {
    :short(hash) => [u64(@first), u64(@last), short_kind, hash]
    :full(nodes) => [u64(@first), u64(@last), full_kind, u64(nodes.size)] + nodes
  }
}

spec fn change_layout(change: Change) -> [u64] {
  [u64(change.frame), u64(change.flips.size)] + change.flips
}

spec fn Notice.layout(self) -> [u64] { @head() + @changes.flat_map(change_layout) }

spec fn Notice.is_written_as(self, words: [u64]) -> Bool {
  @is_well_formed() and words == @layout()
}

spec fn has_ids_at(words: [u64], at: Int, ids: [NodeId]) -> Bool {
  0 <= at < words.size - ids.size
    and words[at] == ids.size
    and words[at + 1..at + 1 + ids.size] == ids
}

// Whether the first of some changes is written at a position, with the others after it.
spec fn is_next(changes: [Change], words: [u64], at: Int) -> Bool {
  change = changes.first() else return false
  at >= 0
    and has_ids_at(words, at + 1, change.flips)
    and words[at] == change.frame
    and words[at + 2 + change.flips.size..] == changes[1..].flat_map(change_layout)
}

proof fn first_change_is_next(changes: [Change], words: [u64], at: Int) {
  require 0 <= at < words.size, words[at..] == changes.flat_map(change_layout)

  claim is_next(changes, words, at)
}

// Any end with the same key and slot count reads the notice that was written.
pub proof fn reads_back(told: Notice, writer: Schedule, reader: Schedule) {
  require told.is_well_formed(), writer.has_same_settings(reader)

  claim decode(told.encode(writer), reader) == told
}
