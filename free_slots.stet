// The list of a frame's free slots, from which any one can be taken in constant time.

// Writing the list out for each frame would triple the time of a frame that's mostly idle. So it
// starts as 0, 1, 2 and so on, and only what was moved has to be put back.
pub type FreeSlots {
  pub readonly size: Size,

  // The first `size` items are the list. A free slot past its end is paired with the taken slot
  // whose place it has, and any other slot with itself. So this also gives each slot's position.
  partners: List<Size>,
}
  claim @size <= @partners.size
  claim every slot, partner in @partners {
    partner < @partners.size
      and @partners[partner] == slot
      and (partner == slot or (partner < @size) != (slot < @size))
  }

pub spec fn FreeSlots.slot_count(self) -> Int { @partners.size }

pub spec fn FreeSlots.items(self) -> [Int] { range_list(0, @size).map(at => Int(@partners[at])) }

// A list with one item taken out, and its last item moved into the gap.
pub spec fn swap_removed(items: [Int], at: Int) -> [Int] {
  require 0 <= at < items.size

  items.with_item_at(at, items[items.size - 1])[..items.size - 1]
}

pub fn FreeSlots.new(slot_count: Size) -> FreeSlots {
  claim result.slot_count() == slot_count and result.items() == range_list(0, slot_count)

  FreeSlots { size: slot_count, partners: List<Size>.filled_by(slot_count, slot => slot) }
}

// Returns a slot's position in the list, or none if it has been taken.
pub fn FreeSlots.find(self, slot: Size) -> Size? {
  proved require slot < @slot_count()
  claim every at, item in @items() { (result == at) == (item == slot) }
  claim result == @items().find(slot)

  at = @partners[slot]
  if at < @size { at } else { none }
}

// How many steps ahead a loop asks for the memory that it will need. Without that, a frame of a
// million slots takes up to twice as long.
pub const lookahead = 16

// Hints that a slot, or a position, will be needed soon.
pub fn FreeSlots.prefetch(self, at: Size) { @partners.prefetch(at) }

// Takes the slot at a position, and returns it.
pub fn FreeSlots.swap_remove(edit self, at: Size) -> Size {
  require at < @size

  claim result == (old self).items()[at] and result < @slot_count()
  claim @items() == swap_removed((old self).items(), at)
  claim @slot_count() == (old self).slot_count()

  end = @size - 1
  slot = @partners[at]
  last = @partners[end]
  @partners[slot] = slot
  @partners[end] = end
  if at < end {
    @partners[at] = last
    @partners[last] = at
  }

  @size = end
  slot
}

// Frees every slot, in time that's in proportion to the number that were taken.
pub fn FreeSlots.refill(edit self) {
  claim @slot_count() == (old self).slot_count() and @items() == range_list(0, @slot_count())

  for slot in @size..@partners.size {
    if @partners.get(slot + lookahead) is some(coming) { @partners.prefetch(coming) }
    partner = @partners[slot]
    @partners[partner] = partner
    @partners[slot] = slot
  }

  @size = @partners.size
}
