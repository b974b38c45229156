type FewSlots = Int where 1 <= it <= 9
type Step = remove(u8) | refill

test "it behaves as a plain list does" (slot_count: FewSlots, steps: List<Step>) {
  all = List.filled_by(slot_count, slot => slot)
  var free = FreeSlots(slot_count), plain = copy all
  for step in steps {
    match step {
      :remove(n) => if plain.size > 0 {
        at = n % plain.size
        expect free.swap_remove(at) == plain.swap_remove(at)
      }
      :refill => {
        free.refill()
        plain = copy all
      }
    }

    expect free.size == plain.size
    for slot in all { expect free.find(slot) == plain.find(slot) }
  }
}
