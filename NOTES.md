# Notes

## Open questions about the spec
1. **Falling back "in the same order" undoes much of "hops unpredictably to eavesdroppers".** Over a
   third of a full frame's nodes lose, and they take the free slots one after another, in an order
   that needs no key. With 256 slots, jamming the slot after the second last node's hits the last
   node in about 15% of frames, where chance is 0.4%. More slots don't help, and nor would falling
   back from slot 0. If the losers took the free slots in a keyed shuffle, it would be down to
   chance, but their order would no longer show in their slots, and every end would have to be
   updated at once. Which matters more? Today the order is kept.

## Rules that must always hold
1. No two nodes are given the same slot in a frame, and no node is given two.
2. Nobody is given a slot that the frame doesn't have.
3. While the registered set stays the same, no node goes more than nodes ÷ slots frames, rounded up,
   without a slot. That's the set's bound. Whatever an operator asks of a running station, no wait
   spans more than one change, so none is over (old bound − 1) + (new bound − 1) frames.
4. Two ends with the same key, slot count and registered set agree on every frame, whatever each
   did before. Agreement comes before the bound.
5. Of the nodes admitted to a frame that want the same slot, the one that has waited longest gets
   it, and a tie goes to the lowest id. The others take the free slots in the same order. The
   wait that counts is the one that all ends can work out, which just after a change isn't yet the
   real one.
6. Only registered nodes get slots, and no slot is idle while a node waits.
7. Working out a frame never allocates or frees memory.

## Other rules
- The spec's "fair rotation" is that a frame admits only as many nodes as it has slots, from those
  that have waited longest. Contests are then settled among those.
- In the first nodes ÷ slots frames from frame 0, rounded down, a tie for a turn can go to a higher
  id. With ids 1 to 4 and two slots, frame 0 admits 1 and 3.
- If the nodes outnumber the slots and don't divide evenly among them, the lower ids wait one frame
  less between turns, as "ties go to the lowest id" implies.
- A station's change takes effect in its next frame. Until then, its assignment is still that of the
  frame that was run, and may name a node that has been removed.
- Changes that cancel out between two frames still count as a change, so the set has to stand for
  its bound again.
- A node that's removed and registered again starts waiting from 0, as all nodes do at a new station.
- An id that's repeated in the list given to a new schedule counts once.
- Frame numbers don't wrap, as that would repeat the hops. `advance` fails at frame 2^63 - 1.
