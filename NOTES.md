# Notes

## Rules that must always hold
1. In a frame, each slot has at most one owner and each node at most one slot, which the frame has.
   Only registered nodes get slots, and no slot is idle while a node waits.
2. While the registered set stays the same, no node goes more than nodes ÷ slots frames, rounded up,
   without a slot. That's the set's bound. Whatever an operator asks of a running or resumed
   station, directly or by booking, no wait spans more than one change, so none is over
   (old bound − 1) + (new bound − 1) frames.
3. Two ends with the same key, slot count and registered set agree on every frame, whatever each
   did before. Agreement comes before the bound.
4. Of the nodes admitted to a frame that want the same slot, the one that has waited longest gets
   it, and a tie goes to the lowest id. The others choose free slots in the same order, which is
   an order of choosing and not of slots. The wait that counts is the one that all ends can work
   out, which just after a change isn't yet the real one.
5. Working out a frame never allocates or frees memory, at either end, even at a change. It takes
   time in proportion to its slots, but a station's frame that brings in a booked change may take
   time in proportion to the nodes.
6. To someone without the key, every way of placing a frame's nodes in its slots is equally likely,
   as far as the hash is random. Neither a notice nor a save gives away the key or a slot.
7. Once a notice has covered a frame, a station never changes who is registered in it, even after
   it resumes from its latest save. Cover never reaches more frames ahead than the longest cover.
8. Whatever notices are lost, late, repeated, reordered or tampered with, a follower either works
   out a frame exactly as its station does, or says that it doesn't know, as far as the hash is
   sound. If it starts from a full notice, and then hears notices in order that leave no frame
   uncovered, it's never out of step.
9. Saving changes nothing, and nor does a booking, a cancellation or a notice that's refused.
10. After an accepted cancellation, a station goes on exactly as if the bookings for that frame had
    never been made. After resuming, it goes on exactly as the saved one would have, had it run to that
    frame with no other call. Both hold for its frames, waiting times, frames left, bookings,
    cancellations, longest cover and notices.

## Other rules
- The spec's "fair rotation" is that a frame admits only as many nodes as it has slots, and contests
  are settled among those. If the nodes outnumber the slots and don't divide evenly among them, the
  lower ids wait one frame less between turns.
- A station shows a change, direct or booked, before the frame at which it takes effect. Until that
  frame, its assignment is still that of the frame that was run, and may name a node that has been
  removed.
- Changes that cancel out between two frames still count as a change, booked or not, so the set has
  to stand for its bound again. A booking with no ids isn't a change, and only answers with the frame
  that a booking would get.
- A direct change is checked against the present set, and not the booked one.
- A booking's wrong id is reported before its running out of frames.
- A follower whose missed changes cancel out accepts a short notice.
- A follower that doesn't know a frame leaves the assignment as it was.
- An id that's repeated in the list given to a new schedule counts once.
- Frame numbers don't wrap, as that would repeat the hops. A station can resume at frame 2^63 − 1, but
  `advance` fails there, and so does asking for a notice. A direct change never fails for lack of frames,
  and its frames left are counted as if the numbers went on.
