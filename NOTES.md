# Notes

## Rules that must always hold
1. No two nodes are given the same slot in a frame, and no node is given two.
2. Nobody is given a slot that the frame doesn't have.
3. While the registered set stays the same, no node goes more than nodes ÷ slots frames, rounded up,
   without a slot. That's the set's bound. Whatever an operator asks of a running or resumed
   station, directly or by booking, no wait spans more than one change, so none is over
   (old bound − 1) + (new bound − 1) frames.
4. Two ends with the same key, slot count and registered set agree on every frame, whatever each
   did before. Agreement comes before the bound.
5. Of the nodes admitted to a frame that want the same slot, the one that has waited longest gets
   it, and a tie goes to the lowest id. The others choose free slots in the same order, which is
   an order of choosing and not of slots. The wait that counts is the one that all ends can work
   out, which just after a change isn't yet the real one.
6. Only registered nodes get slots, and no slot is idle while a node waits.
7. Working out a frame never allocates or frees memory, at either end, even at a change. It takes
   time in proportion to its slots, but a station's frame that brings in a booked change may take
   time in proportion to the nodes.
8. To someone without the key, every way of placing a frame's nodes in its slots is equally likely,
   as far as the hash is random. Notices tell such a listener nothing about slots.
9. Once a notice has covered a frame, a station never changes who is registered in it, even after
   it resumes from its latest save.
10. Whatever notices are lost, late, repeated, reordered or tampered with, a follower either works
    out a frame exactly as its station does, or says that it doesn't know, as far as the hash is
    sound.
11. A follower that starts from a full notice, and then hears notices in order that leave no frame
    uncovered, is never out of step.
12. A booking, a cancellation or a notice that's refused changes nothing.
13. After any accepted cancellation, a station goes on exactly as if the bookings for that frame had
    never been made, in its frames, waiting times, frames left, later bookings and notices.
14. Cover never reaches more frames ahead than the station's longest cover.
15. A resumed station goes on exactly as the saved one would have, had it run to that frame with no
    other call: in its frames, waiting times, frames left, bookings, cancellations, longest cover and
    notices.
16. A save holds no key and gives away no slot, and saving changes nothing.

## Other rules
- The spec's "fair rotation" is that a frame admits only as many nodes as it has slots, from those
  that have waited longest. Contests are then settled among those.
- In the first nodes ÷ slots frames from frame 0, rounded down, a tie for a turn can go to a higher
  id. With ids 1 to 4 and two slots, frame 0 admits 1 and 3.
- If the nodes outnumber the slots and don't divide evenly among them, the lower ids wait one frame
  less between turns, as "ties go to the lowest id" implies.
- A station shows a change, direct or booked, before the frame at which it takes effect. Until that
  frame, its assignment is still that of the frame that was run, and may name a node that has been
  removed.
- Changes that cancel out between two frames still count as a change, booked or not, so the set has
  to stand for its bound again. A notice leaves them out.
- Bookings of one id each, for the same frame, together take at most three times as long as making
  those changes directly. The first booking for a later frame may copy the set, and that limit leaves
  the copy out.
- A booking with no ids isn't a change. It only answers with the frame that a booking would get.
- Cancelling a change that has been brought in fails as "nothing booked", even if it's covered.
- A direct change is checked against the present set, and not the booked one. "Already registered"
  and "isn't registered" come before "too soon", and before a booking's running out of frames.
- A node that's removed and registered again starts waiting from 0, even by two bookings for the same
  frame, as all nodes do at a new station.
- A notice is too long by the frames that were asked for, even if the frame numbers would have run
  out first.
- A resumed station counts the frames that it was down for as run, so waiting times leave out the
  slots that nodes lost then.
- A station can resume at frame 2^63 - 1, though it can't run it.
- A follower whose missed changes cancel out accepts a short notice.
- A follower that doesn't know a frame leaves the assignment as it was.
- An id that's repeated in the list given to a new schedule counts once.
- Frame numbers don't wrap, as that would repeat the hops. `advance` fails at frame 2^63 - 1, and
  so does asking for a notice there.
- A direct change doesn't fail for lack of frames, as a booking does. Its frames left are counted as
  if the numbers went on, and given as 2^63 - 1 if there are more than that.
