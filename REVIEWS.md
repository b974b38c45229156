# Reviews

## 2027-01-07, at f1f97c6: no bug found
Everything was tried from a separate program that added the package as README.md says.

- README.md's three examples run, and do what it says. A caller can't read or print a schedule's key.
- 4,000 random histories (1.6 million calls) matched a Python model with its own SipHash: owners,
  waits, frames left, bookings, cancellations, each error, each notice's bytes and each follower's
  answer. They had 1 to 40 slots, empty sets, repeated ids, ids up to 2^64 − 1, frames up to the last,
  changes that cancel out, restarts, and notices that were lost, late, repeated, cut short or damaged.
- A million nodes, with ids in eight patterns (ascending, descending, scattered, equal in their low
  bits and so on): booking them took at most 0.3 s, replacing them all 1.7 s, and cancelling that
  0.2 s. Frames were timed at 1 to 4 million slots.

### For the owner to decide
README.md or NOTES.md names each of these gaps, and each could hurt a user. The worst is first. The key
is 16 bytes of 42, and a small station has 2 slots and nodes 1 to 5.

1. **A restart inside the cover gives followers wrong frames, with no warning.** A follower accepts a
   small station's full notice for frames 0 to 9. The station restarts at frame 3 with 6 in place of 5.
   The follower ignores its full notice for 5 frames, and gives 5, 2 for frame 5, where the station
   gives 6, 2. README.md warns of it, but its first table says only to "pass the frame that the nodes
   have reached", which is what was done here.
2. **One notice that's too long freezes the set.** After `short_notice(Int.max_value())`, every booking
   fails as out of frames, and every direct change as too soon, even a removal. There's no later frame
   to restart at. Should a station have a limit on cover?
3. **With a rolling cover, there may be one frame in which to cancel.** A small station gives a notice
   for 10 frames, books 6 in for frame 10, runs frame 0, and gives another for 10 frames. Cancelling
   frame 10 then fails as `AlreadyCovered`, nine frames ahead of it. The refusal keeps followers right.
   But it names no ids, so the operator is back to remembering them and waiting a whole bound, which
   is what the ticket set out to end.
4. **Cancelling a covered change whose ids cancel out can leave a trace.** A small station runs frame
   0, books 8 in and out (frame 3), gives a notice for 3 frames, books 6 in (frame 6), and cancels
   frame 3. Booking 7 in then gives frame 6. Had the first booking never been made, 6 and 7 would both
   get frame 4. Here the ticket's "other frames stay" and "exactly as if" can't both hold.
5. **Booking a node out and in for one frame hides its wait.** A small station runs frame 0, and books
   3 out and then in. After frame 2, node 3's waiting time is 0, though it was registered throughout
   and missed frames 1 and 2. The ticket's case 3 asks for this.

Also seen: a follower rebuilds the set for each pending change whenever it accepts a full notice, even
if it's in step. With a million nodes, that took 44 ms with one change pending, and 1.2 s with 100.
README.md says only that the time is in proportion to the nodes.
