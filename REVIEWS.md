# Reviews

## 2027-01-07, at f1f97c6: no bug found
Everything was tried from a separate program that added the package as README.md says.

- README.md's three examples run, and do what it says. A caller can't read or print a schedule's key.
- 4,000 random histories (1.6 million calls) matched a Python model with its own SipHash: owners,
  waits, frames left, bookings, cancellations, each error, each notice's bytes and each follower's
  answer. They had 1 to 40 slots, empty sets, repeated ids, ids up to 2^64 − 1, frames up to the last,
  changes that cancel out, restarts, and notices that were lost, late, repeated, cut short or damaged.
- A million nodes, with ids in eight patterns (ascending, descending, scattered, equal in their low
  bits and so on): booking them took at most 0.3 s, replacing them all 1.7 s, and cancelling that
  0.2 s. Frames were timed at 1 to 4 million slots.

### For the owner to decide
README.md or NOTES.md names each of these gaps, and each could hurt a user. The worst is first. The key
is 16 bytes of 42, and a small station has 2 slots and nodes 1 to 5.

1. **A restart inside the cover gives followers wrong frames, with no warning.** A follower accepts a
   small station's full notice for frames 0 to 9. The station restarts at frame 3 with 6 in place of 5.
   The follower ignores its full notice for 5 frames, and gives 5, 2 for frame 5, where the station
   gives 6, 2. README.md warns of it, but its first table says only to "pass the frame that the nodes
   have reached", which is what was done here.
2. **One notice that's too long freezes the set.** After `short_notice(Int.max_value())`, every booking
   fails as out of frames, and every direct change as too soon, even a removal. There's no later frame
   to restart at. Should a station have a limit on cover?
3. **With a rolling cover, there may be one frame in which to cancel.** A small station gives a notice
   for 10 frames, books 6 in for frame 10, runs frame 0, and gives another for 10 frames. Cancelling
   frame 10 then fails as `AlreadyCovered`, nine frames ahead of it. The refusal keeps followers right.
   But it names no ids, so the operator is back to remembering them and waiting a whole bound, which
   is what the ticket set out to end.
4. **Cancelling a covered change whose ids cancel out can leave a trace.** A small station runs frame
   0, books 8 in and out (frame 3), gives a notice for 3 frames, books 6 in (frame 6), and cancels
   frame 3. Booking 7 in then gives frame 6. Had the first booking never been made, 6 and 7 would both
   get frame 4. Here the ticket's "other frames stay" and "exactly as if" can't both hold.
5. **Booking a node out and in for one frame hides its wait.** A small station runs frame 0, and books
   3 out and then in. After frame 2, node 3's waiting time is 0, though it was registered throughout
   and missed frames 1 and 2. The ticket's case 3 asks for this.

Also seen: a follower rebuilds the set for each pending change whenever it accepts a full notice, even
if it's in step. With a million nodes, that took 44 ms with one change pending, and 1.2 s with 100.
README.md says only that the time is in proportion to the nodes.

## 2027-01-07, at d8f18f3: a second review, no bug found
This one looked where the first didn't, again from separate programs.

- Every history of up to 8 accepted calls (frames, bookings and direct changes of two ids,
  cancellations and notices) was run at six stations of 1 to 3 slots and 0 to 5 nodes, one of them near
  the last frame. That's 25 million histories. Followers that heard any subset of the notices never gave
  a wrong frame, and ignored each late one. After 2 million cancellations, the station matched a twin
  that never made those bookings, for 10 more frames. Histories with gap 4 above had no twin.
- A station's own `schedule.nodes` as a booking's list, a notice at each alignment in a buffer, one sent
  twice in a buffer (invalid), and one whose ids are another notice's words were all handled rightly.
- Over 400,000 frames at three sizes, a node's slot showed no link to its last one, or to its slot under
  a key that's one bit different.
- A caller can claim `never allocates` and `never frees` of its own frame code, at a schedule, a station
  and a follower, and `stet release` of that caller passes. The demo and the benchmark run.
- JavaScript builds and other processors weren't tried.

### For the owner to decide
README.md names these gaps too. The worst is first, and the key and the small station are as above.

6. **Any node can take over every follower for good,** since each has the key. A follower accepts a small
   station's full notice for 10 frames, and then the words 0, 2^63 − 2, 1, 1, 5 with their tag. It
   ignores the station's next full notice, and no later one can reach further. For frame 0 it gives idle,
   5, where the station gives 1, 3. Only a new `Follower` recovers. Such a notice of 304 KB, with 20,000
   nodes and 6,000 changes, also makes a follower take 920 MB.
7. **A restart at frame 0 lets someone with no key do the like.** A small station gives a full notice for
   1,000 frames, and restarts at the default frame with 6 in place of 5. A new follower accepts its full
   notice for 10 frames, and then a recording of the old one. It ignores the station's next notice, and
   gives 5, 2 for frame 5, where the station gives 6, 2. This is gap 1, but new followers aren't safe.
8. **A restart drops a removal that was promised, even past the cover.** A small station runs frame 0,
   books 5 out (frame 3), and gives a full notice for 10 frames. It restarts at frame 11 from its
   `schedule`, and node 5 has a slot in that frame. Followers are out of step until a full notice, which
   puts 5 back. README.md says to restart with the set that they last knew, but a station has no call
   that lists that set or its bookings.
9. **Restarts that change the set bring back starving, and the waiting times hide it.** A station has 16
   slots and nodes 1 to 1,000. It restarts every 30 frames, and registers or removes node 0 each time.
   In 5,000 frames, a node waits 692, while no reported wait is over 30. With a restart before each
   frame, 217 nodes never get a slot.
10. **A jammer with no key can silence one node cheaply.** With 16 slots and nodes 1 to 1,000, node 1
    transmits just in frames 0, 62, 124 and so on, under any key. Jamming 1.6% of the frames is enough,
    and a full notice gives a listener the ids to work that out for any node.
11. **Booking ids one at a time takes quadratic time,** about ten times that of `register`. At an empty
    station with 256 slots, 100,000 bookings took 23 s and 200,000 took 103 s. At a million nodes each
    takes 4 ms, which an operator who books each node as it asks will pay.
12. **A long cover with steady changes is heavy for a low-power node.** With 4,096 slots, 4,000 nodes, a
    cover of 10,000 frames and one node replaced in each frame, a short notice reaches 320 KB, and a
    station and one follower take 1 GB together. A follower can't set a limit on that.
