# uplink
A Stet package that lets a radio network's base station and nodes agree on who transmits in each
uplink slot, without sending a schedule. Each end works out a frame from a secret key, the frame
number and the set of registered nodes.

Add it to a program with `stet add DIR radio/uplink`, where DIR is this folder.

```stet
import radio/uplink { Assignment, Key, Schedule, Station }

fn main() {
  key: Key = [42; 16]  // Use 16 secret, random bytes.

  // At the base station.
  var station = Station(Schedule(key, slot_count: 2, nodes: [11, 12]))
  station.register(13)
  frame = station.advance()
  for slot, owner in station.assignment.owners {
    if owner is some(node) { Console.print("slot {slot} is node {node}'s") }
  }

  for wait in station.waiting_times() { Console.print("node {wait.node} has waited {wait.frames}") }

  // At node 11. Make these once, and no frame allocates.
  schedule = Schedule(key, slot_count: 2, nodes: [13, 12, 11])
  var assignment = Assignment(schedule.slot_count)

  schedule.assign(frame, edit assignment)
  if assignment.slot_of(11) is some(slot) { Console.print("node 11 transmits in slot {slot}") }
}
```

**Every end has to make a registration or a removal between the same two frames.** Over a lossy link,
use [bookings and notices](#bookings-and-notices), which see to that. If you keep a plain schedule at
each node instead, telling it is up to you, and **a station can refuse a change that a schedule would
accept, so only pass on those that it accepts.** demo/main.stet shows such a change, and
`stet build demo/main.stet -o tmp/demo` builds it. Either way, you keep the frame numbers in step.

| Call | What it does |
|-|-|
| `Schedule(key, slot_count, nodes)` | Holds what every end has to share. An id is a u64. |
| `schedule.register(id)`, `remove(id)` | Changes the set at any time, or fails with a `RosterError` if the id is already in it, or isn't. |
| `schedule.assign(frame, edit assignment)` | Works out any frame. It panics if the assignment was made for another slot count. |
| `schedule.owners_of(frame)` | The same, as a new list. |
| `schedule.has_turn(id, frame)` | Says whether a node has a slot, with no hashing, so that it can sleep if not. |
| `schedule.preferred_slot(id, frame)` | The slot that a node asks for. |
| `assignment.owners`, `slot_of(id)` | Each slot's owner, or one node's slot. |
| `Station(schedule, first_frame, longest_cover)` | Adds a frame counter and waiting times. The longest cover is the most frames that a notice may be for: 10,000 by default, and at least 1. The first frame is 0 by default. After a restart, [resume](#restarting-a-station) instead. |
| `station.register(id)`, `remove(id)` | As on a schedule, but a change that's otherwise valid fails with `TooSoon { frames_left }` unless a booking would take effect at the next frame. |
| `station.frames_until_change()` | How many more frames must run before a booking would take effect. It's 0 when a direct change would be accepted. |
| `station.advance()` | Runs the next frame into `station.assignment`, and returns its number. Then it brings in any change that's booked for the frame after. |
| `station.waiting_time(id)`, `waiting_times()` | Frames since a node's last slot, or since it was registered or the station was first made, if that's later. |

## Bookings and notices
The operator books changes ahead, and the station broadcasts notices, each of which promises who is
registered in some frames. A node keeps a `Follower`, which works out those frames and no others.

```stet
import radio/uplink { Follower, Key, Schedule, Station }

fn main() {
  key: Key = [42; 16]

  // At the base station. Send a short notice often, and a full one now and then.
  var station = Station(Schedule(key, slot_count: 2, nodes: [11, 12]))
  full = station.full_notice(10)
  joins_at = station.book(register: [13], remove: [12])  // That's frame 10.
  short = station.short_notice(20)

  // At node 13. It mustn't transmit in a frame that it doesn't know.
  var follower = Follower(key, slot_count: 2)
  for bytes in [full, short] {
    _ = follower.hear(bytes) catch refusal { Console.print("{refusal}") }
  }

  has_turn = follower.has_turn(13, joins_at) catch _ { return }
  if has_turn { Console.print("node 13 transmits in frame {joins_at}") }
}
```

| Call | What it does |
|-|-|
| `station.book(register, remove)` | Books a change, and returns the frame at which it takes effect by itself. The ids are checked in order, against the set as earlier bookings leave it, and the first `RosterError` refuses them all. It fails with `OutOfFrames` if that frame could never run. |
| `station.cancel(frame)` | [Cancels](#cancelling-a-change) all the bookings for a frame, and returns the ids that they would have `registered` and `removed`. It fails with `NothingBooked` or `AlreadyCovered`. |
| `station.short_notice(frames)`, `full_notice(frames)` | Returns bytes to broadcast. They cover at least 1 frame, from the next on. Cover reaches as far as any earlier notice's, and stops at the last frame that can run, 2^63 − 2. A notice for more frames than `station.longest_cover` fails with `TooLong { limit }`, before any other failure. |
| `station.last_covered` | The last frame that any notice has covered, or none. |
| `Follower(key, slot_count)` | A node's end. It knows no frame until it accepts a full notice. |
| `follower.hear(bytes)` | Returns `:accepted`, or `:ignored` if the notice reaches no further than one that it accepted. It fails with `Invalid` if the bytes are damaged, or from another key or slot count. It fails with `OutOfStep` for a short notice if it has missed a change, or has had no full one. A refusal changes nothing. |
| `follower.assign(frame, edit assignment)`, `has_turn(id, frame)`, `owners_of(frame)` | As on a schedule, for the frames that its latest accepted notice covers. For any other they fail with `UnknownFrame`. |

A booking gets the earliest frame that hasn't run, isn't covered, isn't before an earlier booking's,
and keeps to the [spacing rule](#how-long-a-node-waits). Bookings for the same frame are one change.
**A notice can't be taken back, so a long cover holds off every change, even a removal.** Make the
station with a `longest_cover` that you could bear to wait out.

Booking one id takes about as long as registering it directly, though the first booking for a later
frame also copies the set, which is a few milliseconds at a million nodes. A booking of several ids
takes time in proportion to the nodes, however many it has: a million take 0.2 s. A full notice and a
station's frame that brings in a change take such time too, as does the first short notice that needs
a new set, at each end. Other short notices take time in proportion to their size.

So that no frame allocates, each change that's still to come holds a whole set. That's 16 bytes a node
at the station, which frees them at its first booking or notice after the change. It's 8 at a
follower, which also keeps the set that its notice starts from.

### Cancelling a change
Give `cancel` the frame that the booking answered with. All the bookings for that frame go, and the
station goes on as if they had never been made. Only the last waiting change can be cancelled, as
any before it are covered.

```stet
import radio/uplink { AlreadyCovered, NothingBooked, Schedule, Station }

fn main() {
  var station = Station(Schedule([42; 16], slot_count: 2, nodes: [1, 2, 3, 4, 5]))
  _ = station.advance()
  frame = station.book(register: [6], remove: [1])  // That should have removed node 2.

  cancelled = station.cancel(frame) catch refusal {
    match refusal {
      NothingBooked(_) => Console.print("no change is waiting for frame {frame}")
      // The nodes may have heard, so undo it with a later change.
      AlreadyCovered(late) => _ = station.book(register: late.removed, remove: late.registered)
    }

    return
  }

  Console.print("{cancelled.registered} won't join, and {cancelled.removed} won't leave")
  _ = station.book(register: cancelled.registered, remove: [2])
}
```

Both lists ascend, and ids that cancel out are in neither. A cancellation searches the set for each of
the change's ids, which takes 0.15 s for two million. One that fails changes nothing.

| Failure | Why |
|-|-|
| `NothingBooked { frame }` | No change is waiting for that frame. None was booked, it was cancelled already, or the station has brought it in, as it has any change for the next frame. |
| `AlreadyCovered { frame, registered, removed }` | A notice has covered the frame, so followers may make the change whatever the station does, and later bookings may have been put off for it. The lists are those that a cancellation would have answered with, and are both empty if the ids all cancel out. |

**So cancel before a notice's cover reaches the frame.** If you keep a steady cover ahead, a booking
often gets the first frame past it, which the notice after the next frame will cover.

### A notice's bytes
A notice is a row of words, each an unsigned 64-bit number in eight little-endian bytes. Its *starting
set* is that of the frame before its first. If the station has run no frame, that's the set that it
was made with.

| Words | What they hold |
|-|-|
| 2 | The first frame covered, and the last. |
| 1 | 0 for a short notice, or 1 for a full one. |
| 1, if short | The starting set's fingerprint: H(`uplink set`, its ids in ascending order). |
| 1 + n, if full | The starting set's size n, and then its ids in ascending order. |
| 2 + k for each change | The frame at which it takes effect, a count k of at least 1, and k ids in ascending order. Each id is removed if it was registered in the frame before, and is otherwise registered. |
| 1 | The tag: H(`uplink notice`, all the words before it). |

The changes are those in the covered frames, in order, with at most one for a frame. Ids that cancel
out are left out, and so is a change that has no others. A short notice thus has 40 bytes, plus 16 for
each change and 8 for each of its ids. Bytes that break any of this are invalid, as is a last frame
that's before the first or can't run.

H(label, words) is SipHash-2-4, with the network's key, of the label in ASCII, padded with spaces to
16 bytes, then the slot count as a word, and then the words. That's at least 24 bytes, and slots come
from hashes of 16 and 17, so a notice says nothing about slots, as far as the hash is random. It
doesn't hide ids, and anyone who has the key can make one.

A follower accepts a short notice if the fingerprint is that of its own set for the frame before the
notice's first. For a frame past its cover, it uses its last set.

For example, take a key of 16 bytes of 42, two slots and nodes 1 to 5.

| Notice | Words |
|-|-|
| Full, for frames 0 to 9 | 0, 9, 1, 5, 1, 2, 3, 4, 5, 0xafaa90cc58ae2ae2 |
| Short, for frames 5 to 10, with node 6 joining at 10 | 5, 10, 0, 0xded457d0127213b6, 10, 1, 6, 0x2efb23ca5a849ae2 |

## Restarting a station
Save the station as bytes, and resume from them at the frame that the nodes have reached, whether
that's covered or not. It goes on exactly as if it had run all along, with no other call.

```stet
import io
import radio/uplink { Key, Schedule, Station }

fn main() {
  key: Key = [42; 16]
  var station = Station(Schedule(key, slot_count: 2, nodes: [1, 2, 3, 4, 5]))
  _ = station.advance()
  _ = station.book(remove: [5])  // That's frame 3.
  notice = station.full_notice(10)
  io.save("station", station.save())
  Console.print("now it's safe to broadcast those {notice.size} bytes")

  // After a restart, when the nodes have reached frame 11. Node 5 has gone.
  resumed = Station.resume(io.read("station"), key, slot_count: 2, frame: 11)
  Console.print("{resumed.schedule.nodes}")
}
```

| Call | What it does |
|-|-|
| `station.save()` | Returns bytes that hold the set, the waits, the waiting changes, the cover and the longest cover. It changes nothing. |
| `Station.resume(saved, key, slot_count, frame)` | Returns the station with `frame` as its next, and an idle assignment. It fails with `InvalidSave` if the bytes are damaged, aren't a save, or are from another key or slot count. Otherwise it fails with `TooEarly { next_frame }` if `frame` is before the saved station's next. |

**Save after each call that changes a promise, and have the bytes on disk before you tell anyone.**
Those calls are an accepted registration, removal, booking or cancellation, and a notice that moves
`last_covered`. Frames need no save, even one that brings in a change, and nor does a notice that
stays inside the saved cover. So to save less often, cover further now and then.

**A stale save loses whatever was asked after it, and `resume` can't tell.** Later bookings and
changes are forgotten, so a removed node gets slots again, and a cancelled change comes back. Later
cover is forgotten too. Followers that heard it may then work out frames with another set, and
transmit over other nodes with no warning, until it ends.

**A new station knows of no earlier promise,** so it has all those risks. It also loses the waits, and
[when its set last changed](#how-long-a-node-waits). If you have no good save, start one past the last
frame that any notice may have covered, and never back at frame 0, where old notices could be replayed.
Followers stay in step if it has the set that they last knew, and otherwise need a full notice.

A save holds no key and gives away no slot, though it doesn't hide ids or waits. It ends with a keyed
tag, like a notice's but with the label `uplink save`. Any node has the key to forge that, so keep
saves where only the operator can write.

Saving and resuming each take time in proportion to the nodes, for the present set and for each waiting
change, however many frames are skipped. Together they take under 0.1 s for a million nodes and one
change. Resuming also makes an assignment. A save has at most about 16 bytes a node, plus its changes'
ids.

## How a frame is worked out
1. **Rotation.** The ids, in ascending order, are cut into one team for each slot. The teams are as
   equal as they can be, with the small ones first. Frame f admits member f mod size of each team.
2. **Preference.** Each admitted node wants slot h mod slots, where h is SipHash-2-4 of the frame
   number and then its id, as eight little-endian bytes each.
3. **Contests.** The nodes are ordered by longest wait, and then lowest id. A slot goes to the first
   that wants it. So that all ends agree, the wait that's used here is the one that a node would
   have if the present set had been registered since frame 0. For an admitted node, that's its
   team's size − 1, or f if that's less.
4. **Free slots.** A list starts as 0, 1, 2 and so on, up to the last slot. Whenever a slot is taken
   out of it, the list's last item moves into the gap, and no other item moves. The winners take
   their slots out first, in the order of step 3.
5. **Fallback.** Then each loser, in the order of step 3, takes out the slot at position d mod the
   list's present length, counting from 0. Here d is SipHash-2-4 of 17 bytes: the 16 of step 2, and
   then a byte whose value is 1.

Both hashes use the same key, and each is an unsigned 64-bit number.

For example, take a key of 16 bytes of 42, five slots, nodes 1 to 4 and frame 6. Nodes 1, 2 and 3
want slot 4, and node 4 wants slot 1.

| Node | d | Position | Slot | The list afterward |
|-|-|-|-|-|
| 1 | It wins | 4 | 4 | 0, 1, 2, 3 |
| 4 | It wins | 1 | 1 | 0, 3, 2 |
| 2 | 0x58aa3da3ea054f5b | 0 | 0 | 2, 3 |
| 3 | 0xc3bfc084fbb154ef | 1 | 3 | 2 |

No step favors any slot, so to a listener with no key, every way of placing a frame's nodes is
equally likely, as far as the hash is random. The key doesn't hide which frames a node will be in.

A frame takes about 45 ns a slot on a server's core, as measured by bench/main.stet: 11 µs for 256
slots and 10,000 nodes, and 85 ms for a million slots and ten million nodes. A registration or a
removal takes time in proportion to the number of nodes, so pass a large set to `Schedule` at once: a
million nodes take 50 ms that way, and minutes one by one. `slot_of` searches the slots, so to
read a whole frame, use `owners`.

## How long a node waits
A set's *bound* is nodes ÷ slots, rounded up. A change reshuffles the teams, so a node whose turn
was next can find that it has just passed. Registrations and removals that are made between the same
two frames count as one change.

| Changes | Longest wait, in frames without a slot | 1,000 nodes, 16 slots |
|-|-|-|
| None | bound − 1 | 62 |
| One during the wait | (old bound − 1) + (new bound − 1) | 124 |

Such waits really occur. So that none spans a second change, **a station that has run a frame with
its present set refuses changes until that set has stood for its bound.** There's no override, even
for a removal. So book your changes, or keep them until `frames_until_change()` is 0 and make them
together. A booked set has to stand for its bound too.

A resumed station keeps to that rule, and counts the frames that it was down for as if it had run them.
A new station doesn't know when its set last changed. It accepts changes before its first frame, and
then counts the set's bound from that frame. So each change that's made by starting a new station can
add up to another bound − 1 frames to a wait.

## What's proved
These hold for every key, slot count, set and frame. Those about a station end if it's replaced by a
new one or from a stale save, and those about a follower assume that it has its station's key and slot
count.

**Frames**
- A slot has at most one owner. A node has at most one slot, whose number is below the slot count.
- Only registered nodes get slots, exactly when `has_turn` says so, and no slot is idle while a node
  waits.
- Ends with the same key, slot count and set get the same assignment, whatever they did before. So
  two such nodes that each work out their own slot never collide.
- If nothing is booked, a node that makes the same changes as its station, between the same frames,
  agrees with it on every frame.
- A frame follows [steps 1 to 5](#how-a-frame-is-worked-out) exactly: the teams and their turns, what
  is hashed, who wins each contest, and which free slot each loser takes. The list that a loser draws
  from has each free slot once, and no other.

**Waits**
- While the set stays the same, a registered node has a slot in any run of frames that's as long as
  the bound.
- Whatever is asked of a station, no wait spans more than one change, or is longer than
  [the table](#how-long-a-node-waits) says.
- A station's waiting times count the frames that each node has really missed, across changes too.
  A count starts again from 0 at a new station, or if the node is removed and registered again, even
  for the same frame. The frames that a resumed station skips count as run.
- Turns and contests go by step 3's wait. By that measure, no node that's left out of a frame has
  waited longer than one that's admitted. A tie for a turn goes to the lower id, except in the first
  nodes ÷ slots frames from frame 0.
- Step 3's wait is a node's real wait once it has had a slot since the last change or new station, or
  if there has been neither since frame 0. **For up to a bound's frames after a change, a node can lose
  a contest, or a turn, to one that has really waited less.**

**Changes**
- A booking is refused exactly when an id is wrong or its frame could never run. Otherwise it gets the
  [earliest frame that's allowed](#bookings-and-notices), and changes the set from that frame on.
- A direct change with a valid id is refused exactly when a booking wouldn't get the next frame.
  `frames_until_change` gives the frames that are left, up to 2^63 − 1.
- A cancellation fails as `NothingBooked` exactly when no change is waiting for the frame. It fails as
  `AlreadyCovered` exactly when one is, and the frame is covered.
- Any other cancellation undoes just that change, and answers with the ids that it would have
  registered and removed, in ascending order. No later change is waiting, and the earlier ones, the
  present waits and the cover stay as they were. An `AlreadyCovered` has the same two lists.
- If you book a new change and cancel it, with no frame or notice in between, the station is as it was.
- A booking, a direct change or a cancellation that's refused changes nothing.

**Notices and followers**
- A notice covers the frames that were asked for, or as far as an earlier notice did, up to the last
  frame that can run. It reads back as it was written, and gives the station's set for each of them.
- A notice fails as `TooLong`, with the limit, exactly when it's for more frames than the longest
  cover. A refused notice changes nothing, and cover never reaches further ahead than that limit.
- A station never changes the set of a covered frame.
- A follower knows just the frames of its latest accepted notice. A notice that it ignores or refuses
  changes nothing.
- Once a follower accepts a station's full notice, it works out those frames as the station does,
  whatever it heard before.
- So it does after a short notice, if it held the set that the notice starts from. **That it refuses
  a short notice when it holds another set is only tested,** and relies on the two sets' fingerprints
  being different.
- A follower that starts from a full notice, and then hears notices in order that leave no frame
  uncovered, refuses none of them.

**Restarts**
- Any station's save resumes, with its key and slot count, at its next frame or any later one. At an
  earlier one it fails as `TooEarly`.
- The resumed station has the same set, waits, frame of the last change, waiting changes, cover and
  longest cover as the saved one would have, had it run to that frame. Its notices start from the same
  set, and its assignment is idle.

**Memory and panics**
- `assign`, `has_turn`, `slot_of` and `advance` never allocate or free memory, at a follower too, and
  even at a change. The compiler checks that in this package's native build, but not again in your
  program, or for JavaScript.
- Every call ends, and none panics unless memory runs out or a check below fails.

The proofs take std's `siphash` as it is. That the slots can't be predicted, and that a notice can't
be forged or give them away, rests on SipHash and on the key's secrecy, and isn't proved. Nor can the
package tell whether your ends really have the same frame number, or whether your plain schedules
have the same key and set.

## What's checked at run time
An assignment's size, and the ranges of slot counts, frame counts and frame numbers, are the caller's
to get right. A wrong one panics.

## What's only tested
- That the hash is standard SipHash-2-4, by one of its test vectors.
- That the waits in the table are reached, so that its limits can't be lowered (station.tests).
- That every way of placing a frame's nodes is equally likely. That's counted exactly over all
  preferences and draws, for three networks of up to five slots. With the real hash, it's sampled
  over frames and over keys at such sizes, and for the gaps between the last three of 256 nodes.
- That a frame's time stays in proportion to its slots, at a million slots (test/large.stet).
- That short notices and a follower's frames stay fast at a million nodes (test/large_notices.stet).
- That bookings of one id each take at most three times as long as direct changes, over runs of
  thousands (test/single_bookings.stet).
- Which error a refused direct change gives, which id a refused booking names, and the number in a
  `TooSoon` or a `TooEarly`.
- That a cancelled change leaves no trace when frames or notices came between its booking and its
  cancellation, and that cancelling stays fast at a million nodes.
- A notice's exact bytes and its size, what goes into its tag and its fingerprint, and that one which
  is damaged or from another network is invalid.
- That a follower which has missed no change accepts a short notice after a gap or a restart.
- That a save which is damaged, impossible or from another network is invalid, that a save and a notice
  can't pass for each other, and that nothing in a save but its tag depends on the key.
- That resuming stays fast at a million nodes, and at frame 2^62 (test/large_restart.stet).

In case a claim misstates a rule, frames are also compared with a plain model (model.tests), at up
to 257 slots and up to the last frame that a station can run. Bookings, cancellations, notices and
followers are compared with another (plan_model.tests), with notices lost, late and repeated, and the
station resumed at any step.
