# uplink
This Stet package lets a radio network's base station and its nodes agree on who transmits in each
uplink slot, without sending a schedule. Each end works out a frame from a secret key, the frame
number and the set of registered nodes. The nodes take fair turns, and their slots hop in a way that
a listener without the key can't predict.

The base station keeps a `Station`. Its operator books changes to the set, and it broadcasts
*notices*, each of which promises who is registered in some coming frames. A node keeps a `Follower`,
which works out the frames that it has been promised and no others, so a lost notice can't make it
transmit over another node. You supply the radio, and keep the ends' frame numbers in step.

## A first program
Make a program with `stet new first tool empty`. In its folder, run `stet add DIR radio/uplink`, where
DIR is this package's folder. Then put this in src/main.stet, and run it with `stet run src/main.stet`.

```stet
import radio/uplink { Assignment, Follower, Key, Schedule, Station }

fn main() {
  key: Key = [42; 16]  // Use 16 secret, random bytes.
  var station = Station(Schedule(key, slot_count: 2, nodes: [11, 12]))

  // These are node 13's. Make them once, and working out a frame never allocates.
  var follower = Follower(key, slot_count: 2), assignment = Assignment(2)

  // A follower starts from a full notice, so broadcast one now and then.
  _ = follower.hear(station.full_notice(2))
  joins_at = station.book(register: [13])
  Console.print("node 13 joins at frame {joins_at}")

  for _ in 0..5 {
    // Short notices keep it going. One that's refused changes nothing.
    short = station.short_notice(2)
    _ = follower.hear(short) catch refusal { Console.print("{refusal}") }

    frame = station.advance()
    owners = station.assignment.owners.map(owner => owner.map(node => "{node}") else "idle")

    // A node mustn't transmit in a frame that its follower doesn't know.
    follower.assign(frame, edit assignment) catch _ { continue }
    action = assignment.slot_of(13).map(slot => "transmits in slot {slot}") else "sleeps"
    Console.print("frame {frame} has {owners.join(" and ")}, and node 13 {action}")
  }
}
```

It prints this.

```text
node 13 joins at frame 2
frame 0 has 11 and 12, and node 13 sleeps
frame 1 has 11 and 12, and node 13 sleeps
frame 2 has 12 and 11, and node 13 sleeps
frame 3 has 13 and 11, and node 13 transmits in slot 0
frame 4 has 12 and 11, and node 13 sleeps
```

Before you rely on the package, read [the warnings](#warnings) and
[how to restart a station](#restarting-a-station). The later sections describe
[each call](#the-calls), [its cost](#time-and-memory) and
[how to write your own node](#writing-your-own-node).

## What's proved
These hold for every key, slot count, set and frame. Those about a station end if it's replaced by a
new one or from a stale save, and those about a follower assume that it has its station's key and slot
count.

- **Slots are exclusive.** A slot has at most one owner, and a node has at most one slot, whose number
  is below the slot count. Only registered nodes get slots, exactly when `has_turn` says so, and no
  slot is idle while a node waits.
- **Ends agree.** Two ends with the same key, slot count and set get the same assignment, whatever
  they did before, so two such nodes never collide. If nothing is booked, a plain schedule that makes
  each of its station's changes, between the same frames, agrees with it on every frame.
- **A frame follows [its five steps](#the-steps-of-a-frame) exactly.** By step 3's measure, no node
  that's left out has waited longer than one that's admitted. A tie for a turn goes to the lower id,
  except in the first nodes ÷ slots frames from frame 0.
- **No wait is longer than [the table](#how-long-a-node-waits) says,** or spans more than one change,
  whatever is asked of a station. Its waiting times count the frames that each node has really missed
  since it was last registered, if the frames that a resumed station skips are taken as run.
- **Changes come when they should.** A booking is refused exactly when an id is wrong or its frame
  could never run, and otherwise changes the set from the earliest frame that's allowed. A direct change
  with a valid id is refused exactly when a booking wouldn't get the next frame, and
  `frames_until_change` gives the frames that are left.
- **A cancellation undoes just its own change,** and names that change's ids. It fails exactly as
  [described below](#cancelling-a-change). If you book a new change and cancel it, with no frame or
  notice in between, the station is as it was.
- **A notice's promise is kept.** It covers the frames [described below](#notices-and-followers), reads
  back as it was written and gives the station's set for each frame, which the station never changes
  afterward. It fails as `TooLong` exactly when it's for more frames than the longest cover, and cover
  never reaches further ahead than that.
- **A follower works out frames as its station does,** once it accepts a full notice, whatever it heard
  before. So it does after a short one, if it held the set that the notice starts from. It knows just
  the frames of its latest accepted notice. If it starts from a full notice, and then hears notices in
  order that leave no frame uncovered, it refuses none of them.
- **A save resumes** at its next frame or any later one, and fails as `TooEarly` before that. The
  station then has the set, waits, last change, waiting changes, cover and longest cover that the saved
  one would have had, and its notices start from the same set.
- **A refusal changes nothing,** whether it's of a direct change, a booking, a cancellation or a
  notice. Nor does a notice that a follower ignores or refuses.
- **`assign`, `has_turn`, `slot_of` and `advance` never allocate or free memory,** even at a change.
  The compiler checks that in this package's native build, but not again in your program, or for
  JavaScript.
- **Every call ends.** None panics unless memory runs out, or you pass an assignment that was made for
  another slot count, or a slot count, frame count or frame number that's out of range. Those arguments
  are checked at run time.

The proofs take std's `siphash` as it is. That slots can't be predicted, and that a notice can't be
forged or give them away, rests on SipHash and on the key's secrecy, and isn't proved.

## What's only tested
- **A follower that holds the wrong set refuses a short notice.** That relies on the two sets having
  different fingerprints. One that has missed no change accepts it, even after a gap or a restart.
- The hash is standard SipHash-2-4, by one of its test vectors.
- Every way of placing a frame's nodes is equally likely. That's counted exactly for three networks of
  up to five slots. With the real hash it's sampled at such sizes, and for the last three of 256 nodes.
- The longest waits in the table really occur, so its limits can't be lowered.
- A refused direct change gives the right error, a refused booking names the right id, and a `TooSoon`
  or a `TooEarly` has the right number.
- A cancelled change leaves no trace when frames or notices came between its booking and its
  cancellation.
- A notice has the bytes that are given below. A notice or a save that's damaged, impossible or from
  another network is invalid, and neither can pass for the other. Only a save's tag depends on the key.
- Frames, short notices, bookings, cancellations and resuming stay fast at a million nodes, and bookings
  of one id keep to [their limit](#time-and-memory). The scripts in test/ check that.

In case a claim misstates a rule, the tests also compare the package with two plain models. model.tests
works out frames, and plan_model.tests follows bookings, cancellations and cover, while notices are
lost, late and repeated and the station is resumed at any step.

## Warnings
- **A notice can't be taken back, so a long cover holds off every change, even a removal.** Make the
  station with a `longest_cover` that you could bear to wait out.
- **Every node has the key, so any of them can forge a notice or a save.** One forged notice that
  covers all the frames takes over a follower for good, and only a new `Follower` recovers. Keep saves
  where only the operator can write.
- **A follower can't limit its memory.** A forged notice of 304 KB can make it take 920 MB, and
  [a long cover with steady changes](#time-and-memory) is heavy even without forgery.
- **The key hides a node's slot, but not its frames.** Notices and saves don't hide ids, and the turns
  follow from those. With 1,000 nodes and 16 slots, jamming 1.6% of the frames silences a chosen node.
- **Just after a change, a node can lose a turn or a contest to one that has really waited less.**
  That can last for a [bound](#how-long-a-node-waits)'s frames, because of [step 3](#the-steps-of-a-frame).
- **The package can't tell whether your ends have the same frame number,** or whether your plain
  schedules have the same key and set.

## Restarting a station
Save the station as bytes, and resume from them at the frame that the nodes have reached, whether
that's covered or not. It goes on as if it had run all along, with no other call, and with an idle
assignment. So its waiting times leave out the slots that nodes lost while it was down.

```stet
import io
import radio/uplink { Key, Schedule, Station }

fn main() {
  key: Key = [42; 16]
  var station = Station(Schedule(key, slot_count: 2, nodes: [1, 2, 3, 4, 5]))
  _ = station.advance()
  _ = station.book(remove: [5])  // That's frame 3.
  notice = station.full_notice(10)
  io.save("station", station.save())
  Console.print("now it's safe to broadcast those {notice.size} bytes")

  // After a restart, the nodes have reached frame 11.
  resumed = Station.resume(io.read("station"), key, slot_count: 2, frame: 11)
  Console.print("the nodes are {resumed.schedule.nodes}")
}
```

That program only builds once it may use its file, so add these lines to the `limits` block in its
package.stet.

```text
  may read station
  may edit station
```

It then prints this.

```text
now it's safe to broadcast those 104 bytes
the nodes are [1, 2, 3, 4]
```

`resume` fails with `InvalidSave` if the bytes are damaged, aren't a save, or are from another key or
slot count. Otherwise it fails with `TooEarly { next_frame }` if the frame is before the saved
station's next.

**Save after each call that changes a promise, and have the bytes on disk before you tell anyone.**
Those calls are an accepted registration, removal, booking or cancellation, and a notice that moves
`last_covered`. Frames need no save, even one that brings in a change, and nor does a notice that
stays inside the saved cover. A save holds no key and gives away no slot, though it shows the waits.

**A stale save loses whatever was asked after it, and `resume` can't tell.** Later changes are
forgotten, so a removed node gets slots again, and a cancelled change comes back. Later cover is
forgotten too. Followers that heard it may then transmit over other nodes with no warning, until it
ends.

**A new station knows of no earlier promise,** so it has all those risks. If you have no good save,
start one past the last frame that any notice may have covered, and never back at frame 0, where anyone
could replay old notices. Followers stay in step if it has the set that they last knew, and otherwise
need a full notice. Keep your own record of that set, as a station's `schedule` leaves out its waiting
changes. A new station also counts waits from 0, and accepts changes before its first frame. So starting
new stations with changed sets can starve a node, while its waiting time looks short.

## How long a node waits
A set's *bound* is nodes ÷ slots, rounded up. A change reshuffles the turns, so a node whose turn was
next can find that it has just passed. All the registrations and removals that take effect at one
frame count as one change.

| Changes | Longest wait, in frames without a slot | 1,000 nodes, 16 slots |
|-|-|-|
| None | bound − 1 | 62 |
| One during the wait | (old bound − 1) + (new bound − 1) | 124 |

So that no wait spans a second change, a station keeps to a *spacing rule*: **once it has run a frame
with a set, that set has to stand for its bound.** There's no override, even for a removal. A change to
a plain schedule, or by starting a new station, escapes that rule, and each can add up to another
bound − 1 frames to a wait.

## The calls
### Frames and waits
| Call | What it does |
|-|-|
| `Schedule(key, slot_count, nodes)` | Holds what every end has to share. An id is a u64. |
| `Station(schedule, first_frame, longest_cover)` | Makes a new station. The first frame is 0 by default. The longest cover is the most frames that a notice may be for, which is at least 1, and 10,000 by default. |
| `station.advance()` | Runs the next frame into `station.assignment`, and returns its number. Then it brings in any change that's booked for the frame after. |
| `assignment.owners`, `slot_of(id)` | Gives each slot's owner, or one node's slot. |
| `station.waiting_time(id)`, `waiting_times()` | Counts the frames since a node's last slot, or since it was registered, if that's later. Booking a node out and in again for one frame thus hides its wait. |

### Changing the set
| Call | What it does |
|-|-|
| `station.book(register, remove)` | Books some ids in and out, and returns the frame at which that takes effect by itself. The ids are checked in order, against the set as earlier bookings leave it, and the first `RosterError` refuses them all. It fails with `OutOfFrames` if that frame could never run. |
| `station.register(id)`, `remove(id)` | Changes the set directly, from the next frame on. It fails with a `RosterError` if the id is already in the set, or isn't, and otherwise with `TooSoon { frames_left }` unless a booking would get the next frame. |
| `station.frames_until_change()` | Counts the frames that must run before a booking would take effect, up to 2^63 − 1. |

A booking gets the earliest frame that hasn't run, isn't covered by a notice, isn't before an earlier
booking's, and keeps to the spacing rule.

### Cancelling a change
`station.cancel(frame)` takes back all the bookings for a frame, and the station goes on as if they had
never been made. It returns the ids that they would have `registered` and `removed`. Both lists ascend,
and ids that cancel out are in neither.

| Failure | Why |
|-|-|
| `NothingBooked { frame }` | No change is waiting for that frame, covered or not. None was booked, it was cancelled already, or the station has brought it in, as it has any change for the next frame. |
| `AlreadyCovered { frame, registered, removed }` | A notice has covered the frame, as one has for every waiting change but the last. The lists are those that a cancellation would have returned, so you can book the opposite. |

**So cancel before a notice's cover reaches the frame.** If you keep a steady cover ahead, a booking
often gets the first frame past it, which the notice after the next frame will cover.

### Notices and followers
| Call | What it does |
|-|-|
| `station.short_notice(frames)`, `full_notice(frames)` | Returns bytes to broadcast, which cover that many frames from the next on. Cover reaches as far as any earlier notice's, and stops at the last frame that can run, 2^63 − 2. Asking for more frames than `station.longest_cover` fails with `TooLong { limit }`, before any other failure. |
| `station.last_covered` | Gives the last frame that any notice has covered, or none. |
| `Follower(key, slot_count)` | Makes a node's end, which knows no frame until it accepts a full notice. |
| `follower.hear(bytes)` | Returns `:accepted`, or `:ignored` if the notice reaches no further than one that it accepted. It fails with `Invalid` if the bytes are damaged, or from another key or slot count. It fails with `OutOfStep` for a short notice if it has missed a change, or has had no full one. |
| `follower.assign(frame, edit assignment)`, `owners_of(frame)` | Works out a frame, into an `Assignment(slot_count)` or as a new list. |
| `follower.has_turn(id, frame)` | Says whether a node has a slot, with no hashing, so that it can sleep if not. |

The last three calls fail with `UnknownFrame` for a frame that the latest accepted notice doesn't cover.

### Plain schedules
If you have a reliable way to tell nodes of each change, a node can keep a `Schedule` in place of a
follower. It has the same `assign`, `owners_of` and `has_turn`, for any frame, and
`preferred_slot(id, frame)` gives the slot that a node asks for. Its `register(id)` and `remove(id)`
work at any time, and fail only with a `RosterError`.

**Every end then has to make each change between the same two frames, so only pass on those that the
station accepts.** demo/main.stet does that, and `stet build demo/main.stet -o tmp/demo` builds it.

## Time and memory
These times are from a server's core, and bench/main.stet measures those of frames. Other processors
and JavaScript builds haven't been tried.

| Work | Its time is in proportion to | For example |
|-|-|-|
| A frame | the slots | It takes 45 ns a slot, or 11 µs for 256 slots. |
| `slot_of` | the slots | To read a whole frame, use `owners`. |
| Making a schedule | about the nodes | A million take 50 ms. |
| Registering, removing or booking one id | the nodes | A million, one by one, take minutes. |
| Booking several ids | the nodes | A million in one booking take 0.2 s. |
| Cancelling | the change's ids | Two million take 0.15 s. |
| A short notice | its size | The first that needs a new set costs as much as a full one, at each end. |
| A full notice, or a station's frame that brings in a change | the nodes | A follower makes a set for each change in a full notice. At a million nodes, that takes 44 ms for one, and 1.2 s for 100. |
| Saving and resuming | the nodes, for each set | They take under 0.1 s for a million nodes and one change, however many frames are skipped. |

Bookings of one id each, for the same frame, take at most three times as long as making those changes
directly. That leaves out the copy of the set that the first booking for a later frame makes, which is
a few milliseconds at a million nodes.

So that no frame allocates, each change that's still to come holds a whole set. That's 16 bytes a node
at the station, which frees them at its first booking or notice after the change. It's 8 at a follower,
which also keeps the set that its notice starts from. With 4,000 nodes, a cover of 10,000 frames and a
change in each, the two take 1 GB together, and a short notice has 320 KB. A save has at most about 16
bytes a node, plus its changes' ids.

## Writing your own node
### The steps of a frame
1. **Rotation.** The ids, in ascending order, are cut into one team for each slot. The teams are as
   equal as they can be, with the small ones first. Frame f admits member f mod size of each team.
2. **Preference.** Each admitted node wants slot h mod slots, where h is SipHash-2-4 of the frame
   number and then its id, as eight little-endian bytes each.
3. **Contests.** The nodes are ordered by longest wait, and then lowest id. A slot goes to the first
   that wants it. So that all ends agree, the wait that's used here is the one that a node would
   have if the present set had been registered since frame 0. For an admitted node, that's its
   team's size − 1, or f if that's less. It's proved to be the real wait once the node has had a slot
   since the last change or new station, or if there has been neither since frame 0.
4. **Free slots.** A list starts as 0, 1, 2 and so on, up to the last slot. Whenever a slot is taken
   out of it, the list's last item moves into the gap, and no other item moves. The winners take
   their slots out first, in the order of step 3.
5. **Fallback.** Then each loser, in the order of step 3, takes out the slot at position d mod the
   list's present length, counting from 0. Here d is SipHash-2-4 of 17 bytes: the 16 of step 2, and
   then a byte whose value is 1.

Both hashes use the same key, and each is an unsigned 64-bit number.

For example, take a key of 16 bytes of 42, five slots, nodes 1 to 4 and frame 6. Nodes 1, 2 and 3
want slot 4, and node 4 wants slot 1.

| Node | d | Position | Slot | The list afterward |
|-|-|-|-|-|
| 1 | It wins | 4 | 4 | 0, 1, 2, 3 |
| 4 | It wins | 1 | 1 | 0, 3, 2 |
| 2 | 0x58aa3da3ea054f5b | 0 | 0 | 2, 3 |
| 3 | 0xc3bfc084fbb154ef | 1 | 3 | 2 |

No step favors any slot, so to a listener with no key, every way of placing a frame's nodes is
equally likely, as far as the hash is random.

### A notice's bytes
A notice is a row of words, each an unsigned 64-bit number in eight little-endian bytes. Its *starting
set* is that of the frame before its first. If the station has run no frame, that's the set that it
was made with.

| Words | What they hold |
|-|-|
| 2 | The first frame covered, and the last. |
| 1 | 0 for a short notice, or 1 for a full one. |
| 1, if short | The starting set's fingerprint: H(`uplink set`, its ids in ascending order). |
| 1 + n, if full | The starting set's size n, and then its ids in ascending order. |
| 2 + k for each change | The frame at which it takes effect, a count k of at least 1, and k ids in ascending order. Each id is removed if it was registered in the frame before, and is otherwise registered. |
| 1 | The tag: H(`uplink notice`, all the words before it). |

The changes are those in the covered frames, in order, with at most one for a frame. Ids that cancel
out are left out, and so is a change that has no others. A short notice thus has 40 bytes, plus 16 for
each change and 8 for each of its ids. Bytes that break any of this are invalid, as is a last frame
that's before the first or can't run.

H(label, words) is SipHash-2-4, with the network's key, of the label in ASCII, padded with spaces to
16 bytes, then the slot count as a word, and then the words. That's at least 24 bytes, and slots come
from hashes of 16 and 17, so a notice says nothing about slots, as far as the hash is random. A
save ends with such a tag too, of its bytes and with the label `uplink save`.

A follower accepts a short notice if the fingerprint is that of its own set for the frame before the
notice's first. For a frame past its cover, it uses its last set.

For example, take a key of 16 bytes of 42, two slots and nodes 1 to 5.

| Notice | Words |
|-|-|
| Full, for frames 0 to 9 | 0, 9, 1, 5, 1, 2, 3, 4, 5, 0xafaa90cc58ae2ae2 |
| Short, for frames 5 to 10, with node 6 joining at 10 | 5, 10, 0, 0xded457d0127213b6, 10, 1, 6, 0x2efb23ca5a849ae2 |

## Working on the package
uplink.stet lists what callers can use. station.stet has a station's state and its rules, and station/
has a file for each of its jobs, with that job's tests beside it. proved.stet has the rules that span
several calls, and world.tests tests the whole package. NOTES.md lists the rules that must always hold.
A change has to pass `stet prove --thorough` and `stet test --thorough --scripts`.
