# uplink
A Stet package that lets a radio network's base station and nodes agree on who transmits in each
uplink slot, without sending a schedule. Each end works out a frame from a secret key, the frame
number and the set of registered nodes.

Add it to a program with `stet add DIR radio/uplink`, where DIR is this folder.

```stet
import radio/uplink { Assignment, Key, Schedule, Station }

fn main() {
  key: Key = [42; 16]  // Use 16 secret, random bytes.

  // At the base station.
  var station = Station(Schedule(key, slot_count: 2, nodes: [11, 12]))
  station.register(13)
  frame = station.advance()
  for slot, owner in station.assignment.owners {
    if owner is some(node) { Console.print("slot {slot} is node {node}'s") }
  }

  for wait in station.waiting_times() { Console.print("node {wait.node} has waited {wait.frames}") }

  // At node 11. Make these once, and no frame allocates.
  schedule = Schedule(key, slot_count: 2, nodes: [13, 12, 11])
  var assignment = Assignment(schedule.slot_count)

  schedule.assign(frame, edit assignment)
  if assignment.slot_of(11) is some(slot) { Console.print("node 11 transmits in slot {slot}") }
}
```

**Every end has to make a registration or a removal between the same two frames.** Telling the nodes
about it, and keeping their frame numbers in step, is up to you. **A station can refuse a change that
a node's schedule would accept, so only pass on those that it accepts.** demo/main.stet shows a
change, and `stet build demo/main.stet -o tmp/demo` builds it.

| Call | What it does |
|-|-|
| `Schedule(key, slot_count, nodes)` | Holds what every end has to share. An id is a u64. |
| `schedule.register(id)`, `remove(id)` | Changes the set at any time, or fails with a `RosterError` if the id is already in it, or isn't. |
| `schedule.assign(frame, edit assignment)` | Works out any frame. It panics if the assignment was made for another slot count. |
| `schedule.owners_of(frame)` | The same, as a new list. |
| `schedule.has_turn(id, frame)` | Says whether a node has a slot, with no hashing, so that it can sleep if not. |
| `schedule.preferred_slot(id, frame)` | The slot that a node asks for. |
| `assignment.owners`, `slot_of(id)` | Each slot's owner, or one node's slot. |
| `Station(schedule, first_frame)` | Adds a frame counter and waiting times. After a restart, pass the frame that the nodes have reached, as the default is 0. |
| `station.register(id)`, `remove(id)` | As on a schedule, but a change that's otherwise valid fails with `TooSoon { frames_left }` if it comes too soon after the last. |
| `station.frames_until_change()` | How many more frames must run first. It's 0 when a change would be accepted. |
| `station.advance()` | Runs the next frame into `station.assignment`, and returns its number. |
| `station.waiting_time(id)`, `waiting_times()` | Frames since a node's last slot, or since it was registered or the station was started, if that's later. |

## How a frame is worked out
1. **Rotation.** The ids, in ascending order, are cut into one team for each slot. The teams are as
   equal as they can be, with the small ones first. Frame f admits member f mod size of each team.
2. **Preference.** Each admitted node wants slot h mod slots, where h is SipHash-2-4 of the frame
   number and then its id, as eight little-endian bytes each.
3. **Contests.** The nodes are ordered by longest wait, and then lowest id. A slot goes to the first
   that wants it. So that all ends agree, the wait that's used here is the one that a node would
   have if the present set had been registered since frame 0. For an admitted node, that's its
   team's size − 1, or f if that's less.
4. **Free slots.** A list starts as 0, 1, 2 and so on, up to the last slot. Whenever a slot is taken
   out of it, the list's last item moves into the gap, and no other item moves. The winners take
   their slots out first, in the order of step 3.
5. **Fallback.** Then each loser, in the order of step 3, takes out the slot at position d mod the
   list's present length, counting from 0. Here d is SipHash-2-4 of 17 bytes: the 16 of step 2, and
   then a byte whose value is 1.

Both hashes use the same key, and each is an unsigned 64-bit number.

For example, take a key of 16 bytes of 42, five slots, nodes 1 to 4 and frame 6. Nodes 1, 2 and 3
want slot 4, and node 4 wants slot 1.

| Node | d | Position | Slot | The list afterward |
|-|-|-|-|-|
| 1 | It wins | 4 | 4 | 0, 1, 2, 3 |
| 4 | It wins | 1 | 1 | 0, 3, 2 |
| 2 | 0x58aa3da3ea054f5b | 0 | 0 | 2, 3 |
| 3 | 0xc3bfc084fbb154ef | 1 | 3 | 2 |

No step favors any slot, so to a listener with no key, every way of placing a frame's nodes is
equally likely, as far as the hash is random. The key doesn't hide which frames a node will be in.

A frame takes about 45 ns a slot on a server's core, as measured by bench/main.stet: 11 µs for 256
slots and 10,000 nodes, and 85 ms for a million slots and ten million nodes. A registration or a
removal takes time in proportion to the number of nodes, so pass a large set to `Schedule` at once: a
million nodes take 50 ms that way, and three minutes one by one. `slot_of` searches the slots, so to
read a whole frame, use `owners`.

## How long a node waits
A set's *bound* is nodes ÷ slots, rounded up. A change reshuffles the teams, so a node whose turn
was next can find that it has just passed. Registrations and removals that are made between the same
two frames count as one change.

| Changes | Longest wait, in frames without a slot | 1,000 nodes, 16 slots |
|-|-|-|
| None | bound − 1 | 62 |
| One during the wait | (old bound − 1) + (new bound − 1) | 124 |

Such waits really occur. So that none spans a second change, **a station that has run a frame with
its present set refuses changes until that set has stood for its bound.** There's no override, even
for a removal. So keep your changes until `frames_until_change()` is 0, and make them together.

A restarted station doesn't know when its set last changed. It accepts changes before its first
frame, and then counts the set's bound from that frame. So a change that's made by restarting can add
up to another bound − 1 frames to a wait.

## What's proved
These hold for every key, slot count, set and frame.
- A slot has at most one owner, a node has at most one slot, and that is below the slot count.
- Ends with the same key, slot count and set get the same assignment, whatever they did before. So
  two such nodes that each work out their own slot never collide, and a node that makes the same
  changes as its station, between the same frames, agrees with it on every frame.
- While the set stays the same, a registered node has a slot in any run of frames that's as long as
  the bound. Whatever is asked of a running station, no wait spans more than one change, or is longer
  than the table above says.
- A station refuses a valid change exactly when its set has run a frame but not yet stood for its
  bound, and then changes nothing. `frames_until_change` counts down the frames that are left.
- Only registered nodes get slots, exactly when `has_turn` says so, and no slot is idle while a node
  waits.
- A frame follows steps 1 to 5 exactly: the teams and their turns, what is hashed, who wins each
  contest, and which free slot each loser takes. The list that a loser draws from has each free slot
  once, and no other.
- A station's waiting times count the frames that each node has really missed, across changes too.
  A restart sets them to 0.
- By step 3's wait, no node that's left out has waited longer than one that's admitted. A tie for a
  turn goes to the lower id, except in the first nodes ÷ slots frames from frame 0.
- Step 3's wait is the one that the station reports, once the node has had a slot since the last
  change or restart, or if there has been neither since frame 0. **For up to a bound's frames after
  a change, a node can lose a contest, or a turn, to one that has really waited less.**
- `assign`, `has_turn`, `slot_of` and `advance` never allocate or free memory. The compiler checks
  that in this package's native build, but not again in your program, or for JavaScript.
- Every call ends, and none panics unless memory runs out or a check below fails.

The proofs take std's `siphash` as it is. That the slots can't be predicted rests on SipHash and on
the key's secrecy, and isn't proved. Nor can the package tell whether your ends really have the same
key, set and frame number.

## What's checked at run time
An assignment's size, and the ranges of slot counts and frame numbers, are the caller's to get
right. A wrong one panics.

## What's only tested
- That the hash is standard SipHash-2-4, by one of its test vectors.
- That the waits in the table are reached, so that its limits can't be lowered (station.tests).
- That every way of placing a frame's nodes is equally likely. That's counted exactly over all
  preferences and draws, for three networks of up to five slots. With the real hash, it's sampled
  over frames and over keys at such sizes, and for the gaps between the last three of 256 nodes.
- That a frame's time stays in proportion to its slots, at a million slots (test/large.stet).
- Which error a refused change gives, and the number in a `TooSoon`.

In case a claim misstates a rule, frames are also compared with a plain model (model.tests), at up
to 257 slots and up to the last frame that a station can run.
