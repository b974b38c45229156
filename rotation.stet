// Decides which nodes are admitted to a frame, and in what order they choose slots. It knows a node
// only by its rank, which is its position among the registered ids in ascending order.
//
// The ranks are cut into one team for each slot, and the members of a team take turns. The teams
// are as equal as they can be, with the small ones first. With 7 nodes and 3 slots they are [0, 1],
// [2, 3] and [4, 5, 6]. That repeats what "longest wait first, then lowest id" would choose, in a
// form that gives any frame without replaying those before it.

pub type Frame = Int where it >= 0
pub type SlotCount = Size where it >= 1

pub data Rotation { nodes: Size, slots: SlotCount }

// A large team has one member more than this. It's 0 if there are fewer nodes than slots.
fn Rotation.small_team_size(self) -> Size { @nodes / @slots }

fn Rotation.large_teams(self) -> Size { @nodes % @slots }

// The number of ranks that are in small teams, which is also the first rank in a large one.
fn Rotation.small_ranks(self) -> Size { (@slots - @large_teams()) * @small_team_size() }

// A node is admitted to each frame whose number leaves the remainder `phase` when it's divided by
// `period`.
data Cycle { phase: Size, period: Size } where phase < period

fn Rotation.cycle(self, rank: Size) -> Cycle {
  require rank < @nodes

  size = @small_team_size()
  if rank < @small_ranks() {
    Cycle { phase: rank % size, period: size }
  } else {
    Cycle { phase: (rank - @small_ranks()) % (size + 1), period: size + 1 }
  }
}

pub fn Rotation.admits(self, rank: Size, frame: Frame) -> Bool {
  require rank < @nodes

  cycle = @cycle(rank)
  frame % cycle.period == cycle.phase
}

// How many frames in a row a node has sat out when `frame` begins, counting from frame 0.
pub spec fn Rotation.waited(self, rank: Size, frame: Frame) -> Int {
  require rank < @nodes

  cycle = @cycle(rank)
  since_turn = frame % cycle.period - cycle.phase - 1
  min(frame, if since_turn < 0 { since_turn + cycle.period } else { since_turn })
}

// Shows that `waited` means what it says.
pub proof fn waits_are_counted(rotation: Rotation, rank: Size, frame: Frame) {
  require rank < rotation.nodes, frame < Int.max_value()

  claim rotation.waited(rank, 0) == 0
  claim rotation.waited(rank, frame + 1)
    == if rotation.admits(rank, frame) { 0 } else { rotation.waited(rank, frame) + 1 }
}

pub proof fn waits_are_bounded(rotation: Rotation, rank: Size, frame: Frame) {
  require rank < rotation.nodes

  claim 0 <= rotation.waited(rank, frame) < rotation.nodes.ceil_div(rotation.slots)
}

pub proof fn longest_waits_are_admitted(
  rotation: Rotation,
  inside: Size,
  outside: Size,
  frame: Frame,
) {
  require inside < rotation.nodes, outside < rotation.nodes
  require rotation.admits(inside, frame), not rotation.admits(outside, frame)

  claim rotation.waited(inside, frame) >= rotation.waited(outside, frame)
}
