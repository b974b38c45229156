// Decides which nodes are admitted to a frame, and in what order they choose slots. It knows a node
// only by its rank, which is its position among the registered ids in ascending order.
//
// The ranks are cut into one team for each slot, and the members of a team take turns. The teams
// are as equal as they can be, with the small ones first. With 7 nodes and 3 slots they are [0, 1],
// [2, 3] and [4, 5, 6]. That repeats what "longest wait first, then lowest id" would choose, in a
// form that gives any frame without replaying those before it.

part proofs/rotation

pub type Frame = Int where it >= 0
pub type FrameCount = Int where it >= 1
pub type SlotCount = Size where it >= 1

// The limit is that of any list's size.
pub data Rotation { nodes: Size, slots: SlotCount } where nodes <= 1 << 48

// A large team has one member more than this. It's 0 if there are fewer nodes than slots.
fn Rotation.small_team_size(self) -> Size { @nodes / @slots }

fn Rotation.large_teams(self) -> Size { @nodes % @slots }

// The number of ranks that are in small teams, which is also the first rank in a large one.
fn Rotation.small_ranks(self) -> Size { (@slots - @large_teams()) * @small_team_size() }

// A node is admitted to each frame whose number leaves the remainder `phase` when it's divided by
// `period`.
data Cycle { phase: Size, period: Size } where phase < period

fn Rotation.cycle(self, rank: Size) -> Cycle {
  require rank < @nodes

  size = @small_team_size()
  if rank < @small_ranks() {
    Cycle { phase: rank % size, period: size }
  } else {
    Cycle { phase: (rank - @small_ranks()) % (size + 1), period: size + 1 }
  }
}

pub fn Rotation.admits(self, rank: Size, frame: Frame) -> Bool {
  require rank < @nodes

  cycle = @cycle(rank)
  frame % cycle.period == cycle.phase
}

// The first rank in a team, and so also the end of the team before.
pub spec fn Rotation.team_start(self, team: Int) -> Int {
  team * (@nodes / @slots) + max(0, team - (@slots - @nodes % @slots))
}

pub spec fn Rotation.team_size(self, team: Int) -> Int { @team_start(team + 1) - @team_start(team) }

// How many frames in a row a node has sat out when `frame` begins, counting from frame 0.
pub spec fn Rotation.waited(self, rank: Size, frame: Frame) -> Int {
  require rank < @nodes

  cycle = @cycle(rank)
  since_turn = frame % cycle.period - cycle.phase - 1
  min(frame, if since_turn < 0 { since_turn + cycle.period } else { since_turn })
}

// The frame after a node's last turn before `frame`, or 0 if it has had none.
pub fn Rotation.wait_began(self, rank: Size, frame: Frame) -> Frame {
  require rank < @nodes

  claim result == frame - @waited(rank, frame)

  cycle = @cycle(rank)
  if frame <= cycle.phase { 0 } else { frame - (frame - cycle.phase - 1) % cycle.period }
}

// The order of precedence: the longer wait, and then the lower rank.
pub spec fn Rotation.goes_before(self, rank: Size, other: Size, frame: Frame) -> Bool {
  require rank < @nodes, other < @nodes

  @waited(rank, frame) > @waited(other, frame)
    or (@waited(rank, frame) == @waited(other, frame) and rank < other)
}

// Evenly spaced ranks: the member whose turn it is, from each of the teams of one size.
type Run { first: Size, stride: Size, count: Size }
  claim @count * @stride <= 1 << 48

// The nodes that are admitted to a frame, in order of precedence.
pub type Lineup { ahead: Run, behind: Run }

pub fn Rotation.lineup(self, frame: Frame) -> Lineup {
  size = @small_team_size()
  large = Run {
    first: @small_ranks() + frame % (size + 1),
    stride: size + 1,
    count: @large_teams(),
  }

  small = if size == 0 {
    Run { first: 0, stride: 0, count: 0 }
  } else {
    Run { first: frame % size, stride: size, count: @slots - @large_teams() }
  }

  // A large team's member has waited one frame longer, except in the first round, when everyone
  // has waited since frame 0.
  if frame < size {
    Lineup { ahead: small, behind: large }
  } else {
    Lineup { ahead: large, behind: small }
  }
}

pub fn Lineup.size(self) -> Int { @ahead.count + @behind.count }

pub fn Lineup.rank_at(self, place: Size) -> Int {
  require place < @size()

  if place < @ahead.count {
    @ahead.first + place * @ahead.stride
  } else {
    @behind.first + (place - @ahead.count) * @behind.stride
  }
}
