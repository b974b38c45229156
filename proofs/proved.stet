// Why a follower that accepts a notice has the station's sets.

part of proved

proof fn sets_agree(
  follower: Follower,
  station: Station,
  told: notice.Notice,
  node: NodeId,
  frame: Int,
) {
  require station.is_told_by(told), follower.goes_by(told), told.first - 1 <= frame <= told.last
  require follower.schedule_for(told.first - 1).nodes.has(node)
    == station.has_in(node, told.first - 1)
  decreases frame + 1

  claim follower.schedule_for(frame).nodes.has(node) == station.has_in(node, frame)

  if frame >= told.first { sets_agree(follower, station, told, node, frame - 1) }
}

proof fn notice_is_followed(follower: Follower, station: Station, told: notice.Notice) {
  require follower.network.has_same_settings(station.schedule)
  require station.is_told_by(told), follower.goes_by(told), told.first <= told.last
  require every node: NodeId {
    follower.schedule_for(told.first - 1).nodes.has(node) == station.has_in(node, told.first - 1)
  }

  claim tracks(follower, station) and follower.reaches(told.last)

  prove follower.knows(told.last) and not follower.knows(told.last + 1)
  prove every node: NodeId {
    every frame in told.first - 1..=told.last {
      follower.schedule_for(frame).nodes.has(node) == station.has_in(node, frame)
    }
  } by {
    sets_agree(follower, station, told, node, frame)
  }
}
