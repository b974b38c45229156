// Why a follower's rosters are the sets that its notice gives.

part of follower

proof fn changes_give_each_set(follower: Follower, told: Notice) {
  require follower.cover is some(cover)
    and cover.first == told.first
    and cover.last == told.last
    and cover.changes == told.changes

  claim follower.goes_by(told)
}
