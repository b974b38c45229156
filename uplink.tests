const key: Key = [0, 1, 2, 3, 4, 5, 6, 7, 8, 9, 10, 11, 12, 13, 14, 15]

test "the registered set is kept in order, without repeats" {
  var schedule = Schedule(key, 2, [30, 10, 30])
  schedule.register(20)
  schedule.register(u64.max_value())
  schedule.register(0)
  schedule.remove(10)
  expect schedule.nodes == [0, 20, 30, u64.max_value()]
}

test "a node can't be registered or removed twice" {
  var schedule = Schedule(key, 2, [7])
  expect schedule.register(7) fails :already_registered(7)
  schedule.remove(7)
  expect schedule.remove(7) fails :not_registered(7)
  expect schedule.nodes.is_empty()
}

expect "{RosterError.already_registered(7)}" == "node 7 is already registered"
expect "{RosterError.not_registered(7)}" == "node 7 isn't registered"
