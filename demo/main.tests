import system { FakeLog, FakeStdout }

test "the sensor finds the slots that the station gave it" {
  var stdout = FakeStdout.new()
  code = with Console = edit stdout, Log = FakeLog.new() { main() }
  expect code == 0
  expect stdout.out.utf8_lossy().trim_end() == """
    frame  owners    node 13  waiting times
        0  13 15 11  slot 0   11:0 12:1 13:0 14:1 15:0 16:1 17:1
        1  12 16 14  asleep   11:1 12:0 13:1 14:0 15:1 16:0 17:2
        2  11 17 13  slot 2   11:0 12:1 13:0 14:1 15:2 16:1 17:0
        3  14 12 15  asleep   11:1 12:0 13:1 14:0 15:0 16:2 17:1
        4  16 11 13  slot 2   11:0 12:1 13:0 14:1 15:1 16:0 17:2
        5  14 12 17  asleep   11:1 12:0 13:1 14:0 15:2 16:1 17:0
    Node 18 joins, and 11, 12, 14, 15, 16 and 17 leave.
        6  13 18 --  slot 0   13:0 18:0
        7  -- 18 13  slot 2   13:0 18:0
        8  18 13 --  slot 1   13:0 18:0
        9  -- 13 18  slot 1   13:0 18:0
    """
}
