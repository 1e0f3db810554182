import system { FakeLog, FakeStdout }

test "the blocks that wait go in the second packet, and the last packet needs no search" {
  var stdout = FakeStdout.new()
  code = with Console = edit stdout, Log = FakeLog.new() { main() }
  expect code == 0
  expect stdout.out.utf8_lossy().lines() == [
    "packet 1: 1c04012c 0101080a 00000001 00000000 01010512 00005000 00005100 00004000 00004100",
    "  2 blocks wait",
    "packet 2: 0101080a 00000002 00000000 01010512 00003000 00003100 00002000 00002100",
    "packet 3: 0101080a 00000003 00000000",
    "packet 4: 0101080a 00000004 00000000",
    "4 packets took 3 searches",
  ]
}
