import system { FakeLog, FakeStdout }

test "the demo reads back what it wrote, and its refused value changes nothing" {
  var stdout = FakeStdout.new()
  code = with Console = edit stdout, Log = FakeLog.new() { main() }
  expect code == 0
  expect stdout.out.utf8_lossy().lines() == [
    "3001ff380000  turnout 7 is thrown, trimmed by -2.500 degrees",
    "200310800000  signal 12 allows 40.000 km/h",
    "145e3dac0000  engine 4472 runs at -37.250 km/h",
    "153bc0000000  the turntable turns to -172.500 degrees",
    "153bc0000000  33 rpm is refused: the value doesn't fit the 6-bit field at bit 13",
  ]
}
