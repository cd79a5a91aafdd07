import system { FakeLog, FakeStdout }

test "the demo reads back what it wrote, and its refused value changes nothing" {
  var stdout = FakeStdout.new()
  code = with Console = edit stdout, Log = FakeLog.new() { main() }
  expect code == 0
  expect stdout.out.utf8_lossy().lines() == [
    "3001ff38000d  turnout 7 is thrown, trimmed by -2.500 degrees",
    "200310800009  signal 12 allows 40.000 km/h",
    "145e3dac0012  engine 4472 runs at -37.250 km/h",
    "153bc0000000  the turntable turns to -172.500 degrees",
    "153bc0000000  33 rpm is refused: the value doesn't fit the 6-bit field at bit 13",
  ]
}

test "the demo's commands read whole, whatever its buffer held" (before: [u8; 3 * frame_size]) {
  var buffer = copy before
  send_train_to_siding(edit buffer)
  expect commands.read(buffer[..6])
    == :turnout(TurnoutCommand { address: 7, thrown: true, trim: -2.5, travel: 0 })
  expect commands.read(buffer[6..12])
    == :signal(SignalCommand { address: 12, yellow: true, speed_limit: 40, brightness: 0 })
  expect commands.read(buffer[12..])
    == :throttle(ThrottleCommand { address: 4472, speed: -37.25, ramp: 0 })
}

test "the demo's reader describes a command, and gives the refusal of other bytes" {
  damaged = "damaged: the frame doesn't match its check"
  expect describe([0x14, 0x5e, 0x3d, 0xac, 0x19, 0x82]) == "engine 4472 runs at -37.250 km/h"
  expect describe([0x14, 0x5e, 0x1d, 0xac, 0x19, 0x82]) == damaged
  expect describe([0x14, 0x5e, 0x3d, 0xac, 0x00, 0x00]) == damaged
  expect describe([0x14, 0x5e, 0x3d, 0xac, 0x19]) == "wrong size: a command is 6 bytes"
  expect describe([0x40, 0, 0, 0, 0, 0x14])
    == "unknown kind: the frame isn't a throttle, a signal or a turnout"
}
