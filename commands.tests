// The commands' tests. The examples and helpers that they share come first.

type Frame = [u8; frame_size]

const reversing = ThrottleCommand { address: 4472, speed: -37.3, ramp: 2.5, headlight: true }

const caution = SignalCommand {
  address: 12,
  yellow: true,
  flashing: true,
  speed_limit: 43,
  brightness: -64,
}

const diverging = TurnoutCommand { address: 16_383, thrown: true, trim: -51.2, travel: 12.75 }

const examples: List<Command> = [:throttle(reversing), :signal(caution), :turnout(diverging)]

// What each is on the wire. They're spelled out, and not made by `write`, to pin the format.
const reversing_bytes: Frame = [0x14, 0x5e, 0x3d, 0xac, 0x19, 0x82]
const caution_bytes: Frame = [0x20, 0x03, 0x14, 0x98, 0x00, 0x14]
const diverging_bytes: Frame = [0x3f, 0xff, 0xf0, 0x07, 0xf8, 0x10]

// Returns a copy of the bytes once a change is made, or fails as the change does. Every refusal
// that passes through here has to leave the bytes as they were.
fn changed<E>(before: [u8], change: fn(edit [u8]) fails E) -> List<u8> fails E {
  var bytes = copy before
  change(edit bytes) catch refusal {
    expect bytes == before
    fail refusal
  }

  bytes
}

fn written(command: Command, over: Frame = [0xff; frame_size]) -> List<u8> {
  changed(over, (edit frame) => write(edit frame, command))
}

fn readdressed(before: [u8], address: Int) -> List<u8> {
  changed(before, (edit bytes) => readdress(edit bytes, address))
}

// `reversing` at this speed, built a field at a time and never sealed.
fn unsealed(speed: Kmh) -> Frame {
  var frame = [u8(0xff); frame_size]
  begin(edit frame, :throttle)
  throttle.address.set(edit frame, 4472)
  throttle.speed.set(edit frame, speed)
  throttle.ramp.set(edit frame, 2.5)
  throttle.headlight.set(edit frame, true)
  frame
}

// Makes any bytes a command, by giving them a kind's code and sealing them.
fn sealed_noise(noise: Frame, code: Int) -> Frame {
  var frame = copy noise
  frame[0] = u8(code << 4) | (frame[0] & 0x0f)
  command_check.seal(edit frame)
  frame
}

// Every way to flip some bits within this many neighbors, each as a list of bits in order.
fn bursts(width: Int) -> List<List<Int>> {
  var found = List<List<Int>>()
  for first in 0..=48 - width {
    window = List.filled_by(width, i => first + i)
    for choice in 1..1 << width {
      found.push(window.filter(bit => (choice >> (bit - first)) & 1 == 1))
    }
  }

  found
}

fn flipped(command: Command, flips: [Int]) -> List<u8> {
  var frame = written(command)
  for bit in flips { frame[bit / 8] ^= u8(0x80) >> (bit % 8) }
  frame
}

// Whether a command is refused as damaged once these bits are flipped.
fn is_noticed(command: Command, flips: [Int]) -> Bool {
  _ = read(flipped(command, flips)) catch error { return error is :damaged }
  false
}

// Working a field at a time. The bytes in the next three tests were worked out by hand, from the
// layouts.

test "a throttle command" {
  var frame = unsealed(-37.3)

  // 0001 01000101111000 111101101011 0000011001 1 0 0 00000
  expect frame == [0x14, 0x5e, 0x3d, 0xac, 0x19, 0x80]
  expect throttle.speed.get(frame) == -37.25 and throttle.ramp.get(frame) == 2.5
  throttle.horn.set(edit frame, true)
  expect frame[5] == 0xc0
  throttle.emergency_stop.set(edit frame, true)
  expect frame[5] == 0xe0
}

test "a signal command" {
  var frame = [u8(0xff); frame_size]
  begin(edit frame, :signal)
  signal.address.set(edit frame, 12)
  signal.yellow.set(edit frame, true)
  signal.speed_limit.set(edit frame, 60)
  signal.brightness.set(edit frame, -20)

  // 0010 00000000001100 0 1 0 0 001100 11011000 000000000000
  expect frame == [0x20, 0x03, 0x10, 0xcd, 0x80, 0x00]
  signal.red.set(edit frame, true)
  expect frame[2] == 0x30
  signal.green.set(edit frame, true)
  expect frame[2] == 0x38
  signal.flashing.set(edit frame, true)
  expect frame[2] == 0x3c
}

test "a turnout command" {
  var frame = [u8(0xff); frame_size]
  begin(edit frame, :turnout)
  turnout.address.set(edit frame, 16_383)
  turnout.thrown.set(edit frame, true)
  turnout.trim.set(edit frame, -51.2)
  turnout.travel.set(edit frame, 1.5)

  // 0011 11111111111111 1 1000000000 00011110 00000000000
  expect frame == [0x3f, 0xff, 0xf0, 0x00, 0xf0, 0x00]
}

test "the fields' ranges" {
  expect throttle.address.min() == 0 and throttle.address.max() == 16_383
  expect throttle.speed.min() == -512 and throttle.speed.max() == 511.75
  expect throttle.ramp.min() == 0 and throttle.ramp.max() == 102.3
  expect signal.speed_limit.min() == 0 and signal.speed_limit.max() == 315
  expect signal.brightness.min() == -64 and signal.brightness.max() == 63.5
  expect turnout.trim.min() == -51.2 and turnout.trim.max() == 51.1
  expect turnout.travel.min() == 0 and turnout.travel.max() == 12.75
}

test "a frame has the kind that it was begun with" {
  kind = each(Kind.all)
  var frame = [u8(0xff); frame_size]
  begin(edit frame, kind)
  expect kind_of(frame) == kind
}

test "other bytes have no kind" {
  expect kind_of([each(u8(0x00), 0x0f, 0x40, 0x90, 0xff), 0, 0, 0, 0, 0]) is none
  expect kind_of(List.filled(each(0, 5, 7), u8(0x10))) is none
}

test "a frame's kind depends only on its first four bits" {
  kinds: List<Kind?> = [none, :throttle, :signal, :turnout]
  for first in 0..256 {
    expected = if first / 16 < kinds.size { kinds[first / 16] } else { none }
    expect kind_of([u8(first), 0xff, 0xff, 0xff, 0xff, 0xff]) == expected
  }
}

test "every command has the same check" {
  check = each(throttle.check, signal.check, turnout.check)
  expect (check.bits.position, check.bits.width, check.pattern, check.start) == (43, 5, 5, 31)
}

test "a view neither writes nor tests the check" {
  var frame = copy reversing_bytes
  expect throttle.check.is_intact(frame)
  throttle.horn.set(edit frame, true)
  expect frame == [0x14, 0x5e, 0x3d, 0xac, 0x19, 0xc2] and not throttle.check.is_intact(frame)
  expect throttle.speed.get(frame) == -37.25 and kind_of(frame) == :throttle
  throttle.check.seal(edit frame)
  expect frame == [0x14, 0x5e, 0x3d, 0xac, 0x19, 0xc8] and throttle.check.is_intact(frame)
  expect read(frame) == :throttle(ThrottleCommand { ..reversing, speed: -37.25, horn: true })
}

test "a view doesn't look at the kind, so a throttle's speed changes a signal's lamps" {
  at_red = SignalCommand { address: 12, red: true, speed_limit: 0, brightness: 0 }
  var frame = written(:signal(at_red))
  expect frame == [0x20, 0x03, 0x20, 0x00, 0x00, 0x19]
  throttle.speed.set(edit frame, 128)
  expect frame == [0x20, 0x03, 0x08, 0x00, 0x00, 0x19]
  expect read(frame) fails :damaged
  throttle.check.seal(edit frame)
  expect frame == [0x20, 0x03, 0x08, 0x00, 0x00, 0x1b]
  expect read(frame) == :signal(SignalCommand { ..at_red, red: false, green: true })
}

test "a view's refusal leaves the fields that were set before it" {
  var frame = [u8(0xff); frame_size]
  begin(edit frame, :throttle)
  throttle.address.set(edit frame, 3)
  throttle.speed.set(edit frame, 511.8)
  expect frame == [0x10, 0x00, 0xdf, 0xfc, 0x00, 0x00]

  expect throttle.ramp.set(edit frame, 200) fails refusal
    and "{refusal}" == "the value doesn't fit the 10-bit field at bit 30"
  expect throttle.speed.set(edit frame, 511.875) fails refusal
    and "{refusal}" == "the value doesn't fit the 12-bit field at bit 18"
  expect frame == [0x10, 0x00, 0xdf, 0xfc, 0x00, 0x00]
  expect throttle.address.get(frame) == 3 and throttle.speed.get(frame) == 511.75
}

// Writing and reading whole commands.

test "a whole command is rounded and sealed, with its spare bits zero" {
  expect written(:throttle(reversing)) == reversing_bytes
  expect written(:signal(caution)) == caution_bytes
  expect written(:turnout(diverging)) == diverging_bytes
}

test "a command is written into the caller's buffer" {
  var buffer = List.filled(8, u8(0xff))
  write(edit buffer[1..7], :throttle(reversing))
  expect buffer == concat([[0xff], reversing_bytes, [0xff]])
}

test "a throttle is refused for its first value that doesn't fit" {
  var values = ThrottleCommand { address: -1, speed: 600, ramp: 200 }
  expect written(:throttle(values), over: reversing_bytes) fails :address(:throttle, -1)

  values = ThrottleCommand { address: 3, speed: 600, ramp: 200 }
  expect written(:throttle(values), over: reversing_bytes) fails :speed(600)

  values = ThrottleCommand { address: 3, speed: 511.874, ramp: 102.35 }
  expect written(:throttle(values), over: reversing_bytes) fails :ramp(102.35)
}

test "a signal is refused for its first value that doesn't fit" {
  var values = SignalCommand { address: 16_384, speed_limit: 320, brightness: 0 }
  expect written(:signal(values), over: reversing_bytes) fails :address(:signal, 16_384)

  values = SignalCommand { address: 1, speed_limit: 320, brightness: each(Percent(0), 64) }
  expect written(:signal(values), over: reversing_bytes) fails :speed_limit(320)

  values = SignalCommand { address: 1, speed_limit: -2.499, brightness: -64.25 }
  expect written(:signal(values), over: reversing_bytes) fails :brightness(-64.25)
}

test "a turnout is refused for its first value that doesn't fit" {
  var values = TurnoutCommand { address: 70_000, trim: 60, travel: 13 }
  expect written(:turnout(values), over: reversing_bytes) fails :address(:turnout, 70_000)

  values = TurnoutCommand { address: 0, trim: Degrees.units(Int.min_value()), travel: 13 }
  expect written(:turnout(values), over: reversing_bytes) fails :trim(trim) and trim == values.trim

  values = TurnoutCommand { address: 0, trim: -51.249, travel: -0.025 }
  expect written(:turnout(values), over: reversing_bytes) fails :travel(-0.025)
}

test "a write error names its field, the value and the range" {
  expect "{WriteError.address(:throttle, -1)}" == "throttle address -1 is outside 0 to 16383"
  expect "{WriteError.speed(600)}" == "throttle speed 600.000 is outside -512.000 to 511.750"
  expect "{WriteError.ramp(102.35)}" == "throttle ramp 102.350 is outside 0.000 to 102.300"

  expect "{WriteError.address(:signal, 16_384)}" == "signal address 16384 is outside 0 to 16383"
  expect "{WriteError.speed_limit(320)}" == "signal speed_limit 320.000 is outside 0.000 to 315.000"
  expect "{WriteError.brightness(-64.25)}"
    == "signal brightness -64.250 is outside -64.000 to 63.500"

  expect "{WriteError.address(:turnout, 70_000)}" == "turnout address 70000 is outside 0 to 16383"
  expect "{WriteError.trim(Degrees.units(Int.min_value()))}"
    == "turnout trim -9223372036854775.808 is outside -51.200 to 51.100"
  expect "{WriteError.travel(-0.025)}" == "turnout travel -0.025 is outside 0.000 to 12.750"
}

test "a refused stop leaves the running command, and one with speed 0 and ramp 0 replaces it" {
  stop = ThrottleCommand { address: 4472, speed: 0, ramp: 0, emergency_stop: true }
  var frame = copy reversing_bytes
  expect write(edit frame, :throttle(ThrottleCommand { ..stop, speed: 600 })) fails :speed(600)
  expect frame == reversing_bytes
  expect read(frame) == :throttle(ThrottleCommand { ..reversing, speed: -37.25 })
  write(edit frame, :throttle(stop))
  expect frame == [0x14, 0x5e, 0x00, 0x00, 0x00, 0x38]
}

test "a whole command reads back at its nearest steps" {
  expect read(reversing_bytes) == :throttle(ThrottleCommand { ..reversing, speed: -37.25 })
  expect read(caution_bytes) == :signal(SignalCommand { ..caution, speed_limit: 45 })
  expect read(diverging_bytes) == :turnout(diverging)
}

test "a speed limit near 0 rounds like any other field" {
  dark = SignalCommand { address: 12, yellow: true, speed_limit: 0, brightness: 0 }
  var frame = written(:signal(SignalCommand { ..dark, speed_limit: each(Kmh(2), -2) }))
  expect frame == [0x20, 0x03, 0x10, 0x00, 0x00, 0x06] and read(frame) == :signal(dark)

  write(edit frame, :signal(SignalCommand { ..dark, speed_limit: 2.5 }))
  expect frame == [0x20, 0x03, 0x10, 0x10, 0x00, 0x0a]
  expect read(frame) == :signal(SignalCommand { ..dark, speed_limit: 5 })

  expect write(edit frame, :signal(SignalCommand { ..dark, speed_limit: -2.5 })) fails refusal
    and "{refusal}" == "signal speed_limit -2.500 is outside 0.000 to 315.000"
  expect frame == [0x20, 0x03, 0x10, 0x10, 0x00, 0x0a]
}

test "a signal may have every lamp on, and its highest values" {
  command = Command.signal(SignalCommand {
    address: 1,
    red: true,
    yellow: true,
    green: true,
    flashing: true,
    speed_limit: 315,
    brightness: 63.5,
  })

  frame = written(command)
  expect frame == [0x20, 0x00, 0x7f, 0xf7, 0xf0, 0x15] and read(frame) == command
}

test "a spare bit only counts toward the check" {
  expect read([0x3f, 0xff, 0xf0, 0x07, 0xf8, 0x84]) == :turnout(diverging)
  expect read([0x3f, 0xff, 0xf0, 0x07, 0xf8, 0x90]) fails :damaged
}

test "bytes are refused for their size, then for damage, and then for their kind" {
  for size in [0, 5, 7] { expect read(List.filled(size, u8(0))) fails :wrong_size }
  expect read(concat([reversing_bytes, [0x00]])) fails :wrong_size
  expect read([0x14, 0x5e, 0x1d, 0xac, 0x19, 0x82]) fails :damaged
  expect read([u8(0x00); frame_size]) fails :damaged
  expect read([u8(0xff); frame_size]) fails :damaged
  expect read([0x40, 0, 0, 0, 0, 0x14]) fails :unknown_kind
}

test "commands and read errors can be printed" {
  expect "{Command.turnout(diverging)}"
    == "turnout(TurnoutCommand \{ address: 16383, thrown: true, trim: -51.200, travel: 12.750 })"
  expect "{ReadError.wrong_size}" == "wrong size: a command is 6 bytes"
  expect "{ReadError.damaged}" == "damaged: the frame doesn't match its check"
  expect "{ReadError.unknown_kind}"
    == "unknown kind: the frame isn't a throttle, a signal or a turnout"
}

// The plain version leaves the rounding to the standard library, and spells out each field's range.
fn nearest<Q: Decimal>(value: Q, step: Q, lowest: Q, highest: Q) -> Q? {
  units = try (try value.units.mul_div(1, step.units, :half_up)).checked_mul(step.units)
  if lowest.units <= units <= highest.units { Q.units(units) } else { none }
}

// Returns what should read back, or none if the command should be refused.
fn plain_read_back(command: Command) -> Command? {
  match command {
    :throttle(values) if 0 <= values.address <= 16_383 => :throttle(ThrottleCommand {
      ..values,
      speed: try nearest(values.speed, 0.25, -512, 511.75),
      ramp: try nearest(values.ramp, 0.1, 0, 102.3),
    })
    :signal(values) if 0 <= values.address <= 16_383 => :signal(SignalCommand {
      ..values,
      speed_limit: try nearest(values.speed_limit, 5, 0, 315),
      brightness: try nearest(values.brightness, 0.5, -64, 63.5),
    })
    :turnout(values) if 0 <= values.address <= 16_383 => :turnout(TurnoutCommand {
      ..values,
      trim: try nearest(values.trim, 0.1, -51.2, 51.1),
      travel: try nearest(values.travel, 0.05, 0, 12.75),
    })
    else => none
  }
}

test "a command is written whole or not at all" (command: Command, before: Frame) {
  if plain_read_back(command) is some(expected) {
    frame = written(command, over: before)
    expect read(frame) == expected and frame == written(expected)
  } else {
    expect written(command, over: before) fails _
  }
}

// Many generated commands don't fit, but one that's read from a frame does.
test "reading a frame and writing it again only clears its spare bits" (noise: Frame) {
  (code, first_spare) = each((1, 43), (2, 36), (3, 37))
  var frame = sealed_noise(noise, code)
  command = read(frame)
  for bit in first_spare..43 { frame[bit / 8] &= ~(u8(0x80) >> (bit % 8)) }
  command_check.seal(edit frame)
  expect written(command) == frame
}

// The damage that the check notices, and what it misses.

test "any flips within five neighboring bits are noticed" {
  command = each(examples)
  for flips in bursts(5) { expect is_noticed(command, flips) }
}

test "the damage that the README says can be missed" {
  command = Command.throttle(reversing)
  for flips in bursts(6) {
    first = flips[0]
    expect is_noticed(command, flips) == (flips != [first, first + 3, first + 5])
  }

  var missed_triples = 0
  for first in 0..48 {
    for second in first + 1..48 {
      expect is_noticed(command, [first, second]) == (second - first != 31)
      for third in second + 1..48 {
        if not is_noticed(command, [first, second, third]) { missed_triples += 1 }
      }
    }
  }

  expect missed_triples == 569
}

test "a repeated command that's read out of step can be a command for another engine" {
  sent = ThrottleCommand { ..reversing, speed: 10 }
  stream = concat([written(:throttle(sent)), written(:throttle(sent))])
  expect stream[..6] == [0x14, 0x5e, 0x00, 0xa0, 0x19, 0x9a]
  expect read(stream[..6]) == :throttle(sent)
  expect stream[4..10] == [0x19, 0x9a, 0x14, 0x5e, 0x00, 0xa0]
  expect read(stream[4..10]) == :throttle(ThrottleCommand {
    address: 9832,
    speed: 325.75,
    ramp: 51.2,
    headlight: true,
    emergency_stop: true,
  })
}

test "sealing hides damage that's already there" {
  var frame: Frame = [0x14, 0x5e, 0x1d, 0xac, 0x19, 0x82]
  expect read(frame) fails :damaged
  throttle.check.seal(edit frame)
  expect frame == [0x14, 0x5e, 0x1d, 0xac, 0x19, 0x8b]
  expect read(frame) == :throttle(ThrottleCommand { ..reversing, speed: 474.75 })
}

test "a forgotten seal passes at one speed in 32" {
  var passed = 0
  for steps in -2048..2048 {
    _ = read(unsealed(Kmh.units(steps * 250))) catch :damaged { continue }
    passed += 1
  }

  expect passed == 4096 / 32
}

// Giving a command a new address.

test "a command takes a new address, its old one again, or the one that it has" {
  var frame = copy reversing_bytes
  readdress(edit frame, 3)
  expect frame == [0x10, 0x00, 0xfd, 0xac, 0x19, 0x9b]
  expect read(frame) == :throttle(ThrottleCommand { ..reversing, address: 3, speed: -37.25 })
  for _ in 0..2 {
    readdress(edit frame, 4472)
    expect frame == reversing_bytes
  }
}

test "a command takes the lowest and the highest address" {
  expect readdressed(reversing_bytes, 0) == [0x10, 0x00, 0x3d, 0xac, 0x19, 0x88]
  expect readdressed(caution_bytes, 16_383) == [0x2f, 0xff, 0xd4, 0x98, 0x00, 0x0b]
}

test "a new address keeps the spare bits" {
  expect readdressed(diverging_bytes, 7) == [0x30, 0x01, 0xf0, 0x07, 0xf8, 0x18]
  expect readdressed([0x3f, 0xff, 0xf0, 0x07, 0xf8, 0x84], 7)
    == [0x30, 0x01, 0xf0, 0x07, 0xf8, 0x8c]
}

test "an address is changed in the caller's buffer" {
  (first, last) = (written(:turnout(diverging)), written(:signal(caution)))
  var buffer = concat([first, written(:throttle(reversing)), last])
  readdress(edit buffer[6..12], 3)
  expect buffer[6..12] == [0x10, 0x00, 0xfd, 0xac, 0x19, 0x9b]
  expect buffer[..6] == first and buffer[12..] == last
}

test "a new address that doesn't fit is refused as it is by write" {
  expect readdressed(reversing_bytes, 16_384) fails refusal
    and "{refusal}" == "throttle address 16384 is outside 0 to 16383"
  expect readdressed(caution_bytes, -1) fails refusal
    and "{refusal}" == "signal address -1 is outside 0 to 16383"

  address = each(Int.min_value(), -1, 16_384, Int.max_value())
  expect readdressed(diverging_bytes, address) fails WriteError.address(:turnout, address)
  expect readdressed(diverging_bytes, address) fails refusal
    and "{refusal}" == "turnout address {address} is outside 0 to 16383"
}

test "bytes that aren't a command are refused before their new address is" {
  cases: List<(List<u8>, ReadError)> = [
    ([], :wrong_size),
    (copy reversing_bytes[..5], :wrong_size),
    (concat([reversing_bytes, [0x00]]), :wrong_size),
    ([0x14, 0x5e, 0x3d, 0xac, 0x19, 0x80], :damaged),
    ([0x40, 0, 0, 0, 0, 0x14], :unknown_kind),
  ]

  (bytes, error) = each(cases)
  address = each(3, 16_384)
  expect readdressed(bytes, address) fails ReadError(refusal) and refusal == error
  expect readdressed(bytes, address) fails refusal and "{refusal}" == "{error}"
}

test "a new address never hides damage, even to the kind, the old address or the check" {
  (command, address) = (each(examples), each(3, 16_384))
  for flips in bursts(5) {
    expect readdressed(flipped(command, flips), address) fails ReadError.damaged
  }
}

test "an unsealed command is refused a new address, unless its check happens to be right" {
  expect unsealed(6.25) == [0x14, 0x5e, 0x00, 0x64, 0x19, 0x80]
  expect readdressed(unsealed(each(Kmh(-37.3), 6.25)), each(3, 16_384)) fails ReadError.damaged
  expect unsealed(6) == [0x14, 0x5e, 0x00, 0x60, 0x19, 0x80]
  expect readdressed(unsealed(6), 3) == [0x10, 0x00, 0xc0, 0x60, 0x19, 0x99]
}

test "a new address changes only the address's bits and the check's" (noise: Frame, drawn: u16) {
  address = Int(drawn) % 16_384
  frame = sealed_noise(noise, code: each(1, 2, 3))
  after = readdressed(frame, address)
  for index, kept in [u8(0xf0), 0x00, 0x3f, 0xff, 0xff, 0xe0] {
    expect after[index] & kept == frame[index] & kept
  }

  expect read(after) == match read(frame) {
    :throttle(values) => Command.throttle(ThrottleCommand { ..values, address })
    :signal(values) => :signal(SignalCommand { ..values, address })
    :turnout(values) => :turnout(TurnoutCommand { ..values, address })
  }
}
