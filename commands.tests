// The bytes in these tests were worked out by hand, from the layouts. They pin the wire format.

test "a throttle command" {
  var frame = [u8(0xff); frame_size]
  begin(edit frame, :throttle)
  throttle.address.set(edit frame, 4472)
  throttle.speed.set(edit frame, -37.3)
  throttle.ramp.set(edit frame, 2.5)
  throttle.headlight.set(edit frame, true)

  // 0001 01000101111000 111101101011 0000011001 1 0 0 00000
  expect frame == [0x14, 0x5e, 0x3d, 0xac, 0x19, 0x80]
  expect throttle.speed.get(frame) == -37.25 and throttle.ramp.get(frame) == 2.5
  throttle.horn.set(edit frame, true)
  expect frame[5] == 0xc0
  throttle.emergency_stop.set(edit frame, true)
  expect frame[5] == 0xe0
}

test "a signal command" {
  var frame = [u8(0xff); frame_size]
  begin(edit frame, :signal)
  signal.address.set(edit frame, 12)
  signal.yellow.set(edit frame, true)
  signal.speed_limit.set(edit frame, 60)
  signal.brightness.set(edit frame, -20)

  // 0010 00000000001100 0 1 0 0 001100 11011000 000000000000
  expect frame == [0x20, 0x03, 0x10, 0xcd, 0x80, 0x00]
  signal.red.set(edit frame, true)
  expect frame[2] == 0x30
  signal.green.set(edit frame, true)
  expect frame[2] == 0x38
  signal.flashing.set(edit frame, true)
  expect frame[2] == 0x3c
}

test "a turnout command" {
  var frame = [u8(0xff); frame_size]
  begin(edit frame, :turnout)
  turnout.address.set(edit frame, 16_383)
  turnout.thrown.set(edit frame, true)
  turnout.trim.set(edit frame, -51.2)
  turnout.travel.set(edit frame, 1.5)

  // 0011 11111111111111 1 1000000000 00011110 00000000000
  expect frame == [0x3f, 0xff, 0xf0, 0x00, 0xf0, 0x00]
}

test "the fields' ranges" {
  expect throttle.address.min() == 0 and throttle.address.max() == 16_383
  expect throttle.speed.min() == -512 and throttle.speed.max() == 511.75
  expect throttle.ramp.min() == 0 and throttle.ramp.max() == 102.3
  expect signal.speed_limit.min() == 0 and signal.speed_limit.max() == 315
  expect signal.brightness.min() == -64 and signal.brightness.max() == 63.5
  expect turnout.trim.min() == -51.2 and turnout.trim.max() == 51.1
  expect turnout.travel.min() == 0 and turnout.travel.max() == 12.75
}

test "a frame has the kind that it was begun with" {
  kind = each(Kind.all)
  var frame = [u8(0xff); frame_size]
  begin(edit frame, kind)
  expect kind_of(frame) == kind
}

test "other bytes have no kind" {
  expect kind_of([each(u8(0x00), 0x0f, 0x40, 0x90, 0xff), 0, 0, 0, 0, 0]) is none
  expect kind_of(List.filled(each(0, 5, 7), u8(0x10))) is none
}

test "a frame's kind depends only on its first four bits" {
  kinds: List<Kind?> = [none, :throttle, :signal, :turnout]
  for first in 0..256 {
    expected = if first / 16 < kinds.size { kinds[first / 16] } else { none }
    expect kind_of([u8(first), 0xff, 0xff, 0xff, 0xff, 0xff]) == expected
  }
}

test "every command has the same check" {
  check = each(throttle.check, signal.check, turnout.check)
  expect (check.bits.position, check.bits.width, check.pattern, check.start) == (43, 5, 5, 31)
}

test "a view neither writes nor tests the check" {
  var frame = [u8(0x14), 0x5e, 0x3d, 0xac, 0x19, 0x82]
  expect throttle.check.is_intact(frame)
  throttle.horn.set(edit frame, true)
  expect frame == [0x14, 0x5e, 0x3d, 0xac, 0x19, 0xc2] and not throttle.check.is_intact(frame)
  expect throttle.speed.get(frame) == -37.25 and kind_of(frame) == :throttle
  throttle.check.seal(edit frame)
  expect frame == [0x14, 0x5e, 0x3d, 0xac, 0x19, 0xc8] and throttle.check.is_intact(frame)
}
