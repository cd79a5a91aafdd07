type Frame = [u8; frame_size]

test "a signed field that straddles two bytes, worked by hand" {
  field = IntField { position: 12, width: 8, sign: :signed }
  var frame: Frame = [0x11, 0x22, 0x33, 0x44, 0x55, 0x66]
  expect field.get(frame) == 0x23
  field.set(edit frame, -128)
  expect frame == [0x11, 0x28, 0x03, 0x44, 0x55, 0x66] and field.get(frame) == -128
  field.set(edit frame, -2)
  expect frame == [0x11, 0x2f, 0xe3, 0x44, 0x55, 0x66] and field.get(frame) == -2
}

test "a view edits the caller's buffer in place" {
  field = IntField { position: 0, width: 48, sign: :signed }
  var buffer = List.filled(8, u8(0))
  field.set(edit buffer[1..7], -1)
  expect buffer == [0, 0xff, 0xff, 0xff, 0xff, 0xff, 0xff, 0]
}

// The plain version spells a frame out as 48 binary digits, and cuts the field from that text.
fn digits_of(frame: [u8]) -> Text { frame.map(byte => Int(byte).to_radix(2, 8)).join("") }

fn plain_get(field: IntField, frame: [u8]) -> Int {
  digits = digits_of(frame)[field.position..field.position + field.width]
  number = digits.parse_digits(2) else panic("they're binary digits")
  if field.sign is :signed and digits.starts_with("1") {
    number - Int(2).pow(field.width)
  } else {
    number
  }
}

fn plain_range(field: IntField) -> (Int, Int) {
  count = Int(2).pow(field.width)
  if field.sign is :signed { (-count / 2, count / 2 - 1) } else { (0, count - 1) }
}

// Returns the frame's digits once the value is set, or none if it doesn't fit.
fn plain_set(field: IntField, frame: [u8], value: Int) -> Text? {
  (lowest, highest) = plain_range(field)
  if value < lowest or value > highest { return none }
  number = if value < 0 { value + Int(2).pow(field.width) } else { value }
  digits = digits_of(frame)
  "{digits[..field.position]}{number.to_radix(2, field.width)}{digits[field.position + field.width..]}"
}

// Expects `set` to store this number in the field, as the plain version does, or else to refuse it
// and change nothing. Returns the frame if it was stored.
fn expect_plain_store(
  field: IntField,
  before: Frame,
  number: Int,
  set: fn(edit [u8]) fails DoesNotFit,
) -> Frame? {
  var frame = copy before
  if plain_set(field, before, number) is some(digits) {
    set(edit frame)
    expect digits_of(frame) == digits
    return frame
  }

  expect set(edit frame) fails DoesNotFit { position: field.position, width: field.width }
  expect frame == before
  none
}

fn expect_plain_set(field: IntField, before: Frame, value: Int) {
  after = expect_plain_store(field, before, value, (edit frame) => field.set(edit frame, value))
  if after is some(stored) { expect field.get(stored) == value }
}

test "get and set match the plain version" (
  field: IntField,
  frame: Frame,
  value: Int,
  other: Frame,
) {
  expect field.get(frame) == plain_get(field, frame)
  expect_plain_set(field, frame, value)

  // Few generated values fit a narrow field, but one that's read from it does.
  expect_plain_set(field, frame, plain_get(field, other))
}

test "every possible field, at both ends of its range and just past them" {
  sign = each(Sign.all)
  background = each(u8(0), 0xff)
  for position in 0..frame_bits {
    for width in 1..=frame_bits - position {
      field = IntField { position, width, sign }
      (lowest, highest) = plain_range(field)
      expect field.min() == lowest and field.max() == highest
      for value in [
        Int.min_value(),
        lowest - 1,
        lowest,
        -1,
        0,
        highest,
        highest + 1,
        Int.max_value(),
      ] {
        expect_plain_set(field, [background; frame_size], value)
      }
    }
  }
}

test "fields may touch, but not overlap" {
  var layout = Layout()
  _ = layout.add_int(10, 8, :signed)
  expect layout.add_int(17, 4, :unsigned) fails :overlap(17)
  expect layout.add_int(7, 4, :unsigned) fails :overlap(10)
  expect layout.add_int(12, 2, :unsigned) fails :overlap(12)
  expect layout.add_int(0, 48, :unsigned) fails :overlap(10)
  expect layout.add_int(0, 10, :unsigned) succeeds
  expect layout.add_int(18, 30, :unsigned) succeeds
}

test "a field has to have bits, all of them in the frame" {
  var layout = Layout()
  expect layout.add_int(0, each(0, -1, Int.min_value()), :signed) fails :no_bits
  expect layout.add_int(
    each(41, 48, -1, Int.min_value(), Int.max_value()),
    8,
    :signed,
  ) fails :outside_frame
  expect layout.add_int(0, each(49, Int.max_value()), :signed) fails :outside_frame
  expect layout.add_int(0, 48, :signed) succeeds
}

// The fields that are offered may clash, and each comes with a frame to take its value from.
test "the fields that a layout accepts all keep their values" (offers: List<(IntField, Frame)>) {
  var layout = Layout(), frame = [u8(0); frame_size], written = List<(IntField, Int)>()
  for (offer, source) in offers {
    is_clear = written.all(((other, _)) => {
      other.position >= offer.position + offer.width
        or offer.position >= other.position + other.width
    })

    if not is_clear {
      expect layout.add_int(offer.position, offer.width, offer.sign) fails :overlap(_)
      continue
    }

    field = layout.add_int(offer.position, offer.width, offer.sign)
    value = plain_get(offer, source)
    field.set(edit frame, value)
    written.push((field, value))
  }

  expect written.all(((field, value)) => field.get(frame) == value)
}

test "views from two layouts may overlap" {
  var one = Layout(), another = Layout(), frame = [u8(0); frame_size]
  first = one.add_int(0, 8, :unsigned)
  second = another.add_int(4, 8, :unsigned)
  first.set(edit frame, 255)
  second.set(edit frame, 0)
  expect frame == [0xf0, 0, 0, 0, 0, 0] and first.get(frame) == 240
}

test "a refusal says what was wrong" {
  expect "{DoesNotFit { position: 4, width: 10 }}"
    == "the value doesn't fit the 10-bit field at bit 4"
  expect "{LayoutError.no_bits}" == "a field has to be at least one bit wide"
  expect "{LayoutError.outside_frame}" == "a field has to lie within bits 0 to 47"
  expect "{LayoutError.overlap(17)}" == "bit 17 already belongs to another field"
  expect "{LayoutError.step_not_positive}" == "a field's step has to be more than 0"
  expect "{LayoutError.step_too_large}" == "the field's range is too large for its type"
  expect "{LayoutError.check_too_wide}" == "a check can be at most 16 bits wide"
  expect "{LayoutError.pattern_does_not_fit}" == "a check's pattern has to fit its width, unsigned"
  expect "{LayoutError.pattern_not_odd}" == "a check's pattern has to be odd"
  expect "{LayoutError.start_does_not_fit}" == "a check's start has to fit its width, unsigned"
  expect "{LayoutError.second_check}" == "the layout already has a check field"
}

type Volts = Decimal(3)

// Bits 4 to 11, so it holds from -128 to 127 steps.
fn signed_byte<Q: Decimal>(step: Q) -> ScaledField<Q> {
  var layout = Layout()
  layout.add_scaled(4, 8, :signed, step) catch _ { panic("the step is usable") }
}

// Returns what reads back from a signed byte with this step, or none if the value is refused.
fn read_back<Q: Decimal>(step: Q, value: Q) -> Q? {
  field = signed_byte(step)
  var frame = [u8(0); frame_size]
  field.set(edit frame, value) catch DoesNotFit { .. } { return none }
  field.get(frame)
}

test "rounding to a quarter, worked by hand" {
  quarter = Volts(0.25)
  expect read_back(quarter, 1.25) == 1.25
  expect read_back(quarter, 1.374) == 1.25
  expect read_back(quarter, 1.376) == 1.5
  expect read_back(quarter, -0.124) == 0

  // Ties go away from zero.
  expect read_back(quarter, 0.125) == 0.25
  expect read_back(quarter, 0.375) == 0.5
  expect read_back(quarter, -0.125) == -0.25
  expect read_back(quarter, -0.375) == -0.5

  // A value fits if its nearest step does.
  expect read_back(quarter, -32) == -32
  expect read_back(quarter, -32.124) == -32
  expect read_back(quarter, -32.125) is none
  expect read_back(quarter, 31.874) == 31.75
  expect read_back(quarter, 31.875) is none
}

test "a scaled field stores a count of steps" {
  field = signed_byte(Volts(0.25))
  var frame = [u8(0xff); frame_size]
  field.set(edit frame, -32)
  expect frame == [0xf8, 0x0f, 0xff, 0xff, 0xff, 0xff] and field.steps.get(frame) == -128
  expect field.min() == -32 and field.max() == 31.75
}

test "a step that's refused takes no bits" {
  var layout = Layout()
  expect layout.add_scaled(0, 8, :signed, each(Volts(0), Volts(-0.5))) fails :step_not_positive
  expect layout.add_scaled(0, 48, :signed, Volts.units(65_537)) fails :step_too_large
  expect layout.add_scaled(0, 48, :unsigned, Volts.units(32_769)) fails :step_too_large
  expect layout.add_scaled(0, 48, :unsigned, Volts.units(32_768)) succeeds
  expect layout.add_scaled(47, 1, :unsigned, Volts(1)) fails :overlap(47)
  expect layout.add_scaled(48, 1, :unsigned, Volts(1)) fails :outside_frame
}

test "the most negative value reads back, even if it's the most negative Decimal" {
  (width, step) = each((48, 1 << 16), (2, 1 << 62))
  var layout = Layout(), frame = [u8(0); frame_size]
  field = layout.add_scaled(0, width, :signed, Volts.units(step))
  field.set(edit frame, Volts.units(Int.min_value()))
  expect field.get(frame).units == Int.min_value() and frame == [0x80, 0, 0, 0, 0, 0]
}

// The plain version leaves the rounding to the standard library.
fn expect_plain_scaled_set<Q: Decimal>(field: ScaledField<Q>, before: Frame, units: Int) {
  step = field.step.units
  count = units.mul_div(1, step, :half_up) else panic("a quotient is no larger than its dividend")
  value = Q.units(units)
  after =
    expect_plain_store(field.steps, before, count, (edit frame) => field.set(edit frame, value))
  if after is some(stored) { expect field.get(stored).units == count * step }
}

test "a scaled field matches the plain version" (
  steps: IntField,
  step: Int,
  frame: Frame,
  units: Int,
) {
  var layout = Layout()
  field = layout.add_scaled(steps.position, steps.width, steps.sign, Volts.units(step)) catch _ {
    (lowest, highest) = plain_range(steps)
    expect step <= 0 or lowest.checked_mul(step) is none or highest.checked_mul(step) is none
    return
  }

  expect field.get(frame).units == plain_get(steps, frame) * step
  for value in [units, field.min().units, field.max().units, Int.min_value(), Int.max_value()] {
    expect_plain_scaled_set(field, frame, value)
  }
}

test "every value in and around a small field, with odd and even steps" {
  var layout = Layout()
  field = layout.add_scaled(6, each(1, 4), each(Sign.all), Volts.units(each(1..=7)))
  for units in -120..=120 { expect_plain_scaled_set(field, [0xa5; frame_size], units) }
}

// Tries a count of steps, and the values on each side of the ties above and below it.
fn expect_plain_ties<Q: Decimal>(field: ScaledField<Q>, before: Frame, count: Int) {
  step = field.step.units
  for offset in [0, (step - 1) / 2, step / 2, step / 2 + 1] {
    expect_plain_scaled_set(field, before, count * step + offset)
    expect_plain_scaled_set(field, before, count * step - offset)
  }
}

test "ties at a field's ends, for the largest steps that are multiplied and the first that's not" {
  width = each(1, 2, 11, 12, 13, 20, 29, 30)
  limit = min(1 << 18, 1 << (30 - width))
  step = max(limit + each(-1, 0, 1), 1)
  var layout = Layout()
  field = layout.add_scaled(7, width, each(Sign.all), Volts.units(step))
  expect is_small(field.steps, step) == (step <= limit)
  (lowest, highest) = plain_range(field.steps)
  for count in [lowest, 0, highest] { expect_plain_ties(field, [0x5a; frame_size], count) }
}

// Few generated steps are small enough to be multiplied, so this one is made to be.
test "ties anywhere in a field with a small step" (steps: IntField, seed: u32, frame: Frame) {
  step = 1 + Int(seed) % max(1, min(1 << 18, (1 << 30) >> steps.width))
  var layout = Layout()
  field = layout.add_scaled(steps.position, steps.width, steps.sign, Volts.units(step))
  expect_plain_ties(field, frame, plain_get(steps, frame))
}

type Whole = Decimal(0)
type Tenths = Decimal(1)
type Millionths = Decimal(6)
type Finest = Decimal(18)

test "rounding with no places, worked by hand" {
  expect read_back(Whole(10), 14) == 10 and read_back(Whole(10), 15) == 20
  expect read_back(Whole(10), -15) == -20
  expect read_back(Whole(10), -1284) == -1280
  expect read_back(Whole(10), -1285) is none
}

// With so many places, an everyday step is too many units to round by multiplying.
test "rounding with 18 places, worked by hand" {
  expect read_back(Finest(0.0625), 0.031249999999999999) == 0
  expect read_back(Finest(0.0625), -0.03125) == -0.0625
  expect read_back(Finest(0.0625), -8.031249999999999999) == -8
  expect read_back(Finest(0.0625), -8.03125) is none
}

fn expect_plain_ties_at_ends<Q: Decimal>(step: Q, sign: Sign) {
  var layout = Layout()
  field = layout.add_scaled(27, 9, sign, step)
  (lowest, highest) = plain_range(field.steps)
  expect field.min().units == lowest * step.units and field.max().units == highest * step.units
  for count in [lowest, 0, highest] { expect_plain_ties(field, [0x5a; frame_size], count) }
}

test "other numbers of places match the plain version, by multiplying and by dividing" {
  (units, sign) = (each(1, 25, 250, 1 << 18, (1 << 18) + 1, 1_000_000_000), each(Sign.all))
  expect_plain_ties_at_ends(Whole.units(units), sign)
  expect_plain_ties_at_ends(Tenths.units(units), sign)
  expect_plain_ties_at_ends(Millionths.units(units), sign)
  expect_plain_ties_at_ends(Finest.units(units), sign)
}

test "a flag is one bit, wherever it is" (before: Frame, is_on: Bool) {
  var layout = Layout()
  for position in 0..frame_bits {
    flag = layout.add_flag(position)
    var frame = copy before
    expect flag.get(frame) == (digits_of(frame)[position] == '1')
    flag.set(edit frame, is_on)
    expect flag.get(frame) == is_on and plain_set(flag.bit, before, Int(is_on)) == digits_of(frame)
  }

  expect layout.add_flag(7) fails :overlap(7)
  expect layout.add_flag(frame_bits) fails :outside_frame
}

fn lone_check(position: Int, width: Int, pattern: Int, start: Int) -> CheckField {
  var layout = Layout()
  layout.add_check(position, width, pattern, start)
}

test "a check with pattern 1 is the exclusive-or of the other bytes, as in a DCC packet" {
  var buffer: List<u8> = [0xff, 0xd1, 0x78, 0xec, 0x02, 0x0a, 0x00, 0xff]
  lone_check(position: 40, width: 8, pattern: 1, start: 0).seal(edit buffer[1..7])
  expect buffer == [0xff, 0xd1, 0x78, 0xec, 0x02, 0x0a, 0x4d, 0xff]
}

test "a check in the middle of a frame" {
  check = lone_check(position: 12, width: 8, pattern: 7, start: 255)
  expect (check.bits.position, check.bits.width, check.pattern, check.start) == (12, 8, 7, 255)
  var frame: Frame = [0x12, 0x34, 0x56, 0x78, 0x9a, 0xbc]
  expect not check.is_intact(frame)
  for _ in 0..2 {
    check.seal(edit frame)
    expect frame == [0x12, 0x37, 0xa6, 0x78, 0x9a, 0xbc] and check.is_intact(frame)
  }
}

test "a check that's refused says why, and leaves the layout as it was" {
  var layout = Layout()
  for width in [0, -1, Int.min_value()] { expect layout.add_check(0, width, 5, 31) fails :no_bits }
  for width in [17, 64, Int.max_value()] {
    expect layout.add_check(0, width, 5, 31) fails :check_too_wide
  }

  for pattern in [0, 4] {
    expect layout.add_check(0, 5, pattern, 31) fails :pattern_not_odd
  }

  for number in [32, 33, -1, Int.min_value(), Int.max_value()] {
    expect layout.add_check(0, 5, number, 31) fails :pattern_does_not_fit
    expect layout.add_check(0, 5, 5, number) fails :start_does_not_fit
  }

  for position in [44, -1, Int.min_value(), Int.max_value()] {
    expect layout.add_check(position, 5, 5, 31) fails :outside_frame
  }

  expect layout.add_check(0, 5, 5, 31) succeeds
  expect layout.add_flag(4) fails :overlap(4)
  expect layout.add_check(20, 5, 5, 31) fails :second_check
  expect layout.add_flag(20) succeeds
  expect layout.add_check(each(0, 30, 44), 5, 5, 31) fails :second_check
}

test "a check that overlaps a field doesn't count as the layout's one check" {
  var layout = Layout()
  _ = layout.add_flag(15)
  expect layout.add_check(0, 16, 0xffff, 0xffff) fails :overlap(15)
  expect layout.add_check(16, 16, 0xffff, 0xffff) succeeds
}

test "a field with several faults is refused for the first" {
  var layout = Layout()
  _ = layout.add_int(40, 4, :unsigned)
  sign = each(Sign.all)
  expect layout.add_int(99, 0, sign) fails :no_bits
  expect layout.add_int(42, 8, sign) fails :outside_frame
  expect layout.add_scaled(40, 4, sign, Volts(0)) fails :overlap(40)

  _ = layout.add_check(0, 5, 5, 31)
  expect layout.add_check(44, 17, 4, -1) fails :check_too_wide
  expect layout.add_check(44, 5, 32, 32) fails :pattern_does_not_fit
  expect layout.add_check(44, 5, 4, 32) fails :pattern_not_odd
  expect layout.add_check(44, 5, 5, 32) fails :start_does_not_fit
}

// Returns the frame's digits once it's sealed.
fn plain_seal(check: CheckField, frame: [u8]) -> Text {
  digits = digits_of(frame)
  before = digits[..check.bits.position]
  after = digits[check.bits.position + check.bits.width..]
  count = Int(2).pow(check.bits.width)
  var number = check.start
  for digit in (before + after).bytes {
    differs = (digit == '1') != (number >= count / 2)
    number = number * 2 % count
    if differs { number ^= check.pattern }
  }

  "{before}{number.to_radix(2, check.bits.width)}{after}"
}

fn expect_plain_seal(check: CheckField, before: Frame) {
  var frame = copy before
  check.seal(edit frame)
  expect digits_of(frame) == plain_seal(check, before) and check.is_intact(frame)
  expect check.is_intact(before) == (frame == before)
  for bit in 0..frame_bits {
    var damaged = copy frame
    damaged[bit / 8] ^= u8(0x80) >> (bit % 8)
    expect not check.is_intact(damaged)
  }
}

type CheckWidth = Int where 1 <= it <= 16

test "sealing matches the plain version, and any one flip is noticed" (
  place: u8,
  width: CheckWidth,
  pattern: u16,
  start: u16,
  frame: Frame,
) {
  count = 1 << width
  check =
    lone_check(Int(place) % (49 - width), width, (Int(pattern) % count) | 1, Int(start) % count)
  expect_plain_seal(check, frame)
}

test "a check of every width, in every position" {
  width = each(1..=16)
  highest = (1 << width) - 1
  for position in 0..=frame_bits - width {
    for (pattern, start) in [(1, highest), (highest, 0), (0x1021 & highest, 0x1d0f & highest)] {
      expect_plain_seal(lone_check(position, width, pattern, start), [
        0xd1, 0x78, 0xec, 0x02, 0x0a, 0x4d,
      ])
    }
  }
}
