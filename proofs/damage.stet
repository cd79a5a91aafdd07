// Shows which damage a check is sure to notice. It all rests on the pattern being odd, so that the
// number's lowest bit records whether the pattern was just applied.
part of railbits

// Whether two frames have the same bits from `from` up to `to`.
internal spec fn agree_in(a: [u8], b: [u8], from: Int, to: Int) -> Bool {
  every bit in from..to { bit_at(a, bit) == bit_at(b, bit) }
}

spec fn low_bits(number: u64, count: Int) -> u64 {
  require 0 <= count <= 16

  number & ((u64(1) << count) - 1)
}

// Changing just the number, or just the bit, changes the next number.
proof fn step_loses_nothing(check: CheckField, x: u64, y: u64, is_set: Bool) {
  require x >> check.bits.width == 0, y >> check.bits.width == 0

  claim (check.next_number(x, is_set) == check.next_number(y, is_set)) == (x == y) by bits
  claim check.next_number(x, true) != check.next_number(x, false) by bits
}

// Bits that two frames share neither make a difference in their numbers, nor hide one.
proof fn shared_bits_keep_difference(check: CheckField, a: [u8], b: [u8], from: Int, to: Int) {
  require a.size == 6, b.size == 6, 0 <= from <= to <= 48, agree_in(a, b, from, to)
  decreases to

  claim (check.number_before(a, to) == check.number_before(b, to))
    == (check.number_before(a, from) == check.number_before(b, from))

  if to > from {
    shared_bits_keep_difference(check, a, b, from, to - 1)
    step_loses_nothing(
      check,
      check.number_before(a, to - 1),
      check.number_before(b, to - 1),
      bit_at(a, to - 1) == 1,
    )
  }
}

proof fn number_has_bit(field: IntField, word: u64, number: u64, i: Int) {
  require 0 <= i < field.width,
    Int(number) == top_number(word <<% field.position, field.width, :unsigned)

  claim Int((number >> i) & 1) == bit_of(word, field.position + field.width - 1 - i) by bits
}

proof fn right_check_has_bit(check: CheckField, frame: [u8], i: Int) {
  require frame.size == 6, check.is_right_in(frame), 0 <= i < check.bits.width

  spec bit = check.bits.position + check.bits.width - 1 - i
  claim Int((check.number_before(frame, 48) >> i) & 1) == bit_at(frame, bit)

  value_is_in_word(check.bits, frame)
  word_has_bit(frame, bit)
  number_has_bit(check.bits, word_of(frame), check.number_before(frame, 48), i)
}

proof fn one_more_low_bit(x: u64, y: u64, count: Int) {
  require 0 <= count < 16,
    low_bits(x, count) == low_bits(y, count),
    (x >> count) & 1 == (y >> count) & 1

  claim low_bits(x, count + 1) == low_bits(y, count + 1) by bits
}

proof fn low_bits_are_all(number: u64, width: Int) {
  require 0 <= width <= 16, number >> width == 0

  claim low_bits(number, width) == number by bits
}

// If two intact frames' check fields end alike, so do their numbers.
proof fn checks_end_alike(check: CheckField, a: [u8], b: [u8], count: Int) {
  spec end = check.bits.position + check.bits.width

  require a.size == 6, b.size == 6, check.is_right_in(a), check.is_right_in(b)
  require 0 <= count <= check.bits.width, agree_in(a, b, end - count, end)
  decreases count

  claim low_bits(check.number_before(a, 48), count) == low_bits(check.number_before(b, 48), count)

  if count > 0 {
    checks_end_alike(check, a, b, count - 1)
    right_check_has_bit(check, a, count - 1)
    right_check_has_bit(check, b, count - 1)
    one_more_low_bit(check.number_before(a, 48), check.number_before(b, 48), count - 1)
  }
}

// Two intact frames can't differ in just one bit.
internal proof fn intact_frames_agree_in_bit(check: CheckField, a: [u8], b: [u8], bit: Int) {
  require a.size == 6, b.size == 6, check.is_right_in(a), check.is_right_in(b)
  require 0 <= bit < 48, agree_in(a, b, 0, bit), agree_in(a, b, bit + 1, 48)

  claim bit_at(a, bit) == bit_at(b, bit)

  spec end = check.bits.position + check.bits.width
  shared_bits_keep_difference(check, a, b, 0, bit)
  shared_bits_keep_difference(check, a, b, bit + 1, 48)
  if check.bits.position <= bit < end {
    // The frames have the same number, so they store the same bits.
    right_check_has_bit(check, a, end - 1 - bit)
    right_check_has_bit(check, b, end - 1 - bit)
  } else {
    // They store the same number, which a different bit would have changed.
    checks_end_alike(check, a, b, check.bits.width)
    low_bits_are_all(check.number_before(a, 48), check.bits.width)
    low_bits_are_all(check.number_before(b, 48), check.bits.width)
    step_loses_nothing(check, check.number_before(a, bit), check.number_before(b, bit), true)
  }
}

proof fn step_moves_low_bits_up(
  check: CheckField,
  x: u64,
  y: u64,
  x_bit: Bool,
  y_bit: Bool,
  count: Int,
) {
  require 1 <= count <= check.bits.width
  require low_bits(check.next_number(x, x_bit), count)
    == low_bits(check.next_number(y, y_bit), count)

  claim low_bits(x, count - 1) == low_bits(y, count - 1) by bits
}

proof fn bit_shows_in_low_bits(check: CheckField, number: u64, count: Int) {
  require 1 <= count <= check.bits.width

  claim low_bits(check.next_number(number, true), count)
    != low_bits(check.next_number(number, false), count) by bits
}

// A run of bits, up to the check's width, can be worked out from as many of the number's low bits.
proof fn low_bits_determine_run(check: CheckField, a: [u8], b: [u8], from: Int, to: Int) {
  require a.size == 6,
    b.size == 6,
    0 <= from <= to <= check.bits.position,
    to - from <= check.bits.width
  require check.number_before(a, from) == check.number_before(b, from)
  require low_bits(check.number_before(a, to), to - from)
    == low_bits(check.number_before(b, to), to - from)
  decreases to

  claim agree_in(a, b, from, to)
  claim check.number_before(a, to) == check.number_before(b, to)

  if to > from {
    spec x = check.number_before(a, to - 1)
    spec y = check.number_before(b, to - 1)
    step_moves_low_bits_up(check, x, y, bit_at(a, to - 1) == 1, bit_at(b, to - 1) == 1, to - from)
    low_bits_determine_run(check, a, b, from, to - 1)
    bit_shows_in_low_bits(check, x, to - from)
  }
}

// If the check ends the frame, two intact frames can't differ just within a run of its width.
internal proof fn intact_frames_agree_in_run(check: CheckField, a: [u8], b: [u8], from: Int) {
  spec position = check.bits.position
  spec width = check.bits.width

  require a.size == 6, b.size == 6, check.is_right_in(a), check.is_right_in(b)
  require position + width == 48, 0 <= from <= position
  require agree_in(a, b, 0, from), agree_in(a, b, from + width, 48)

  claim agree_in(a, b, from, from + width)

  // The run misses as many of the check's last bits as it has bits outside the check.
  spec to = min(from + width, position)
  checks_end_alike(check, a, b, to - from)
  if to == position {
    own_bits_are_skipped(check, a, 48)
    own_bits_are_skipped(check, b, 48)
  } else {
    // The run misses the whole check, so the two numbers are equal from the run's end on.
    low_bits_are_all(check.number_before(a, 48), width)
    low_bits_are_all(check.number_before(b, 48), width)
    shared_bits_keep_difference(check, a, b, to, 48)
  }

  // The numbers are equal where the run starts, too.
  shared_bits_keep_difference(check, a, b, 0, from)
  low_bits_determine_run(check, a, b, from, to)
  prove every bit in position..48 { bit_at(a, bit) == bit_at(b, bit) } by {
    right_check_has_bit(check, a, 47 - bit)
    right_check_has_bit(check, b, 47 - bit)
  }
}
