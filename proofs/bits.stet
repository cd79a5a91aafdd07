// Ties the code, which works on a whole frame in one word, to the claims, which go a bit at a time.
part of railbits

// The frame as a word's top 48 bits.
spec fn word_of(frame: [u8]) -> u64 {
  require frame.size == frame_size

  word_of_bytes(frame[0], frame[1], frame[2], frame[3], frame[4], frame[5])
}

spec fn word_of_bytes(a: u8, b: u8, c: u8, d: u8, e: u8, f: u8) -> u64 {
  (u64(a) <<% 56)
    | (u64(b) <<% 48)
    | (u64(c) <<% 40)
    | (u64(d) <<% 32)
    | (u64(e) <<% 24)
    | (u64(f) <<% 16)
}

// A word's bits are numbered from the top, as a frame's are.
spec fn bit_of(word: u64, bit: Int) -> Int {
  require 0 <= bit < 64

  Int((word >> (63 - bit)) & 1)
}

proof fn word_has_bit(frame: [u8], bit: Int) {
  require frame.size == frame_size, 0 <= bit < frame_bits

  claim bit_at(frame, bit) == bit_of(word_of(frame), bit)
}

// A field's bits in such a word.
spec fn mask_of(position: Int, width: Int) -> u64 {
  require 0 <= position < frame_bits, 1 <= width <= frame_bits - position

  (u64.max_value() <<% (64 - width)) >> position
}

// Takes a field's bits from `inside`, and all the others from `outside`.
spec fn merged(outside: u64, inside: u64, position: Int, width: Int) -> u64 {
  require 0 <= position < frame_bits, 1 <= width <= frame_bits - position

  (outside & ~mask_of(position, width)) | (inside & mask_of(position, width))
}

proof fn merged_has_bit(outside: u64, inside: u64, position: Int, width: Int, bit: Int) {
  require 0 <= position < frame_bits, 1 <= width <= frame_bits - position, 0 <= bit < frame_bits

  claim bit_of(merged(outside, inside, position, width), bit)
    == if position <= bit < position + width {
      bit_of(inside, bit)
    } else {
      bit_of(outside, bit)
    } by bits
}

proof fn merging_keeps_others(field: IntField, before: [u8], after: [u8], word: u64) {
  require before.size == frame_size, after.size == frame_size
  require word_of(after) == merged(word_of(before), word, field.position, field.width)

  claim field.others_are_unchanged(before, after)

  prove every bit in 0..frame_bits {
    field.position <= bit < field.position + field.width
      or bit_at(after, bit) == bit_at(before, bit)
  } by {
    // Each frame's bit is its word's, and the two words agree outside the field.
    word_has_bit(before, bit)
    word_has_bit(after, bit)
    merged_has_bit(word_of(before), word, field.position, field.width, bit)
  }
}

// The number that a word's top bits stand for.
spec fn top_number(word: u64, width: Int, sign: Sign) -> Int {
  require 1 <= width <= frame_bits

  if sign is :signed { Int.wrap(word) >> (64 - width) } else { Int(word >> (64 - width)) }
}

proof fn one_more_bit(word: u64, position: Int, width: Int, sign: Sign) {
  require 0 <= position < frame_bits, 1 <= width < frame_bits - position

  claim top_number(word <<% position, width + 1, sign)
    == 2 * top_number(word <<% position, width, sign) + bit_of(word, position + width) by bits
}

proof fn first_bit(word: u64, position: Int, sign: Sign) {
  require 0 <= position < frame_bits

  claim top_number(word <<% position, 1, sign)
    == if sign is :signed { -bit_of(word, position) } else { bit_of(word, position) } by bits
}

// What a field's first few bits are worth.
proof fn first_bits_add_up(field: IntField, frame: [u8], count: Int) {
  require frame.size == frame_size, 1 <= count <= field.width
  decreases count

  claim range_list(0, count).sum(i => field.worth_of_bit(frame, i))
    == top_number(word_of(frame) <<% field.position, count, field.sign)
      * (1 << (field.width - count))

  word_has_bit(frame, field.position + count - 1)
  if count == 1 {
    first_bit(word_of(frame), field.position, field.sign)
  } else {
    first_bits_add_up(field, frame, count - 1)
    one_more_bit(word_of(frame), field.position, count - 1, field.sign)
    prove 1 << (field.width - (count - 1)) == 2 * (1 << (field.width - count))
  }
}

proof fn value_is_in_word(field: IntField, frame: [u8]) {
  require frame.size == frame_size

  claim field.value_in(frame)
    == top_number(word_of(frame) <<% field.position, field.width, field.sign)

  first_bits_add_up(field, frame, field.width)
}

proof fn merging_stores_number(field: IntField, before: u64, after: [u8], word: u64) {
  require after.size == frame_size
  require word_of(after) == merged(before, word, field.position, field.width)

  claim field.value_in(after) == top_number(word <<% field.position, field.width, field.sign)

  value_is_in_word(field, after)
  merged_has_number(before, word, field.position, field.width, field.sign)
}

proof fn merged_has_number(outside: u64, inside: u64, position: Int, width: Int, sign: Sign) {
  require 0 <= position < frame_bits, 1 <= width <= frame_bits - position

  claim top_number(merged(outside, inside, position, width) <<% position, width, sign)
    == top_number(inside <<% position, width, sign) by bits
}

// A value that fits loses nothing when it's shifted to its field's place.
proof fn placing_keeps_value(field: IntField, value: Int) {
  require field.holds(value)

  claim top_number(
    (u64.wrap(value) <<% (64 - field.position - field.width)) <<% field.position,
    field.width,
    field.sign,
  ) == value by bits
}

// Shifting a word's top bits to their field's place loses none of them.
proof fn placing_keeps_top(field: IntField, word: u64) {
  claim top_number((word >> field.position) <<% field.position, field.width, field.sign)
    == top_number(word, field.width, field.sign) by bits
}

// A field's value depends only on its own bits.
internal proof fn same_bits_same_value(field: IntField, a: [u8], b: [u8]) {
  require a.size == 6, b.size == 6, agree_in(a, b, field.position, field.position + field.width)

  claim field.value_in(a) == field.value_in(b)
}
