// Shows that `crc`, which works on one word, gives the check that's defined a bit at a time.
part of railbits

// Where the frame's nth bit outside the field lies.
spec fn IntField.nth_outside(self, n: Int) -> Int {
  if n < @position { n } else { n + @width }
}

proof fn own_bits_are_skipped(check: CheckField, frame: [u8], end: Int) {
  require frame.size == frame_size
  require check.bits.position <= end <= check.bits.position + check.bits.width
  decreases end

  claim check.number_before(frame, end) == check.number_before(frame, check.bits.position)

  if end > check.bits.position { own_bits_are_skipped(check, frame, end - 1) }
}

// What `crc`'s word holds after n shifts: the check so far, over the bits that are still to come.
spec fn CheckField.word_after(self, frame: [u8], n: Int) -> u64 {
  require frame.size == frame_size, 0 <= n <= frame_bits - @bits.width

  (@number_before(frame, @bits.nth_outside(n)) <<% (64 - @bits.width))
    ^ (cut_out(@bits, word_of(frame)) <<% n)
}

proof fn cutting_keeps_bit(field: IntField, word: u64, n: Int) {
  require 0 <= n < frame_bits - field.width

  claim bit_of(cut_out(field, word) <<% n, 0) == bit_of(word, field.nth_outside(n)) by bits
}

proof fn shift_takes_top_bit(check: CheckField, number: u64, rest: u64) {
  require number >> check.bits.width == 0

  claim check.next_word((number <<% (64 - check.bits.width)) ^ rest)
    == (check.next_number(number, bit_of(rest, 0) == 1) <<% (64 - check.bits.width))
      ^ (rest <<% 1) by bits
}

proof fn shift_takes_next_bit(check: CheckField, frame: [u8], n: Int) {
  require frame.size == frame_size, 0 <= n < frame_bits - check.bits.width

  claim check.next_word(check.word_after(frame, n)) == check.word_after(frame, n + 1)

  spec bit = check.bits.nth_outside(n)
  spec others = cut_out(check.bits, word_of(frame))
  prove check.number_before(frame, check.bits.nth_outside(n + 1))
      == check.next_number(check.number_before(frame, bit), bit_at(frame, bit) == 1) by {
    own_bits_are_skipped(check, frame, check.bits.position + check.bits.width)
  }

  word_has_bit(frame, bit)
  cutting_keeps_bit(check.bits, word_of(frame), n)
  shift_takes_top_bit(check, check.number_before(frame, bit), others <<% n)
  prove (others <<% n) <<% 1 == others <<% (n + 1)
}

proof fn nothing_is_left(field: IntField, word: u64) {
  require word & 0xffff == 0

  claim cut_out(field, word) <<% (frame_bits - field.width) == 0 by bits
}

proof fn last_word_holds_check(check: CheckField, frame: [u8]) {
  require frame.size == frame_size

  spec width = check.bits.width
  claim check.word_after(frame, frame_bits - width) >> (64 - width)
    == check.number_before(frame, 48)

  nothing_is_left(check.bits, word_of(frame))
  spec number = check.number_before(frame, 48)
  prove check.word_after(frame, frame_bits - width) == number <<% (64 - width)
  prove (number <<% (64 - width)) >> (64 - width) == number by bits
}
