// Works out a frame's CRC, to store it or to test it.
part of railbits

const max_check_width = 16

// A view of a frame's check. `bits` views the same bits as the plain number that's stored.
pub type CheckField {
  pub readonly bits: IntField,
  pub readonly pattern: Int,
  pub readonly start: Int,
}
  where bits.width <= max_check_width,
    bits.sign is :unsigned,
    0 <= pattern < 1 << bits.width,
    pattern % 2 == 1,
    0 <= start < 1 << bits.width

// Stores the check of the frame's other bits. Setting a field doesn't, so seal a frame last.
pub inline fn CheckField.seal(self, edit frame: [u8]) {
  require frame.size == frame_size

  claim never allocates
  claim @is_right_in(frame)
  claim @bits.others_are_unchanged(old frame, frame)

  word = @crc(frame)
  proof placing_keeps_top(@bits, word)
  @bits.put(edit frame, word >> @bits.position)
}

// Whether the check that's stored is the right one for the frame's other bits.
pub inline fn CheckField.is_intact(self, frame: [u8]) -> Bool {
  require frame.size == frame_size

  claim never allocates
  claim result == @is_right_in(frame)

  @bits.get(frame) == Int(@crc(frame) >> (64 - @bits.width))
}

// Returns the frame's check in a word's top bits.
//
// The frame's bits are all exclusive-ored into that word at the outset. Each shift then brings up
// the next, so the word's top bit says whether that one differs from the check's top bit.
inline fn CheckField.crc(self, frame: [u8]) -> u64 {
  require frame.size == frame_size

  claim result >> (64 - @bits.width) == @number_before(frame, 48)

  proof own_bits_are_skipped(self, frame, @bits.position + @bits.width)
  var word = @at_top(@start) ^ cut_out(@bits, u64.wrap(load(frame)))
  for n in 0..frame_bits - @bits.width {
    invariant word == @word_after(frame, n)

    proof shift_takes_next_bit(self, frame, n)
    word = @next_word(word)
  }

  proof last_word_holds_check(self, frame)
  word
}

// Takes one bit into the check: shifts the word, and applies the pattern if its top bit was set.
inline fn CheckField.next_word(self, word: u64) -> u64 {
  (word <<% 1) ^ (if word >> 63 == 1 { @at_top(@pattern) } else { 0 })
}

// Moves a number of the check's width to a word's top bits.
inline fn CheckField.at_top(self, number: Int) -> u64 { u64.wrap(number) <<% (64 - @bits.width) }

// Drops a field's bits from a word whose top 48 bits stand for a frame, and closes the gap.
inline fn cut_out(field: IntField, word: u64) -> u64 {
  later = u64.max_value() >> field.position
  (word & ~later) | ((word <<% field.width) & later)
}
