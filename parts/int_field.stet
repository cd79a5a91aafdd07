// Reads and sets a whole number's bits. The other views are built on this one.
part of railbits

// A view of a whole number.
pub type IntField { pub readonly position: Int, pub readonly width: Int, pub readonly sign: Sign }
  where 0 <= position < frame_bits, 1 <= width <= frame_bits - position

// The lowest value that the field holds.
pub inline fn IntField.min(self) -> Int {
  claim @holds(result)
  claim every value: Int {
    if @holds(value) { result <= value }
  }

  -@sign_bit()
}

// The highest value that the field holds.
pub inline fn IntField.max(self) -> Int {
  claim @holds(result)
  claim every value: Int {
    if @holds(value) { value <= result }
  }

  @mask() - @sign_bit()
}

pub inline fn IntField.get(self, frame: [u8]) -> Int {
  require frame.size == frame_size

  claim never allocates
  claim @min() <= result <= @max()
  claim result == @value_in(frame) by { value_is_in_word(self, frame) }

  // Shifting the field up to the top and back down extends its sign. The mask undoes that if it has
  // none.
  kept = if @sign is :signed { -1 } else { @mask() }
  ((load(frame) <<% @position) >> (64 - @width)) & kept
}

pub inline fn IntField.set(self, edit frame: [u8], value: Int) fails DoesNotFit {
  require frame.size == frame_size

  claim never allocates
  claim succeeds == @holds(value)
  claim if fails { frame == old frame }
  claim if fails DoesNotFit(refusal) { refusal.position == @position and refusal.width == @width }
  claim if succeeds { @value_in(frame) == value }
  claim @others_are_unchanged(old frame, frame)

  if value < @min() or value > @max() { fail @refusal() }
  proof placing_keeps_value(self, value)
  @put(edit frame, u64.wrap(value) <<% (64 - @position - @width))
}

inline fn IntField.refusal(self) -> DoesNotFit { DoesNotFit { position: @position, width: @width } }

// Copies the field's bits from a word whose top 48 bits stand for a frame, and ignores the others.
//
// It swaps the word's bytes, so that it needn't swap the frame's and swap them back. Every number
// is written in the same two pieces, since a load has to wait for a recent store that holds only
// some of its bytes.
inline fn IntField.put(self, edit frame: [u8], word: u64) {
  require frame.size == frame_size

  claim @value_in(frame) == top_number(word <<% @position, @width, @sign)
  claim @others_are_unchanged(old frame, frame)

  mask = ((u64.max_value() <<% hoistable(64 - @width)) >> hoistable(@position)).swap_bytes()
  bits = word.swap_bytes() & mask
  frame.store_le32(0, (frame.load_le32(0) & ~u32.wrap(mask)) | u32.wrap(bits))
  if @position + @width > 32 {
    frame.store_le16(4, (frame.load_le16(4) & ~u16.wrap(mask >> 32)) | u16.wrap(bits >> 32))
  }

  // Taken together, the stores merge the field's bits into the frame's.
  prove word_of(frame) == merged(word_of(old frame), word, @position, @width)
  proof merging_stores_number(self, word_of(old frame), frame, word)
  proof merging_keeps_others(self, old frame, frame, word)
}

inline fn IntField.mask(self) -> Int { (1 << hoistable(@width)) - 1 }

// The value of the field's top bit if that's a sign, and otherwise 0.
inline fn IntField.sign_bit(self) -> Int {
  if @sign is :signed { 1 << hoistable(@width - 1) } else { 0 }
}
