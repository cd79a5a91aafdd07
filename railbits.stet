// Typed views of the fields in a six-byte frame.
//
// Describe each field once, by adding it to a Layout. That returns the field's view, which reads
// and sets it in place, in any frame that it's given.
//
// Bits are numbered from 0, the top bit of the first byte, to 47, the bottom bit of the last. A
// field's most significant bit comes first, and a signed field is in two's complement.

pub module

must not panic

part parts/layout, parts/int_field, parts/scaled_field, parts/flag, parts/check_field
part parts/rounding, parts/definitions
part proofs/bits, proofs/check, proofs/damage, proofs/rounding

pub const frame_size = 6
pub const frame_bits = 8 * frame_size

pub type Sign = unsigned | signed

// Why a value was refused. It names the field by where it lies.
pub data DoesNotFit { position: Int, width: Int }

DoesNotFit is Shown {
  fn text(self) -> Text {
    "the value doesn't fit the {@width}-bit field at bit {@position}"
  }
}

// The mask changes nothing, but without it the compiler won't move a shift by a variable out of a
// caller's loop.
inline fn hoistable(shift: Int) -> Int {
  require 0 <= shift < 64

  claim result == shift

  shift & 63
}

// Returns the frame as a word's top 48 bits, so a field that crosses bytes needs no special case.
inline fn load(frame: [u8]) -> Int {
  require frame.size == frame_size

  claim result == Int.wrap(word_of(frame))

  Int.wrap((u64(frame.load_be32(0)) << 32) | u64(u32(frame.load_le16(4)).swap_bytes()))
}
