// Reads and sets a single bit.
part of railbits

// A view of a Bool. `bit` views the same bit as 0 or 1.
pub type Flag { pub readonly bit: IntField } where bit.width == 1, bit.sign is :unsigned

pub inline fn Flag.get(self, frame: [u8]) -> Bool {
  require frame.size == frame_size

  claim never allocates
  claim result == (bit_at(frame, @bit.position) == 1)

  (frame[@byte()] >> @bits_after()) & 1 != 0
}

// Both values fit, so this can't fail.
pub inline fn Flag.set(self, edit frame: [u8], is_on: Bool) {
  require frame.size == frame_size

  claim never allocates
  claim (bit_at(frame, @bit.position) == 1) == is_on
  claim @bit.others_are_unchanged(old frame, frame)

  frame[@byte()] = (frame[@byte()] & ~(u8(1) << @bits_after())) | (u8(Int(is_on)) << @bits_after())
}

inline fn Flag.byte(self) -> Int { @bit.position >> 3 }

// How many of its byte's bits come after the flag.
inline fn Flag.bits_after(self) -> Int { 7 - (@bit.position & 7) }
