// The rules about the views of any layout: numbers, flags, quantities and checks.
part of proved

// A whole number is accepted exactly when it's from `min()` to `max()`, and then it reads back.
pub fn int_reads_back(field: IntField, edit frame: [u8], value: Int) -> Bool {
  require frame.size == frame_size

  claim result

  fits = field.min() <= value <= field.max()
  field.set(edit frame, value) catch _ { return not fits }
  fits and field.get(frame) == value
}

// A flag reads back.
pub fn flag_reads_back(flag: Flag, edit frame: [u8], is_on: Bool) -> Bool {
  require frame.size == frame_size

  claim result

  flag.set(edit frame, is_on)
  flag.get(frame) == is_on
}

// A quantity from `min()` to `max()` is never refused. One that's accepted reads back in that
// range, at most half a step from what was written, and farther from zero if it's exactly half.
pub fn quantity_reads_back<Q: Decimal>(
  field: ScaledField<Q>,
  edit frame: [u8],
  value: Q,
) -> ProofOnly<Bool> {
  require frame.size == frame_size

  claim result

  (lowest, highest) = (field.min(), field.max())
  field.set(edit frame, value) catch _ { return proof_only(value < lowest or value > highest) }
  stored = field.get(frame)
  spec twice_error = 2 * (stored.units - value.units)
  spec step = field.step.units
  proof_only(
    lowest <= stored <= highest
      and if value.units < 0 { -step <= twice_error < step } else { -step < twice_error <= step }
  )
}

// Both ends of a field read back exactly, even if `min()` is the most negative Decimal.
pub fn ends_read_back<Q: Decimal>(
  field: ScaledField<Q>,
  edit frame: [u8],
  is_lowest: Bool,
) -> Bool {
  require frame.size == frame_size

  claim result

  end = if is_lowest { field.min() } else { field.max() }
  field.set(edit frame, end) catch _ { return false }
  field.get(frame) == end
}

// Setting a field never changes what's read from one that it doesn't overlap.
pub fn neighbor_keeps_value(
  field: IntField,
  neighbor: IntField,
  edit frame: [u8],
  value: Int,
) -> Bool {
  require frame.size == frame_size
  require field.position + field.width <= neighbor.position
    or neighbor.position + neighbor.width <= field.position

  claim result

  before = neighbor.get(frame)
  field.set(edit frame, value) catch _ {}
  neighbor.get(frame) == before
}

// In any layout, a sealed frame is intact.
pub fn sealed_frame_is_intact(check: CheckField, edit frame: [u8]) -> Bool {
  require frame.size == frame_size

  claim result

  check.seal(edit frame)
  check.is_intact(frame)
}

// With any one bit flipped, it isn't.
pub proof fn one_flip_is_noticed(check: CheckField, sent: [u8], received: [u8], flipped: Int) {
  require sent.size == 6, received.size == 6, check.is_intact(sent), 0 <= flipped < 48
  require every bit in 0..48 {
    (bit_at(sent, bit) != bit_at(received, bit)) == (bit == flipped)
  }

  claim not check.is_intact(received)

  if check.is_intact(received) {
    railbits.intact_frames_agree_in_bit(check, sent, received, flipped)
  }
}
