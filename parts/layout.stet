// Gives out the views of one kind of frame, and refuses a field that can't be there.
part of railbits

// Why a field couldn't be added to a layout.
pub type LayoutError =
  | no_bits
  | outside_frame
  | overlap(Int)  // The first of its bits that another field has.
  | step_not_positive
  | step_too_large  // Some of the field's values would overflow its Decimal type.
  | check_too_wide
  | pattern_does_not_fit
  | pattern_not_odd  // Such a check could miss a single flipped bit.
  | start_does_not_fit
  | second_check

LayoutError is Shown {
  fn text(self) -> Text {
    match self {
      :no_bits => "a field has to be at least one bit wide"
      :outside_frame => "a field has to lie within bits 0 to {frame_bits - 1}"
      :overlap(bit) => "bit {bit} already belongs to another field"
      :step_not_positive => "a field's step has to be more than 0"
      :step_too_large => "the field's range is too large for its type"
      :check_too_wide => "a check can be at most {max_check_width} bits wide"
      :pattern_does_not_fit => "a check's pattern has to fit its width, unsigned"
      :pattern_not_odd => "a check's pattern has to be odd"
      :start_does_not_fit => "a check's start has to fit its width, unsigned"
      :second_check => "the layout already has a check field"
    }
  }
}

// The fields of one kind of frame. A view can only come from a layout, so every view has been
// checked against the others in its own.
//
// It can't be copied, since the original wouldn't know of a field that was added to the copy. Pass
// it to a helper with `edit`.
pub unique type Layout { taken: u64, pub readonly has_check: Bool }

pub fn Layout.new() -> Layout {
  claim every bit in 0..48 { not result.is_taken(bit) }
  claim not result.has_check

  Layout { taken: 0, has_check: false }
}

// Adds a whole number.
pub fn Layout.add_int(edit self, position: Int, width: Int, sign: Sign) -> IntField
    fails LayoutError {
  claim succeeds == (old self).has_room(position, width)
  claim if succeeds {
    result.position == position and result.width == width and result.sign == sign
  }

  claim if succeeds { @has_gained(old self, position, width) } else { identical(self, old self) }
  claim @has_check == old @has_check
  claim if fails LayoutError(error) { (old self).explains(error, position, width) }

  field = @vacant_field(position, width, sign)
  @occupy(field)
  field
}

// Adds a quantity that's stored as a count of steps. The step's type is the type of its values.
pub fn Layout.add_scaled<Q: Decimal>(
  edit self,
  position: Int,
  width: Int,
  sign: Sign,
  step: Q,
) -> ScaledField<Q> fails LayoutError {
  claim succeeds
    == ((old self).has_room(position, width) and is_usable_step(step.units, width, sign))
  claim if succeeds {
    result.steps.position == position
      and result.steps.width == width
      and result.steps.sign == sign
      and result.step == step
  }

  claim if succeeds { @has_gained(old self, position, width) } else { identical(self, old self) }
  claim @has_check == old @has_check
  claim if fails LayoutError(error) {
    match error {
      :step_not_positive => step.units <= 0
      :step_too_large => step.units > 0 and not is_usable_step(step.units, width, sign)
      else => (old self).explains(error, position, width)
    }
  }

  steps = @vacant_field(position, width, sign)
  if step.units <= 0 { fail :step_not_positive }
  if not can_scale(steps, step.units) { fail :step_too_large }
  @occupy(steps)
  ScaledField { steps, step }
}

// Adds a single bit that's on or off.
pub fn Layout.add_flag(edit self, position: Int) -> Flag fails LayoutError {
  claim succeeds == (old self).has_room(position, 1)
  claim if succeeds { result.bit.position == position }
  claim if succeeds { @has_gained(old self, position, 1) } else { identical(self, old self) }
  claim @has_check == old @has_check
  claim if fails LayoutError(error) { (old self).explains(error, position, 1) }

  Flag { bit: @add_int(position, 1, :unsigned) }
}

// Adds the layout's one check field, which holds a CRC of all the frame's other bits.
pub fn Layout.add_check(
  edit self,
  position: Int,
  width: Int,
  pattern: Int,
  start: Int,
) -> CheckField fails LayoutError {
  claim succeeds
    == ((old self).has_room(position, width)
      and not old @has_check
      and width <= 16
      and fits_check(pattern, width)
      and pattern % 2 != 0
      and fits_check(start, width))
  claim if succeeds {
    result.bits.position == position
      and result.bits.width == width
      and result.pattern == pattern
      and result.start == start
  }

  claim if succeeds { @has_gained(old self, position, width) } else { identical(self, old self) }
  claim if succeeds { @has_check }
  claim if fails LayoutError(error) {
    match error {
      :check_too_wide => width > 16
      :pattern_does_not_fit => 1 <= width <= 16 and not fits_check(pattern, width)
      :pattern_not_odd => pattern % 2 == 0
      :start_does_not_fit => 1 <= width <= 16 and not fits_check(start, width)
      :second_check => old @has_check
      else => (old self).explains(error, position, width)
    }
  }

  if width < 1 { fail :no_bits }
  if width > max_check_width { fail :check_too_wide }
  if pattern < 0 or pattern >= 1 << width { fail :pattern_does_not_fit }
  if pattern % 2 == 0 { fail :pattern_not_odd }
  if start < 0 or start >= 1 << width { fail :start_does_not_fit }
  if @has_check { fail :second_check }
  bits = @add_int(position, width, :unsigned)
  @has_check = true
  CheckField { bits, pattern, start }
}

// Returns the field at that place, if it lies in the frame and its bits are free. It takes no bits.
fn Layout.vacant_field(self, position: Int, width: Int, sign: Sign) -> IntField fails LayoutError {
  if width < 1 { fail :no_bits }
  if position < 0 or position > frame_bits - width { fail :outside_frame }
  field = IntField { position, width, sign }
  clash = @taken & footprint(field)
  if clash != 0 { fail :overlap(clash.trailing_zeros()) }
  field
}

fn Layout.occupy(edit self, field: IntField) { @taken |= footprint(field) }

// The field's bits as a layout records them. The words that stand for a frame number their bits
// from the top, to match the order of its bytes. This one is only a set of bit numbers, so bit n is
// worth 2^n, and `trailing_zeros` gives the first bit of an overlap with no conversion.
fn footprint(field: IntField) -> u64 { u64(field.mask()) << field.position }
