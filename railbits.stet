// Typed views of the fields in a six-byte frame.
//
// Describe each field once, by adding it to a Layout. That returns the field's view, which reads
// and sets it in place, in any frame that it's given.
//
// Bits are numbered from 0, the top bit of the first byte, to 47, the bottom bit of the last. A
// field's most significant bit comes first, and a signed field is in two's complement.

pub module

must not panic

part proofs/bits, proofs/check, proofs/damage, proofs/rounding

pub const frame_size = 6
pub const frame_bits = 8 * frame_size

const max_check_width = 16

pub type Sign = unsigned | signed

// Why a value was refused. It names the field by where it lies.
pub data DoesNotFit { position: Int, width: Int }

DoesNotFit is Shown {
  fn text(self) -> Text {
    "the value doesn't fit the {@width}-bit field at bit {@position}"
  }
}

// Why a field couldn't be added to a layout.
pub type LayoutError =
  | no_bits
  | outside_frame
  | overlap(Int)  // The first of its bits that another field has.
  | step_not_positive
  | step_too_large  // Some of the field's values would overflow its Decimal type.
  | check_too_wide
  | pattern_does_not_fit
  | pattern_not_odd  // Such a check could miss a single flipped bit.
  | start_does_not_fit
  | second_check

LayoutError is Shown {
  fn text(self) -> Text {
    match self {
      :no_bits => "a field has to be at least one bit wide"
      :outside_frame => "a field has to lie within bits 0 to {frame_bits - 1}"
      :overlap(bit) => "bit {bit} already belongs to another field"
      :step_not_positive => "a field's step has to be more than 0"
      :step_too_large => "the field's range is too large for its type"
      :check_too_wide => "a check can be at most {max_check_width} bits wide"
      :pattern_does_not_fit => "a check's pattern has to fit its width, unsigned"
      :pattern_not_odd => "a check's pattern has to be odd"
      :start_does_not_fit => "a check's start has to fit its width, unsigned"
      :second_check => "the layout already has a check field"
    }
  }
}

// The fields of one kind of frame. A view can only come from a layout, so every view has been
// checked against the others in its own.
//
// It can't be copied, since the original wouldn't know of a field that was added to the copy. Pass
// it to a helper with `edit`.
pub unique type Layout { taken: u64, pub readonly has_check: Bool }

pub fn Layout.new() -> Layout {
  claim every bit in 0..48 { not result.is_taken(bit) }
  claim not result.has_check

  Layout { taken: 0, has_check: false }
}

// Adds a whole number.
pub fn Layout.add_int(edit self, position: Int, width: Int, sign: Sign) -> IntField
    fails LayoutError {
  claim succeeds == (old self).has_room(position, width)
  claim if succeeds {
    result.position == position and result.width == width and result.sign == sign
  }

  claim if succeeds { @has_gained(old self, position, width) } else { identical(self, old self) }
  claim @has_check == old @has_check
  claim if fails LayoutError(error) { (old self).explains(error, position, width) }

  field = @check_room(position, width, sign)
  @occupy(field)
  field
}

// Adds a quantity that's stored as a count of steps. The step's type is the type of its values.
pub fn Layout.add_scaled<Q: Decimal>(
  edit self,
  position: Int,
  width: Int,
  sign: Sign,
  step: Q,
) -> ScaledField<Q> fails LayoutError {
  claim succeeds
    == ((old self).has_room(position, width) and is_usable_step(step.units, width, sign))
  claim if succeeds {
    result.steps.position == position
      and result.steps.width == width
      and result.steps.sign == sign
      and result.step == step
  }

  claim if succeeds { @has_gained(old self, position, width) } else { identical(self, old self) }
  claim @has_check == old @has_check
  claim if fails LayoutError(error) {
    match error {
      :step_not_positive => step.units <= 0
      :step_too_large => step.units > 0 and not is_usable_step(step.units, width, sign)
      else => (old self).explains(error, position, width)
    }
  }

  steps = @check_room(position, width, sign)
  if step.units <= 0 { fail :step_not_positive }
  if not steps.can_scale_by(step.units) { fail :step_too_large }
  @occupy(steps)
  ScaledField { steps, step }
}

// Adds a single bit that's on or off.
pub fn Layout.add_flag(edit self, position: Int) -> Flag fails LayoutError {
  claim succeeds == (old self).has_room(position, 1)
  claim if succeeds { result.bit.position == position }
  claim if succeeds { @has_gained(old self, position, 1) } else { identical(self, old self) }
  claim @has_check == old @has_check
  claim if fails LayoutError(error) { (old self).explains(error, position, 1) }

  Flag { bit: @add_int(position, 1, :unsigned) }
}

// Adds the layout's one check field, which holds a CRC of all the frame's other bits.
pub fn Layout.add_check(
  edit self,
  position: Int,
  width: Int,
  pattern: Int,
  start: Int,
) -> CheckField fails LayoutError {
  claim succeeds
    == ((old self).has_room(position, width)
      and not old @has_check
      and width <= 16
      and fits_check(pattern, width)
      and pattern % 2 != 0
      and fits_check(start, width))
  claim if succeeds {
    result.bits.position == position
      and result.bits.width == width
      and result.pattern == pattern
      and result.start == start
  }

  claim if succeeds { @has_gained(old self, position, width) } else { identical(self, old self) }
  claim if succeeds { @has_check }
  claim if fails LayoutError(error) {
    match error {
      :check_too_wide => width > 16
      :pattern_does_not_fit => 1 <= width <= 16 and not fits_check(pattern, width)
      :pattern_not_odd => pattern % 2 == 0
      :start_does_not_fit => 1 <= width <= 16 and not fits_check(start, width)
      :second_check => old @has_check
      else => (old self).explains(error, position, width)
    }
  }

  if width < 1 { fail :no_bits }
  if width > max_check_width { fail :check_too_wide }
  if pattern < 0 or pattern >= 1 << width { fail :pattern_does_not_fit }
  if pattern % 2 == 0 { fail :pattern_not_odd }
  if start < 0 or start >= 1 << width { fail :start_does_not_fit }
  if @has_check { fail :second_check }
  bits = @add_int(position, width, :unsigned)
  @has_check = true
  CheckField { bits, pattern, start }
}

fn Layout.check_room(self, position: Int, width: Int, sign: Sign) -> IntField fails LayoutError {
  if width < 1 { fail :no_bits }
  if position < 0 or position > frame_bits - width { fail :outside_frame }
  field = IntField { position, width, sign }
  clash = @taken & field.footprint()
  if clash != 0 { fail :overlap(clash.trailing_zeros()) }
  field
}

fn Layout.occupy(edit self, field: IntField) { @taken |= field.footprint() }

// The field's bits as a layout records them, where bit n of the frame is worth 2^n.
fn IntField.footprint(self) -> u64 { u64(@mask()) << @position }

// A view of a whole number.
pub type IntField { pub readonly position: Int, pub readonly width: Int, pub readonly sign: Sign }
  where 0 <= position < frame_bits, 1 <= width <= frame_bits - position

// The lowest value that the field holds.
pub inline fn IntField.min(self) -> Int {
  claim @holds(result)
  claim every value: Int {
    if @holds(value) { result <= value }
  }

  -@sign_bit()
}

// The highest value that the field holds.
pub inline fn IntField.max(self) -> Int {
  claim @holds(result)
  claim every value: Int {
    if @holds(value) { value <= result }
  }

  @mask() - @sign_bit()
}

pub inline fn IntField.get(self, frame: [u8]) -> Int {
  require frame.size == frame_size

  claim never allocates
  claim @min() <= result <= @max()
  claim result == @value_in(frame) by { value_is_in_word(self, frame) }

  // Shifting the field up to the top and back down extends its sign. The mask undoes that if it has
  // none.
  kept = if @sign is :signed { -1 } else { @mask() }
  ((load(frame) <<% @position) >> (64 - @width)) & kept
}

pub inline fn IntField.set(self, edit frame: [u8], value: Int) fails DoesNotFit {
  require frame.size == frame_size

  claim never allocates
  claim succeeds == @holds(value)
  claim if fails { frame == old frame }
  claim if fails DoesNotFit(refusal) { refusal.position == @position and refusal.width == @width }
  claim if succeeds { @value_in(frame) == value }
  claim @others_are_unchanged(old frame, frame)

  if value < @min() or value > @max() { fail @refusal() }
  proof placing_keeps_value(self, value)
  @put(edit frame, u64.wrap(value) <<% (64 - @position - @width))
}

// A view of a quantity, such as a speed, whose type Q is a Decimal. `steps` views the same bits as
// the plain count that's stored.
//
// Generic code is proved again for each of its callers' types, so the arithmetic that's hard to
// prove is in IntField's private methods, which take the step as a count of units.
pub type ScaledField<Q: Decimal> { pub readonly steps: IntField, pub readonly step: Q }
  where step.units > 0, steps.can_scale_by(step.units)

// The lowest value that the field holds.
pub inline fn ScaledField.min(self) -> Q {
  claim result.units == @steps.min() * @step.units

  Q.units(@steps.min() * @step.units)
}

// The highest value that the field holds.
pub inline fn ScaledField.max(self) -> Q {
  claim result.units == @steps.max() * @step.units

  Q.units(@steps.max() * @step.units)
}

pub inline fn ScaledField.get(self, frame: [u8]) -> Q {
  require frame.size == frame_size

  claim never allocates
  claim result.units == @steps.value_in(frame) * @step.units

  Q.units(@steps.get_times(frame, @step.units))
}

// Rounds the value to the nearest step, with ties going away from zero, and stores that. It fails,
// and changes nothing, if the field doesn't hold that step.
pub inline fn ScaledField.set(self, edit frame: [u8], value: Q) fails DoesNotFit {
  require frame.size == frame_size

  claim never allocates
  claim succeeds == @steps.holds(rounded(value.units, @step.units))
  claim if fails { frame == old frame }
  claim if fails DoesNotFit(refusal) {
    refusal.position == @steps.position and refusal.width == @steps.width
  }

  claim if succeeds { @steps.value_in(frame) == rounded(value.units, @step.units) }
  claim @steps.others_are_unchanged(old frame, frame)

  // Whatever the rule for ties, what's stored is never more than half a step from what was asked.
  claim if succeeds {
    -@step.units <= 2 * (@steps.value_in(frame) * @step.units - value.units) <= @step.units
  }

  if @steps.is_small(@step.units) {
    word = @steps.round_small(value.units, @step.units)
    proof placing_keeps_top(@steps, word)
    @steps.put(edit frame, word >> @steps.position)
  } else {
    @steps.set(edit frame, nearest_steps(value.units, @step.units))
  }
}

// Whether `round_small` is exact, as it is if the step is at most 2^18 units and the field's whole
// range is at most 2^30.
inline fn IntField.is_small(self, step: Int) -> Bool {
  step <= (1 << 30) >> hoistable(max(@width, 12))
}

// Rounds with one multiplication. It returns the count of steps in a word's top bits, in two's
// complement, with a fraction of a step below it.
//
// All but the last line's product and sum depends only on the field, so the compiler works it out
// for a constant one, and moves it out of a caller's loop for another.
inline fn IntField.round_small(self, units: Int, step: Int) -> u64 fails DoesNotFit {
  require step > 0, @is_small(step)

  claim succeeds == @holds(rounded(units, step))
  claim if succeeds { top_number(result, @width, @sign) == rounded(units, step) }

  range = step << hoistable(@width)
  lowest = if @sign is :signed { -(range >> 1) } else { 0 }
  highest = lowest + range - step

  // A value that's less than half a step past an end rounds back to it.
  slack = (step - 1) >> 1
  if units < lowest - slack or units > highest + slack { fail @refusal() }

  // The whole range maps to the whole word, so a unit is worth 2^64 / range. This is always a
  // little more, by less than 2^(14 - width) + 1, which sends ties away from zero. Over the whole
  // range that adds up to less than half a unit's worth, so it can't change how any other value
  // rounds.
  per_unit = ((reciprocal(step) << 12) >> hoistable(@width - 1)) + 1
  half_step = u64(1 << 63) >> hoistable(@width)
  proof multiplying_rounds(self, step, units, per_unit)
  u64.wrap(units) *% per_unit +% half_step
}

// Returns a whole number that's more than 2^51 / step, by less than 2. It divides floats, since the
// compiler won't move an integer division out of a loop, and that takes several times as long.
// Adding 2^52 rounds a float to a whole number, and leaves that in its low 52 bits.
// `reciprocal_is_close` proves that bound for every step up to 2^18.
inline fn reciprocal(step: Int) -> u64 {
  require step > 0

  (F64(1 << 51) / F64(step) + F64((1 << 52) + 1)).bits() & ((1 << 52) - 1)
}

// A view of a Bool. `bit` views the same bit as 0 or 1.
pub type Flag { pub readonly bit: IntField } where bit.width == 1, bit.sign is :unsigned

pub inline fn Flag.get(self, frame: [u8]) -> Bool {
  require frame.size == frame_size

  claim never allocates
  claim result == (bit_at(frame, @bit.position) == 1)

  (frame[@byte()] >> @shift()) & 1 != 0
}

// Both values fit, so this can't fail.
pub inline fn Flag.set(self, edit frame: [u8], is_on: Bool) {
  require frame.size == frame_size

  claim never allocates
  claim (bit_at(frame, @bit.position) == 1) == is_on
  claim @bit.others_are_unchanged(old frame, frame)

  frame[@byte()] = (frame[@byte()] & ~(u8(1) << @shift())) | (u8(Int(is_on)) << @shift())
}

inline fn Flag.byte(self) -> Int { @bit.position >> 3 }

// How many of its byte's bits come after the flag.
inline fn Flag.shift(self) -> Int { 7 - (@bit.position & 7) }

// A view of a frame's check. `bits` views the same bits as the plain number that's stored.
pub type CheckField {
  pub readonly bits: IntField,
  pub readonly pattern: Int,
  pub readonly start: Int,
}
  where bits.width <= max_check_width,
    bits.sign is :unsigned,
    0 <= pattern < 1 << bits.width,
    pattern % 2 == 1,
    0 <= start < 1 << bits.width

// Stores the check of the frame's other bits. Setting a field doesn't, so seal a frame last.
pub inline fn CheckField.seal(self, edit frame: [u8]) {
  require frame.size == frame_size

  claim never allocates
  claim @is_right_in(frame)
  claim @bits.others_are_unchanged(old frame, frame)

  word = @crc(frame)
  proof placing_keeps_top(@bits, word)
  @bits.put(edit frame, word >> @bits.position)
}

// Whether the check that's stored is the right one for the frame's other bits.
pub inline fn CheckField.is_intact(self, frame: [u8]) -> Bool {
  require frame.size == frame_size

  claim never allocates
  claim result == @is_right_in(frame)

  @bits.get(frame) == Int(@crc(frame) >> (64 - @bits.width))
}

// Returns the frame's check in a word's top bits.
//
// The frame's bits are all exclusive-ored into that word at the outset. Each shift then brings up
// the next, so the word's top bit says whether that one differs from the check's top bit.
inline fn CheckField.crc(self, frame: [u8]) -> u64 {
  require frame.size == frame_size

  claim result >> (64 - @bits.width) == @number_before(frame, 48)

  proof own_bits_are_skipped(self, frame, @bits.position + @bits.width)
  var word = @bits.at_top(@start) ^ @bits.cut_from(u64.wrap(load(frame)))
  for n in 0..frame_bits - @bits.width {
    invariant word == @word_after(frame, n)

    proof shift_takes_next_bit(self, frame, n)
    word = @shift(word)
  }

  proof last_word_holds_check(self, frame)
  word
}

inline fn CheckField.shift(self, word: u64) -> u64 {
  (word <<% 1) ^ (if word >> 63 == 1 { @bits.at_top(@pattern) } else { 0 })
}

// Moves a number of the field's width to a word's top bits.
inline fn IntField.at_top(self, number: Int) -> u64 { u64.wrap(number) <<% (64 - @width) }

// Drops the field's bits from a word whose top 48 bits stand for a frame, and closes the gap.
inline fn IntField.cut_from(self, word: u64) -> u64 {
  later = u64.max_value() >> @position
  (word & ~later) | ((word <<% @width) & later)
}

// Works on the magnitude, so that one unsigned division serves both signs. A u64 has room for any
// magnitude and half a step more. The wraps only negate, and lose nothing, even for the lowest Int.
inline fn nearest_steps(units: Int, step: Int) -> Int {
  require step > 0

  claim result == rounded(units, step)
  claim -step <= 2 * (result * step - units) <= step

  magnitude = if units < 0 { u64(0) -% u64.wrap(units) } else { u64.wrap(units) }
  count = (magnitude + u64(step / 2)) / u64(step)
  prove Int(magnitude) == max(units, -units)
  prove Int(count) == Int(magnitude) / step + Int(2 * (Int(magnitude) % step) >= step)
  Int.wrap(if units < 0 { u64(0) -% count } else { count })
}

inline fn IntField.get_times(self, frame: [u8], step: Int) -> Int {
  require frame.size == frame_size, step > 0, @can_scale_by(step)

  count = @get(frame)

  // The product fits, since it lies between the two that `can_scale_by` tried.
  proof {
    mul_monotonic(@min(), count, step)
    mul_monotonic(count, @max(), step)
  }

  count * step
}

fn IntField.can_scale_by(self, step: Int) -> Bool {
  @min().checked_mul(step) is not none and @max().checked_mul(step) is not none
}

inline fn IntField.refusal(self) -> DoesNotFit { DoesNotFit { position: @position, width: @width } }

// Copies the field's bits from a word whose top 48 bits stand for a frame, and ignores the others.
//
// It swaps the word's bytes, so that it needn't swap the frame's and swap them back. Every number
// is written in the same two pieces, since a load has to wait for a recent store that holds only
// some of its bytes.
inline fn IntField.put(self, edit frame: [u8], word: u64) {
  require frame.size == frame_size

  claim @value_in(frame) == top_number(word <<% @position, @width, @sign)
  claim @others_are_unchanged(old frame, frame)

  mask = ((u64.max_value() <<% hoistable(64 - @width)) >> hoistable(@position)).swap_bytes()
  bits = word.swap_bytes() & mask
  frame.store_le32(0, (frame.load_le32(0) & ~u32.wrap(mask)) | u32.wrap(bits))
  if @position + @width > 32 {
    frame.store_le16(4, (frame.load_le16(4) & ~u16.wrap(mask >> 32)) | u16.wrap(bits >> 32))
  }

  // Taken together, the stores merge the field's bits into the frame's.
  prove word_of(frame) == merged(word_of(old frame), word, @position, @width)
  proof merging_stores_number(self, word_of(old frame), frame, word)
  proof merging_keeps_others(self, old frame, frame, word)
}

// The mask changes nothing, but without it the compiler won't move a shift by a variable out of a
// caller's loop.
inline fn hoistable(shift: Int) -> Int {
  require 0 <= shift < 64

  claim result == shift

  shift & 63
}

inline fn IntField.mask(self) -> Int { (1 << hoistable(@width)) - 1 }

// The value of the field's top bit if that's a sign, and otherwise 0.
inline fn IntField.sign_bit(self) -> Int {
  if @sign is :signed { 1 << hoistable(@width - 1) } else { 0 }
}

// Returns the frame as a word's top 48 bits, so a field that crosses bytes needs no special case.
inline fn load(frame: [u8]) -> Int {
  require frame.size == frame_size

  claim result == Int.wrap(word_of(frame))

  Int.wrap((u64(frame.load_be32(0)) << 32) | u64(u32(frame.load_le16(4)).swap_bytes()))
}

// The claims are written in terms of these definitions, which go a bit at a time and are never
// compiled. They spell out the frame's 48 bits, so that a slip in `frame_bits` can't change the
// claims too.

pub spec fn bit_at(frame: [u8], bit: Int) -> Int { (Int(frame[bit / 8]) >> (7 - bit % 8)) % 2 }

pub spec fn IntField.holds(self, value: Int) -> Bool {
  count = 1 << @width
  if @sign is :signed { -count <= 2 * value < count } else { 0 <= value < count }
}

pub spec fn IntField.value_in(self, frame: [u8]) -> Int {
  range_list(0, @width).sum(i => @worth_of_bit(frame, i))
}

// Each bit counts twice as much as the next, and a sign bit counts against the rest.
pub spec fn IntField.worth_of_bit(self, frame: [u8], i: Int) -> Int {
  worth = bit_at(frame, @position + i) * (1 << (@width - 1 - i))
  if i == 0 and @sign is :signed { -worth } else { worth }
}

pub spec fn IntField.others_are_unchanged(self, before: [u8], after: [u8]) -> Bool {
  every bit in 0..48 {
    @position <= bit < @position + @width or bit_at(after, bit) == bit_at(before, bit)
  }
}

// The nearer of the two counts of steps that a value lies between, or the one that's farther from
// zero if they're equally near.
pub spec fn rounded(units: Int, step: Int) -> Int {
  if step <= 0 { return 0 }
  toward_zero = units / step
  left_over = units - toward_zero * step
  if 2 * left_over >= step {
    toward_zero + 1
  } else if -2 * left_over >= step {
    toward_zero - 1
  } else {
    toward_zero
  }
}

// Whether a step is positive, and a Decimal has room for every multiple that such a field holds.
pub spec fn is_usable_step(step: Int, width: Int, sign: Sign) -> Bool {
  step > 0 and 1 <= width <= 48 and match sign {
    :signed => -(1 << (width - 1)) * step >= Int.min_value()
    :unsigned => ((1 << width) - 1) * step <= Int.max_value()
  }
}

// Whether the frame stores the check that its other bits call for.
pub spec fn CheckField.is_right_in(self, frame: [u8]) -> Bool {
  @bits.value_in(frame) == Int(@number_before(frame, 48))
}

// The CRC's number, once it has taken every bit before `end` that's outside the check field.
pub spec fn CheckField.number_before(self, frame: [u8], end: Int) -> u64 {
  require frame.size == 6, 0 <= end <= 48
  decreases end

  claim result >> @bits.width == 0

  if end == 0 { return u64(@start) }
  bit = end - 1
  number = @number_before(frame, bit)
  if @bits.position <= bit < @bits.position + @bits.width { return number }
  @next_number(number, bit_at(frame, bit) == 1)
}

pub spec fn CheckField.next_number(self, number: u64, is_set: Bool) -> u64 {
  differs = is_set != (number >> (@bits.width - 1) == 1)
  shifted = (number <<% 1) & ((u64(1) << @bits.width) - 1)
  if differs { shifted ^ u64(@pattern) } else { shifted }
}

// Whether a check can have this width, and the number fits it, unsigned.
pub spec fn fits_check(number: Int, width: Int) -> Bool {
  1 <= width <= 16 and 0 <= number < 1 << width
}

pub spec fn Layout.is_taken(self, bit: Int) -> Bool { 0 <= bit < 48 and (@taken >> bit) & 1 == 1 }

pub spec fn Layout.has_room(self, position: Int, width: Int) -> Bool {
  width >= 1
    and position >= 0
    and position + width <= 48
    and every bit in position..position + width { not @is_taken(bit) }
}

// Whether an error says something true about why a field can't go here.
pub spec fn Layout.explains(self, error: LayoutError, position: Int, width: Int) -> Bool {
  match error {
    :no_bits => width < 1
    :outside_frame => position < 0 or position + width > 48
    :overlap(bit) => position <= bit < position + width
      and @is_taken(bit)
      and every earlier in position..bit { not @is_taken(earlier) }
    else => false
  }
}

// Whether the layout has all of the bits that it had before, and just these as well.
pub spec fn Layout.has_gained(self, before: Layout, position: Int, width: Int) -> Bool {
  every bit in 0..48 {
    @is_taken(bit) == (before.is_taken(bit) or position <= bit < position + width)
  }
}
