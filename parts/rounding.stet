// The two ways to round a quantity to a count of steps, which give the same answers. A small field
// multiplies, which is faster, and any other divides.
part of railbits

// A field is small if its step is at most 2^18 of its Decimal's smallest units, and its whole range
// is at most 2^30. Within those limits, the error of `round_small` can't change an answer.
const small_step_bits = 18
const small_range_bits = 30

// `reciprocal` divides 2^51, so that its answer fits a float's low 52 bits even for a step of 1.
const reciprocal_bits = 51

// One comparison tests both limits. The range is the step times 2^width, so a wide field reaches
// the range's limit first, and a narrower one counts as just wide enough to reach both at once.
inline fn is_small(field: IntField, step: Int) -> Bool {
  width = max(field.width, small_range_bits - small_step_bits)
  step <= (1 << small_range_bits) >> hoistable(width)
}

// Rounds with one multiplication. It returns the count of steps in a word's top bits, in two's
// complement, with a fraction of a step below it.
//
// All but the last line's product and sum depends only on the field, so the compiler works it out
// for a constant one, and moves it out of a caller's loop for another.
inline fn round_small(field: IntField, units: Int, step: Int) -> u64 fails DoesNotFit {
  require step > 0, is_small(field, step)

  claim succeeds == field.holds(rounded(units, step))
  claim if succeeds {
    top_number(result, field.width, field.sign) == rounded(units, step)
  }

  range = step << hoistable(field.width)
  lowest = if field.sign is :signed { -(range >> 1) } else { 0 }
  highest = lowest + range - step

  // A value that's less than half a step past an end rounds back to it.
  slack = (step - 1) >> 1
  if units < lowest - slack or units > highest + slack { fail field.refusal() }

  // The whole range maps to the whole word, so a unit is worth 2^64 / range. This is always a
  // little more, by less than 2^(14 - width) + 1, which sends ties away from zero. Over the whole
  // range that adds up to less than half a unit's worth, so it can't change how any other value
  // rounds. 2^64 / step wouldn't fit a word if the step is 1, so it starts from 2^63 / step, and
  // divides that by half the count of steps.
  per_unit = ((reciprocal(step) << (63 - reciprocal_bits)) >> hoistable(field.width - 1)) + 1
  half_step = u64(1 << 63) >> hoistable(field.width)
  proof multiplying_rounds(field, step, units, per_unit)
  u64.wrap(units) *% per_unit +% half_step
}

// Returns a whole number that's more than 2^51 / step, by less than 2. It divides floats, since the
// compiler won't move an integer division out of a loop, and that takes several times as long.
// Adding 2^52 rounds a float to a whole number, and leaves that in its low 52 bits.
// `reciprocal_is_close` proves that bound for every step up to 2^18.
inline fn reciprocal(step: Int) -> u64 {
  require step > 0

  (F64(1 << reciprocal_bits) / F64(step) + F64((1 << 52) + 1)).bits() & ((1 << 52) - 1)
}

// Rounds with one division, for a field that isn't small, and returns the count of steps.
//
// It works on the magnitude, so that one unsigned division serves both signs. A u64 has room for
// any magnitude and half a step more. The wraps only negate, and lose nothing, even for the lowest
// Int.
inline fn nearest_steps(units: Int, step: Int) -> Int {
  require step > 0

  claim result == rounded(units, step)
  claim -step <= 2 * (result * step - units) <= step

  magnitude = if units < 0 { u64(0) -% u64.wrap(units) } else { u64.wrap(units) }
  count = (magnitude + u64(step / 2)) / u64(step)
  prove Int(magnitude) == max(units, -units)
  prove Int(count) == Int(magnitude) / step + Int(2 * (Int(magnitude) % step) >= step)
  Int.wrap(if units < 0 { u64(0) -% count } else { count })
}
