// Shows that `round_small`, which multiplies, picks the step that `rounded` does. The limits and
// shifts are spelled out here, so that a slip in one of its constants can't change the proof too.
part of railbits

// The prover doesn't follow a number through a float's bits. But only 2^18 steps are ever given to
// `reciprocal`, so the build tries them all, and this type carries the outcome into a proof.
type TriedSteps { limit: Int }
  claim every step in 1..@limit { has_close_reciprocal(step) }

const tried_steps: TriedSteps = try_steps((1 << 18) + 1)

// Stops at the first step whose reciprocal is wrong.
fn try_steps(limit: Int) -> TriedSteps {
  for step in 1..limit {
    if not has_close_reciprocal(step) { return TriedSteps { limit: step } }
  }

  TriedSteps { limit }
}

fn has_close_reciprocal(step: Int) -> Bool {
  require step > 0

  1 << 51 < i128(reciprocal(step)) * i128(step) < (1 << 51) + 2 * i128(step)
}

proof fn reciprocal_is_close(tried: TriedSteps, step: Int) {
  require 0 < step < tried.limit

  claim 1 << 51 < Int(reciprocal(step)) * step < (1 << 51) + 2 * step
}

// A field has `count` steps, and each is worth `worth` in a word. A step's units, at `per_unit`
// each, come to a little more than that. Over the field's whole range, the excess stays under half
// of a unit's worth.
proof fn excess_is_small(step: Int, count: Int, worth: Int, inverse: Int, per_unit: Int) {
  require 0 < step <= 1 << 18, count > 0, step * count <= 1 << 30, count * worth == 1 << 64
  require 1 << 51 < inverse * step < (1 << 51) + 2 * step
  require inverse * (1 << 13) < per_unit * count <= inverse * (1 << 13) + count

  spec excess = per_unit * step - worth
  claim 0 < excess
  claim 2 * (step * count) * excess < worth

  prove 0 < excess * count < (1 << 32) + (1 << 30)
}

// A value that isn't a tie is at least half a unit from one, so the excess can't carry it across.
// A tie is carried away from zero.
proof fn product_lands_in_step(units: Int, step: Int, range: Int, worth: Int, per_unit: Int) {
  spec excess = per_unit * step - worth
  spec nearest = rounded(units, step)

  require step > 0, worth > 0, -range <= units <= range, 0 < excess, 2 * range * excess < worth

  claim (2 * nearest - 1) * worth <= 2 * units * per_unit < (2 * nearest + 1) * worth

  spec off = 2 * (units - nearest * step)
  prove 2 * units * per_unit * step == 2 * nearest * worth * step + off * worth + 2 * units * excess
  if units >= 0 {
    prove -step <= off <= step - 1
    product_grows(units, excess, range, excess)
    mul_monotonic(-step, off, worth)
    mul_monotonic(off, step - 1, worth)
  } else {
    prove 1 - step <= off <= step
    product_grows(-units, excess, range, excess)
    mul_monotonic(1, -units, excess)
    mul_monotonic(1 - step, off, worth)
    mul_monotonic(off, step, worth)
  }

  prove (2 * nearest - 1) * worth * step <= 2 * units * per_unit * step
  prove 2 * units * per_unit * step < (2 * nearest + 1) * worth * step
}

// The sum wraps, but its top bits are still the count of steps.
proof fn top_bits_hold_count(field: IntField, units: Int, per_unit: u64, count: Int) {
  spec worth = 1 << (64 - field.width)

  require field.holds(count)
  require (2 * count - 1) * worth <= 2 * units * Int(per_unit) < (2 * count + 1) * worth

  spec word = u64.wrap(units) *% per_unit +% (u64(1 << 63) >> field.width)
  claim top_number(word, field.width, field.sign) == count by { cases field.width }
}

// Puts those together, for the multiplier and the sum that `round_small` works out.
proof fn multiplying_rounds(field: IntField, step: Int, units: Int, per_unit: u64) {
  require 0 < step <= 1 << 18, step << field.width <= 1 << 30
  require field.holds(rounded(units, step))
  require Int(per_unit) == ((Int(reciprocal(step)) << 12) >> (field.width - 1)) + 1

  spec word = u64.wrap(units) *% per_unit +% (u64(1 << 63) >> field.width)
  claim top_number(word, field.width, field.sign) == rounded(units, step)

  spec count = 1 << field.width
  spec worth = 1 << (64 - field.width)
  reciprocal_is_close(tried_steps, step)
  excess_is_small(step, count, worth, Int(reciprocal(step)), Int(per_unit))
  product_lands_in_step(units, step, step * count, worth, Int(per_unit))
  top_bits_hold_count(field, units, per_unit, rounded(units, step))
}
