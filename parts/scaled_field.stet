// Reads and sets a quantity that's stored as a count of steps.
part of railbits

// A view of a quantity, such as a speed, whose type Q is a Decimal. `steps` views the same bits as
// the plain count that's stored.
//
// Generic code is proved again for each of its callers' types, so the arithmetic that's hard to
// prove is in plain functions, which take the step as a count of units.
pub type ScaledField<Q: Decimal> { pub readonly steps: IntField, pub readonly step: Q }
  where step.units > 0, can_scale(steps, step.units)

// The lowest value that the field holds.
pub inline fn ScaledField.min(self) -> Q {
  claim result.units == @steps.min() * @step.units

  Q.units(@steps.min() * @step.units)
}

// The highest value that the field holds.
pub inline fn ScaledField.max(self) -> Q {
  claim result.units == @steps.max() * @step.units

  Q.units(@steps.max() * @step.units)
}

pub inline fn ScaledField.get(self, frame: [u8]) -> Q {
  require frame.size == frame_size

  claim never allocates
  claim result.units == @steps.value_in(frame) * @step.units

  Q.units(units_in(@steps, frame, @step.units))
}

// Rounds the value to the nearest step, with ties going away from zero, and stores that. It fails,
// and changes nothing, if the field doesn't hold that step.
pub inline fn ScaledField.set(self, edit frame: [u8], value: Q) fails DoesNotFit {
  require frame.size == frame_size

  claim never allocates
  claim succeeds == @steps.holds(rounded(value.units, @step.units))
  claim if fails { frame == old frame }
  claim if fails DoesNotFit(refusal) {
    refusal.position == @steps.position and refusal.width == @steps.width
  }

  claim if succeeds { @steps.value_in(frame) == rounded(value.units, @step.units) }
  claim @steps.others_are_unchanged(old frame, frame)

  // Whatever the rule for ties, what's stored is never more than half a step from what was asked.
  claim if succeeds {
    -@step.units <= 2 * (@steps.value_in(frame) * @step.units - value.units) <= @step.units
  }

  if is_small(@steps, @step.units) {
    word = round_small(@steps, value.units, @step.units)
    proof placing_keeps_top(@steps, word)
    @steps.put(edit frame, word >> @steps.position)
  } else {
    @steps.set(edit frame, nearest_steps(value.units, @step.units))
  }
}

// Returns the quantity that the frame holds, in its Decimal's smallest units.
inline fn units_in(steps: IntField, frame: [u8], step: Int) -> Int {
  require frame.size == frame_size, step > 0, can_scale(steps, step)

  count = steps.get(frame)

  // The product fits, since it lies between the two that `can_scale` tried.
  proof {
    mul_monotonic(steps.min(), count, step)
    mul_monotonic(count, steps.max(), step)
  }

  count * step
}

// Whether every count that the field holds can be multiplied by the step.
fn can_scale(steps: IntField, step: Int) -> Bool {
  steps.min().checked_mul(step) is not none and steps.max().checked_mul(step) is not none
}
