// Tries every width and step that's rounded by multiplying, and steps up to twice as large. It sets
// the values beside the ties at both ends of each field, where the multiplier's error is greatest,
// and around zero, where it's least.
import railbits { Layout, ScaledField, Sign, frame_size }

type Volts = Decimal(3)

// Whether the value reads back as this count of steps, or is refused if that doesn't fit.
fn rounds_to(field: ScaledField<Volts>, units: Int, count: Int) -> Bool {
  fits = field.steps.min() <= count <= field.steps.max()
  var frame = [u8(0); frame_size]
  field.set(edit frame, Volts.units(units)) catch _ { return not fits }
  fits and field.get(frame).units == count * field.step.units
}

// Checks the last value that rounds to this count in each direction, and the first that doesn't.
fn has_exact_edges(field: ScaledField<Volts>, count: Int) -> Bool {
  step = field.step.units

  // A tie belongs to the count that's farther from zero.
  last = count * step + if count < 0 { step / 2 } else { (step - 1) / 2 }
  first = count * step - if count > 0 { step / 2 } else { (step - 1) / 2 }
  rounds_to(field, first - 1, count - 1)
    and rounds_to(field, first, count)
    and rounds_to(field, last, count)
    and rounds_to(field, last + 1, count + 1)
}

fn main() -> u8 {
  for sign in Sign.all {
    for width in 1..=31 {
      for step in 1..=min(1 << 19, 1 << (31 - width)) {
        var layout = Layout()
        field = layout.add_scaled(step % (49 - width), width, sign, Volts.units(step))
        for count in [field.steps.min(), 0, field.steps.max()] {
          if not has_exact_edges(field, count) {
            Log.line(
              "{width} {sign} bits in steps of {step} units round wrongly near {count} steps"
            )
            return 1
          }
        }
      }
    }
  }

  0
}
