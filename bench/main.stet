// Times 50 million writes and 50 million reads of a speed, over a million packed frames, and exits
// with 1 if what was read is wrong.
import railbits { Layout, ScaledField, frame_size }
import railbits/commands { Kmh, throttle }

const frame_count = 1_000_000
const rounds = 50

// Speeds from -262.144 to 262.143 km/h, in an order that a branch predictor can't follow.
type Speeds { state: u64 = 1 }

inline fn Speeds.next(edit self) -> Kmh {
  @state = @state *% 6_364_136_223_846_793_005 +% 1
  Kmh.units(Int(@state >> 45) - (1 << 18))
}

// What the reads should add up to, by the standard library's rounding.
fn expected_total(step: Kmh) -> Kmh {
  var speeds = Speeds {}, total = Kmh(0)
  for _ in 0..rounds * frame_count {
    total += Kmh.units(speeds.next().div(step.units, :half_up).units * step.units)
  }

  total
}

// Returns whether the reads were right. It's inlined so that a constant field is seen to be one.
inline fn time_field(label: Str, field: ScaledField<Kmh>) -> Bool {
  var frames = List.filled(frame_count * frame_size, u8(0)), speeds = Speeds {}, total = Kmh(0)
  start = Clock.monotonic()
  for _ in 0..rounds {
    for at in 0..frames.size by frame_size {
      field.set(edit frames[at..at + frame_size], speeds.next())
    }

    for frame in frames.chunks(frame_size) { total += field.get(frame) }
  }

  elapsed = Clock.monotonic() - start
  Console.print("{label}, at bit {field.steps.position} in steps of {field.step}: {elapsed}")

  expected = expected_total(field.step)
  if total != expected {
    Log.line("the speeds added up to {total}, and not {expected}")
  }

  total == expected
}

fn main() -> u8 {
  Console.print("{(2 * rounds * frame_count).with_commas()} reads and writes of")
  if not time_field("a constant field", throttle.speed) { return 1 }

  // The compiler can't fold in a position and a step that are drawn at random.
  var layout = Layout()
  drawn = layout.add_scaled(Random.below(37), 12, :signed, Kmh.units(200 + Random.below(100)))
  if time_field("a field made at run time", drawn) { 0 } else { 1 }
}
