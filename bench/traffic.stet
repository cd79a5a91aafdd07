// Times a control program's traffic over one packed buffer: first the three commands, and then a
// layout of its own that's only known at run time. The totals of what it read go to standard
// output, and the times to the log.
//
// Don't copy this for a sender. It times just the views, so it never seals a frame, and a receiver
// would refuse nearly all of them as damaged. A sender uses `commands.write`, as the demo does.
//
//     traffic [FRAMES ROUNDS SEED]
import railbits { Layout, ScaledField, frame_size }
import random { Rng }
import railbits/commands { Command, Kind, Kmh, signal, throttle, turnout }
import ./random_commands { any_command, any_value }

type Reading = Decimal(3)

data Sensors {
  voltage: ScaledField<Reading>,
  current: ScaledField<Reading>,
  heat: ScaledField<Reading>,
  tilt: ScaledField<Reading>,
}

data Sample { voltage: Reading, current: Reading, heat: Reading, tilt: Reading }

// Most commands are throttles, and one address in a hundred is too large.
fn next_command(edit rng: Rng) -> Command {
  address_count = throttle.address.max() + 1
  address = rng.below(address_count) + if rng.chance(0.01) { address_count } else { 0 }
  kind: Kind = match rng.below(10) {
    0..=6 => :throttle
    7..=8 => :signal
    else => :turnout
  }

  any_command(edit rng, kind, address, :rough)
}

// The fields lie end to end. Each is more than eight bits wide, so it crosses a byte boundary.
fn any_sensors(edit rng: Rng) -> Sensors {
  var layout = Layout(), position = rng.between(1, 3), fields = List<ScaledField<Reading>>()
  for index in 0..4 {
    width = rng.between(9, 11)
    step = Reading.units(rng.between(2, 1000))
    fields.push(layout.add_scaled(position, width, railbits.Sign.all[index % 2], step))
    position += width
  }

  Sensors { voltage: fields[0], current: fields[1], heat: fields[2], tilt: fields[3] }
}

fn any_sample(edit rng: Rng, sensors: Sensors) -> Sample {
  Sample {
    voltage: any_value(edit rng, sensors.voltage, :rough),
    current: any_value(edit rng, sensors.current, :rough),
    heat: any_value(edit rng, sensors.heat, :rough),
    tilt: any_value(edit rng, sensors.tilt, :rough),
  }
}

// Returns how many values were refused. It leaves each frame unsealed, and carries on after a
// refusal, so the frames aren't fit to send.
fn write_commands(edit buffer: [u8], sent: [Command]) -> Int {
  var refused = 0
  for index, command in sent {
    edit frame = buffer[index * frame_size..(index + 1) * frame_size]
    match command {
      :throttle(wanted) => {
        commands.begin(edit frame, :throttle)
        throttle.address.set(edit frame, wanted.address) catch _ { refused += 1 }
        throttle.speed.set(edit frame, wanted.speed) catch _ { refused += 1 }
        throttle.ramp.set(edit frame, wanted.ramp) catch _ { refused += 1 }
        throttle.headlight.set(edit frame, wanted.headlight)
        throttle.horn.set(edit frame, wanted.horn)
        throttle.emergency_stop.set(edit frame, wanted.emergency_stop)
      }
      :signal(wanted) => {
        commands.begin(edit frame, :signal)
        signal.address.set(edit frame, wanted.address) catch _ { refused += 1 }
        signal.red.set(edit frame, wanted.red)
        signal.yellow.set(edit frame, wanted.yellow)
        signal.green.set(edit frame, wanted.green)
        signal.flashing.set(edit frame, wanted.flashing)
        signal.speed_limit.set(edit frame, wanted.speed_limit) catch _ { refused += 1 }
        signal.brightness.set(edit frame, wanted.brightness) catch _ { refused += 1 }
      }
      :turnout(wanted) => {
        commands.begin(edit frame, :turnout)
        turnout.address.set(edit frame, wanted.address) catch _ { refused += 1 }
        turnout.thrown.set(edit frame, wanted.thrown)
        turnout.trim.set(edit frame, wanted.trim) catch _ { refused += 1 }
        turnout.travel.set(edit frame, wanted.travel) catch _ { refused += 1 }
      }
    }
  }

  refused
}

// Returns the total of every field.
fn read_commands(buffer: [u8]) -> Int {
  var total = 0
  for frame in buffer.chunks(frame_size) {
    kind = commands.kind_of(frame) else panic("every frame was begun")
    total += match kind {
      :throttle => throttle.address.get(frame)
        + throttle.speed.get(frame).units
        + throttle.ramp.get(frame).units
        + Int(throttle.headlight.get(frame))
        + Int(throttle.horn.get(frame))
        + Int(throttle.emergency_stop.get(frame))
      :signal => signal.address.get(frame)
        + Int(signal.red.get(frame))
        + Int(signal.yellow.get(frame))
        + Int(signal.green.get(frame))
        + Int(signal.flashing.get(frame))
        + signal.speed_limit.get(frame).units
        + signal.brightness.get(frame).units
      :turnout => turnout.address.get(frame)
        + Int(turnout.thrown.get(frame))
        + turnout.trim.get(frame).units
        + turnout.travel.get(frame).units
    }
  }

  total
}

// Returns how many of the new speeds were refused. It doesn't seal the frames either.
fn change_speeds(edit buffer: [u8], change: Kmh) -> Int {
  var refused = 0
  for at in 0..buffer.size by frame_size {
    edit frame = buffer[at..at + frame_size]
    if commands.kind_of(frame) is some(:throttle) {
      throttle.speed.set(edit frame, throttle.speed.get(frame) + change) catch _ { refused += 1 }
    }
  }

  refused
}

// Returns how many values were refused.
fn write_samples(edit buffer: [u8], sensors: Sensors, samples: [Sample]) -> Int {
  var refused = 0
  for index, sample in samples {
    edit frame = buffer[index * frame_size..(index + 1) * frame_size]
    sensors.voltage.set(edit frame, sample.voltage) catch _ { refused += 1 }
    sensors.current.set(edit frame, sample.current) catch _ { refused += 1 }
    sensors.heat.set(edit frame, sample.heat) catch _ { refused += 1 }
    sensors.tilt.set(edit frame, sample.tilt) catch _ { refused += 1 }
  }

  refused
}

// Returns the total of every field.
fn read_samples(buffer: [u8], sensors: Sensors) -> Int {
  var total = Reading(0)
  for frame in buffer.chunks(frame_size) {
    total += sensors.voltage.get(frame)
      + sensors.current.get(frame)
      + sensors.heat.get(frame)
      + sensors.tilt.get(frame)
  }

  total.units
}

// A round makes these passes over the buffer, in this order.
table Pass       | title: Str {
  write_commands | "write commands"
  read_commands  | "read commands"
  change_speeds  | "change speeds"
  write_samples  | "write samples"
  read_samples   | "read samples"
}

// A pass's answers and times, added up over all rounds.
type Tally { pass: Pass, total: Int = 0, elapsed: Duration = 0s }

fn main() -> u8 {
  args = Env.args()
  numbers: List<Int> = if args.is_empty() {
    [100_000, 500, 1]
  } else {
    args.map(arg => arg.parse_digits(10) else -1)
  }

  if numbers.size != 3 or numbers.has(-1) {
    Log.line("usage: traffic [FRAMES ROUNDS SEED]")
    return 2
  }

  (frame_count, rounds) = (numbers[0], numbers[1])
  var rng = random.new(numbers[2])
  sensors = any_sensors(edit rng)
  sent = List.filled_by(frame_count, _ => next_command(edit rng))
  samples = List.filled_by(frame_count, _ => any_sample(edit rng, sensors))

  var buffer = List.filled(frame_count * frame_size, u8(0))
  var tallies = Pass.all.map(pass => Tally { pass })
  for round in 0..rounds {
    change = Kmh.units(if round % 2 == 0 { 10_100 } else { -10_100 })
    for edit tally in tallies {
      start = Clock.monotonic()
      tally.total += match tally.pass {
        :write_commands => write_commands(edit buffer, sent)
        :read_commands => read_commands(buffer)
        :change_speeds => change_speeds(edit buffer, change)
        :write_samples => write_samples(edit buffer, sensors, samples)
        :read_samples => read_samples(buffer, sensors)
      }

      tally.elapsed += Clock.monotonic() - start
    }
  }

  for tally in tallies {
    Console.print("{tally.pass.title}: {tally.total}")
    Log.line("{tally.pass.title} took {tally.elapsed.ms()} ms")
  }

  0
}
