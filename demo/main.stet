// Builds three commands side by side in one buffer, reads them back, and then describes a frame of
// its own.
import codec
import railbits { DoesNotFit, Layout, ScaledField, frame_size }
import railbits/commands { Degrees, SignalCommand, ThrottleCommand, TurnoutCommand }

fn send_train_to_siding(edit buffer: [u8; 3 * frame_size]) {
  // A receiver accepts every frame in the buffer.
  claim succeeds
  claim every i in 0..buffer.size / frame_size {
    commands.first_fault(buffer[i * frame_size..(i + 1) * frame_size]) is none
  }

  points = TurnoutCommand { address: 7, thrown: true, trim: -2.5, travel: 0 }
  commands.write(edit buffer[..frame_size], :turnout(points))

  lamps = SignalCommand { address: 12, yellow: true, speed_limit: 40, brightness: 0 }
  commands.write(edit buffer[frame_size..2 * frame_size], :signal(lamps))

  engine = ThrottleCommand { address: 4472, speed: -37.3, ramp: 0 }  // The nearest step is -37.25.
  commands.write(edit buffer[2 * frame_size..], :throttle(engine))
}

fn describe(frame: [u8]) -> Text {
  // Bytes that a receiver refuses get that refusal's message, and no values.
  claim if commands.first_fault(frame) is some(refusal) { result == "{refusal}" }

  command = commands.read(frame) catch refusal { return "{refusal}" }
  match command {
    :throttle(engine) => "engine {engine.address} runs at {engine.speed} km/h"
    :signal(lamps) => "signal {lamps.address} allows {lamps.speed_limit} km/h"
    :turnout(points) => {
      route = if points.thrown { "thrown" } else { "closed" }
      "turnout {points.address} is {route}, trimmed by {points.trim} degrees"
    }
  }
}

type Rpm = Decimal(2)
data Turntable { angle: ScaledField<Degrees>, rate: ScaledField<Rpm> }

fn describe_turntable() -> Turntable {
  var layout = Layout()
  Turntable {
    angle: layout.add_scaled(position: 3, width: 10, sign: :signed, step: Degrees(0.5)),
    rate: layout.add_scaled(position: 13, width: 6, sign: :unsigned, step: Rpm(0.05)),
  }
}

// If these fields overlapped, the program wouldn't build.
const turntable: Turntable = describe_turntable()

fn main() {
  var buffer = [u8(0); 3 * frame_size]
  send_train_to_siding(edit buffer)
  for frame in buffer.chunks(frame_size) { Console.print("{codec.hex(frame)}  {describe(frame)}") }

  var frame = [u8(0); frame_size]
  turntable.angle.set(edit frame, -172.5)
  turntable.rate.set(edit frame, 1.5)
  Console.print("{codec.hex(frame)}  the turntable turns to {turntable.angle.get(frame)} degrees")

  turntable.rate.set(edit frame, 33) catch DoesNotFit(refusal) {
    Console.print("{codec.hex(frame)}  33 rpm is refused: {refusal}")
  }
}
