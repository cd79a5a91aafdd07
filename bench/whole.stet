// Times ten million whole commands, written to one packed buffer and read back, and then ten
// million changes of address. It exits with 1 if any command reads back wrong.
import railbits { frame_size }
import random { Rng }
import railbits/commands { Command, Kind, SignalCommand, ThrottleCommand, TurnoutCommand, throttle }
import ./random_commands { any_command }

const command_count = 100_000
const rounds = 100

// The three kinds are equally likely, and every command reads back exactly.
fn next_command(edit rng: Rng) -> Command {
  address = rng.between(0, throttle.address.max())
  kind = Kind.all[rng.below(3)]
  any_command(edit rng, kind, address, :exact)
}

fn with_address(command: Command, address: Int) -> Command {
  match command {
    :throttle(values) => :throttle(ThrottleCommand { ..values, address })
    :signal(values) => :signal(SignalCommand { ..values, address })
    :turnout(values) => :turnout(TurnoutCommand { ..values, address })
  }
}

fn new_address(index: Int, round: Int) -> Int { (index + round) % 16_384 }

// Takes a buffer that holds the commands that were sent, and returns how many end up wrong.
fn time_readdressing(edit buffer: [u8], sent: [Command]) -> Int {
  start = Clock.monotonic()
  for round in 1..=rounds {
    for index in 0..sent.size {
      edit frame = buffer[index * frame_size..(index + 1) * frame_size]
      commands.readdress(edit frame, new_address(index, round))
    }
  }

  elapsed = Clock.monotonic() - start
  var wrong = 0
  for index, command in sent {
    received = commands.read(buffer[index * frame_size..(index + 1) * frame_size])
    if received != with_address(command, new_address(index, rounds)) { wrong += 1 }
  }

  Console.print("{(rounds * sent.size).with_commas()} changes of address, {wrong} wrong: {elapsed}")
  wrong
}

fn main() -> u8 {
  var rng = random.new(1), buffer = List.filled(command_count * frame_size, u8(0)), wrong = 0
  sent = List.filled_by(command_count, _ => next_command(edit rng))
  start = Clock.monotonic()
  for round in 0..rounds {
    buffer.fill(u8(round))
    for index, command in sent {
      commands.write(edit buffer[index * frame_size..(index + 1) * frame_size], command)
    }

    for index, command in sent {
      if commands.read(buffer[index * frame_size..(index + 1) * frame_size]) != command {
        wrong += 1
      }
    }
  }

  elapsed = Clock.monotonic() - start
  Console.print("{(rounds * command_count).with_commas()} commands, {wrong} wrong: {elapsed}")
  wrong += time_readdressing(edit buffer, sent)
  if wrong == 0 { 0 } else { 1 }
}
