// The rules about the three commands: their kinds, writing and reading, damage and new addresses.
part of proved

// A frame has the kind that it was begun with, whatever it held before.
pub fn kind_reads_back(edit frame: [u8], kind: Kind) -> Bool {
  require frame.size == frame_size

  claim result

  commands.begin(edit frame, kind)
  commands.kind_of(frame) == kind
}

// A command reads back with each value at its nearest step, or it's refused and changes nothing.
pub fn command_reads_back(edit frame: [u8], sent: Command) -> ProofOnly<Bool> {
  require frame.size == frame_size

  claim result

  commands.write(edit frame, sent) catch _ { return proof_only(frame == old frame) }
  received = commands.read(frame) catch _ { return proof_only(false) }
  proof_only(rounds_to(sent, received))
}

spec fn rounds_to(sent: Command, received: Command) -> Bool {
  match (sent, received) {
    (:throttle(a), :throttle(b)) => a.address == b.address
      and b.speed.units == nearest(a.speed.units, 250)
      and b.ramp.units == nearest(a.ramp.units, 100)
      and (a.headlight, a.horn, a.emergency_stop) == (b.headlight, b.horn, b.emergency_stop)
    (:signal(a), :signal(b)) => a.address == b.address
      and (a.red, a.yellow, a.green, a.flashing) == (b.red, b.yellow, b.green, b.flashing)
      and b.speed_limit.units == nearest(a.speed_limit.units, 5000)
      and b.brightness.units == nearest(a.brightness.units, 500)
    (:turnout(a), :turnout(b)) => a.address == b.address
      and a.thrown == b.thrown
      and b.trim.units == nearest(a.trim.units, 100)
      and b.travel.units == nearest(a.travel.units, 50)
    else => false
  }
}

spec fn nearest(units: Int, step: Int) -> Int { railbits.rounded(units, step) * step }

// An emergency stop with speed 0 and ramp 0 is accepted for every valid address, and reads back,
// whatever command the frame held before.
pub fn stop_reads_back(edit frame: [u8], address: Int) -> Bool {
  require frame.size == frame_size, 0 <= address <= 16_383

  claim result

  stop = commands.ThrottleCommand { address, speed: 0, ramp: 0, emergency_stop: true }
  commands.write(edit frame, :throttle(stop)) catch _ { return false }
  received = commands.read(frame) catch _ { return false }
  received == :throttle(stop)
}

// A command with any flips within five neighboring bits is refused as damaged.
pub fn burst_is_refused(sent: [u8], received: [u8], first: Int) -> Bool {
  require sent.size == 6, received.size == 6, 0 <= first <= 43
  proved require agree_in(sent, received, 0, first), agree_in(sent, received, first + 5, 48)
  proved require not agree_in(sent, received, first, first + 5)

  claim result

  _ = commands.read(sent) catch _ { return true }
  proof {
    if commands.command_check.is_right_in(received) {
      railbits.intact_frames_agree_in_run(commands.command_check, sent, received, first)
    }
  }

  _ = commands.read(received) catch error { return error is :damaged }
  false
}

// A command that's given a new address reads back as the same command with that address.
pub fn new_address_reads_back(edit bytes: [u8], address: Int) -> Bool {
  claim result

  before = commands.read(bytes) catch _ { return true }
  commands.readdress(edit bytes, address) catch _ { return not (0 <= address <= 16_383) }

  // Each quantity lies between the address and the check, so none of its bits has changed.
  proof {
    railbits.same_bits_same_value(commands.throttle.speed.steps, old bytes, bytes)
    railbits.same_bits_same_value(commands.throttle.ramp.steps, old bytes, bytes)
    railbits.same_bits_same_value(commands.signal.speed_limit.steps, old bytes, bytes)
    railbits.same_bits_same_value(commands.signal.brightness.steps, old bytes, bytes)
    railbits.same_bits_same_value(commands.turnout.trim.steps, old bytes, bytes)
    railbits.same_bits_same_value(commands.turnout.travel.steps, old bytes, bytes)
  }

  after = commands.read(bytes) catch _ { return false }
  match before {
    :throttle(values) => after == :throttle(commands.ThrottleCommand { ..values, address })
    :signal(values) => after == :signal(commands.SignalCommand { ..values, address })
    :turnout(values) => after == :turnout(commands.TurnoutCommand { ..values, address })
  }
}

// A relay never makes a command of bytes that weren't one. Whatever their size and contents, and
// whatever the address, bytes that `read` refuses are still refused, for the same reason.
pub fn new_address_hides_no_damage(edit bytes: [u8], address: Int) -> Bool {
  claim result

  before = read_error_of(bytes)
  commands.readdress(edit bytes, address) catch _ {}
  read_error_of(bytes) == before
}

// What a real call of `read` fails with, or none if it succeeds.
fn read_error_of(bytes: [u8]) -> commands.ReadError? {
  _ = commands.read(bytes) catch error { return error }
  none
}

// Bytes that came from elsewhere may have any size and any contents, and be given any address.
pub fn receiving_never_panics(edit bytes: [u8], address: Int) {
  claim never panics

  _ = commands.kind_of(bytes)
  _ = commands.read(bytes) catch _ {}
  commands.readdress(edit bytes, address) catch _ {}
}
