// This file is only here for its proofs. The package's users can't import it.

// A function's claims leave out the calls that its `require` refuses. With this line, a `require`
// that asks for more than a six-byte frame can't be proved where it's called below.
must not panic

import ./commands { Command, Kind }
import ./railbits {
  CheckField, Flag, IntField, Layout, ScaledField, Sign, agree_in, bit_at, frame_size,
}

pub data Request { position: Int, width: Int, sign: Sign }

// No two views from one layout share a bit, whatever is added or refused between them.
pub fn views_are_apart(
  edit layout: Layout,
  first: Request,
  between: [Request],
  last: Request,
) -> Bool {
  claim result

  early = layout.add_int(first.position, first.width, first.sign) catch _ { return true }
  for request in between {
    invariant every bit in early.position..early.position + early.width { layout.is_taken(bit) }

    _ = layout.add_int(request.position, request.width, request.sign) catch _ { continue }
  }

  late = layout.add_int(last.position, last.width, last.sign) catch _ { return true }
  early.position + early.width <= late.position or late.position + late.width <= early.position
}

// Any field may be offered to any layout.
pub fn adding_never_panics<Q: Decimal>(edit layout: Layout, request: Request, step: Q) {
  claim never panics

  _ = layout.add_scaled(request.position, request.width, request.sign, step) catch _ {}
  _ = layout.add_int(request.position, request.width, request.sign) catch _ {}
  _ = layout.add_flag(request.position) catch _ {}
}

// So may any check.
pub fn adding_a_check_never_panics(
  edit layout: Layout,
  request: Request,
  pattern: Int,
  start: Int,
) {
  _ = layout.add_check(request.position, request.width, pattern, start) catch _ {}
}

// The rules below are about what a caller sees from the real calls. They use none of the
// definitions that the views' own claims do, except for flipped bits and a command's rounding.

// A whole number is accepted exactly when it's from `min()` to `max()`, and then it reads back.
pub fn int_reads_back(field: IntField, edit frame: [u8], value: Int) -> Bool {
  require frame.size == frame_size

  claim result

  fits = field.min() <= value <= field.max()
  field.set(edit frame, value) catch _ { return not fits }
  fits and field.get(frame) == value
}

// A flag reads back.
pub fn flag_reads_back(flag: Flag, edit frame: [u8], is_on: Bool) -> Bool {
  require frame.size == frame_size

  claim result

  flag.set(edit frame, is_on)
  flag.get(frame) == is_on
}

// A frame has the kind that it was begun with, whatever it held before.
pub fn kind_reads_back(edit frame: [u8], kind: Kind) -> Bool {
  require frame.size == frame_size

  claim result

  commands.begin(edit frame, kind)
  commands.kind_of(frame) == kind
}

// Bytes that came from elsewhere may have any size and any contents.
pub fn kind_of_never_panics(bytes: [u8]) { _ = commands.kind_of(bytes) }

// Setting a field never changes what's read from one that it doesn't overlap.
pub fn neighbor_keeps_value(
  field: IntField,
  neighbor: IntField,
  edit frame: [u8],
  value: Int,
) -> Bool {
  require frame.size == frame_size
  require field.position + field.width <= neighbor.position
    or neighbor.position + neighbor.width <= field.position

  claim result

  before = neighbor.get(frame)
  field.set(edit frame, value) catch _ {}
  neighbor.get(frame) == before
}

// A quantity from `min()` to `max()` is never refused. One that's accepted reads back in that
// range, at most half a step from what was written, and farther from zero if it's exactly half.
pub fn quantity_reads_back<Q: Decimal>(
  field: ScaledField<Q>,
  edit frame: [u8],
  value: Q,
) -> ProofOnly<Bool> {
  require frame.size == frame_size

  claim result

  (lowest, highest) = (field.min(), field.max())
  field.set(edit frame, value) catch _ { return proof_only(value < lowest or value > highest) }
  stored = field.get(frame)
  spec twice_error = 2 * (stored.units - value.units)
  spec step = field.step.units
  proof_only(
    lowest <= stored <= highest
      and if value.units < 0 { -step <= twice_error < step } else { -step < twice_error <= step }
  )
}

// Both ends of a field read back exactly, even if `min()` is the most negative Decimal.
pub fn ends_read_back<Q: Decimal>(
  field: ScaledField<Q>,
  edit frame: [u8],
  is_lowest: Bool,
) -> Bool {
  require frame.size == frame_size

  claim result

  end = if is_lowest { field.min() } else { field.max() }
  field.set(edit frame, end) catch _ { return false }
  field.get(frame) == end
}

// In any layout, a sealed frame is intact.
pub fn sealed_frame_is_intact(check: CheckField, edit frame: [u8]) -> Bool {
  require frame.size == frame_size

  claim result

  check.seal(edit frame)
  check.is_intact(frame)
}

// With any one bit flipped, it isn't.
pub proof fn one_flip_is_noticed(check: CheckField, sent: [u8], received: [u8], flipped: Int) {
  require sent.size == 6, received.size == 6, check.is_intact(sent), 0 <= flipped < 48
  require every bit in 0..48 {
    (bit_at(sent, bit) != bit_at(received, bit)) == (bit == flipped)
  }

  claim not check.is_intact(received)

  if check.is_intact(received) { railbits.one_bit_is_fixed(check, sent, received, flipped) }
}

// A command with any flips within five neighboring bits is refused as damaged.
pub fn burst_is_refused(sent: [u8], received: [u8], first: Int) -> Bool {
  require sent.size == 6, received.size == 6, 0 <= first <= 43
  proved require agree_in(sent, received, 0, first), agree_in(sent, received, first + 5, 48)
  proved require not agree_in(sent, received, first, first + 5)

  claim result

  _ = commands.read(sent) catch _ { return true }
  proof {
    if commands.command_check.is_right_in(received) {
      railbits.short_run_is_fixed(commands.command_check, sent, received, first)
    }
  }

  _ = commands.read(received) catch error { return error is :damaged }
  false
}

// A command reads back with each value at its nearest step, or it's refused and changes nothing.
pub fn command_reads_back(edit frame: [u8], sent: Command) -> ProofOnly<Bool> {
  require frame.size == frame_size

  claim result

  commands.write(edit frame, sent) catch _ { return proof_only(frame == old frame) }
  received = commands.read(frame) catch _ { return proof_only(false) }
  proof_only(rounds_to(sent, received))
}

spec fn rounds_to(sent: Command, received: Command) -> Bool {
  match (sent, received) {
    (:throttle(a), :throttle(b)) => a.address == b.address
      and b.speed.units == nearest(a.speed.units, 250)
      and b.ramp.units == nearest(a.ramp.units, 100)
      and (a.headlight, a.horn, a.emergency_stop) == (b.headlight, b.horn, b.emergency_stop)
    (:signal(a), :signal(b)) => a.address == b.address
      and (a.red, a.yellow, a.green, a.flashing) == (b.red, b.yellow, b.green, b.flashing)
      and b.speed_limit.units == nearest(a.speed_limit.units, 5000)
      and b.brightness.units == nearest(a.brightness.units, 500)
    (:turnout(a), :turnout(b)) => a.address == b.address
      and a.thrown == b.thrown
      and b.trim.units == nearest(a.trim.units, 100)
      and b.travel.units == nearest(a.travel.units, 50)
    else => false
  }
}

spec fn nearest(units: Int, step: Int) -> Int { railbits.rounded(units, step) * step }

// An emergency stop with speed 0 and ramp 0 is accepted for every valid address, and reads back,
// whatever command the frame held before.
pub fn stop_reads_back(edit frame: [u8], address: Int) -> Bool {
  require frame.size == frame_size, 0 <= address <= 16_383

  claim result

  stop = commands.ThrottleCommand { address, speed: 0, ramp: 0, emergency_stop: true }
  commands.write(edit frame, :throttle(stop)) catch _ { return false }
  received = commands.read(frame) catch _ { return false }
  received == :throttle(stop)
}

// Like `kind_of`, `read` takes bytes of any size and contents.
pub fn read_never_panics(bytes: [u8]) {
  _ = commands.read(bytes) catch _ {}
}

// A command that's given a new address reads back as the same command with that address.
pub fn new_address_reads_back(edit bytes: [u8], address: Int) -> Bool {
  claim result

  before = commands.read(bytes) catch _ { return true }
  commands.readdress(edit bytes, address) catch _ { return not (0 <= address <= 16_383) }

  // Each quantity lies between the address and the check, so none of its bits has changed.
  proof {
    railbits.same_bits_same_value(commands.throttle.speed.steps, old bytes, bytes)
    railbits.same_bits_same_value(commands.throttle.ramp.steps, old bytes, bytes)
    railbits.same_bits_same_value(commands.signal.speed_limit.steps, old bytes, bytes)
    railbits.same_bits_same_value(commands.signal.brightness.steps, old bytes, bytes)
    railbits.same_bits_same_value(commands.turnout.trim.steps, old bytes, bytes)
    railbits.same_bits_same_value(commands.turnout.travel.steps, old bytes, bytes)
  }

  after = commands.read(bytes) catch _ { return false }
  match before {
    :throttle(values) => after == :throttle(commands.ThrottleCommand { ..values, address })
    :signal(values) => after == :signal(commands.SignalCommand { ..values, address })
    :turnout(values) => after == :turnout(commands.TurnoutCommand { ..values, address })
  }
}

// A relay never makes a command of bytes that weren't one. Whatever their size and contents, and
// whatever the address, bytes that `read` refuses are still refused, for the same reason.
pub fn new_address_hides_no_damage(edit bytes: [u8], address: Int) -> Bool {
  claim result

  before = read_error_of(bytes)
  commands.readdress(edit bytes, address) catch _ {}
  read_error_of(bytes) == before
}

// What a real call of `read` fails with, or none if it succeeds.
fn read_error_of(bytes: [u8]) -> commands.ReadError? {
  _ = commands.read(bytes) catch error { return error }
  none
}

// Generic code is only proved for the types that it's given. A Decimal has from 0 to 18 places and
// nothing else to tell it apart, so this gives it one of each.
pub fn use_every_decimal(request: Request, step: Int, value: Int) {
  use_decimal(request, Places0.units(step), Places0.units(value))
  use_decimal(request, Places1.units(step), Places1.units(value))
  use_decimal(request, Places2.units(step), Places2.units(value))
  use_decimal(request, Places3.units(step), Places3.units(value))
  use_decimal(request, Places4.units(step), Places4.units(value))
  use_decimal(request, Places5.units(step), Places5.units(value))
  use_decimal(request, Places6.units(step), Places6.units(value))
  use_decimal(request, Places7.units(step), Places7.units(value))
  use_decimal(request, Places8.units(step), Places8.units(value))
  use_decimal(request, Places9.units(step), Places9.units(value))
  use_decimal(request, Places10.units(step), Places10.units(value))
  use_decimal(request, Places11.units(step), Places11.units(value))
  use_decimal(request, Places12.units(step), Places12.units(value))
  use_decimal(request, Places13.units(step), Places13.units(value))
  use_decimal(request, Places14.units(step), Places14.units(value))
  use_decimal(request, Places15.units(step), Places15.units(value))
  use_decimal(request, Places16.units(step), Places16.units(value))
  use_decimal(request, Places17.units(step), Places17.units(value))
  use_decimal(request, Places18.units(step), Places18.units(value))
}

// Reaches every generic function of the package, and the rules above. Add any new one here.
fn use_decimal<Q: Decimal>(request: Request, step: Q, value: Q) {
  claim never panics

  var layout = Layout(), frame = [u8(0); frame_size]
  field = layout.add_scaled(request.position, request.width, request.sign, step) catch _ { return }

  _ = quantity_reads_back(field, edit frame, value)
  _ = ends_read_back(field, edit frame, is_lowest: true)
  adding_never_panics(edit layout, request, step)
}

type Places0 = Decimal(0)
type Places1 = Decimal(1)
type Places2 = Decimal(2)
type Places3 = Decimal(3)
type Places4 = Decimal(4)
type Places5 = Decimal(5)
type Places6 = Decimal(6)
type Places7 = Decimal(7)
type Places8 = Decimal(8)
type Places9 = Decimal(9)
type Places10 = Decimal(10)
type Places11 = Decimal(11)
type Places12 = Decimal(12)
type Places13 = Decimal(13)
type Places14 = Decimal(14)
type Places15 = Decimal(15)
type Places16 = Decimal(16)
type Places17 = Decimal(17)
type Places18 = Decimal(18)
