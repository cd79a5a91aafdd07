// The three commands: throttle, signal and turnout.
//
// Every frame starts with its kind, in bits 0 to 3, and the address of the decoder that it's for,
// in bits 4 to 17. It ends with its check, in bits 43 to 47. A view looks at neither the kind
// nor the check, so use `read` on bytes that came from elsewhere.

pub module

must not panic

import ./railbits { CheckField, Flag, IntField, Layout, ScaledField, bit_at, frame_size, rounded }

// Each quantity has its own type, so a speed can't be written to an angle. They have more places
// than the fields' steps need, so that a value that was worked out is rounded by its field.
pub type Kmh = Decimal(3)
pub type Seconds = Decimal(3)
pub type Percent = Decimal(3)
pub type Degrees = Decimal(3)

// No kind has the code 0, so a blank frame isn't a command.
pub table Kind | code: Int {
  throttle     | 1
  signal       | 2
  turnout      | 3
}

// A whole command, as a plain value. Its fields have the same names as their views below.
pub type Command = throttle(ThrottleCommand) | signal(SignalCommand) | turnout(TurnoutCommand)

pub data ThrottleCommand {
  address: Int,
  speed: Kmh,
  ramp: Seconds,
  headlight: Bool = false,
  horn: Bool = false,
  emergency_stop: Bool = false,
}

pub data SignalCommand {
  address: Int,
  red: Bool = false,
  yellow: Bool = false,
  green: Bool = false,
  flashing: Bool = false,
  speed_limit: Kmh,
  brightness: Percent,
}

pub data TurnoutCommand { address: Int, thrown: Bool = false, trim: Degrees, travel: Seconds }

// The first of a command's fields whose value doesn't fit, with that value as it was given.
pub type WriteError =
  | address(Kind, Int)
  | speed(Kmh)
  | ramp(Seconds)
  | speed_limit(Kmh)
  | brightness(Percent)
  | trim(Degrees)
  | travel(Seconds)

WriteError is Shown {
  fn text(self) -> Text {
    match self {
      :address(kind, value) => {
        out_of_range(kind, "address", value, command_address.min(), command_address.max())
      }
      :speed(value) => out_of_field(:throttle, "speed", value, throttle.speed)
      :ramp(value) => out_of_field(:throttle, "ramp", value, throttle.ramp)
      :speed_limit(value) => out_of_field(:signal, "speed_limit", value, signal.speed_limit)
      :brightness(value) => out_of_field(:signal, "brightness", value, signal.brightness)
      :trim(value) => out_of_field(:turnout, "trim", value, turnout.trim)
      :travel(value) => out_of_field(:turnout, "travel", value, turnout.travel)
    }
  }
}

fn out_of_field<Q: Decimal>(kind: Kind, name: Str, value: Q, field: ScaledField<Q>) -> Text {
  out_of_range(kind, name, value, field.min(), field.max())
}

fn out_of_range<T: Shown>(kind: Kind, name: Str, value: T, lowest: T, highest: T) -> Text {
  "{kind.name} {name} {value} is outside {lowest} to {highest}"
}

// Why some bytes aren't a command. They're refused with the first of these that applies.
pub type ReadError = wrong_size | damaged | unknown_kind

ReadError is Shown {
  fn text(self) -> Text {
    match self {
      :wrong_size => "wrong size: a command is {frame_size} bytes"
      :damaged => "damaged: the frame doesn't match its check"
      :unknown_kind => "unknown kind: the frame isn't a throttle, a signal or a turnout"
    }
  }
}

// The views of each command's fields.
pub data Throttle {
  address: IntField,
  speed: ScaledField<Kmh>,     // A scale speed, which is negative in reverse.
  ramp: ScaledField<Seconds>,  // How long to take to reach the speed.
  headlight: Flag,
  horn: Flag,
  emergency_stop: Flag,
  check: CheckField,
}

pub data Signal {
  address: IntField,
  red: Flag,
  yellow: Flag,
  green: Flag,
  flashing: Flag,
  speed_limit: ScaledField<Kmh>,     // What the speed indicator shows. It's dark at 0.
  brightness: ScaledField<Percent>,  // How much brighter than usual the lamps are, or dimmer.
  check: CheckField,
}

pub data Turnout {
  address: IntField,
  thrown: Flag,                  // Whether the diverging route is set.
  trim: ScaledField<Degrees>,    // Moves the servo's end stop either way.
  travel: ScaledField<Seconds>,  // How long the blades take to cross.
  check: CheckField,
}

// These are worked out when the program is built, so a mistake in a layout stops the build.
pub const throttle: Throttle = describe_throttle()
pub const signal: Signal = describe_signal()
pub const turnout: Turnout = describe_turnout()

// Every kind has the same address and check, so the code and its claims use these two wherever a
// frame may be of any kind.
internal const command_address: IntField = throttle.address
internal const command_check: CheckField = throttle.check

claim every view in [throttle.address, signal.address, turnout.address] {
  identical(view, command_address)
}

claim every view in [throttle.check, signal.check, turnout.check] { identical(view, command_check) }

const kind_width = 4

// Takes the bits that every command starts with, and returns the address's view.
fn add_header(edit layout: Layout) -> IntField {
  // The kind has no view, since `begin` and `kind_of` are faster without one.
  _ = layout.add_int(position: 0, width: kind_width, sign: :unsigned)
  layout.add_int(position: 4, width: 14, sign: :unsigned)
}

// Takes the bits that every command ends with, and returns the check's view.
fn add_trailer(edit layout: Layout) -> CheckField {
  layout.add_check(position: 43, width: 5, pattern: 5, start: 31)
}

fn describe_throttle() -> Throttle {
  var layout = Layout()
  Throttle {
    address: add_header(edit layout),
    speed: layout.add_scaled(position: 18, width: 12, sign: :signed, step: Kmh(0.25)),
    ramp: layout.add_scaled(position: 30, width: 10, sign: :unsigned, step: Seconds(0.1)),
    headlight: layout.add_flag(position: 40),
    horn: layout.add_flag(position: 41),
    emergency_stop: layout.add_flag(position: 42),
    check: add_trailer(edit layout),
  }
}

fn describe_signal() -> Signal {
  var layout = Layout()
  Signal {
    address: add_header(edit layout),
    red: layout.add_flag(position: 18),
    yellow: layout.add_flag(position: 19),
    green: layout.add_flag(position: 20),
    flashing: layout.add_flag(position: 21),
    speed_limit: layout.add_scaled(position: 22, width: 6, sign: :unsigned, step: Kmh(5)),
    brightness: layout.add_scaled(position: 28, width: 8, sign: :signed, step: Percent(0.5)),
    check: add_trailer(edit layout),
  }
}

fn describe_turnout() -> Turnout {
  var layout = Layout()
  Turnout {
    address: add_header(edit layout),
    thrown: layout.add_flag(position: 18),
    trim: layout.add_scaled(position: 19, width: 10, sign: :signed, step: Degrees(0.1)),
    travel: layout.add_scaled(position: 29, width: 8, sign: :unsigned, step: Seconds(0.05)),
    check: add_trailer(edit layout),
  }
}

// Makes the frame a command of this kind, with every other bit zero.
pub inline fn begin(edit frame: [u8], kind: Kind) {
  require frame.size == frame_size

  claim never allocates
  claim kind_in(frame) == kind
  claim every bit in 4..48 { bit_at(frame, bit) == 0 }

  // `fill` would be a call, and the next `set` would have to wait for its stores.
  frame.store_be32(0, u32(kind.code << (32 - kind_width)))
  frame.store_be16(4, 0)
}

// Returns none if the bytes aren't a frame's size, or have no known kind.
pub inline fn kind_of(bytes: [u8]) -> Kind? {
  claim never allocates
  claim result == kind_in(bytes)

  if bytes.size != frame_size { return none }
  code = Int(bytes[0] >> (8 - kind_width))
  Kind.all.first_where(kind => kind.code == code)
}

// Replaces the frame with the command, rounded and sealed. If a value doesn't fit, it fails and
// changes nothing.
pub fn write(edit frame: [u8], command: Command) fails WriteError {
  require frame.size == frame_size

  claim never allocates
  claim succeeds == (command.first_misfit() is none)
  claim if fails WriteError(error) { command.first_misfit() == error and frame == old frame }
  claim if succeeds { command.is_packed_in(frame) }
  claim if succeeds { command_check.is_right_in(frame) }

  // The frame isn't touched until every value has been accepted.
  var draft = [u8(0); frame_size]
  match command {
    :throttle(values) => values.pack(edit draft)
    :signal(values) => values.pack(edit draft)
    :turnout(values) => values.pack(edit draft)
  }

  command_check.seal(edit draft)
  frame.copy_from(draft)
}

// Each `pack` sets its fields in bit order, so that the first that doesn't fit is the one refused.
inline fn ThrottleCommand.pack(self, edit frame: [u8; frame_size]) fails WriteError {
  claim succeeds == (@first_misfit() is none)
  claim if fails WriteError(error) { @first_misfit() == error }
  claim if succeeds { @is_packed_in(frame) }

  begin(edit frame, :throttle)
  throttle.address.set(edit frame, @address) catch _ { fail :address(:throttle, @address) }
  throttle.speed.set(edit frame, @speed) catch _ { fail :speed(@speed) }
  throttle.ramp.set(edit frame, @ramp) catch _ { fail :ramp(@ramp) }
  throttle.headlight.set(edit frame, @headlight)
  throttle.horn.set(edit frame, @horn)
  throttle.emergency_stop.set(edit frame, @emergency_stop)
}

inline fn SignalCommand.pack(self, edit frame: [u8; frame_size]) fails WriteError {
  claim succeeds == (@first_misfit() is none)
  claim if fails WriteError(error) { @first_misfit() == error }
  claim if succeeds { @is_packed_in(frame) }

  begin(edit frame, :signal)
  signal.address.set(edit frame, @address) catch _ { fail :address(:signal, @address) }
  signal.red.set(edit frame, @red)
  signal.yellow.set(edit frame, @yellow)
  signal.green.set(edit frame, @green)
  signal.flashing.set(edit frame, @flashing)
  signal.speed_limit.set(edit frame, @speed_limit) catch _ { fail :speed_limit(@speed_limit) }
  signal.brightness.set(edit frame, @brightness) catch _ { fail :brightness(@brightness) }
}

inline fn TurnoutCommand.pack(self, edit frame: [u8; frame_size]) fails WriteError {
  claim succeeds == (@first_misfit() is none)
  claim if fails WriteError(error) { @first_misfit() == error }
  claim if succeeds { @is_packed_in(frame) }

  begin(edit frame, :turnout)
  turnout.address.set(edit frame, @address) catch _ { fail :address(:turnout, @address) }
  turnout.thrown.set(edit frame, @thrown)
  turnout.trim.set(edit frame, @trim) catch _ { fail :trim(@trim) }
  turnout.travel.set(edit frame, @travel) catch _ { fail :travel(@travel) }
}

// Returns the command that the bytes hold. Spare bits only count toward the check.
pub fn read(bytes: [u8]) -> Command fails ReadError {
  claim never allocates
  claim succeeds == (first_fault(bytes) is none)
  claim if fails ReadError(error) { first_fault(bytes) == error }

  match checked_kind(bytes) {
    :throttle => :throttle(ThrottleCommand {
      address: throttle.address.get(bytes),
      speed: throttle.speed.get(bytes),
      ramp: throttle.ramp.get(bytes),
      headlight: throttle.headlight.get(bytes),
      horn: throttle.horn.get(bytes),
      emergency_stop: throttle.emergency_stop.get(bytes),
    })
    :signal => :signal(SignalCommand {
      address: signal.address.get(bytes),
      red: signal.red.get(bytes),
      yellow: signal.yellow.get(bytes),
      green: signal.green.get(bytes),
      flashing: signal.flashing.get(bytes),
      speed_limit: signal.speed_limit.get(bytes),
      brightness: signal.brightness.get(bytes),
    })
    :turnout => :turnout(TurnoutCommand {
      address: turnout.address.get(bytes),
      thrown: turnout.thrown.get(bytes),
      trim: turnout.trim.get(bytes),
      travel: turnout.travel.get(bytes),
    })
  }
}

// Gives the command that the bytes hold a new address, and seals it again. It refuses what `read`
// does, and then an address that `write` would, and a refusal changes nothing.
pub fn readdress(edit bytes: [u8], address: Int) fails ReadError | WriteError {
  spec fault = first_fault(old bytes)

  claim never allocates
  claim succeeds == (fault is none and 0 <= address <= 16_383)
  claim if fails { bytes == old bytes }
  claim if fails ReadError(error) { fault == error }
  claim if fails WriteError(error) {
    fault is none
      and error is :address(named, value)
      and kind_in(old bytes) == named
      and value == address
  }

  claim if succeeds { command_address.value_in(bytes) == address }
  claim if succeeds { command_check.is_right_in(bytes) }
  claim if succeeds {
    every bit in 0..43 {
      4 <= bit < 18 or bit_at(bytes, bit) == bit_at(old bytes, bit)
    }
  }

  // Damage has to be refused here, since the new seal would hide it from whoever reads the frame.
  kind = checked_kind(bytes)
  command_address.set(edit bytes, address) catch _ { fail WriteError.address(kind, address) }
  command_check.seal(edit bytes)
}

// Returns the kind of the command that the bytes hold, or fails with the first reason they hold
// none.
inline fn checked_kind(bytes: [u8]) -> Kind fails ReadError {
  if bytes.size != frame_size { fail :wrong_size }
  if not command_check.is_intact(bytes) { fail :damaged }
  kind_of(bytes) else fail :unknown_kind
}

// The kind that some bytes have on the wire. It spells the codes out, so that a slip in Kind's
// table can't change the claims too.
pub spec fn kind_in(bytes: [u8]) -> Kind? {
  if bytes.size != 6 { return none }
  match (bit_at(bytes, 0), bit_at(bytes, 1), bit_at(bytes, 2), bit_at(bytes, 3)) {
    (0, 0, 0, 1) => :throttle
    (0, 0, 1, 0) => :signal
    (0, 0, 1, 1) => :turnout
    else => none
  }
}

// The first reason that some bytes aren't a command, or none if they are one.
pub spec fn first_fault(bytes: [u8]) -> ReadError? {
  if bytes.size != 6 { return :wrong_size }
  if not command_check.is_right_in(bytes) { return :damaged }
  if kind_in(bytes) is none { return :unknown_kind }
  none
}

// The first value, in bit order, that doesn't round to one that its field holds. This and
// `is_packed_in` spell out each range and step, so that a slip in one can't change the claims too.
pub spec fn Command.first_misfit(self) -> WriteError? {
  match self {
    :throttle(values) => values.first_misfit()
    :signal(values) => values.first_misfit()
    :turnout(values) => values.first_misfit()
  }
}

pub spec fn ThrottleCommand.first_misfit(self) -> WriteError? {
  if not (0 <= @address <= 16_383) { return :address(:throttle, @address) }
  if not (-512.125 < @speed < 511.875) { return :speed(@speed) }
  if not (-0.05 < @ramp < 102.35) { return :ramp(@ramp) }
  none
}

pub spec fn SignalCommand.first_misfit(self) -> WriteError? {
  if not (0 <= @address <= 16_383) { return :address(:signal, @address) }
  if not (-2.5 < @speed_limit < 317.5) { return :speed_limit(@speed_limit) }
  if not (-64.25 < @brightness < 63.75) { return :brightness(@brightness) }
  none
}

pub spec fn TurnoutCommand.first_misfit(self) -> WriteError? {
  if not (0 <= @address <= 16_383) { return :address(:turnout, @address) }
  if not (-51.25 < @trim < 51.15) { return :trim(@trim) }
  if not (-0.025 < @travel < 12.775) { return :travel(@travel) }
  none
}

// Whether the frame has the command's kind, each value at its nearest step, and spare bits of zero.
pub spec fn Command.is_packed_in(self, frame: [u8]) -> Bool {
  match self {
    :throttle(values) => values.is_packed_in(frame)
    :signal(values) => values.is_packed_in(frame)
    :turnout(values) => values.is_packed_in(frame)
  }
}

pub spec fn ThrottleCommand.is_packed_in(self, frame: [u8]) -> Bool {
  kind_in(frame) == :throttle
    and throttle.address.value_in(frame) == @address
    and throttle.speed.steps.value_in(frame) == rounded(@speed.units, 250)
    and throttle.ramp.steps.value_in(frame) == rounded(@ramp.units, 100)
    and bit_at(frame, 40) == Int(@headlight)
    and bit_at(frame, 41) == Int(@horn)
    and bit_at(frame, 42) == Int(@emergency_stop)
}

pub spec fn SignalCommand.is_packed_in(self, frame: [u8]) -> Bool {
  kind_in(frame) == :signal
    and signal.address.value_in(frame) == @address
    and bit_at(frame, 18) == Int(@red)
    and bit_at(frame, 19) == Int(@yellow)
    and bit_at(frame, 20) == Int(@green)
    and bit_at(frame, 21) == Int(@flashing)
    and signal.speed_limit.steps.value_in(frame) == rounded(@speed_limit.units, 5000)
    and signal.brightness.steps.value_in(frame) == rounded(@brightness.units, 500)
    and every bit in 36..43 { bit_at(frame, bit) == 0 }
}

pub spec fn TurnoutCommand.is_packed_in(self, frame: [u8]) -> Bool {
  kind_in(frame) == :turnout
    and turnout.address.value_in(frame) == @address
    and bit_at(frame, 18) == Int(@thrown)
    and turnout.trim.steps.value_in(frame) == rounded(@trim.units, 100)
    and turnout.travel.steps.value_in(frame) == rounded(@travel.units, 50)
    and every bit in 37..43 { bit_at(frame, bit) == 0 }
}
