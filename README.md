# railbits
Typed views that read and write signed, scaled fields directly inside a model railway's six-byte command frames, even across byte boundaries. A view works on your own bytes, whether they're an array or six bytes of a larger buffer.

Add it to a Stet program with `stet add PATH/TO/THIS/FOLDER rail/railbits`.

```stet
import rail/railbits { Layout, ScaledField, frame_size }

type Kmh = Decimal(3)
data Drive { speed: ScaledField<Kmh>, lights: railbits.Flag }

fn describe_drive() -> Drive {
  var layout = Layout()
  Drive {
    speed: layout.add_scaled(position: 4, width: 10, sign: :signed, step: Kmh(0.5)),
    lights: layout.add_flag(position: 14),
  }
}

// As it's a constant, fields that overlap or run off the end would stop the build.
const drive: Drive = describe_drive()

fn main() {
  var frame = [u8(0); frame_size]
  drive.speed.set(edit frame, -37.3)
  drive.lights.set(edit frame, true)
  Console.print("{drive.speed.get(frame)}")  // -37.500

  drive.speed.set(edit frame, 300) catch refusal {
    Console.print("{refusal}")  // the value doesn't fit the 10-bit field at bit 4
  }
}
```

| Describe a field by | Its view | Its values |
|-|-|-|
| `add_int(position, width, sign)` | `IntField` | Ints, from `min()` to `max()` |
| `add_scaled(position, width, sign, step)` | `ScaledField<Q>` | Multiples of `step`, in its Decimal type Q, from `min()` to `max()` |
| `add_flag(position)` | `Flag` | Bools |

Each of these views has `get(frame)` and `set(edit frame, value)`. A bad field fails with a `LayoutError`, and a bad value with `DoesNotFit`. A frame that isn't exactly six bytes is the caller's bug, and panics.

- **Bit order.** Bit 0 is the top bit of the first byte, and bit 47 the bottom bit of the last. A field's most significant bit comes first, and a signed field is in two's complement.
- **Rounding.** A value goes to the nearest step, and a tie goes away from zero, so forward and reverse round alike. It's refused if the field doesn't hold that step.
- **Layouts.** A layout can't be copied, so pass it to a helper as `edit layout`. If several kinds of frame start with the same fields, write a helper that adds those, as commands.stet does. Views can be copied freely.

## Check fields
A layout may have one check field, anywhere. `add_check(position, width, pattern, start)` takes a width from 1 to 16, and an odd pattern and a start that both fit that width, unsigned. It returns a `CheckField`:

- `seal(edit frame)` stores the check. Setting another field never updates it, so seal last.
- `is_intact(frame)` says whether the stored check is right.
- `bits.position`, `bits.width`, `pattern` and `start` are its description.

The check is a CRC. Begin with a number equal to the start, and take every bit outside the check field, used or spare, in order from bit 0. For each, note whether it differs from the number's top bit, shift the number left by one within its width, and if they differed, exclusive-or it with the pattern. So `add_check(40, 8, 1, 0)` is the exclusive-or of the other five bytes, as in a DCC packet.

## The three commands
```stet
import rail/railbits/commands { ThrottleCommand, throttle }

fn main() {
  var frame = [u8(0); 6]
  wanted = ThrottleCommand { address: 4472, speed: -37.3, ramp: 2.5, headlight: true }
  commands.write(edit frame, :throttle(wanted))

  // A view changes one field in place, and then the frame has to be sealed again.
  throttle.horn.set(edit frame, true)
  throttle.check.seal(edit frame)

  if commands.read(frame) is :throttle(received) {
    Console.print("{received.speed} km/h")  // -37.250 km/h
  }

  commands.write(edit frame, :throttle(ThrottleCommand { ..wanted, speed: 600 })) catch refusal {
    Console.print("{refusal}")  // throttle speed 600.000 is outside -512.000 to 511.750
  }
}
```
A `Command` is `:throttle(ThrottleCommand)`, `:signal(SignalCommand)` or `:turnout(TurnoutCommand)`. It's a plain value that you can compare and print. Flags that you leave out are off.

- `write(edit frame, command)` replaces all six bytes, with each value rounded, the spare bits zero and the check sealed. If a value doesn't fit, it changes nothing and fails with a `WriteError` for the first such field in bit order, such as `:speed(value)` or `:address(kind, value)`.
- `read(bytes)` takes any bytes. It fails with the first `ReadError` that applies: `:wrong_size`, `:damaged` or `:unknown_kind`. Spare bits only count toward the check.
- `readdress(edit bytes, address)` takes any bytes, gives the command that they hold a new address in place, and seals it again. Its kind, other fields and spare bits stay. It fails with the `ReadError` that `read` would, and then with the `WriteError` `:address(kind, value)`, and a refusal changes nothing. So it refuses a frame that isn't intact, though [some damage and some forgotten seals pass the check](#what-five-check-bits-can-miss). To tell the refusals apart, `match` on `ReadError(reason)` and `WriteError(reason)`.
- To work a field at a time, use the views in `throttle`, `signal` and `turnout`. `begin(edit frame, kind)` clears a frame and sets its kind, and `kind_of(bytes)` finds the kind of any six bytes that have one. A view doesn't look at the kind, and only the `check` view writes or tests the check, so call `check.seal` last.

| Command | Field | Bits | Values | Step |
|-|-|-|-|-|
| all | the kind | 0–3 | 1 throttle, 2 signal, 3 turnout | |
| | `address` | 4–17 | 0 to 16,383 | 1 |
| | `check` | 43–47 | pattern 5, start 31 | |
| `throttle` | `speed` | 18–29 | -512 to 511.75 km/h | 0.25 |
| | `ramp` | 30–39 | 0 to 102.3 s | 0.1 |
| | `headlight`, `horn`, `emergency_stop` | 40, 41, 42 | flags | |
| `signal` | `red`, `yellow`, `green`, `flashing` | 18, 19, 20, 21 | flags | |
| | `speed_limit` | 22–27 | 0 to 315 km/h | 5 |
| | `brightness` | 28–35 | -64 to 63.5 % from the usual | 0.5 |
| `turnout` | `thrown` | 18 | a flag | |
| | `trim` | 19–28 | -51.2 to 51.1 degrees | 0.1 |
| | `travel` | 29–36 | 0 to 12.75 s | 0.05 |

### After a refusal
**After a refused `write` or `readdress`, your bytes may still hold the earlier good command, so sending them repeats it.** Send them only if the call succeeded.

Even an emergency stop is refused if its speed or its ramp doesn't fit, and that leaves the train's running command in your buffer. So write a stop with speed 0 and ramp 0, which is accepted for every address from 0 to 16,383:

```stet
stop = ThrottleCommand { address: 4472, speed: 0, ramp: 0, emergency_stop: true }
commands.write(edit frame, :throttle(stop))
```

### What five check bits can miss
`read` always notices one flipped bit, and any flips within five neighboring bits. Other damage can turn one good command into another:
- **Two flips** are missed exactly when they're 31 bits apart, which is 17 of the 1,128 pairs.
- **Flips across six neighboring bits** are missed when they're just the first, the fourth and the sixth.
- **Heavier damage** is missed about once in 32 times, as 569 of the 17,296 ways to flip three bits are. One in 32 frames of pure noise is intact, though six bytes of 00 or of ff aren't.

Bits are neighbors by their numbers, so send each byte's top bit first. If your link sends the low bit first, a burst of four or five bits that crosses two bytes can be missed.

**A forgotten seal passes about one time in 32.** The bytes can't show whether you sealed them, so a frame is intact exactly when its stored check is right, even by chance. `read` and `readdress` accept the unsealed throttle 14 5e 00 60 19 80, at 6 km/h, and refuse the same at 6.25. So one frame that works doesn't show that your program seals them.

**Your link has to mark the start of each frame,** because six bytes can't show where a frame began. A stream that's read out of step can pass the check, and command another engine. Engine 4472 at 10 km/h is 14 5e 00 a0 19 9a, with a ramp of 2.5 s and the headlight on. Sent over and over and read two bytes early, it's 19 9a 14 5e 00 a0 every time, which is an emergency stop for engine 9832. So getting the same command twice doesn't show that you're in step.

A check can't tell that a whole frame was lost, repeated or forged. And sealing hides any damage that's already there, so ask `is_intact` before you change a frame that you received through a view. `readdress` asks for you.

## Speed
**Every time in this README is for native code,** as a plain `stet build` makes it. Built as a script, with `stet build --js`, whole commands take about 10 to 20 times as long, and a view's reads and writes about 100 times:

| | Native code | A script, on Node |
|-|-|-|
| Ten million whole commands, written and read back | under 2 s | 20 to 30 s |
| 100 million reads and writes of a scaled field | under half a second | 10 to 40 s |

A set or a get takes a few nanoseconds. The compiler works out a field's masks and rounding when it builds a constant view, and before the loop for a view that's made at run time. So in a hot loop, name each view, as in `drive.speed`. A loop over a list of views works them out at every call, and takes two to four times as long.

A scaled field rounds by multiplying if its step is at most 2^18 of its Decimal's smallest units, and its whole range at most 2^30. A larger one divides, which is slower and gives the same answers.

Sealing and checking go a bit at a time, so writing a whole command and reading it back takes about 150 ns.

## The demo and the benchmarks
    stet build demo/main.stet -o tmp/demo && tmp/demo
    stet build bench/main.stet -o tmp/bench && tmp/bench
    stet build bench/traffic.stet -o tmp/traffic && tmp/traffic
    stet build bench/whole.stet -o tmp/whole && tmp/whole

The demo writes all three commands whole into one buffer, and reads them back as a receiver would. Then it uses views on a layout of its own.

bench/main.stet does 100 million reads and writes of a scaled field in under half a second. bench/traffic.stet writes, reads and changes a mix of commands, and then writes and reads a layout that's made at run time. It times just the views, and doesn't seal its frames, so don't copy it for a sender. Its 500 rounds of 100,000 frames take 2 to 4 s on one core of a shared server. bench/whole.stet writes ten million whole commands and reads them back in under 2 s, and then makes ten million changes of address in about as long.

## What's proved, and what's tested
Proved, for every position, width, sign, step, pattern and start, and every six-byte frame:
- A whole number or a flag reads back as it was written. A quantity reads back as its nearest step, with ties going away from zero. The bits are in the order that's given above.
- Setting a field leaves every other bit alone, so it never changes a field that it doesn't overlap.
- A value is refused exactly when it doesn't fit, once it's rounded, and then the frame is unchanged. The `DoesNotFit` gives that field's position and width.
- `min()` and `max()` are the lowest and highest values that a field holds. Each reads back exactly, and nothing between them is refused.
- A layout accepts a field exactly when it has at least one bit, lies inside the frame and overlaps no earlier field. A scaled field also needs a step above 0, and a range that its Decimal type can hold. A check also needs a width, a pattern and a start as above, and a layout that has no check yet.
- A field that's refused leaves the layout as it was, and its `LayoutError` names a fault that it really has.
- `begin` leaves the kind's code in bits 0 to 3, and zero in every other bit. `kind_of` finds a kind exactly when it's given six bytes that start with that kind's code.
- `seal` stores the CRC that's described above, and changes no other bit. `is_intact` is true exactly when that CRC is what's stored. So a sealed frame is intact, and with any one bit flipped it isn't.
- `write` accepts a command exactly when all its values fit. The frame then has spare bits of zero, and `read` returns that command with each value at its nearest step. Otherwise the frame is unchanged, and the `WriteError` holds the first value that doesn't fit.
- An emergency stop with speed 0 and ramp 0 is accepted for every address from 0 to 16,383, and reads back as that stop.
- `read` accepts exactly the six-byte frames that are intact and have a known kind, and refuses other bytes with the first reason that applies. A frame that it accepts is refused as damaged after any flips within five neighboring bits. [Other damage can be missed](#what-five-check-bits-can-miss).
- `readdress` accepts exactly the bytes that `read` does, with an address from 0 to 16,383. It changes no bit but the address's and the check's, and `read` then returns the same command with the new address. Otherwise the bytes are unchanged, and it fails with the first reason that applies. So bytes that `read` refused are still refused afterwards, for the same reason.
- A view's `get`, `set`, `seal` and `is_intact`, and `begin`, `kind_of`, `write`, `read` and `readdress`, never allocate, and never panic on a six-byte frame. Adding a field never panics, and nor do `kind_of`, `read` and `readdress` on bytes of any size.
- `read` accepts every command that the demo builds. For any bytes that `read` refuses, the demo's reader gives that refusal's message and nothing else.

Where the proofs stop:
- Scaled fields are proved for one Decimal type of each number of places, from 0 to 18. Your own type differs from one of those only by its name.
- Rounding to a small step uses a float division, which the prover can't follow. So the compiler tries that division for all 262,144 such steps, and the proof assumes that it gives the same answers when your program runs.
- That nothing allocates is checked in the native code that's built here, and not in your program or in JavaScript.
- A layout only knows its own fields. Views from two layouts may overlap, and nothing stops you from using a view on the wrong kind of frame. So setting `throttle.speed` on a signal changes its lamps.

Only tested:
- Where each of the commands' fields lies, and its sign and step, against frames and ranges that were worked out by hand.
- That the commands' check has pattern 5 and start 31, that all three `check` views are the same, which damage it misses, and how often a forgotten seal passes.
- That spare bits which are set don't change the command that's read.
- How a command prints, the errors' messages, and which `LayoutError` a field gets if it has several faults.
- The values in the demo's three commands, and how its reader describes a command that `read` accepts.
- That the optimized program agrees with the proofs. test/sweep_main.sh tries every width and step that rounds by multiplying, at the ties at each end of the field and around zero.
- The speed, in native code only. test/bench_main.sh allows 20 s for 200 million reads and writes, and test/bench_whole.sh as long for ten million whole commands and ten million changes of address.

Checked at run time: that a frame is six bytes, wherever your program doesn't prove it.

The claims are at the top of each function, the rules about several calls are in proved.stet, and the lemmas are in proofs/. The tests also compare the views with a plain version that works on binary digits, in case a claim says the wrong thing.
