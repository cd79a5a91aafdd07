# railbits
This Stet package packs a model railway's throttle, signal and turnout commands into six-byte frames, and reads them back. It can also read and set the signed, scaled fields of a frame that you describe yourself. It works in place on your own bytes, whether they're an array or part of a larger buffer.

Add it to your program with `stet add PATH/TO/THIS/FOLDER rail/railbits`.

## Write a command and read it back
```stet
import rail/railbits/commands { ThrottleCommand }

fn main() {
  var frame = [u8(0); 6]
  wanted = ThrottleCommand { address: 4472, speed: -37.3, ramp: 2.5, headlight: true }
  commands.write(edit frame, :throttle(wanted))

  if commands.read(frame) is :throttle(received) {
    Console.print("{received.speed} km/h")  // -37.250 km/h
  }

  commands.write(edit frame, :throttle(ThrottleCommand { ..wanted, speed: 600 })) catch refusal {
    Console.print("{refusal}")  // throttle speed 600.000 is outside -512.000 to 511.750
  }
}
```
A `Command` is `:throttle(ThrottleCommand)`, `:signal(SignalCommand)` or `:turnout(TurnoutCommand)`. You can compare it and print it, and flags that you leave out are off.

`write` replaces all six bytes, zeroes the spare bits and *seals* the frame by storing its check. Each value goes to its nearest step, and a tie goes away from zero. A value fits if that step does, so a speed of 511.8 fits and 511.875 doesn't. If one doesn't fit, `write` changes nothing, and fails with a `WriteError` for the first such field, such as `:speed(value)`.

`read` takes any bytes, and fails with the first `ReadError` that applies, of `:wrong_size`, `:damaged` and `:unknown_kind`. A frame is *intact* if its stored check is right, and damaged if it isn't. Spare bits only count toward the check.

| Command | Field | Bits | Values | Step |
|-|-|-|-|-|
| all | the kind | 0–3 | 1 throttle, 2 signal, 3 turnout | |
| | `address` | 4–17 | 0 to 16,383 | 1 |
| | `check` | 43–47 | pattern 5, start 31 | |
| `throttle` | `speed` | 18–29 | -512 to 511.75 km/h | 0.25 |
| | `ramp` | 30–39 | 0 to 102.3 s | 0.1 |
| | `headlight`, `horn`, `emergency_stop` | 40, 41, 42 | flags | |
| `signal` | `red`, `yellow`, `green`, `flashing` | 18, 19, 20, 21 | flags | |
| | `speed_limit` | 22–27 | 0 to 315 km/h | 5 |
| | `brightness` | 28–35 | -64 to 63.5 % from the usual | 0.5 |
| `turnout` | `thrown` | 18 | a flag | |
| | `trim` | 19–28 | -51.2 to 51.1 degrees | 0.1 |
| | `travel` | 29–36 | 0 to 12.75 s | 0.05 |

Bit 0 is the top bit of the first byte. A field's most significant bit comes first, and a signed field is in two's complement.

### After a refusal
**After a refused `write` or `readdress`, your bytes may still hold the earlier command, so sending them repeats it.** Send them only if the call succeeded. Even an emergency stop is refused if its speed or ramp doesn't fit, which leaves the running command in your buffer. So write a stop with speed 0 and ramp 0, which is accepted for every valid address:

```stet
import codec
import rail/railbits/commands { ThrottleCommand }

fn main() {
  var frame = [u8(0); 6]
  stop = ThrottleCommand { address: 4472, speed: 0, ramp: 0, emergency_stop: true }
  commands.write(edit frame, :throttle(stop))
  Console.print(codec.hex(frame))  // 145e00000038
}
```

### Change a command in place
`readdress(edit bytes, address)` changes just the address, and seals the frame again. It fails with the `ReadError` that `read` would, or else with the `WriteError` `:address(kind, value)`. To tell them apart, `match` on `ReadError(reason)` and `WriteError(reason)`.

The *views* in `throttle`, `signal` and `turnout` each get and set one field, as in `throttle.horn.set(edit frame, true)`. `begin(edit frame, kind)` clears a frame and sets its kind, and `kind_of(bytes)` finds the kind. Take care with these:
- Only the `check` view writes or tests the check, so call `check.seal` last.
- Sealing hides any damage that's already there, so ask `check.is_intact` before you change a frame that you received. `readdress` asks for you.
- A view doesn't look at the kind, so setting `throttle.speed` on a signal changes its lamps.
- A refused `set` doesn't undo the ones before it.

### What five check bits can miss
`read` always notices one flipped bit, and any flips within five neighboring bits. Other damage can turn one good command into another, for `read` and `readdress` alike:
- Two flips are missed exactly when they're 31 bits apart, which is 17 of the 1,128 pairs.
- Flips across six neighboring bits are missed when they're just the first, the fourth and the sixth.
- Heavier damage, or pure noise, passes the check about one time in 32. Six bytes of 00 or of ff don't.

**Send each byte's top bit first.** If your link sends the low bit first, a burst of four or five bits that crosses two bytes can be missed.

**A forgotten seal passes about one time in 32,** because the check can be right by chance. So one frame that works doesn't show that your program seals them.

**Your link has to mark the start of each frame.** A stream that's read out of step can pass the check. If 14 5e 00 a0 19 9a, which runs engine 4472 at 10 km/h, is repeated and read two bytes early, it's an emergency stop for engine 9832 every time. So getting the same command twice doesn't show that you're in step.

A check can't tell that a whole frame was lost, repeated or forged.

## Describe a frame of your own
Add each field to a `Layout`, which returns its view.

```stet
import rail/railbits { Flag, Layout, ScaledField, frame_size }

type Kmh = Decimal(3)
data Drive { speed: ScaledField<Kmh>, lights: Flag }

fn describe_drive() -> Drive {
  var layout = Layout()
  Drive {
    speed: layout.add_scaled(position: 4, width: 10, sign: :signed, step: Kmh(0.5)),
    lights: layout.add_flag(position: 14),
  }
}

// As it's a constant, fields that overlap or run off the end would stop the build.
const drive: Drive = describe_drive()

fn main() {
  var frame = [u8(0); frame_size]
  drive.speed.set(edit frame, -37.3)
  drive.lights.set(edit frame, true)
  Console.print("{drive.speed.get(frame)}")  // -37.500

  drive.speed.set(edit frame, 300) catch refusal {
    Console.print("{refusal}")  // the value doesn't fit the 10-bit field at bit 4
  }
}
```

| Describe a field by | Its view | Its values |
|-|-|-|
| `add_int(position, width, sign)` | `IntField` | Ints, from `min()` to `max()` |
| `add_scaled(position, width, sign, step)` | `ScaledField<Q>` | Multiples of `step`, in its Decimal type Q, from `min()` to `max()` |
| `add_flag(position)` | `Flag` | Bools |

A field needs at least one bit, and has to lie inside the frame and overlap no other. A step has to be above 0, and small enough that its Decimal type holds the field's whole range. A bad field fails with a `LayoutError`, and a bad value with `DoesNotFit`. **A view, `begin` or `write` panics on a frame that isn't exactly six bytes.**

Views can be copied, but a layout can't, so pass it to a helper as `edit layout`. A layout only knows its own fields, so views from two layouts may overlap.

A layout may also have one check field, from `add_check(position, width, pattern, start)`. Its width is from 1 to 16, its pattern is odd, and its pattern and start both fit that width, unsigned. Its view has `seal(edit frame)` and `is_intact(frame)`.

The check is a CRC. Begin with a number equal to the start, and take every bit outside the check field, used or spare, in order. For each, note whether it differs from the number's top bit, shift the number left by one within its width, and if they differed, exclusive-or it with the pattern. So `add_check(40, 8, 1, 0)` is the exclusive-or of the other five bytes, as in a DCC packet.

## Speed
| | Native code, from `stet build` | A script, from `stet build --js` |
|-|-|-|
| Ten million whole commands, written and read back | under 2 s | 20 to 30 s |
| 100 million reads and writes of a scaled field | under half a second | 10 to 40 s |

In a hot loop, name each view, as in `drive.speed`, since a loop over a list of views takes two to four times as long. A scaled field is also slower if its step is over 2^18 of its Decimal's smallest units, or its range is over 2^30.

To run the demo, use `stet run demo/main.stet`. To time a benchmark in bench/, build it first, as in `stet build bench/whole.stet -o tmp/whole && tmp/whole`. **Don't copy bench/traffic.stet for a sender,** because it doesn't seal its frames.

## What's proved, and what's only tested
These are proved of the commands:
- `write` accepts a command exactly when all its values fit, as the stop above does. Its spare bits are then zero, and `read` returns it with each value at its nearest step. Otherwise the frame is unchanged, and the error holds the first value that doesn't fit.
- `read` accepts exactly the six-byte frames that are intact and have a known kind, and refuses other bytes with the first reason that applies. A frame that it accepts is refused as damaged after any flips within five neighboring bits.
- `readdress` accepts exactly the bytes that `read` does, with a valid address. It changes only the address's bits and the check's, and `read` then returns the same command with the new address. Otherwise it changes nothing, and gives the first reason that applies.
- `begin` leaves just the kind's code in a frame, and `kind_of` finds a kind exactly when six bytes start with its code. Every kind has the same address and check views.
- `read` accepts every command that the demo builds. For bytes that `read` refuses, the demo's reader gives just that refusal's message.

These are proved for every layout and frame:
- A whole number or a flag reads back as it was written, and a quantity as its nearest step, in the bit order above. Setting a field leaves every other bit alone.
- A value is refused exactly when it doesn't fit, and then the frame is unchanged and the error names the field. `min()` and `max()` are a field's true ends, and read back exactly.
- A layout accepts exactly the fields that meet the rules above. A refusal leaves it unchanged, and names a real fault.
- `seal` stores the CRC and changes no other bit, and `is_intact` is true exactly when that CRC is stored. A sealed frame with one bit flipped isn't intact.
- Getting, setting, sealing, checking and the commands' five calls never allocate, and never panic on six bytes. Adding a field never panics, and nor do `kind_of`, `read` and `readdress` on bytes of any size.

The proofs have limits. They cover one Decimal type for each number of places from 0 to 18, and yours differs from one of those only by its name. They assume that a float division, which the compiler tries for every step that uses it, gives the same answers when your program runs. That nothing allocates is checked in the native code that's built here, and not in your program or in JavaScript. A frame's size is checked at run time, wherever your program doesn't prove it. A claim of your own that rests on `write` may not be provable, because two of the package's proofs can stall when your program repeats them, though `stet prove deps` passes.

These are only tested:
- Each command's fields have the places, signs and steps in the table, and its check has that pattern and start.
- The check misses the damage that's listed above, and a forgotten seal passes as often as stated.
- Spare bits that are set don't change the command that's read.
- Commands and errors print as they should, and a field with several faults is refused in the order that NOTES.md gives.
- The demo's commands have the right values, and its reader describes them correctly.
- The optimized program rounds as the proofs say, and this page's examples print what they show.
- In native code, 200 million reads and writes take under 20 s, and so do ten million whole commands with as many changes of address.

The claims are at the top of each function, in commands.stet and parts/. The rules about several calls are in rules/, and the lemmas are in proofs/. The tests also compare the views with a plain version, in case a claim says the wrong thing.
