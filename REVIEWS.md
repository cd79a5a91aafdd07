# Reviews

## 2027-01-06, at a50f58d
**No bug found.**

### What I tried
- **A separate program that adds the package,** against a model in Python that was written on strings of bits and exact fractions. Its optimized and development builds each gave the model's answer, message and bytes in all of 1.1 million calls, each on a slice of a larger buffer. They covered:
  - fields of 1 to 48 bits, ties and the values beside them, both ends, the lowest and highest Int, and steps on either side of the change from multiplying to dividing and of the largest that's allowed, with 0, 3 and 18 places
  - overlapping and absurd layouts, adding a field after a refusal, and checks of any width, position, pattern and start
  - `write`, `read` and `readdress`, with spare bits set, a flipped bit, unknown kinds and 0 to 13 bytes
- **Misuse.** The compiler refuses a layout that's copied through a constant, a list or `Frozen`, a view that's forged or edited, a speed written to an angle, and a constant whose fields overlap.
- **The README.** Its two examples print what they say, and its counts of missed damage are right.
- **Speed.** The benchmarks are within the README's times. 50 million reads and writes took at most a third of a second, for each of eight fields from 1 to 48 bits wide. Ten million rounds of `write`, `readdress` and `read`, with many refusals, took 2 s and under 1 MB.
- **The proofs.** All 103 claims are proved again from the importing program, and it can be released. In a scratch copy, `stet prove` reported a rare panic that I planted in `read` and `readdress`.

I didn't try a JavaScript build.

### Gaps that could hurt a user, for the owner to decide
These aren't bugs. README.md or NOTES.md allows each, and I saw each happen. "The throttle" is 14 5e 3d ac 19 82: address 4472 at -37.25 km/h.

1. **A view doesn't look at the kind.** Signal 12 at red is 20 03 20 00 00 19. After `throttle.speed.set` of 128 and a seal, it reads as a good signal at green. Should a command's views refuse another kind?
2. **Five check bits miss some light damage.** With bits 18, 21 and 23 flipped, the throttle is 14 5e 18 ac 19 82, which reads as 394.75 km/h forward, and `readdress` passes it on. With just bits 11 and 42 flipped, it reads as an emergency stop for engine 4408. Is that enough for your track?
3. **"Five neighboring bits" holds only if each byte is sent top bit first.** Sent low bit first, with nothing between the bytes, 15 of the 719 such bursts pass the check, and 12 of those leave the throttle a good command. Bits 17, 18 and 31 then lie within four on the wire. Flipping them gives 14 5e 5d ad 19 82, which reads as engine 4473 at 474.75 km/h. Which way does your link send them?
4. **Sealing hides damage.** The throttle with bit 18 flipped is refused. Once `check.seal` is called on it, as it would be after changing any field through a view, it reads as 474.75 km/h forward.
5. **A speed limit can round up, or vanish.** A limit of 43 km/h is sent as 45. Limits of 2 and of -2 are both accepted and sent as 0, which leaves the indicator dark. Should a limit that isn't a multiple of 5 be refused?
6. **Views from two layouts may overlap.** Setting bits 4 to 11 to 0 through one layout turned the other's 255, in bits 0 to 7, into 240.
7. **`readdress` refuses a frame that was never sealed,** such as 14 5e 3d ac 00 00, as damaged. The ticket doesn't list that refusal. It's the open question in NOTES.md, and I'd keep it, because of 4.

## 2027-01-06, a second review, at f99fc7b
**One small bug, in the demo. None found in the library.**

### Bug: the demo's three commands are all refused as damaged
- **Input.** Run `stet build demo/main.stet -o tmp/demo && tmp/demo`, and give each of the first three frames that it prints to `commands.read`.
- **The right answer** is the turnout, the signal and the throttle that the demo describes. README.md says that it "builds all three commands", and that every command has its check in bits 43 to 47. Those commands are 30 01 ff 38 00 0d, 20 03 10 80 00 09 and 14 5e 3d ac 00 12.
- **What it did.** It printed 30 01 ff 38 00 00, 20 03 10 80 00 00 and 14 5e 3d ac 00 00, which demo/main.tests expects too. `read` and `readdress` refuse each with "damaged: the frame doesn't match its check". So a program that's copied from the demo sends commands that the package's own reader refuses.
- **The demo's reader disagrees the other way too.** Given 14 5e 1d ac 19 82, which has one bit flipped and which `read` refuses, its `describe` says "engine 4472 runs at 474.750 km/h". The demo itself never gives it such bytes.

### What I tried
I looked where the first review didn't, from a separate program that adds the package, against a new model in Python.
- **Other builds.** 400,000 calls of the views, `write`, `read` and `readdress` gave the model's answers and bytes in JavaScript (plain and development), in Wasm, and in native code (plain, `--min` and a release). They included ties, both ends, and values around 2^31, 2^32, 2^53 and 2^63. Node 22 needed `--no-turbo-fast-api-calls` for the Wasm. Without that it crashed, as it did on a program that doesn't use this package.
- **Constant layouts,** whose masks and rounding the compiler works out. 60 random ones, with 391 fields and steps of 0 to 18 places, matched the model on 120,000 frames, in native code and in JavaScript. Each frame had all its fields set in a shuffled order, some refused, and was sealed if it had a check.
- **Threads.** Two million frames side by side, written and given new addresses in parallel, came out as they do on one thread.
- **Addresses.** All 16,384 for each kind, one with a spare bit set, an address that's worked out from the same frame, and a frame that's written and readdressed in a constant. A caller can tell the four refusals apart as README.md says.
- **Misuse.** A view can't be forged from JSON, nor a layout copied through its bytes, and a field can't be given a Decimal type that has a range. The views, `begin` and `write` panic on 0, 4, 5 and 7 bytes, as README.md says.
- **Commands as values.** A throttle survives a trip through JSON, and works as a Set's key.
- **Memory.** A heap profile of 800,000 calls, about a third of them refused, stayed under the 64 KB at which it starts to sample.

I didn't run it on any processor but x86-64.

### More gaps that could hurt a user, for the owner to decide
I saw each happen. The numbers go on from the first review's.

8. **A lost byte can make a command for another engine.** The check doesn't say where a frame starts. Send 14 5e 00 a0 19 9a, engine 4472 at 10 km/h, over and over, and read it two bytes out of step. Every frame is then 19 9a 14 5e 00 a0, which reads as an emergency stop for engine 9832. At 24.5 km/h, the same slip sends that engine off at 325.75 km/h. Over every speed of that throttle and all five slips, 152 of 20,480 were accepted. README.md doesn't mention it. Does your link mark the start of each frame?
9. **A forgotten seal works one time in 32.** README.md and NOTES.md say that `readdress` refuses a frame that was never sealed. But it accepts one whose check happens to be 0, such as 14 5e 00 60 19 80, and so 128 of that throttle's 4,096 speeds. No program could tell these from sealed frames, but a caller who tries just one may think that no seal is needed.
10. **An emergency stop is refused if its speed or ramp doesn't fit.** Writing one with speed 600, or ramp -0.1, over 14 5e 3d ac 19 82 fails and leaves those bytes, as rule 7 says it should. They're still a good command at -37.25 km/h, so a sender that only logs the refusal keeps the train running.
11. **JavaScript is much slower than README.md's times,** which don't say that they're for native code. Does "seconds" have to hold there? These are single runs:

| Benchmark | Native | Wasm | JavaScript |
|-|-|-|-|
| 100 million reads and writes of a constant field | 0.13 s | 1.7 s | 12 s |
| The same, of a field that's made at run time | 0.22 s | 1.5 s | 30 s |
| Ten million commands, written and read back | 1.4 s | 1.8 s | 23 s |
| Ten million changes of address | 1.0 s | 2.0 s | 11 s |

The owner has already answered the questions in the first review's gaps 1 and 5. The ticket in b3b4db7 says that a view ignores the frame's kind, and that a speed limit rounds to the nearest step.
