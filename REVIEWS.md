# Reviews

## 2027-01-06, at a50f58d
**No bug found.**

### What I tried
- **A separate program that adds the package,** against a model in Python that was written on strings of bits and exact fractions. Its optimized and development builds each gave the model's answer, message and bytes in all of 1.1 million calls, each on a slice of a larger buffer. They covered:
  - fields of 1 to 48 bits, ties and the values beside them, both ends, the lowest and highest Int, and steps on either side of the change from multiplying to dividing and of the largest that's allowed, with 0, 3 and 18 places
  - overlapping and absurd layouts, adding a field after a refusal, and checks of any width, position, pattern and start
  - `write`, `read` and `readdress`, with spare bits set, a flipped bit, unknown kinds and 0 to 13 bytes
- **Misuse.** The compiler refuses a layout that's copied through a constant, a list or `Frozen`, a view that's forged or edited, a speed written to an angle, and a constant whose fields overlap.
- **The README.** Its two examples print what they say, and its counts of missed damage are right.
- **Speed.** The benchmarks are within the README's times. 50 million reads and writes took at most a third of a second, for each of eight fields from 1 to 48 bits wide. Ten million rounds of `write`, `readdress` and `read`, with many refusals, took 2 s and under 1 MB.
- **The proofs.** All 103 claims are proved again from the importing program, and it can be released. In a scratch copy, `stet prove` reported a rare panic that I planted in `read` and `readdress`.

I didn't try a JavaScript build.

### Gaps that could hurt a user, for the owner to decide
These aren't bugs. README.md or NOTES.md allows each, and I saw each happen. "The throttle" is 14 5e 3d ac 19 82: address 4472 at -37.25 km/h.

1. **A view doesn't look at the kind.** Signal 12 at red is 20 03 20 00 00 19. After `throttle.speed.set` of 128 and a seal, it reads as a good signal at green. Should a command's views refuse another kind?
2. **Five check bits miss some light damage.** With bits 18, 21 and 23 flipped, the throttle is 14 5e 18 ac 19 82, which reads as 394.75 km/h forward, and `readdress` passes it on. With just bits 11 and 42 flipped, it reads as an emergency stop for engine 4408. Is that enough for your track?
3. **"Five neighboring bits" holds only if each byte is sent top bit first.** Sent low bit first, with nothing between the bytes, 15 of the 719 such bursts pass the check, and 12 of those leave the throttle a good command. Bits 17, 18 and 31 then lie within four on the wire. Flipping them gives 14 5e 5d ad 19 82, which reads as engine 4473 at 474.75 km/h. Which way does your link send them?
4. **Sealing hides damage.** The throttle with bit 18 flipped is refused. Once `check.seal` is called on it, as it would be after changing any field through a view, it reads as 474.75 km/h forward.
5. **A speed limit can round up, or vanish.** A limit of 43 km/h is sent as 45. Limits of 2 and of -2 are both accepted and sent as 0, which leaves the indicator dark. Should a limit that isn't a multiple of 5 be refused?
6. **Views from two layouts may overlap.** Setting bits 4 to 11 to 0 through one layout turned the other's 255, in bits 0 to 7, into 240.
7. **`readdress` refuses a frame that was never sealed,** such as 14 5e 3d ac 00 00, as damaged. The ticket doesn't list that refusal. It's the open question in NOTES.md, and I'd keep it, because of 4.
