# Notes

## Rules that must always hold
1. A value reads back as I wrote it, rounded to the field's nearest step, even the most negative one that the field holds. A command is written whole, and reads back with each value at its nearest step. One that's given a new address reads back with that address.
2. A value is accepted if it fits, and refused if it doesn't. A command is accepted exactly when all its values fit.
3. A call that's refused changes nothing, in my bytes or in my layout.
4. A call changes only its own bits. Setting a field leaves every other bit alone, even those of the check. Sealing changes only the check's bits, and changing an address only the address's and the check's.
5. A layout whose fields overlap, or run off the frame, is refused, and so is a second check field. A layout is never copied, so no field that I add to it goes unchecked.
6. A frame is intact exactly when its stored check is right, whether or not I sealed it. In any layout, a sealed frame is intact, and with one bit flipped it isn't. Nor is a sealed command with any flips within five neighboring bits. Reading a command, or changing its address, refuses a frame that isn't intact as damaged, after the size and before the kind.
7. Getting, setting, sealing, checking, writing, reading and changing an address work on my own bytes, and allocate nothing, even when they refuse.
8. Reading a command, or changing its address, never panics, whatever the size and contents of the bytes.
9. Every command that the demo builds is accepted when it's read whole, with the values that the demo says it has.
10. The demo never describes as a command any bytes that reading a whole command refuses. It gives that refusal's message, and no values.

## Other rules that a user would notice
- A signal's speed limit rounds like any other field. So 43 km/h is shown as 45, and 2 km/h becomes 0, which leaves the indicator dark.
- The commands only pack values. Any mix of a signal's lamps is allowed.
- A layout needn't use every bit.
- A step that no Decimal holds, such as a third, has to be approximated.
- A field with several faults is refused for the first of these: having no bits, running off the frame, an overlap, its step.
- A check field with several faults is refused for the first of these: its width, a pattern that doesn't fit, an even pattern, its start, being a second check, running off the frame, an overlap.
