# Notes

## Rules that must always hold
1. A value reads back as I wrote it, rounded to the field's nearest step, even the most negative one that the field holds.
2. Setting a field leaves every other bit alone, even those of the check.
3. A value that doesn't fit is refused, and my frame is unchanged. Every value that fits is accepted.
4. A layout whose fields overlap, or run off the frame, is refused, and so is a second check field. A refusal leaves the layout as it was. A layout is never copied, so no field that I add to it goes unchecked.
5. Getting, setting, sealing, checking, writing, reading and changing an address work on my own bytes, and allocate nothing, even when they refuse.
6. Damage is never taken for a command: a sealed command with one bit flipped, or any flips within five neighboring bits, is refused as damaged. In any layout, a sealed frame is intact, and with one bit flipped it isn't.
7. A command is written whole or not at all: it reads back with each value at its nearest step, or it's refused and my bytes are unchanged. Every command whose values fit is accepted.
8. Sealing changes only the check's bits. A frame is intact exactly when its stored check is right, whether or not I sealed it.
9. Reading a command, or changing its address, never panics, whatever the size and contents of the bytes.
10. Changing an address changes no bit but the address's and the check's, and a command that's accepted reads back with the new address. A frame that isn't intact is refused as damaged, after the size and before the kind. A refusal leaves my bytes unchanged.
11. Every command that the demo builds is accepted when it's read whole, with the values that the demo says it has.
12. The demo never describes as a command any bytes that reading a whole command refuses. It gives that refusal's message, and no values.

## Other rules that a user would notice
- A value that's just past a field's end fits if it rounds back inside. So a field that ends at 511.75, in steps of 0.25, takes 511.8 and refuses 511.875.
- A signal's speed limit rounds like any other field. So 43 km/h is shown as 45, and 2 km/h becomes 0, which leaves the indicator dark.
- A step has to be more than 0, and small enough that every value of its field fits in the step's Decimal type. A step that no Decimal holds, such as a third, has to be approximated.
- A check field with several faults is refused for the first of these: its width, a pattern that doesn't fit, an even pattern, its start, being a second check, running off the frame, an overlap.
- A layout needn't use every bit. `begin` zeroes a command's spare bits and its check, and doesn't seal it.
- A view's refusal is about one `set`. Fields that were set before it stay set.
- The commands only pack values. Any mix of a signal's lamps is allowed.
