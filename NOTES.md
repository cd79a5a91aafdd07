# Notes

## Open questions
- **Does a value fit if it's just past a field's end, but rounds back inside?** Here it does. A value is rounded first, and refused only if its nearest step isn't one that the field holds. So a field that ends at 511.75, in steps of 0.25, takes 511.8 and refuses 511.875.
- **Should a view hold on to the frame?** A Stet record can't keep a writable borrow, so a view that held the bytes would have to copy them. Here a view holds only the field's description, and is given the caller's bytes at each call.
- **Should a command's view refuse a frame of another kind?** Here it doesn't look, so `throttle.speed.set` of -100 on a signal's frame lights its red and green lamps. The alternative is a view that checks the kind, which would make every `get` able to fail.
- **Should a signal's speed limit round to the nearest step?** Here it does, as the spec says of every field. So a limit of 43 km/h is shown as 45, and one of 2 km/h becomes 0, which leaves the indicator dark. The alternative is to refuse a limit that isn't a multiple of 5.

## Rules that must always hold
1. A value reads back as I wrote it, rounded to the field's nearest step, even the most negative one that the field holds.
2. Setting a field leaves every other bit alone.
3. A value that doesn't fit is refused, and my frame is unchanged. Every value that fits is accepted.
4. A layout whose fields overlap, or run off the frame, is refused. A layout is never copied, so no field that I add to it goes unchecked.
5. Reading and setting work on my own bytes, and allocate nothing.

## Other rules that a user would notice
- A step has to be more than 0, and small enough that every value of its field fits in the step's Decimal type. A step that no Decimal holds, such as a third, has to be approximated.
- A layout needn't use every bit. A command's spare bits are zero after `begin`, and reading ignores them.
- A refusal is about one `set`. Fields that were set before it stay set.
- The commands only pack values. Any mix of a signal's lamps is allowed, and there's no checksum.
