# Notes

## Open questions
- **Is a change of color resolution a "repacking"?** It's taken to be one, since the usual webcam gives 4:2:2 and the usual display wants 4:2:0. So any two arrangements are one copy apart, and a copy may lose color detail. If such a pipeline should be refused instead, the planner has to change.
- **Does a border have to hold anything?** It's taken to be room around the picture that a stage may read and write. Nothing is promised about what's in it until the stage asks for it to be filled.
- **Do rows have to be aligned in memory, or in the buffer?** The package aligns offsets from the buffer's start, and says what the buffer's own address has to be a multiple of. It can't see or choose an address, so that part is up to whoever allocates.

## Rules that must always hold
1. Every stage gets a layout that meets all of its demands: arrangement, row alignment, borders and largest stride.
2. No other choice of layouts would need fewer copies, and a pipeline is refused only if some stage can't take the picture at all.
3. Writing one row, with its borders, never touches another row or plane, or anything outside the buffer.
4. A crop that would split a shared color sample is refused, and every other crop inside the picture is allowed.
5. A copy delivers the same picture: brightness exactly, and color exactly unless the new arrangement has fewer color samples.
6. A copy writes only the picture that it was asked to write, and a refused one writes nothing.
7. Filling borders gives each of their samples the picture's nearest one, and changes no pixel and no padding.
8. No call panics or runs forever, given arguments in range.

## Other rules
- Among plans with the fewest copies, one is chosen that keeps the color detail of the first stage's favorite format, or as much of it as any can. After that each stretch is as long as possible, in the format that its first stage lists first.
- Color detail is never worth an extra copy.
- Each plane has its own least stride, so a color plane's needn't be half of the brightness plane's.
- Planes lie in the format's order, and the last row of each has a whole stride.
- A border is rounded up to whole color samples in a plane that has color.
- The last color sample of an odd side belongs to one pixel, so a crop may end there.
- A copy to fewer color samples takes their mean, with a half rounded up. A copy to more repeats them.
- A packed row of odd width has one spare Y, which a copy or `fill_borders` sets to the last pixel's.
- If several stages can't take the picture, the first is named.
- A pipeline with no stages has no stretches and no copies, and allows any crop that has pixels and is inside the picture.
