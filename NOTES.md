# Notes

## Open questions
- **Is a change of color resolution a "repacking"?** It's taken to be one, since the usual webcam gives 4:2:2 and the usual display wants 4:2:0. So any two arrangements are one copy apart, and a copy may lose color detail. If such a pipeline should be refused instead, the planner has to change.
- **Does a border have to hold anything?** It's taken to be room around the picture that a stage may read and write. Nothing is promised about what's in it until the stage asks for it to be filled.

## Rules that must always hold
1. Every stage gets a layout that meets all of its demands: arrangement, row alignment, borders and largest stride.
2. No other choice of layouts would need fewer copies, and a pipeline is refused only if some stage can't take the picture at all.
3. Writing one row, with its borders, never touches another row or plane, or anything outside the buffer.
4. A crop that would split a shared color sample is refused, and every other crop inside the picture is allowed.
5. A copy delivers the same picture: brightness exactly, and color exactly unless the new arrangement has fewer color samples.
6. A copy writes only the picture that it was asked to write, and a refused one writes nothing.
