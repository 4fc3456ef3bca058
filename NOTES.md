# Notes

## Open questions
- **May one stage's left border use the same bytes as another's right border?** It's taken that it may not: the stages that share a buffer get one layout, with the widest border on each side. That can cost a copy. At a width of 1920, borders of 16 on the left for one stage and on the right for another need a stride of 1952, and a largest stride of 1936 forces a copy. If they could overlap, 1936 would do. But then each stage would need its own layout in place of `stretch.layout`, and filling one's border would overwrite the other's.
- **Does a border after an odd width need color samples of its own?** It's taken to, so that a filter on a color plane always has a neighbor to read. That can cost a copy or a refusal. NV12 at a width of 1919 with a right border of 1 needs a stride of 1922, and a stage whose largest is 1920 is refused. If such a border only pads the width to an even number, 1920 would do.
- **Does any stage take one stride for all of its planes?** It's taken that none does, so each plane has its own least stride. I420 at a width of 800, aligned to 64, gets 832 and 448. A device that takes the color stride to be half of 832 would show wrong colors, and a stage has no way to demand that.
- **Should I420 and YV12 share a buffer?** They're taken to be different arrangements, a copy apart. Stages that find each plane by its offset could share one, with U and V swapped. Such a stage can list both.
- **Is a copy ever better than a huge buffer?** It's taken not to be, as the spec asks for the fewest. Alignments of 4096 and 1000 give a 1080p NV12 frame 829 MB, where two buffers would take 10 MB. Only a `max_stride` prevents that.
- **Is a change of color resolution a "repacking"?** It's taken to be one, since the usual webcam gives 4:2:2 and the usual display wants 4:2:0. So any two arrangements are one copy apart, and a copy may lose color detail. If such a pipeline should be refused instead, the planner has to change.
- **Does a border have to hold anything?** It's taken to be room around the picture that a stage may read and write. Nothing is promised about what's in it until the stage asks for it to be filled.
- **Do rows have to be aligned in memory, or in the buffer?** The package aligns offsets from the buffer's start, and says what the buffer's own address has to be a multiple of. It can't see or choose an address, so that part is up to whoever allocates. A buffer from `new_buffer()` may well miss an alignment such as 256.

## Rules that must always hold
1. Every stage gets a layout that meets all of its demands: arrangement, row alignment, borders and largest stride.
2. No other choice of layouts would need fewer copies, and a pipeline is refused only if some stage can't take the picture at all. The first two open questions bear on this.
3. Writing one row, with its borders, never touches another row or plane, or anything outside the buffer.
4. A crop that would split a shared color sample is refused, and every other crop inside the picture is allowed.
5. A copy delivers the same picture: brightness exactly, and color exactly unless the new arrangement has fewer color samples.
6. A copy writes only the picture that it was asked to write, and a refused one writes nothing.
7. Filling borders gives each of their samples the picture's nearest one, and changes no pixel and no padding.
8. No call panics or runs forever, given arguments in range.

## Other rules
- Among plans with the fewest copies, one is chosen that keeps the color detail of the first stage's favorite format, or as much of it as any can. After that each stretch is as long as possible, in the format that its first stage lists first.
- Color detail is never worth an extra copy.
- Planes lie in the format's order, and the last row of each has a whole stride.
- A border is rounded up to whole color samples in a plane that has color.
- The last color sample of an odd side belongs to one pixel, so a crop may end there.
- A copy to fewer color samples takes their mean, with a half rounded up. A copy to more repeats them.
- A packed row of odd width has one spare Y, which a copy or `fill_borders` sets to the last pixel's.
- If several stages can't take the picture, the first is named.
- A pipeline with no stages has no stretches and no copies, and allows any crop that has pixels and is inside the picture.
