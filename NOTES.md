# Notes

## Rules that must always hold
1. Every stage gets a layout that meets all of its demands, and a pipeline is refused only if some stage can't take the picture at all.
2. A plan has the fewest copies that any choice of layouts could have, so color is never worth an extra copy. Among the plans with that few, it keeps the color detail of the arriving format, of the first stage's favorite and of the format that the first stage is given, or as much of it as any of them can. What a plan keeps is the detail of its coarsest stretch. After that each stretch is as long as possible, in the format that its first stage lists first. If that gives the first stretch more detail still, it stays as it is, and the rest keep that detail in the same way.
3. Writing one row, with its borders, never touches another row or plane, or anything outside the buffer.
4. A device that works out the planes' places from its demands, the first plane's offset and that plane's stride finds every sample where the layout has it. Writing its padding rows never touches the picture, another plane or anything outside the buffer.
5. A crop that would split a shared color sample is refused, and every other crop inside the picture is allowed.
6. A copy delivers the same picture: brightness exactly, and color exactly unless the new format has fewer color samples. It writes only the picture that it was asked to write, and a refused copy writes nothing.
7. Filling borders gives each of their samples the picture's nearest one, and changes no pixel, and no padding that isn't also border.
8. A report may hold any whole numbers. Either it's refused, with a reason that a program can tell from the others, or its layout has every sample just where the report puts it, exactly the reported offsets, strides and size, and no border.
9. No call panics or runs forever, given arguments in range, and a program that says `must not panic` can be released with any of them.

## Other rules
- Any two formats are one copy apart. That includes I420 and YV12, and two that differ in color detail.
- Of the layouts that a stretch could share, it gets the one with the least strides, and then the least offsets.
- Stages that share a buffer get the widest of their borders on each side, and the largest of their padded heights, which needn't be a common multiple.
- A stretch's `buffer_alignment` is the least common multiple of its stages' row and plane alignments, so it can be larger than any stride.
- `can_use` counts a layout's bottom border toward a height multiple. It doesn't count padding rows as a border, since nothing would fill them, or a gap between planes as either.
- With no gaps, bottom borders and other stages' padding rows have to fit before the next plane. The last plane has no next one, so its bottom border may go past its padding rows.
- The last color sample of an odd side belongs to one pixel. So a crop may end there, and a border after it has color samples of its own.
- A copy or `fill_borders` sets the spare Y of a packed row of odd width in a reported layout too, even if the driver has another pixel there.
- A plan may allow a crop that none of its stages can use as it is.
- A pipeline with no stages has no stretches and no copies, and allows any crop that has pixels and is inside the picture.
