# Notes

## Open questions
- **May Plan have a new field?** Programs that give no arriving format should compile unchanged, and every call does. But `loses_color()` needs a plan to remember that format, so a pattern that takes a Plan apart with no `..` also has to list `arriving`. A private field would break it too.

## Rules that must always hold
1. Every stage gets a layout that meets all of its demands: arrangement, row alignment, borders, largest stride, one stride, fixed stride, height multiple, plane alignment and no gaps.
2. No other choice of layouts would need fewer copies, and a pipeline is refused only if some stage can't take the picture at all.
3. Writing one row, with its borders, never touches another row or plane, or anything outside the buffer.
4. A crop that would split a shared color sample is refused, and every other crop inside the picture is allowed.
5. A copy delivers the same picture: brightness exactly, and color exactly unless the new arrangement has fewer color samples.
6. A copy writes only the picture that it was asked to write, and a refused one writes nothing.
7. Filling borders gives each of their samples the picture's nearest one, and changes no pixel, and no padding that isn't also border.
8. No call panics or runs forever, given arguments in range, and a program that says `must not panic` can be released with any of them.
9. A device that works out the planes' places from its demands, the first plane's offset and that plane's stride finds every sample where the layout has it. Writing its padding rows never touches the picture, another plane or anything outside the buffer.
10. The five demands of such a device (one stride, fixed stride, height multiple, plane alignment and no gaps) have no effect on a pipeline that states none of them.
11. A layout made from a report has every sample just where the report puts it. It has exactly the reported offsets, strides and size, and no border.
12. A report may hold any whole numbers. One that the package can't take is refused, with a reason that a program can tell from the others.
13. A plan keeps as much of the color detail that arrives, or that its first stage is given, as any plan with as few copies can. What a plan keeps is the detail of its coarsest stretch.
14. Color is never worth an extra copy.
15. A plan that's told no arriving format is the one that its first stage's favorite calls for, unless another keeps more color.

## Other rules
- Among plans with the fewest copies, one is chosen that keeps the color detail of the first stage's favorite format, or of the arriving format if that has more, or as much of it as any can. After that each stretch is as long as possible, in the format that its first stage lists first. If that gives the first stretch more detail still, it stays as it is, and the rest keep that detail in the same way.
- Memory never outweighs a copy. Stages share a buffer whenever some layout meets all of their demands, even if its stride is wider than any of them needs alone. Only a largest or a fixed stride limits the buffer.
- Of the layouts that a stretch could share, it gets the one with the least strides, and then the least offsets.
- Any two formats are one copy apart. That includes I420 and YV12, and a change of color resolution, which may lose color detail.
- Planes lie in the format's order. In a plan's layouts the last row of each, padding or not, has a whole stride. In a crop or a reported layout, the picture's last row needn't.
- A device touches only the bytes of a picture's row and its borders, and not the rest of that row's stride, in a crop or anywhere else. So `can_use` doesn't ask for room after the picture's last row.
- A reported padded height is from the picture's height to 65,536 more, and gives each plane the padding rows that it would have at that height. Without one a plane has none, whatever gap follows it.
- A reported padding row needs a whole stride. So a report is refused if its last padding row is cut short by the next plane or the buffer's end, as when the picture starts part of the way along the driver's rows.
- A reported plane has to end before the next one starts, so two planes whose rows lie side by side are refused, though they share no byte.
- A reported stride has to hold a row, even in a plane that has only one.
- Alignment counts from the buffer's start. A stretch's `buffer_alignment` is the least common multiple of its stages' row and plane alignments, so it can be larger than any stride.
- Stages that share a buffer get the widest of their borders on each side. Left and right borders never share bytes.
- A border is rounded up to whole color samples in a plane that has color, so one after an odd width has its own color sample.
- A border is only room until it's filled.
- Stages that share a buffer get the largest of their padded heights, and not a common multiple.
- Padding rows may double as their own plane's bottom border. So `can_use` counts a layout's bottom border toward a height multiple. It doesn't count padding rows as a border, since nothing would fill them, or a gap between planes as either.
- With no gaps, bottom borders and other stages' padding rows have to fit before the next plane. The last plane has no next one, so its bottom border may go past its padding rows.
- The last color sample of an odd side belongs to one pixel, so a crop may end there.
- A copy to fewer color samples takes their mean, with a half rounded up. A copy to more repeats them.
- A packed row of odd width has one spare Y, which a copy or `fill_borders` sets to the last pixel's. That holds in a reported layout too, even if the driver has another pixel there.
- A plan may allow a crop that none of its stages can use as it is.
- If several stages can't take the picture, the first is named.
- A pipeline with no stages has no stretches and no copies, and allows any crop that has pixels and is inside the picture.
