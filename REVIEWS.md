# Reviews

## 2027-01-08, at d0a4fc7
**No bug found.**

### What I tried
I added the package to a separate program, built that, and compared its answers with a model that I wrote in Python. They agreed on all of these:
- 40,000 pipelines of up to seven stages, mixing every demand: the copies, the choice among ties, each offset, stride, size and buffer alignment, and the stage that a refusal names.
- 14,500 copies, each followed by filling the borders, byte for byte over the whole buffer. They cover all 100 pairs of formats, every width to 139 and some to 1,025, and planned, reported, cropped and twice-cropped layouts.
- Whether each of 100,000 reports and 50,000 crops is taken, and with what layout. They include numbers that are off by one, at each limit, and at both ends of Int.
- 100,000 calls of `can_use`, on the same kinds of layout.

These were right too: README.md's three examples, a copy between overlapping crops of one buffer, a 6 GB buffer with strides of 2^31 - 1, and the widest and tallest pictures with borders of 65,536. The largest demands don't overflow, and those out of range panic. Planning 400,000 stages that tie in all ten formats takes under a second, and the benchmark bears out README.md's times.

### For the owner to decide
Each of these follows the written rules, but could hurt a user.

1. **Should a plan refuse a huge buffer?** "Memory never outweighs a copy" is settled, but its example has an alignment of 1000, and powers of two do it too. For I420 at 1920 by 1080, a camera with `no_gaps` and a display with a `plane_alignment` of 2,097,152 share 1,698,693,120 bytes a frame, for a 3 MB picture. With 65,536 it's 53 MB. Nothing warns of it, and README.md doesn't mention it. A `max_stride` prevents it.
2. **Should a plan be able to start from a driver's layout?** The copy out of a driver's buffer isn't part of any plan, so it can lose color unnoticed. Report YUYV, 640 by 480, offset 64, stride 1536, size 737,088. A display that accepts NV12 and then YUYV, with a row alignment of 256, needs a copy. Its plan, made as README.md shows, has NV12, no copies and `loses_color()` false. Yet that copy halves the color, which one to YUYV would keep.
3. **Should U and V rows that lie side by side (IMC2) be taken?** YV12, 1920 by 1080, offsets 0, 2,073,600 and 2,074,560, every stride 1920, size 3,110,400 is refused with `:overlaps(2)`, though no byte is shared. Such a frame can't be viewed or copied.
4. **Does a reported padding row need a whole stride?** This is NOTES.md's open question. NV12, 1904 by 1080, padded height 1088, offsets 16 and 2,088,976, both strides 1920, size 3,133,440 is refused with `:no_room_for_padding(1)`. It's taken without the padded height, but then a stage with a height multiple of 16 needs a copy.
5. **Should a size that's beyond memory be a failure?** A 2 by 2 NV12 report with a size of 2^56 is taken, and its `new_buffer()` ends the program, out of memory. README.md tells the caller to check first.
6. **Should a buffer be tied to its layout?** A 1080p NV12 buffer that's padded to 1088 rows can be passed to `repack` with the tight layout, and the copy succeeds with the wrong colors. README.md says that nothing checks this.

I also saw the extra copies and refusals that come from rounded borders, from left and right borders that don't share bytes, and from I420 beside YV12. The owner has settled those.
