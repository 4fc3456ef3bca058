# Reviews

## 2027-01-08, at d0a4fc7
**No bug found.**

### What I tried
I added the package to a separate program, built that, and compared its answers with a model that I wrote in Python. They agreed on all of these:
- 40,000 pipelines of up to seven stages, mixing every demand: the copies, the choice among ties, each offset, stride, size and buffer alignment, and the stage that a refusal names.
- 14,500 copies, each followed by filling the borders, byte for byte over the whole buffer. They cover all 100 pairs of formats, every width to 139 and some to 1,025, and planned, reported, cropped and twice-cropped layouts.
- Whether each of 100,000 reports and 50,000 crops is taken, and with what layout. They include numbers that are off by one, at each limit, and at both ends of Int.
- 100,000 calls of `can_use`, on the same kinds of layout.

These were right too: README.md's three examples, a copy between overlapping crops of one buffer, a 6 GB buffer with strides of 2^31 - 1, and the widest and tallest pictures with borders of 65,536. The largest demands don't overflow, and those out of range panic. Planning 400,000 stages that tie in all ten formats takes under a second, and the benchmark bears out README.md's times.

### For the owner to decide
Each of these follows the written rules, but could hurt a user.

1. **Should a plan refuse a huge buffer?** "Memory never outweighs a copy" is settled, but its example has an alignment of 1000, and powers of two do it too. For I420 at 1920 by 1080, a camera with `no_gaps` and a display with a `plane_alignment` of 2,097,152 share 1,698,693,120 bytes a frame, for a 3 MB picture. With 65,536 it's 53 MB. Nothing warns of it, and README.md doesn't mention it. A `max_stride` prevents it.
2. **Should a plan be able to start from a driver's layout?** The copy out of a driver's buffer isn't part of any plan, so it can lose color unnoticed. Report YUYV, 640 by 480, offset 64, stride 1536, size 737,088. A display that accepts NV12 and then YUYV, with a row alignment of 256, needs a copy. Its plan, made as README.md shows, has NV12, no copies and `loses_color()` false. Yet that copy halves the color, which one to YUYV would keep.
3. **Should U and V rows that lie side by side (IMC2) be taken?** YV12, 1920 by 1080, offsets 0, 2,073,600 and 2,074,560, every stride 1920, size 3,110,400 is refused with `:overlaps(2)`, though no byte is shared. Such a frame can't be viewed or copied.
4. **Does a reported padding row need a whole stride?** This is NOTES.md's open question. NV12, 1904 by 1080, padded height 1088, offsets 16 and 2,088,976, both strides 1920, size 3,133,440 is refused with `:no_room_for_padding(1)`. It's taken without the padded height, but then a stage with a height multiple of 16 needs a copy.
5. **Should a size that's beyond memory be a failure?** A 2 by 2 NV12 report with a size of 2^56 is taken, and its `new_buffer()` ends the program, out of memory. README.md tells the caller to check first.
6. **Should a buffer be tied to its layout?** A 1080p NV12 buffer that's padded to 1088 rows can be passed to `repack` with the tight layout, and the copy succeeds with the wrong colors. README.md says that nothing checks this.

I also saw the extra copies and refusals that come from rounded borders, from left and right borders that don't share bytes, and from I420 beside YV12. The owner has settled those.

## 2027-01-08, again, at 9832728
**No bug found.**

### What I tried
I looked where the review above didn't, from separate programs that add the package.
- I passed a frame through each of 20,000 whole pipelines. Every stage overwrote its padding rows, filled the borders, and read each sample by `row`, `bordered_row` and `sample_offset`. All matched a plain model, and no picture changed while `loses_color()` was false.
- On those plans, 200,000 calls of `plan.check_crop` gave the right answer and reason, and a crop had the same pixels whether it was made before or after the copies. Reversing the stages, doubling each or reversing their favorites never changed `copies()`.
- Those results were the same in development, plain, `--min` and release builds, in JavaScript and in Wasm. An arm64 build compiles, but I didn't run it.
- 180,000 copies, in all 100 pairs of formats and every width to 300, used a C host's buffers that start or end at an unreadable page. None went past either end. Copies on several threads agreed with those on one.
- The compiler refuses to forge or edit a Layout, to keep a view of a buffer that has changed, or to write a row without `edit`. A row, plane, pixel or stage that's out of range panics. The four `of` tests are right at their limits, and so are the words and numbers of `ShortBuffer`, `SizeMismatch` and `Unusable`.
- Pictures one pixel wide, five million small copies and a plan of 400,000 stretches are all quick. A format that's repeated in `accepts` is tried again each time, but 4,000 repeats before 4,000 stages take only 0.4 s.

### For the owner to decide
None of these is a wrong answer or a panic, but each could hurt a user. The six above are still open.

7. **Should a program that says `must not panic` be able to use the package?** README.md says that nothing in it can panic, but `stet release` rejects this program with "`repack` may panic", even with `--thorough`:
   ```stet
   import video/framebuf { Layout }

   must not panic

   fn main() {
     layout = Layout.tight(:nv12, 2, 2)
     var target = layout.new_buffer()
     framebuf.repack(layout.new_buffer(), layout, edit target, layout)
   }
   ```
   It says the same of `fill_borders`, `crop`, `sample_offset`, `layout_for` and `framebuf.row`. The program is released if it's inside the package's own folder, and `stet prove deps` proves all 181 claims, so this may be a limit of the toolchain. `must only panic explicitly` works. README.md doesn't mention it.
8. **Should README.md warn that picking two buffers from a list can copy a whole frame?** `repack(pool[n % 2], crop, edit pool[(n + 1) % 2], crop)` compiles with no warning, and the compiler copies the whole source buffer on each call. Copying a 1080p NV12 frame as 8,040 tiles of 16 by 16 takes 590 ms that way, and 3 ms with two variables or `pool.edit_two`. A whole frame from YUYV to NV12 takes 1.8 times as long.
9. **Should `plan.check_crop` allow a crop that no stage can use?** Plan NV12 at 1920 by 1080 for effects with a border of 16 and a display with a row alignment of 256. It has no copies, and allows 1280 by 720 at (320, 180), but `can_use` of that crop is false for both. So the crop costs a copy that's in no plan. README.md tells the caller to ask `can_use`.
10. **Should the package offer an aligned buffer?** For a 1080p NV12 stage with a row alignment of 256, all three buffers that `new_buffer()` gave my C host were 16 bytes past a multiple of 256, so no row's address was aligned. README.md says to use another allocator.
11. **Should a plan lose color that it could keep with no more copies?** Three stages accept `[:nv12, :yuyv]`, `[:yuyv]` and `[:nv12, :nv16]`. The camera is given YUYV, and the one copy goes to NV12 and halves the color, though NV16 would keep it. The rule looks at the camera's favorite, and not at the format that it's given. With its two formats swapped, the copy goes to NV16.
12. **Should a report of odd width protect the pixel beside it?** Report the left three pixels of a YUYV row of four, whose bytes are 1 to 8, with offset 0, stride 8 and size 8. `fill_borders` changes the fourth pixel's Y from 7 to 5, though the layout has no border. README.md calls that byte spare.

## The owner's answers
None of the twelve questions above is open. Items 2, 7 and 11 were changed, README.md warns of 1 and 8, and the rest stay as built.
