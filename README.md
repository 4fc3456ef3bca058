# framebuf
framebuf is a Stet package for programs that pass raw video through several stages, such as a camera, an effects filter and a display. Each stage has its own demands about how a picture lies in memory. The package finds buffer layouts that the stages accept, and adds copies only where their demands conflict. It also does those copies, checks crops, gives access to a picture's rows, and takes the layout that a driver reports.

## Plan a pipeline
Make a program and add the package to it. Adding it can take about a minute the first time.

```sh
stet new call tool empty
cd call
stet add PATH/TO/THIS/FOLDER video/framebuf
```

Replace src/main.stet with this example. It plans three stages, copies a frame from the camera's buffer to the display's, and reads a pixel back.

```stet
import video/framebuf { Border, Plan, PlaneView, Rect, Stage }

fn main() {
  stages = [
    Stage { name: "camera", accepts: [:yuyv], row_alignment: 4 },
    Stage { name: "effects", accepts: [:i420, :nv12], row_alignment: 32, border: Border.all(16) },
    Stage { name: "display", accepts: [:nv12], row_alignment: 256, max_stride: 2048 },
  ]

  // The effects and the display can share a buffer, so there's one copy.
  plan = Plan(stages, 1280, 720)
  (camera, display) = (plan.layout_for(0), plan.layout_for(2))
  Console.print("{plan.copies()} copy, to a stride of {display.planes[0].stride}")  // 1 and 1536

  // These buffers can be at any address. For a device, see "Offsets are aligned" below.
  var captured = camera.new_buffer(), shown = display.new_buffer()
  framebuf.row(edit captured, camera.planes[0], 2).fill(200)
  framebuf.repack(captured, camera, edit shown, display)

  // An odd x would fail with :splits_color.
  corner = display.crop(Rect { x: 2, y: 2, width: 64, height: 64 })
  Console.print("{PlaneView(shown, corner, 0).row(0)[0]}")  // 200
}
```

Run it with `stet run`, which prints:

```text
1 copy, to a stride of 1536
200
```

The other examples on this page run in the same way, and the comment after each print gives the values that it shows. For a longer program, which passes a frame through all three stages, run `stet run demo/main.stet` in the package's own folder.

## Terms
- A picture is made of one-byte **samples** of brightness (Y) and color (U and V). Its **format** arranges them in one, two or three **planes**, each of which is a block of rows.
- A format's **color detail** is how finely it records color. Every pixel has its own Y, but a square of four pixels shares one U and one V in 4:2:0, and two neighbors in a row do in 4:2:2. In 4:4:4, which has the most detail, no pixels share. A copy to a format with less detail loses color for good.
- A **layout** says where a picture lies in a buffer. A plane's **offset** is where its picture starts, and its **stride** is the number of bytes from the start of one row to the start of the next.
- A **border** is room around the picture, for a filter that reads past its edges. **Padding rows** are spare rows below it, for a device that rounds the height up.
- A **stretch** is a run of neighboring stages that share one buffer, and so one layout. A **plan** divides a pipeline into stretches, with one copy between each and the next.

## Calls
Most programs make a plan once, allocate a buffer for each stretch, and then call `repack` between the stretches for every frame.

| Call | What it does |
|-|-|
| `Plan(stages, width, height)` | Divides the stages into `stretches`, each with a `start`, an `end` and a `layout`. It fails with `Unusable` if a stage can't take the picture even by itself |
| `Plan(stages, width, height, arriving: format)` | The same, for frames that arrive in that format |
| `plan.layout_for(i)`, `plan.copies()` | The layout that stage i receives, and the copies between stages for each frame |
| `plan.loses_color()` | Whether a copy goes to a format with fewer color samples, including one from the arriving format to the first stretch's |
| `layout.size`, `layout.planes` | The bytes in a buffer, and each plane's `offset`, `stride`, `row_size`, `rows` and `padding_rows` |
| `Layout.tight(format, width, height)` | The layout with no padding, as in a raw video file |
| `Layout.from_report(report)` | The layout that a driver reports. It fails with a `ReportError` |
| `layout.sample_offset(:u, x, y)` | Where a pixel's Y, U or V is, in any format |
| `PlaneView(buffer, layout, i)` | Reads plane i in place, by `row(y)` or `bordered_row(y)` |
| `framebuf.row(edit buffer, plane, y)` | A row to write in place. There's a `bordered_row` too |
| `layout.crop(rect)` | The layout of part of the same buffer. It fails with `:empty`, `:outside_picture` or `:splits_color` |
| `layout.check_crop(rect)`, `plan.check_crop(rect)` | Just the check, for one layout or for every stretch |
| `stage.can_use(layout)` | Whether a layout meets a stage's demands. Ask before you hand it a crop, which has no border or padding rows, may not be aligned, and may have gaps |
| `framebuf.repack(source, layout, edit target, layout)` | Copies a picture between any two layouts of one size, including crops. If both buffers are in one list, see "Two buffers of a pool" |
| `framebuf.fill_borders(edit buffer, layout)` | Repeats the picture's edges into its borders. Nothing else fills them |

The buffers are yours, and any with at least `layout.size` bytes will do. **Offsets are aligned from the buffer's start.** If a device needs aligned addresses, get its buffer from an allocator that can place it at a multiple of the stretch's `buffer_alignment`, which covers its stages' row and plane alignments. `new_buffer()` doesn't promise that.

**Each plane has its own stride, unless a stage says otherwise.** Without `one_stride` or `no_gaps`, a color plane's can't be worked out from the brightness plane's, even in NV12. Without `no_gaps`, nor can its offset.

## Stages
A `Stage` states its demands in these fields.

| Field | What the stage demands |
|-|-|
| `accepts` | One of these formats, with its favorite first |
| `row_alignment` | In every plane, each row of the picture starts at a multiple of this many bytes. It needn't be a power of two |
| `border` | At least this many pixels of room on each side |
| `max_stride` | No plane's rows are more than this many bytes apart |
| `one_stride` | The color planes' stride is half of the brightness plane's in I420, YV12 and I422, equal to it in NV12, NV21, NV16 and I444, and double in NV24 |
| `fixed_stride` | The first plane's stride is exactly this |
| `height_multiple` | Each plane has room for its rows at the stage's padded height, which is the picture's rounded up to this multiple |
| `plane_alignment` | Each plane's first picture byte is at a multiple of this power of two |
| `no_gaps` | One stride, no top or left border, and each later plane starts right after the rows that the one before has at this stage's padded height |

Only `name` and `accepts` have to be given. `one_stride` and `no_gaps` ask nothing of YUYV or UYVY.

These are the formats that a stage can accept.

| Color detail | A plane each for Y, U and V | Y, and then U with V | One plane |
|-|-|-|-|
| 4:2:0 | `:i420`, `:yv12` | `:nv12`, `:nv21` | |
| 4:2:2 | `:i422` | `:nv16` | `:yuyv`, `:uyvy` |
| 4:4:4 | `:i444` | `:nv24` | |

A side has 1 to 65,536 pixels, as in AV1 and VP9, and a border 0 to 65,536. A height multiple has the range of a side. A row alignment or a stride is from 1 to 2^31 - 1, and a plane alignment is a power of two up to 2,097,152. Except in a Report, a number outside its range panics, so test one from outside with `Side.of(n)`, `Pixels.of(n)`, `Stride.of(n)` or `PlaneAlignment.of(n)`.

## Plans
A plan has the fewest copies that the stages allow, and **color is never worth an extra copy.** Among the plans with that few, it keeps the color detail of the first stage's favorite format, and of the format that the first stage is given, or as much of it as any of them can.

If frames come from outside the pipeline, as from a driver, give their format, as in `Plan(stages, 640, 480, arriving: :yuyv)`. The plan then keeps that detail in the same way, and `loses_color()` is also true if the first stretch has less. The first stage needn't accept that format. `copies()` still counts only the copies between stages.

**Memory never outweighs a copy, so a buffer can be far larger than its picture.** Stages share one whenever some layout meets all of their demands, however wide its stride, and nothing warns of it. Here a 3 MB picture gets a 1.7 GB buffer. Only a largest or a fixed stride prevents that, so give a stage a `max_stride`.

```stet
import video/framebuf { Plan, Stage }

fn main() {
  camera = Stage { name: "camera", accepts: [:i420], no_gaps: true }
  display = Stage { name: "display", accepts: [:i420], plane_alignment: 2_097_152 }

  // With no gaps, only a wider stride can move each plane to where the display needs it.
  huge = Plan([camera, display], 1920, 1080)
  Console.print("{huge.copies()} copies in {huge.layout_for(0).size} bytes")  // 0 and 1698693120

  // With a largest stride, the two can't share a buffer, so each gets a small one.
  plan = Plan([Stage { ..camera, max_stride: 4096 }, display], 1920, 1080)
  (from, to) = (plan.layout_for(0).size, plan.layout_for(1).size)
  Console.print("{plan.copies()} copy from {from} bytes to {to}")  // 1 and 3110400 and 4712704
}
```

## A device that finds the planes itself
This encoder is told one address and one stride. It rounds the height up to 16 rows, halves the stride for the color planes, and expects each plane right after the one before.

```stet
import video/framebuf { Plan, Stage }

fn main() {
  camera = Stage { name: "camera", accepts: [:i420], row_alignment: 64 }
  encoder = Stage { name: "encoder", accepts: [:i420], no_gaps: true, height_multiple: 16 }

  // The camera alone would get strides of 832, 448 and 448. With 896, the two can share a buffer.
  layout = Plan([camera, encoder], 800, 600).layout_for(1)
  (offset, stride) = (layout.planes[0].offset, layout.planes[0].stride)
  Console.print("Tell the encoder {offset} and {stride}")  // 0 and 896

  // What it works out from those is where the planes are.
  u = offset + stride * 608
  v = u + stride / 2 * 304
  Console.print("{u == layout.planes[1].offset and v == layout.planes[2].offset}")  // true
}
```

The 8 rows below the brightness, and the 4 below each color, are their plane's `padding_rows`. The encoder may write them. They aren't picture, so a copy leaves them alone, but they can double as another stage's bottom border.

**A device is taken to touch only the bytes of a picture's row and its borders,** and not the rest of that row's stride, in a crop or anywhere else. After the picture's last row, those bytes may be another plane's, or outside the buffer, and `can_use` doesn't ask for room there.

## A buffer that a driver allocated
This decoder allocates its own buffers, and reports where it put the planes.

```stet
import video/framebuf { Layout, Plan, Report, ReportedPlane, Stage }

fn main() {
  report = Report {
    format: :nv12,
    width: 1920,
    height: 1080,
    planes: [
      ReportedPlane { offset: 0, stride: 1920 },
      ReportedPlane { offset: 2_088_960, stride: 1920 },
    ],
    size: 3_133_440,
    padded_height: 1088,  // Leave this out if the driver doesn't report one.
  }

  decoded = Layout.from_report(report) catch e {
    Console.print("Can't take the decoder's frames: {e}")
    return
  }

  // The encoder can use the decoder's buffer as it is, but the display needs a copy.
  encoder = Stage { name: "encoder", accepts: [:nv12], no_gaps: true, height_multiple: 16 }
  display = Stage { name: "display", accepts: [:nv12], row_alignment: 256 }
  Console.print("{encoder.can_use(decoded)} and {display.can_use(decoded)}")  // true and false

  // A plan that's told what arrives keeps its color if it can, and says when it can't.
  plan = Plan([display], decoded.width, decoded.height, arriving: decoded.format)
  Console.print("{plan.loses_color()}")  // false

  frame = decoded.new_buffer()  // This stands for the driver's buffer.
  layout = plan.layout_for(0)
  var shown = layout.new_buffer()
  framebuf.repack(frame, decoded, edit shown, layout)
}
```

List the planes in the format's order, which in YV12 is Y, V and U. An offset is that of the plane's first picture byte. The layout has exactly those offsets, strides and size, and no border. The first offset needn't be 0, and the picture's last row needn't have a whole stride. With a padded height, each plane has the padding rows that it would have at that height, and otherwise it has none. Views, crops, copies and `can_use` work as on any layout.

Any Ints may be given, and none of them panics. A report that can't be taken fails with a `ReportError`, in which i is a plane's index. If it has several faults, one is named.

| Reason | What's wrong |
|-|-|
| `:wrong_plane_count` | The format has another number of planes |
| `:side_out_of_range` | The width or the height isn't from 1 to 65,536 |
| `:padded_height_out_of_range` | The padded height isn't from the picture's height to 65,536 more |
| `:size_out_of_range` | The size is negative, or over **the limit of 2^56 bytes** |
| `:stride_out_of_range(i)` | The stride isn't from 1 to 2^31 - 1, so a picture that's stored bottom up is refused |
| `:stride_too_short(i)` | The stride is less than the bytes in a row |
| `:outside_buffer(i)` | The plane's picture starts before the buffer, or ends after it |
| `:out_of_order(i)` | The plane's offset is less than the previous plane's |
| `:overlaps(i)` | The plane starts before the previous one's picture ends. That includes U and V rows that lie side by side |
| `:no_room_for_padding(i)` | Its padding rows, each a whole stride long, run into the next plane or out of the buffer. The report would be taken without its padded height |

A size within the limit can still be more than you have memory for, so check one that you don't trust before you call `new_buffer()`.

## Two buffers of a pool
**Don't pick the source and the target from one list by index,** as in `repack(pool[from], tile, edit pool[to], tile)`. Unless the compiler can see that the two differ, it copies the whole source buffer on every call, and gives no warning. The 8,040 tiles below then take hundreds of times as long. Use `edit_two`, which copies nothing, or keep the buffers in separate variables.

```stet
import video/framebuf { Layout, PlaneView, Rect }

fn main() {
  layout = Layout.tight(:nv12, 1920, 1080)
  var pool = List.filled(2, layout.new_buffer())
  for frame in 0..4 {
    (from, to) = (frame % 2, (frame + 1) % 2)
    pool[from].fill(u8(100 + frame))  // This stands for drawing the frame.

    // It panics if the two indexes are the same.
    pool.edit_two(from, to, (source, target) => {
      for row in 0..67 {
        for column in 0..120 {
          tile = layout.crop(Rect { x: 16 * column, y: 16 * row, width: 16, height: 16 })
          framebuf.repack(source, tile, edit target, tile)
        }
      }
    })
  }

  Console.print("{PlaneView(pool[0], layout, 0).row(0)[0]}")  // 103
}
```

`stet check FILE --copies` lists the places where a program makes such a copy.

## Speed
On one core of a recent Xeon, a copy of a 1080p frame takes about 0.25 ms from YUYV to NV12, where a plain block copy of the result takes 0.22 ms. The slowest pair of formats takes about 0.8 ms. Planning 100,000 stages takes 30 ms. To measure yours, build bench/main.stet with `stet build bench/main.stet -o tmp/bench`, and run that.

## What's proved
These hold for every format, size and layout, within the limits under "Where the proofs stop".

**Plans**
- A plan gives every stage a layout that meets all of its demands, and `can_use` says exactly whether a layout does.
- Each stride is the smallest that the stretch's stages could share in its format. Each plane's last row, padding or not, has a whole stride.
- A stretch's `buffer_alignment` is a multiple of each of its stages' row and plane alignments.
- `copies()` counts every change of layout from one stage to the next, and no other choice of layouts needs fewer.
- Take the color detail of the arriving format, of the first stage's favorite, or of the format that the first stage is given. If any choice of layouts with as few copies has that much at every stage, so does the plan. The same goes for any lesser detail.
- A pipeline is refused only if some stage can use no layout at all, and `Unusable` has such a stage's index and name.
- `loses_color()` is true exactly when some stretch's format has less color detail than the one before it, or the first has less than the arriving format. When it's false, every stage has at least the detail that arrived.

**Devices.** These hold for any layout that a stage `can_use`, which includes the one that a plan gives it.
- A device with `no_gaps` finds every sample from its demands, the first plane's offset and that plane's stride. One with only `one_stride` also has to be told each plane's offset.
- A device's padding rows, each a whole stride long, are inside the buffer. Writing them touches neither the picture nor any part of another plane. It can overwrite their own plane's bottom border.

**Layouts, views and crops**
- In every layout, including a crop's, the rows and their borders are inside the buffer, and no two share a byte.
- `Layout.tight` has the format and size that you asked for, and no padding. `new_buffer()` has `layout.size` zeros.
- A view's `row(y)` and `bordered_row(y)` are the bytes of row y. So are `framebuf.row` and `framebuf.bordered_row`, and writing one changes no other byte.
- `sample_offset` is in the pixel's row of the component's plane, and goes from left to right. Two calls give the same byte exactly when they name the same sample.
- A crop is allowed exactly when it has pixels, is inside the picture, and has no edge between two pixels that share a color sample. Each of its pixels is the one that was asked for, and it has no border or padding rows.
- A plan allows a crop exactly when it has pixels, is inside the picture, and is allowed by every stretch's layout.

**Reports**
- A layout from a report has its format, sides, offsets, strides and size, no border, and just the padding rows of its padded height. Every sample is where the report's numbers put it, and inside the buffer.
- A report is refused only if it has one of the faults in the table of reasons above, and the reason that's given is true of it.

**Copies and borders**
- A copy is refused exactly when the pictures' sizes differ or a buffer is too short, and then it writes nothing.
- Otherwise every pixel keeps its brightness, and keeps its color unless the target has fewer color samples. Then it gets the mean of the pixels that share its sample, with a half rounded up.
- A copy changes no byte outside the picture's rows. A copy into a crop changes no pixel outside the crop.
- `fill_borders` is refused exactly when the buffer is too short, and then it writes nothing. Otherwise each sample in a border becomes the picture's nearest one, and the picture's pixels stay as they were. So does all padding, apart from padding rows that are also border.
- A YUYV or UYVY row of odd width has one spare Y. A copy and `fill_borders` both set it to the last pixel's.

**Panics.** Nothing in the package can panic or overflow, given arguments in range. So a program that says `must not panic` can use it, if it can prove that its own arguments are in range. Planning, taking a report, copying and filling always end. Running out of memory isn't covered, and a copy allocates a few rows of scratch space on each call.

**Where the proofs stop**
- Fewest copies, most color, smallest strides and "no layout at all" are proved only among the layouts that this package can describe. In those, the planes lie one after another in the format's order, each border is rounded up to whole color samples, left and right borders never share bytes, and rows below the picture have a whole stride. A buffer that's arranged by hand can sometimes save a copy, or fit a stage that's refused here.
- `copies()` leaves out a copy from a driver's buffer into the first stage's. So does `loses_color()`, unless the plan was told the arriving format.
- Alignment is proved of offsets from the buffer's start, and not of addresses.
- The proofs take format.stet's description of the formats as given: how many planes each has, how large they are, which bytes hold Y, U and V, which pixels share a sample, and what color stride `one_stride` gives. They show that those facts agree with each other, but not that NV21, say, means what your camera means by it.

## What's only tested
- The description of the formats is compared with sizes and byte orders that were written out by hand.
- A slow model checks which plan is chosen among those that have the fewest copies and keep the color that's described above, that its offsets, size, borders and alignment are no larger than they need be, and that `Unusable` names the first stage at fault.
- The same model, and sizes that were worked out by hand, check that a demand which no stage states has no effect on a plan.
- Tests check which reason a refused crop or copy gives, the numbers in a refused copy's failure, and the words in any failure.
- Tests check that a report which is refused with `:no_room_for_padding` would be taken without its padded height, and that swapped planes are called out of order even if they don't fit either.
- One script releases a separate program that says `must not panic` and makes each call, and another runs the examples on this page.

Copies and borders are also compared with plain versions that go a sample at a time, reports with a model that lists their bytes, and test/large.stet runs the widest and tallest pictures through a real build.

## What's checked at run time
An argument that's out of range panics, before anything is written. That means a side, border, height multiple, alignment or stride, the number of a stage, plane or row, a pixel given to `sample_offset`, or a buffer that's too short for the row that `framebuf.row` or `framebuf.bordered_row` is asked for. The numbers in a Report or a Rect are refused instead.

Nothing checks a buffer's address, that a driver's report is true, or that you pass a buffer with the layout that it was written in.
