import sim
import ./borders
import ./copying
import ./helpers { Outline, offsets, outline, strides, taking }
import ./layout { Border, stride_limit }
import ./view

fn sizes(plan: Plan) -> List<Int> { plan.stretches.map(stretch => Int(stretch.layout.size)) }

const camera = Stage { name: "camera", accepts: [:yuyv, :nv12], row_alignment: 4 }

const effects = Stage {
  name: "effects",
  accepts: [:i420, :nv12],
  row_alignment: 32,
  border: Border.all(16),
}

const display = Stage { name: "display", accepts: [:nv12], row_alignment: 256, max_stride: 2048 }

test "stages that can agree share one buffer" {
  plan = Plan([camera, effects, display], 1280, 720)
  expect plan.copies() == 0 and outline(plan) == [(0, 3, :nv12)]
  expect plan.stretches[0].buffer_alignment == 256
  layout = plan.layout_for(2)
  expect layout.planes.map(plane => (plane.offset, plane.stride))
    == [(24_832, 1536), (1_167_872, 1536)]
  expect layout.size == 1_733_120
}

test "a border that pushes the stride past another stage's largest costs a copy" {
  plan = Plan([camera, effects, display], 2048, 1080)
  expect plan.copies() == 1 and outline(plan) == [(0, 2, :nv12), (2, 3, :nv12)]
  expect plan.layout_for(1).planes[0].stride == 2080 and plan.layout_for(2).planes[0].stride == 2048
}

test "a stage's favorite gives way to a format that saves a copy" {
  expect outline(Plan([camera], 640, 480)) == [(0, 1, :yuyv)]
  narrow = Stage { ..taking([:yuyv, :nv12]), max_stride: 1000 }
  expect outline(Plan([camera, narrow], 640, 480)) == [(0, 2, :nv12)]
}

test "three stages need a copy even though each pair could share" {
  stages = [taking([:i420, :nv12]), taking([:nv12, :nv21]), taking([:nv21, :i420])]
  expect outline(Plan(stages, 64, 64)) == [(0, 2, :nv12), (2, 3, :nv21)]
}

test "a stage that can't take the picture is named" {
  expect Plan([camera, effects, display], 2049, 1080) fails Unusable { index: 2, name: "display" }
  expect Plan([camera, taking([]), display], 64, 64) fails Unusable { index: 1, name: "stage" }
  expect Plan([display, camera, taking([])], 2049, 64) fails Unusable { index: 0, name: "display" }
  expect "{Unusable { index: 2, name: "display" }}"
    == "stage 2 (display) accepts no format in which its demands can be met"
}

test "an empty pipeline needs no buffer" {
  plan = Plan([], 64, 64)
  expect plan.stretches.is_empty() and plan.copies() == 0
}

test "a long pipeline can need a copy at every stage" {
  stages = List.filled_by(1000, i => taking([Format.all[i % 2]]))
  expect Plan(stages, 64, 64).copies() == 999
}

test "huge alignments that conflict cost a copy, and don't overflow" {
  a = Stage { ..display, row_alignment: stride_limit, max_stride: stride_limit }
  expect Plan([a, a, Stage { ..a, row_alignment: stride_limit - 1 }], 65_536, 65_536).copies() == 1
}

test "a cut moves earlier if that keeps color detail at no cost" {
  stages = [taking([:yuyv]), taking([:i420, :i422]), taking([:i420, :nv16]), taking([:nv16])]
  plan = Plan(stages, 64, 64)
  expect outline(plan) == [(0, 1, :yuyv), (1, 2, :i422), (2, 4, :nv16)]
  expect not plan.loses_color()
}

test "color detail isn't worth an extra copy, but its loss is reported" {
  plan = Plan([taking([:yuyv]), taking([:i420, :i422]), taking([:i420, :nv16])], 64, 64)
  expect outline(plan) == [(0, 1, :yuyv), (1, 3, :i420)]
  expect plan.loses_color()
}

fn loses_color_through(formats: List<Format>) -> Bool {
  Plan(formats.map(format => taking([format])), 64, 64).loses_color()
}

test loses_color_through {
  []                           => false
  [:i444]                      => false
  [:nv12, :i420, :yuyv, :i444] => false
  [:i444, :yuyv]               => true
  [:yuyv, :uyvy, :nv16, :nv12] => true
  [:nv12, :i444, :nv12]        => true
  [:yuyv, :nv12, :i444]        => true
}

test "it doesn't choose more color detail than the first stage's favorite has" {
  expect outline(Plan([taking([:nv12, :i444]), taking([:i444, :nv12])], 64, 64)) == [(0, 2, :nv12)]
}

test "a copy keeps the color of a format that the first stage didn't favor" {
  stages = [taking([:nv12, :yuyv]), taking([:yuyv]), taking([:nv12, :nv16])]
  plan = Plan(stages, 1280, 720)
  expect outline(plan) == [(0, 2, :yuyv), (2, 3, :nv16)] and plan.layout_for(2).size == 1_843_200
  expect plan.copies() == 1 and not plan.loses_color()
}

test "a copy that can't keep all of the first stage's color keeps as much as it can" {
  plan = Plan([taking([:nv12, :i444]), taking([:i444]), taking([:nv12, :nv16])], 1280, 720)
  expect outline(plan) == [(0, 2, :i444), (2, 3, :nv16)]
  expect plan.copies() == 1 and plan.loses_color()
}

test "the color that the first stage is given isn't worth an extra copy" {
  stages = [taking([:nv12, :yuyv]), taking([:yuyv]), taking([:nv12, :nv16]), taking([:nv12])]
  plan = Plan(stages, 1280, 720)
  expect outline(plan) == [(0, 2, :yuyv), (2, 4, :nv12)]
  expect plan.copies() == 1 and plan.loses_color()
}

test "keeping a favorite's color can give the first stage more, and that's kept too" {
  stages = [taking([:yuyv, :nv12, :i444]), taking([:nv12, :i444]), taking([:nv21, :nv16, :nv24])]
  expect outline(Plan(stages, 64, 64)) == [(0, 2, :i444), (2, 3, :nv24)]
}

const screen = Stage { name: "screen", accepts: [:nv12, :yuyv], row_alignment: 256 }

test "the color that frames arrive with is kept, or as much of it as can be" {
  arriving = each(Format.yuyv, :i444)
  plan = Plan([screen], 640, 480, arriving)
  expect outline(plan) == [(0, 1, :yuyv)]
  expect strides(plan.layout_for(0)) == [1280] and plan.layout_for(0).size == 614_400
  expect plan.copies() == 0 and plan.loses_color() == (arriving == :i444)
}

test "frames that arrive with no more color than the favorite has change nothing" {
  plan = each(Plan([screen], 640, 480), Plan([screen], 640, 480, arriving: :i420))
  expect outline(plan) == [(0, 1, :nv12)]
  expect strides(plan.layout_for(0)) == [768, 768] and plan.layout_for(0).size == 552_960
  expect not plan.loses_color()
}

test "the color that frames arrive with isn't worth an extra copy, but its loss is reported" {
  plan = Plan([screen, taking([:nv12])], 640, 480, arriving: :yuyv)
  expect outline(plan) == [(0, 2, :nv12)]
  expect plan.layout_for(0) == Plan([screen], 640, 480).layout_for(0)
  expect plan.copies() == 0 and plan.loses_color()
}

test "the first stage needn't accept the format that frames arrive in" {
  plan = Plan([taking([:nv12, :i444]), taking([:i420, :nv16, :nv24])], 64, 64, arriving: :yuyv)
  expect outline(plan) == [(0, 1, :i444), (1, 2, :nv24)]
  expect plan.copies() == 1 and not plan.loses_color()
}

test "each stretch gets the first of its formats that has the color that arrives" {
  stages = [taking([:nv12, :nv16, :nv24]), taking([:i420, :i444, :i422])]
  plan = Plan(stages, 640, 480, arriving: :uyvy)
  expect outline(plan) == [(0, 1, :nv16), (1, 2, :i444)] and sizes(plan) == [614_400, 921_600]
  expect plan.copies() == 1 and not plan.loses_color() and plan.arriving == :uyvy

  untold = Plan(stages, 640, 480)
  expect outline(untold) == [(0, 1, :nv12), (1, 2, :i420)] and sizes(untold) == [460_800, 460_800]
}

test "a pipeline with no stages loses none of the color that arrives" {
  plan = Plan([], 64, 64, arriving: each(Format.all))
  expect plan.copies() == 0 and not plan.loses_color()
}

test "a crop for the whole pipeline has to suit every stretch" {
  plan = Plan([taking([:yuyv]), taking([:nv12]), taking([:i444])], 64, 64)
  expect plan.check_crop(Rect { x: 2, y: 2, width: 8, height: 8 }) succeeds
  expect plan.check_crop(Rect { x: 2, y: 1, width: 8, height: 8 }) fails :splits_color
}

test "a plan may allow a crop that none of its stages can use" {
  framed = Stage { ..taking([:nv12]), border: Border.all(16) }
  aligned = Stage { ..taking([:nv12]), row_alignment: 256 }
  plan = Plan([framed, aligned], 1920, 1080)
  rect = Rect { x: 320, y: 180, width: 1280, height: 720 }
  expect plan.copies() == 0
  expect plan.check_crop(rect) succeeds
  crop = plan.layout_for(0).crop(rect)
  expect not framed.can_use(crop) and not aligned.can_use(crop)
}

test "a pipeline with no stages still refuses a crop that's empty or outside the picture" {
  plan = Plan([], 64, 48)
  expect plan.check_crop(Rect { x: 0, y: 0, width: 64, height: 49 }) fails :outside_picture
  expect plan.check_crop(Rect { x: -2, y: 0, width: 8, height: 8 }) fails :outside_picture
  expect plan.check_crop(Rect { x: 2, y: 2, width: 0, height: 8 }) fails :empty

  // It has no format, so there's no color sample to split.
  expect plan.check_crop(Rect { x: 1, y: 1, width: 63, height: 47 }) succeeds
}

// These six show rules in NOTES.md that can cost a copy or memory.

test "one stage's left border and another's right border don't share bytes" {
  left = Stage { ..taking([:nv12]), border: Border { left: 16 } }
  right = Stage { ..taking([:nv12]), border: Border { right: 16 } }
  expect Plan([left, Stage { ..right, max_stride: 1936 }], 1920, 1080).copies() == 1
  expect Plan([left, Stage { ..right, max_stride: 1952 }], 1920, 1080).copies() == 0
}

test "a border after an odd width has color samples of its own" {
  stage = Stage { ..taking([:nv12]), border: Border { right: 1 } }
  expect Plan([Stage { ..stage, max_stride: 1920 }], 1919, 1080) fails Unusable { .. }
  expect strides(Plan([stage], 1919, 1080).layout_for(0)) == [1920, 1922]
}

test "a color plane's stride needn't follow from the brightness plane's" {
  expect strides(Plan([Stage { ..taking([:i420]), row_alignment: 64 }], 800, 600).layout_for(0))
    == [832, 448, 448]
}

test "formats that differ only in the order of their planes cost a copy" {
  expect Plan([taking([:i420]), taking([:yv12])], 1920, 1080).copies() == 1
}

test "memory is never worth an extra copy" {
  stages = [4096, 1000].map(row_alignment => Stage { ..taking([:nv12]), row_alignment })
  expect Plan(stages, 1920, 1080).layout_for(0).size == 829_440_000
}

test "a largest stride keeps a small picture out of a huge buffer" {
  gapless = Stage { ..taking([:i420]), no_gaps: true }
  paged = Stage { ..taking([:i420]), plane_alignment: 2_097_152 }
  expect sizes(Plan([gapless, paged], 1920, 1080)) == [1_698_693_120]
  expect sizes(Plan([Stage { ..gapless, max_stride: 4096 }, paged], 1920, 1080))
    == [3_110_400, 4_712_704]
}

// The model tries every stride for each plane, and every way of cutting the pipeline.

// The bytes in each plane's row that cover this many pixels.
fn model_row_sizes(format: Format, pixels: Int) -> List<Int> {
  pairs = (pixels + 1) / 2
  match format {
    :i420 | :yv12 | :i422 => [pixels, pairs, pairs]
    :nv12 | :nv21 | :nv16 => [pixels, 2 * pairs]
    :yuyv | :uyvy => [4 * pairs]
    :i444 => [pixels, pixels, pixels]
    :nv24 => [pixels, 2 * pixels]
  }
}

// The rows in each plane that cover this many rows of pixels.
fn model_rows(format: Format, pixels: Int) -> List<Int> {
  pairs = (pixels + 1) / 2
  match format {
    :i420 | :yv12 => [pixels, pairs, pairs]
    :nv12 | :nv21 => [pixels, pairs]
    :i422 | :i444 => [pixels, pixels, pixels]
    :nv16 | :nv24 => [pixels, pixels]
    :yuyv | :uyvy => [pixels]
  }
}

// The rows in each plane at a stage's padded height.
fn model_padded_rows(stage: Stage, format: Format, height: Int) -> List<Int> {
  var padded = height
  while padded % stage.height_multiple != 0 { padded += 1 }
  model_rows(format, padded)
}

// The color stride of a device that takes one stride, or none if it can't take this one.
fn model_color_stride(format: Format, first: Int) -> Int? {
  match format {
    :i420 | :yv12 | :i422 => if first % 2 == 0 { first / 2 } else { none }
    :nv24 => 2 * first
    else => first
  }
}

fn model_border(stages: [Stage]) -> Border {
  Border {
    left: largest(stages.map(stage => Int(stage.border.left))),
    top: largest(stages.map(stage => Int(stage.border.top))),
    right: largest(stages.map(stage => Int(stage.border.right))),
    bottom: largest(stages.map(stage => Int(stage.border.bottom))),
  }
}

data Picture { width: Int, height: Int }
data ModelLayout { strides: List<Int>, offsets: List<Int>, size: Int }

// Returns the layout with the least strides, and then the least offsets, that the stages can share.
fn model_layout(stages: [Stage], format: Format, picture: Picture) -> ModelLayout? {
  if not stages.all(stage => stage.accepts.has(format)) { return none }
  has_one_stride = stages.any(stage => stage.one_stride or stage.no_gaps)
  options = model_stride_options(stages, format, picture.width)
  for first in options[0] {
    if stages.any(stage => (stage.fixed_stride else first) != first) { continue }
    strides = [first] + options[1..].filter_map(colors => {
      colors.filter(color => not has_one_stride or color == model_color_stride(format, first)).min()
    })

    if strides.size < options.size { continue }
    if model_placed(stages, format, picture.height, strides) is some(layout) { return layout }
  }

  none
}

// Returns the strides that each plane could have, if it were the only one.
fn model_stride_options(stages: [Stage], format: Format, width: Int) -> List<List<Int>> {
  border = model_border(stages)
  (lefts, rights) = (model_row_sizes(format, border.left), model_row_sizes(format, border.right))
  var options = List<List<Int>>()
  for i, row_size in model_row_sizes(format, width) {
    var strides = List<Int>()
    for stride in lefts[i] + row_size + rights[i]..=stages[0].max_stride {
      if stages.all(stage => stride % stage.row_alignment == 0 and stride <= stage.max_stride) {
        strides.push(stride)
      }
    }

    options.push(strides)
  }

  options
}

// Moves each plane on a byte at a time, until it's where every stage can use it.
fn model_placed(stages: [Stage], format: Format, height: Int, strides: [Int]) -> ModelLayout? {
  border = model_border(stages)
  gapless = stages.filter(stage => stage.no_gaps and strides.size > 1)
  if not gapless.is_empty() and border.top + border.left > 0 { return none }
  var offsets = List<Int>(), size = 0
  for i, stride in strides {
    expected = if i == 0 {
      []
    } else {
      gapless.map(stage => {
        offsets[i - 1] + model_padded_rows(stage, format, height)[i - 1] * strides[i - 1]
      })
    }

    var offset =
      size + model_rows(format, border.top)[i] * stride + model_row_sizes(format, border.left)[i]
    while stages.any(stage => offset % stage.row_alignment + offset % stage.plane_alignment > 0)
        or expected.any(at => offset < at) {
      offset += 1
    }

    if expected.any(at => offset != at) { return none }
    bordered = model_rows(format, height)[i] + model_rows(format, border.bottom)[i]
    padded = largest(stages.map(stage => model_padded_rows(stage, format, height)[i]))
    offsets.push(offset)
    size = offset + max(bordered, padded) * stride
  }

  ModelLayout { strides, offsets, size }
}

fn model_can_share(stages: [Stage], format: Format, picture: Picture) -> Bool {
  model_layout(stages, format, picture) is not none
}

fn largest(numbers: [Int]) -> Int { numbers.max() else panic("a stretch has a stage") }

fn model_fewest_stretches(stages: [Stage], formats: [Format], picture: Picture) -> Int? {
  if stages.is_empty() { return 0 }
  var counts = List<Int>()
  for end in 1..=stages.size {
    if formats.any(format => model_can_share(stages[..end], format, picture))
        and model_fewest_stretches(stages[end..], formats, picture) is some(rest) {
      counts.push(1 + rest)
    }
  }

  counts.min()
}

fn pixels_per_color(sampling: Sampling) -> Int { sampling.across * sampling.down }

// The formats in which at most this many pixels share a color sample.
fn formats_within(pixels: Int) -> List<Format> {
  Format.all.filter(format => pixels_per_color(format.sampling) <= pixels)
}

// The numbers are small, so that every kind of demand often conflicts with the others.
fn any_stage() -> Stage {
  var accepts = Format.all.filter(_ => Sim.below(2) == 0)
  if Sim.below(2) == 0 { accepts.reverse() }
  Stage {
    name: "stage",
    accepts,
    row_alignment: sim.one_of([1, 1, 2, 3, 4, 6, 8]),
    border: Border {
      left: Sim.below(4),
      top: Sim.below(4),
      right: Sim.below(4),
      bottom: Sim.below(4),
    },
    max_stride: 16 + Sim.below(32),
  }
}

// Most have no top or left border, which would leave no gaps nothing but the packed formats.
fn any_device() -> Stage {
  stage = any_stage()
  border = Border { right: stage.border.right, bottom: sim.one_of([0, 0, 0, 1, 2]) }
  Stage {
    ..stage,
    border: if Sim.below(6) == 0 { stage.border } else { border },
    max_stride: stage.max_stride + Sim.below(32),
    one_stride: Sim.below(4) == 0,
    fixed_stride: if Sim.below(10) == 0 { sim.one_of([16, 21, 24, 24, 32]) } else { none },
    height_multiple: sim.one_of([1, 1, 1, 2, 3, 4, 8]),
    plane_alignment: sim.one_of([1, 1, 1, 2, 8, 16, 64]),
    no_gaps: Sim.below(3) == 0,
  }
}

fn any_stages(are_devices: Bool) -> List<Stage> {
  List.filled_by(1 + Sim.below(6), i => Stage {
    ..if are_devices { any_device() } else { any_stage() },
    name: "stage {i}",
  })
}

fn any_arrival() -> Format? {
  if Sim.below(2) == 0 { none } else { sim.one_of(Format.all) }
}

fn any_picture(seed: u16) -> Picture { Picture { width: 1 + seed % 16, height: 1 + Sim.below(9) } }

test "it needs as few copies as a search of every division" (seed: u16) {
  (picture, stages) = (any_picture(seed), any_stages(each(false, true)))
  arriving = any_arrival()
  fewest = model_fewest_stretches(stages, Format.all, picture) else {
    expect Plan(stages, picture.width, picture.height, arriving) fails Unusable { .. }
    return
  }

  plan = Plan(stages, picture.width, picture.height, arriving)
  expect plan.copies() == fewest - 1
  for i, stage in stages { expect stage.can_use(plan.layout_for(i)) }

  // It keeps any color detail that arrives, or that the first stage favors or is given, and that
  // costs no copy.
  starts = [arriving, stages[0].accepts[0], plan.layout_for(0).format]
  for start in starts.filter_map(format => format) {
    for detail in Sampling.all {
      formats = formats_within(pixels_per_color(detail))
      if formats.has(start) and model_fewest_stretches(stages, formats, picture) == fewest {
        expect plan.stretches.all(stretch => formats.has(stretch.layout.format))
      }
    }
  }
}

// Makes each stretch as long as it can be, in the first of its first stage's formats that will do.
fn model_outline(stages: [Stage], formats: [Format], picture: Picture) -> Outline? {
  var found: Outline = [], start = 0
  while start < stages.size {
    var choices: Outline = []
    for end in reverse start + 1..=stages.size {
      for format in stages[start].accepts {
        if formats.has(format) and model_can_share(stages[start..end], format, picture) {
          choices.push((start, end, format))
        }
      }
    }

    choice = try choices.first()
    found.push(choice)
    start = choice.1
  }

  found
}

test "it chooses the plan that NOTES.md describes, or names the first stage at fault" (seed: u16) {
  (picture, stages) = (any_picture(seed), any_stages(each(false, true)))
  arriving = any_arrival()
  var expected = model_outline(stages, Format.all, picture) else {
    index = stages.find_where(stage => model_outline([stage], Format.all, picture) is none)
      else panic("stages that each work alone can be planned")
    expect Plan(stages, picture.width, picture.height, arriving) fails Unusable {
      index,
      name: "stage {index}",
    }

    return
  }

  for pixels in [2, 1] {
    formats = formats_within(pixels)
    finer = model_outline(stages, formats, picture) else continue
    is_wanted =
      formats.has(stages[0].accepts[0]) or (arriving is some(format) and formats.has(format))
    if is_wanted and finer.size == expected.size { expected = finer }
  }

  // The first stretch stays, and the rest changes only if it then keeps more of that one's color.
  first = expected[0]
  for pixels in [2, 1] {
    formats = formats_within(pixels)
    if not formats.has(first.2) or expected.all(stretch => formats.has(stretch.2)) { continue }
    rest = model_outline(stages[first.1..], formats, picture) else continue
    if 1 + rest.size == expected.size {
      expected =
        [first] + rest.map(((start, end, format)) => { (first.1 + start, first.1 + end, format) })
    }
  }

  plan = Plan(stages, picture.width, picture.height, arriving)
  expect outline(plan) == expected
  for stretch in plan.stretches { expect_no_waste(stretch, stages[stretch.start..stretch.end]) }
}

// The border, the alignment, the strides and the offsets are the least that these stages can share.
fn expect_no_waste(stretch: Stretch, stages: [Stage]) {
  layout = stretch.layout
  expect layout.border == model_border(stages)
  for smaller in 1..stretch.buffer_alignment {
    expect stages.any(stage => smaller % stage.row_alignment + smaller % stage.plane_alignment > 0)
  }

  picture = Picture { width: layout.width, height: layout.height }
  expect model_layout(stages, layout.format, picture)
    == ModelLayout { strides: strides(layout), offsets: offsets(layout), size: layout.size }
}

test "of two levels of color detail that cost no copy, it keeps the higher" {
  stages = [taking([:i444]), taking([:nv12, :nv16, :nv24])]
  expect outline(Plan(stages, 64, 64)) == [(0, 1, :i444), (1, 2, :nv24)]
  expect outline(Plan([stages[0], taking([:nv12, :nv16])], 64, 64))
    == [(0, 1, :i444), (1, 2, :nv16)]
}

// A device is told one offset and one stride. It's given here the ones that it doesn't work out.
fn device_places(stage: Stage, layout: Layout) -> List<(Int, Int)> {
  var places = layout.planes.map(plane => (Int(plane.offset), Int(plane.stride)))
  places[0].1 = stage.fixed_stride else places[0].1
  rows = model_padded_rows(stage, layout.format, layout.height)
  for i in 1..places.size {
    if stage.no_gaps {
      places[i].0 = places[i - 1].0 + rows[i - 1] * places[i - 1].1
    }

    if stage.no_gaps or stage.one_stride {
      places[i].1 = model_color_stride(layout.format, places[0].1) else panic("an odd stride")
    }
  }

  places
}

// The device writes a picture, and then scribbles on the whole of each of its padding rows.
fn expect_device_works(stage: Stage, layout: Layout) {
  tight = Layout.tight(layout.format, layout.width, layout.height)
  picture = List.filled_by(tight.size, i => u8(i % 251))
  var buffer = layout.new_buffer()
  places = device_places(stage, layout)
  for i, plane in tight.planes {
    for y in 0..plane.rows {
      start = places[i].0 + y * places[i].1
      buffer[start..start + plane.row_size].copy_from(view.row(picture, plane, y))
    }
  }

  for i, padded in model_padded_rows(stage, layout.format, layout.height) {
    for y in tight.planes[i].rows..padded {
      start = places[i].0 + y * places[i].1
      buffer[start..start + places[i].1].fill(255)
    }
  }

  borders.fill(edit buffer, layout)
  var seen = tight.new_buffer()
  copying.repack(buffer, layout, edit seen, tight)

  // Filling sets the spare Y of an odd packed row, so the picture goes through a copy too.
  var expected = tight.new_buffer()
  copying.repack(picture, tight, edit expected, tight)
  expect seen == expected
}

test "a device finds the picture in any layout or crop that it can use" (seed: u16) {
  (picture, stages) = (any_picture(seed), any_stages(true))
  plan = Plan(stages, picture.width, picture.height) catch _ { return }
  for stretch in plan.stretches {
    var layouts: List<Layout> = [stretch.layout]
    for height in 1..=picture.height {
      x = sim.one_of([0, 0, 2])
      rect = Rect {
        x,
        y: sim.one_of([0, picture.height - height]),
        width: picture.width - x,
        height,
      }

      layouts.push(stretch.layout.crop(rect) catch _ { continue })
    }

    for stage in stages {
      for layout in layouts {
        if stage.can_use(layout) { expect_device_works(stage, layout) }
      }
    }
  }
}
