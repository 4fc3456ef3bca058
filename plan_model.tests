// Generated plans, against a model that tries every stride for each plane, and every way of cutting
// the pipeline. The model mustn't call the code that it checks.

import ./framebuf { Border, Format, Plan, Sampling, Stage, Stretch, Unusable }
import ./generators { Picture, any_arrival, any_picture, any_stages }
import ./helpers { Outline, offsets, outline, strides }

// The bytes in each plane's row that cover this many pixels.
fn model_row_sizes(format: Format, pixels: Int) -> List<Int> {
  pairs = (pixels + 1) / 2
  match format {
    :i420 | :yv12 | :i422 => [pixels, pairs, pairs]
    :nv12 | :nv21 | :nv16 => [pixels, 2 * pairs]
    :yuyv | :uyvy => [4 * pairs]
    :i444 => [pixels, pixels, pixels]
    :nv24 => [pixels, 2 * pixels]
  }
}

// The rows in each plane that cover this many rows of pixels.
fn model_rows(format: Format, pixels: Int) -> List<Int> {
  pairs = (pixels + 1) / 2
  match format {
    :i420 | :yv12 => [pixels, pairs, pairs]
    :nv12 | :nv21 => [pixels, pairs]
    :i422 | :i444 => [pixels, pixels, pixels]
    :nv16 | :nv24 => [pixels, pixels]
    :yuyv | :uyvy => [pixels]
  }
}

// The rows in each plane at a stage's padded height.
pub fn model_padded_rows(stage: Stage, format: Format, height: Int) -> List<Int> {
  var padded = height
  while padded % stage.height_multiple != 0 { padded += 1 }
  model_rows(format, padded)
}

// The color stride of a device that takes one stride, or none if it can't take this one.
pub fn model_color_stride(format: Format, first: Int) -> Int? {
  match format {
    :i420 | :yv12 | :i422 => if first % 2 == 0 { first / 2 } else { none }
    :nv24 => 2 * first
    else => first
  }
}

fn model_border(stages: [Stage]) -> Border {
  Border {
    left: largest(stages.map(stage => Int(stage.border.left))),
    top: largest(stages.map(stage => Int(stage.border.top))),
    right: largest(stages.map(stage => Int(stage.border.right))),
    bottom: largest(stages.map(stage => Int(stage.border.bottom))),
  }
}

data ModelLayout { strides: List<Int>, offsets: List<Int>, size: Int }

// Returns the layout with the least strides, and then the least offsets, that the stages can share.
fn model_layout(stages: [Stage], format: Format, picture: Picture) -> ModelLayout? {
  if not stages.all(stage => stage.accepts.has(format)) { return none }
  has_one_stride = stages.any(stage => stage.one_stride or stage.no_gaps)
  options = model_stride_options(stages, format, picture.width)
  for first in options[0] {
    if stages.any(stage => (stage.fixed_stride else first) != first) { continue }
    strides = [first] + options[1..].filter_map(colors => {
      colors.filter(color => not has_one_stride or color == model_color_stride(format, first)).min()
    })

    if strides.size < options.size { continue }
    if model_placed(stages, format, picture.height, strides) is some(layout) { return layout }
  }

  none
}

// Returns the strides that each plane could have, if it were the only one.
fn model_stride_options(stages: [Stage], format: Format, width: Int) -> List<List<Int>> {
  border = model_border(stages)
  (lefts, rights) = (model_row_sizes(format, border.left), model_row_sizes(format, border.right))
  var options = List<List<Int>>()
  for i, row_size in model_row_sizes(format, width) {
    var strides = List<Int>()
    for stride in lefts[i] + row_size + rights[i]..=stages[0].max_stride {
      if stages.all(stage => stride % stage.row_alignment == 0 and stride <= stage.max_stride) {
        strides.push(stride)
      }
    }

    options.push(strides)
  }

  options
}

// Moves each plane on a byte at a time, until it's where every stage can use it.
fn model_placed(stages: [Stage], format: Format, height: Int, strides: [Int]) -> ModelLayout? {
  border = model_border(stages)
  gapless = stages.filter(stage => stage.no_gaps and strides.size > 1)
  if not gapless.is_empty() and border.top + border.left > 0 { return none }
  var offsets = List<Int>(), size = 0
  for i, stride in strides {
    expected = if i == 0 {
      []
    } else {
      gapless.map(stage => {
        offsets[i - 1] + model_padded_rows(stage, format, height)[i - 1] * strides[i - 1]
      })
    }

    var offset =
      size + model_rows(format, border.top)[i] * stride + model_row_sizes(format, border.left)[i]
    while stages.any(stage => offset % stage.row_alignment + offset % stage.plane_alignment > 0)
        or expected.any(at => offset < at) {
      offset += 1
    }

    if expected.any(at => offset != at) { return none }
    bordered = model_rows(format, height)[i] + model_rows(format, border.bottom)[i]
    padded = largest(stages.map(stage => model_padded_rows(stage, format, height)[i]))
    offsets.push(offset)
    size = offset + max(bordered, padded) * stride
  }

  ModelLayout { strides, offsets, size }
}

fn model_can_share(stages: [Stage], format: Format, picture: Picture) -> Bool {
  model_layout(stages, format, picture) is not none
}

fn largest(numbers: [Int]) -> Int { numbers.max() else panic("a stretch has a stage") }

fn model_fewest_stretches(stages: [Stage], formats: [Format], picture: Picture) -> Int? {
  if stages.is_empty() { return 0 }
  var counts = List<Int>()
  for end in 1..=stages.size {
    if formats.any(format => model_can_share(stages[..end], format, picture))
        and model_fewest_stretches(stages[end..], formats, picture) is some(rest) {
      counts.push(1 + rest)
    }
  }

  counts.min()
}

fn pixels_per_color(sampling: Sampling) -> Int { sampling.across * sampling.down }

// The formats in which at most this many pixels share a color sample.
fn formats_within(pixels: Int) -> List<Format> {
  Format.all.filter(format => pixels_per_color(format.sampling) <= pixels)
}

test "it needs as few copies as a search of every division" (seed: u16) {
  (picture, stages) = (any_picture(seed), any_stages(each(false, true)))
  arriving = any_arrival()
  fewest = model_fewest_stretches(stages, Format.all, picture) else {
    expect Plan(stages, picture.width, picture.height, arriving) fails Unusable { .. }
    return
  }

  plan = Plan(stages, picture.width, picture.height, arriving)
  expect plan.copies() == fewest - 1
  for i, stage in stages { expect stage.can_use(plan.layout_for(i)) }

  // It keeps any color detail that arrives, or that the first stage favors or is given, and that
  // costs no copy.
  starts = [arriving, stages[0].accepts[0], plan.layout_for(0).format]
  for start in starts.filter_map(format => format) {
    for detail in Sampling.all {
      formats = formats_within(pixels_per_color(detail))
      if formats.has(start) and model_fewest_stretches(stages, formats, picture) == fewest {
        expect plan.stretches.all(stretch => formats.has(stretch.layout.format))
      }
    }
  }
}

// Makes each stretch as long as it can be, in the first of its first stage's formats that will do.
fn model_outline(stages: [Stage], formats: [Format], picture: Picture) -> Outline? {
  var found: Outline = [], start = 0
  while start < stages.size {
    var choices: Outline = []
    for end in reverse start + 1..=stages.size {
      for format in stages[start].accepts {
        if formats.has(format) and model_can_share(stages[start..end], format, picture) {
          choices.push((start, end, format))
        }
      }
    }

    choice = try choices.first()
    found.push(choice)
    start = choice.1
  }

  found
}

// The model of the color rule in NOTES.md. Returns none if some stage can't take the picture.
fn model_plan(stages: [Stage], arriving: Format?, picture: Picture) -> Outline? {
  wanted = try model_keeping_wanted_color(stages, arriving, picture)
  model_keeping_given_color(wanted, stages, picture)
}

// Keeps as much of the color that arrives, or that the first stage favors, as costs no copy.
fn model_keeping_wanted_color(stages: [Stage], arriving: Format?, picture: Picture) -> Outline? {
  var best = try model_outline(stages, Format.all, picture)
  for pixels in [2, 1] {
    formats = formats_within(pixels)
    finer = model_outline(stages, formats, picture) else continue
    is_wanted =
      formats.has(stages[0].accepts[0]) or (arriving is some(format) and formats.has(format))
    if is_wanted and finer.size == best.size { best = finer }
  }

  best
}

// The first stretch stays, and the rest changes only if it then keeps more of that one's color.
fn model_keeping_given_color(take best: Outline, stages: [Stage], picture: Picture) -> Outline {
  first = best[0]
  (_, cut, given) = first
  for pixels in [2, 1] {
    formats = formats_within(pixels)
    if not formats.has(given) or best.all(((_, _, format)) => formats.has(format)) { continue }
    rest = model_outline(stages[cut..], formats, picture) else continue
    if 1 + rest.size == best.size {
      best = [first] + rest.map(((start, end, format)) => { (cut + start, cut + end, format) })
    }
  }

  best
}

test "it chooses the plan that NOTES.md describes, or names the first stage at fault" (seed: u16) {
  (picture, stages) = (any_picture(seed), any_stages(each(false, true)))
  arriving = any_arrival()
  expected = model_plan(stages, arriving, picture) else {
    index = stages.find_where(stage => model_outline([stage], Format.all, picture) is none)
      else panic("stages that each work alone can be planned")
    expect Plan(stages, picture.width, picture.height, arriving) fails Unusable {
      index,
      name: "stage {index}",
    }

    return
  }

  plan = Plan(stages, picture.width, picture.height, arriving)
  expect outline(plan) == expected
  for stretch in plan.stretches { expect_no_waste(stretch, stages[stretch.start..stretch.end]) }
}

// The border, the alignment, the strides and the offsets are the least that these stages can share.
fn expect_no_waste(stretch: Stretch, stages: [Stage]) {
  layout = stretch.layout
  expect layout.border == model_border(stages)
  for smaller in 1..stretch.buffer_alignment {
    expect stages.any(stage => smaller % stage.row_alignment + smaller % stage.plane_alignment > 0)
  }

  picture = Picture { width: layout.width, height: layout.height }
  expect model_layout(stages, layout.format, picture)
    == ModelLayout { strides: strides(layout), offsets: offsets(layout), size: layout.size }
}
