import sim
import ./layout { Border, stride_limit }

fn outline(plan: Plan) -> List<(Int, Int, Format)> {
  plan.stretches.map(stretch => (Int(stretch.start), Int(stretch.end), stretch.layout.format))
}

fn strides(plan: Plan) -> List<Int> { plan.layout_for(0).planes.map(plane => Int(plane.stride)) }

fn taking(accepts: [Format]) -> Stage { Stage { name: "stage", accepts } }

const camera = Stage { name: "camera", accepts: [:yuyv, :nv12], row_alignment: 4 }

const effects = Stage {
  name: "effects",
  accepts: [:i420, :nv12],
  row_alignment: 32,
  border: Border.all(16),
}

const display = Stage { name: "display", accepts: [:nv12], row_alignment: 256, max_stride: 2048 }

test "stages that can agree share one buffer" {
  plan = Plan([camera, effects, display], 1280, 720)
  expect plan.copies() == 0 and outline(plan) == [(0, 3, :nv12)]
  expect plan.stretches[0].buffer_alignment == 256
  layout = plan.layout_for(2)
  expect layout.planes.map(plane => (plane.offset, plane.stride))
    == [(24_832, 1536), (1_167_872, 1536)]
  expect layout.size == 1_733_120
}

test "a border that pushes the stride past another stage's largest costs a copy" {
  plan = Plan([camera, effects, display], 2048, 1080)
  expect plan.copies() == 1 and outline(plan) == [(0, 2, :nv12), (2, 3, :nv12)]
  expect plan.layout_for(1).planes[0].stride == 2080 and plan.layout_for(2).planes[0].stride == 2048
}

test "a stage's favorite gives way to a format that saves a copy" {
  expect outline(Plan([camera], 640, 480)) == [(0, 1, :yuyv)]
  narrow = Stage { ..taking([:yuyv, :nv12]), max_stride: 1000 }
  expect outline(Plan([camera, narrow], 640, 480)) == [(0, 2, :nv12)]
}

test "three stages need a copy even though each pair could share" {
  stages = [taking([:i420, :nv12]), taking([:nv12, :nv21]), taking([:nv21, :i420])]
  expect outline(Plan(stages, 64, 64)) == [(0, 2, :nv12), (2, 3, :nv21)]
}

test "a stage that can't take the picture is named" {
  expect Plan([camera, effects, display], 2049, 1080) fails Unusable { index: 2, name: "display" }
  expect Plan([camera, taking([]), display], 64, 64) fails Unusable { index: 1, name: "stage" }
  expect Plan([display, camera, taking([])], 2049, 64) fails Unusable { index: 0, name: "display" }
  expect "{Unusable { index: 2, name: "display" }}"
    == "stage 2 (display) accepts no format in which its demands can be met"
}

test "an empty pipeline needs no buffer" {
  plan = Plan([], 64, 64)
  expect plan.stretches.is_empty() and plan.copies() == 0
}

test "a long pipeline can need a copy at every stage" {
  stages = List.filled_by(1000, i => taking([Format.all[i % 2]]))
  expect Plan(stages, 64, 64).copies() == 999
}

test "huge alignments that conflict cost a copy, and don't overflow" {
  a = Stage { ..display, row_alignment: stride_limit, max_stride: stride_limit }
  expect Plan([a, a, Stage { ..a, row_alignment: stride_limit - 1 }], 65_536, 65_536).copies() == 1
}

test "a cut moves earlier if that keeps color detail at no cost" {
  stages = [taking([:yuyv]), taking([:i420, :i422]), taking([:i420, :nv16]), taking([:nv16])]
  plan = Plan(stages, 64, 64)
  expect outline(plan) == [(0, 1, :yuyv), (1, 2, :i422), (2, 4, :nv16)]
  expect not plan.loses_color()
}

test "color detail isn't worth an extra copy, but its loss is reported" {
  plan = Plan([taking([:yuyv]), taking([:i420, :i422]), taking([:i420, :nv16])], 64, 64)
  expect outline(plan) == [(0, 1, :yuyv), (1, 3, :i420)]
  expect plan.loses_color()
}

fn loses_color_through(formats: List<Format>) -> Bool {
  Plan(formats.map(format => taking([format])), 64, 64).loses_color()
}

test loses_color_through {
  []                           => false
  [:i444]                      => false
  [:nv12, :i420, :yuyv, :i444] => false
  [:i444, :yuyv]               => true
  [:yuyv, :uyvy, :nv16, :nv12] => true
  [:nv12, :i444, :nv12]        => true
  [:yuyv, :nv12, :i444]        => true
}

test "it doesn't choose more color detail than the first stage's favorite has" {
  expect outline(Plan([taking([:nv12, :i444]), taking([:i444, :nv12])], 64, 64)) == [(0, 2, :nv12)]
}

test "a crop for the whole pipeline has to suit every stretch" {
  plan = Plan([taking([:yuyv]), taking([:nv12]), taking([:i444])], 64, 64)
  expect plan.check_crop(Rect { x: 2, y: 2, width: 8, height: 8 }) succeeds
  expect plan.check_crop(Rect { x: 2, y: 1, width: 8, height: 8 }) fails :splits_color
}

test "a pipeline with no stages still refuses a crop that's empty or outside the picture" {
  plan = Plan([], 64, 48)
  expect plan.check_crop(Rect { x: 0, y: 0, width: 64, height: 49 }) fails :outside_picture
  expect plan.check_crop(Rect { x: -2, y: 0, width: 8, height: 8 }) fails :outside_picture
  expect plan.check_crop(Rect { x: 2, y: 2, width: 0, height: 8 }) fails :empty

  // It has no format, so there's no color sample to split.
  expect plan.check_crop(Rect { x: 1, y: 1, width: 63, height: 47 }) succeeds
}

// These five show rules in NOTES.md that can cost a copy or memory.

test "one stage's left border and another's right border don't share bytes" {
  left = Stage { ..taking([:nv12]), border: Border { left: 16 } }
  right = Stage { ..taking([:nv12]), border: Border { right: 16 } }
  expect Plan([left, Stage { ..right, max_stride: 1936 }], 1920, 1080).copies() == 1
  expect Plan([left, Stage { ..right, max_stride: 1952 }], 1920, 1080).copies() == 0
}

test "a border after an odd width has color samples of its own" {
  stage = Stage { ..taking([:nv12]), border: Border { right: 1 } }
  expect Plan([Stage { ..stage, max_stride: 1920 }], 1919, 1080) fails Unusable { .. }
  expect strides(Plan([stage], 1919, 1080)) == [1920, 1922]
}

test "a color plane's stride needn't follow from the brightness plane's" {
  expect strides(Plan([Stage { ..taking([:i420]), row_alignment: 64 }], 800, 600))
    == [832, 448, 448]
}

test "formats that differ only in the order of their planes cost a copy" {
  expect Plan([taking([:i420]), taking([:yv12])], 1920, 1080).copies() == 1
}

test "memory is never worth an extra copy" {
  stages = [4096, 1000].map(row_alignment => Stage { ..taking([:nv12]), row_alignment })
  expect Plan(stages, 1920, 1080).layout_for(0).size == 829_440_000
}

// The model tries every stride for each plane, and every way of cutting the pipeline.

// The bytes in each plane's row that cover this many pixels.
fn model_row_sizes(format: Format, pixels: Int) -> List<Int> {
  pairs = (pixels + 1) / 2
  match format {
    :i420 | :yv12 | :i422 => [pixels, pairs, pairs]
    :nv12 | :nv21 | :nv16 => [pixels, 2 * pairs]
    :yuyv | :uyvy => [4 * pairs]
    :i444 => [pixels, pixels, pixels]
    :nv24 => [pixels, 2 * pixels]
  }
}

fn model_can_share(stages: [Stage], format: Format, width: Int) -> Bool {
  if not stages.all(stage => stage.accepts.has(format)) { return false }
  lefts = model_row_sizes(format, largest(stages.map(stage => Int(stage.border.left))))
  rights = model_row_sizes(format, largest(stages.map(stage => Int(stage.border.right))))
  for i, row_size in model_row_sizes(format, width) {
    var is_possible = false
    for stride in lefts[i] + row_size + rights[i]..=stages[0].max_stride {
      if stages.all(stage => stride % stage.row_alignment == 0 and stride <= stage.max_stride) {
        is_possible = true
      }
    }

    if not is_possible { return false }
  }

  true
}

fn largest(numbers: [Int]) -> Int { numbers.max() else panic("a stretch has a stage") }

fn model_fewest_stretches(stages: [Stage], formats: [Format], width: Int) -> Int? {
  if stages.is_empty() { return 0 }
  var counts = List<Int>()
  for end in 1..=stages.size {
    if formats.any(format => model_can_share(stages[..end], format, width))
        and model_fewest_stretches(stages[end..], formats, width) is some(rest) {
      counts.push(1 + rest)
    }
  }

  counts.min()
}

fn pixels_per_color(sampling: Sampling) -> Int { sampling.across * sampling.down }

// The numbers are small, so that every kind of demand often conflicts with the others.
fn any_stage() -> Stage {
  var accepts = Format.all.filter(_ => Sim.below(2) == 0)
  if Sim.below(2) == 0 { accepts.reverse() }
  Stage {
    name: "stage",
    accepts,
    row_alignment: sim.one_of([1, 1, 2, 3, 4, 6, 8]),
    border: Border {
      left: Sim.below(4),
      top: Sim.below(4),
      right: Sim.below(4),
      bottom: Sim.below(4),
    },
    max_stride: 16 + Sim.below(32),
  }
}

test "it needs as few copies as a search of every division" (seed: u16) {
  width = 1 + seed % 16
  stages = List.filled_by(1 + Sim.below(6), _ => any_stage())
  fewest = model_fewest_stretches(stages, Format.all, width) else {
    expect Plan(stages, width, 5) fails Unusable { .. }
    return
  }

  plan = Plan(stages, width, 5)
  expect plan.copies() == fewest - 1
  for i, stage in stages { expect stage.can_use(plan.layout_for(i)) }

  // It keeps any color detail that the first stage favors, and that costs no copy.
  for detail in Sampling.all {
    formats =
      Format.all.filter(format => pixels_per_color(format.sampling) <= pixels_per_color(detail))
    if formats.has(stages[0].accepts[0])
        and model_fewest_stretches(stages, formats, width) == fewest {
      expect plan.stretches.all(stretch => formats.has(stretch.layout.format))
    }
  }
}

// Makes each stretch as long as it can be, in the first of its first stage's formats that will do.
fn model_outline(stages: [Stage], formats: [Format], width: Int) -> List<(Int, Int, Format)>? {
  var found = List<(Int, Int, Format)>(), start = 0
  while start < stages.size {
    var choices = List<(Int, Int, Format)>()
    for end in reverse start + 1..=stages.size {
      for format in stages[start].accepts {
        if formats.has(format) and model_can_share(stages[start..end], format, width) {
          choices.push((start, end, format))
        }
      }
    }

    choice = try choices.first()
    found.push(choice)
    start = choice.1
  }

  found
}

test "it chooses the plan that NOTES.md describes, or names the first stage at fault" (seed: u16) {
  width = 1 + seed % 16
  stages = List.filled_by(1 + Sim.below(6), i => Stage { ..any_stage(), name: "stage {i}" })
  var expected = model_outline(stages, Format.all, width) else {
    index = stages.find_where(stage => model_outline([stage], Format.all, width) is none)
      else panic("stages that each work alone can be planned")
    expect Plan(stages, width, 5) fails Unusable { index, name: "stage {index}" }
    return
  }

  for pixels in [2, 1] {
    formats = Format.all.filter(format => pixels_per_color(format.sampling) <= pixels)
    finer = model_outline(stages, formats, width) else continue
    if formats.has(stages[0].accepts[0]) and finer.size == expected.size { expected = finer }
  }

  plan = Plan(stages, width, 5)
  expect outline(plan) == expected
  for stretch in plan.stretches { expect_no_waste(stretch, stages[stretch.start..stretch.end]) }
}

// The border, the alignment and the strides are the least that these stages can share.
fn expect_no_waste(stretch: Stretch, stages: [Stage]) {
  layout = stretch.layout
  expect layout.border == Border {
    left: largest(stages.map(stage => Int(stage.border.left))),
    top: largest(stages.map(stage => Int(stage.border.top))),
    right: largest(stages.map(stage => Int(stage.border.right))),
    bottom: largest(stages.map(stage => Int(stage.border.bottom))),
  }

  for smaller in 1..stretch.buffer_alignment {
    expect stages.any(stage => smaller % stage.row_alignment != 0)
  }

  for plane in layout.planes {
    expect plane.stride - stretch.buffer_alignment < plane.left + plane.row_size + plane.right
  }
}

test "of two levels of color detail that cost no copy, it keeps the higher" {
  stages = [taking([:i444]), taking([:nv12, :nv16, :nv24])]
  expect outline(Plan(stages, 64, 64)) == [(0, 1, :i444), (1, 2, :nv24)]
  expect outline(Plan([stages[0], taking([:nv12, :nv16])], 64, 64))
    == [(0, 1, :i444), (1, 2, :nv16)]
}
