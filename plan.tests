// Plans worked by hand. Those for devices are in devices.tests, and plan_model.tests has the slow
// model.

import ./helpers { outline, strides, taking }
import ./layout { Border, stride_limit }

fn sizes(plan: Plan) -> List<Int> { plan.stretches.map(stretch => Int(stretch.layout.size)) }

const camera = Stage { name: "camera", accepts: [:yuyv, :nv12], row_alignment: 4 }

const effects = Stage {
  name: "effects",
  accepts: [:i420, :nv12],
  row_alignment: 32,
  border: Border.all(16),
}

const display = Stage { name: "display", accepts: [:nv12], row_alignment: 256, max_stride: 2048 }

test "stages that can agree share one buffer" {
  plan = Plan([camera, effects, display], 1280, 720)
  expect plan.copies() == 0 and outline(plan) == [(0, 3, :nv12)]
  expect plan.stretches[0].buffer_alignment == 256
  layout = plan.layout_for(2)
  expect layout.planes.map(plane => (plane.offset, plane.stride))
    == [(24_832, 1536), (1_167_872, 1536)]
  expect layout.size == 1_733_120
}

test "a border that pushes the stride past another stage's largest costs a copy" {
  plan = Plan([camera, effects, display], 2048, 1080)
  expect plan.copies() == 1 and outline(plan) == [(0, 2, :nv12), (2, 3, :nv12)]
  expect plan.layout_for(1).planes[0].stride == 2080 and plan.layout_for(2).planes[0].stride == 2048
}

test "a stage's favorite gives way to a format that saves a copy" {
  expect outline(Plan([camera], 640, 480)) == [(0, 1, :yuyv)]
  narrow = Stage { ..taking([:yuyv, :nv12]), max_stride: 1000 }
  expect outline(Plan([camera, narrow], 640, 480)) == [(0, 2, :nv12)]
}

test "three stages need a copy even though each pair could share" {
  stages = [taking([:i420, :nv12]), taking([:nv12, :nv21]), taking([:nv21, :i420])]
  expect outline(Plan(stages, 64, 64)) == [(0, 2, :nv12), (2, 3, :nv21)]
}

test "a stage that can't take the picture is named" {
  expect Plan([camera, effects, display], 2049, 1080) fails Unusable { index: 2, name: "display" }
  expect Plan([camera, taking([]), display], 64, 64) fails Unusable { index: 1, name: "stage" }
  expect Plan([display, camera, taking([])], 2049, 64) fails Unusable { index: 0, name: "display" }
  expect "{Unusable { index: 2, name: "display" }}"
    == "stage 2 (display) accepts no format in which its demands can be met"
}

test "an empty pipeline needs no buffer" {
  plan = Plan([], 64, 64)
  expect plan.stretches.is_empty() and plan.copies() == 0
}

test "a long pipeline can need a copy at every stage" {
  stages = List.filled_by(1000, i => taking([Format.all[i % 2]]))
  expect Plan(stages, 64, 64).copies() == 999
}

test "huge alignments that conflict cost a copy, and don't overflow" {
  a = Stage { ..display, row_alignment: stride_limit, max_stride: stride_limit }
  expect Plan([a, a, Stage { ..a, row_alignment: stride_limit - 1 }], 65_536, 65_536).copies() == 1
}

test "a cut moves earlier if that keeps color detail at no cost" {
  stages = [taking([:yuyv]), taking([:i420, :i422]), taking([:i420, :nv16]), taking([:nv16])]
  plan = Plan(stages, 64, 64)
  expect outline(plan) == [(0, 1, :yuyv), (1, 2, :i422), (2, 4, :nv16)]
  expect not plan.loses_color()
}

test "color detail isn't worth an extra copy, but its loss is reported" {
  plan = Plan([taking([:yuyv]), taking([:i420, :i422]), taking([:i420, :nv16])], 64, 64)
  expect outline(plan) == [(0, 1, :yuyv), (1, 3, :i420)]
  expect plan.loses_color()
}

fn loses_color_through(formats: List<Format>) -> Bool {
  Plan(formats.map(format => taking([format])), 64, 64).loses_color()
}

test loses_color_through {
  []                           => false
  [:i444]                      => false
  [:nv12, :i420, :yuyv, :i444] => false
  [:i444, :yuyv]               => true
  [:yuyv, :uyvy, :nv16, :nv12] => true
  [:nv12, :i444, :nv12]        => true
  [:yuyv, :nv12, :i444]        => true
}

test "of two levels of color detail that cost no copy, it keeps the higher" {
  stages = [taking([:i444]), taking([:nv12, :nv16, :nv24])]
  expect outline(Plan(stages, 64, 64)) == [(0, 1, :i444), (1, 2, :nv24)]
  expect outline(Plan([stages[0], taking([:nv12, :nv16])], 64, 64))
    == [(0, 1, :i444), (1, 2, :nv16)]
}

test "it doesn't choose more color detail than the first stage's favorite has" {
  expect outline(Plan([taking([:nv12, :i444]), taking([:i444, :nv12])], 64, 64)) == [(0, 2, :nv12)]
}

test "a copy keeps the color of a format that the first stage didn't favor" {
  stages = [taking([:nv12, :yuyv]), taking([:yuyv]), taking([:nv12, :nv16])]
  plan = Plan(stages, 1280, 720)
  expect outline(plan) == [(0, 2, :yuyv), (2, 3, :nv16)] and plan.layout_for(2).size == 1_843_200
  expect plan.copies() == 1 and not plan.loses_color()
}

test "a copy that can't keep all of the first stage's color keeps as much as it can" {
  plan = Plan([taking([:nv12, :i444]), taking([:i444]), taking([:nv12, :nv16])], 1280, 720)
  expect outline(plan) == [(0, 2, :i444), (2, 3, :nv16)]
  expect plan.copies() == 1 and plan.loses_color()
}

test "the color that the first stage is given isn't worth an extra copy" {
  stages = [taking([:nv12, :yuyv]), taking([:yuyv]), taking([:nv12, :nv16]), taking([:nv12])]
  plan = Plan(stages, 1280, 720)
  expect outline(plan) == [(0, 2, :yuyv), (2, 4, :nv12)]
  expect plan.copies() == 1 and plan.loses_color()
}

test "keeping a favorite's color can give the first stage more, and that's kept too" {
  stages = [taking([:yuyv, :nv12, :i444]), taking([:nv12, :i444]), taking([:nv21, :nv16, :nv24])]
  expect outline(Plan(stages, 64, 64)) == [(0, 2, :i444), (2, 3, :nv24)]
}

const screen = Stage { name: "screen", accepts: [:nv12, :yuyv], row_alignment: 256 }

test "the color that frames arrive with is kept, or as much of it as can be" {
  arriving = each(Format.yuyv, :i444)
  plan = Plan([screen], 640, 480, arriving)
  expect outline(plan) == [(0, 1, :yuyv)]
  expect strides(plan.layout_for(0)) == [1280] and plan.layout_for(0).size == 614_400
  expect plan.copies() == 0 and plan.loses_color() == (arriving == :i444)
}

test "frames that arrive with no more color than the favorite has change nothing" {
  plan = each(Plan([screen], 640, 480), Plan([screen], 640, 480, arriving: :i420))
  expect outline(plan) == [(0, 1, :nv12)]
  expect strides(plan.layout_for(0)) == [768, 768] and plan.layout_for(0).size == 552_960
  expect not plan.loses_color()
}

test "the color that frames arrive with isn't worth an extra copy, but its loss is reported" {
  plan = Plan([screen, taking([:nv12])], 640, 480, arriving: :yuyv)
  expect outline(plan) == [(0, 2, :nv12)]
  expect plan.layout_for(0) == Plan([screen], 640, 480).layout_for(0)
  expect plan.copies() == 0 and plan.loses_color()
}

test "the first stage needn't accept the format that frames arrive in" {
  plan = Plan([taking([:nv12, :i444]), taking([:i420, :nv16, :nv24])], 64, 64, arriving: :yuyv)
  expect outline(plan) == [(0, 1, :i444), (1, 2, :nv24)]
  expect plan.copies() == 1 and not plan.loses_color()
}

test "each stretch gets the first of its formats that has the color that arrives" {
  stages = [taking([:nv12, :nv16, :nv24]), taking([:i420, :i444, :i422])]
  plan = Plan(stages, 640, 480, arriving: :uyvy)
  expect outline(plan) == [(0, 1, :nv16), (1, 2, :i444)] and sizes(plan) == [614_400, 921_600]
  expect plan.copies() == 1 and not plan.loses_color() and plan.arriving == :uyvy

  untold = Plan(stages, 640, 480)
  expect outline(untold) == [(0, 1, :nv12), (1, 2, :i420)] and sizes(untold) == [460_800, 460_800]
}

test "a pipeline with no stages loses none of the color that arrives" {
  plan = Plan([], 64, 64, arriving: each(Format.all))
  expect plan.copies() == 0 and not plan.loses_color()
}

test "a crop for the whole pipeline has to suit every stretch" {
  plan = Plan([taking([:yuyv]), taking([:nv12]), taking([:i444])], 64, 64)
  expect plan.check_crop(Rect { x: 2, y: 2, width: 8, height: 8 }) succeeds
  expect plan.check_crop(Rect { x: 2, y: 1, width: 8, height: 8 }) fails :splits_color
}

test "a plan may allow a crop that none of its stages can use" {
  framed = Stage { ..taking([:nv12]), border: Border.all(16) }
  aligned = Stage { ..taking([:nv12]), row_alignment: 256 }
  plan = Plan([framed, aligned], 1920, 1080)
  rect = Rect { x: 320, y: 180, width: 1280, height: 720 }
  expect plan.copies() == 0
  expect plan.check_crop(rect) succeeds
  crop = plan.layout_for(0).crop(rect)
  expect not framed.can_use(crop) and not aligned.can_use(crop)
}

test "a pipeline with no stages still refuses a crop that's empty or outside the picture" {
  plan = Plan([], 64, 48)
  expect plan.check_crop(Rect { x: 0, y: 0, width: 64, height: 49 }) fails :outside_picture
  expect plan.check_crop(Rect { x: -2, y: 0, width: 8, height: 8 }) fails :outside_picture
  expect plan.check_crop(Rect { x: 2, y: 2, width: 0, height: 8 }) fails :empty

  // It has no format, so there's no color sample to split.
  expect plan.check_crop(Rect { x: 1, y: 1, width: 63, height: 47 }) succeeds
}

// These six show rules that can cost a copy or memory.

test "one stage's left border and another's right border don't share bytes" {
  left = Stage { ..taking([:nv12]), border: Border { left: 16 } }
  right = Stage { ..taking([:nv12]), border: Border { right: 16 } }
  expect Plan([left, Stage { ..right, max_stride: 1936 }], 1920, 1080).copies() == 1
  expect Plan([left, Stage { ..right, max_stride: 1952 }], 1920, 1080).copies() == 0
}

test "a border after an odd width has color samples of its own" {
  stage = Stage { ..taking([:nv12]), border: Border { right: 1 } }
  expect Plan([Stage { ..stage, max_stride: 1920 }], 1919, 1080) fails Unusable { .. }
  expect strides(Plan([stage], 1919, 1080).layout_for(0)) == [1920, 1922]
}

test "a color plane's stride needn't follow from the brightness plane's" {
  expect strides(Plan([Stage { ..taking([:i420]), row_alignment: 64 }], 800, 600).layout_for(0))
    == [832, 448, 448]
}

test "formats that differ only in the order of their planes cost a copy" {
  expect Plan([taking([:i420]), taking([:yv12])], 1920, 1080).copies() == 1
}

test "memory is never worth an extra copy" {
  stages = [4096, 1000].map(row_alignment => Stage { ..taking([:nv12]), row_alignment })
  expect Plan(stages, 1920, 1080).layout_for(0).size == 829_440_000
}

test "a largest stride keeps a small picture out of a huge buffer" {
  gapless = Stage { ..taking([:i420]), no_gaps: true }
  paged = Stage { ..taking([:i420]), plane_alignment: 2_097_152 }
  expect sizes(Plan([gapless, paged], 1920, 1080)) == [1_698_693_120]
  expect sizes(Plan([Stage { ..gapless, max_stride: 4096 }, paged], 1920, 1080))
    == [3_110_400, 4_712_704]
}
