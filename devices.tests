// Plans for devices that find the planes themselves. The cases that were worked by hand come first,
// and then a simulated device.

import sim
import ./framebuf {
  Border, Format, Layout, Plan, PlaneAlignment, Rect, Stage, Unusable, fill_borders, repack, row,
}
import ./generators { any_picture, any_stages }
import ./helpers { offsets, strides, taking }
import ./plan_model { model_color_stride, model_padded_rows }

// Returns the layout of a pipeline that has to need no copy.
fn shared(stages: [Stage], width: Int, height: Int) -> Layout {
  plan = Plan(stages, width, height)
  expect plan.copies() == 0
  for stage in stages { expect stage.can_use(plan.layout_for(0)) }
  plan.layout_for(0)
}

test "one stride can take a wider stride than any stage needs alone" {
  camera = Stage { ..taking([:i420]), row_alignment: 64 }
  display = Stage { ..taking([:i420]), one_stride: true }
  layout = shared([camera, display], 800, 600)
  expect strides(layout) == [896, 448, 448] and offsets(layout) == [0, 537_600, 672_000]
  expect layout.size == 806_400

  plan = Plan([camera, Stage { ..display, max_stride: 880 }], 800, 600)
  expect plan.stretches.map(stretch => strides(stretch.layout))
    == [[832, 448, 448], [800, 400, 400]]
  expect not display.can_use(plan.layout_for(0))
}

fn one_stride_at_width_9(format: Format) -> List<Int> {
  strides(shared([Stage { ..taking([format]), row_alignment: 3, one_stride: true }], 9, 2))
}

test one_stride_at_width_9 {
  :i420 => [12, 6, 6]
  :yv12 => [12, 6, 6]
  :i422 => [12, 6, 6]
  :nv12 => [12, 12]
  :nv21 => [12, 12]
  :nv16 => [12, 12]
  :i444 => [9, 9, 9]
  :nv24 => [9, 18]
  :yuyv => [21]
  :uyvy => [21]
}

test "the largest stride applies to a color stride that's double the first" {
  stage = Stage { ..taking([:nv24]), row_alignment: 64, max_stride: 200 }
  expect strides(shared([stage], 65, 2)) == [128, 192]
  expect Plan([Stage { ..stage, one_stride: true }], 65, 2) fails Unusable { .. }
}

test "a fixed stride is the first plane's, and the rest follow it only with one stride" {
  camera = Stage { name: "camera", accepts: [:i420], fixed_stride: 2048 }
  display = Stage { ..taking([:i420]), row_alignment: 64 }
  expect strides(shared([camera, display], 1920, 1080)) == [2048, 960, 960]
  expect strides(shared([Stage { ..camera, one_stride: true }, display], 1920, 1080))
    == [2048, 1024, 1024]
  expect Plan([camera, Stage { ..display, row_alignment: 48 }], 1920, 1080).copies() == 1
  expect not camera.can_use(Layout.tight(:i420, 1920, 1080))
}

test "a fixed stride that's too small, or that can't be halved, is refused" {
  camera = Stage { name: "camera", accepts: [:i420] }
  wrong = each(
    Stage { ..camera, fixed_stride: 1900 },
    Stage { ..camera, fixed_stride: 1921, one_stride: true },
    Stage { ..camera, fixed_stride: 2048, max_stride: 2047 },
  )

  display = Stage { ..taking([:i420]), row_alignment: 64 }
  expect Plan([wrong, display], 1920, 1080) fails Unusable { index: 0, name: "camera" }
}

test "stages share a buffer only if they fix the same stride" {
  stage = Stage { ..taking([:yuyv]), fixed_stride: 101 }
  expect strides(shared([stage, taking([:yuyv]), stage], 16, 16)) == [101]
  expect Plan([stage, Stage { ..stage, fixed_stride: 102 }], 16, 16).copies() == 1
}

test "the largest fixed stride can't be doubled, so another format is taken" {
  stage = Stage { ..taking([:nv24, :i444]), fixed_stride: 0x7fff_ffff, one_stride: true }
  expect strides(shared([stage], 16, 16)) == [0x7fff_ffff, 0x7fff_ffff, 0x7fff_ffff]
}

fn padded_to(height_multiple: Int) -> Stage { Stage { ..taking([:nv12]), height_multiple } }

const bottom_of_4 = Stage { ..taking([:nv12]), border: Border { bottom: 4 } }

test "stages share the largest padded height, which also holds the bottom border" {
  layout = shared([padded_to(16), padded_to(24), bottom_of_4], 1920, 1080)
  expect strides(layout) == [1920, 1920] and offsets(layout) == [0, 2_088_960]
  expect layout.size == 3_133_440
  expect layout.planes.map(plane => (plane.bottom, plane.padding_rows)) == [(4, 8), (2, 4)]
}

test "a copy leaves padding rows alone, and filling changes only those that are border" {
  layout = shared([padded_to(16), padded_to(24), bottom_of_4], 1920, 1080)
  tight = Layout.tight(:nv12, 1920, 1080)
  picture = List.filled_by(tight.size, i => u8(10 + i % 241))
  var buffer = List.filled(layout.size, u8(7))
  repack(picture, tight, edit buffer, layout)
  expect buffer[1080 * 1920..1088 * 1920].all(byte => byte == 7)
  fill_borders(edit buffer, layout)
  for y in 1080..1084 {
    expect buffer[y * 1920..(y + 1) * 1920] == picture[1079 * 1920..1080 * 1920]
  }

  expect buffer[1084 * 1920..1088 * 1920].all(byte => byte == 7)
  expect buffer[2_088_960 + 542 * 1920..].all(byte => byte == 7)
}

test "a bottom border counts as room for padding rows, but padding rows aren't a border" {
  expect padded_to(4).can_use(shared([bottom_of_4], 8, 5))
  expect not padded_to(10).can_use(shared([bottom_of_4], 8, 5))
  expect not bottom_of_4.can_use(shared([padded_to(16)], 8, 5))
}

test "a crop has no padding rows" {
  whole = shared([padded_to(16)], 1920, 1080)
  expect not padded_to(16).can_use(whole.crop(Rect { x: 0, y: 0, width: 1920, height: 1080 }))
}

test "a padded height can be more than any picture's" {
  expect shared([padded_to(65_535)], 2, 65_536).size == 2 * (131_070 + 65_535)
  expect shared([padded_to(65_536)], 2, 1).size == 2 * (65_536 + 32_768)
}

const paged = Stage { name: "display", accepts: [:nv12], plane_alignment: 4096 }

test "a plane alignment moves the planes, and leaves the strides alone" {
  layout = shared([paged], 1920, 1080)
  expect strides(layout) == [1920, 1920] and offsets(layout) == [0, 2_076_672]
  expect layout.size == 3_113_472
  expect Plan([paged], 1920, 1080).stretches[0].buffer_alignment == 4096
  expect not paged.can_use(Layout.tight(:nv12, 1920, 1080))
}

test "it's the first picture byte that's aligned, and not the border's" {
  framed = Stage { ..taking([:nv12]), border: Border.all(2), plane_alignment: 64 }
  expect offsets(shared([framed, paged, framed], 16, 16)) == [4096, 8192]
}

test "row and plane alignments share a buffer even if no stride could be a multiple of both" {
  rows = Stage { ..taking([:nv12]), row_alignment: 0x7fff_ffff }
  plan = Plan([rows, Stage { ..paged, plane_alignment: 2_097_152 }], 2, 2)
  both = 0x7fff_ffff * 2_097_152
  expect plan.copies() == 0 and plan.stretches[0].buffer_alignment == both
  expect offsets(plan.layout_for(0)) == [0, both]
}

test "a plane alignment is a power of two, up to a huge page" {
  expect [0, 1, 2, 3, 48, 4096, 2_097_152, 4_194_304].filter(n => PlaneAlignment.of(n) is not none)
    == [1, 2, 4096, 2_097_152]
}

const gapless = Stage { name: "camera", accepts: [:nv12], no_gaps: true }

test "with no gaps, a plane is aligned by widening the stride" {
  layout = shared([gapless, paged], 1920, 1080)
  expect strides(layout) == [2048, 2048] and offsets(layout) == [0, 2_211_840]
  expect layout.size == 3_317_760
  expect Plan([Stage { ..gapless, fixed_stride: 1920 }, paged], 1920, 1080).copies() == 1
}

test "with no gaps and an odd height, the stride has to be a multiple of the plane alignment" {
  layout = shared([gapless, paged], 1366, 767)
  expect strides(layout) == [4096, 4096] and offsets(layout) == [0, 3_141_632]
  expect layout.size == 4_714_496
}

test "with no gaps, the last of three planes is aligned too" {
  layout = shared([Stage { ..gapless, accepts: [:i420], plane_alignment: 64 }], 16, 6)
  expect strides(layout) == [128, 64, 64] and offsets(layout) == [0, 768, 960]
}

test "stages with no gaps and different padded heights can share only a single plane" {
  first = Stage { ..gapless, accepts: [:nv12, :yuyv] }
  second = Stage { ..first, height_multiple: 16 }
  packed = shared([first, second], 1920, 1080)
  expect packed.format is :yuyv and strides(packed) == [3840] and packed.size == 4_177_920
  planar = shared([first, second], 1280, 720)
  expect planar.format is :nv12 and planar.size == 1_382_400
}

fn framed_by(border: Border) -> Stage { Stage { ..taking([:nv12, :i420, :yuyv]), border } }

test "with no gaps, a border has to fit in the padding rows" {
  camera = Stage { ..gapless, height_multiple: 16 }
  border = Border { right: 8, bottom: 8 }
  layout = shared([camera, framed_by(border)], 1920, 1080)
  expect strides(layout) == [1928, 1928] and offsets(layout) == [0, 2_097_664]
  expect layout.size == 3_146_496

  larger =
    each(Border { ..border, bottom: 9 }, Border { ..border, top: 1 }, Border { ..border, left: 1 })
  expect Plan([camera, framed_by(larger)], 1920, 1080).copies() == 1
}

test "with no gaps, only the last plane's border may go past its padding rows" {
  // Five rows are padded to six. The color has three either way, and a border makes that four.
  camera = Stage { ..gapless, accepts: [:i420, :nv12], height_multiple: 2 }
  layout = shared([camera, framed_by(Border { bottom: 1 })], 4, 5)
  expect layout.format is :nv12 and layout.size == (6 + 4) * 4
}

test "no gaps asks nothing of a packed format" {
  framed = framed_by(Border.all(2))
  expect shared([Stage { ..gapless, accepts: [:yuyv] }, framed], 5, 3)
    == shared([taking([:yuyv]), framed], 5, 3)
}

fn gapless_5_by_3(format: Format) -> (List<Int>, List<Int>, Int) {
  layout = shared([Stage { ..gapless, accepts: [format] }], 5, 3)
  (strides(layout), offsets(layout), layout.size)
}

test gapless_5_by_3 {
  :nv12 => ([6, 6], [0, 18], 30)
  :i420 => ([6, 3, 3], [0, 18, 24], 30)
  :nv24 => ([5, 10], [0, 15], 45)
}

// Returns whether a stage with no gaps, and one with a height multiple of 16, can use the layout.
fn users(layout: Layout) -> (Bool, Bool) {
  (gapless.can_use(layout), padded_to(16).can_use(layout))
}

test "cutting rows off a picture opens a gap, and leaves no padding rows" {
  whole = Layout.tight(:nv12, 1920, 1080)
  expect users(whole) == (true, false)
  expect users(whole.crop(Rect { x: 0, y: 0, width: 1920, height: 1072 })) == (false, true)
  expect users(whole.crop(Rect { x: 0, y: 0, width: 1920, height: 1064 })) == (false, false)
}

test "the largest of every demand doesn't overflow" {
  device = Stage {
    ..taking([:i444]),
    border: Border { right: 65_536, bottom: 65_534 },
    fixed_stride: 0x7ff0_0000,
    height_multiple: 65_535,
    plane_alignment: 2_097_152,
    no_gaps: true,
  }

  expect shared([device], 65_536, 65_536).size == 3 * 131_070 * 0x7ff0_0000

  // Only a stride of twice the largest would have its rows and its planes aligned.
  unaligned = Stage { ..gapless, row_alignment: 0x7fff_ffff, plane_alignment: 2 }
  expect Plan([unaligned], 1, 1) fails Unusable { .. }
}

// The simulated device goes by its own demands, and not by where the layout says the planes are.

// A device is told one offset and one stride. It's given here the ones that it doesn't work out.
fn device_places(stage: Stage, layout: Layout) -> List<(Int, Int)> {
  var places = layout.planes.map(plane => (Int(plane.offset), Int(plane.stride)))
  places[0].1 = stage.fixed_stride else places[0].1
  rows = model_padded_rows(stage, layout.format, layout.height)
  for i in 1..places.size {
    if stage.no_gaps {
      places[i].0 = places[i - 1].0 + rows[i - 1] * places[i - 1].1
    }

    if stage.no_gaps or stage.one_stride {
      places[i].1 = model_color_stride(layout.format, places[0].1) else panic("an odd stride")
    }
  }

  places
}

// The device writes a picture, and then scribbles on the whole of each of its padding rows.
fn expect_device_works(stage: Stage, layout: Layout) {
  tight = Layout.tight(layout.format, layout.width, layout.height)
  picture = List.filled_by(tight.size, i => u8(i % 251))
  var buffer = layout.new_buffer()
  places = device_places(stage, layout)
  for i, plane in tight.planes {
    for y in 0..plane.rows {
      start = places[i].0 + y * places[i].1
      buffer[start..start + plane.row_size].copy_from(row(picture, plane, y))
    }
  }

  for i, padded in model_padded_rows(stage, layout.format, layout.height) {
    for y in tight.planes[i].rows..padded {
      start = places[i].0 + y * places[i].1
      buffer[start..start + places[i].1].fill(255)
    }
  }

  fill_borders(edit buffer, layout)
  var seen = tight.new_buffer()
  repack(buffer, layout, edit seen, tight)

  // Filling sets the spare Y of an odd packed row, so the picture goes through a copy too.
  var expected = tight.new_buffer()
  repack(picture, tight, edit expected, tight)
  expect seen == expected
}

test "a device finds the picture in any layout or crop that it can use" (seed: u16) {
  (picture, stages) = (any_picture(seed), any_stages(true))
  plan = Plan(stages, picture.width, picture.height) catch _ { return }
  for stretch in plan.stretches {
    var layouts: List<Layout> = [stretch.layout]
    for height in 1..=picture.height {
      x = sim.one_of([0, 0, 2])
      rect = Rect {
        x,
        y: sim.one_of([0, picture.height - height]),
        width: picture.width - x,
        height,
      }

      layouts.push(stretch.layout.crop(rect) catch _ { continue })
    }

    for stage in stages {
      for layout in layouts {
        if stage.can_use(layout) { expect_device_works(stage, layout) }
      }
    }
  }
}
