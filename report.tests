// Layouts that drivers report, worked by hand. report_model.tests has the slow model.

import ./framebuf { PlaneView, ShortBuffer, Stage, fill_borders, repack }

// Takes each plane's offset and stride.
fn planes(places: [(Int, Int)]) -> List<ReportedPlane> {
  places.map(((offset, stride)) => ReportedPlane { offset, stride })
}

const decoded = Report {
  format: :nv12,
  width: 1920,
  height: 1080,
  planes: planes([(0, 1920), (2_088_960, 1920)]),
  size: 3_133_440,
}

// It has a gap before each plane, and its last row ends where the buffer does.
const scattered = Report {
  format: :i420,
  width: 4,
  height: 2,
  planes: planes([(3, 8), (20, 5), (30, 5)]),
  size: 32,
}

const captured = Report {
  format: :yuyv,
  width: 640,
  height: 480,
  planes: planes([(64, 1536)]),
  size: 737_088,
}

test "a layout has just the offsets, strides and size that were reported" {
  report = each(decoded, scattered, captured)
  layout = Layout.from_report(report)
  expect layout.planes.map(plane => ReportedPlane { offset: plane.offset, stride: plane.stride })
    == report.planes
  expect layout.size == report.size and layout.border == Border {}
  expect layout.planes.all(plane => plane.padding_rows == 0)
}

test "a sample is where the report puts it" {
  expect Layout.from_report(decoded).sample_offset(:v, 1919, 1079) == 3_125_759
}

test "a reported frame can be viewed, and copied from" {
  (layout, tight) = (Layout.from_report(scattered), Layout.tight(:nv12, 4, 2))
  buffer = List.filled_by(32, i => u8(i))
  expect PlaneView(buffer, layout, 0).row(1) == [11, 12, 13, 14]
  expect PlaneView(buffer, layout, 2).bordered_row(0) == [30, 31]
  var target = tight.new_buffer()
  repack(buffer, layout, edit target, tight)
  expect target == [3, 4, 5, 6, 11, 12, 13, 14, 20, 30, 21, 31]
}

test "a copy into a reported frame writes only its picture, and there's no border to fill" {
  layout = Layout.from_report(scattered)
  var buffer = List.filled(32, u8(255)), expected = copy buffer
  expected[3..=6].copy_from([1, 2, 3, 4])
  expected[11..=14].copy_from([5, 6, 7, 8])
  expected[20..=21].copy_from([9, 10])
  expected[30..=31].copy_from([11, 12])
  repack(List.filled_by(12, i => u8(i + 1)), Layout.tight(:i420, 4, 2), edit buffer, layout)
  expect buffer == expected
  fill_borders(edit buffer, layout)
  expect buffer == expected
}

test "a YV12 report has V before U, and a copy leaves the end of a longer buffer alone" {
  layout = Layout.from_report(Report {
    format: :yv12,
    width: 4,
    height: 2,
    planes: planes([(0, 4), (8, 2), (10, 2)]),
    size: 12,
  })

  var target = List.filled(14, u8(255))
  repack(List.filled_by(12, i => u8(i + 1)), layout, edit target, Layout.tight(:nv12, 4, 2))
  expect target == [1, 2, 3, 4, 5, 6, 7, 8, 11, 9, 12, 10, 255, 255]
}

test "filling sets the spare Y of a reported row, though there's no border" {
  report = Report { format: :uyvy, width: 3, height: 1, planes: planes([(0, 8)]), size: 8 }
  var buffer: List<u8> = [1, 2, 3, 4, 5, 6, 7, 8]
  fill_borders(edit buffer, Layout.from_report(report))
  expect buffer == [1, 2, 3, 4, 5, 6, 7, 6]
}

test "a reported layout can be offered to a stage, and cropped" {
  layout = Layout.from_report(captured)
  stage = Stage { name: "effects", accepts: [:yuyv], row_alignment: 64 }
  expect stage.can_use(layout) and not Stage { ..stage, row_alignment: 256 }.can_use(layout)
  expect layout.crop(Rect { x: 2, y: 1, width: 4, height: 4 }).planes[0].offset == 1604
  expect layout.crop(Rect { x: 1, y: 1, width: 4, height: 4 }) fails :splits_color
}

test "a report with no padding gives the tight layout" {
  report = Report {
    format: :nv12,
    width: 5,
    height: 3,
    planes: planes([(0, 5), (15, 6)]),
    size: 27,
  }

  expect Layout.from_report(report) == Layout.tight(:nv12, 5, 3)
}

fn padding_rows(report: Report) -> List<Int> {
  Layout.from_report(report).planes.map(plane => Int(plane.padding_rows))
}

test "only a padded height gives padding rows, which a device may need" {
  encoder = Stage { name: "encoder", accepts: [:nv12], no_gaps: true, height_multiple: 16 }
  padded = Report { ..decoded, padded_height: 1088 }
  expect padding_rows(padded) == [8, 4] and encoder.can_use(Layout.from_report(padded))
  expect padding_rows(decoded) == [0, 0] and not encoder.can_use(Layout.from_report(decoded))
  expect Layout.from_report(padded).sample_offset(:v, 1919, 1079) == 3_125_759
}

test "padding an odd height by one gives the color no padding row" {
  expect padding_rows(Report { ..scattered, height: 1, padded_height: 2 }) == [1, 0, 0]
}

test "the largest of every number doesn't overflow" {
  (stride, size) = (0x7fff_ffff, 1 << 56)
  plane_size = 131_072 * stride
  layout = Layout.from_report(Report {
    format: :i444,
    width: 65_536,
    height: 65_536,
    planes: planes([(0, stride), (plane_size, stride), (size - plane_size, stride)]),
    size,
    padded_height: 131_072,
  })

  corner = layout.crop(Rect { x: 65_535, y: 65_535, width: 1, height: 1 })
  expect corner.sample_offset(:v, 0, 0) == size - 65_537 * stride + 65_535
  expect Stage { name: "encoder", accepts: [:i444], height_multiple: 65_535 }.can_use(layout)
  expect PlaneView("short", layout, 0) fails ShortBuffer { needed: size, size: 5 }
}

fn problem(report: Report) -> ReportError? {
  _ = Layout.from_report(report) catch e { return e }
  none
}

fn problem_with_planes(places: List<(Int, Int)>) -> ReportError? {
  problem(Report { ..decoded, planes: planes(places) })
}

test problem_with_planes {
  []                                      => :wrong_plane_count
  [(0, 1920)]                             => :wrong_plane_count
  [(0, 1920), (2_088_960, 960), (2_611_200, 960)] => :wrong_plane_count
  [(0, -1920), (2_088_960, 1920)]         => :stride_out_of_range(0)
  [(0, 1920), (2_088_960, 0)]             => :stride_out_of_range(1)
  [(0, 1920), (2_088_960, 0x8000_0000)]   => :stride_out_of_range(1)
  [(0, 1920), (2_088_960, 1919)]          => :stride_too_short(1)
  [(-1, 1920), (2_088_960, 1920)]         => :outside_buffer(0)
  [(0, 1920), (2_096_640, 1920)]          => none
  [(0, 1920), (2_096_641, 1920)]          => :outside_buffer(1)
  [(0, 1920), (1 << 56, 0x7fff_ffff)]     => :outside_buffer(1)
  [(0, 1920), (Int.max_value(), 1920)]    => :outside_buffer(1)
  [(1_036_800, 1920), (0, 1920)]          => :out_of_order(1)
  [(2_088_960, 1920), (0, 1920)]          => :out_of_order(1)
  [(0, 1920), (0, 1920)]                  => :overlaps(1)
  [(0, 1928), (1079 * 1928 + 1919, 1920)] => :overlaps(1)
  [(0, 1928), (1079 * 1928 + 1920, 1920)] => none
}

fn problem_with_sizes(width: Int, height: Int, size: Int) -> ReportError? {
  problem(Report { ..decoded, width, height, size })
}

test problem_with_sizes {
  0, 1080, 3_133_440               => :side_out_of_range
  65_537, 1080, 3_133_440          => :side_out_of_range
  1920, Int.min_value(), 3_133_440 => :side_out_of_range
  1920, 65_537, 3_133_440          => :side_out_of_range
  1920, 1080, -1                   => :size_out_of_range
  1920, 1080, 0                    => :outside_buffer(0)
  1920, 1080, 3_125_759            => :outside_buffer(1)
  1920, 1080, 3_125_760            => none
  1920, 1080, 1 << 56              => none
  1920, 1080, (1 << 56) + 1        => :size_out_of_range
}

fn problem_with_padding(padded_height: Int, second_offset: Int, size: Int) -> ReportError? {
  problem(Report {
    ..decoded,
    planes: planes([(0, 1920), (second_offset, 1920)]),
    size,
    padded_height,
  })
}

test problem_with_padding {
  1079, 2_088_960, 3_133_440            => :padded_height_out_of_range
  Int.min_value(), 2_088_960, 3_133_440 => :padded_height_out_of_range
  1080, 2_088_960, 3_133_440            => none
  1088, 2_088_959, 3_133_440            => :no_room_for_padding(0)
  1088, 2_088_960, 3_133_439            => :no_room_for_padding(1)
  1088, 2_088_959, 3_000_000            => :outside_buffer(1)
  1080 + 65_536, 1 << 30, 1 << 31       => none
  1080 + 65_537, 1 << 30, 1 << 31       => :padded_height_out_of_range
}

test "the picture's last row needn't have a whole stride, but a padding row does" {
  expect problem(Report { ..captured, padded_height: 480 }) is none
  padded = Report { ..captured, padded_height: 481 }
  expect problem(Report { ..padded, size: 64 + 481 * 1536 }) is none
  expect problem(Report { ..padded, size: 64 + 481 * 1536 - 1 }) == :no_room_for_padding(0)
}

test "color planes are refused if they're swapped, or if their rows lie side by side" {
  expect problem(Report { ..scattered, planes: planes([(3, 8), (30, 5), (20, 5)]) })
    == :out_of_order(2)
  expect problem(Report { ..scattered, height: 4, planes: planes([(0, 4), (16, 4), (18, 4)]) })
    == :overlaps(2)
}

fn wording(reason: ReportError) -> Text { "{reason}" }

test wording {
  :wrong_plane_count          => "the report has the wrong number of planes for its format"
  :side_out_of_range          => "the width or the height isn't from 1 to 65,536"
  :padded_height_out_of_range => "the padded height isn't from the picture's to 65,536 more"
  :size_out_of_range          => "the buffer's size is negative, or more than 2^56 bytes"
  :stride_out_of_range(0)     => "plane 0's stride isn't from 1 to 2^31 - 1"
  :stride_too_short(1)        => "plane 1's stride is shorter than its rows"
  :outside_buffer(2)          => "plane 2 reaches outside the buffer"
  :out_of_order(1)            => "plane 1 lies before the plane that it should follow"
  :overlaps(2)                => "plane 2 starts before the previous plane ends"
  :no_room_for_padding(0)     => "plane 0's padding rows reach the next plane or leave the buffer"
}
