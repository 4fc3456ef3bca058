// Makes a layout from what a driver says about a buffer that it allocated itself.

part of layout

// Where a driver put a picture. Any numbers may be given, since a report is checked.
pub data Report {
  format: Format,
  width: Int,
  height: Int,
  planes: List<ReportedPlane>,  // In the format's order.
  size: Int,                    // The bytes in the buffer.
  padded_height: Int? = none,   // The height that each plane has room for, if the driver says.
}

// The offset is that of the plane's first picture byte.
pub data ReportedPlane { offset: Int, stride: Int }

// A case's number is the index of the plane that's at fault.
pub type ReportError =
  | wrong_plane_count
  | side_out_of_range
  | padded_height_out_of_range
  | size_out_of_range
  | stride_out_of_range(Size)
  | stride_too_short(Size)
  | outside_buffer(Size)
  | out_of_order(Size)
  | overlaps(Size)
  | no_room_for_padding(Size)

ReportError is Shown {
  fn text(self) -> Text {
    match self {
      :wrong_plane_count => "the report has the wrong number of planes for its format"
      :side_out_of_range => "the width or the height isn't from 1 to 65,536"
      :padded_height_out_of_range => "the padded height isn't from the picture's to 65,536 more"
      :size_out_of_range => "the buffer's size is negative, or more than 2^56 bytes"
      :stride_out_of_range(i) => "plane {i}'s stride isn't from 1 to 2^31 - 1"
      :stride_too_short(i) => "plane {i}'s stride is shorter than its rows"
      :outside_buffer(i) => "plane {i} reaches outside the buffer"
      :out_of_order(i) => "plane {i} lies before the plane that it should follow"
      :overlaps(i) => "plane {i} starts before the previous plane ends"
      :no_room_for_padding(i) => "plane {i}'s padding rows reach the next plane or leave the buffer"
    }
  }
}

// Returns the layout with exactly the report's offsets, strides and size, and no border.
pub fn Layout.from_report(report: Report) -> Layout fails ReportError {
  claim terminates
  claim if succeeds { describes(report, result) }

  // It's refused only if there's no such layout, and the reason is a true one.
  claim every layout: Layout {
    if describes(report, layout) { succeeds }
  }

  claim if fails ReportError(reason) { has_fault(report, reason) }

  format = report.format
  if report.planes.size != format.plane_count() { fail :wrong_plane_count }
  width = Side.of(report.width) else fail :side_out_of_range
  height = Side.of(report.height) else fail :side_out_of_range
  padding = report.padding(height) else fail :padded_height_out_of_range
  size = Size.of(report.size) else fail :size_out_of_range

  var planes = List<Plane>()
  for i, reported in report.planes {
    block = format.block(i)
    stride = Stride.of(reported.stride) else fail :stride_out_of_range(i)
    if stride < block.bytes_for(width) { fail :stride_too_short(i) }
    offset = Size.of(reported.offset) else fail :outside_buffer(i)
    planes.push(Plane {
      offset,
      stride,
      row_size: block.bytes_for(width),
      rows: block.rows_for(height),
      left: 0,
      top: 0,
      right: 0,
      bottom: 0,
      padding_rows: format.padded_rows(i, height, padding) - block.rows_for(height),
    })
  }

  check_places(planes, size)
  Layout { format, width, height, border: Border {}, planes, size }
}

// Returns the rows of pixels that the padded height adds, or none if that's out of range.
fn Report.padding(self, height: Side) -> Pixels? {
  padded = @padded_height else return 0
  Pixels.of(try padded.checked_sub(height))
}

// Checks that planes with no borders lie one after another, inside the buffer.
fn check_places(planes: [Plane], size: Size) fails ReportError {
  require every plane in planes { plane.right == 0 and plane.bottom == 0 }

  claim if succeeds {
    every i in 0..planes.size { planes[i].end_byte() <= size }
  }

  // The order comes first, since planes that were swapped often don't fit either.
  for i in 1..planes.size {
    if planes[i].offset < planes[i - 1].offset { fail :out_of_order(i) }
  }

  for i, plane in planes {
    if plane.picture_end() > size { fail :outside_buffer(i) }
    if i > 0 and planes[i - 1].picture_end() > plane.offset { fail :overlaps(i) }
  }

  // A device may write a padding row's whole stride. This comes last, so that a report which fails
  // here can be taken without its padded height.
  for i, plane in planes {
    limit = planes.get(i + 1)?.offset else size
    if plane.padding_rows > 0 and plane.offset + plane.room() * plane.stride > limit {
      fail :no_room_for_padding(i)
    }
  }
}

// Returns the byte after the picture's last one. The rest of that row's stride isn't the plane's.
fn Plane.picture_end(self) -> Int { @offset + (@rows - 1) * @stride + @row_size }

// The claims above are written in these terms.

// The layout has the report's numbers, no border, and the padding rows of its padded height.
pub spec fn describes(report: Report, layout: Layout) -> Bool {
  layout.format == report.format
    and layout.width == report.width
    and layout.height == report.height
    and layout.size == report.size
    and layout.border == Border {}
    and report.height <= report.full_height() <= report.height + 65_536
    and layout.planes.size == report.planes.size
    and every i, plane in layout.planes {
      plane.offset == report.planes[i].offset
        and plane.stride == report.planes[i].stride
        and plane.rows + plane.padding_rows == rows_in_plane(report.format, i, report.full_height())
    }
}

spec fn Report.full_height(self) -> Int { @padded_height else @height }

// What each reason says about a report.
spec fn has_fault(report: Report, reason: ReportError) -> Bool {
  planes = report.planes
  match reason {
    :wrong_plane_count => planes.size != report.format.plane_count()
    :side_out_of_range => not (1 <= report.width <= 65_536 and 1 <= report.height <= 65_536)
    :padded_height_out_of_range => not (0 <= report.full_height() - report.height <= 65_536)
    :size_out_of_range => not (0 <= report.size <= 1 << 56)
    :stride_out_of_range(i) => i < planes.size and not (1 <= planes[i].stride < 1 << 31)
    :stride_too_short(i) =>
      i < planes.size and planes[i].stride < bytes_in_row(report.format, i, report.width)
    :outside_buffer(i) =>
      i < planes.size and (planes[i].offset < 0 or report.picture_end(i) > report.size)
    :out_of_order(i) => 0 < i < planes.size and planes[i].offset < planes[i - 1].offset
    :overlaps(i) =>
      0 < i < planes.size and planes[i - 1].offset <= planes[i].offset < report.picture_end(i - 1)
    :no_room_for_padding(i) => i < planes.size and report.lacks_padding_room(i)
  }
}

// Where row y of plane i starts.
spec fn Report.row_start(self, i: Int, y: Int) -> Int {
  plane = @planes.get(i) else return 0
  plane.offset + y * plane.stride
}

spec fn Report.picture_end(self, i: Int) -> Int {
  @row_start(i, rows_in_plane(@format, i, @height) - 1) + bytes_in_row(@format, i, @width)
}

spec fn Report.lacks_padding_room(self, i: Int) -> Bool {
  rows = rows_in_plane(@format, i, @full_height())
  rows > rows_in_plane(@format, i, @height)
    and @row_start(i, rows) > (@planes.get(i + 1)?.offset else @size)
}
