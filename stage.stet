// What a stage demands of a buffer, and whether a layout meets those demands.

part meets

import ./format { Format, Pixels, Sampling, has_detail, is_color_stride, rows_in_plane }
import ./layout { Border, Layout, PlaneAlignment, Side, Stride, stride_limit }

must not panic

pub data Stage {
  name: Text,
  // The arrangements that it can use, with its favorite first.
  accepts: List<Format>,
  // In every plane, each row of the picture starts at a multiple of this many bytes.
  row_alignment: Stride = 1,
  // The least room that it needs around the picture.
  border: Border = Border {},
  // No plane's rows are more than this many bytes apart.
  max_stride: Stride = stride_limit,
  // It's told the first plane's stride, and works out the color planes' from that.
  one_stride: Bool = false,
  // The first plane's rows are exactly this many bytes apart.
  fixed_stride: Stride? = none,
  // Each plane has room for the rows that it would have if the height were rounded up to this.
  height_multiple: Side = 1,
  // Each plane's first picture byte is at a multiple of this.
  plane_alignment: PlaneAlignment = 1,
  // It's told only where the first plane is, and expects each of the others right after the padded
  // height of the one before. This includes `one_stride`.
  no_gaps: Bool = false,
}

// Whether the layout meets all of this stage's demands.
pub fn Stage.can_use(self, layout: Layout) -> Bool {
  claim result == meets(layout, self)

  if not @accepts.has(layout.format) or not @border.fits_in(layout.border) { return false }
  if (@one_stride or @no_gaps) and not follows_first_stride(layout) { return false }
  if @fixed_stride is some(fixed) and layout.planes[0].stride != fixed { return false }
  padding = @padding(layout.height)
  if @no_gaps and not follows_first_offset(layout, padding) { return false }
  for i, plane in layout.planes {
    if plane.offset % @row_alignment != 0 or plane.stride % @row_alignment != 0 { return false }
    if plane.offset % @plane_alignment != 0 or plane.stride > @max_stride { return false }
    if plane.room() < layout.format.padded_rows(i, layout.height, padding) { return false }
  }

  true
}

// Returns the rows of pixels that its padded height has beyond the picture's.
internal fn Stage.padding(self, height: Side) -> Pixels {
  claim height + result == padded_height(self, height)

  height.round_up(@height_multiple) - height
}

fn follows_first_stride(layout: Layout) -> Bool {
  claim result == has_one_stride(layout)

  unit = layout.planes[0].stride / layout.format.stride_units(0)
  for i, plane in layout.planes {
    if plane.stride != unit * layout.format.stride_units(i) { return false }
  }

  true
}

fn follows_first_offset(layout: Layout, padding: Pixels) -> Bool {
  claim result == has_no_gaps(layout, layout.height + padding)

  if layout.format.family is :packed { return true }
  if layout.border.top > 0 or layout.border.left > 0 { return false }
  for i, plane in layout.planes[..layout.planes.size - 1] {
    rows = layout.format.padded_rows(i, layout.height, padding)
    if layout.planes[i + 1].offset != plane.offset + rows * plane.stride { return false }
  }

  true
}

// Returns the stage with only those of its formats that have this much color detail.
internal fn Stage.with_detail(self, detail: Sampling) -> Stage {
  claim result.row_alignment == @row_alignment and result.plane_alignment == @plane_alignment
  claim every layout: Layout {
    meets(layout, result) == (meets(layout, self) and has_detail(layout.format.sampling, detail))
  }

  Stage { ..self, accepts: @accepts.filter(format => format.sampling.has_detail(detail)) }
}
