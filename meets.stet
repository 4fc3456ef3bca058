// What the claims mean by meeting a stage's demands. This is what `Stage.can_use` and the plans are
// checked against, so it mustn't call them or their helpers.

part of stage

pub spec fn meets(layout: Layout, stage: Stage) -> Bool {
  stage.accepts.has(layout.format)
    and has_border(layout, stage.border)
    and has_strides_up_to(layout, stage.max_stride)
    and has_aligned_rows(layout, stage.row_alignment)
    and (not (stage.one_stride or stage.no_gaps) or has_one_stride(layout))
    and has_fixed_stride(layout, stage.fixed_stride)
    and has_rows_for(layout, padded_height(stage, layout.height))
    and has_aligned_planes(layout, stage.plane_alignment)
    and (not stage.no_gaps or has_no_gaps(layout, padded_height(stage, layout.height)))
}

pub spec fn padded_height(stage: Stage, height: Int) -> Int {
  (height + stage.height_multiple - 1) / stage.height_multiple * stage.height_multiple
}

internal spec fn has_border(layout: Layout, border: Border) -> Bool {
  layout.border.left >= border.left
    and layout.border.top >= border.top
    and layout.border.right >= border.right
    and layout.border.bottom >= border.bottom
}

internal spec fn has_strides_up_to(layout: Layout, max_stride: Int) -> Bool {
  every plane in layout.planes { plane.stride <= max_stride }
}

internal spec fn has_aligned_rows(layout: Layout, alignment: Stride) -> Bool {
  every plane in layout.planes {
    plane.offset % alignment == 0 and plane.stride % alignment == 0
  }
}

internal spec fn has_one_stride(layout: Layout) -> Bool {
  every i in 1..layout.planes.size {
    is_color_stride(layout.format, layout.planes[0].stride, layout.planes[i].stride)
  }
}

internal spec fn has_fixed_stride(layout: Layout, fixed: Stride?) -> Bool {
  fixed is none or fixed == layout.planes[0].stride
}

internal spec fn has_rows_for(layout: Layout, height: Int) -> Bool {
  every i, plane in layout.planes {
    plane.rows + max(plane.bottom, plane.padding_rows) >= rows_in_plane(layout.format, i, height)
  }
}

internal spec fn has_aligned_planes(layout: Layout, alignment: PlaneAlignment) -> Bool {
  every plane in layout.planes { plane.offset % alignment == 0 }
}

// A layout's own claims already keep each plane's border and padding rows out of the next.
internal spec fn has_no_gaps(layout: Layout, height: Int) -> Bool {
  if layout.format is :yuyv | :uyvy { return true }
  layout.border.top == 0 and layout.border.left == 0 and every i in 1..layout.planes.size {
    before = layout.planes[i - 1]
    layout.planes[i].offset == before.at(0, rows_in_plane(layout.format, i - 1, height))
  }
}
