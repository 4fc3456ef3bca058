// Why joined demands ask just what their stages do, and why their layout satisfies them.

part of demands

proof fn joins_exactly(before: Demands, stage: Stage, both: Demands, layout: Layout) {
  spec padding = padded_height(stage, layout.height) - layout.height

  require every n: Size {
    (n % both.row_alignment == 0)
      == (n % before.row_alignment == 0 and n % stage.row_alignment == 0)
  }

  require both.border == before.border.union(stage.border)
  require both.max_stride == min(before.max_stride, stage.max_stride)
  require both.one_stride == (before.one_stride or stage.one_stride or stage.no_gaps)
  require both.fixed_stride == (before.fixed_stride else stage.fixed_stride)
  require stage.fixed_stride is none or stage.fixed_stride == both.fixed_stride
  require both.padding == max(before.padding, padding), padding >= 0
  require both.plane_alignment == max(before.plane_alignment, stage.plane_alignment)
  require if stage.no_gaps {
    both.gapless_padding is some(rows)
      and rows == min(before.gapless_padding else rows, padding)
      and (before.gapless_padding is not none or rows == padding)
  } else {
    both.gapless_padding == before.gapless_padding
  }

  claim if stage.accepts.has(layout.format) {
    (satisfies(layout, before) and meets(layout, stage)) == satisfies(layout, both)
  }

  prove has_aligned_rows(layout, both.row_alignment)
    == (has_aligned_rows(layout, before.row_alignment)
      and has_aligned_rows(layout, stage.row_alignment))

  // Either plane alignment may be the larger.
  larger_alignment_is_enough(layout, before.plane_alignment, stage.plane_alignment)
  larger_alignment_is_enough(layout, stage.plane_alignment, before.plane_alignment)

  // If two stages with no gaps have different padded heights, the larger one's rows don't fit.
  if both.gapless_padding is some(rows) {
    padding_fits(layout, layout.height + rows, layout.height + both.padding)
  }
}

proof fn larger_alignment_is_enough(layout: Layout, a: PlaneAlignment, b: PlaneAlignment) {
  claim if a <= b and has_aligned_planes(layout, b) { has_aligned_planes(layout, a) }
}

// With no gaps at one padded height, there's no room for a larger one.
proof fn padding_fits(layout: Layout, gapless: Int, padded: Int) {
  claim if layout.planes.size > 1
      and has_no_gaps(layout, gapless)
      and has_rows_for(layout, padded) {
    padded <= gapless
  }

  if layout.planes.size > 1 and has_no_gaps(layout, gapless) { room_fits(layout, gapless, 0) }
}

// With no gaps, a plane's border and padding rows end by where the next plane starts.
proof fn room_fits(layout: Layout, gapless: Int, i: Size) {
  require i + 1 < layout.planes.size, has_no_gaps(layout, gapless)
  claim layout.planes[i].room() <= rows_in_plane(layout.format, i, gapless)
}

proof fn adds_a_multiple(a: Int, b: Int, alignment: Int) {
  require a >= 0, b >= 0, alignment >= 1, a % alignment == 0
  claim ((a + b) % alignment == 0) == (b % alignment == 0)
}

// The layout is the one that `Layout.with_strides` returns.
proof fn is_satisfied(
  demands: Demands,
  layout: Layout,
  strides: Strides,
  buffer_alignment: BufferAlignment,
) {
  require demands.admits(layout.format, layout.width, layout.height, strides)
  require every n: Size {
    (n % buffer_alignment == 0)
      == (n % demands.row_alignment == 0 and n % demands.plane_alignment == 0)
  }

  require layout.border == demands.border
  require every i, plane in layout.planes {
    plane.offset % buffer_alignment == 0
      and plane.stride == strides[i]
      and plane.rows + plane.padding_rows
        == rows_in_plane(layout.format, i, layout.height + demands.padding)
      and 0 <= plane.first_byte() - end_of_planes(layout.planes, i) < buffer_alignment
  }

  claim satisfies(layout, demands)

  prove has_border(layout, demands.border) and has_strides_up_to(layout, demands.max_stride)
  prove has_aligned_rows(layout, demands.row_alignment)
  prove has_aligned_planes(layout, demands.plane_alignment)
  prove has_rows_for(layout, layout.height + demands.padding)
  prove not demands.one_stride or has_one_stride(layout)

  if demands.gapless_padding is some(padding) and layout.planes.size > 1 {
    prove padding == demands.padding and layout.border.top == 0 and layout.border.left == 0
    prove every i in 1..layout.planes.size {
      layout.planes[i].offset
        == layout.planes[i - 1].at(0, rows_in_plane(layout.format, i - 1, layout.height + padding))
    } by {
      (before, plane) = (layout.planes[i - 1], layout.planes[i])
      rows = rows_in_plane(layout.format, i - 1, layout.height + padding)
      unit = strides[0] / layout.format.stride_units(0)
      prove before.room() == rows and plane.first_byte() == plane.offset
      prove end_of_planes(layout.planes, i) == before.at(0, rows)
      prove rows * before.stride == unit * (rows * layout.format.stride_units(i - 1))
      prove rows * before.stride % demands.plane_alignment == 0
      divides_in_turn(demands.row_alignment, before.stride, rows * before.stride)
      adds_a_multiple(before.offset, rows * before.stride, demands.row_alignment)
      adds_a_multiple(before.offset, rows * before.stride, demands.plane_alignment)
      end: Size = before.at(0, rows)
      prove end % buffer_alignment == 0
      adds_a_multiple(end, plane.offset - end, buffer_alignment)
    }
  }
}
