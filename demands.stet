// Joins the demands of several stages, and finds the layout that they can share.

part strides, proofs/demands, proofs/strides

import ./format { Format, Pixels, rows_in_plane }
import ./layout {
  Border, BufferAlignment, Layout, PlaneAlignment, Side, Stride, Strides, bordered_row_size,
  end_of_planes, has_whole_strides, stride_limit,
}
import ./multiples { divides_in_turn, least_common_multiple, least_factor, lower_power_divides }
import ./stage {
  Stage, has_aligned_planes, has_aligned_rows, has_border, has_fixed_stride, has_no_gaps,
  has_one_stride, has_rows_for, has_strides_up_to, meets, padded_height,
}

must not panic

// What some stages demand together for a picture of one height, apart from the arrangement.
internal data Demands {
  row_alignment: Stride = 1,
  border: Border = Border {},
  max_stride: Stride = stride_limit,
  one_stride: Bool = false,
  fixed_stride: Stride? = none,
  padding: Pixels = 0,  // What the largest padded height adds to the picture's.
  plane_alignment: PlaneAlignment = 1,
  // The least padding of any stage that takes no gaps. No more than that fits between the planes.
  gapless_padding: Pixels? = none,
} where gapless_padding is not some(rows) or (one_stride and rows <= padding)

// Like `meets`, for joined demands.
internal spec fn satisfies(layout: Layout, demands: Demands) -> Bool {
  has_border(layout, demands.border)
    and has_strides_up_to(layout, demands.max_stride)
    and has_aligned_rows(layout, demands.row_alignment)
    and (not demands.one_stride or has_one_stride(layout))
    and has_fixed_stride(layout, demands.fixed_stride)
    and has_rows_for(layout, layout.height + demands.padding)
    and has_aligned_planes(layout, demands.plane_alignment)
    and (demands.gapless_padding is not some(rows) or has_no_gaps(layout, layout.height + rows))
}

// Adds a stage's demands. Returns none if no stride can be a multiple of both alignments, or if
// they fix different strides.
internal fn Demands.joined_by(self, stage: Stage, height: Side) -> Demands? {
  claim every layout: Layout {
    if layout.height == height and stage.accepts.has(layout.format) {
      (satisfies(layout, self) and meets(layout, stage))
        == (result is some(both) and satisfies(layout, both))
    }
  } by {
    if result is some(both) and layout.height == height { joins_exactly(self, stage, both, layout) }
  }

  claim if result is some(both) {
    both.row_alignment % stage.row_alignment == 0 and every n: Stride {
      if @row_alignment % n == 0 { both.row_alignment % n == 0 }
    }
  }

  claim if result is some(both) {
    both.plane_alignment % stage.plane_alignment == 0 and every n: Stride {
      if @plane_alignment % n == 0 { both.plane_alignment % n == 0 }
    }
  }

  if @fixed_stride is some(ours) and stage.fixed_stride is some(theirs) and ours != theirs {
    return none
  }

  row_alignment = least_common_multiple(@row_alignment, stage.row_alignment)
  prove every layout: Layout {
    if has_aligned_rows(layout, @row_alignment) and has_aligned_rows(layout, stage.row_alignment) {
      row_alignment <= stride_limit
    }
  } by {
    prove layout.planes[0].stride % row_alignment == 0
  }

  // The larger of two powers of two is a multiple of both.
  plane_alignment = max(@plane_alignment, stage.plane_alignment)
  proof lower_power_divides(@plane_alignment, plane_alignment)  // The stage's may be the larger.
  proof lower_power_divides(stage.plane_alignment, plane_alignment)  // Or ours may be.

  padding = stage.padding(height)
  Demands {
    row_alignment: try Stride.of(row_alignment),
    border: @border.union(stage.border),
    max_stride: min(@max_stride, stage.max_stride),
    one_stride: @one_stride or stage.one_stride or stage.no_gaps,
    fixed_stride: @fixed_stride else stage.fixed_stride,
    padding: max(@padding, padding),
    plane_alignment,
    gapless_padding: if stage.no_gaps {
      min(@gapless_padding else padding, padding)
    } else {
      @gapless_padding
    },
  }
}

// A plane's first picture byte starts a row too, so it has to be a multiple of both alignments.
internal fn Demands.buffer_alignment(self) -> BufferAlignment {
  claim every n: Size {
    (n % result == 0) == (n % @row_alignment == 0 and n % @plane_alignment == 0)
  }

  claim every n: Stride {
    if @row_alignment % n == 0 or @plane_alignment % n == 0 { result % n == 0 }
  }

  least_common_multiple(@row_alignment, @plane_alignment)
}

// Returns a layout that satisfies the demands, or none if there isn't one in this format.
internal fn Demands.layout(self, format: Format, width: Side, height: Side) -> Layout? {
  claim if result is some(layout) {
    layout.holds(format, width, height) and satisfies(layout, self) and has_whole_strides(layout)
  }

  claim every other: Layout {
    if other.holds(format, width, height) and satisfies(other, self) {
      result is some(layout) and is_no_wider(layout, other)
    }
  }

  claim (result is none) == (@strides(format, width, height) is none)

  strides = try @strides(format, width, height)
  buffer_alignment = @buffer_alignment()
  layout = Layout.with_strides(format, width, height, @border, @padding, strides, buffer_alignment)
  proof is_satisfied(self, layout, strides, buffer_alignment)
  layout
}

// No plane has a larger stride than it does in the other layout.
internal spec fn is_no_wider(layout: Layout, other: Layout) -> Bool {
  layout.planes.size == other.planes.size
    and every i, plane in layout.planes { plane.stride <= other.planes[i].stride }
}
