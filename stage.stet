// What a stage demands of a buffer, and how the demands of several stages combine.

import ./format { Format, Sampling }
import ./layout { Border, Layout, Side, Stride, least_stride, stride_limit }
import ./multiples { divides_in_turn, least_common_multiple }

must not panic

pub data Stage {
  name: Text,
  // The arrangements that it can use, with its favorite first.
  accepts: List<Format>,
  // In every plane, each row of the picture starts at a multiple of this many bytes.
  row_alignment: Stride = 1,
  // The least room that it needs around the picture.
  border: Border = Border {},
  // No plane's rows are more than this many bytes apart.
  max_stride: Stride = stride_limit,
}

// Whether the layout meets all of this stage's demands.
pub fn Stage.can_use(self, layout: Layout) -> Bool {
  claim result == meets(layout, self)

  @accepts.has(layout.format) and @border.fits_in(layout.border) and layout.planes.all(plane => {
    plane.offset % @row_alignment == 0
      and plane.stride % @row_alignment == 0
      and plane.stride <= @max_stride
  })
}

// Returns the stage without its formats that have less color detail than this.
internal fn Stage.keeping(self, detail: Sampling) -> Stage {
  claim result.row_alignment == @row_alignment
  claim every layout: Layout {
    if meets(layout, result) { meets(layout, self) }
  }

  Stage { ..self, accepts: @accepts.filter(format => format.sampling.is_at_least(detail)) }
}

// What the claims mean by meeting a stage's demands.
pub spec fn meets(layout: Layout, stage: Stage) -> Bool {
  stage.accepts.has(layout.format)
    and has_room(layout, stage.border, stage.max_stride)
    and is_aligned(layout, stage.row_alignment)
}

spec fn has_room(layout: Layout, border: Border, max_stride: Int) -> Bool {
  layout.border.left >= border.left
    and layout.border.top >= border.top
    and layout.border.right >= border.right
    and layout.border.bottom >= border.bottom
    and every plane in layout.planes { plane.stride <= max_stride }
}

spec fn is_aligned(layout: Layout, alignment: Stride) -> Bool {
  every plane in layout.planes {
    plane.offset % alignment == 0 and plane.stride % alignment == 0
  }
}

// What some stages demand together, apart from the arrangement.
internal data Demands {
  alignment: Stride = 1,
  border: Border = Border {},
  max_stride: Stride = stride_limit,
}

internal spec fn satisfies(layout: Layout, demands: Demands) -> Bool {
  has_room(layout, demands.border, demands.max_stride) and is_aligned(layout, demands.alignment)
}

// Adds a stage's demands. Returns none if no stride can be a multiple of both alignments.
internal fn Demands.joined_by(self, stage: Stage) -> Demands? {
  claim every layout: Layout {
    if stage.accepts.has(layout.format) {
      (satisfies(layout, self) and meets(layout, stage))
        == (result is some(both) and satisfies(layout, both))
    }
  }

  claim if result is some(both) {
    both.alignment % stage.row_alignment == 0 and every n: Stride {
      if @alignment % n == 0 { both.alignment % n == 0 }
    }
  }

  alignment = least_common_multiple(@alignment, stage.row_alignment)
  prove every layout: Layout {
    if is_aligned(layout, @alignment) and is_aligned(layout, stage.row_alignment) {
      alignment <= stride_limit
    }
  } by {
    prove layout.planes[0].stride % alignment == 0
  }

  prove alignment % @alignment == 0 and alignment % stage.row_alignment == 0
  prove every n: Stride {
    if @alignment % n == 0 { alignment % n == 0 }
  } by {
    divides_in_turn(n, @alignment, alignment)
  }

  Demands {
    alignment: try Stride.of(alignment),
    border: @border.union(stage.border),
    max_stride: min(@max_stride, stage.max_stride),
  }
}

// Returns a layout that satisfies the demands, or none if there isn't one in this format.
internal fn Demands.layout(self, format: Format, width: Side, height: Side) -> Layout? {
  claim if result is some(layout) {
    layout.holds(format, width, height) and satisfies(layout, self)
  }

  claim every other: Layout {
    if other.holds(format, width, height) and satisfies(other, self) { result is not none }
  }

  for i in 0..format.plane_count() {
    stride = least_stride(format.block(i), width, @border, @alignment)
    prove every other: Layout {
      if other.holds(format, width, height) and satisfies(other, self) { stride <= @max_stride }
    } by {
      no_stride_is_less(other, i, @border, @alignment)
    }

    if stride > @max_stride { return none }
  }

  Layout.padded(format, width, height, @border, @alignment)
}

proof fn no_stride_is_less(layout: Layout, i: Size, border: Border, alignment: Stride) {
  require i < layout.planes.size, border.fits_in(layout.border)
  require layout.planes[i].stride % alignment == 0
  claim least_stride(layout.format.block(i), layout.width, border, alignment)
    <= layout.planes[i].stride
}
