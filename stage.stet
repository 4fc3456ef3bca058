// What a stage demands of a buffer, and how the demands of several stages combine.

import ./format { Format, Sampling, is_color_stride }
import ./layout { Border, Layout, Side, Stride, Strides, bordered_row_size, stride_limit }
import ./multiples { divides_in_turn, least_common_multiple }

must not panic

pub data Stage {
  name: Text,
  // The arrangements that it can use, with its favorite first.
  accepts: List<Format>,
  // In every plane, each row of the picture starts at a multiple of this many bytes.
  row_alignment: Stride = 1,
  // The least room that it needs around the picture.
  border: Border = Border {},
  // No plane's rows are more than this many bytes apart.
  max_stride: Stride = stride_limit,
  // It's told the first plane's stride, and works out the color planes' from that.
  one_stride: Bool = false,
}

// Whether the layout meets all of this stage's demands.
pub fn Stage.can_use(self, layout: Layout) -> Bool {
  claim result == meets(layout, self)

  if not @accepts.has(layout.format) or not @border.fits_in(layout.border) { return false }
  if @one_stride and not follows_first_stride(layout) { return false }
  layout.planes.all(plane => {
    plane.offset % @row_alignment == 0
      and plane.stride % @row_alignment == 0
      and plane.stride <= @max_stride
  })
}

fn follows_first_stride(layout: Layout) -> Bool {
  claim result == has_one_stride(layout)

  unit = layout.planes[0].stride / layout.format.stride_units(0)
  for i, plane in layout.planes {
    if plane.stride != unit * layout.format.stride_units(i) { return false }
  }

  true
}

// Returns the stage without its formats that have less color detail than this.
internal fn Stage.keeping(self, detail: Sampling) -> Stage {
  claim result.row_alignment == @row_alignment
  claim every layout: Layout {
    if meets(layout, result) { meets(layout, self) }
  }

  Stage { ..self, accepts: @accepts.filter(format => format.sampling.is_at_least(detail)) }
}

// What the claims mean by meeting a stage's demands.
pub spec fn meets(layout: Layout, stage: Stage) -> Bool {
  stage.accepts.has(layout.format)
    and has_room(layout, stage.border, stage.max_stride)
    and is_aligned(layout, stage.row_alignment)
    and if stage.one_stride { has_one_stride(layout) }
}

spec fn has_room(layout: Layout, border: Border, max_stride: Int) -> Bool {
  layout.border.left >= border.left
    and layout.border.top >= border.top
    and layout.border.right >= border.right
    and layout.border.bottom >= border.bottom
    and every plane in layout.planes { plane.stride <= max_stride }
}

spec fn is_aligned(layout: Layout, alignment: Stride) -> Bool {
  every plane in layout.planes {
    plane.offset % alignment == 0 and plane.stride % alignment == 0
  }
}

spec fn has_one_stride(layout: Layout) -> Bool {
  every i in 1..layout.planes.size {
    is_color_stride(layout.format, layout.planes[0].stride, layout.planes[i].stride)
  }
}

// What some stages demand together, apart from the arrangement.
internal data Demands {
  alignment: Stride = 1,
  border: Border = Border {},
  max_stride: Stride = stride_limit,
  one_stride: Bool = false,
}

internal spec fn satisfies(layout: Layout, demands: Demands) -> Bool {
  has_room(layout, demands.border, demands.max_stride)
    and is_aligned(layout, demands.alignment)
    and if demands.one_stride { has_one_stride(layout) }
}

// Adds a stage's demands. Returns none if no stride can be a multiple of both alignments.
internal fn Demands.joined_by(self, stage: Stage) -> Demands? {
  claim every layout: Layout {
    if stage.accepts.has(layout.format) {
      (satisfies(layout, self) and meets(layout, stage))
        == (result is some(both) and satisfies(layout, both))
    }
  }

  claim if result is some(both) {
    both.alignment % stage.row_alignment == 0 and every n: Stride {
      if @alignment % n == 0 { both.alignment % n == 0 }
    }
  }

  alignment = least_common_multiple(@alignment, stage.row_alignment)
  prove every layout: Layout {
    if is_aligned(layout, @alignment) and is_aligned(layout, stage.row_alignment) {
      alignment <= stride_limit
    }
  } by {
    prove layout.planes[0].stride % alignment == 0
  }

  prove alignment % @alignment == 0 and alignment % stage.row_alignment == 0
  prove every n: Stride {
    if @alignment % n == 0 { alignment % n == 0 }
  } by {
    divides_in_turn(n, @alignment, alignment)
  }

  Demands {
    alignment: try Stride.of(alignment),
    border: @border.union(stage.border),
    max_stride: min(@max_stride, stage.max_stride),
    one_stride: @one_stride or stage.one_stride,
  }
}

// Returns a layout that satisfies the demands, or none if there isn't one in this format.
internal fn Demands.layout(self, format: Format, width: Side, height: Side) -> Layout? {
  claim if result is some(layout) {
    layout.holds(format, width, height) and satisfies(layout, self)
  }

  claim every other: Layout {
    if other.holds(format, width, height) and satisfies(other, self) { result is not none }
  }

  var strides: Strides = [1; 3]
  for i in 0..format.plane_count() {
    stride = @least_stride(format, i, width)
    if stride > @max_stride { return none }
    strides[i] = stride
  }

  Layout.with_strides(format, width, height, @border, strides, @alignment)
}

// No layout that satisfies the demands has a smaller stride in this plane.
fn Demands.least_stride(self, format: Format, plane: Size, width: Side) -> Int {
  require plane < format.plane_count()

  if @one_stride {
    return @least_unit(format, width) * format.stride_units(plane)
  }

  bordered_row_size(format.block(plane), width, @border).round_up(@alignment)
}

// With one stride, some plane's is just the unit. So the unit has to be aligned too.
fn Demands.least_unit(self, format: Format, width: Side) -> Int {
  var least = 1
  for i in 0..format.plane_count() {
    needed = bordered_row_size(format.block(i), width, @border)
    least = max(least, needed.ceil_div(format.stride_units(i)))
  }

  least.round_up(@alignment)
}
