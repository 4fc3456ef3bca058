// What a stage demands of a buffer, and how the demands of several stages combine.

part proofs/stage

import ./format { Format, Pixels, Sampling, has_detail, is_color_stride, rows_in_plane }
import ./layout {
  Border, BufferAlignment, Layout, PlaneAlignment, Side, Stride, Strides, bordered_row_size,
  end_of_planes, has_whole_strides, stride_limit,
}
import ./multiples { divides_in_turn, least_common_multiple, least_factor, lower_power_divides }

must not panic

pub data Stage {
  name: Text,
  // The arrangements that it can use, with its favorite first.
  accepts: List<Format>,
  // In every plane, each row of the picture starts at a multiple of this many bytes.
  row_alignment: Stride = 1,
  // The least room that it needs around the picture.
  border: Border = Border {},
  // No plane's rows are more than this many bytes apart.
  max_stride: Stride = stride_limit,
  // It's told the first plane's stride, and works out the color planes' from that.
  one_stride: Bool = false,
  // The first plane's rows are exactly this many bytes apart.
  fixed_stride: Stride? = none,
  // Each plane has room for the rows that it would have if the height were rounded up to this.
  height_multiple: Side = 1,
  // Each plane's first picture byte is at a multiple of this.
  plane_alignment: PlaneAlignment = 1,
  // It's told only where the first plane is, and expects each of the others right after the padded
  // height of the one before. This includes `one_stride`.
  no_gaps: Bool = false,
}

// Whether the layout meets all of this stage's demands.
pub fn Stage.can_use(self, layout: Layout) -> Bool {
  claim result == meets(layout, self)

  if not @accepts.has(layout.format) or not @border.fits_in(layout.border) { return false }
  if (@one_stride or @no_gaps) and not follows_first_stride(layout) { return false }
  if @fixed_stride is some(fixed) and layout.planes[0].stride != fixed { return false }
  padding = @padding(layout.height)
  if @no_gaps and not follows_first_offset(layout, padding) { return false }
  for i, plane in layout.planes {
    if plane.offset % @row_alignment != 0 or plane.stride % @row_alignment != 0 { return false }
    if plane.offset % @plane_alignment != 0 or plane.stride > @max_stride { return false }
    if plane.room() < layout.format.padded_rows(i, layout.height, padding) { return false }
  }

  true
}

// Returns the rows of pixels that its padded height has beyond the picture's.
fn Stage.padding(self, height: Side) -> Pixels {
  claim height + result == padded_height(self, height)

  height.round_up(@height_multiple) - height
}

fn follows_first_stride(layout: Layout) -> Bool {
  claim result == has_one_stride(layout)

  unit = layout.planes[0].stride / layout.format.stride_units(0)
  for i, plane in layout.planes {
    if plane.stride != unit * layout.format.stride_units(i) { return false }
  }

  true
}

fn follows_first_offset(layout: Layout, padding: Pixels) -> Bool {
  claim result == has_no_gaps(layout, layout.height + padding)

  if layout.format.family is :packed { return true }
  if layout.border.top > 0 or layout.border.left > 0 { return false }
  for i, plane in layout.planes[..layout.planes.size - 1] {
    rows = layout.format.padded_rows(i, layout.height, padding)
    if layout.planes[i + 1].offset != plane.offset + rows * plane.stride { return false }
  }

  true
}

// Returns the stage with only those of its formats that have this much color detail.
internal fn Stage.with_detail(self, detail: Sampling) -> Stage {
  claim result.row_alignment == @row_alignment and result.plane_alignment == @plane_alignment
  claim every layout: Layout {
    meets(layout, result) == (meets(layout, self) and has_detail(layout.format.sampling, detail))
  }

  Stage { ..self, accepts: @accepts.filter(format => format.sampling.has_detail(detail)) }
}

// What the claims mean by meeting a stage's demands.
pub spec fn meets(layout: Layout, stage: Stage) -> Bool {
  stage.accepts.has(layout.format)
    and has_room(layout, stage.border, stage.max_stride)
    and is_aligned(layout, stage.row_alignment)
    and (not (stage.one_stride or stage.no_gaps) or has_one_stride(layout))
    and has_fixed_stride(layout, stage.fixed_stride)
    and has_rows_for(layout, padded_height(stage, layout.height))
    and has_aligned_planes(layout, stage.plane_alignment)
    and (not stage.no_gaps or has_no_gaps(layout, padded_height(stage, layout.height)))
}

pub spec fn padded_height(stage: Stage, height: Int) -> Int {
  (height + stage.height_multiple - 1) / stage.height_multiple * stage.height_multiple
}

spec fn has_room(layout: Layout, border: Border, max_stride: Int) -> Bool {
  layout.border.left >= border.left
    and layout.border.top >= border.top
    and layout.border.right >= border.right
    and layout.border.bottom >= border.bottom
    and every plane in layout.planes { plane.stride <= max_stride }
}

spec fn is_aligned(layout: Layout, alignment: Stride) -> Bool {
  every plane in layout.planes {
    plane.offset % alignment == 0 and plane.stride % alignment == 0
  }
}

spec fn has_one_stride(layout: Layout) -> Bool {
  every i in 1..layout.planes.size {
    is_color_stride(layout.format, layout.planes[0].stride, layout.planes[i].stride)
  }
}

spec fn has_fixed_stride(layout: Layout, fixed: Stride?) -> Bool {
  fixed is none or fixed == layout.planes[0].stride
}

spec fn has_rows_for(layout: Layout, height: Int) -> Bool {
  every i, plane in layout.planes {
    plane.rows + max(plane.bottom, plane.padding_rows) >= rows_in_plane(layout.format, i, height)
  }
}

spec fn has_aligned_planes(layout: Layout, alignment: PlaneAlignment) -> Bool {
  every plane in layout.planes { plane.offset % alignment == 0 }
}

// A layout's own claims already keep each plane's border and padding rows out of the next.
spec fn has_no_gaps(layout: Layout, height: Int) -> Bool {
  if layout.format is :yuyv | :uyvy { return true }
  layout.border.top == 0 and layout.border.left == 0 and every i in 1..layout.planes.size {
    before = layout.planes[i - 1]
    layout.planes[i].offset == before.at(0, rows_in_plane(layout.format, i - 1, height))
  }
}

// What some stages demand together for a picture of one height, apart from the arrangement.
internal data Demands {
  alignment: Stride = 1,
  border: Border = Border {},
  max_stride: Stride = stride_limit,
  one_stride: Bool = false,
  fixed_stride: Stride? = none,
  padding: Pixels = 0,  // What the largest padded height adds to the picture's.
  plane_alignment: PlaneAlignment = 1,
  // The least padding of any stage that takes no gaps. No more than that fits between the planes.
  gapless_padding: Pixels? = none,
} where gapless_padding is not some(rows) or (one_stride and rows <= padding)

internal spec fn satisfies(layout: Layout, demands: Demands) -> Bool {
  has_room(layout, demands.border, demands.max_stride)
    and is_aligned(layout, demands.alignment)
    and (not demands.one_stride or has_one_stride(layout))
    and has_fixed_stride(layout, demands.fixed_stride)
    and has_rows_for(layout, layout.height + demands.padding)
    and has_aligned_planes(layout, demands.plane_alignment)
    and (demands.gapless_padding is not some(rows) or has_no_gaps(layout, layout.height + rows))
}

// Adds a stage's demands. Returns none if no stride can be a multiple of both alignments, or if
// they fix different strides.
internal fn Demands.joined_by(self, stage: Stage, height: Side) -> Demands? {
  claim every layout: Layout {
    if layout.height == height and stage.accepts.has(layout.format) {
      (satisfies(layout, self) and meets(layout, stage))
        == (result is some(both) and satisfies(layout, both))
    }
  } by {
    if result is some(both) and layout.height == height { joins_exactly(self, stage, both, layout) }
  }

  claim if result is some(both) {
    both.alignment % stage.row_alignment == 0 and every n: Stride {
      if @alignment % n == 0 { both.alignment % n == 0 }
    }
  }

  claim if result is some(both) {
    both.plane_alignment % stage.plane_alignment == 0 and every n: Stride {
      if @plane_alignment % n == 0 { both.plane_alignment % n == 0 }
    }
  }

  if @fixed_stride is some(ours) and stage.fixed_stride is some(theirs) and ours != theirs {
    return none
  }

  alignment = least_common_multiple(@alignment, stage.row_alignment)
  prove every layout: Layout {
    if is_aligned(layout, @alignment) and is_aligned(layout, stage.row_alignment) {
      alignment <= stride_limit
    }
  } by {
    prove layout.planes[0].stride % alignment == 0
  }

  // The larger of two powers of two is a multiple of both.
  plane_alignment = max(@plane_alignment, stage.plane_alignment)
  proof lower_power_divides(@plane_alignment, plane_alignment)
  proof lower_power_divides(stage.plane_alignment, plane_alignment)

  padding = stage.padding(height)
  Demands {
    alignment: try Stride.of(alignment),
    border: @border.union(stage.border),
    max_stride: min(@max_stride, stage.max_stride),
    one_stride: @one_stride or stage.one_stride or stage.no_gaps,
    fixed_stride: @fixed_stride else stage.fixed_stride,
    padding: max(@padding, padding),
    plane_alignment,
    gapless_padding: if stage.no_gaps {
      min(@gapless_padding else padding, padding)
    } else {
      @gapless_padding
    },
  }
}

// A plane's first picture byte starts a row too, so it has to be a multiple of both alignments.
internal fn Demands.buffer_alignment(self) -> BufferAlignment {
  claim every n: Size {
    (n % result == 0) == (n % @alignment == 0 and n % @plane_alignment == 0)
  }

  claim every n: Stride {
    if @alignment % n == 0 or @plane_alignment % n == 0 { result % n == 0 }
  }

  least_common_multiple(@alignment, @plane_alignment)
}

// Returns a layout that satisfies the demands, or none if there isn't one in this format.
internal fn Demands.layout(self, format: Format, width: Side, height: Side) -> Layout? {
  claim if result is some(layout) {
    layout.holds(format, width, height) and satisfies(layout, self) and has_whole_strides(layout)
  }

  claim every other: Layout {
    if other.holds(format, width, height) and satisfies(other, self) {
      result is some(layout) and is_no_wider(layout, other)
    }
  }

  claim (result is none) == (@strides(format, width, height) is none)

  strides = try @strides(format, width, height)
  alignment = @buffer_alignment()
  layout = Layout.with_strides(format, width, height, @border, @padding, strides, alignment)
  proof is_satisfied(self, layout, strides, alignment)
  layout
}

// No plane has a larger stride than it does in the other layout.
internal spec fn is_no_wider(layout: Layout, other: Layout) -> Bool {
  layout.planes.size == other.planes.size
    and every i, plane in layout.planes { plane.stride <= other.planes[i].stride }
}

// Returns the least strides of any layout that satisfies the demands, or none if there isn't one.
internal fn Demands.strides(self, format: Format, width: Side, height: Side) -> Strides? {
  claim if result is some(strides) { @admits(format, width, height, strides) }
  claim every other: Layout {
    if other.holds(format, width, height) and satisfies(other, self) {
      result is some(strides) and every i, plane in other.planes { strides[i] <= plane.stride }
    }
  } by {
    if satisfies(other, self) { needs_no_gap(self, other) }
  }

  if @needs_a_gap(format, height) { return none }
  first = try @least_stride(format, 0, width, height)
  last = try @least_stride(format, format.plane_count() - 1, width, height)
  if max(first, last) > @max_stride { return none }

  // The first stride is at least the fixed one, and is more only if that's too small or unaligned.
  if @fixed_stride is some(fixed) and first != fixed { return none }
  [first, last, last]
}

// Whether some stage takes no gaps, and yet something has to lie between the planes.
fn Demands.needs_a_gap(self, format: Format, height: Side) -> Bool {
  padding = @gapless_padding else return false
  if format.family is :packed { return false }
  if @border.top > 0 or @border.left > 0 or @padding > padding { return true }
  for i in 0..format.plane_count() - 1 {
    block = format.block(i)
    bordered_rows = block.rows_for(height) + block.rows_for(@border.bottom)
    if bordered_rows > format.padded_rows(i, height, padding) { return true }
  }

  false
}

// No layout that satisfies the demands has a smaller stride in this plane.
fn Demands.least_stride(self, format: Format, plane: Size, width: Side, height: Side) -> Int? {
  require plane < format.plane_count()

  claim if result is some(stride) {
    stride >= @least_bytes(format, plane, width) and stride % @alignment == 0
  }

  claim if @one_stride and result is some(stride) {
    @least_unit(format, width, height) is some(unit) and stride == unit * format.stride_units(plane)
  }

  claim every other: Layout {
    if other.holds(format, width, height) and satisfies(other, self) {
      result is some(stride) and stride <= other.planes[plane].stride
    }
  } by {
    if other.holds(format, width, height) and satisfies(other, self) {
      reaches_least_bytes(self, other)
      if @one_stride { has_aligned_unit(self, other) }
    }
  }

  if @one_stride {
    return (try @least_unit(format, width, height)) * format.stride_units(plane)
  }

  @least_bytes(format, plane, width).round_up(@alignment)
}

fn Demands.least_unit(self, format: Format, width: Side, height: Side) -> Stride? {
  claim if result is some(unit) { @admits_unit(format, width, height, unit) }
  claim every other: Stride {
    if @admits_unit(format, width, height, other) { result is some(unit) and unit <= other }
  }

  last = format.plane_count() - 1  // Any plane between the first and the last is like the last.
  least = max(
    @least_bytes(format, 0, width).ceil_div(format.stride_units(0)),
    @least_bytes(format, last, width).ceil_div(format.stride_units(last)),
  )

  Stride.of(least.round_up(try @unit_alignment(format, height)))
}

// Returns what the unit of one stride has to be a multiple of, or none if no stride could be.
fn Demands.unit_alignment(self, format: Format, height: Side) -> Stride? {
  claim every unit: Stride {
    @aligns(format, height, unit, format.plane_count() - 1)
      == (result is some(alignment) and unit % alignment == 0)
  }

  // Some plane's stride is just the unit.
  var alignment = @alignment

  // With no gaps, only a wider stride can move the next plane to where it's aligned.
  padding = @gapless_padding else return alignment
  for i in 0..format.plane_count() - 1 {
    invariant every unit: Stride { @aligns(format, height, unit, i) == (unit % alignment == 0) }

    units = format.padded_rows(i, height, padding) * format.stride_units(i)
    factor = least_factor(units, @plane_alignment)
    alignment = try Stride.of(least_common_multiple(alignment, factor))
  }

  alignment
}

// Returns what a plane's stride has to reach, whatever it's a multiple of.
fn Demands.least_bytes(self, format: Format, plane: Size, width: Side) -> Stride {
  require plane < format.plane_count()

  row = bordered_row_size(format.block(plane), width, @border)
  if plane == 0 and @fixed_stride is some(fixed) { max(row, fixed) } else { row }
}
