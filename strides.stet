// Finds the least strides that satisfy some demands, in one format.
//
// Ordinarily each plane's stride is found by itself. With one stride, they're all made from one
// number, which is called the unit: each plane's stride is one unit or two, as `stride_units` says.
// In I420, a unit of 448 gives strides of 896, 448 and 448. The search is then for the least unit.

part of demands

// Returns the least strides of any layout that satisfies the demands, or none if there isn't one.
internal fn Demands.strides(self, format: Format, width: Side, height: Side) -> Strides? {
  claim if result is some(strides) { @admits(format, width, height, strides) }
  claim every other: Layout {
    if other.holds(format, width, height) and satisfies(other, self) {
      result is some(strides) and every i, plane in other.planes { strides[i] <= plane.stride }
    }
  } by {
    if satisfies(other, self) { needs_no_gap(self, other) }
  }

  if @needs_a_gap(format, height) { return none }
  first = try @least_stride(format, 0, width, height)
  last = try @least_stride(format, format.plane_count() - 1, width, height)
  if max(first, last) > @max_stride { return none }

  // The first stride is at least the fixed one, and is more only if that's too small or unaligned.
  if @fixed_stride is some(fixed) and first != fixed { return none }
  [first, last, last]
}

// Whether some stage takes no gaps, and yet something has to lie between the planes.
fn Demands.needs_a_gap(self, format: Format, height: Side) -> Bool {
  padding = @gapless_padding else return false
  if format.family is :packed { return false }
  if @border.top > 0 or @border.left > 0 or @padding > padding { return true }
  for i in 0..format.plane_count() - 1 {
    block = format.block(i)
    bordered_rows = block.rows_for(height) + block.rows_for(@border.bottom)
    if bordered_rows > format.padded_rows(i, height, padding) { return true }
  }

  false
}

// No layout that satisfies the demands has a smaller stride in this plane. Two color planes are
// alike, so the answer for the second of them holds for the first too.
fn Demands.least_stride(self, format: Format, plane: Size, width: Side, height: Side) -> Int? {
  require plane < format.plane_count()

  claim if result is some(stride) {
    stride >= @least_bytes(format, plane, width) and stride % @row_alignment == 0
  }

  claim if @one_stride and result is some(stride) {
    @least_unit(format, width, height) is some(unit) and stride == unit * format.stride_units(plane)
  }

  claim every other: Layout {
    if other.holds(format, width, height) and satisfies(other, self) {
      result is some(stride)
        and stride <= other.planes[plane].stride
        and (plane < 2 or stride <= other.planes[1].stride)
    }
  } by {
    if other.holds(format, width, height) and satisfies(other, self) {
      reaches_least_bytes(self, other)
      if @one_stride { has_aligned_unit(self, other) }
    }
  }

  if @one_stride {
    return (try @least_unit(format, width, height)) * format.stride_units(plane)
  }

  @least_bytes(format, plane, width).round_up(@row_alignment)
}

// Returns the least unit that makes every plane's stride long enough and keeps the rows and planes
// aligned, or none if that's more than any stride can be.
fn Demands.least_unit(self, format: Format, width: Side, height: Side) -> Stride? {
  claim if result is some(unit) { @admits_unit(format, width, height, unit) }
  claim every other: Stride {
    if @admits_unit(format, width, height, other) { result is some(unit) and unit <= other }
  }

  last = format.plane_count() - 1  // Any plane between the first and the last is like the last.
  least = max(
    @least_bytes(format, 0, width).ceil_div(format.stride_units(0)),
    @least_bytes(format, last, width).ceil_div(format.stride_units(last)),
  )

  Stride.of(least.round_up(try @unit_step(format, height)))
}

// Returns what the unit has to be a multiple of, or none if no stride could be.
fn Demands.unit_step(self, format: Format, height: Side) -> Stride? {
  claim every unit: Stride {
    @aligns(format, height, unit, format.plane_count() - 1)
      == (result is some(step) and unit % step == 0)
  }

  // Some plane's stride is just the unit.
  var step = @row_alignment

  // With no gaps, only a wider stride can move the next plane to where it's aligned.
  padding = @gapless_padding else return step
  for i in 0..format.plane_count() - 1 {
    invariant every unit: Stride { @aligns(format, height, unit, i) == (unit % step == 0) }

    units = format.padded_rows(i, height, padding) * format.stride_units(i)
    factor = least_factor(units, @plane_alignment)
    step = try Stride.of(least_common_multiple(step, factor))
  }

  step
}

// Returns what a plane's stride has to reach, whatever it's a multiple of.
fn Demands.least_bytes(self, format: Format, plane: Size, width: Side) -> Stride {
  require plane < format.plane_count()

  row = bordered_row_size(format.block(plane), width, @border)
  if plane == 0 and @fixed_stride is some(fixed) { max(row, fixed) } else { row }
}
