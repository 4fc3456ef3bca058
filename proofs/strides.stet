// Which strides will do for some demands, and why no layout has smaller ones.

part of demands

// A layout with these strides satisfies the demands, if its planes are placed as early as they can
// be.
spec fn Demands.admits(self, format: Format, width: Side, height: Side, strides: Strides) -> Bool {
  unit = strides[0] / format.stride_units(0)
  not @needs_a_gap(format, height)
    and (@fixed_stride is none or @fixed_stride == strides[0])
    and (not @one_stride or @aligns(format, height, unit, format.plane_count() - 1))
    and every i in 0..format.plane_count() {
      bordered_row_size(format.block(i), width, @border) <= strides[i] <= @max_stride
        and strides[i] % @row_alignment == 0
        and (not @one_stride or strides[i] == unit * format.stride_units(i))
    }
}

spec fn Demands.admits_unit(self, format: Format, width: Side, height: Side, unit: Int) -> Bool {
  @is_long_enough(format, width, unit, format.plane_count())
    and @aligns(format, height, unit, format.plane_count() - 1)
}

// With this unit, each of the first `count` planes has a stride that's long enough.
spec fn Demands.is_long_enough(self, format: Format, width: Side, unit: Int, count: Int) -> Bool {
  count <= format.plane_count() and every i in 0..count {
    @least_bytes(format, i, width) <= unit * format.stride_units(i)
  }
}

// With this unit the rows are aligned, and so is the end of each of the first `count` planes if
// there can be no gap after it.
spec fn Demands.aligns(self, format: Format, height: Side, unit: Int, count: Int) -> Bool {
  if unit % @row_alignment != 0 or count > 2 { return false }
  padding = @gapless_padding else return true
  every i in 0..count {
    unit * (rows_in_plane(format, i, height + padding) * format.stride_units(i)) % @plane_alignment
      == 0
  }
}

proof fn needs_no_gap(demands: Demands, layout: Layout) {
  require satisfies(layout, demands)
  claim not demands.needs_a_gap(layout.format, layout.height)

  if demands.gapless_padding is some(rows) and layout.planes.size > 1 {
    room_fits(layout, layout.height + rows, 0)

    // The second plane's border has to fit too, if there's a third.
    if layout.planes.size > 2 { room_fits(layout, layout.height + rows, 1) }
  }
}

proof fn reaches_least_bytes(demands: Demands, layout: Layout) {
  require satisfies(layout, demands)
  claim every i, plane in layout.planes {
    demands.least_bytes(layout.format, i, layout.width) <= plane.stride
  }
}

proof fn has_aligned_unit(demands: Demands, layout: Layout) {
  spec format = layout.format
  spec unit = layout.planes[0].stride / format.stride_units(0)

  require satisfies(layout, demands), demands.one_stride

  claim every i, plane in layout.planes { plane.stride == unit * format.stride_units(i) }
  claim demands.admits_unit(format, layout.width, layout.height, unit)

  reaches_least_bytes(demands, layout)
  prove every i, plane in layout.planes { plane.stride == unit * format.stride_units(i) }
  prove unit == layout.planes[0].stride or unit == layout.planes[1].stride
  prove unit % demands.row_alignment == 0
  if demands.gapless_padding is some(padding) {
    prove every i in 0..layout.planes.size - 1 {
      unit * (rows_in_plane(format, i, layout.height + padding) * format.stride_units(i))
          % demands.plane_alignment
        == 0
    } by {
      rows = rows_in_plane(format, i, layout.height + padding)
      prove unit * (rows * format.stride_units(i)) == rows * layout.planes[i].stride
      adds_a_multiple(
        layout.planes[i].offset,
        rows * layout.planes[i].stride,
        demands.plane_alignment,
      )
    }
  }
}
