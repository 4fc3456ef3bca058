// Why the rows that a copy writes add up to the picture.

part of copying

spec fn leading_color(format: Format) -> Component {
  if format.channel(:u).first < format.channel(:v).first { :u } else { :v }
}

spec fn trailing_color(format: Format) -> Component {
  if leading_color(format) is :u { :v } else { :u }
}

// The source's row that has a color channel's samples for a row of pixels.
spec fn Picture.row_with(self, channel: Channel, y: Int) -> [u8] {
  plane = @layout.planes.get(channel.plane) else return []
  plane.row_in(@buffer, y / @layout.format.sampling.down)
}

// The ith sample of a color channel at another sampling, in the row that starts at row y of pixels.
spec fn Picture.resampled(self, channel: Channel, target: Sampling, i: Int, y: Int) -> Int {
  across = @layout.format.sampling.across
  above = @row_with(channel, y)
  below = @row_with(channel, min(y + target.down, @layout.height) - 1)
  if across < target.across {
    rows.square_mean(above, below, channel, 2 * i, min(2 * i + 1, @layout.width - 1))
  } else if across > target.across {
    channel.sample(above, i / 2)
  } else {
    (channel.sample(above, i) + channel.sample(below, i) + 1) / 2
  }
}

// The row has every sample that belongs in this plane, for the row that starts at row y of pixels.
spec fn Picture.fills_row(self, row: [u8], target: Format, plane: Int, y: Int) -> Bool {
  every component: Component {
    channel = target.channel(component)
    if channel.plane == plane {
      if component is :y {
        every x in 0..row.size / channel.step {
          channel.sample(row, x) == @layout.sample(@buffer, :y, min(x, @layout.width - 1), y)
        }
      } else {
        every i in 0..samples_across(@layout.width, target.sampling) {
          channel.sample(row, i)
            == @resampled(@layout.format.channel(component), target.sampling, i, y)
        }
      }
    }
  }
}

// The rows that start above row y of pixels are written, and so are those that start at it in the
// first few planes.
spec fn Picture.fills_rows(self, target: [u8], layout: Layout, y: Int, planes: Int) -> Bool {
  every i, plane in layout.planes {
    every r in 0..plane.rows {
      top = if layout.format.block(i).height == 1 { r } else { 2 * r }
      if top < y or (top == y and i < planes) {
        @fills_row(plane.row_in(target, r), layout.format, i, top)
      }
    }
  }
}

// Writing a row doesn't disturb the ones before it.
proof fn one_more_row(source: Picture, before: [u8], after: [u8], layout: Layout, y: Int, i: Size) {
  require i < layout.planes.size, 0 <= y < layout.height
  require layout.size <= before.size, after.size == before.size

  spec plane = layout.planes[i]
  spec down = layout.format.block(i).height

  require y % down == 0, source.fills_rows(before, layout, y, i)
  require source.fills_row(plane.row_in(after, y / down), layout.format, i, y)
  require every at in 0..after.size {
    after[at] == before[at] or plane.at(0, y / down) <= at < plane.at(plane.row_size, y / down)
  }

  claim source.fills_rows(after, layout, y, i + 1)

  prove every j, other in layout.planes {
    every r in 0..other.rows {
      if (j, r) != (i, y / down) { other.row_in(after, r) == other.row_in(before, r) }
    }
  } by {
    rows_are_apart(layout, j, r, i, y / down)
  }
}

// Once every row is filled, each pixel can be found in one of them.
proof fn rows_make_a_copy(source: Picture, target: [u8], layout: Layout) {
  require layout.width == source.layout.width, layout.height == source.layout.height
  require layout.size <= target.size, source.fills_rows(target, layout, layout.height, 0)

  claim is_copy(source.buffer, source.layout, target, layout)

  prove every component: Component {
    every x in 0..layout.width {
      every y in 0..layout.height {
        layout.sample(target, component, x, y) == merged(
          source.buffer,
          source.layout,
          component,
          layout.format.sampling_of(component),
          x,
          y,
        )
      }
    }
  } by {
    prove source.fills_row(
      row_of(layout, target, component, y),
      layout.format,
      layout.format.channel(component).plane,
      y - y % layout.format.sampling_of(component).down,
    )
    if component is not :y {
      resampled_is_merged(source, component, layout.format.sampling, x, y)
    }
  }

  if layout.format.family is :packed and layout.width % 2 == 1 {
    prove every y in 0..layout.height {
      layout.sample(target, :y, layout.width, y)
        == source.layout.sample(source.buffer, :y, layout.width - 1, y)
    } by {
      is_in_its_row(target, layout, :y, layout.width, y)
      prove source.fills_row(row_of(layout, target, :y, y), layout.format, 0, y)
    }
  }
}

// The row of a plane that has one component of a row of pixels.
spec fn row_of(layout: Layout, buffer: [u8], component: Component, y: Int) -> [u8] {
  layout.planes[layout.format.channel(component).plane].row_in(
    buffer,
    y / layout.format.sampling_of(component).down,
  )
}

proof fn is_in_its_row(buffer: [u8], layout: Layout, component: Component, x: Int, y: Int) {
  require layout.size <= buffer.size, 0 <= y < layout.height
  require 0 <= x < layout.width + if layout.format.family is :packed { layout.width % 2 } else { 0 }

  claim layout.sample(buffer, component, x, y) == layout.format.channel(component)
    .sample(row_of(layout, buffer, component, y), x / layout.format.sampling_of(component).across)
}

// Each of the ways to resample a row gives the mean that `is_copy` asks for.
proof fn resampled_is_merged(
  source: Picture,
  component: Component,
  target: Sampling,
  x: Int,
  y: Int,
) {
  require component is not :y, 0 <= x < source.layout.width, 0 <= y < source.layout.height

  claim source.resampled(
    source.layout.format.channel(component),
    target,
    x / target.across,
    y - y % target.down,
  ) == merged(source.buffer, source.layout, component, target, x, y)

  (left, top) = (x - x % target.across, y - y % target.down)
  right = min(left + target.across, source.layout.width) - 1
  bottom = min(top + target.down, source.layout.height) - 1
  is_in_its_row(source.buffer, source.layout, component, left, top)
  is_in_its_row(source.buffer, source.layout, component, right, top)
  is_in_its_row(source.buffer, source.layout, component, left, bottom)
  is_in_its_row(source.buffer, source.layout, component, right, bottom)
}
