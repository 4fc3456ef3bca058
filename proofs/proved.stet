// Why the rules in ../proved.stet hold.

part of proved

proof fn device_finds_the_plane(device: Stage, layout: Layout, padded: Int, i: Size) {
  require device.can_use(layout), is_rounded_up(layout.height, device.height_multiple, padded)
  require i < layout.planes.size

  claim device_stride(device, layout, i) == layout.planes[i].stride
  claim every y: Int {
    device_row(device, layout, padded, i, y) == layout.planes[i].at(0, y)
  }

  claim rows_in_plane(layout.format, i, padded) <= layout.planes[i].room()

  prove padded == padded_height(device, layout.height)
  prove every j, plane in layout.planes { device_stride(device, layout, j) == plane.stride }
}

// The pixels that share a sample in the target already share one in the source.
proof fn merges_nothing(
  source: [u8],
  from: Layout,
  component: Component,
  to: Sampling,
  x: Int,
  y: Int,
) {
  require 0 <= x < from.width, 0 <= y < from.height
  require has_detail(to, from.format.sampling_of(component))

  claim merged(source, from, component, to, x, y) == from.sample(source, component, x, y)
}

proof fn misses_the_crop(
  whole: Layout,
  rect: Rect,
  crop: Layout,
  component: Component,
  x: Int,
  y: Int,
) {
  require allows_crop(whole, rect), crop.format == whole.format
  require crop.width == rect.width, crop.height == rect.height
  require every i, plane in crop.planes { whole.starts_at(plane, i, rect) }
  require 0 <= x < whole.width, 0 <= y < whole.height, not is_in(rect, x, y)

  claim not crop.is_in_picture(whole.at(component, x, y))

  at = whole.at(component, x, y)
  (j, z) = (whole.format.channel(component).plane, y / whole.format.sampling_of(component).down)
  prove at == whole.sample_offset(component, x, y)
  prove every i, plane in crop.planes {
    every r in 0..plane.rows { not (plane.at(0, r) <= at < plane.at(plane.row_size, r)) }
  } by {
    (left, top) = (bytes_in_row(whole.format, i, rect.x), rows_in_plane(whole.format, i, rect.y))
    prove plane.at(0, r) == whole.planes[i].at(left, top + r)
    prove left + plane.row_size <= whole.planes[i].row_size and top + r < whole.planes[i].rows
    if (i, top + r) != (j, z) { rows_are_apart(whole, i, top + r, j, z) }
  }
}

proof fn finds_the_nearest(
  before: [u8],
  after: [u8],
  layout: Layout,
  component: Component,
  x: Int,
  y: Int,
) {
  require layout.size <= before.size, after.size == before.size, is_filled(before, after, layout)
  require -layout.border.left <= x < layout.width + layout.border.right
  require -layout.border.top <= y < layout.height + layout.border.bottom

  claim repeats_nearest(before, after, layout, component, x, y)

  (channel, sampling) = (layout.format.channel(component), layout.format.sampling_of(component))
  plane = layout.planes[channel.plane]
  (near_x, near_y) = (max(0, min(x, layout.width - 1)), max(0, min(y, layout.height - 1)))
  at = plane.left + channel.first + x.floor_div(sampling.across) * channel.step
  near_at = plane.left + channel.first + near_x.floor_div(sampling.across) * channel.step
  (z, near_z) = (y.floor_div(sampling.down), near_y.floor_div(sampling.down))
  prove -plane.top <= z < plane.rows + plane.bottom and near_z == max(0, min(z, plane.rows - 1))
  prove 0 <= at < plane.bordered_size() and 0 <= near_at < plane.bordered_size()
  prove at % channel.step == channel.first
  prove plane.bordered_row_in(after, z)[at] == plane.bordered_row_in(before, near_z)[near_at]
}
