// Fills a picture's borders with its nearest edge, so that a filter can read past the picture
// without a test at each pixel.

import ./format { Component }
import ./layout { Layout }
import ./view { ShortBuffer, bordered_row, check_size }

internal fn fill(edit buffer: [u8], layout: Layout) fails ShortBuffer {
  check_size(buffer, layout)
  for component in Component.all { fill_sides(edit buffer, layout, component) }

  // The sides are done, so whole rows bring the corners with them.
  for plane in layout.planes {
    size = plane.left + plane.row_size + plane.right
    first = plane.row_start(0) - plane.left
    last = plane.row_start(plane.rows - 1) - plane.left
    for y in 1..=plane.top { buffer.copy_items(first, first - y * plane.stride, size) }
    for y in 1..=plane.bottom { buffer.copy_items(last, last + y * plane.stride, size) }
  }
}

fn fill_sides(edit buffer: [u8], layout: Layout, component: Component) {
  channel = layout.format.channel(component)
  plane = layout.planes[channel.plane]
  count = layout.width.ceil_div(layout.format.sampling_of(component).across)
  first = plane.left + channel.first
  last = first + (count - 1) * channel.step
  for y in 0..plane.rows {
    edit row = bordered_row(edit buffer, plane, y)
    (left, right) = (row[first], row[last])
    for at in channel.first..first by channel.step { row[at] = left }
    for at in last + channel.step..row.size by channel.step { row[at] = right }
  }
}
