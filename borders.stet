// Fills a picture's borders with its nearest edge, so that a filter can read past the picture
// without a test at each pixel.

import ./format { Channel, Component }
import ./layout { Layout, Plane, Side }
import ./view { ShortBuffer, bordered_row, check_size }

must not panic

internal fn fill(edit buffer: [u8], layout: Layout) fails ShortBuffer {
  claim fails == (buffer.size < layout.size)
  claim if fails { buffer == old buffer }

  check_size(buffer, layout)
  for i in 0..layout.planes.size { fill_plane(edit buffer, layout, i) }
}

fn fill_plane(edit buffer: [u8], layout: Layout, i: Size) {
  proved require i < layout.planes.size and layout.size <= buffer.size

  plane = layout.planes[i]
  for component in Component.all {
    channel = layout.format.channel(component)
    if channel.plane != i { continue }
    count = layout.width.ceil_div(layout.format.sampling_of(component).across)
    fill_sides(edit buffer, plane, channel, count)
  }

  // The sides are done, so whole rows bring the corners with them.
  for y in -plane.top..0 { copy_row(edit buffer, plane, 0, y) }
  for y in plane.rows..plane.rows + plane.bottom { copy_row(edit buffer, plane, plane.rows - 1, y) }
}

// Fills the left and right borders of a channel that has `count` samples in each row.
fn fill_sides(edit buffer: [u8], plane: Plane, channel: Channel, count: Side) {
  proved require plane.end_byte() <= buffer.size
  proved require plane.left % channel.step == 0 and count * channel.step <= plane.row_size

  first = plane.left + channel.first
  last = first + (count - 1) * channel.step
  for y in 0..plane.rows {
    repeat_ends(edit bordered_row(edit buffer, plane, y), channel, first, last)
  }
}

// Repeats the sample at `first` to the start of the row, and the one at `last` to its end.
inline fn repeat_ends(edit row: [u8], channel: Channel, first: Size, last: Size) {
  proved require first <= last < row.size

  (left, right) = (row[first], row[last])
  for at in channel.first..first by channel.step { row[at] = left }
  for at in last + channel.step..row.size by channel.step { row[at] = right }
}

inline fn copy_row(edit buffer: [u8], plane: Plane, from: Int, to: Int) {
  proved require plane.end_byte() <= buffer.size
  proved require 0 <= from < plane.rows and -plane.top <= to < plane.rows + plane.bottom

  buffer.copy_items(
    plane.row_start(from) - plane.left,
    plane.row_start(to) - plane.left,
    plane.bordered_size(),
  )
}
