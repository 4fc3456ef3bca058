// Fills a picture's borders with its nearest edge, so that a filter can read past the picture
// without a test at each pixel.
//
// No guard may be left here, since a program that adds the package counts each as a possible panic.
// So what an index relies on is a `require`, which removes the guards below it, as a
// `proved require` doesn't.

part proofs/borders

import ./format { Channel, Component }
import ./layout { Layout, Plane, Side }
import ./view { ShortBuffer, bordered_row, check_size }

must not panic

internal fn fill(edit buffer: [u8], layout: Layout) fails ShortBuffer {
  claim fails == (buffer.size < layout.size)
  claim if fails { buffer == old buffer }
  claim same_outside_planes(old buffer, buffer, layout)
  claim if succeeds { is_filled(old buffer, buffer, layout) }

  check_size(buffer, layout)
  for i in 0..layout.planes.size {
    // The planes before this one are filled, and the rest are untouched.
    invariant planes_are_filled(old buffer, buffer, layout, i)

    spec before = buffer
    fill_plane(edit buffer, layout, i)
    proof one_more_plane(old buffer, before, buffer, layout, i)
  }
}

// The padding, and anything else in the buffer, is as it was.
pub spec fn same_outside_planes(before: [u8], after: [u8], layout: Layout) -> Bool {
  after.size == before.size and every at in 0..after.size {
    after[at] == before[at] or any plane in layout.planes { plane.has_byte(at) }
  }
}

// Every sample, in a border or not, is now the picture's nearest sample of the same component.
pub spec fn is_filled(before: [u8], after: [u8], layout: Layout) -> Bool {
  every i in 0..layout.planes.size { plane_is_filled(before, after, layout, i) }
}

spec fn plane_is_filled(before: [u8], after: [u8], layout: Layout, i: Int) -> Bool {
  plane = layout.planes.get(i) else return false
  every y in -plane.top..plane.rows + plane.bottom {
    nearest = plane.bordered_row_in(before, max(0, min(y, plane.rows - 1)))
    every component: Component {
      if layout.format.channel(component).plane == i {
        extends(nearest, plane.bordered_row_in(after, y), layout, component)
      }
    }
  }
}

// The row has the edge row's samples of one component, with the picture's first and last repeated.
spec fn extends(edge: [u8], row: [u8], layout: Layout, component: Component) -> Bool {
  channel = layout.format.channel(component)
  first = layout.planes[channel.plane].left + channel.first
  last = first + (layout.width - 1) / layout.format.sampling_of(component).across * channel.step
  row.size == edge.size and last < edge.size and every at in 0..row.size {
    if at % channel.step == channel.first { row[at] == edge[max(first, min(at, last))] }
  }
}

fn fill_plane(edit buffer: [u8], layout: Layout, i: Size) {
  require i < layout.planes.size and layout.size <= buffer.size

  claim same_outside(old buffer, buffer, layout.planes[i])
  claim plane_is_filled(old buffer, buffer, layout, i)

  plane = layout.planes[i]
  for done, component in Component.all {
    invariant sides_are_filled(old buffer, buffer, layout, i, done)

    channel = layout.format.channel(component)
    if channel.plane != i { continue }
    count = layout.width.ceil_div(layout.format.sampling_of(component).across)
    fill_sides(edit buffer, plane, channel, count)
  }

  // The sides are done, so whole rows bring the corners with them.
  repeat_rows(edit buffer, plane)
}

// Fills the left and right borders of a channel that has `count` samples in each row.
fn fill_sides(edit buffer: [u8], plane: Plane, channel: Channel, count: Side) {
  require plane.end_byte() <= buffer.size and count * channel.step <= plane.row_size

  // Only the claims need this. As a `require`, it would leave a guard at the call.
  proved require plane.left % channel.step == 0

  spec start = plane.left + channel.first
  spec end = start + (count - 1) * channel.step
  claim same_outside(old buffer, buffer, plane)
  claim every y in 0..plane.rows {
    has_ends_repeated(
      plane.bordered_row_in(old buffer, y),
      plane.bordered_row_in(buffer, y),
      channel,
      start,
      end,
    )
  }

  first = plane.left + channel.first
  last = first + (count - 1) * channel.step
  for y in 0..plane.rows {
    invariant every z in 0..plane.rows {
      (was, now) = (plane.bordered_row_in(old buffer, z), plane.bordered_row_in(buffer, z))
      if z < y { has_ends_repeated(was, now, channel, first, last) } else { now == was }
    }

    spec before = buffer
    repeat_ends(edit bordered_row(edit buffer, plane, y), channel, first, last)
    proof other_rows_stay(before, buffer, plane, y)
  }
}

// Repeats the sample at `first` to the start of the row, and the one at `last` to its end.
inline fn repeat_ends(edit row: [u8], channel: Channel, first: Size, last: Size) {
  require first <= last < row.size

  // As in `fill_sides`, a `require` would leave a guard at the call.
  proved require first % channel.step == channel.first and last % channel.step == channel.first

  claim has_ends_repeated(old row, row, channel, first, last)

  (left, right) = (row[first], row[last])
  var at = channel.first
  while at < first {
    invariant at <= first and at % channel.step == channel.first
    invariant every j in 0..row.size {
      row[j] == if j < at and j % channel.step == channel.first { left } else { (old row)[j] }
    }

    decreases first - at

    row[at] = left
    at += channel.step
  }

  spec half_done = row
  at = last + channel.step
  while at < row.size {
    invariant at > last and at % channel.step == channel.first
    invariant every j in 0..row.size {
      row[j]
        == if last < j < at and j % channel.step == channel.first { right } else { half_done[j] }
    }

    decreases row.size + channel.step - at

    row[at] = right
    at += channel.step
  }
}

// Repeats the picture's first row in the top border, and its last row in the bottom one.
fn repeat_rows(edit buffer: [u8], plane: Plane) {
  require plane.end_byte() <= buffer.size and plane.rows >= 1

  claim same_outside(old buffer, buffer, plane)
  claim rows_are_repeated(old buffer, buffer, plane, plane.rows + plane.bottom)

  for y in -plane.top..0 {
    invariant rows_are_repeated(old buffer, buffer, plane, y)

    copy_row(edit buffer, plane, 0, y)
  }

  for y in plane.rows..plane.rows + plane.bottom {
    invariant rows_are_repeated(old buffer, buffer, plane, y)

    copy_row(edit buffer, plane, plane.rows - 1, y)
  }
}

inline fn copy_row(edit buffer: [u8], plane: Plane, from: Int, to: Int) {
  require plane.end_byte() <= buffer.size
  require 0 <= from < plane.rows and -plane.top <= to < plane.rows + plane.bottom

  claim same_outside(old buffer, buffer, plane)
  claim every y in -plane.top..plane.rows + plane.bottom {
    plane.bordered_row_in(buffer, y)
      == plane.bordered_row_in(old buffer, if y == to { from } else { y })
  }

  buffer.copy_items(
    plane.row_start(from) - plane.left,
    plane.row_start(to) - plane.left,
    plane.bordered_size(),
  )
}
