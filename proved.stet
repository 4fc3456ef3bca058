// Rules that take more than one call to state. They call what a user of the package calls.

import ./framebuf { Component, Layout, Plane, Rect, bordered_row, row }
import ./layout { rows_are_apart }

// A row is the bytes that its plane says, and writing it changes no others.
pub fn write_row(edit buffer: [u8], plane: Plane, y: Int, bytes: [u8]) {
  spec start = plane.at(0, y)
  spec end = plane.at(plane.row_size, y)

  proved require 0 <= y < plane.rows and end <= buffer.size and bytes.size == plane.row_size

  claim never panics
  claim buffer == (old buffer)[..start] + bytes + (old buffer)[end..]

  row(edit buffer, plane, y).copy_from(bytes)
}

pub fn write_bordered_row(edit buffer: [u8], plane: Plane, y: Int, bytes: [u8]) {
  spec start = plane.at(-plane.left, y)
  spec end = plane.at(plane.row_size + plane.right, y)

  proved require -plane.top <= y < plane.rows + plane.bottom
  proved require end <= buffer.size and bytes.size == end - start

  claim never panics
  claim buffer == (old buffer)[..start] + bytes + (old buffer)[end..]

  bordered_row(edit buffer, plane, y).copy_from(bytes)
}

// A byte belongs to one sample alone, and pixels that share a sample get the same byte.
pub proof fn samples_are_apart(
  layout: Layout,
  a: Component,
  x: Int,
  y: Int,
  b: Component,
  u: Int,
  v: Int,
) {
  require 0 <= x < layout.width, 0 <= y < layout.height
  require 0 <= u < layout.width, 0 <= v < layout.height

  spec sampling = layout.format.sampling
  spec shares_color =
    x / sampling.across == u / sampling.across and y / sampling.down == v / sampling.down
  claim (layout.sample_offset(a, x, y) == layout.sample_offset(b, u, v))
    == (a == b and if a is :y { x == u and y == v } else { shares_color })

  (i, j) = (layout.format.channel(a).plane, layout.format.channel(b).plane)
  (row, other) = (y / layout.format.sampling_of(a).down, v / layout.format.sampling_of(b).down)
  if (i, row) != (j, other) { rows_are_apart(layout, i, row, j, other) }
}

// A row's samples go from left to right.
pub proof fn samples_are_in_order(layout: Layout, component: Component, x: Int, y: Int) {
  require 0 < x < layout.width, 0 <= y < layout.height

  claim layout.sample_offset(component, x - 1, y) <= layout.sample_offset(component, x, y)
}
