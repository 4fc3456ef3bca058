// Rules that take more than one call to state. They call what a user of the package calls.

import ./framebuf { Layout, Plane, bordered_row, row }

// A row is the bytes that its plane says, and writing it changes no others.
pub fn write_row(edit buffer: [u8], plane: Plane, y: Int, bytes: [u8]) {
  spec start = plane.at(0, y)
  spec end = plane.at(plane.row_size, y)

  proved require 0 <= y < plane.rows and end <= buffer.size and bytes.size == plane.row_size

  claim never panics
  claim buffer == (old buffer)[..start] + bytes + (old buffer)[end..]

  row(edit buffer, plane, y).copy_from(bytes)
}

pub fn write_bordered_row(edit buffer: [u8], plane: Plane, y: Int, bytes: [u8]) {
  spec start = plane.at(-plane.left, y)
  spec end = plane.at(plane.row_size + plane.right, y)

  proved require -plane.top <= y < plane.rows + plane.bottom
  proved require end <= buffer.size and bytes.size == end - start

  claim never panics
  claim buffer == (old buffer)[..start] + bytes + (old buffer)[end..]

  bordered_row(edit buffer, plane, y).copy_from(bytes)
}

// Row y of plane i and row z of plane j share no byte, even with their borders.
pub proof fn rows_are_apart(layout: Layout, i: Size, y: Int, j: Size, z: Int) {
  require i < layout.planes.size, j < layout.planes.size, (i, y) != (j, z)

  spec a = layout.planes[i]
  spec b = layout.planes[j]

  require -a.top <= y < a.rows + a.bottom, -b.top <= z < b.rows + b.bottom

  claim 0 <= a.at(-a.left, y) and a.at(a.row_size + a.right, y) <= layout.size
  claim a.at(a.row_size + a.right, y) <= b.at(-b.left, z)
    or b.at(b.row_size + b.right, z) <= a.at(-a.left, y)
}
