// Gives access to a plane's rows, in a buffer that the caller owns.

import ./layout { Layout, Plane }

must not panic

pub data ShortBuffer { needed: Size, size: Size }

ShortBuffer is Shown {
  fn text(self) -> Text {
    "the layout needs {@needed} bytes, but the buffer has only {@size}"
  }
}

internal fn check_size(buffer: [u8], layout: Layout) fails ShortBuffer {
  claim fails == (buffer.size < layout.size)

  if buffer.size < layout.size { fail ShortBuffer { needed: layout.size, size: buffer.size } }
}

// Reads one plane where it lies, with no copy.
pub type PlaneView { pub readonly plane: Plane, buffer: [u8] } where plane.end_byte() <= buffer.size

// The whole buffer that the view looks into.
pub spec fn PlaneView.bytes(self) -> [u8] { @buffer }

pub fn PlaneView.new(buffer: [u8], layout: Layout, plane: Size) -> PlaneView fails ShortBuffer {
  require plane < layout.planes.size
  from buffer

  claim fails == (buffer.size < layout.size)
  claim if succeeds {
    result.plane == layout.planes[plane] and result.bytes() == buffer
  }

  check_size(buffer, layout)
  PlaneView { plane: layout.planes[plane], buffer }
}

// Returns one of the picture's rows, without its borders.
pub fn PlaneView.row(self, y: Int) -> [u8] {
  require 0 <= y < @plane.rows

  claim result == @bytes()[@plane.at(0, y)..@plane.at(@plane.row_size, y)]

  row(@buffer, @plane, y)
}

// Returns a row with its left and right borders. The top border's rows have negative numbers.
pub fn PlaneView.bordered_row(self, y: Int) -> [u8] {
  require -@plane.top <= y < @plane.rows + @plane.bottom

  claim result == @bytes()[@plane.at(-@plane.left, y)..@plane.at(@plane.row_size + @plane.right, y)]

  bordered_row(@buffer, @plane, y)
}

internal fn row(buffer: [u8], plane: Plane, y: Int) -> edit [u8] {
  require 0 <= y < plane.rows, plane.row_start(y) + plane.row_size <= buffer.size

  start = plane.row_start(y)
  buffer[start..start + plane.row_size]
}

internal fn bordered_row(buffer: [u8], plane: Plane, y: Int) -> edit [u8] {
  require -plane.top <= y < plane.rows + plane.bottom
  require plane.left <= plane.row_start(y)
  require plane.row_start(y) + plane.row_size + plane.right <= buffer.size

  start = plane.row_start(y)
  buffer[start - plane.left..start + plane.row_size + plane.right]
}
