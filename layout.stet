// Says where each row of a picture lies in a buffer. A layout holds no pixels.

part crop, report, proofs/crop

import ./format { Block, Component, Format, Pixels, RowBytes, Sharing, bytes_in_row, rows_in_plane }

must not panic

// Video APIs keep a stride in a signed 32-bit number.
internal const stride_limit = 0x7fff_ffff

// The size of a huge page.
const page_limit = 2_097_152

pub type Side = Pixels where it >= 1
pub type Stride = Int where 1 <= it <= stride_limit
pub type PlaneAlignment = Int where 1 <= it <= page_limit and it.is_power_of_two()

// What a row alignment and a plane alignment can come to together.
pub type BufferAlignment = Int where 1 <= it <= stride_limit * page_limit

// Room around a picture, in pixels.
pub data Border { left: Pixels = 0, top: Pixels = 0, right: Pixels = 0, bottom: Pixels = 0 }

pub fn Border.all(pixels: Pixels) -> Border {
  Border { left: pixels, top: pixels, right: pixels, bottom: pixels }
}

// Returns the smallest border that both fit in.
internal fn Border.union(self, other: Border) -> Border {
  Border {
    left: max(@left, other.left),
    top: max(@top, other.top),
    right: max(@right, other.right),
    bottom: max(@bottom, other.bottom),
  }
}

internal fn Border.fits_in(self, other: Border) -> Bool { @union(other) == other }

// Where one plane lies. `rows`, `top`, `bottom` and `padding_rows` count rows, and the rest count
// bytes.
pub type Plane {
  pub readonly offset: Size,  // From the start of the buffer to the first byte of the picture.
  pub readonly stride: Stride,
  pub readonly row_size: RowBytes,  // Without the borders.
  pub readonly rows: Pixels,
  pub readonly left: RowBytes,
  pub readonly top: Pixels,
  pub readonly right: RowBytes,
  pub readonly bottom: Pixels,
  pub readonly padding_rows: Pixels,  // They start right below the picture, as its border does.
}
  // A row and its borders don't reach the next row's, or start before the buffer does.
  where left + row_size + right <= stride and top * stride + left <= offset

Plane is Equal

// The plane's first byte and the one after its last, counting its borders.
pub spec fn Plane.first_byte(self) -> Int { @offset - @top * @stride - @left }

pub fn Plane.end_byte(self) -> Int {
  @offset + (@rows + @bottom - 1) * @stride + @row_size + @right
}

// Returns the bytes in a row with its left and right borders.
internal fn Plane.bordered_size(self) -> Size { @left + @row_size + @right }

// Returns the rows that there's room for from the picture's top down, counting border and padding.
internal fn Plane.room(self) -> Size { @rows + max(@bottom, @padding_rows) }

// If there are rows below the picture, each has a whole stride before byte `limit`.
spec fn Plane.has_room_before(self, limit: Int) -> Bool {
  @room() == @rows or @at(0, @room()) <= limit
}

// Where byte x of row y is. The left and top borders have negative numbers.
pub spec fn Plane.at(self, x: Int, y: Int) -> Int { @offset + y * @stride + x }

// A row of the picture, without its borders.
internal spec fn Plane.row_in(self, buffer: [u8], y: Int) -> [u8] {
  if 0 <= @at(0, y) and @at(@row_size, y) <= buffer.size {
    buffer[@at(0, y)..@at(@row_size, y)]
  } else {
    []
  }
}

// A row with its left and right borders.
pub spec fn Plane.bordered_row_in(self, buffer: [u8], y: Int) -> [u8] {
  (start, end) = (@at(-@left, y), @at(@row_size + @right, y))
  if 0 <= start and end <= buffer.size { buffer[start..end] } else { [] }
}

// Whether a byte is in the plane's picture or its borders, and not in padding.
pub spec fn Plane.has_byte(self, at: Int) -> Bool {
  any y in -@top..@rows + @bottom { @at(-@left, y) <= at < @at(@row_size + @right, y) }
}

// Returns where a row of the picture starts, or where it would if it's one of the border's.
pub fn Plane.row_start(self, y: Int) -> Int {
  require -@top <= y < @rows + @bottom

  claim result == @at(0, y)
  claim @first_byte() <= result - @left and result + @row_size + @right <= @end_byte()

  @offset + y * @stride
}

pub type Layout {
  pub readonly format: Format,
  pub readonly width: Side,
  pub readonly height: Side,
  pub readonly border: Border,
  pub readonly planes: List<Plane>,
  pub readonly size: Size,  // The bytes that a buffer needs.
}
  // These are what indexing relies on. They're a `where`, since a type's claim removes no guards,
  // and each has its own `every`, since the compiler can't prove them as one.
  where planes.size == format.plane_count(),
    every i in 0..planes.size { planes[i].row_size == format.block(i).bytes_for(width) },
    every i in 0..planes.size { planes[i].rows == format.block(i).rows_for(height) },
    every i in 0..planes.size { planes[i].end_byte() <= size }
  claim every i, plane in @planes { has_shape(plane, @format, i, @width, @height, @border) }

  // The planes share no byte.
  claim every i in 0..@planes.size {
    every j in 0..i { @planes[j].end_byte() <= @planes[i].first_byte() }
  }

  // Their padding rows are inside the buffer too, and end before the next plane.
  claim every plane in @planes { plane.has_room_before(@size) }
  claim every i in 0..@planes.size {
    every j in 0..i { @planes[j].has_room_before(@planes[i].first_byte()) }
  }

Layout is Equal

// The plane is the right size to be a format's ith.
spec fn has_shape(
  plane: Plane,
  format: Format,
  i: Int,
  width: Int,
  height: Int,
  border: Border,
) -> Bool {
  plane.row_size == bytes_in_row(format, i, width)
    and plane.rows == rows_in_plane(format, i, height)
    and plane.left == bytes_in_row(format, i, border.left)
    and plane.top == rows_in_plane(format, i, border.top)
    and plane.right == bytes_in_row(format, i, border.right)
    and plane.bottom == rows_in_plane(format, i, border.bottom)
}

// Row y of plane i and row z of plane j share no byte, even with their borders. Users rely on this,
// so it's here and not in proofs/.
pub proof fn rows_are_apart(layout: Layout, i: Size, y: Int, j: Size, z: Int) {
  require i < layout.planes.size, j < layout.planes.size, (i, y) != (j, z)

  spec a = layout.planes[i]
  spec b = layout.planes[j]

  require -a.top <= y < a.rows + a.bottom, -b.top <= z < b.rows + b.bottom

  claim 0 <= a.at(-a.left, y) and a.at(a.row_size + a.right, y) <= layout.size
  claim a.at(a.row_size + a.right, y) <= b.at(-b.left, z)
    or b.at(b.row_size + b.right, z) <= a.at(-a.left, y)
}

pub spec fn Layout.holds(self, format: Format, width: Side, height: Side) -> Bool {
  @format == format and @width == width and @height == height
}

// Where the first `count` planes end, if the last row has a whole stride.
pub spec fn end_of_planes(planes: [Plane], count: Int) -> Int {
  last = planes.get(count - 1) else return 0
  last.at(0, last.rows + max(last.bottom, last.padding_rows))
}

// Each plane's last row has a whole stride, before the next plane or the buffer's end.
pub spec fn has_whole_strides(layout: Layout) -> Bool {
  layout.size == end_of_planes(layout.planes, layout.planes.size)
    and every i, plane in layout.planes { end_of_planes(layout.planes, i) <= plane.first_byte() }
}

// Returns the layout with no padding, which is how a raw video file holds a frame.
pub fn Layout.tight(format: Format, width: Side, height: Side) -> Layout {
  claim result.holds(format, width, height) and result.border == Border {}
  claim every i, plane in result.planes {
    plane.stride == plane.row_size
      and plane.padding_rows == 0
      and plane.offset == end_of_planes(result.planes, i)
  }

  claim result.size == end_of_planes(result.planes, result.planes.size)

  first = format.block(0).bytes_for(width)
  last = format.block(format.plane_count() - 1).bytes_for(width)
  Layout.with_strides(format, width, height, Border {}, 0, [first, last, last], 1)
}

// Returns where in the buffer to find one component of a pixel, in any format. Pixels that share a
// color sample get the same answer for it. To handle a whole picture, rows are much faster.
pub fn Layout.sample_offset(self, component: Component, x: Int, y: Int) -> Size {
  require 0 <= x < @width, 0 <= y < @height

  claim result == @at(component, x, y) and result < @size

  // It's in the pixel's row of the component's plane, and not in a border or in padding.
  spec plane = @planes[@format.channel(component).plane]
  spec row = y / @format.sampling_of(component).down
  claim row < plane.rows and plane.at(0, row) <= result < plane.at(plane.row_size, row)

  channel = @format.channel(component)
  sampling = @format.sampling_of(component)
  @planes[channel.plane].row_start(y / sampling.down)
    + channel.first
    + x / sampling.across * channel.step
}

// Like `sample_offset`, but it goes on into the borders.
pub spec fn Layout.at(self, component: Component, x: Int, y: Int) -> Int {
  channel = @format.channel(component)
  sampling = @format.sampling_of(component)
  @planes[channel.plane].at(
    channel.first + x.floor_div(sampling.across) * channel.step,
    y.floor_div(sampling.down),
  )
}

// One component of a pixel.
pub spec fn Layout.sample(self, buffer: [u8], component: Component, x: Int, y: Int) -> Int {
  buffer.get(@at(component, x, y)) else 0
}

// Whether a byte is in one of the picture's rows, and not in a border or in padding.
pub spec fn Layout.is_in_picture(self, at: Int) -> Bool {
  any plane in @planes {
    any y in 0..plane.rows { plane.at(0, y) <= at < plane.at(plane.row_size, y) }
  }
}

// The buffers differ only in the picture's rows.
pub spec fn Layout.same_outside_picture(self, before: [u8], after: [u8]) -> Bool {
  after.size == before.size
    and every at in 0..after.size { after[at] == before[at] or @is_in_picture(at) }
}

// Allocates a buffer of zeros. A buffer from anywhere else will do too, if it has `size` bytes.
pub fn Layout.new_buffer(self) -> List<u8> {
  claim result.size == @size and every byte in result { byte == 0 }

  List.filled(@size, u8(0))
}

// Returns the bytes in a row and its borders. The left border isn't rounded up to an alignment by
// itself, since it can lie in the padding of the row above.
internal fn bordered_row_size(block: Block, width: Side, border: Border) -> Int {
  block.bytes_for(border.left) + block.bytes_for(width) + block.bytes_for(border.right)
}

// A stride for each plane. Those past a format's last plane mean nothing. Two color planes are
// always alike, so the first plane and the last decide all three. They're listed, and not
// filled in by a loop, since the compiler would then lose track of them and leave guards.
internal type Strides = [Stride; 3]

// Puts the planes one after another, each with its first picture byte at a multiple of the
// alignment. They have room for a picture that's `padding` pixels taller.
internal fn Layout.with_strides(
  format: Format,
  width: Side,
  height: Side,
  border: Border,
  padding: Pixels,
  strides: Strides,
  alignment: BufferAlignment,
) -> Layout {
  require every i in 0..format.plane_count() {
    bordered_row_size(format.block(i), width, border) <= strides[i]
  }

  claim result.holds(format, width, height) and result.border == border
  claim every i, plane in result.planes {
    plane.offset % alignment == 0
      and plane.stride == strides[i]
      and plane.rows + plane.padding_rows == rows_in_plane(format, i, height + padding)
  }

  // Less than one unit of alignment is left before each plane.
  claim every i, plane in result.planes {
    0 <= plane.first_byte() - end_of_planes(result.planes, i) < alignment
  }

  claim result.size == end_of_planes(result.planes, result.planes.size)

  var planes = List<Plane>(), size = 0
  for i in 0..format.plane_count() {
    block = format.block(i)
    stride = strides[i]
    left = block.bytes_for(border.left)
    top = block.rows_for(border.top)
    plane = Plane {
      offset: (size + top * stride + left).round_up(alignment),
      stride,
      row_size: block.bytes_for(width),
      rows: block.rows_for(height),
      left,
      top,
      right: block.bytes_for(border.right),
      bottom: block.rows_for(border.bottom),
      padding_rows: format.padded_rows(i, height, padding) - block.rows_for(height),
    }

    // The last row gets a whole stride too, since drivers and vector code expect one.
    size = plane.offset + plane.room() * stride

    // Without this step, the search takes half a minute.
    prove every earlier in planes { earlier.end_byte() <= plane.first_byte() }
    planes.push(plane)
  }

  Layout { format, width, height, border, planes, size }
}
