// The arrangements of brightness (Y) and color (U and V) samples. Every sample is one byte.

must not panic

// The side of the largest frame that AV1 or VP9 can describe.
const max_pixels = 65_536

pub type Pixels = Int where 0 <= it <= max_pixels

// The bytes that a number of pixels take in one row.
pub type RowBytes = Int where 0 <= it <= 4 * max_pixels

// How many pixels share a color sample, in one direction.
pub type Sharing = Int where 1 <= it <= 2

// A format's color detail, which is how few pixels share a color sample. The cases go from the
// least detail to the most.
pub table Sampling | across: Sharing | down: Sharing {
  yuv420           | 2               | 2
  yuv422           | 2               | 1
  yuv444           | 1               | 1
}

// Whether it has at least this much color detail.
internal fn Sampling.has_detail(self, detail: Sampling) -> Bool {
  claim result == has_detail(self, detail)

  Int(self) >= Int(detail)
}

// What the claims mean by that: in neither direction do more pixels share a color sample. It
// mustn't rely on the order of the cases, as the method does.
pub spec fn has_detail(sampling: Sampling, detail: Sampling) -> Bool {
  sampling.across <= detail.across and sampling.down <= detail.down
}

// planar has a plane each for Y, U and V. semi_planar has one for Y, and one in which U and V take
// turns. packed has them all in one plane, with four bytes for each pair of pixels.
pub type Family = planar | semi_planar | packed

pub table Format | sampling: Sampling | family: Family {
  i420           | :yuv420            | :planar
  yv12           | :yuv420            | :planar
  nv12           | :yuv420            | :semi_planar
  nv21           | :yuv420            | :semi_planar
  i422           | :yuv422            | :planar
  nv16           | :yuv422            | :semi_planar
  yuyv           | :yuv422            | :packed
  uyvy           | :yuv422            | :packed
  i444           | :yuv444            | :planar
  nv24           | :yuv444            | :semi_planar
}

pub table Format.plane_count(self) -> Size {
  :i420 or :yv12 or :i422 or :i444 => 3
  :nv12 or :nv21 or :nv16 or :nv24 => 2
  :yuyv or :uyvy                   => 1
}

type BlockSize = Int where 1 <= it <= 4

// The smallest piece of a plane: `size` bytes, which describe `width` by `height` pixels.
internal data Block { width: Sharing, height: Sharing, size: BlockSize }

internal fn Format.block(self, plane: Size) -> Block {
  require plane < @plane_count()

  claim every pixels: Pixels {
    result.bytes_for(pixels) == bytes_in_row(self, plane, pixels)
      and result.rows_for(pixels) == rows_in_plane(self, plane, pixels)
  }

  if @family is :packed { return Block { width: 2, height: 1, size: 4 } }
  if plane == 0 { return Block { width: 1, height: 1, size: 1 } }
  Block {
    width: @sampling.across,
    height: @sampling.down,
    size: if @family is :semi_planar { 2 } else { 1 },
  }
}

// Returns the bytes in a row that cover this many pixels. Part of a block takes a whole one.
internal fn Block.bytes_for(self, pixels: Pixels) -> RowBytes { pixels.ceil_div(@width) * @size }

// Returns the rows of a plane that cover this many rows of pixels.
internal fn Block.rows_for(self, pixels: Pixels) -> Pixels { pixels.ceil_div(@height) }

type PaddedRows = Int where 0 <= it <= 2 * max_pixels

// Returns the rows that a plane would have if the picture were `padding` pixels taller.
internal fn Format.padded_rows(self, plane: Size, height: Pixels, padding: Pixels) -> PaddedRows {
  require plane < @plane_count()

  claim result == rows_in_plane(self, plane, height + padding)

  (height + padding).ceil_div(@block(plane).height)
}

// What the claims mean by a plane's size. These two are written from the formats' definitions, and
// mustn't use Block, so that a slip in it can't change the claims too.
pub spec fn bytes_in_row(format: Format, plane: Int, pixels: Int) -> Int {
  pairs = (pixels + 1) / 2
  match format {
    :i420 | :yv12 | :i422 => if plane == 0 { pixels } else { pairs }
    :nv12 | :nv21 | :nv16 => if plane == 0 { pixels } else { 2 * pairs }
    :yuyv | :uyvy => 4 * pairs
    :i444 => pixels
    :nv24 => if plane == 0 { pixels } else { 2 * pixels }
  }
}

pub spec fn rows_in_plane(format: Format, plane: Int, pixels: Int) -> Int {
  if plane > 0 and format is :i420 | :yv12 | :nv12 | :nv21 { (pixels + 1) / 2 } else { pixels }
}

type Units = Int where 1 <= it <= 2

// With one stride, each plane's is this many times one number, which is called the unit.
internal fn Format.stride_units(self, plane: Size) -> Units {
  match self {
    :i420 | :yv12 | :i422 if plane == 0 => 2
    :nv24 if plane > 0 => 2
    else => 1
  }
}

// What the claims mean by one stride. It mustn't use `stride_units`.
pub spec fn is_color_stride(format: Format, brightness: Int, color: Int) -> Bool {
  match format {
    :i420 | :yv12 | :i422 => 2 * color == brightness
    :nv12 | :nv21 | :nv16 | :i444 => color == brightness
    :nv24 => color == 2 * brightness
    :yuyv | :uyvy => true
  }
}

pub type Component = y | u | v

// Where a component's samples lie in each row of its plane: at byte `first`, and then at every
// `step` bytes.
internal data Channel { plane: Size, first: Size, step: BlockSize } where first < step and step != 3

// A row's ith sample.
internal spec fn Channel.sample(self, row: [u8], i: Int) -> Int {
  row.get(@first + i * @step) else 0
}

internal table Format.channel(self, component: Component) -> Channel {
  :yuyv                   | :y => Channel { plane: 0, first: 0, step: 2 }
  :yuyv                   | :u => Channel { plane: 0, first: 1, step: 4 }
  :yuyv                   | :v => Channel { plane: 0, first: 3, step: 4 }
  :uyvy                   | :y => Channel { plane: 0, first: 1, step: 2 }
  :uyvy                   | :u => Channel { plane: 0, first: 0, step: 4 }
  :uyvy                   | :v => Channel { plane: 0, first: 2, step: 4 }
  _                       | :y => Channel { plane: 0, first: 0, step: 1 }
  :i420 or :i422 or :i444 | :u => Channel { plane: 1, first: 0, step: 1 }
  :i420 or :i422 or :i444 | :v => Channel { plane: 2, first: 0, step: 1 }
  :yv12                   | :u => Channel { plane: 2, first: 0, step: 1 }
  :yv12                   | :v => Channel { plane: 1, first: 0, step: 1 }
  :nv12 or :nv16 or :nv24 | :u => Channel { plane: 1, first: 0, step: 2 }
  :nv12 or :nv16 or :nv24 | :v => Channel { plane: 1, first: 1, step: 2 }
  :nv21                   | :u => Channel { plane: 1, first: 1, step: 2 }
  :nv21                   | :v => Channel { plane: 1, first: 0, step: 2 }
}

// Every pixel has a Y sample of its own, whatever the format.
internal fn Format.sampling_of(self, component: Component) -> Sampling {
  if component is :y { :yuv444 } else { @sampling }
}
