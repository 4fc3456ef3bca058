// Crops a picture where it lies, by describing part of the same buffer.

part of layout

// A rectangle of pixels. Any numbers may be given, since a crop is checked.
pub data Rect { x: Int, y: Int, width: Int, height: Int }

pub type CropError = empty | outside_picture | splits_color

CropError is Shown {
  fn text(self) -> Text {
    match self {
      :empty => "the crop has no pixels"
      :outside_picture => "the crop reaches outside the picture"
      :splits_color => "the crop would split a color sample that neighboring pixels share"
    }
  }
}

pub fn Layout.check_crop(self, rect: Rect) fails CropError {
  claim succeeds == allows_crop(self, rect)

  rect.check_inside(@width, @height)
  if not is_whole(rect.x, rect.width, @width, @format.sampling.across)
      or not is_whole(rect.y, rect.height, @height, @format.sampling.down) {
    fail :splits_color
  }
}

// The part of a crop's check that's the same in every format.
internal fn Rect.check_inside(self, width: Side, height: Side) fails CropError {
  claim succeeds == @is_inside(width, height)

  if @width < 1 or @height < 1 { fail :empty }
  if @x < 0 or @x > width - @width or @y < 0 or @y > height - @height { fail :outside_picture }
}

// Whether a run of pixels has all of those that share its color samples. The last sample of an odd
// side has only one pixel, so a run may always end where the picture does.
fn is_whole(start: Pixels, size: Pixels, side: Side, sharing: Sharing) -> Bool {
  start % sharing == 0 and (size % sharing == 0 or start + size == side)
}

// Returns the layout of part of the picture, in the same buffer. It has no borders or padding rows,
// since what's around it is the rest of the picture, and its rows may no longer be aligned.
pub fn Layout.crop(self, rect: Rect) -> Layout fails CropError {
  claim succeeds == allows_crop(self, rect)
  claim if succeeds {
    result.format == @format and result.width == rect.width and result.height == rect.height
  }

  // Each of its pixels is the one that was asked for.
  claim if succeeds {
    every component: Component {
      every x in 0..rect.width {
        every y in 0..rect.height {
          result.sample_offset(component, x, y) == @sample_offset(component, rect.x + x, rect.y + y)
        }
      }
    }
  }

  claim if succeeds {
    result.border == Border {}
      and result.size == @size
      and every i, plane in result.planes { @starts_at(plane, i, rect) and plane.padding_rows == 0 }
  }

  @check_crop(rect)
  var planes = List<Plane>()
  for i, plane in @planes {
    invariant planes.size == i
    invariant every j, inner in planes {
      is_within(inner, @planes[j])
        and inner.padding_rows == 0
        and @starts_at(inner, j, rect)
        and has_shape(inner, @format, j, rect.width, rect.height, Border {})
    }

    planes.push(plane.crop(@format.block(i), rect.x, rect.y, rect.width, rect.height))
  }

  crop = Layout { ..self, width: rect.width, height: rect.height, border: Border {}, planes }

  // Without this step, the search takes half a minute.
  prove every component: Component {
    every x in 0..rect.width {
      every y in 0..rect.height {
        crop.at(component, x, y) == @at(component, rect.x + x, rect.y + y)
      }
    }
  } by {
    is_same_pixel(self, rect, crop, component, x, y)
  }

  crop
}

fn Plane.crop(self, block: Block, x: Pixels, y: Pixels, width: Side, height: Side) -> Plane {
  require block.bytes_for(x) + block.bytes_for(width) <= @row_size
  require block.rows_for(y) + block.rows_for(height) <= @rows

  // This makes the new offset a Size. A plane of a layout meets it, since it ends inside the
  // buffer, but Plane's own type doesn't say so.
  require @end_byte() <= Size.largest()

  claim is_within(result, self)

  Plane {
    offset: @row_start(block.rows_for(y)) + block.bytes_for(x),
    stride: @stride,
    row_size: block.bytes_for(width),
    rows: block.rows_for(height),
    left: 0,
    top: 0,
    right: 0,
    bottom: 0,
    padding_rows: 0,
  }
}

// The inner plane's rows are those of plane i, from the rectangle's top left corner on.
pub spec fn Layout.starts_at(self, inner: Plane, i: Int, rect: Rect) -> Bool {
  outer = @planes.get(i) else return false
  inner.stride == outer.stride
    and inner.offset
      == outer.at(bytes_in_row(@format, i, rect.x), rows_in_plane(@format, i, rect.y))
}

spec fn is_within(inner: Plane, outer: Plane) -> Bool {
  outer.first_byte() <= inner.first_byte() and inner.end_byte() <= outer.end_byte()
}

// The rectangle is inside the picture, and none of its edges runs between two pixels that share a
// color sample.
pub spec fn allows_crop(layout: Layout, rect: Rect) -> Bool {
  sampling = layout.format.sampling
  rect.is_inside(layout.width, layout.height)
    and not shares_with_previous(rect.x, layout.width, sampling.across)
    and not shares_with_previous(rect.x + rect.width, layout.width, sampling.across)
    and not shares_with_previous(rect.y, layout.height, sampling.down)
    and not shares_with_previous(rect.y + rect.height, layout.height, sampling.down)
}

// The rectangle has pixels, and they're all in a picture of this size.
pub spec fn Rect.is_inside(self, width: Side, height: Side) -> Bool {
  0 <= @x < @x + @width <= width and 0 <= @y < @y + @height <= height
}

spec fn shares_with_previous(pixel: Int, side: Side, sharing: Sharing) -> Bool {
  0 < pixel < side and (pixel - 1) / sharing == pixel / sharing
}
