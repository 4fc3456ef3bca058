import ./helpers { planned }

// Returns each plane's offset and stride.
fn places(layout: Layout) -> List<(Int, Int)> {
  layout.planes.map(plane => (Int(plane.offset), Int(plane.stride)))
}

test "a tight layout has the sizes that raw video files have" {
  i420 = Layout.tight(:i420, 1920, 1080)
  expect places(i420) == [(0, 1920), (2_073_600, 960), (2_592_000, 960)]
  expect i420.size == 3_110_400
  expect places(Layout.tight(:nv12, 1920, 1080)) == [(0, 1920), (2_073_600, 1920)]
  expect Layout.tight(:yuyv, 640, 480).size == 614_400
  expect Layout.tight(:i420, 5, 3).size == 27
}

test "borders and alignment, worked by hand" {
  layout = planned(:i420, 100, 10, Border.all(4), 16)

  // Y has 4 rows of 112 bytes and then 4 bytes before it, which rounds up to 464, and ends 14 rows
  // later at 2032. U has 2 rows of 64 bytes and then 2 bytes before it, and so has V.
  expect places(layout) == [(464, 112), (2176, 64), (2768, 64)]
  expect layout.size == 3216
}

test "a left border doesn't cost a whole unit of alignment in every row" {
  expect places(planned(:yuyv, 16, 1, Border { left: 2 }, 64)) == [(64, 64)]
}

test "the largest layout doesn't overflow" {
  layout = planned(:i444, 65_536, 65_536, Border.all(65_536), stride_limit)
  expect layout.size == 3 * (3 * 65_536 + 1) * stride_limit
}

type Small = Int where 1 <= it <= 9
type SmallBorder = Int where 0 <= it <= 8

test "no byte belongs to two rows" (
  format: Format,
  width: Small,
  height: Small,
  left: SmallBorder,
  top: SmallBorder,
  right: SmallBorder,
  bottom: SmallBorder,
  row_alignment: Small,
) {
  layout = planned(format, width, height, Border { left, top, right, bottom }, row_alignment)
  var owners = List.filled(layout.size, 0)
  for plane in layout.planes {
    for y in -plane.top..plane.rows + plane.bottom {
      for x in -plane.left..plane.row_size + plane.right {
        owners[plane.offset + y * plane.stride + x] += 1
      }
    }
  }

  expect owners.all(count => count <= 1)
}

test "a crop describes part of the same buffer" {
  layout = planned(:i420, 100, 10, Border.all(4), 16)
  crop = layout.crop(Rect { x: 10, y: 4, width: 20, height: 6 })
  expect places(crop)
    == [(464 + 4 * 112 + 10, 112), (2176 + 2 * 64 + 5, 64), (2768 + 2 * 64 + 5, 64)]
  expect crop.planes.map(plane => (plane.row_size, plane.rows)) == [(20, 6), (10, 3), (10, 3)]
  expect crop.size == layout.size and crop.border == Border {}
}

test "a crop of a crop counts from that crop's corner, and has to stay inside it" {
  whole = Layout.tight(:nv12, 16, 8)
  outer = whole.crop(Rect { x: 4, y: 2, width: 8, height: 4 })
  inner = outer.crop(Rect { x: 2, y: 2, width: 4, height: 2 })
  expect places(inner) == [(70, 16), (166, 16)]
  expect inner == whole.crop(Rect { x: 6, y: 4, width: 4, height: 2 })
  expect outer.crop(Rect { x: 6, y: 0, width: 4, height: 2 }) fails :outside_picture
}

fn crop_problem(format: Format, x: Int, y: Int, width: Int, height: Int) -> CropError? {
  _ = Layout.tight(format, 7, 5).crop(Rect { x, y, width, height }) catch e { return e }
  none
}

test crop_problem {
  :i420, 2, 2, 2, 2                             => none
  :i420, 1, 2, 2, 2                             => :splits_color
  :i420, 2, 1, 2, 2                             => :splits_color
  :i420, 2, 2, 3, 2                             => :splits_color
  :i420, 2, 2, 2, 1                             => :splits_color
  :i420, 2, 2, 5, 3                             => none
  :i420, 1, 2, 6, 3                             => :splits_color
  :yuyv, 2, 1, 2, 1                             => none
  :yuyv, 1, 1, 2, 1                             => :splits_color
  :nv24, 1, 1, 1, 1                             => none
  :i444, 0, 0, 0, 1                             => :empty
  :i444, 3, 3, 1, -1                            => :empty
  :i444, -1, 0, 2, 2                            => :outside_picture
  :i444, 0, 0, 8, 5                             => :outside_picture
  :i444, 0, 1, 7, 5                             => :outside_picture
  :i444, Int.max_value(), 0, Int.max_value(), 1 => :outside_picture
}

test "a crop is refused just when a pixel in it shares its color with one outside" {
  format = each(Format.all)
  for (x, width) in runs(7) {
    for (y, height) in runs(5) {
      var inside = Set<(Int, Int)>(), outside = Set<(Int, Int)>()
      for pixel in 0..7 * 5 {
        (column, row) = (pixel % 7, pixel / 7)
        edit side = if x <= column < x + width and y <= row < y + height { inside } else { outside }
        side.add((column / format.sampling.across, row / format.sampling.down))
      }

      expected: CropError? = if inside.has_any(outside) { :splits_color } else { none }
      expect crop_problem(format, x, y, width, height) == expected
    }
  }
}

// Returns the start and size of every run of pixels along a side.
fn runs(side: Int) -> List<(Int, Int)> {
  var found = List<(Int, Int)>()
  for start in 0..side {
    for size in 1..=side - start { found.push((start, size)) }
  }

  found
}

// Writes each byte of a 4 by 2 picture as the component that it holds.
fn lettered(format: Format) -> Text {
  layout = Layout.tight(format, 4, 2)
  var letters = List.filled(layout.size, u8('?'))
  for component in Component.all {
    for pixel in 0..8 {
      letters[layout.sample_offset(component, pixel % 4, pixel / 4)] = component.name[0]
    }
  }

  letters.utf8_lossy()
}

test lettered {
  :i420 => "yyyyyyyyuuvv"
  :yv12 => "yyyyyyyyvvuu"
  :nv12 => "yyyyyyyyuvuv"
  :nv21 => "yyyyyyyyvuvu"
  :i422 => "yyyyyyyyuuuuvvvv"
  :nv16 => "yyyyyyyyuvuvuvuv"
  :yuyv => "yuyvyuyvyuyvyuyv"
  :uyvy => "uyvyuyvyuyvyuyvy"
  :i444 => "yyyyyyyyuuuuuuuuvvvvvvvv"
  :nv24 => "yyyyyyyyuvuvuvuvuvuvuvuv"
}

test "each pixel of a crop has the samples that it had in the picture" {
  layout = planned(each(Format.all), 7, 5, Border.all(3), 8)
  for (x, width) in runs(7) {
    for (y, height) in runs(5) {
      crop = layout.crop(Rect { x, y, width, height }) catch :splits_color { continue }
      for component in Component.all {
        for pixel in 0..width * height {
          (column, row) = (pixel % width, pixel / width)
          expect crop.sample_offset(component, column, row)
            == layout.sample_offset(component, x + column, y + row)
        }
      }
    }
  }
}
