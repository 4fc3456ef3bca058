// Returns each plane's offset and stride.
fn places(layout: Layout) -> List<(Int, Int)> {
  layout.planes.map(plane => (Int(plane.offset), Int(plane.stride)))
}

test "a tight layout has the sizes that raw video files have" {
  i420 = Layout.tight(:i420, 1920, 1080)
  expect places(i420) == [(0, 1920), (2_073_600, 960), (2_592_000, 960)]
  expect i420.size == 3_110_400
  expect places(Layout.tight(:nv12, 1920, 1080)) == [(0, 1920), (2_073_600, 1920)]
  expect Layout.tight(:yuyv, 640, 480).size == 614_400
  expect Layout.tight(:i420, 5, 3).size == 27
}

test "borders and alignment, worked by hand" {
  layout = Layout.padded(:i420, 100, 10, Border.all(4), 16)

  // Y has 4 rows of 112 bytes and then 4 bytes before it, which rounds up to 464, and ends 14 rows
  // later at 2032. U has 2 rows of 64 bytes and then 2 bytes before it, and so has V.
  expect places(layout) == [(464, 112), (2176, 64), (2768, 64)]
  expect layout.size == 3216
}

test "a left border doesn't cost a whole unit of alignment in every row" {
  expect places(Layout.padded(:yuyv, 16, 1, Border { left: 2 }, 64)) == [(64, 64)]
}

test "the largest layout doesn't overflow" {
  layout = Layout.padded(:i444, 65_536, 65_536, Border.all(65_536), stride_limit)
  expect layout.size == 3 * (3 * 65_536 + 1) * stride_limit
}

type Small = Int where 1 <= it <= 9

test "no byte belongs to two rows" (format: Format, width: Small, height: Small, n: [Small; 5]) {
  border = Border { left: n[0] - 1, top: n[1] - 1, right: n[2] - 1, bottom: n[3] - 1 }
  layout = Layout.padded(format, width, height, border, n[4])
  var owners = List.filled(layout.size, 0)
  for plane in layout.planes {
    for y in -plane.top..plane.rows + plane.bottom {
      for x in -plane.left..plane.row_size + plane.right {
        owners[plane.offset + y * plane.stride + x] += 1
      }
    }
  }

  expect owners.all(count => count <= 1)
}
