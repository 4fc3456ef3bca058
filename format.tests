// Returns each plane's bytes in a row, and its number of rows.
fn shapes(format: Format, width: Pixels, height: Pixels) -> List<(Int, Int)> {
  List.filled_by(format.plane_count(), plane => {
    block = format.block(plane)
    (block.bytes_for(width), block.rows_for(height))
  })
}

test shapes {
  :i420, 640, 480 => [(640, 480), (320, 240), (320, 240)]
  :yv12, 640, 480 => [(640, 480), (320, 240), (320, 240)]
  :nv12, 640, 480 => [(640, 480), (640, 240)]
  :nv21, 640, 480 => [(640, 480), (640, 240)]
  :i422, 640, 480 => [(640, 480), (320, 480), (320, 480)]
  :nv16, 640, 480 => [(640, 480), (640, 480)]
  :yuyv, 640, 480 => [(1280, 480)]
  :uyvy, 640, 480 => [(1280, 480)]
  :i444, 640, 480 => [(640, 480), (640, 480), (640, 480)]
  :nv24, 640, 480 => [(640, 480), (1280, 480)]
}

test "the last pixel of an odd row or column has a color sample too" {
  expect shapes(:i420, 5, 3) == [(5, 3), (3, 2), (3, 2)]
  expect shapes(:nv12, 1, 1) == [(1, 1), (2, 1)]
  expect shapes(:yuyv, 5, 3) == [(12, 3)]
}
