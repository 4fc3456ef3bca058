import ./helpers { planned }
import ./layout { Border }

fn counting(size: Size) -> List<u8> { List.filled_by(size, i => u8(i)) }

test "a view reads each plane's rows" {
  layout = Layout.tight(:nv12, 4, 2)
  buffer = counting(layout.size)
  expect PlaneView(buffer, layout, 0).row(1) == [4, 5, 6, 7]
  expect PlaneView(buffer, layout, 1).row(0) == [8, 9, 10, 11]
}

test "a view reaches the borders on every side" {
  layout = planned(:i444, 2, 2, Border.all(1), 8)
  buffer = counting(layout.size)
  view = PlaneView(buffer, layout, 0)
  expect view.row(0) == [16, 17]
  expect view.bordered_row(-1) == [7, 8, 9, 10] and view.bordered_row(2) == [31, 32, 33, 34]
  expect view.bordered_row(0) == [15, 16, 17, 18] and view.bordered_row(1) == [23, 24, 25, 26]
}

test "a short buffer is refused, and a long one isn't" {
  layout = Layout.tight(:nv12, 4, 2)
  expect PlaneView(counting(11), layout, 0) fails ShortBuffer { needed: 12, size: 11 }
  expect PlaneView(counting(99), layout, 1).row(0) == [8, 9, 10, 11]
}
