import ./format { Format }
import ./helpers { planned }
import ./layout { Border, Rect }

test "a packed row repeats its edge pixel, and not its edge pair" {
  layout = planned(:yuyv, 3, 1, Border { left: 1, right: 1 }, 1)
  var buffer = layout.new_buffer()
  buffer[4..12].copy_from([1, 50, 2, 60, 3, 70, 0, 80])
  fill(edit buffer, layout)
  expect buffer[..16] == [1, 50, 1, 60, 1, 50, 2, 60, 3, 70, 3, 80, 3, 70, 3, 80]
}

type Small = Int where 1 <= it <= 7
type SmallBorder = Int where 0 <= it <= 6

test "each sample in a border becomes the nearest one in the picture" (
  width: Small,
  height: Small,
  left: SmallBorder,
  top: SmallBorder,
  right: SmallBorder,
  bottom: SmallBorder,
  row_alignment: Small,
) {
  format = each(Format.all)
  layout = planned(format, width, height, Border { left, top, right, bottom }, row_alignment)
  var buffer = List.filled_by(layout.size, i => u8(i % 251)), expected = copy buffer
  for component in Component.all {
    channel = format.channel(component)
    sampling = format.sampling_of(component)
    plane = layout.planes[channel.plane]
    for y in -plane.top..plane.rows + plane.bottom {
      for x in -plane.left / channel.step..(plane.row_size + plane.right) / channel.step {
        nearest = layout.sample_offset(
          component,
          (x * sampling.across).clamp(0, layout.width - 1),
          (y * sampling.down).clamp(0, layout.height - 1),
        )

        expected[plane.row_start(y) + channel.first + x * channel.step] = buffer[nearest]
      }
    }
  }

  fill(edit buffer, layout)
  expect buffer == expected
}

test "a crop has no border, so filling it leaves the picture around it alone" {
  whole = planned(each(Format.all), 8, 8, Border.all(2), 4)
  before = List.filled_by(whole.size, i => u8(i % 251))
  var buffer = copy before
  fill(edit buffer, whole.crop(Rect { x: 2, y: 2, width: 4, height: 4 }))
  expect buffer == before
}

test "a short buffer is refused" {
  var buffer = List.filled(5, u8(0))
  expect fill(edit buffer, Layout.tight(:nv12, 2, 2)) fails ShortBuffer { needed: 6, size: 5 }
}
