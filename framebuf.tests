import ./helpers { planned }

test "rows can be written in place" {
  plan = Plan([Stage { name: "blur", accepts: [:i444], border: Border { left: 1, top: 1 } }], 2, 1)
  frame = plan.layout_for(0)
  var buffer = frame.new_buffer()
  bordered_row(edit buffer, frame.planes[0], -1).fill(1)
  row(edit buffer, frame.planes[0], 0).copy_from([2, 3])
  row(edit buffer, frame.planes[1], 0)[1] = 4
  expect buffer[..13] == [1, 1, 1, 0, 2, 3, 0, 0, 0, 0, 0, 0, 4]
}

// The tests of copying.stet and borders.stet call the functions behind these two.

// Copies in a picture of one pixel, whose Y, U and V are those letters, and fills its borders.
fn surrounded(format: Format) -> Text {
  frame = planned(format, 1, 1, Border.all(1))
  var buffer = List.filled(frame.size, u8('?'))
  repack("yuv", Layout.tight(:i444, 1, 1), edit buffer, frame)
  fill_borders(edit buffer, frame)
  buffer.utf8_lossy()
}

test surrounded {
  :i420 => "yyyyyyyyy?uuuuuuuuu?vvvvvvvvv?"
  :yv12 => "yyyyyyyyy?vvvvvvvvv?uuuuuuuuu?"
  :nv12 => "yyyyyyyyy?uvuvuvuvuvuvuvuvuv??"
  :nv21 => "yyyyyyyyy?vuvuvuvuvuvuvuvuvu??"
  :i422 => "yyyyyyyyy?uuuuuuuuu?vvvvvvvvv?"
  :nv16 => "yyyyyyyyy?uvuvuvuvuvuvuvuvuv??"
  :yuyv => "yuyvyuyvyuyvyuyvyuyvyuyvyuyvyuyvyuyv????"
  :uyvy => "uyvyuyvyuyvyuyvyuyvyuyvyuyvyuyvyuyvy????"
  :i444 => "yyyyyyyyy?uuuuuuuuu?vvvvvvvvv?"
  :nv24 => "yyyyyyyyy?uvuvuvuvuvuvuvuvuv??"
}

test "each of three planes gets its own edges and corners" {
  frame = planned(:i420, 2, 2, Border.all(1))
  var buffer = frame.new_buffer()
  repack("abcduv", Layout.tight(:i420, 2, 2), edit buffer, frame)
  fill_borders(edit buffer, frame)
  rows = frame.planes.map(plane => {
    List.filled_by(plane.rows + 2, y => bordered_row(buffer, plane, y - 1).utf8_lossy()).join(" ")
  })

  expect rows == ["aabb aabb ccdd ccdd", "uuu uuu uuu", "vvv vvv vvv"]
}

test "a refusal says what was wrong" {
  frame = Layout.tight(:nv12, 2, 2)
  var short = List.filled(5, u8(0))
  expect fill_borders(edit short, frame) fails ShortBuffer { needed: 6, size: 5 }
  expect repack("abcduv", frame, edit short, frame) fails ShortBuffer { needed: 6, size: 5 }
  expect repack("abcduv", frame, edit short, Layout.tight(:nv12, 2, 1)) fails SizeMismatch {
    source: (2, 2),
    target: (2, 1),
  }

  expect "{ShortBuffer { needed: 6, size: 5 }}"
    == "the layout needs 6 bytes, but the buffer has only 5"
  expect "{SizeMismatch { source: (4, 3), target: (2, 1) }}"
    == "can't copy a 4x3 picture into a 2x1 layout"
  expect "{CropError.empty}" == "the crop has no pixels"
  expect "{CropError.outside_picture}" == "the crop reaches outside the picture"
}
