test "rows can be written in place" {
  plan = Plan([Stage { name: "blur", accepts: [:i444], border: Border { left: 1, top: 1 } }], 2, 1)
  frame = plan.layout_for(0)
  var buffer = frame.new_buffer()
  bordered_row(edit buffer, frame.planes[0], -1).fill(1)
  row(edit buffer, frame.planes[0], 0).copy_from([2, 3])
  row(edit buffer, frame.planes[1], 0)[1] = 4
  expect buffer[..13] == [1, 1, 1, 0, 2, 3, 0, 0, 0, 0, 0, 0, 4]
}
