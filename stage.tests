import ./helpers { planned }

const plain = Stage { name: "plain", accepts: [:nv12] }

test "a stage that states only its formats can use even the longest stride" {
  expect plain.can_use(planned(:nv12, 2, 2, Border {}, stride_limit))
}

test "a stage can't use a layout that misses any one demand" {
  layout = planned(:nv12, 100, 10, Border.all(4), 16)
  stage = Stage { ..plain, row_alignment: 16, border: Border.all(4), max_stride: 112 }
  expect stage.can_use(layout)
  expect not Stage { ..stage, accepts: [:nv21] }.can_use(layout)
  expect not Stage { ..stage, row_alignment: 32 }.can_use(layout)
  expect not Stage { ..stage, border: Border { bottom: 5 } }.can_use(layout)
  expect not Stage { ..stage, max_stride: 111 }.can_use(layout)

  // The stride of 112 is a multiple of 7, but the first row's offset of 464 isn't.
  expect not Stage { ..stage, row_alignment: 7 }.can_use(layout)
}
