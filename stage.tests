import ./helpers { planned }

fn joined(stages: [Stage]) -> Demands? {
  var demands = Demands {}
  for stage in stages { demands = try demands.joined_by(stage, 720) }
  demands
}

const plain = Stage { name: "plain", accepts: [:nv12] }

test "demands combine into the least that serves everyone" {
  a = Stage { ..plain, row_alignment: 48, border: Border { left: 8, top: 1 }, max_stride: 4096 }
  b = Stage { ..plain, row_alignment: 32, border: Border { left: 2, bottom: 3 }, max_stride: 8192 }
  border = Border { left: 8, top: 1, bottom: 3 }
  expect joined([a, b]) == Demands { alignment: 96, border, max_stride: 4096 }
}

test "a stage that states only its formats can use even the longest stride" {
  expect plain.can_use(planned(:nv12, 2, 2, Border {}, stride_limit))
}

test "alignments whose common multiple is too large for any stride don't combine" {
  a = Stage { ..plain, row_alignment: stride_limit }
  expect joined([a, a]) is not none
  expect joined([a, Stage { ..plain, row_alignment: stride_limit - 1 }]) is none
}

test "a stride may be exactly the largest" {
  demands = Demands { alignment: 64, border: Border { left: 16, right: 16 }, max_stride: 1344 }
  expect demands.layout(:nv12, 1312, 720)?.planes.map(plane => Int(plane.stride)) == [1344, 1344]
  expect demands.layout(:nv12, 1313, 720) is none
}

test "the largest stride applies to the color planes too" {
  demands = Demands { max_stride: 100 }
  expect demands.layout(:i444, 100, 1) is not none and demands.layout(:nv24, 100, 1) is none
}

test "a stage can't use a layout that misses any one demand" {
  layout = planned(:nv12, 100, 10, Border.all(4), 16)
  stage = Stage { ..plain, row_alignment: 16, border: Border.all(4), max_stride: 112 }
  expect stage.can_use(layout)
  expect not Stage { ..stage, accepts: [:nv21] }.can_use(layout)
  expect not Stage { ..stage, row_alignment: 32 }.can_use(layout)
  expect not Stage { ..stage, border: Border { bottom: 5 } }.can_use(layout)
  expect not Stage { ..stage, max_stride: 111 }.can_use(layout)

  // The stride of 112 is a multiple of 7, but the first row's offset of 464 isn't.
  expect not Stage { ..stage, row_alignment: 7 }.can_use(layout)
}
