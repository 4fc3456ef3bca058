import ./helpers { taking }

fn joined(stages: [Stage]) -> Demands? {
  var demands = Demands {}
  for stage in stages { demands = try demands.joined_by(stage, 720) }
  demands
}

const plain = taking([:nv12])

test "demands combine into the least that serves everyone" {
  a = Stage { ..plain, row_alignment: 48, border: Border { left: 8, top: 1 }, max_stride: 4096 }
  b = Stage { ..plain, row_alignment: 32, border: Border { left: 2, bottom: 3 }, max_stride: 8192 }
  border = Border { left: 8, top: 1, bottom: 3 }
  expect joined([a, b]) == Demands { row_alignment: 96, border, max_stride: 4096 }
}

test "alignments whose common multiple is too large for any stride don't combine" {
  a = Stage { ..plain, row_alignment: stride_limit }
  expect joined([a, a]) is not none
  expect joined([a, Stage { ..plain, row_alignment: stride_limit - 1 }]) is none
}

test "a stride may be exactly the largest" {
  demands = Demands { row_alignment: 64, border: Border { left: 16, right: 16 }, max_stride: 1344 }
  expect demands.layout(:nv12, 1312, 720)?.planes.map(plane => Int(plane.stride)) == [1344, 1344]
  expect demands.layout(:nv12, 1313, 720) is none
}

test "the largest stride applies to the color planes too" {
  demands = Demands { max_stride: 100 }
  expect demands.layout(:i444, 100, 1) is not none and demands.layout(:nv24, 100, 1) is none
}
