// Generates small pipelines and pictures, for plan_model.tests and devices.tests.

import sim
import ./framebuf { Border, Format, Stage }

// The numbers are small, so that every kind of demand often conflicts with the others.
fn any_stage() -> Stage {
  var accepts = Format.all.filter(_ => Sim.below(2) == 0)
  if Sim.below(2) == 0 { accepts.reverse() }
  Stage {
    name: "stage",
    accepts,
    row_alignment: sim.one_of([1, 1, 2, 3, 4, 6, 8]),
    border: Border {
      left: Sim.below(4),
      top: Sim.below(4),
      right: Sim.below(4),
      bottom: Sim.below(4),
    },
    max_stride: 16 + Sim.below(32),
  }
}

// Most have no top or left border, which would leave no gaps nothing but the packed formats.
fn any_device() -> Stage {
  stage = any_stage()
  border = Border { right: stage.border.right, bottom: sim.one_of([0, 0, 0, 1, 2]) }
  Stage {
    ..stage,
    border: if Sim.below(6) == 0 { stage.border } else { border },
    max_stride: stage.max_stride + Sim.below(32),
    one_stride: Sim.below(4) == 0,
    fixed_stride: if Sim.below(10) == 0 { sim.one_of([16, 21, 24, 24, 32]) } else { none },
    height_multiple: sim.one_of([1, 1, 1, 2, 3, 4, 8]),
    plane_alignment: sim.one_of([1, 1, 1, 2, 8, 16, 64]),
    no_gaps: Sim.below(3) == 0,
  }
}

pub fn any_stages(are_devices: Bool) -> List<Stage> {
  List.filled_by(1 + Sim.below(6), i => Stage {
    ..if are_devices { any_device() } else { any_stage() },
    name: "stage {i}",
  })
}

pub fn any_arrival() -> Format? {
  if Sim.below(2) == 0 { none } else { sim.one_of(Format.all) }
}

pub data Picture { width: Int, height: Int }

pub fn any_picture(seed: u16) -> Picture {
  Picture { width: 1 + seed % 16, height: 1 + Sim.below(9) }
}
