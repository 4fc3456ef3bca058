// What several files of tests share.

import ./framebuf { Border, Format, Layout, Plan, Side, Stage, Stride }

// Returns a stage that demands only one of these formats.
pub fn taking(accepts: [Format]) -> Stage { Stage { name: "stage", accepts } }

// Returns the layout that a plan gives a lone stage with this border and row alignment.
pub fn planned(
  format: Format,
  width: Side,
  height: Side,
  border: Border,
  row_alignment: Stride = 1,
) -> Layout {
  Plan([Stage { ..taking([format]), border, row_alignment }], width, height).layout_for(0)
}

pub fn strides(layout: Layout) -> List<Int> { layout.planes.map(plane => Int(plane.stride)) }

pub fn offsets(layout: Layout) -> List<Int> { layout.planes.map(plane => Int(plane.offset)) }

// Each stretch's start, end and format.
pub type Outline = List<(Int, Int, Format)>

pub fn outline(plan: Plan) -> Outline {
  plan.stretches.map(stretch => (Int(stretch.start), Int(stretch.end), stretch.layout.format))
}
