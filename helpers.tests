// What several files of tests share.

import ./framebuf { Format, Layout, Plan, Stage }

// Returns a stage that demands only one of these formats.
pub fn taking(accepts: [Format]) -> Stage { Stage { name: "stage", accepts } }

pub fn strides(layout: Layout) -> List<Int> { layout.planes.map(plane => Int(plane.stride)) }

pub fn offsets(layout: Layout) -> List<Int> { layout.planes.map(plane => Int(plane.offset)) }

// Each stretch's start, end and format.
pub type Outline = List<(Int, Int, Format)>

pub fn outline(plan: Plan) -> Outline {
  plan.stretches.map(stretch => (Int(stretch.start), Int(stretch.end), stretch.layout.format))
}
