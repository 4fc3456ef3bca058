// Plans the buffers for a video call, and passes one frame from the camera to the display.
import framebuf { Border, Layout, Plan, PlaneView, Rect, Stage }

const stages = [
  Stage { name: "camera", accepts: [:yuyv, :nv12], row_alignment: 4 },
  Stage { name: "effects", accepts: [:i420, :nv12], row_alignment: 32, border: Border.all(16) },
  Stage { name: "display", accepts: [:nv12], row_alignment: 64, max_stride: 1920 },
]

fn print_plan(plan: Plan) {
  picture = plan.layout_for(0)
  Console.print(
    "{picture.width}x{picture.height} needs {plan.copies().with_noun("copy", "copies")}"
  )
  for stretch in plan.stretches {
    names = stages[stretch.start..stretch.end].map(stage => stage.name).join(", ")
    Console.print("  {names}: {stretch.layout.format.name} in {stretch.layout.size} bytes")
    for i, plane in stretch.layout.planes {
      Console.print("    plane {i} is at {plane.offset}, with a stride of {plane.stride}")
    }
  }
}

// The camera sees a gray picture, with white stripes that are four pixels wide. Like the effect, it
// takes the first plane to be all brightness, as it is in every format that the effects accept.
fn capture(edit buffer: [u8], layout: Layout) {
  buffer.fill(128)
  for y in 0..layout.height {
    for x, edit brightness in framebuf.row(edit buffer, layout.planes[0], y) {
      if x % 8 < 4 { brightness = 235 }
    }
  }
}

// Blurs each row. Thanks to the border, the first and last pixels need no special case.
fn blur(edit buffer: [u8], layout: Layout) {
  framebuf.fill_borders(edit buffer, layout)
  plane = layout.planes[0]
  for y in 0..plane.rows {
    before = copy framebuf.bordered_row(buffer, plane, y)
    for x, edit brightness in framebuf.row(edit buffer, plane, y) {
      at = plane.left + x
      brightness = u8((Int(before[at - 1]) + before[at] + before[at + 1]) / 3)
    }
  }
}

fn show(buffer: [u8], layout: Layout) {
  for x in [0, 1] {
    corner = layout.crop(Rect { x, y: 0, width: 8, height: 2 }) catch e {
      Console.print("At x = {x}, {e}")
      continue
    }

    brightness = PlaneView(buffer, corner, 0).row(0).map(byte => Int(byte))
    Console.print("At x = {x}, the display shows {brightness}")
  }
}

fn main() {
  print_plan(Plan(stages, 1280, 720))

  // At this width, the effects' border would make the rows too long for the display.
  plan = Plan(stages, 1920, 1080)
  print_plan(plan)

  // A real call would make these buffers once, and use them for every frame.
  var buffers = plan.stretches.map(stretch => stretch.layout.new_buffer())
  for i, stretch in plan.stretches {
    if i > 0 {
      framebuf.repack(buffers[i - 1], plan.stretches[i - 1].layout, edit buffers[i], stretch.layout)
    }

    for stage in stretch.start..stretch.end {
      match stage {
        0 => capture(edit buffers[i], stretch.layout)
        1 => blur(edit buffers[i], stretch.layout)
        else => show(buffers[i], stretch.layout)
      }
    }
  }
}
