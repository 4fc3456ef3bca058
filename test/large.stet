// Runs the widest and the tallest pictures, and an 8K one, through every family of formats and
// back, with borders and then as a device would have them.
import framebuf { Border, Component, Format, Layout, Plan, Side, Stage }

fn pattern(component: Component, x: Int, y: Int) -> u8 {
  // Four pixels share each color, so that no format loses any of it.
  if component is :y {
    u8.wrap(x * 7 + y * 13)
  } else {
    u8.wrap(x / 2 * 3 + y / 2 * 5 + Int(component))
  }
}

fn painted(layout: Layout) -> List<u8> {
  var buffer = layout.new_buffer()
  for i, component in Component.all {
    scale = if component is :y { 1 } else { 2 }
    for y in 0..layout.planes[i].rows {
      for x, edit byte in framebuf.row(edit buffer, layout.planes[i], y) {
        byte = pattern(component, x * scale, y * scale)
      }
    }
  }

  buffer
}

const framed = Stage { name: "framed", accepts: [], row_alignment: 64, border: Border.all(8) }

// The tallest picture is padded to 131,070 rows.
const device = Stage {
  name: "device",
  accepts: [],
  border: Border { right: 8, bottom: 8 },
  height_multiple: 65_535,
  plane_alignment: 256,
  no_gaps: true,
}

fn survives(demands: Stage, width: Side, height: Side) -> Bool {
  formats: List<Format> = [:yuyv, :nv24, :nv21, :i444, :uyvy, :yv12]
  stages = formats.map(format => Stage { ..demands, accepts: [format] })
  var layout = Layout.tight(:i420, width, height), buffer = painted(layout)
  for stretch in Plan(stages, width, height).stretches {
    var next = stretch.layout.new_buffer()
    framebuf.repack(buffer, layout, edit next, stretch.layout)
    framebuf.fill_borders(edit next, stretch.layout)
    (layout, buffer) = (stretch.layout, next)
  }

  // The steps are prime, so that they don't keep in step with the pattern or a vector.
  for component in Component.all {
    for y in 0..height by 31 {
      for x in 0..width by 17 {
        if buffer[layout.sample_offset(component, x, y)] != pattern(component, x, y) {
          return false
        }
      }
    }

    corner = layout.sample_offset(component, width - 1, height - 1)
    if buffer[corner] != pattern(component, width - 1, height - 1) { return false }
  }

  true
}

fn main() -> u8 {
  var is_right = true
  paged = Stage {
    ..device,
    name: "paged",
    height_multiple: 16,
    plane_alignment: 2_097_152,
    no_gaps: false,
    one_stride: true,
  }

  for (demands, width, height) in [
    (framed, 65_536, 129),
    (framed, 129, 65_536),
    (framed, 7680, 4320),
    (device, 129, 65_536),
    (paged, 65_536, 129),
    (paged, 7680, 4320),
  ] {
    if not survives(demands, width, height) {
      Log.line("a {width}x{height} picture was changed in a {demands.name} stage's layouts")
      is_right = false
    }
  }

  if is_right { 0 } else { 1 }
}
