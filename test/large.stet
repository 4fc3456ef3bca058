// Runs the widest and the tallest pictures, and an 8K one, through every family of formats and
// back, with borders, as a device would have them, and as a driver might report them.
import framebuf { Border, Component, Format, Layout, Plan, Report, ReportedPlane, Side, Stage }

fn pattern(component: Component, x: Int, y: Int) -> u8 {
  // Four pixels share each color, so that no format loses any of it.
  if component is :y {
    u8.wrap(x * 7 + y * 13)
  } else {
    u8.wrap(x / 2 * 3 + y / 2 * 5 + Int(component))
  }
}

fn painted(layout: Layout) -> List<u8> {
  var buffer = layout.new_buffer()
  for i, component in Component.all {
    scale = if component is :y { 1 } else { 2 }
    for y in 0..layout.planes[i].rows {
      for x, edit byte in framebuf.row(edit buffer, layout.planes[i], y) {
        byte = pattern(component, x * scale, y * scale)
      }
    }
  }

  buffer
}

const framed = Stage { name: "framed", accepts: [], row_alignment: 64, border: Border.all(8) }

// The tallest picture is padded to 131,070 rows.
const device = Stage {
  name: "device",
  accepts: [],
  border: Border { right: 8, bottom: 8 },
  height_multiple: 65_535,
  plane_alignment: 256,
  no_gaps: true,
}

const formats: List<Format> = [:yuyv, :nv24, :nv21, :i444, :uyvy, :yv12]

fn planned(demands: Stage, width: Side, height: Side) -> List<Layout> {
  stages = formats.map(format => Stage { ..demands, accepts: [format] })
  Plan(stages, width, height).stretches.map(stretch => stretch.layout)
}

// Nothing is aligned, and with no padding rows each plane ends with its last sample.
fn reported(format: Format, width: Side, height: Side, padding: Int) -> Layout {
  var report = Report {
    format,
    width,
    height,
    planes: [],
    size: 3,
    padded_height: height + padding,
  }

  for plane in Layout.tight(format, width, height).planes {
    stride = plane.row_size + 5
    report.planes.push(ReportedPlane { offset: report.size, stride })
    report.size += (plane.rows + padding) * stride - if padding == 0 { 5 } else { 0 }
  }

  Layout.from_report(report)
}

fn survives(layouts: [Layout], width: Side, height: Side) -> Bool {
  var layout = Layout.tight(:i420, width, height), buffer = painted(layout)
  for target in layouts {
    var next = target.new_buffer()
    framebuf.repack(buffer, layout, edit next, target)
    framebuf.fill_borders(edit next, target)
    (layout, buffer) = (target, next)
  }

  // The steps are prime, so that they don't keep in step with the pattern or a vector.
  for component in Component.all {
    for y in 0..height by 31 {
      for x in 0..width by 17 {
        if buffer[layout.sample_offset(component, x, y)] != pattern(component, x, y) {
          return false
        }
      }
    }

    corner = layout.sample_offset(component, width - 1, height - 1)
    if buffer[corner] != pattern(component, width - 1, height - 1) { return false }
  }

  true
}

fn main() -> u8 {
  var is_right = true
  paged = Stage {
    ..device,
    name: "paged",
    height_multiple: 16,
    plane_alignment: 2_097_152,
    no_gaps: false,
    one_stride: true,
  }

  for (demands, width, height) in [
    (framed, 65_536, 129),
    (framed, 129, 65_536),
    (framed, 7680, 4320),
    (device, 129, 65_536),
    (paged, 65_536, 129),
    (paged, 7680, 4320),
  ] {
    if not survives(planned(demands, width, height), width, height) {
      Log.line("a {width}x{height} picture was changed in a {demands.name} stage's layouts")
      is_right = false
    }
  }

  for (width, height, padding) in [(65_536, 129, 0), (129, 65_536, 65_536), (7680, 4320, 0)] {
    if not survives(
      formats.map(format => reported(format, width, height, padding)),
      width,
      height,
    ) {
      Log.line("a {width}x{height} picture was changed in reported layouts")
      is_right = false
    }
  }

  if is_right { 0 } else { 1 }
}
