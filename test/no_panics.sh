#!/bin/sh
# Releases and runs two separate programs that add the package and say `must not panic`.
set -eu
package=$PWD
folder=$(mktemp -d)
trap 'rm -rf "$folder"' EXIT
cd "$folder"
head -n 1 "$package/package.stet" > package.stet
stet add "$package" video/framebuf

cat > smallest.stet <<'END'
import video/framebuf { Layout }

must not panic

fn main() {
  layout = Layout.tight(:nv12, 2, 2)
  var target = layout.new_buffer()
  framebuf.repack(layout.new_buffer(), layout, edit target, layout)
}
END

stet release smallest.stet -o out/smallest
out/smallest

# This one makes every call, on layouts that aren't known until it runs.
cat > everything.stet <<'END'
import video/framebuf { Border, Format, Layout, Plan, PlaneView, Rect, Report, ReportedPlane, Side, Stage }

must not panic

const corner = Rect { x: 0, y: 0, width: 2, height: 2 }

fn paint_and_copy(layout: Layout) {
  var buffer = layout.new_buffer()
  for plane in layout.planes {
    for y in 0..plane.rows { framebuf.row(edit buffer, plane, y).fill(200) }
    for y in -plane.top..0 { framebuf.bordered_row(edit buffer, plane, y).fill(1) }
  }

  framebuf.fill_borders(edit buffer, layout)
  layout.check_crop(corner)
  tight = Layout.tight(:nv12, 2, 2)
  var target = tight.new_buffer()
  framebuf.repack(buffer, layout.crop(corner), edit target, tight)

  view = PlaneView(buffer, layout, 0)
  last = buffer[layout.sample_offset(:u, layout.width - 1, layout.height - 1)]
  Console.print("{view.row(0)[0]} {view.bordered_row(0)[0]} {last} {target[0]}")
}

fn main() {
  side = Side.of(Env.args().size + 2) else return
  report = Report {
    format: :yuyv,
    width: side,
    height: side,
    planes: [ReportedPlane { offset: 3, stride: 64 }],
    size: 999,
  }

  reported = Layout.from_report(report) catch e { return Console.print("{e}") }
  stages = [
    Stage { name: "encoder", accepts: [:i420], no_gaps: true },
    Stage { name: "effects", accepts: Format.all, row_alignment: 32, border: Border.all(16) },
  ]

  plan = Plan(stages, side, side, arriving: reported.format)
  plan.check_crop(corner)
  Console.print("{plan.copies()} {plan.loses_color()} {stages[0].can_use(reported)}")
  paint_and_copy(reported)
  paint_and_copy(plan.layout_for(1))
}
END

stet release everything.stet -o out/everything
out/everything > printed
diff - printed <<'END'
1 true false
200 200 200 200
200 200 200 200
END
