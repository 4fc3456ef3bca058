// Times a copy of a 1080p frame between each pair of formats, the filling of its borders, and the
// planning of a long pipeline.
import framebuf { Border, Format, Layout, Plan, Stage }

const rounds = 15

fn best_micros<E>(work: fn() fails E) -> Int fails E {
  var best = Int.max_value()
  for _ in 0..rounds {
    start = Clock.monotonic()
    work()
    best = min(best, (Clock.monotonic() - start).micros())
  }

  best
}

fn padded(format: Format) -> Layout {
  stage = Stage { name: "stage", accepts: [format], row_alignment: 64, border: Border.all(16) }
  Plan([stage], 1920, 1080).layout_for(0)
}

fn time_copies() {
  var checksum = 0
  Console.print("Microseconds to copy 1920x1080, from the row's format to the column's")
  Console.print("    {Format.all.map(format => format.name.pad_start(7)).join("")}")
  for source_format in Format.all {
    source_layout = padded(source_format)
    source = List.filled_by(source_layout.size, i => u8(i % 251))
    var line = "{source_format.name}"
    for target_format in Format.all {
      target_layout = padded(target_format)
      var target = target_layout.new_buffer()
      micros = best_micros(() => framebuf.repack(source, source_layout, edit target, target_layout))
      checksum += target.sum(byte => Int(byte))
      line.add("{micros}".pad_start(7))
    }

    Console.print(line)
  }

  // This is about the best that a copy of a 4:2:0 frame could do.
  frame = List.filled(Layout.tight(:i420, 1920, 1080).size, u8(1))
  var other = List.filled(frame.size, u8(0))
  micros = best_micros(() => other.copy_from(frame))
  checksum += other.sum(byte => Int(byte))
  Console.print("A block copy of {frame.size} bytes takes {micros}")
  Console.print("checksum {checksum}")
}

fn time_borders() {
  var line = "", checksum = 0
  for format in Format.all {
    layout = padded(format)
    var buffer = List.filled_by(layout.size, i => u8(i % 251))
    line.add(" {format.name} {best_micros(() => framebuf.fill_borders(edit buffer, layout))}")
    checksum += buffer.sum(byte => Int(byte))
  }

  Console.print("Microseconds to fill a border of 16 pixels:{line}")
  Console.print("checksum {checksum}")
}

fn time_planning() {
  stages = List.filled_by(100_000, i => Stage {
    name: "stage {i}",
    accepts: Format.all.filter(format => (Int(format) + i) % 7 != 0),
    row_alignment: 1 << (i % 8),
  })

  var copies = 0
  micros = best_micros(() => { copies = Plan(stages, 1920, 1080).copies() })
  Console.print("{stages.size} stages need {copies} copies, which took {micros} us to find")
}

fn main() {
  time_copies()
  time_borders()
  time_planning()
}
