// Generated reports, against a model that lists their bytes one at a time.

import sim
import ./framebuf { Format, Layout, Report, ReportError, ReportedPlane, Side, repack }

// The bytes that a report gives to one plane, in the order of its rows.
data ModelPlane { picture: List<Int>, padding: List<Int> }

fn model_planes(report: Report) -> List<ModelPlane> {
  tight = Layout.tight(report.format, report.width, report.height)
  padded = Layout.tight(report.format, report.width, report.padded_height else report.height)
  List.filled_by(report.planes.size, i => {
    ReportedPlane { offset, stride } = report.planes[i]
    var plane = ModelPlane { picture: [], padding: [] }
    for y in 0..padded.planes[i].rows {
      if y < tight.planes[i].rows {
        for x in 0..tight.planes[i].row_size { plane.picture.push(offset + y * stride + x) }
      } else {
        for x in 0..stride { plane.padding.push(offset + y * stride + x) }
      }
    }

    plane
  })
}

// A report is taken if its strides hold its rows, and each byte is after the last and in the
// buffer.
fn model_takes(report: Report) -> Bool {
  for i, plane in Layout.tight(report.format, report.width, report.height).planes {
    if report.planes[i].stride < plane.row_size { return false }
  }

  bytes =
    [-1] + model_planes(report).flat_map(plane => plane.picture + plane.padding) + [report.size]
  for i in 1..bytes.size {
    if bytes[i] <= bytes[i - 1] { return false }
  }

  true
}

// Each number is within a few bytes of the least that works, and is sometimes one too small.
fn any_report(format: Format, width: Side, height: Side) -> Report {
  padded_height: Int? = if Sim.below(2) == 0 { none } else { height + Sim.below(4) }
  var report = Report { format, width, height, planes: [], size: 0, padded_height }
  for i, plane in Layout.tight(format, width, height).planes {
    report.planes.push(ReportedPlane {
      offset: report.size + slack(),
      stride: plane.row_size + slack(),
    })

    placed = model_planes(report)[i]
    report.size = 1 + ((placed.picture + placed.padding).max() else panic("a plane has bytes"))
  }

  report.size += slack()
  if Sim.below(10) == 0 { report.planes.swap(0, Sim.below(report.planes.size)) }
  report
}

fn slack() -> Int { sim.one_of([0, 0, 0, 0, 1, 1, 2, 3, 7, -1]) }

type Small = Int where 1 <= it <= 7

test "a report is taken just when the model takes it, and copies use just its bytes" (
  width: Small,
  height: Small,
) {
  report = any_report(each(Format.all), width, height)
  if not model_takes(report) {
    if model_takes(Report { ..report, padded_height: none }) {
      expect Layout.from_report(report) fails :no_room_for_padding(_)
    } else {
      expect Layout.from_report(report) fails ReportError(reason)
        and reason is not :no_room_for_padding(_)
    }

    return
  }

  // A packed row of odd width has a spare Y, which a copy sets, so the picture goes through one.
  (layout, tight) = (Layout.from_report(report), Layout.tight(report.format, width, height))
  var picture = tight.new_buffer()
  repack(List.filled_by(tight.size, i => u8(i)), tight, edit picture, tight)

  var buffer = List.filled(report.size, u8(255)), expected = copy buffer
  for i, at in model_planes(report).flat_map(plane => plane.picture) { expected[at] = picture[i] }
  repack(picture, tight, edit buffer, layout)
  expect buffer == expected

  var seen = tight.new_buffer()
  repack(buffer, layout, edit seen, tight)
  expect seen == picture
  expect layout.planes.map(plane => plane.padding_rows * plane.stride)
    == model_planes(report).map(plane => Int(plane.padding.size))
}

test "any one number can be replaced by any other without a panic" (number: Int) {
  var report = any_report(each(Format.all), 5, 3)
  plane = Sim.below(report.planes.size)
  match each(0..6) {
    0 => report.width = number
    1 => report.height = number
    2 => report.size = number
    3 => report.padded_height = number
    4 => report.planes[plane].offset = number
    else => report.planes[plane].stride = number
  }

  layout = Layout.from_report(report) catch _ { return }
  expect layout.sample_offset(:v, report.width - 1, report.height - 1) < report.size
}
