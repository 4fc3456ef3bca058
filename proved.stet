// Rules that take more than one call to state, or that say what a call must never do. They call
// what a user of the package calls. Nothing runs them, and `stet prove` proves them for all
// arguments.
//
// This file says what the package promises, as the claims on its calls do. proofs/ promises
// nothing: it has the lemmas that help the prover see why those promises hold.

part proofs/proved

import ./borders { is_filled }
import ./copying { merged }
import ./format { Sampling, bytes_in_row, has_detail, rows_in_plane }
import ./framebuf {
  Component, Layout, Plan, Plane, Rect, Report, Side, Stage, bordered_row, fill_borders, repack,
  row,
}
import ./layout { allows_crop, rows_are_apart }
import ./stage { padded_height }

// A row is the bytes that its plane says, and writing it changes no others.
pub fn write_row(edit buffer: [u8], plane: Plane, y: Int, bytes: [u8]) {
  spec start = plane.at(0, y)
  spec end = plane.at(plane.row_size, y)

  proved require 0 <= y < plane.rows and end <= buffer.size and bytes.size == plane.row_size

  claim never panics
  claim buffer == (old buffer)[..start] + bytes + (old buffer)[end..]

  row(edit buffer, plane, y).copy_from(bytes)
}

pub fn write_bordered_row(edit buffer: [u8], plane: Plane, y: Int, bytes: [u8]) {
  spec start = plane.at(-plane.left, y)
  spec end = plane.at(plane.row_size + plane.right, y)

  proved require -plane.top <= y < plane.rows + plane.bottom
  proved require end <= buffer.size and bytes.size == end - start

  claim never panics
  claim buffer == (old buffer)[..start] + bytes + (old buffer)[end..]

  bordered_row(edit buffer, plane, y).copy_from(bytes)
}

// A byte belongs to one sample alone, and pixels that share a sample get the same byte.
pub proof fn samples_are_apart(
  layout: Layout,
  a: Component,
  x: Int,
  y: Int,
  b: Component,
  u: Int,
  v: Int,
) {
  require 0 <= x < layout.width, 0 <= y < layout.height
  require 0 <= u < layout.width, 0 <= v < layout.height

  spec sampling = layout.format.sampling
  spec shares_color =
    x / sampling.across == u / sampling.across and y / sampling.down == v / sampling.down
  claim (layout.sample_offset(a, x, y) == layout.sample_offset(b, u, v))
    == (a == b and if a is :y { x == u and y == v } else { shares_color })

  (i, j) = (layout.format.channel(a).plane, layout.format.channel(b).plane)
  (row, other) = (y / layout.format.sampling_of(a).down, v / layout.format.sampling_of(b).down)
  if (i, row) != (j, other) { rows_are_apart(layout, i, row, j, other) }
}

// A row's samples go from left to right.
pub proof fn samples_are_in_order(layout: Layout, component: Component, x: Int, y: Int) {
  require 0 < x < layout.width, 0 <= y < layout.height

  claim layout.sample_offset(component, x - 1, y) <= layout.sample_offset(component, x, y)
}

// Every sample is just where the report's own numbers put it, and that's inside the buffer.
pub fn samples_are_where_reported(report: Report) -> Layout {
  claim every component: Component {
    every x in 0..report.width {
      every y in 0..report.height {
        if succeeds {
          result.sample_offset(component, x, y) == reported_offset(report, component, x, y)
            and 0 <= reported_offset(report, component, x, y) < report.size
        }
      }
    }
  }

  Layout.from_report(report)
}

spec fn reported_offset(report: Report, component: Component, x: Int, y: Int) -> Int {
  (channel, sampling) = (report.format.channel(component), report.format.sampling_of(component))
  plane = report.planes.get(channel.plane) else return -1
  plane.offset
    + y / sampling.down * plane.stride
    + channel.first
    + x / sampling.across * channel.step
}

// Whatever the stages, a crop that their plan allows has pixels, and all are in the picture.
pub fn planned_crop_is_in_the_picture(stages: [Stage], width: Side, height: Side, rect: Rect) {
  claim if succeeds {
    0 <= rect.x < rect.x + rect.width <= width and 0 <= rect.y < rect.y + rect.height <= height
  }

  Plan(stages, width, height).check_crop(rect)
}

// A device finds every sample of a layout that it can use. Of the offsets and strides, it's given
// only those that its demands don't let it work out.
pub proof fn device_finds_every_sample(
  device: Stage,
  layout: Layout,
  padded: Int,
  component: Component,
  x: Int,
  y: Int,
) {
  require device.can_use(layout), is_rounded_up(layout.height, device.height_multiple, padded)
  require 0 <= x < layout.width, 0 <= y < layout.height

  spec channel = layout.format.channel(component)
  spec sampling = layout.format.sampling_of(component)
  claim layout.sample_offset(component, x, y)
    == device_row(device, layout, padded, channel.plane, y / sampling.down)
      + channel.first
      + x / sampling.across * channel.step

  device_finds_the_plane(device, layout, padded, channel.plane)
}

// A device may write the whole stride of each of its padding rows. Byte x of such a row is inside
// the buffer, and is neither picture nor any part of another plane.
pub proof fn padding_rows_touch_nothing(
  device: Stage,
  layout: Layout,
  padded: Int,
  i: Size,
  x: Int,
  y: Int,
) {
  require device.can_use(layout), is_rounded_up(layout.height, device.height_multiple, padded)
  require i < layout.planes.size, 0 <= x < device_stride(device, layout, i)
  require rows_in_plane(layout.format, i, layout.height)
    <= y
    < rows_in_plane(layout.format, i, padded)

  spec at = device_row(device, layout, padded, i, y) + x
  claim 0 <= at < layout.size and not layout.is_in_picture(at)
  claim every j, other in layout.planes {
    if j != i { not other.has_byte(at) and not is_in_padding_rows(other, at) }
  }

  device_finds_the_plane(device, layout, padded, i)
  plane = layout.planes[i]
  prove plane.rows <= y < plane.room()
  prove plane.at(0, plane.rows) <= at < plane.at(0, plane.room())
  prove plane.first_byte() <= at
  prove every j, other in layout.planes {
    if j != i {
      at < other.first_byte() or (other.end_byte() <= at and not is_in_padding_rows(other, at))
    }
  }
}

spec fn is_rounded_up(height: Int, multiple: Side, padded: Int) -> Bool {
  height <= padded < height + multiple and padded % multiple == 0
}

spec fn is_in_padding_rows(plane: Plane, at: Int) -> Bool {
  plane.at(0, plane.rows) <= at < plane.at(0, plane.rows + plane.padding_rows)
}

// What a device takes plane i's stride to be.
spec fn device_stride(device: Stage, layout: Layout, i: Size) -> Int {
  first = device.fixed_stride else layout.planes[0].stride
  if i == 0 { return first }
  if not device.one_stride and not device.no_gaps { return layout.planes.get(i)?.stride else 0 }
  match layout.format {
    :i420 | :yv12 | :i422 => first / 2
    :nv24 => first * 2
    else => first
  }
}

// Where a device whose padded height is `padded` takes row y of plane i to start.
spec fn device_row(device: Stage, layout: Layout, padded: Int, i: Size, y: Int) -> Int {
  second = layout.planes[0].offset + padded * device_stride(device, layout, 0)
  third = second + rows_in_plane(layout.format, 1, padded) * device_stride(device, layout, 1)
  told = layout.planes.get(i)?.offset else 0
  offset = if i == 0 or not device.no_gaps { told } else if i == 1 { second } else { third }
  offset + y * device_stride(device, layout, i)
}

// A copy never changes brightness, and never changes color unless the target has less room for it.
pub fn copy_keeps_the_picture(source: [u8], from: Layout, edit target: [u8], to: Layout) {
  claim every component: Component {
    every x in 0..to.width {
      every y in 0..to.height {
        if succeeds and (component is :y or has_detail(to.format.sampling, from.format.sampling)) {
          target[to.sample_offset(component, x, y)] == source[from.sample_offset(component, x, y)]
        }
      }
    }
  } by {
    if succeeds and (component is :y or has_detail(to.format.sampling, from.format.sampling)) {
      merges_nothing(source, from, component, to.format.sampling_of(component), x, y)
    }
  }

  repack(source, from, edit target, to)
}

// A copy into part of a picture leaves every other pixel as it was, in color as well as brightness.
pub fn copy_stays_in_its_crop(
  source: [u8],
  from: Layout,
  edit target: [u8],
  whole: Layout,
  rect: Rect,
) {
  claim every component: Component {
    every x in 0..whole.width {
      every y in 0..whole.height {
        at = whole.sample_offset(component, x, y)
        if succeeds and not is_in(rect, x, y) { target[at] == (old target)[at] }
      }
    }
  }

  crop = whole.crop(rect)
  prove every component: Component {
    every x in 0..whole.width {
      every y in 0..whole.height {
        if not is_in(rect, x, y) { not crop.is_in_picture(whole.at(component, x, y)) }
      }
    }
  } by {
    misses_the_crop(whole, rect, crop, component, x, y)
  }

  repack(source, from, edit target, crop)
}

spec fn is_in(rect: Rect, x: Int, y: Int) -> Bool {
  rect.x <= x < rect.x + rect.width and rect.y <= y < rect.y + rect.height
}

// A filter that reads up to a border's width past the picture finds the nearest pixel there, and
// the picture itself is unchanged.
pub fn borders_repeat_the_edge(edit buffer: [u8], layout: Layout) {
  claim every component: Component {
    every x in -layout.border.left..layout.width + layout.border.right {
      every y in -layout.border.top..layout.height + layout.border.bottom {
        if succeeds { repeats_nearest(old buffer, buffer, layout, component, x, y) }
      }
    }
  } by {
    if succeeds {
      finds_the_nearest(old buffer, buffer, layout, component, x, y)
    }
  }

  fill_borders(edit buffer, layout)
}

spec fn repeats_nearest(
  before: [u8],
  after: [u8],
  layout: Layout,
  component: Component,
  x: Int,
  y: Int,
) -> Bool {
  nearest =
    layout.at(component, max(0, min(x, layout.width - 1)), max(0, min(y, layout.height - 1)))
  after.get(layout.at(component, x, y)) is some(byte) and before.get(nearest) == byte
}
