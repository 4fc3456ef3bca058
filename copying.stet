// Copies a picture from one layout to another.
//
// The functions here say `require`, and not `proved require`, because only a `require` removes the
// guards in the body below it. A program that adds the package counts each guard that's left as a
// possible panic. The compiler shows that every call meets them, so they aren't tested at run time.

part proofs/copying

import ./format { Channel, Component, Format, Sampling, bytes_in_row }
import ./layout { Layout, Side, rows_are_apart }
import ./rows
import ./view { ShortBuffer, check_size, row }

must not panic

// A copy doesn't scale, so both layouts have to be for pictures of one size.
pub data SizeMismatch { source: (Side, Side), target: (Side, Side) }

SizeMismatch is Shown {
  fn text(self) -> Text {
    "can't copy a {@source.0}x{@source.1} picture into a {@target.0}x{@target.1} layout"
  }
}

internal fn repack(source: [u8], source_layout: Layout, edit target: [u8], target_layout: Layout)
    fails SizeMismatch | ShortBuffer {
  claim fails
    == (source_layout.width != target_layout.width
      or source_layout.height != target_layout.height
      or source.size < source_layout.size
      or target.size < target_layout.size)
  claim if fails { target == old target }
  claim target_layout.same_outside_picture(old target, target)
  claim if succeeds { is_copy(source, source_layout, target, target_layout) }

  source_size = (source_layout.width, source_layout.height)
  target_size = (target_layout.width, target_layout.height)
  if source_size != target_size {
    fail SizeMismatch { source: source_size, target: target_size }
  }

  check_size(source, source_layout)
  check_size(target, target_layout)
  convert(Picture { buffer: source, layout: source_layout }, edit target, target_layout)
}

// Every pixel of the target has what a copy should give it.
pub spec fn is_copy(source: [u8], source_layout: Layout, target: [u8], layout: Layout) -> Bool {
  repeats_last_brightness(source, source_layout, target, layout) and every component: Component {
    sampling = layout.format.sampling_of(component)
    every x in 0..layout.width {
      every y in 0..layout.height {
        layout.sample(target, component, x, y)
          == merged(source, source_layout, component, sampling, x, y)
      }
    }
  }
}

// A packed row of odd width has room for one more Y than it has pixels. It gets the last one's.
spec fn repeats_last_brightness(
  source: [u8],
  source_layout: Layout,
  target: [u8],
  layout: Layout,
) -> Bool {
  if layout.format.family is :packed and layout.width % 2 == 1 {
    every y in 0..layout.height {
      layout.sample(target, :y, layout.width, y)
        == source_layout.sample(source, :y, layout.width - 1, y)
    }
  }
}

// What a copy gives a pixel: the mean of the pixels that share its sample in the target, with a
// half rounded up. Those are at most two by two, so their corners count each of them equally.
pub spec fn merged(
  source: [u8],
  layout: Layout,
  component: Component,
  sampling: Sampling,
  x: Int,
  y: Int,
) -> Int {
  (left, top) = (x - x % sampling.across, y - y % sampling.down)
  right = min(left + sampling.across, layout.width) - 1
  bottom = min(top + sampling.down, layout.height) - 1
  (
    layout.sample(source, component, left, top) + layout.sample(source, component, right, top)
      + layout.sample(source, component, left, bottom)
      + layout.sample(source, component, right, bottom) + 2
  ) / 4
}

type Picture { buffer: [u8], layout: read Layout } where layout.size <= buffer.size

// How many samples a row of pixels has.
fn samples_across(width: Side, sampling: Sampling) -> Int {
  if sampling.across == 1 { width } else { (width + 1) / 2 }
}

// Rows that are built here before they're interleaved. The two colors, of `count` samples each,
// make the pairs. Those and the brightness make a packed row.
type Scratch { brightness: List<u8>, pairs: List<u8>, colors: ColorRows }
  where brightness.size == 2 * colors.count and pairs.size == 2 * colors.count

type ColorRows { count: Size, even: List<u8>, odd: List<u8> }
  where even.size == count and odd.size == count

fn Scratch.new(target: Layout) -> Scratch {
  count = samples_across(target.width, target.format.sampling)
  Scratch {
    brightness: List.filled(2 * count, u8(0)),
    pairs: List.filled(2 * count, u8(0)),
    colors: ColorRows { count, even: List.filled(count, u8(0)), odd: List.filled(count, u8(0)) },
  }
}

// Goes down the picture once, so that a source row is still in the cache each time it's needed.
fn convert(source: Picture, edit target: [u8], layout: Layout) {
  require layout.width == source.layout.width and layout.height == source.layout.height
  require layout.size <= target.size

  claim layout.same_outside_picture(old target, target)
  claim is_copy(source.buffer, source.layout, target, layout)

  format = layout.format
  var scratch = Scratch.new(layout)
  for y in 0..layout.height {
    for i, plane in layout.planes {
      // The rows that are written so far are still right.
      invariant source.fills_rows(target, layout, y, i)

      down = format.block(i).height
      if y % down != 0 { continue }
      spec before = target
      source.plane_row(y, format, i, edit scratch, edit row(edit target, plane, y / down))
      proof one_more_row(source, before, target, layout, y, i)
    }
  }

  proof rows_make_a_copy(source, target, layout)
}

// Each method below fills `out` with a row of the target, whose first row of pixels is y.

// A row of any of the target's planes.
fn Picture.plane_row(
  self,
  y: Int,
  target: Format,
  plane: Size,
  edit scratch: Scratch,
  edit out: [u8],
) {
  require 0 <= y < @layout.height and plane < target.plane_count()
  require y % target.block(plane).height == 0
  require scratch.colors.count == samples_across(@layout.width, target.sampling)
  require out.size == target.block(plane).bytes_for(@layout.width)

  claim scratch.colors.count == old scratch.colors.count
  claim @fills_row(out, target, plane, y)

  if target.family is :packed { return @packed_row(y, target, edit scratch, edit out) }
  if plane == 0 { return @brightness_row(y, edit out) }
  if target.family is :semi_planar { return @paired_row(y, target, edit scratch.colors, edit out) }
  component: Component = if target.channel(:u).plane == plane { :u } else { :v }
  @color_row(y, @layout.format.channel(component), target.sampling, edit out)
}

inline fn Picture.brightness_row(self, y: Int, edit out: [u8]) {
  require 0 <= y < @layout.height and out.size == @layout.width

  claim every x, byte in out { byte == @layout.sample(@buffer, :y, x, y) }

  rows.extract(row(@buffer, @layout.planes[0], y), @layout.format.channel(:y), edit out)
}

// One of the source's color channels, at the target's sampling.
fn Picture.color_row(self, y: Int, channel: Channel, target: Sampling, edit out: [u8]) {
  require 0 <= y < @layout.height and y % target.down == 0 and @has_color_in(channel.plane)

  // If both have as many samples across, each byte of `out` comes from one sample, so the source's
  // row only has to have that many. That lets `paired_row` pass U and V as one channel, with twice
  // the samples. Otherwise it's a single color, whose whole row is halved or doubled.
  require if @layout.format.sampling.across == target.across {
    channel.step * out.size <= @layout.planes[channel.plane].row_size
  } else {
    out.size == samples_across(@layout.width, target)
      and channel.step * samples_across(@layout.width, @layout.format.sampling)
        <= @layout.planes[channel.plane].row_size
  }

  claim every i, byte in out { byte == @resampled(channel, target, i, y) }

  sampling = @layout.format.sampling
  above = @color_bytes(channel, y)
  below = @color_bytes(channel, min(y + target.down, @layout.height) - 1)
  if sampling.across < target.across {
    rows.halve(above, below, channel, @layout.width, edit out)
  } else if sampling.across > target.across {
    rows.double(above, channel, edit out)
  } else if sampling.down < target.down {
    rows.blend(above, below, channel, edit out)
  } else {
    rows.extract(above, channel, edit out)
  }
}

// U and V in turn, in the target's order.
fn Picture.paired_row(self, y: Int, target: Format, edit scratch: ColorRows, edit out: [u8]) {
  require 0 <= y < @layout.height and y % target.sampling.down == 0
  require scratch.count == samples_across(@layout.width, target.sampling)
  require out.size == 2 * scratch.count

  claim scratch.count == old scratch.count
  claim every i in 0..scratch.count {
    out[2 * i] == @resampled(@layout.format.channel(leading_color(target)), target.sampling, i, y)
      and out[2 * i + 1]
        == @resampled(@layout.format.channel(trailing_color(target)), target.sampling, i, y)
  }

  format = @layout.format
  (u, v) = (format.channel(:u), format.channel(:v))
  (even, odd) = if target.channel(:u).first < target.channel(:v).first { (u, v) } else { (v, u) }
  if format.sampling.across == target.sampling.across {
    // If the source has them in turn too, the two are one channel with half the step.
    if even.first < odd.first {
      return @color_row(y, Channel { ..even, step: even.step / 2 }, target.sampling, edit out)
    }

    // Otherwise a source row may do as it is, unless two have to be blended.
    if format.sampling.down >= target.sampling.down {
      if format.family is :planar {
        return rows.interleave(@color_bytes(even, y), @color_bytes(odd, y), edit out)
      }

      if format.family is :semi_planar { return rows.swap_pairs(@color_bytes(even, y), edit out) }
    }
  }

  @color_row(y, even, target.sampling, edit scratch.even)
  @color_row(y, odd, target.sampling, edit scratch.odd)
  rows.interleave(scratch.even, scratch.odd, edit out)
}

// Brightness and color in turn.
fn Picture.packed_row(self, y: Int, target: Format, edit scratch: Scratch, edit out: [u8]) {
  require 0 <= y < @layout.height and target.family is :packed
  require scratch.colors.count == samples_across(@layout.width, target.sampling)
  require out.size == 4 * scratch.colors.count

  claim scratch.colors.count == old scratch.colors.count
  claim every x in 0..2 * scratch.colors.count {
    target.channel(:y).sample(out, x) == @layout.sample(@buffer, :y, min(x, @layout.width - 1), y)
  }

  claim every i in 0..scratch.colors.count {
    target.channel(:u).sample(out, i)
        == @resampled(@layout.format.channel(:u), target.sampling, i, y)
      and target.channel(:v).sample(out, i)
        == @resampled(@layout.format.channel(:v), target.sampling, i, y)
  }

  width = @layout.width
  source_row = row(@buffer, @layout.planes[0], y)
  brightness = if width % 2 == 1 {
    // The row has room for one more Y than it has pixels. It gets the last one's.
    @brightness_row(y, edit scratch.brightness[..width])
    scratch.brightness[width] = scratch.brightness[width - 1]
    scratch.brightness[..]
  } else if @layout.format.family is :packed {
    // The source's row has the color too, and at most needs its order changed.
    if @layout.format == target { return out.copy_from(source_row) }
    return rows.swap_pairs(source_row, edit out)
  } else {
    source_row  // The first plane of any other source has only Y.
  }

  @paired_row(y, target, edit scratch.colors, edit scratch.pairs)
  if target.channel(:y).first == 0 {
    rows.interleave(brightness, scratch.pairs, edit out)
  } else {
    rows.interleave(scratch.pairs, brightness, edit out)
  }
}

// Returns the source's row that has a color channel's samples for a row of pixels.
fn Picture.color_bytes(self, channel: Channel, y: Int) -> [u8] {
  require 0 <= y < @layout.height and @has_color_in(channel.plane)

  claim result.size == @layout.planes[channel.plane].row_size
  claim result == @row_with(channel, y)

  row(@buffer, @layout.planes[channel.plane], y / @layout.format.sampling.down)
}

fn Picture.has_color_in(self, plane: Int) -> Bool {
  plane == @layout.format.channel(:u).plane or plane == @layout.format.channel(:v).plane
}
