import random
import ./format { Format }
import ./helpers { planned }
import ./layout { Border, Rect }

fn noise(size: Size, seed: u64) -> List<u8> {
  var rng = random.new(seed)
  List.filled_by(size, _ => u8(rng.below(256)))
}

fn repacked(bytes: [u8], source: Format, target: Format, width: Side, height: Side) -> List<u8> {
  layout = Layout.tight(target, width, height)
  var buffer = layout.new_buffer()
  repack(bytes, Layout.tight(source, width, height), edit buffer, layout)
  buffer
}

test "copies worked by hand" {
  i420: List<u8> = [1, 2, 3, 4, 50, 60]
  expect repacked(i420, :i420, :nv21, 2, 2) == [1, 2, 3, 4, 60, 50]
  expect repacked(i420, :i420, :uyvy, 2, 2) == [50, 1, 60, 2, 50, 3, 60, 4]
  expect repacked(i420, :i420, :nv24, 2, 2) == [1, 2, 3, 4, 50, 60, 50, 60, 50, 60, 50, 60]
}

test "color that has to be merged is averaged, and rounded once" {
  expect repacked([1, 10, 2, 255, 3, 13, 4, 255], :yuyv, :nv12, 2, 2) == [1, 2, 3, 4, 12, 255]
  expect repacked([1, 2, 3, 4, 0, 0, 0, 1, 0, 0, 1, 1], :i444, :i420, 2, 2) == [1, 2, 3, 4, 0, 1]
}

test "the last pixel of an odd row keeps its own color" {
  expect repacked([1, 2, 3, 10, 20, 90, 30, 40, 70], :i444, :yuyv, 3, 1)
    == [1, 15, 2, 35, 3, 90, 3, 70]
}

test "a picture comes back exactly from any format with as much color detail" {
  (first, second) = (each(Format.all), each(Format.all))
  if not second.sampling.has_detail(first.sampling) { return }
  for (width, height) in [(1, 1), (6, 4), (67, 3)] {
    original = repacked(noise(3 * width * height, 1), :i444, first, width, height)
    there = repacked(original, first, second, width, height)
    expect repacked(there, second, first, width, height) == original
  }
}

test "a copy into a crop leaves the rest of the buffer alone" {
  (first, second) = (each(Format.all), each(Format.all))
  whole = planned(second, 12, 8, Border.all(2), 8)
  crop = whole.crop(Rect { x: 2, y: 2, width: 6, height: 4 })
  small = Layout.tight(first, 6, 4)
  var buffer = whole.new_buffer(), expected = whole.new_buffer()
  repack(List.filled(small.size, u8(9)), small, edit buffer, crop)
  for component in Component.all {
    for pixel in 0..6 * 4 {
      expected[whole.sample_offset(component, 2 + pixel % 6, 2 + pixel / 6)] = 9
    }
  }

  expect buffer == expected
}

test "a refused copy writes nothing" {
  layout = Layout.tight(:nv12, 2, 2)
  source = noise(12, 1)
  var target = layout.new_buffer()
  expect repack(source, Layout.tight(:nv12, 4, 2), edit target, layout) fails SizeMismatch {
    source: (4, 2),
    target: (2, 2),
  }

  expect repack(source[..5], layout, edit target, layout) fails ShortBuffer { needed: 6, size: 5 }
  expect repack(source, layout, edit target[..4], layout) fails ShortBuffer { needed: 6, size: 4 }
  expect target == layout.new_buffer()
}

// The source and the target are full of noise, so a byte that's missed or overwritten shows.
fn expect_plain_answer(source_layout: Layout, target_layout: Layout, seed: u64) {
  source = noise(source_layout.size, seed)
  var target = noise(target_layout.size, seed +% 1), expected = copy target
  repack(source, source_layout, edit target, target_layout)
  plain_convert(source, source_layout, edit expected, target_layout)
  expect target == expected
}

test "every pair of formats gets the plain version's answer" {
  (first, second) = (each(Format.all), each(Format.all))
  for (width, height) in [(1, 1), (2, 2), (1, 4), (5, 1), (6, 5), (131, 3), (262, 2)] {
    source_layout = planned(first, width, height, Border { left: 1, bottom: 1 }, 3)
    expect_plain_answer(source_layout, planned(second, width, height, Border.all(2), 8), 7)
    expect_plain_answer(Layout.tight(first, width, height), Layout.tight(second, width, height), 8)
  }
}

type Small = Int where 1 <= it <= 20
type SmallBorder = Int where 0 <= it <= 19

// What can differ between a copy's source and its target.
data Storage { format: Format, border: SmallBorder, row_alignment: Small }

fn Storage.layout(self, width: Side, height: Side) -> Layout {
  planned(@format, width, height, Border.all(@border), @row_alignment)
}

test "any two layouts get the plain version's answer" (
  width: Small,
  height: Small,
  source: Storage,
  target: Storage,
  seed: u64,
) {
  expect_plain_answer(source.layout(width, height), target.layout(width, height), seed)
}

// Gives each of the target's samples the mean of what the pixels that share it had in the source.
fn plain_convert(source: [u8], source_layout: Layout, edit target: [u8], target_layout: Layout) {
  (width, height) = (target_layout.width, target_layout.height)
  for component in Component.all {
    sampling = target_layout.format.sampling_of(component)
    for top in 0..height by sampling.down {
      for left in 0..width by sampling.across {
        var sum = 0, count = 0
        for y in top..min(top + sampling.down, height) {
          for x in left..min(left + sampling.across, width) {
            sum += source[source_layout.sample_offset(component, x, y)]
            count += 1
          }
        }

        target[target_layout.sample_offset(component, left, top)] = u8((sum + count / 2) / count)
      }
    }
  }

  // A packed row of odd width has room for one more Y than it has pixels. It gets the last one's.
  if target_layout.format.family is :packed and width % 2 == 1 {
    for y in 0..height {
      last = target_layout.sample_offset(:y, width - 1, y)
      target[last + 2] = target[last]
    }
  }
}
