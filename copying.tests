import random
import ./format { Format }
import ./layout { Border, Rect }

fn noise(size: Size, seed: u64) -> List<u8> {
  var rng = random.new(seed)
  List.filled_by(size, _ => u8(rng.below(256)))
}

fn repacked(bytes: [u8], source: Format, target: Format, width: Side, height: Side) -> List<u8> {
  layout = Layout.tight(target, width, height)
  var buffer = layout.new_buffer()
  repack(bytes, Layout.tight(source, width, height), edit buffer, layout)
  buffer
}

test "copies worked by hand" {
  i420: List<u8> = [1, 2, 3, 4, 50, 60]
  expect repacked(i420, :i420, :nv21, 2, 2) == [1, 2, 3, 4, 60, 50]
  expect repacked(i420, :i420, :uyvy, 2, 2) == [50, 1, 60, 2, 50, 3, 60, 4]
  expect repacked(i420, :i420, :nv24, 2, 2) == [1, 2, 3, 4, 50, 60, 50, 60, 50, 60, 50, 60]
}

test "color that has to be merged is averaged, and rounded once" {
  expect repacked([1, 10, 2, 255, 3, 13, 4, 255], :yuyv, :nv12, 2, 2) == [1, 2, 3, 4, 12, 255]
  expect repacked([1, 2, 3, 4, 0, 0, 0, 1, 0, 0, 1, 1], :i444, :i420, 2, 2) == [1, 2, 3, 4, 0, 1]
}

test "the last pixel of an odd row keeps its own color" {
  expect repacked([1, 2, 3, 10, 20, 90, 30, 40, 70], :i444, :yuyv, 3, 1)
    == [1, 15, 2, 35, 3, 90, 3, 70]
}

test "a picture comes back exactly from any format with as much color detail" {
  (first, second) = (each(Format.all), each(Format.all))
  if not second.sampling.is_at_least(first.sampling) { return }
  for (width, height) in [(1, 1), (6, 4), (67, 3)] {
    original = repacked(noise(3 * width * height, 1), :i444, first, width, height)
    there = repacked(original, first, second, width, height)
    expect repacked(there, second, first, width, height) == original
  }
}

test "a copy into a crop leaves the rest of the buffer alone" {
  (first, second) = (each(Format.all), each(Format.all))
  whole = Layout.padded(second, 12, 8, Border.all(2), 8)
  crop = whole.crop(Rect { x: 2, y: 2, width: 6, height: 4 })
  small = Layout.tight(first, 6, 4)
  var buffer = whole.new_buffer(), expected = whole.new_buffer()
  repack(List.filled(small.size, u8(9)), small, edit buffer, crop)
  for component in Component.all {
    for pixel in 0..6 * 4 {
      expected[whole.sample_offset(component, 2 + pixel % 6, 2 + pixel / 6)] = 9
    }
  }

  expect buffer == expected
}

test "a refused copy writes nothing" {
  layout = Layout.tight(:nv12, 2, 2)
  source = noise(12, 1)
  var target = layout.new_buffer()
  expect repack(source, Layout.tight(:nv12, 4, 2), edit target, layout) fails SizeMismatch {
    source: (4, 2),
    target: (2, 2),
  }

  expect repack(source[..5], layout, edit target, layout) fails ShortBuffer { needed: 6, size: 5 }
  expect repack(source, layout, edit target[..4], layout) fails ShortBuffer { needed: 6, size: 4 }
  expect target == layout.new_buffer()
}
