// Copies a picture from one layout to another.

import ./format { Component }
import ./layout { Layout, Side }
import ./view { ShortBuffer, check_size }

// A copy doesn't scale, so both layouts have to be for pictures of one size.
pub data SizeMismatch { source: (Side, Side), target: (Side, Side) }

SizeMismatch is Shown {
  fn text(self) -> Text {
    "can't copy a {@source.0}x{@source.1} picture into a {@target.0}x{@target.1} layout"
  }
}

internal fn repack(source: [u8], source_layout: Layout, edit target: [u8], target_layout: Layout)
    fails SizeMismatch | ShortBuffer {
  claim fails
    == (source_layout.width != target_layout.width
      or source_layout.height != target_layout.height
      or source.size < source_layout.size
      or target.size < target_layout.size)
  claim if fails { target == old target }

  source_size = (source_layout.width, source_layout.height)
  target_size = (target_layout.width, target_layout.height)
  if source_size != target_size {
    fail SizeMismatch { source: source_size, target: target_size }
  }

  check_size(source, source_layout)
  check_size(target, target_layout)
  convert(source, source_layout, edit target, target_layout)
}

// Gives each of the target's samples the mean of what the pixels that share it had in the source.
fn convert(source: [u8], source_layout: Layout, edit target: [u8], target_layout: Layout) {
  (width, height) = (target_layout.width, target_layout.height)
  for component in Component.all {
    sampling = target_layout.format.sampling_of(component)
    for top in 0..height by sampling.down {
      for left in 0..width by sampling.across {
        var sum = 0, count = 0
        for y in top..min(top + sampling.down, height) {
          for x in left..min(left + sampling.across, width) {
            sum += source[source_layout.sample_offset(component, x, y)]
            count += 1
          }
        }

        target[target_layout.sample_offset(component, left, top)] = u8((sum + count / 2) / count)
      }
    }
  }

  // A packed row of odd width has room for one more Y than it has pixels. It gets the last one's.
  if target_layout.format.family is :packed and width % 2 == 1 {
    for y in 0..height {
      last = target_layout.sample_offset(:y, width - 1, y)
      target[last + 2] = target[last]
    }
  }
}
