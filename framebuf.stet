// Finds picture buffer layouts that every stage of a video pipeline accepts, with as few copies as
// their demands allow.

pub module

import ./borders
import ./copying
import ./format
import ./layout
import ./plan
import ./stage
import ./view

must not panic

pub type Format = format.Format
pub type Component = format.Component
pub type Family = format.Family
pub type Sampling = format.Sampling
pub type Sharing = format.Sharing
pub type Pixels = format.Pixels
pub type RowBytes = format.RowBytes

pub type Layout = layout.Layout
pub type Plane = layout.Plane
pub type Border = layout.Border
pub type Side = layout.Side
pub type Stride = layout.Stride
pub type PlaneAlignment = layout.PlaneAlignment
pub type BufferAlignment = layout.BufferAlignment
pub type Rect = layout.Rect
pub type CropError = layout.CropError
pub type Report = layout.Report
pub type ReportedPlane = layout.ReportedPlane
pub type ReportError = layout.ReportError

pub type Stage = stage.Stage
pub type Plan = plan.Plan
pub type Stretch = plan.Stretch
pub type Unusable = plan.Unusable

pub type PlaneView = view.PlaneView
pub type ShortBuffer = view.ShortBuffer
pub type SizeMismatch = copying.SizeMismatch

// Returns one of the picture's rows, without its borders. To change it in place, pass the buffer
// with `edit`, as in `row(edit buffer, layout.planes[0], y).fill(16)`.
pub fn row(buffer: [u8], plane: Plane, y: Int) -> edit [u8] {
  require 0 <= y < plane.rows, plane.row_start(y) + plane.row_size <= buffer.size

  view.row(edit buffer, plane, y)
}

// Like `row`, with its left and right borders. The top border's rows have negative numbers.
pub fn bordered_row(buffer: [u8], plane: Plane, y: Int) -> edit [u8] {
  require -plane.top <= y < plane.rows + plane.bottom
  require plane.left <= plane.row_start(y)
  require plane.row_start(y) + plane.row_size + plane.right <= buffer.size

  view.bordered_row(edit buffer, plane, y)
}

// Copies a picture into another layout, as between two stretches. Brightness is copied exactly.
// Color is repeated if the target has more samples of it, and averaged if it has fewer. The
// target's borders and padding are left as they were.
pub fn repack(source: [u8], source_layout: Layout, edit target: [u8], target_layout: Layout)
    fails SizeMismatch | ShortBuffer {
  claim terminates
  claim fails
    == (source_layout.width != target_layout.width
      or source_layout.height != target_layout.height
      or source.size < source_layout.size
      or target.size < target_layout.size)
  claim if fails { target == old target }
  claim target_layout.same_outside_picture(old target, target)
  claim if succeeds {
    copying.is_copy(source, source_layout, target, target_layout)
  }

  copying.repack(source, source_layout, edit target, target_layout)
}

// Fills the borders by repeating the picture's edges. A stage that reads its borders calls this
// first, since the stage before it may have changed the picture.
pub fn fill_borders(edit buffer: [u8], frame: Layout) fails ShortBuffer {
  claim terminates
  claim fails == (buffer.size < frame.size)
  claim if fails { buffer == old buffer }
  claim borders.same_outside_planes(old buffer, buffer, frame)
  claim if succeeds { borders.is_filled(old buffer, buffer, frame) }

  borders.fill(edit buffer, frame)
}
