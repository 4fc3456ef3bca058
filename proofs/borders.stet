// How far the filling of borders has got, and why each write leaves the earlier ones alone.

part of borders

spec fn same_outside(before: [u8], after: [u8], plane: Plane) -> Bool {
  after.size == before.size
    and every at in 0..after.size { after[at] == before[at] or plane.has_byte(at) }
}

// One channel has its first and last samples repeated, and the row's other bytes are as they were.
spec fn has_ends_repeated(
  before: [u8],
  after: [u8],
  channel: Channel,
  first: Int,
  last: Int,
) -> Bool {
  after.size == before.size and 0 <= first <= last < before.size and every at in 0..after.size {
    after[at]
      == before[if at % channel.step == channel.first { max(first, min(at, last)) } else { at }]
  }
}

// The first few components have their sides filled in plane i, and the rest are untouched.
spec fn sides_are_filled(before: [u8], after: [u8], layout: Layout, i: Int, done: Int) -> Bool {
  plane = layout.planes.get(i) else return false
  every y in 0..plane.rows {
    (was, now) = (plane.bordered_row_in(before, y), plane.bordered_row_in(after, y))
    every component: Component {
      channel = layout.format.channel(component)
      if channel.plane == i {
        if Int(component) < done {
          extends(was, now, layout, component)
        } else {
          now.size == was.size and every at in 0..now.size {
            if at % channel.step == channel.first { now[at] == was[at] }
          }
        }
      }
    }
  }
}

// The picture's rows are as they were, and the border's rows above `end` repeat the nearest one.
spec fn rows_are_repeated(before: [u8], after: [u8], plane: Plane, end: Int) -> Bool {
  every y in -plane.top..plane.rows + plane.bottom {
    if y < end or 0 <= y < plane.rows {
      plane.bordered_row_in(after, y)
        == plane.bordered_row_in(before, max(0, min(y, plane.rows - 1)))
    }
  }
}

// The first few planes are filled, and the rest are untouched.
spec fn planes_are_filled(before: [u8], after: [u8], layout: Layout, done: Int) -> Bool {
  every i, plane in layout.planes {
    if i < done {
      plane_is_filled(before, after, layout, i)
    } else {
      same_rows(before, after, plane)
    }
  }
}

spec fn same_rows(before: [u8], after: [u8], plane: Plane) -> Bool {
  every y in -plane.top..plane.rows + plane.bottom {
    plane.bordered_row_in(after, y) == plane.bordered_row_in(before, y)
  }
}

proof fn other_rows_stay(before: [u8], after: [u8], plane: Plane, y: Int) {
  require plane.end_byte() <= before.size,
    after.size == before.size,
    -plane.top <= y < plane.rows + plane.bottom
  require every at in 0..after.size {
    after[at] == before[at]
      or plane.at(-plane.left, y) <= at < plane.at(plane.row_size + plane.right, y)
  }

  claim same_outside(before, after, plane)
  claim every z in -plane.top..plane.rows + plane.bottom {
    if z != y {
      plane.bordered_row_in(after, z) == plane.bordered_row_in(before, z)
    }
  }
}

proof fn one_more_plane(original: [u8], before: [u8], after: [u8], layout: Layout, i: Size) {
  require i < layout.planes.size, layout.size <= original.size, before.size == original.size
  require planes_are_filled(original, before, layout, i)
  require same_outside(before, after, layout.planes[i]), plane_is_filled(before, after, layout, i)

  claim planes_are_filled(original, after, layout, i + 1)

  prove every at in 0..after.size {
    after[at] == before[at] or layout.planes[i].first_byte() <= at < layout.planes[i].end_byte()
  }

  prove every j, plane in layout.planes {
    if j != i { same_rows(before, after, plane) }
  }
}
