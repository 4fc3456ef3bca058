// Why the longest stretches need the fewest copies, and why `Plan.copies` counts them all.

part of plan

spec fn end_of(stretch: Stretch?, start: Size) -> Size { stretch?.end else start }

// In this format, the stages in start..end can't share a layout with the one after them.
spec fn reaches_no_further(
  format: Format,
  stages: [Stage],
  start: Size,
  end: Size,
  width: Side,
  height: Side,
) -> Bool {
  every layout: Layout {
    not (layout.holds(format, width, height) and can_share(layout, stages, start, end + 1))
  }
}

// The count of changes never falls, and while it doesn't rise the layout is the same.
proof fn stays_the_same(layouts: [Layout], start: Int, end: Int) {
  require 0 <= start < end <= layouts.size
  claim changes(layouts, start + 1) <= changes(layouts, end)
  claim if changes(layouts, start + 1) == changes(layouts, end) {
    every i in start..end { layouts[i] == layouts[start] }
  }

  decreases end

  if end > start + 1 { stays_the_same(layouts, start, end - 1) }
}

// Up to any stage of stretch `at`, the layout has changed at most once for each earlier stretch.
proof fn changes_only_between(stretches: [Stretch], layouts: [Layout], at: Int, count: Int) {
  require hands_out(stretches, layouts), 0 <= at < stretches.size
  require stretches[at].start < count <= stretches[at].end
  claim changes(layouts, count) <= at
  decreases count

  if count - 1 > stretches[at].start {
    changes_only_between(stretches, layouts, at, count - 1)
  } else if at > 0 {
    changes_only_between(stretches, layouts, at - 1, count - 1)
  }
}
