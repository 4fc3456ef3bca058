// Divides a pipeline into the fewest stretches that can each share a buffer.
//
// Stages that can share a buffer still can when some of them leave. So nothing is lost by making
// each stretch as long as possible, and one pass from the first stage finds the fewest.

part proofs/plan

import ./demands { Demands, is_no_wider, satisfies }
import ./format { Format, Sampling, has_detail }
import ./layout { BufferAlignment, CropError, Layout, Rect, Side, allows_crop, has_whole_strides }
import ./stage { Stage, meets }

must not panic

// The stages in start..end, which pass one buffer along.
pub type Stretch {
  pub readonly start: Size,
  pub readonly end: Size,
  pub readonly layout: Layout,
  // Offsets count from the buffer's start. For its rows and planes to be aligned in memory, the
  // buffer's address has to be a multiple of this.
  pub readonly buffer_alignment: BufferAlignment,
}

// The stretches are in the pipeline's order, with one copy between each and the next.
pub type Plan {
  pub readonly width: Side,
  pub readonly height: Side,
  pub readonly stage_count: Size,
  pub readonly stretches: List<Stretch>,
  pub readonly arriving: Format?,  // The format that frames arrive in, if the plan was told it.
} where (stretches.last()?.end else 0) == stage_count
  claim cover(@stretches, @stage_count)

// A stage that couldn't take the picture even with a buffer to itself.
pub data Unusable { index: Size, name: Text }

Unusable is Shown {
  fn text(self) -> Text {
    "stage {@index} ({@name}) accepts no format in which its demands can be met"
  }
}

// Finds layouts that need the fewest copies. If several plans do, it takes one that keeps the color
// detail of the format that frames arrive in, of the first stage's favorite and of the one that the
// first stage is given, or as much of it as any of them can.
pub fn Plan.new(stages: [Stage], width: Side, height: Side, arriving: Format? = none) -> Plan
    fails Unusable {
  claim terminates
  claim if succeeds {
    result.width == width
      and result.height == height
      and result.stage_count == stages.size
      and result.arriving == arriving
      and every stretch in result.stretches { serves(stretch, stages, width, height) }
  }

  claim if succeeds {
    every i, stage in stages { meets(result.layout_for(i), stage) }
  }

  // No way of giving each stage a layout needs fewer copies.
  claim every rival: List<Layout> {
    if succeeds and suits(rival, stages, width, height) {
      result.copies() <= changes(rival, rival.size)
    }
  }

  // No way that needs as few keeps more of the color detail that the pipeline starts with.
  claim every rival: List<Layout>, detail: Sampling {
    if succeeds
        and is_wanted(detail, arriving, stages, result.stretches)
        and suits(rival, stages, width, height)
        and changes(rival, rival.size) <= result.copies()
        and layouts_have_detail(rival, detail) {
      every stretch in result.stretches { has_detail(stretch.layout.format.sampling, detail) }
    }
  }

  // It's refused only if there's no way at all.
  claim if fails Unusable(stage) { is_at_fault(stage, stages, width, height) }

  var stretches = divide(stages, width, height)

  // Detail that's wanted and missing is added if that costs no copy. This goes from less to more,
  // since adding some can give the first stage a format that has more still. A first stretch that
  // has the detail already comes out the same.
  for detail in [Sampling.yuv422, :yuv444] {
    if wants_detail(detail, arriving, stages, stretches)
        and not stretches.all(stretch => stretch.layout.format.sampling.has_detail(detail)) {
      // If this much can't be had, nor can more.
      stretches = divide_with_detail(stages, width, height, detail, stretches.size) else break
    }
  }

  Plan { width, height, stage_count: stages.size, stretches, arriving }
}

// Returns the number of copies that each frame goes through between the stages.
pub fn Plan.copies(self) -> Size {
  // It leaves none out. `Plan.new` claims that no layouts need fewer, so it adds none either.
  claim every given: List<Layout> {
    if hands_out(@stretches, given) { changes(given, given.size) <= result }
  } by {
    if not @stretches.is_empty() {
      changes_only_between(@stretches, given, @stretches.size - 1, given.size)
    }
  }

  max(@stretches.size - 1, 0)
}

// Whether any copy goes to a format with fewer color samples, even one from the arriving format.
pub fn Plan.loses_color(self) -> Bool {
  spec loses_on_arrival = @arriving is some(format)
    and @stretches.first() is some(first)
    and not has_detail(first.layout.format.sampling, format.sampling)
  claim result
    == (loses_on_arrival or any i in 1..@stretches.size {
      not has_detail(@stretches[i].layout.format.sampling, @stretches[i - 1].layout.format.sampling)
    })

  // No stage gets less color than arrived without its saying so.
  claim if not result and @arriving is some(format) {
    every stretch in @stretches { has_detail(stretch.layout.format.sampling, format.sampling) }
  }

  var previous = @arriving
  for stretch in @stretches {
    format = stretch.layout.format
    if previous is some(source) and not format.sampling.has_detail(source.sampling) { return true }
    previous = format
  }

  false
}

// Returns the layout that a stage receives.
pub fn Plan.layout_for(self, stage: Size) -> read Layout {
  require stage < @stage_count

  claim terminates
  claim any stretch in @stretches {
    stretch.start <= stage < stretch.end and stretch.layout == result
  }

  @stretches[@stretches.partition_point(stretch => stretch.end <= stage)].layout
}

// Checks that a crop is inside the picture, and could be made at every stage.
pub fn Plan.check_crop(self, rect: Rect) fails CropError {
  claim succeeds
    == (rect.is_inside(@width, @height)
      and every stretch in @stretches { allows_crop(stretch.layout, rect) })

  rect.check_inside(@width, @height)
  for stretch in @stretches { stretch.layout.check_crop(rect) }
}

// Whether frames arrive with this much color detail, or the first stage favors it or is given it.
fn wants_detail(
  detail: Sampling,
  arriving: Format?,
  stages: [Stage],
  stretches: [Stretch],
) -> Bool {
  claim result == is_wanted(detail, arriving, stages, stretches)

  favorite = stages.first()?.accepts.first()
  given = stretches.first()?.layout.format
  [arriving, favorite, given].any(
    source => source is some(format) and format.sampling.has_detail(detail)
  )
}

// Like `divide`, in formats that have this much color detail. Returns none if that would take more
// than `max_stretches`, or if some stage can use no such format.
fn divide_with_detail(
  stages: [Stage],
  width: Side,
  height: Side,
  detail: Sampling,
  max_stretches: Size,
) -> List<Stretch>? {
  claim if result is some(stretches) {
    stretches.size <= max_stretches
      and cover(stretches, stages.size)
      and every stretch in stretches { serves(stretch, stages, width, height) }
  }

  claim if result is some(stretches) {
    every stretch in stretches { has_detail(stretch.layout.format.sampling, detail) }
  } by {
    prove meets(stretch.layout, stages[stretch.start].with_detail(detail))
  }

  claim every rival: List<Layout> {
    if suits(rival, stages, width, height) and layouts_have_detail(rival, detail) {
      if result is some(stretches) {
        stretches.size - 1 <= changes(rival, rival.size)
      } else {
        max_stretches <= changes(rival, rival.size)
      }
    }
  }

  narrowed = stages.map(stage => stage.with_detail(detail))
  stretches = divide(narrowed, width, height) catch _ { return none }
  if stretches.size > max_stretches { return none }
  stretches
}

fn divide(stages: [Stage], width: Side, height: Side) -> List<Stretch> fails Unusable {
  claim if succeeds {
    cover(result, stages.size)
      and every stretch in result { serves(stretch, stages, width, height) }
  }

  claim every rival: List<Layout> {
    if succeeds and suits(rival, stages, width, height) {
      result.size - 1 <= changes(rival, rival.size)
    }
  }

  claim if fails Unusable(stage) { is_at_fault(stage, stages, width, height) }

  var stretches = List<Stretch>(), start: Size = 0
  while start < stages.size {
    // The stages before `start` are settled.
    invariant start <= stages.size and cover(stretches, start)

    // A rival has had to change its layout once for each of our stretches, since none of them could
    // take in the stage after it.
    invariant every rival: List<Layout> {
      if suits(rival, stages, width, height) {
        if start < stages.size {
          stretches.size <= changes(rival, start + 1)
        } else {
          stretches.size - 1 <= changes(rival, start)
        }
      }
    }

    decreases stages.size - start

    stretch = longest_stretch(stages, start, width, height)
      else fail Unusable { index: start, name: stages[start].name }
    prove every rival: List<Layout> {
      if suits(rival, stages, width, height) {
        if stretch.end < stages.size {
          changes(rival, start + 1) < changes(rival, stretch.end + 1)
        } else {
          changes(rival, start + 1) <= changes(rival, stretch.end)
        }
      }
    } by {
      stays_the_same(rival, start, min(stretch.end + 1, stages.size))
    }

    start = stretch.end
    stretches.push(stretch)
  }

  stretches
}

// Of the formats that reach equally far, this takes the one that the first stage lists first.
fn longest_stretch(stages: [Stage], start: Size, width: Side, height: Side) -> Stretch? {
  require start < stages.size

  claim if result is some(stretch) {
    stretch.start == start and serves(stretch, stages, width, height)
  }

  // This follows from the claim above. It's short enough for a package's users to be shown, without
  // running the prover, that `divide` ends.
  claim if result is some(stretch) { stretch.end > start }

  claim if end_of(result, start) < stages.size {
    cannot_share(stages, start, end_of(result, start) + 1, width, height)
  }

  var best: Stretch? = none
  for i, format in stages[start].accepts {
    invariant every tried in stages[start].accepts[..i] {
      reaches_no_further(tried, stages, start, end_of(best, start), width, height)
    }

    invariant if best is some(stretch) {
      stretch.start == start and serves(stretch, stages, width, height)
    }

    stretch = longest_in(format, stages, start, width, height) else continue
    if stretch.end > (best?.end else start) { best = stretch }
  }

  best
}

fn longest_in(format: Format, stages: [Stage], start: Size, width: Side, height: Side) -> Stretch? {
  require start < stages.size

  claim if result is some(stretch) {
    stretch.start == start and serves(stretch, stages, width, height)
  }

  claim reaches_no_further(format, stages, start, end_of(result, start), width, height)

  var demands = Demands {}, end = start
  while end < stages.size and stages[end].accepts.has(format) {
    invariant every i in start..end {
      stages[i].accepts.has(format)
        and demands.row_alignment % stages[i].row_alignment == 0
        and demands.plane_alignment % stages[i].plane_alignment == 0
    }

    invariant end == start or demands.strides(format, width, height) is not none

    invariant every layout: Layout {
      if layout.holds(format, width, height) {
        satisfies(layout, demands) == can_share(layout, stages, start, end)
      }
    }

    decreases stages.size - end

    joined = demands.joined_by(stages[end], height) else break
    if joined.strides(format, width, height) is none { break }
    (demands, end) = (joined, end + 1)
  }

  if end == start { return none }
  layout = try demands.layout(format, width, height)
  Stretch { start, end, layout, buffer_alignment: demands.buffer_alignment() }
}

// The claims above are written in these terms.

// Each of the first `count` stages is in just one stretch.
spec fn cover(stretches: [Stretch], count: Int) -> Bool {
  (stretches.last()?.end else 0) == count and every i, stretch in stretches {
    stretch.start < stretch.end and stretch.start == if i == 0 { 0 } else { stretches[i - 1].end }
  }
}

spec fn serves(stretch: Stretch, stages: [Stage], width: Side, height: Side) -> Bool {
  stretch.start < stretch.end <= stages.size
    and stretch.layout.width == width
    and stretch.layout.height == height
    and can_share(stretch.layout, stages, stretch.start, stretch.end)
    and has_whole_strides(stretch.layout)
    and has_least_strides(stretch.layout, stages, stretch.start, stretch.end)
    and every i in stretch.start..stretch.end {
      stretch.buffer_alignment % stages[i].row_alignment == 0
        and stretch.buffer_alignment % stages[i].plane_alignment == 0
    }
}

// No layout in the same format that these stages can share has a smaller stride, in any plane.
spec fn has_least_strides(layout: Layout, stages: [Stage], start: Int, end: Int) -> Bool {
  every other: Layout {
    if other.holds(layout.format, layout.width, layout.height)
        and can_share(other, stages, start, end) {
      is_no_wider(layout, other)
    }
  }
}

spec fn can_share(layout: Layout, stages: [Stage], start: Int, end: Int) -> Bool {
  0 <= start and end <= stages.size and every i in start..end { meets(layout, stages[i]) }
}

// No layout for a picture of this size suits all of the stages in start..end.
spec fn cannot_share(stages: [Stage], start: Int, end: Int, width: Side, height: Side) -> Bool {
  0 <= start < end <= stages.size and every layout: Layout {
    not (layout.width == width
      and layout.height == height
      and can_share(layout, stages, start, end))
  }
}

// The stage with this index has this name, and can use no layout at all.
spec fn is_at_fault(stage: Unusable, stages: [Stage], width: Side, height: Side) -> Bool {
  cannot_share(stages, stage.index, stage.index + 1, width, height)
    and stage.name == stages[stage.index].name
}

// There's a layout for each stage, which meets its demands.
spec fn suits(layouts: [Layout], stages: [Stage], width: Side, height: Side) -> Bool {
  layouts.size == stages.size and every i, layout in layouts {
    layout.width == width and layout.height == height and meets(layout, stages[i])
  }
}

// Frames arrive with this much color detail, or the first stage favors it or is given it.
spec fn is_wanted(
  detail: Sampling,
  arriving: Format?,
  stages: [Stage],
  stretches: [Stretch],
) -> Bool {
  (arriving is some(format) and has_detail(format.sampling, detail))
    or (stages.first()?.accepts.first() is some(favorite) and has_detail(favorite.sampling, detail))
    or (stretches.first() is some(first) and has_detail(first.layout.format.sampling, detail))
}

spec fn layouts_have_detail(layouts: [Layout], detail: Sampling) -> Bool {
  every layout in layouts { has_detail(layout.format.sampling, detail) }
}

// These are the layouts that the stretches give to their stages.
spec fn hands_out(stretches: [Stretch], layouts: [Layout]) -> Bool {
  cover(stretches, layouts.size) and every stretch in stretches {
    stretch.end <= layouts.size
      and every i in stretch.start..stretch.end { layouts[i] == stretch.layout }
  }
}

// How often the layout changes from one stage to the next, among the first `count` stages.
spec fn changes(layouts: [Layout], count: Int) -> Int {
  claim result >= 0

  if count < 2 or count > layouts.size { return 0 }
  changes(layouts, count - 1) + if layouts[count - 1] == layouts[count - 2] { 0 } else { 1 }
}
