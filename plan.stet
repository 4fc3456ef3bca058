// Divides a pipeline into the fewest stretches that can each share a buffer.
//
// Stages that can share a buffer still can when some of them leave. So nothing is lost by making
// each stretch as long as possible, and one pass from the first stage finds the fewest.

import ./format { Format }
import ./layout { Layout, Side, Stride }
import ./stage { Demands, Stage, meets, satisfies }

must not panic

// The stages in start..end, which pass one buffer along.
pub type Stretch {
  pub readonly start: Size,
  pub readonly end: Size,
  pub readonly layout: Layout,
  // Offsets count from the buffer's start. For its rows to be aligned in memory, the buffer's
  // address has to be a multiple of this.
  pub readonly buffer_alignment: Stride,
}

// The stretches are in the pipeline's order, with one copy between each and the next.
pub type Plan { pub readonly stage_count: Size, pub readonly stretches: List<Stretch> }
  claim cover(@stretches, @stage_count)

// A stage that couldn't take the picture even with a buffer to itself.
pub data Unusable { index: Size, name: Text }

Unusable is Shown {
  fn text(self) -> Text {
    "stage {@index} ({@name}) accepts no format whose rows fit in its largest stride"
  }
}

pub fn Plan.new(stages: [Stage], width: Side, height: Side) -> Plan fails Unusable {
  claim if succeeds {
    result.stage_count == stages.size
      and every stretch in result.stretches { serves(stretch, stages, width, height) }
  }

  stretches = divide(stages, width, height)
  Plan { stage_count: stages.size, stretches }
}

pub fn Plan.copies(self) -> Size { max(@stretches.size - 1, 0) }

// Returns the layout that a stage receives.
pub fn Plan.layout_for(self, stage: Size) -> read Layout {
  require stage < @stage_count

  claim any stretch in @stretches {
    stretch.start <= stage < stretch.end and stretch.layout == result
  }

  var at = 0
  while @stretches[at].end <= stage {
    invariant 0 <= at < @stretches.size and @stretches[at].start <= stage
    decreases @stretches.size - at

    at += 1
  }

  @stretches[at].layout
}

fn divide(stages: [Stage], width: Side, height: Side) -> List<Stretch> fails Unusable {
  claim if succeeds {
    cover(result, stages.size)
      and every stretch in result { serves(stretch, stages, width, height) }
  }

  var stretches = List<Stretch>(), start: Size = 0
  while start < stages.size {
    invariant start <= stages.size and cover(stretches, start)
    invariant every stretch in stretches { serves(stretch, stages, width, height) }
    decreases stages.size - start

    stretch = longest_stretch(stages, start, width, height)
      else fail Unusable { index: start, name: stages[start].name }
    start = stretch.end
    stretches.push(stretch)
  }

  stretches
}

// Of the formats that reach equally far, this takes the one that the first stage lists first.
fn longest_stretch(stages: [Stage], start: Size, width: Side, height: Side) -> Stretch? {
  require start < stages.size

  claim if result is some(stretch) {
    stretch.start == start and serves(stretch, stages, width, height)
  }

  var best: Stretch? = none
  for format in stages[start].accepts {
    invariant if best is some(stretch) {
      stretch.start == start and serves(stretch, stages, width, height)
    }

    stretch = longest_in(format, stages, start, width, height) else continue
    if stretch.end > (best?.end else start) { best = stretch }
  }

  best
}

fn longest_in(format: Format, stages: [Stage], start: Size, width: Side, height: Side) -> Stretch? {
  require start < stages.size

  claim if result is some(stretch) {
    stretch.start == start and serves(stretch, stages, width, height)
  }

  var longest: Stretch? = none, demands = Demands {}
  for at in start..stages.size {
    invariant if longest is some(stretch) {
      stretch.start == start and serves(stretch, stages, width, height)
    }

    invariant every i in start..at {
      stages[i].accepts.has(format) and demands.alignment % stages[i].row_alignment == 0
    }

    invariant every layout: Layout {
      if layout.format == format {
        satisfies(layout, demands) == can_share(layout, stages, start, at)
      }
    }

    if not stages[at].accepts.has(format) { break }
    demands = demands.joined_by(stages[at]) else break
    layout = demands.layout(format, width, height) else break
    longest = Stretch { start, end: at + 1, layout, buffer_alignment: demands.alignment }
  }

  longest
}

// The claims above are written in these terms.

// Each of the first `count` stages is in just one stretch.
spec fn cover(stretches: [Stretch], count: Int) -> Bool {
  (stretches.last()?.end else 0) == count and every i, stretch in stretches {
    stretch.start < stretch.end and stretch.start == if i == 0 { 0 } else { stretches[i - 1].end }
  }
}

spec fn serves(stretch: Stretch, stages: [Stage], width: Side, height: Side) -> Bool {
  stretch.start < stretch.end <= stages.size
    and stretch.layout.width == width
    and stretch.layout.height == height
    and can_share(stretch.layout, stages, stretch.start, stretch.end)
    and every i in stretch.start..stretch.end {
      stretch.buffer_alignment % stages[i].row_alignment == 0
    }
}

spec fn can_share(layout: Layout, stages: [Stage], start: Size, end: Size) -> Bool {
  end <= stages.size and every i in start..end { meets(layout, stages[i]) }
}
