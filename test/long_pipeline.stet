// Hands every stage of a long pipeline its layout, which shouldn't take much longer than planning.
import framebuf { Format, Plan, Stage }

// Keeping each level of color detail takes a pass over the stages, and this needs them all.
fn keeps_arriving_color() -> Bool {
  families: [List<Format>; 2] = [[:i420, :i422, :i444], [:nv12, :nv16, :nv24]]
  stages = List.filled_by(100_000, i => Stage { name: "stage", accepts: families[i % 2] })
  plan = Plan(stages, 65_536, 65_536, arriving: :nv24)
  plan.copies() == 99_999 and not plan.loses_color()
}

fn main() -> u8 {
  if not keeps_arriving_color() {
    Log.line("a long pipeline lost color or gained a copy")
    return 1
  }

  stages = List.filled_by(100_000, i => Stage { name: "stage", accepts: [Format.all[i % 2]] })
  start = Clock.monotonic()
  plan = Plan(stages, 1920, 1080)
  planned = Clock.monotonic()
  for i, stage in stages {
    if not stage.can_use(plan.layout_for(i)) {
      Log.line("stage {i} can't use its layout")
      return 1
    }
  }

  // The limit follows the machine's speed, and leaves room for a pause on a busy one.
  (planning, handing_out) = (planned - start, Clock.monotonic() - planned)
  if handing_out > planning * 10 + 500ms {
    Log.line("planning took {planning}, but handing out the layouts took {handing_out}")
    return 1
  }

  0
}
