// Works out which cells a stroke wets, when, and how much.
import ./block { Stroke }
import ./geometry { Point }
import ./stone { Column, Patch, Row }

// The water that a stroke leaves on one cell, which is `share` of the stroke's depth. The middle of
// a stroke gets at least all of it.
pub data Dab { x: Column, y: Row, share: Share }
pub type Share = Int where 0 <= it <= 2 * full_share
pub const full_share = 256

pub fn Dab.drops(self, depth: Size) -> Size { depth * @share / full_share }

pub spec fn has_cell(dabs: [Dab], x: Int, y: Int) -> Bool {
  any dab in dabs { dab.x == x and dab.y == y }
}

// Every step of a stroke takes the same time. The brush sets off slowly and gathers speed, so a
// stroke's first steps are its shortest and wettest. These are their lengths in cells.
const first_step = 0.9
const last_step = 1.08

// No point is further than this from the center of its cell.
const half_diagonal = 0.71

// A stroke's length in steps.
pub type Length = Size where it > 0

pub fn step_count(stroke: Stroke) -> Length {
  steps = length(stroke.path) / ((first_step + last_step) / 2.0)
  (steps.ceil().to_int(0, 1000) else panic("a stroke is far longer than the stone")) + 1
}

// Returns the dabs that each of `count` steps makes. A cell gets one, from the step that wets it
// most. `spread` scales the stroke's width, and no dab falls outside `patch`.
pub fn of_stroke(stroke: Stroke, count: Length, spread: F64, patch: Patch) -> List<List<Dab>> {
  claim result.size == count
  claim every dabs in result {
    every dab in dabs { patch.holds(dab.x, dab.y) }
  }

  var wettest = Map<(Column, Row), (Size, Share)>()
  for step in 0..count {
    invariant every (x, y), _ in wettest { patch.holds(x, y) }

    for dab in footprint(tip_at(stroke, F64(step) / F64(max(count - 1, 1)), spread), patch) {
      invariant every (x, y), _ in wettest { patch.holds(x, y) }

      edit best = wettest.get_or_insert((dab.x, dab.y), (step, 0))
      if dab.share > best.1 { best = (step, dab.share) }
    }
  }

  var steps = List.filled(count, List<Dab>())
  for (x, y), (step, share) in wettest { steps[step].push(Dab { x, y, share }) }

  steps
}

// The brush's tip during one step. `dwell` is 1 where it's fastest, and more where it's slower.
data Tip { center: Point, radius: F64, dwell: F64 }

// `time` goes from 0 to 1 over the stroke.
fn tip_at(stroke: Stroke, time: F64, spread: F64) -> Tip {
  step = first_step + (last_step - first_step) * time
  along = time * (first_step + step) / (first_step + last_step)
  total = length(stroke.path)

  // The tip splays as it lands, and narrows as a tapering stroke leaves the stone.
  splay = 1.0 + 0.2 * max(1.0 - along * total / (2.5 * stroke.radius), 0.0)
  taper = if stroke.kind.tapers { 1.0 - 0.55 * along.powi(4) } else { 1.0 }
  Tip {
    center: point_at(stroke.path, along * total),
    radius: stroke.radius * spread * splay * taper,
    dwell: last_step / step,
  }
}

// The water is deepest in the middle of the tip, and thins to nothing at its rim.
fn footprint(tip: Tip, patch: Patch) -> List<Dab> {
  claim every dab in result { patch.holds(dab.x, dab.y) }

  core = max(0.3 * tip.radius, half_diagonal)
  rim = max(tip.radius, core) + 0.55
  (left, right) = cells_within(rim, tip.center.x, patch.left, patch.right)
  (top, bottom) = cells_within(rim, tip.center.y, patch.top, patch.bottom)
  var dabs = List<Dab>()
  for y in top..=bottom {
    for x in left..=right {
      distance = tip.center.distance_to(Point { x: F64(x) + 0.5, y: F64(y) + 0.5 })
      if distance >= rim { continue }
      thickness = min((rim - distance) / (rim - core), 1.0).powi(2)
      share = (F64(full_share) * thickness * tip.dwell).round().to_int(0, 2 * full_share)
      dabs.push(Dab { x, y, share: share else panic("the brush never dwells twice as long") })
    }
  }

  dabs
}

// The first and last cells within `reach` of `center`, of those from `first` to `last`.
fn cells_within(reach: F64, center: F64, first: Int, last: Int) -> (Int, Int) {
  ((center - reach).to_int_clamped(first, last), (center + reach).to_int_clamped(first, last))
}

fn length(path: [Point]) -> F64 {
  var total = 0.0
  for index in 1..path.size { total += path[index - 1].distance_to(path[index]) }
  total
}

fn point_at(path: [Point], distance: F64) -> Point {
  var left = distance
  for index in 1..path.size {
    segment = path[index - 1].distance_to(path[index])
    if left < segment { return path[index - 1].toward(path[index], left / segment) }
    left -= segment
  }

  path.last() else panic("a stroke has a path")
}
