// Writes one page, a tick at a time.
import ./block { Stroke }
import ./brush { Brush }
import ./layout { Layout }
import ./pacing { Pacer, Touch }
import ./stone { Column, Patch, Row, Stone }
import ./trail { Dab, Length }
import ./weather { Weather, fiercest_rate }

// Larger characters get a larger brush. It holds this many drops for each cell of a syllable,
// which is enough for the longest stroke at its wettest.
const capacity_per_cell = 40_000.0

// A stroke's rim doesn't shrink with its syllable, so smaller syllables than this share its brush.
// It needn't match any size in pixels.stet. test/page_check.stet shows whether it's large enough.
const least_brush_side = 27.0

// What the brush has decided about a stroke. It dips, if it has to, then moves there, then draws.
pub data Plan { touch: Touch, steps: List<List<Dab>>, dip_ticks: Size, lift_ticks: Size }

pub type Writing {
  pub readonly patch: Patch,
  pub readonly strokes: List<Stroke>,
  pub readonly brush: Brush,
  // How many strokes are done, and how many steps of the next. `step` is 0 between strokes.
  pub readonly finished: Size = 0,
  pub readonly step: Size = 0,
  // It's none once the page is whole.
  pub readonly plan: Plan?,
  // The number of steps in each stroke.
  lengths: List<Length>,
  pacer: Pacer,
  // The plans of the strokes that are done.
  drawn: ProofOnly<List<Plan>> = proof_only([]),
}
  claim @finished <= @lengths.size and (@plan is none) == (@finished == @lengths.size)
  claim if @plan is some(plan) { @step < plan.steps.size == @lengths[@finished] }

  // The plan is for the next stroke, from end to end.
  claim @lengths.size == @strokes.size
  claim every index, stroke in @strokes {
    if trail.step_count(stroke) returns count { @lengths[index] == count }
  }
  claim if @plan is some(plan) {
    is_plan_for(plan, @strokes[@finished], @lengths[@finished], @patch)
  }

  // So was the plan of each one before it.
  claim @drawn.size == @finished
  claim every index, plan in @drawn { is_plan_for(plan, @strokes[index], @lengths[index], @patch) }

  // The brush has enough water for the rest of the stroke, or will have once it has dipped.
  claim if @plan is some(plan) {
    water_for(plan.steps[@step..], plan.touch)
      <= if plan.dip_ticks > 0 { @brush.capacity } else { @brush.held }
  }

  // Once a stroke has begun, nothing is left to do but draw it.
  claim if @step > 0 {
    @plan is some(plan) and plan.dip_ticks == 0 and plan.lift_ticks == 0
  }

  // The reserve never runs out, and is enough to finish in any weather.
  claim 0 <= @pacer.reserve <= pacing.rush.reserve()
  claim if @plan is some(plan) { @pacer.reserve <= plan.touch.reserve() }
  claim if @plan is some(plan) {
    @pacer.reserve
      >= fiercest_rate * (ticks_left(plan, @step) + pacing.time_to_rush(@lengths[@finished + 1..]))
  }

spec fn ticks_left(plan: Plan, step: Int) -> Int {
  plan.dip_ticks + plan.lift_ticks + (plan.steps.size - step).ceil_div(plan.touch.pace.speed)
}

spec fn is_plan_for(plan: Plan, stroke: Stroke, length: Length, patch: Patch) -> Bool {
  plan.steps == trail.of_stroke(stroke, length, plan.touch.spread(), patch)
}

// Whether the film is at least this deep all along the middle of these steps.
spec fn is_as_deep(stone: Stone, steps: [List<Dab>], depth: Int) -> Bool {
  every dabs in steps {
    every dab in dabs {
      if dab.share >= trail.full_share { stone.at(dab.x, dab.y).film >= depth }
    }
  }
}

// Whether all that has been written would still be legible after losing the reserve, less what has
// been `lost` since the brush last counted.
pub spec fn Writing.agrees_with(self, stone: Stone, lost: Int) -> Bool {
  depth = pacing.legible_depth + @pacer.reserve - lost
  (every plan in @drawn { is_as_deep(stone, plan.steps, depth) })
    and (if @plan is some(plan) { is_as_deep(stone, plan.steps[..@step], depth) })
}

// Whether every stroke of the page, from its first step to its last, is legible on the stone.
pub spec fn Writing.is_all_legible_on(self, stone: Stone) -> Bool {
  plans = if @plan is some(plan) { @drawn + [plan] } else { @drawn }
  plans.size == @strokes.size
    and every plan in plans { is_as_deep(stone, plan.steps, pacing.legible_depth) }
}

spec fn water_for(steps: [List<Dab>], touch: Touch) -> Int {
  steps.sum(dabs => dabs.sum(dab => dab.drops(touch.depth())))
}

// Whether it has yet to write the page's strokes, in turn, and no others.
pub spec fn Writing.is_start_of(self, page: Layout) -> Bool {
  identical(@strokes, page.strokes()) and @patch == page.patch and @finished == 0 and @step == 0
}

pub fn Writing.new(page: Layout, sky: Weather) -> Writing {
  claim result.is_start_of(page) and result.pacer.lowest_sun == sky.sun
  claim every stone: Stone { result.agrees_with(stone, 0) }

  strokes = page.strokes()
  lengths = strokes.map(stroke => trail.step_count(stroke))
  var pacer = Pacer.new(sky)
  if lengths.is_empty() or not pacing.can_finish(lengths, pacer.reserve) {
    panic("a page has at least one stroke, and few enough to rush through")
  }

  side = max(page.squares[0].rect.width(), least_brush_side)
  capacity = (capacity_per_cell * side.powi(2)).to_int()
  brush = Brush.new(capacity else panic("a layout is finite"))
  plan = plan_next(edit pacer, strokes, lengths, sky, page.patch, brush)
  prove pacing.time_to_rush(lengths[1..]) >= 0  // Without this, the proof takes half a minute.
  Writing { patch: page.patch, strokes, brush, plan, lengths, pacer }
}

// Plans the first of the strokes that are left.
fn plan_next(
  edit pacer: Pacer,
  strokes: [Stroke],
  lengths: [Length],
  sky: Weather,
  patch: Patch,
  brush: Brush,
) -> Plan {
  plan_stroke(strokes[0], lengths[0], pacer.next_touch(lengths, sky), patch, brush)
}

// The brush dips first if it hasn't enough for the whole stroke.
fn plan_stroke(stroke: Stroke, length: Length, touch: Touch, patch: Patch, brush: Brush) -> Plan {
  claim water_for(result.steps, touch)
    <= if result.dip_ticks > 0 { brush.capacity } else { brush.held }

  steps = trail.of_stroke(stroke, length, touch.spread(), patch)
  needed = steps.sum(dabs => dabs.sum(dab => dab.drops(touch.depth())))
  if needed > brush.capacity { panic("one dip is enough for any stroke") }
  dip_ticks = if brush.held < needed { touch.pace.dip_ticks } else { 0 }
  Plan { touch, steps, dip_ticks, lift_ticks: touch.pace.lift_ticks }
}

pub fn Writing.is_whole(self) -> Bool { @plan is none }

// `sky` is the weather that's drying the stone during this tick.
pub fn Writing.tick(edit self, edit stone: Stone, sky: Weather) {
  // The brush never lays down more water than it holds, and it loses all that it lays.
  claim stone.water() - (old stone).water() == max(old @brush.held - @brush.held, 0)

  // It takes up water only between strokes.
  claim if @brush.held > old @brush.held { old @step == 0 and @step == 0 }

  // It goes on with a stroke until that ends, and then takes the next.
  claim (@finished == old @finished and @step >= old @step)
    or (@finished == old @finished + 1 and @step == 0 and (old self).is_at_last_steps())

  // It never stands still.
  claim (old self).is_whole() or @is_further_on_than(old self)

  // Unless it's dipping or on its way to a stroke, it lays the next steps with all of their water.
  claim if old @plan is some(plan) and plan.dip_ticks == 0 and plan.lift_ticks == 0 {
    spec end = min(old @step + plan.touch.pace.speed, plan.steps.size)
    old @brush.held - @brush.held == water_for(plan.steps[old @step..end], plan.touch)
      and (@step == end or (end == plan.steps.size and @finished == old @finished + 1))
  }

  // Water falls only on the cells of the stroke that it's on, and so only in the page's patch.
  claim every x: Column, y: Row {
    if stone.at(x, y) != (old stone).at(x, y) {
      old @plan is some(plan) and plan.wets(x, y) and @patch.holds(x, y)
    }
  }

  // If the stone has lost no more than the weather takes, the brush's count stays true of it.
  claim if (old self).agrees_with(old stone, sky.rate()) and not (old self).is_whole() {
    @agrees_with(stone, 0)
  }

  // So the whole page is legible at the tick when it's finished.
  claim if (old self).agrees_with(old stone, sky.rate())
      and not (old self).is_whole()
      and @is_whole() {
    (old self).is_all_legible_on(stone)
  }

  // While the sun is above 2, and higher than earlier in the page, no new stroke is a slow one.
  claim @pacer.lowest_sun == min(old @pacer.lowest_sun, sky.sun)
  claim if sky.sun > 2 and sky.sun > old @pacer.lowest_sun and @finished > old @finished {
    if @plan is some(plan) { plan.touch.pace is not :slow }
  }

  claim identical(@strokes, old @strokes) and @patch == old @patch

  @pacer.lowest_sun = min(@pacer.lowest_sun, sky.sun)
  edit plan = @plan else return
  @pacer.reserve -= sky.rate()
  if plan.dip_ticks > 0 {
    plan.dip_ticks -= 1
    @brush.soak(plan.dip_ticks)
    return
  }

  if plan.lift_ticks > 0 {
    plan.lift_ticks -= 1
    return
  }

  end = min(@step + plan.touch.pace.speed, plan.steps.size)
  draw(edit @brush, edit stone, plan, @step, end)
  @step = end
  if end < plan.steps.size { return }

  @drawn = proof_only(@drawn + [plan])
  (@finished, @step, @plan) = (@finished + 1, 0, none)
  if @finished < @lengths.size {
    @plan =
      plan_next(edit @pacer, @strokes[@finished..], @lengths[@finished..], sky, @patch, @brush)
  }
}

// Lays the steps of a stroke from `first` up to `end`.
fn draw(edit brush: Brush, edit stone: Stone, plan: Plan, first: Size, end: Size) {
  proved require first <= end <= plan.steps.size
  proved require water_for(plan.steps[first..], plan.touch) <= brush.held

  claim old brush.held - brush.held == water_for(plan.steps[first..end], plan.touch)
  claim water_for(plan.steps[end..], plan.touch) <= brush.held <= old brush.held
  claim is_as_deep(stone, plan.steps[first..end], plan.touch.depth())
  claim stone.has_lost_at_most(0, old stone)
  claim every x: Column, y: Row { plan.wets(x, y) or stone.at(x, y) == (old stone).at(x, y) }

  dabs = plan.steps[first..end].flat_map(step => step)
  proof sum_by_pieces(dabs, plan.steps[first..end], dab => dab.drops(plan.touch.depth()))
  prove water_for(plan.steps[first..], plan.touch)
    == water_for(plan.steps[first..end], plan.touch) + water_for(plan.steps[end..], plan.touch)
  prove water_for(plan.steps[end..], plan.touch) >= 0
  prove every dab in dabs {
    any step in plan.steps { step.has(dab) }
  }

  prove every x: Column, y: Row {
    if trail.has_cell(dabs, x, y) { plan.wets(x, y) }
  }

  brush.lay(edit stone, dabs, plan.touch.depth())
}

spec fn Plan.wets(self, x: Int, y: Int) -> Bool {
  any dabs in @steps { trail.has_cell(dabs, x, y) }
}

pub spec fn Writing.is_at_last_steps(self) -> Bool {
  @plan is some(plan) and @step + plan.touch.pace.speed >= plan.steps.size
}

pub spec fn Writing.is_further_on_than(self, earlier: Writing) -> Bool {
  if @finished != earlier.finished { return @finished == earlier.finished + 1 }
  @plan is some(plan)
    and earlier.plan is some(was)
    and ticks_left(plan, @step) < ticks_left(was, earlier.step)
}
