// What the screen shows, and what each key does.
import colors { ColorSupport }
import zone { LocalTime }
import extra/term_ui as ui
import extra/tui { Style }
import ./brush { Brush }
import ./petals { Petals }
import ./picture
import ./sight { Sight }
import ./studio { Studio }
import ./weather { Level, max_level }
import ./writing { Writing }

const gauge_width = 10

pub type Scene { studio: Studio, sight: Sight, petals: Petals = Petals.new() }

pub fn Scene.new(take studio: Studio) -> Scene { Scene { sight: Sight.of(studio.stone), studio } }

fn Scene.tick(edit self, now: LocalTime) {
  @studio.tick(now)
  @sight.catch_up(@studio.stone)
  @petals.blow(@studio.weather.breeze)
}

pub fn show(edit scene: Scene, now: LocalTime, palette: ColorSupport) {
  // If the terminal falls behind, ticks are skipped for the brush and the weather alike.
  if ui.every("tick", weather.tick) { scene.tick(now) }
  handle_keys(edit scene.studio)

  studio = scene.studio
  ui.canvas(
    (edit frame) => picture.draw(edit frame, scene.sight, scene.petals, studio.weather, palette)
  )
  ui.row(gap: 2, padding: (1, 0), () => {
    ui.label(studio.caption, style: Style { bold: true })
    if studio.writing is some(writing) {
      ui.label(activity(writing))
      ui.label("brush {gauge(writing.brush)}", align: :right, width: :fill)
    } else {
      ui.label("waiting for the stone to dry")
    }
  })

  ui.row(padding: (1, 0), () => ui.label(controls(studio)))
}

fn handle_keys(edit studio: Studio) {
  edit sky = studio.weather
  if ui.is_pressed(:up) { sky.sun = weather.raised(sky.sun) }
  if ui.is_pressed(:down) { sky.sun = weather.lowered(sky.sun) }
  if ui.is_pressed(:right) { sky.breeze = weather.raised(sky.breeze) }
  if ui.is_pressed(:left) { sky.breeze = weather.lowered(sky.breeze) }

  // A Korean keyboard sends ㅅ and ㅂ for the same two keys.
  if ui.is_pressed(:char('t')) or ui.is_pressed(:char('ㅅ')) { studio.switch_text() }
  if ui.is_pressed(:char('q')) or ui.is_pressed(:char('ㅂ')) { ui.quit() }
}

fn activity(writing: Writing) -> Text {
  plan = writing.plan else return ""
  if plan.dip_ticks > 0 { return "dipping" }
  letter = writing.strokes[writing.finished].letter.symbol()
  "writing {letter}, {plan.touch.pace.name} and {weight(plan.touch.pressure)}"
}

table weight(pressure: Int) -> Str {
  1..=7  => "light"
  8..=15 => "firm"
  else   => "heavy"
}

fn gauge(brush: Brush) -> Text {
  full = (brush.held * gauge_width).ceil_div(brush.capacity)
  "█".repeat(full) + "░".repeat(gauge_width - full)
}

fn controls(studio: Studio) -> Text {
  switch = if studio.turns.notices.is_empty() {
    ""
  } else if studio.turns.tells_time {
    "t phrase next   "
  } else {
    "t time next   "
  }

  "↓↑ sun {dots(studio.weather.sun)}   ←→ breeze {dots(studio.weather.breeze)}   {switch}q quit"
}

fn dots(level: Level) -> Text { "●".repeat(level) + "○".repeat(max_level - level) }
