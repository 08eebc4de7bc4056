// What the screen shows, and what each key does.
import colors { ColorSupport }
import unicode
import zone { LocalTime }
import extra/term_ui as ui
import extra/tui { Style }
import ./brush { Brush }
import ./petals { Petals }
import ./picture
import ./sight { Sight }
import ./studio { Studio }
import ./watch { InForce }
import ./weather { Level, max_level }
import ./writing { Writing }

const gauge_width = 10

// The widest caption that leaves room for the usual gaps on 80 columns. Only ten words of one
// syllable and a mark are wider.
const roomy_caption = 29

pub type Scene {
  studio: Studio,
  sight: Sight,
  petals: Petals = Petals.new(),
  // It's none if there's no file of notices.
  in_force: InForce? = none,
}

pub fn Scene.new(take studio: Studio) -> Scene { Scene { sight: Sight.of(studio.stone), studio } }

// Takes up the file's notices, unless the studio has these already.
pub fn Scene.follow(edit self, take latest: InForce) {
  claim @in_force == old latest
  claim if old @in_force?.edition == (old latest).edition {
    @studio.turns == old @studio.turns
  } else {
    @studio.turns.notices == (old latest).file.notices and @studio.turns.turn == 0
  }

  if @in_force?.edition != latest.edition { @studio.change_notices(latest.file.notices) }
  @in_force = latest
}

fn Scene.tick(edit self, now: LocalTime) {
  @studio.tick(now)
  @sight.catch_up(@studio.stone)
  @petals.blow(@studio.weather.breeze)
}

pub fn show(edit scene: Scene, now: LocalTime, palette: ColorSupport) {
  // If the terminal falls behind, ticks are skipped for the brush and the weather alike.
  if ui.every("tick", weather.tick) { scene.tick(now) }
  handle_keys(edit scene.studio)

  studio = scene.studio
  ui.canvas(
    (edit frame) => picture.draw(edit frame, scene.sight, scene.petals, studio.weather, palette)
  )
  gap = if unicode.display_width(studio.caption) <= roomy_caption { 2 } else { 1 }
  ui.row(gap: gap, padding: (1, 0), () => {
    ui.label(studio.caption, style: Style { bold: true })
    if studio.writing is some(writing) {
      ui.label(activity(writing))
      ui.label("brush {gauge(writing.brush)}", align: :right, width: :fill)
    } else {
      ui.label("waiting for the stone to dry")
    }
  })

  // A row of its own would take the stone below the size that its strokes need.
  ui.row(gap: 2, padding: (1, 0), () => {
    if scene.in_force is some(in_force) and in_force.problem is some(problem) {
      ui.label(warning(problem), style: Style { bold: true, reverse: true })
    }

    ui.label(controls(studio, has_file: scene.in_force is not none), width: :fill)
  })
}

// On 80 columns, the keys leave room for 23 characters.
fn warning(problem: watch.Problem) -> Text {
  match problem {
    :unreadable(_) => "file can't be read"
    :too_large => "file is too large"
    :bad_line(bad) => "file line {bad.number} is bad"
  }
}

fn handle_keys(edit studio: Studio) {
  edit sky = studio.weather
  if ui.is_pressed(:up) { sky.sun = weather.raised(sky.sun) }
  if ui.is_pressed(:down) { sky.sun = weather.lowered(sky.sun) }
  if ui.is_pressed(:right) { sky.breeze = weather.raised(sky.breeze) }
  if ui.is_pressed(:left) { sky.breeze = weather.lowered(sky.breeze) }

  // A Korean keyboard sends ㅅ and ㅂ for the same two keys.
  if ui.is_pressed(:char('t')) or ui.is_pressed(:char('ㅅ')) { studio.toggle_telling_time() }
  if ui.is_pressed(:char('q')) or ui.is_pressed(:char('ㅂ')) { ui.quit() }
}

fn activity(writing: Writing) -> Text {
  plan = writing.plan else return ""
  if plan.dip_ticks > 0 { return "dipping" }
  letter = writing.strokes[writing.finished].letter.symbol()
  "writing {letter}, {plan.touch.pace.name} and {weight(plan.touch.pressure)}"
}

table weight(pressure: Int) -> Str {
  1..=7  => "light"
  8..=15 => "firm"
  else   => "heavy"
}

fn gauge(brush: Brush) -> Text {
  full = (brush.held * gauge_width).ceil_div(brush.capacity)
  "█".repeat(full) + "░".repeat(gauge_width - full)
}

fn controls(studio: Studio, has_file: Bool) -> Text {
  switch = if studio.turns.notices.is_empty() and not has_file {
    ""
  } else if studio.turns.tells_time {
    if has_file { "t notice next   " } else { "t phrase next   " }
  } else {
    "t time next   "
  }

  "↓↑ sun {dots(studio.weather.sun)}   ←→ breeze {dots(studio.weather.breeze)}   {switch}q quit"
}

fn dots(level: Level) -> Text { "●".repeat(level) + "○".repeat(max_level - level) }
