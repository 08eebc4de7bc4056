// Paints the stone on a frame of any size. Each character shows two pixels, one above the other.
import colors { ColorSupport }
import extra/tui { Color, Frame, Style }
import ./geometry { Point, Rect }
import ./petals { Petals }
import ./pixels
import ./sight { Sight }
import ./stone
import ./weather { Weather, max_level }

data Rgb { red: F64, green: F64, blue: F64 }

const stone_in_shade = Rgb { red: 150.0, green: 155.0, blue: 160.0 }
const stone_in_sun = Rgb { red: 232.0, green: 216.0, blue: 184.0 }
const soaked_stone = Rgb { red: 16.0, green: 24.0, blue: 34.0 }
const reflected_sky = Rgb { red: 70.0, green: 128.0, blue: 180.0 }
const petal_pink = Rgb { red: 250.0, green: 190.0, blue: 205.0 }

// In the stone's cells.
const petal_length = 4.4

// A pixel with any legible stroke in it is darker than this.
const barely_damp = 0.1

// Pixels this small, as on a terminal of 100 by 30, blur fewer strokes than those of 80 by 24.
const fine_pixel = 1.6

// How the water looks at a spot. Both go from 0 to 1.
data Look { darkness: F64 = 0.0, shine: F64 = 0.0 }

// A pixel as it's shown without color. One that has the middle of a stroke is never left bare.
data Ink { darkness: F64, has_stroke: Bool }

// The middle of a stroke is darker by at least this much than the stone on both sides of it.
const stroke_contrast = 0.15

// Where the stone is among the pixels. Bare paving fills the rest.
data Viewport { left: F64, top: F64, cells_per_pixel: F64 }

pub fn draw(
  edit frame: Frame,
  sight: Sight,
  petals: Petals,
  weather: Weather,
  palette: ColorSupport,
) {
  viewport = Viewport.new(frame.columns, frame.rows)
  screen = Rect { left: 0.0, top: 0.0, right: F64(frame.columns), bottom: F64(2 * frame.rows) }
  centers = petals.places().map(percent => screen.place(percent))
  for row in 0..frame.rows {
    for x in 0..frame.columns {
      upper = viewport.look(sight, x, 2 * row)
      lower = viewport.look(sight, x, 2 * row + 1)
      if palette is :true_color | :ansi256 {
        top = viewport.color(upper, centers, x, 2 * row, weather)
        bottom = viewport.color(lower, centers, x, 2 * row + 1, weather)
        style = Style { color: top.shown_in(palette), background: bottom.shown_in(palette) }
        frame.put(x, row, "▀", style)
      } else {
        (top, bottom) =
          (viewport.ink(sight, upper, x, 2 * row), viewport.ink(sight, lower, x, 2 * row + 1))
        frame.put(x, row, shading(top, bottom), Style {})
      }
    }
  }
}

// The stone is as large as fits, unless that's only a little larger than on a terminal of 80 by 24.
// Strokes are fitted to that terminal's pixels, and slightly finer ones would blur them.
fn Viewport.new(columns: Size, rows: Size) -> Viewport {
  (width, height) = (F64(columns), F64(2 * rows))
  cells_per_pixel = max(F64(stone.width) / width, F64(stone.height) / height)
  if fine_pixel < cells_per_pixel <= pixels.pixel { return Viewport.fitted(columns, rows) }
  Viewport {
    left: (F64(stone.width) - width * cells_per_pixel) / 2.0,
    top: (F64(stone.height) - height * cells_per_pixel) / 2.0,
    cells_per_pixel,
  }
}

// The same picture as on 80 by 24, with margins of whole characters.
fn Viewport.fitted(columns: Size, rows: Size) -> Viewport {
  Viewport {
    left: -margin(columns, stone.width, pixels.pixel),
    top: -margin(rows, stone.height, 2.0 * pixels.pixel),
    cells_per_pixel: pixels.pixel,
  }
}

// How many cells' worth of paving come before the stone, along one side of the frame.
fn margin(characters: Size, cells: Size, cells_per_character: F64) -> F64 {
  spare = F64(characters) - F64(cells) / cells_per_character
  (spare / 2.0).floor() * cells_per_character
}

// Averages four spots in the pixel, so that a thin stroke can't fall between two pixels.
fn Viewport.look(self, sight: Sight, x: Int, y: Int) -> Look {
  (left, top) = (2 * x, 2 * y)
  upper = @spot(sight, left, top).toward(@spot(sight, left + 1, top), 0.5)
  lower = @spot(sight, left, top + 1).toward(@spot(sight, left + 1, top + 1), 0.5)
  upper.toward(lower, 0.5)
}

// Here x and y count spots, of which there are two to a pixel each way.
fn Viewport.spot(self, sight: Sight, x: Int, y: Int) -> Look {
  side = @cells_per_pixel / 2.0
  look_at(sight, @left + (F64(x) + 0.5) * side, @top + (F64(y) + 0.5) * side)
}

// `look` is that of the pixel at x and y.
fn Viewport.ink(self, sight: Sight, look: Look, x: Int, y: Int) -> Ink {
  has_stroke = look.darkness > 0.0 and any column in 2 * x..2 * x + 2 {
    any row in 2 * y..2 * y + 2 {
      is_middle_of_stroke(step => @spot(sight, column + step, row).darkness)
        or is_middle_of_stroke(step => @spot(sight, column, row + step).darkness)
    }
  }

  Ink { darkness: look.darkness, has_stroke }
}

// Whether a spot is the darkest of a stroke that crosses a line of spots. `darkness_at` is given
// the steps from it along that line. Of two that are as dark, the first is the middle.
fn is_middle_of_stroke(darkness_at: fn(Int) -> F64) -> Bool {
  (before, here, after) = (darkness_at(-1), darkness_at(0), darkness_at(1))
  before < here
    and here >= after
    and here - min(before, darkness_at(-2)) > stroke_contrast
    and here - min(after, darkness_at(2)) > stroke_contrast
}

// Blends the four cells around a point, so that strokes stay smooth on a large terminal.
fn look_at(sight: Sight, x: F64, y: F64) -> Look {
  (left, top) = ((x - 0.5).floor(), (y - 0.5).floor())
  (across, down) = (x - 0.5 - left, y - 0.5 - top)
  (column, row) = (left.to_int_clamped(-2, stone.width), top.to_int_clamped(-2, stone.height))
  upper = look_of(sight, column, row).toward(look_of(sight, column + 1, row), across)
  lower = look_of(sight, column, row + 1).toward(look_of(sight, column + 1, row + 1), across)
  upper.toward(lower, down)
}

// A little water darkens stone a good deal, and more darkens it only slowly.
fn look_of(sight: Sight, x: Int, y: Int) -> Look {
  if not (0 <= x < stone.width and 0 <= y < stone.height) { return Look {} }
  cell = sight.at(x, y)
  if cell.water() == 0 { return Look {} }
  Look {
    darkness: 0.6 * saturation(cell.water(), 2500.0) + 0.4 * saturation(cell.water(), 25_000.0),
    shine: saturation(cell.pool, 30_000.0),
  }
}

// Rises from 0 toward 1, and is a half at `half` drops.
fn saturation(drops: Int, half: F64) -> F64 { F64(drops) / (F64(drops) + half) }

// Petals pass behind the writing, since one is large enough to hide a short stroke.
fn Viewport.color(self, look: Look, centers: [Point], x: Int, y: Int, weather: Weather) -> Rgb {
  color = stone_color(look, x, y, weather)
  if look.darkness > barely_damp { color } else { @under_petals(color, centers, x, y) }
}

fn stone_color(look: Look, x: Int, y: Int, weather: Weather) -> Rgb {
  lit = stone_in_shade.toward(stone_in_sun, F64(weather.sun) / F64(max_level))
  speckle = F64(stone.grain(x, y) + stone.grain((x + y) / 5, y / 2)) / 510.0
  dry = lit.toward(soaked_stone, 0.06 * speckle)

  // The eye takes a stroke that straddles two pixels for a paler one, so it's darkened a little.
  darkness = look.darkness * (1.3 - 0.3 * look.darkness)
  dry.toward(soaked_stone, darkness).toward(reflected_sky, look.shine)
}

// A petal is a slanted oval with a soft edge. `centers` are in pixels.
fn Viewport.under_petals(self, color: Rgb, centers: [Point], x: Int, y: Int) -> Rgb {
  radius = petal_length / 2.0 / @cells_per_pixel
  for center in centers {
    (across, down) = (F64(x) + 0.5 - center.x, F64(y) + 0.5 - center.y)
    if across.abs() > radius + 1.0 { continue }
    cover = radius + 0.5 - across.hypot(1.5 * down + 0.5 * across)
    if cover > 0.0 { return color.toward(petal_pink, min(cover, 1.0)) }
  }

  color
}

// Few of the 256 colors are near a stone's, so its shades come from their 24 grays.
fn Rgb.shown_in(self, palette: ColorSupport) -> Color {
  if palette is :true_color { return :rgb(channel(@red), channel(@green), channel(@blue)) }
  gray = 0.3 * @red + 0.6 * @green + 0.1 * @blue
  :numbered(u8(232 + (gray / 10.0).to_int_clamped(0, 23)))
}

fn channel(value: F64) -> u8 { u8(value.to_int_clamped(0, 255)) }

// Shows the water by characters alone, for a terminal with few colors or none.
fn shading(upper: Ink, lower: Ink) -> Str {
  if stands_alone(upper, lower) { return "▀" }
  if stands_alone(lower, upper) { return "▄" }
  lightest = if upper.has_stroke or lower.has_stroke { 1 } else { 0 }
  [" ", "░", "▒", "▓", "█"][((upper.darkness + lower.darkness) * 3.0).to_int_clamped(lightest, 4)]
}

// Whether one half of a character is drawn solid, and the other bare. A stroke that straddles two
// characters is half as dark in each, and a shade would smear it.
fn stands_alone(half: Ink, other: Ink) -> Bool {
  half.darkness > 0.33 and other.darkness < 0.6 * half.darkness and not other.has_stroke
}

fn mix(from: F64, to: F64, fraction: F64) -> F64 { from + (to - from) * fraction }

fn Look.toward(self, other: Look, fraction: F64) -> Look {
  Look {
    darkness: mix(@darkness, other.darkness, fraction),
    shine: mix(@shine, other.shine, fraction),
  }
}

fn Rgb.toward(self, other: Rgb, fraction: F64) -> Rgb {
  Rgb {
    red: mix(@red, other.red, fraction),
    green: mix(@green, other.green, fraction),
    blue: mix(@blue, other.blue, fraction),
  }
}
