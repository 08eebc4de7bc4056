import ./pacing
import ./stone { Stone }

// Wet from column 40 to column 119, and from row 40 to row 45.
fn stone_with_bar(drops: Size) -> Stone {
  var slab = Stone.new()
  for y in 40..46 {
    for x in 40..120 { slab.pour(x, y, drops) }
  }

  slab
}

fn drawn(slab: Stone, size: (Int, Int), palette: ColorSupport, sun: Int = 2) -> Frame {
  var frame = Frame.new(size)
  draw(edit frame, Sight.of(slab), Petals.new(), Weather { sun }, palette)
  frame
}

// The red, green and blue of the upper pixel at the middle of the bar.
fn middle_of(slab: Stone, sun: Int = 2) -> (u8, u8, u8) {
  var column = 0
  for run in drawn(slab, (80, 22), :true_color, sun).runs()[10] {
    column += run.text.char_count()
    if column > 40 and run.style.color is :rgb(red, green, blue) { return (red, green, blue) }
  }

  panic("the stone has no color")
}

test "deeper water is darker, and what the brush counts as legible is plain to see" {
  (dry, damp) = (middle_of(Stone.new()), middle_of(stone_with_bar(pacing.legible_depth)))
  expect middle_of(stone_with_bar(80_000)).1 < damp.1 < dry.1 - 50
}

test "a pool reflects the sky, and the sun warms the stone" {
  var crossed = stone_with_bar(40_000)
  for (x, y) in [(80, 40), (81, 40), (80, 41), (81, 41)] { crossed.pour(x, y, 40_000) }
  expect middle_of(crossed).2 > middle_of(stone_with_bar(80_000)).2 + 40
  expect middle_of(Stone.new(), sun: 4).0 > middle_of(Stone.new(), sun: 0).0 + 40
}

fn shaded_rows(drops: Size, size: (Int, Int)) -> List<Text> {
  text = drawn(stone_with_bar(drops), size, :no_color).text()
  text.lines().filter(line => not line.is_blank()).map(line => "{line.trim_end()}")
}

test "without colors, water is drawn in shaded characters" {
  indent = " ".repeat(20)
  expect shaded_rows(80_000, (80, 22)) == [indent + "█".repeat(40), indent + "▀".repeat(40)]
  expect shaded_rows(5000, (80, 22))[0] == indent + "▒".repeat(40)
}

test "without colors, a thin stroke between two rows of characters keeps its place" {
  var slab = Stone.new()
  for x in 40..120 {
    for y in [39, 40] { slab.pour(x, y, 30_000) }
  }

  rows = drawn(slab, (80, 22), :no_color).text().lines()
  expect rows[9].trim() == "▄".repeat(40) and rows[10].trim() == "▀".repeat(40)
}

// Wets one row of cells, or one column, for a length of eight.
fn pour_line(edit slab: Stone, is_level: Bool, at: Int, drops: Size) {
  for along in 40..48 {
    if is_level { slab.pour(along, at, drops) } else { slab.pour(at, along, drops) }
  }
}

test "the thinnest stroke that's legible on the stone is shown, wherever it falls and beside any" {
  set_time_limit(120s)
  (size, is_level) = (each((80, 22), (100, 28), (103, 29), (130, 36)), each(true, false))
  palette = each(ColorSupport.true_color, :ansi256, :no_color)
  for at in 40..48 {
    for heavy in [at - 4, at + 3, at + 30] {
      var slab = Stone.new()
      for line in [heavy, heavy + 1] { pour_line(edit slab, is_level, line, 200_000) }
      without = drawn(slab, size, palette).runs()
      pour_line(edit slab, is_level, at, pacing.legible_depth)
      is_shown = drawn(slab, size, palette).runs() != without
      expect is_shown
    }
  }
}

test "on a wide frame the stone keeps its shape, in the middle" {
  expect shaded_rows(80_000, (120, 22))[0] == " ".repeat(40) + "█".repeat(40)
}

test "until a frame has 100 columns and 28 rows, it shows the same picture as one of 80 by 22" {
  size = each((81, 22), (80, 23), (84, 24), (90, 28), (99, 60), (200, 27))
  indent = " ".repeat((size.0 - 80) / 2)
  expect shaded_rows(80_000, size) == shaded_rows(80_000, (80, 22)).map(row => indent + row)
}

test "from there on, the stone is as large as fits" {
  (size, length) = each(((100, 28), 50), ((160, 44), 80), ((320, 88), 160))
  rows = shaded_rows(80_000, size)
  expect length <= rows[rows.size / 2].trim().char_count() <= length + 2
}

test "petals are pink" {
  runs = drawn(Stone.new(), (160, 44), :true_color).runs().flat_map(row => row)
  expect runs.any(run => run.style.color == :rgb(250, 190, 205))
}

type Gusts = Int where 0 <= it <= 5000

test "wherever the petals lie, they hide none of the thinnest legible stroke" (gusts: Gusts) {
  set_time_limit(120s)

  // Such a stroke goes through every pixel.
  var slab = Stone.new(), petals = Petals.new()
  for y in 0..stone.height by 2 {
    for x in 0..stone.width { slab.pour(x, y, pacing.legible_depth) }
  }

  for _ in 0..gusts { petals.blow(2) }
  for size in [(80, 22), (100, 28)] {
    for palette in [ColorSupport.true_color, :ansi256] {
      var frame = Frame.new(size)
      draw(edit frame, Sight.of(slab), petals, Weather {}, palette)
      is_unchanged = frame.runs() == drawn(slab, size, palette).runs()
      expect is_unchanged
    }
  }
}

test "a frame of any size can be drawn" {
  size = (each(0, 1, 33, 250), each(0, 1, 70))
  expect drawn(stone_with_bar(80_000), size, each(ColorSupport.all)).columns == size.0
}
