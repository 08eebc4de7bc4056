// The stone as the screen shows it.
//
// Drying changes every wet cell at every tick, far too slightly to see, and a terminal has to be
// sent the whole of each row that changes. So drying is shown in one band of rows at a time. Fresh
// water is shown at once.
import ./stone { Cell, Column, Row, Stone }

const band_count = 8

pub type Sight { cells: List<Cell>, band: Size = 0 } where cells.size == stone.width * stone.height

pub fn Sight.of(slab: Stone) -> Sight {
  count = stone.width * stone.height
  Sight { cells: List.filled_by(count, index => slab.at(index % stone.width, index / stone.width)) }
}

pub fn Sight.at(self, x: Column, y: Row) -> Cell { @cells[y * stone.width + x] }

// Call this after each tick.
pub fn Sight.catch_up(edit self, slab: Stone) {
  // No cell is shown drier than it is, so a stroke that's legible on the stone is on the screen.
  claim every x: Column, y: Row { @at(x, y).water() >= slab.at(x, y).water() }

  @band = (@band + 1) % band_count
  for y in 0..stone.height {
    invariant is_as_wet_before(@cells, slab, y * stone.width)

    is_due = y * band_count / stone.height == @band
    for x in 0..stone.width {
      edit seen = @cells[y * stone.width + x]
      if is_due or slab.at(x, y).water() > seen.water() { seen = slab.at(x, y) }
    }
  }
}

spec fn is_as_wet_before(seen: [Cell], slab: Stone, end: Int) -> Bool {
  every x: Column, y: Row {
    index = y * stone.width + x
    if index < end {
      seen.get(index) is some(cell) and cell.water() >= slab.at(x, y).water()
    }
  }
}

test "fresh water shows at once, and drying within eight ticks" {
  y = each(0..stone.height)
  var slab = Stone.new(), sight = Sight.of(Stone.new())
  slab.pour(5, y, 100)
  sight.catch_up(slab)
  expect sight.at(5, y).film == 100
  for _ in 0..8 { sight.catch_up(Stone.new()) }
  expect sight.at(5, y).film == 0
}
