// The slab of stone and the water on it. It's a grid of one size, whatever the terminal's size is.
import ./weather { Weather }

pub const width = 160
pub const height = 88

pub type Column = Int where 0 <= it < width
pub type Row = Int where 0 <= it < height

// A rectangle of cells, which includes all four of its edges.
pub data Patch { left: Column, top: Row, right: Column, bottom: Row }

pub spec fn Patch.holds(self, x: Int, y: Int) -> Bool {
  @left <= x <= @right and @top <= y <= @bottom
}

// `film` clings to the stone, and is as deep as the wettest stroke over it. Where strokes cross,
// the rest of their water stands on top as a `pool`, and the film doesn't dry until that has gone.
pub data Cell { film: Size = 0, pool: Size = 0 }

pub fn Cell.water(self) -> Int { @film + @pool }

// A pool stands up in the air, so it dries this many times as fast as a film.
const pool_exposure = 5

pub type Stone { cells: List<Cell> } where cells.size == width * height

pub fn Stone.new() -> Stone { Stone { cells: List.filled(width * height, Cell {}) } }

pub fn Stone.at(self, x: Column, y: Row) -> Cell { @cells[y * width + x] }

// All the water that's on the stone.
pub spec fn Stone.water(self) -> Int { @cells.sum(cell => cell.film + cell.pool) }

pub spec fn Stone.has_no_water_in(self, patch: Patch) -> Bool {
  every index, cell in @cells {
    if patch.left <= index % width <= patch.right and patch.top <= index / width <= patch.bottom {
      cell.film + cell.pool == 0
    }
  }
}

// Whether no cell's film is thinner by more than `drops` than it was.
pub spec fn Stone.has_lost_at_most(self, drops: Int, earlier: Stone) -> Bool {
  every index in 0..width * height { @cells[index].film >= earlier.cells[index].film - drops }
}

pub fn Stone.is_dry(self, patch: Patch) -> Bool {
  claim result == @has_no_water_in(patch)

  every index in patch.top * width..(patch.bottom + 1) * width {
    @cells[index] == Cell {} or not (patch.left <= index % width <= patch.right)
  }
}

pub fn Stone.pour(edit self, x: Column, y: Row, drops: Size) {
  claim @water() == (old self).water() + drops
  claim @at(x, y).film >= max(drops, (old self).at(x, y).film)
  claim @has_lost_at_most(0, old self)
  claim every column: Column, row: Row {
    (column == x and row == y) or @at(column, row) == (old self).at(column, row)
  }

  edit cell = @cells[y * width + x]
  cell.pool += min(cell.film, drops)
  cell.film = max(cell.film, drops)
}

// Lets one tick pass.
pub fn Stone.dry(edit self, weather: Weather) {
  // The brush's timing depends on this limit.
  claim every index in 0..@cells.size {
    @cells[index].film >= (old @cells)[index].film - weather.rate()
  }

  // Every wet cell loses some water, so no phrase has to wait forever.
  claim every index in 0..@cells.size {
    @cells[index].water() <= max((old @cells)[index].water() - 1, 0)
  }

  // Each is a tick nearer to being dry.
  claim every index in 0..@cells.size {
    most_wet_ticks(@cells[index], index, weather)
      <= max(most_wet_ticks((old @cells)[index], index, weather) - 1, 0)
  }

  for index in 0..@cells.size {
    cell = @cells[index]
    if cell.pool > 0 {
      @cells[index].pool = max(cell.pool - pool_exposure * weather.rate(), 0)
    } else if cell.film > 0 {
      @cells[index].film = max(cell.film - @loss(index % width, index / width, weather), 0)
    }
  }
}

// Lets one tick pass, or several at once if the stone wouldn't otherwise be dry in `ticks_left`.
// So the writing fades just as the weather would have it, only sooner.
pub fn Stone.dry_within(edit self, ticks_left: Int, weather: Weather) {
  proved require ticks_left >= 1

  claim every index in 0..@cells.size { @cells[index].water() <= (old @cells)[index].water() }
  claim if ticks_left == 1 { @cells.all(cell => cell.water() == 0) }

  var needed = 1
  for index, cell in @cells {
    invariant every earlier in 0..index {
      most_wet_ticks(@cells[earlier], earlier, weather) <= needed
    }

    needed = max(needed, most_wet_ticks(cell, index, weather))
  }

  for passed in 0..needed.ceil_div(ticks_left) {
    invariant every index in 0..@cells.size {
      most_wet_ticks(@cells[index], index, weather) <= max(needed - passed, 0)
    }

    @dry(weather)
  }
}

// The longest that the cell at `index` can stay wet in this weather.
fn most_wet_ticks(cell: Cell, index: Int, weather: Weather) -> Int {
  claim result >= 0 and (result == 0) == (cell.water() == 0)

  if cell.water() == 0 { return 0 }
  cell.pool.ceil_div(pool_exposure * weather.rate())
    + cell.film.ceil_div(sheltered_loss(index % width, index / width, weather))
}

// A film's edge takes the full force of the weather.
fn Stone.loss(self, x: Column, y: Row, weather: Weather) -> Int {
  claim sheltered_loss(x, y, weather) <= result <= weather.rate()

  if @is_beside_dry_stone(x, y) { weather.rate() } else { sheltered_loss(x, y, weather) }
}

// Further in it's sheltered, by the grain of the stone and by its distance from the left, where the
// breeze comes from.
fn sheltered_loss(x: Column, y: Row, weather: Weather) -> Int {
  claim 1 <= result <= weather.rate()

  in_the_lee = weather.rate() - weather.breeze_rate() * x / (2 * width)
  in_the_lee * (246 - grain(x / 2, y / 2) / 12) / 256
}

fn Stone.is_beside_dry_stone(self, x: Column, y: Row) -> Bool {
  if x == 0 or y == 0 or x == width - 1 or y == height - 1 { return true }
  @at(x - 1, y).film == 0
    or @at(x + 1, y).film == 0
    or @at(x, y - 1).film == 0
    or @at(x, y + 1).film == 0
}

// How rough the stone is at a spot. It looks random, and never changes.
pub fn grain(x: Int, y: Int) -> Int {
  claim 0 <= result <= 255

  mixed = (u32.wrap(x) *% 0x9E37_79B1) ^ (u32.wrap(y) *% 0x85EB_CA77)
  Int(((mixed ^ (mixed >> 15)) *% 0x2C1B_3C6D) >> 24)
}
