// The water in the brush.
import ./stone { Column, Row, Stone }
import ./trail { Mark }

pub type Brush { pub readonly capacity: Size, pub readonly held: Size = 0 }
  claim @held <= @capacity

// A new brush is dry.
pub fn Brush.new(capacity: Size) -> Brush { Brush { capacity } }

// Takes up water for one tick of a dip, so as to be full when no ticks are left.
pub fn Brush.soak(edit self, ticks_left: Size) {
  claim if ticks_left == 0 { @held == @capacity }

  @held += (@capacity - @held) / (ticks_left + 1)
}

// Wets the marked cells, for as long as the brush has water.
pub fn Brush.lay(edit self, edit stone: Stone, marks: [Mark], depth: Size) {
  // What the stone gains, the brush loses.
  claim stone.water() + @held == (old stone).water() + old @held
  claim @held == max(old @held - marks.sum(mark => mark.drops(depth)), 0)

  // If it has enough, each mark gets its water. No film gets thinner.
  claim if marks.sum(mark => mark.drops(depth)) <= old @held {
    every mark in marks { stone.at(mark.x, mark.y).film >= mark.drops(depth) }
  }

  claim stone.has_lost_at_most(0, old stone)

  // It leaves every other cell alone.
  claim every x: Column, y: Row {
    trail.has_cell(marks, x, y) or stone.at(x, y) == (old stone).at(x, y)
  }

  for index, mark in marks {
    invariant if marks[..index].sum(laid => laid.drops(depth)) <= old @held {
      every laid in marks[..index] { stone.at(laid.x, laid.y).film >= laid.drops(depth) }
    }

    invariant @held == max(old @held - marks[..index].sum(laid => laid.drops(depth)), 0)

    drops = min(mark.drops(depth), @held)
    @held -= drops
    stone.pour(mark.x, mark.y, drops)
  }
}

test "a brush that runs out lays down only what it held" {
  var brush = Brush.new(150), stone = Stone.new()
  brush.soak(2)
  expect brush.held == 50
  brush.soak(0)
  marks = List.filled_by(3, x => Mark { x, y: 0, share: trail.full_share })
  brush.lay(edit stone, marks, 100)
  expect marks.map(mark => stone.at(mark.x, 0).water()) == [100, 50, 0] and brush.held == 0
}
