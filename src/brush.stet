// The water in the brush.
import ./stone { Column, Row, Stone }
import ./trail { Dab }

pub type Brush { pub readonly capacity: Size, pub readonly held: Size = 0 }
  claim @held <= @capacity

// A new brush is dry.
pub fn Brush.new(capacity: Size) -> Brush { Brush { capacity } }

// Takes up water for one tick of a dip, so as to be full when no ticks are left.
pub fn Brush.soak(edit self, ticks_left: Size) {
  claim if ticks_left == 0 { @held == @capacity }

  @held += (@capacity - @held) / (ticks_left + 1)
}

// Lays the dabs, for as long as the brush has water.
pub fn Brush.lay(edit self, edit stone: Stone, dabs: [Dab], depth: Size) {
  // What the stone gains, the brush loses.
  claim stone.water() + @held == (old stone).water() + old @held
  claim @held == max(old @held - dabs.sum(dab => dab.drops(depth)), 0)

  // If it has enough, each dab gets its water. No film gets thinner.
  claim if dabs.sum(dab => dab.drops(depth)) <= old @held {
    every dab in dabs { stone.at(dab.x, dab.y).film >= dab.drops(depth) }
  }

  claim stone.has_lost_at_most(0, old stone)

  // It leaves every other cell alone.
  claim every x: Column, y: Row {
    trail.has_cell(dabs, x, y) or stone.at(x, y) == (old stone).at(x, y)
  }

  for index, dab in dabs {
    invariant if dabs[..index].sum(laid => laid.drops(depth)) <= old @held {
      every laid in dabs[..index] { stone.at(laid.x, laid.y).film >= laid.drops(depth) }
    }

    invariant @held == max(old @held - dabs[..index].sum(laid => laid.drops(depth)), 0)

    drops = min(dab.drops(depth), @held)
    @held -= drops
    stone.pour(dab.x, dab.y, drops)
  }
}

test "a brush that runs out lays down only what it held" {
  var brush = Brush.new(150), stone = Stone.new()
  brush.soak(2)
  expect brush.held == 50
  brush.soak(0)
  dabs = List.filled_by(3, x => Dab { x, y: 0, share: trail.full_share })
  brush.lay(edit stone, dabs, 100)
  expect dabs.map(dab => stone.at(dab.x, 0).water()) == [100, 50, 0] and brush.held == 0
}
