// A few petals that blow across the stone from the left, to show the breeze.
import ./geometry { Point }
import ./weather { Level }

const count = 3

// `travel` is how far the air has moved.
pub type Petals { travel: F64 = 0.0 }

pub fn Petals.new() -> Petals { Petals {} }

pub fn Petals.blow(edit self, breeze: Level) { @travel += 0.13 * F64(breeze).pow(1.6) }

// Where they are, in percentages of the screen. For part of its round, each is off the side.
pub fn Petals.places(self) -> List<Point> {
  List.filled_by(count, index => {
    turn = F64(index)
    distance = @travel * (1.0 + 0.23 * turn) + 57.0 * turn
    gust = 3.0 * (distance / 7.0).sin()
    Point {
      x: (distance + gust).floor_mod(170.0) - 5.0,
      y: 50.0 + 40.0 * (distance / 61.0 + turn).sin() + 3.0 * (distance / 5.0).cos(),
    }
  })
}

fn first_after(breeze: Level) -> Point {
  var petals = Petals.new()
  for _ in 0..50 { petals.blow(breeze) }
  petals.places()[0]
}

test "petals lie still in calm air, and go further in a stronger breeze" {
  expect first_after(0) == Petals.new().places()[0]
  expect first_after(0).x < first_after(1).x < first_after(2).x < first_after(4).x
}
