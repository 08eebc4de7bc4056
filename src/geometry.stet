// Points and rectangles. x grows to the right, and y grows downward.

pub data Point { x: F64, y: F64 }

pub fn Point.distance_to(self, other: Point) -> F64 { (other.x - @x).hypot(other.y - @y) }

// Returns the point that's `fraction` of the way to `other`.
pub fn Point.toward(self, other: Point, fraction: F64) -> Point {
  Point { x: @x + (other.x - @x) * fraction, y: @y + (other.y - @y) * fraction }
}

pub data Rect { left: F64, top: F64, right: F64, bottom: F64 }

pub fn Rect.width(self) -> F64 { @right - @left }

pub fn Rect.height(self) -> F64 { @bottom - @top }

// Returns where a point falls if its x and y are percentages of this rectangle.
pub fn Rect.place(self, percent: Point) -> Point {
  Point { x: @left + @width() * percent.x / 100.0, y: @top + @height() * percent.y / 100.0 }
}

expect Rect { left: 10.0, top: 0.0, right: 30.0, bottom: 8.0 }.place(Point { x: 50.0, y: 25.0 })
  == Point { x: 20.0, y: 2.0 }
