import ./shapes

const whole_stone = Patch { left: 0, top: 0, right: 159, bottom: 87 }

// A bar along the middle of row 20, from column 10 to column 50.
fn bar(kind: shapes.Kind = :bar) -> Stroke {
  path: List<Point> = [Point { x: 10.5, y: 20.5 }, Point { x: 50.5, y: 20.5 }]
  Stroke { letter: :flat(:eu), role: :flat_vowel, kind, path, radius: 3.0 }
}

fn dabs_of(stroke: Stroke, spread: F64 = 1.0, patch: Patch = whole_stone) -> List<Dab> {
  of_stroke(stroke, step_count(stroke), spread, patch).flat_map(step => step)
}

fn share_at(x: Int, y: Int) -> Int {
  dabs_of(bar()).filter(dab => dab.x == x and dab.y == y).sum(dab => dab.share)
}

fn width_at(dabs: [Dab], x: Int) -> Int { dabs.count(dab => dab.x == x) }

test "a stroke is unbroken, and is laid from its start to its end" {
  middle = dabs_of(bar()).filter(dab => dab.y == 20 and 10 <= dab.x <= 50)
  expect middle.map(dab => Int(dab.x)) == List.filled_by(41, index => 10 + index)
  expect middle.all(dab => dab.share >= full_share)
}

test "a stroke thins toward its edges" {
  expect share_at(30, 20) > share_at(30, 21) > share_at(30, 22) > share_at(30, 23) > 0
  expect share_at(30, 24) == 0 and share_at(30, 18) == share_at(30, 22)
}

test "the slow start of a stroke is wetter than its quick end" {
  expect share_at(12, 20) > share_at(30, 20) > share_at(48, 20)
}

test "a sweep narrows, and a spread brush is wider" {
  expect width_at(dabs_of(bar(:sweep)), 49) < width_at(dabs_of(bar()), 49)
  expect width_at(dabs_of(bar(), spread: 1.3), 30) > width_at(dabs_of(bar()), 30)
}

test "no dab falls outside the patch" {
  dabs = dabs_of(bar(), patch: Patch { left: 10, top: 19, right: 50, bottom: 21 })
  expect dabs.size == 41 * 3 and dabs.all(dab => 10 <= dab.x <= 50 and 19 <= dab.y <= 21)
}
