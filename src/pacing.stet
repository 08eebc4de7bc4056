// Decides how fast and how heavily to write each stroke, so that a phrase is whole before it dries.
//
// The brush keeps count of its *reserve*: how much the thinnest stroke so far can still lose and
// stay legible. It suits itself to the weather of the moment, but always keeps enough in reserve to
// rush through the rest if the weather should turn as fierce as it can. It also hurries when
// it's *urged*, by someone who turns up the sun.
import ./trail { Length }
import ./weather { Level, Rate, Weather, fiercest_rate, usual_sun }

// From the slowest to the fastest. `speed` is in steps a tick, and `lift_ticks` is how long it
// takes to get to the next stroke.
pub table Pace | speed: Int | lift_ticks: Size | dip_ticks: Size {
  slow         | 2          | 4                | 20
  steady       | 3          | 3                | 14
  brisk        | 4          | 2                | 9
  quick        | 5          | 2                | 5
  rushing      | 6          | 1                | 2
}

const max_pressure = 100
pub type Pressure = Int where 1 <= it <= max_pressure

// Drops that flow in a tick, for each unit of pressure.
const flow = 16_000

pub data Touch { pace: Pace, pressure: Pressure }

// How deep the middle of a stroke is. The slower the brush goes, the more it leaves on each cell.
pub fn Touch.depth(self) -> Size { @pressure * flow / @pace.speed }

// How wide a stroke is, compared with its usual width.
pub fn Touch.spread(self) -> F64 { 0.88 + 0.012 * F64(min(@pressure, 24)) }

// A film this deep is still plain to see.
pub const legible_depth = 5000

pub fn Touch.reserve(self) -> Int { @depth() - legible_depth }

// The last resort.
pub const rush = Touch { pace: :rushing, pressure: max_pressure }

// The brush writes so that the whole phrase will last for 15 s, and hurries if it would last for
// less than 6 s.
const wanted_viewing_ticks = 375
const least_viewing_ticks = 150

// The brush would rather go faster than flood the stone with a greater reserve than this.
const ample_reserve = 105_000
const usual_strokes_per_dip = 8

// The longest that a stroke of this many steps can take, which is with a dip before it.
fn Pace.most_ticks(self, steps: Length) -> Int { @dip_ticks + @ticks_without_dip(steps) }

fn Pace.ticks_without_dip(self, steps: Length) -> Int { @lift_ticks + steps.ceil_div(@speed) }

// `lengths` has the number of steps in each stroke.
pub fn rush_ticks(lengths: [Length]) -> Int {
  claim result == time_to_rush(lengths)

  lengths.sum(steps => Pace.rushing.most_ticks(steps))
}

pub spec fn time_to_write(steps: Int, pace: Pace) -> Int {
  pace.dip_ticks + pace.lift_ticks + steps.ceil_div(pace.speed)
}

pub spec fn time_to_rush(lengths: [Length]) -> Int {
  lengths.sum(steps => time_to_write(steps, :rushing))
}

fn Pace.likely_ticks(self, lengths: [Length]) -> Int {
  dips = lengths.size / usual_strokes_per_dip
  lengths.sum(steps => @ticks_without_dip(steps)) + dips * @dip_ticks
}

// Whether a rush would finish these strokes in time, whatever the weather.
pub fn can_finish(lengths: [Length], reserve: Int) -> Bool {
  min(reserve, rush.reserve()) >= fiercest_rate * rush_ticks(lengths)
}

// The reserve that it takes to write the first stroke at this pace and rush the rest, in the
// fiercest weather.
fn Pace.safe_reserve(self, lengths: [Length]) -> Int {
  fiercest_rate * (@most_ticks(lengths[0]) + rush_ticks(lengths[1..]))
}

// What the brush keeps count of while it writes a page.
pub data Pacer {
  // How much more the thinnest stroke can lose and stay legible.
  reserve: Int,
  // The lowest that the sun has been since the page began.
  lowest_sun: Level,
}

pub fn Pacer.new(sky: Weather) -> Pacer { Pacer { reserve: rush.reserve(), lowest_sun: sky.sun } }

// Chooses the touch for the first of the strokes that are left, which may then be the thinnest.
pub fn Pacer.next_touch(edit self, lengths: [Length], sky: Weather) -> Touch {
  touch = choose(lengths, @reserve, sky.rate(), @is_urged_by(sky.sun))
  @reserve = min(@reserve, touch.reserve())
  touch
}

// A passerby who turns up the sun sees the brush hurry, even if it has water enough to go slowly.
// Turning it back up to the usual level doesn't count, since the brush takes its time in that sun.
fn Pacer.is_urged_by(self, sun: Level) -> Bool { sun > @lowest_sun and sun > usual_sun }

// Takes the slowest pace that will do for the first of these strokes, and its lightest touch.
fn choose(lengths: [Length], reserve: Int, rate: Rate, is_urged: Bool) -> Touch {
  require not lengths.is_empty()

  claim if is_urged { result.pace is not :slow }

  // The brush is large enough for any stroke up to this depth.
  claim result.depth() <= rush.depth()

  // If a rush could finish in time before this stroke, it still can after it.
  claim if min(reserve, rush.reserve()) >= fiercest_rate * time_to_rush(lengths) {
    min(reserve, result.reserve())
      >= fiercest_rate * (time_to_write(lengths[0], result.pace) + time_to_rush(lengths[1..]))
  }

  for pace in Pace.all {
    if is_urged and pace is :slow { continue }
    (ticks, safe) = (pace.likely_ticks(lengths), pace.safe_reserve(lengths))
    is_too_slow = min(reserve, ample_reserve) < rate * (ticks + least_viewing_ticks)
    if reserve < safe or (is_too_slow and pace is not :rushing) { continue }

    touch = lightest(pace, max(safe, rate * (ticks + wanted_viewing_ticks)))
    if touch.reserve() >= safe { return touch }
  }

  rush
}

// The lightest touch at this pace that has the reserve, or else the wettest that's allowed.
fn lightest(pace: Pace, reserve: Size) -> Touch {
  pressure = ((reserve + legible_depth) * pace.speed).ceil_div(flow)
  Touch { pace, pressure: min(pressure, max_pressure * pace.speed / Pace.rushing.speed) }
}
