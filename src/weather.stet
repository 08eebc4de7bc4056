// The sun and the breeze, and how fast they take water from the stone.
//
// Time passes in ticks. Water is counted in whole drops, which are far too small to see.

pub const tick = 40ms
pub const max_level = 4

pub type Level = Int where 0 <= it <= max_level

// Drops that a cell of the stone loses in a tick.
pub type Rate = Int where 48 <= it <= fiercest_rate
pub const fiercest_rate = 200

// The sun of an ordinary day, which the program starts in.
pub const usual_sun = 2

pub data Weather { sun: Level = usual_sun, breeze: Level = 1 }

// The most that a cell's film can lose in a tick.
pub fn Weather.rate(self) -> Rate { 48 + 22 * @sun + @breeze_rate() }

// The breeze's share of `rate`.
pub fn Weather.breeze_rate(self) -> Int { 16 * @breeze }

pub fn raised(level: Level) -> Level { min(level + 1, max_level) }

pub fn lowered(level: Level) -> Level { max(level - 1, 0) }

expect Weather { sun: max_level, breeze: max_level }.rate() == fiercest_rate
expect raised(0) == 1 and raised(4) == 4 and lowered(4) == 3 and lowered(0) == 0
