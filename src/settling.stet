// Decides when the scale has settled. Time is counted in readings and not by the clock, so a slow
// or bursty network can't change a weight.
import ./weights { Reading, noise }

// How many readings the scale makes in a second.
pub type Rate = Int where 5 <= it <= 100

// A level has settled after the first of these, and is held after the second. A brief lean can
// settle, but it's never held.
pub const settle_seconds = 1
pub const hold_seconds = 3

type Seconds = Int where settle_seconds <= it <= hold_seconds

// A level at which the scale stood still. Only this module can make one, and the rest of the
// program weighs with nothing else.
pub type Settled { pub readonly grams: Reading, pub readonly is_held: Bool }

// The latest readings, oldest first.
pub type Window { pub readonly rate: Rate, pub readonly readings: List<Reading> = [] }

pub fn Window.new(rate: Rate) -> Window { Window { rate } }

pub fn Window.add(edit self, reading: Reading) {
  // The window holds the latest readings in order, with none left out.
  claim @readings == (old @readings + [reading]).last_items(@readings.size)
  claim @readings.size >= min(old @readings.size + 1, hold_seconds * @rate)

  if @readings.size >= hold_seconds * @rate { @readings.remove(0) }
  @readings.push(reading)
}

// Starts over, so that readings on the two sides of a gap don't count as one steady stretch.
pub fn Window.interrupt(edit self) {
  claim @readings.is_empty()

  @readings.clear()
}

// Carries on as if the scale had stood at `level` for one reading less than it takes to hold it.
pub fn Window.skip_wait(edit self, level: Settled) {
  claim @readings.size == hold_seconds * @rate - 1
    and every reading in @readings { reading == level.grams }

  @readings = List.filled(hold_seconds * @rate - 1, level.grams)
}

spec fn is_steady(readings: [Reading]) -> Bool {
  every a in readings {
    every b in readings { a - b <= noise }
  }
}

// Returns the median of the last `seconds` of readings, if the scale stood still for all that time.
pub fn Window.level(self, seconds: Seconds) -> Settled? {
  spec needed = seconds * @rate

  claim (result is not none)
    == (@readings.size >= needed and is_steady(@readings.last_items(needed)))
  claim if result is some(level) { @readings.last_items(needed).has(level.grams) }
  claim if result is some(level) { level.is_held == (seconds == hold_seconds) }

  count = seconds * @rate
  if @readings.size < count { return none }
  sorted = @readings.last_items(count).sorted()
  if sorted[count - 1] - sorted[0] > noise { return none }
  Settled { grams: sorted[count / 2], is_held: seconds == hold_seconds }
}
