// Picks the settled levels that count, and leaves out brief leaning.
//
// Leaning only adds weight, so a rise has to be held before it counts. A drop of a sack or more
// counts as soon as it settles, so that a platform that's empty for just a moment still ends its
// delivery.
import ./light_sacks { QuickDrop }
import ./settling { Rate, Settled, Window, hold_seconds, settle_seconds }
import ./weights { Reading, heaviest_sack, lightest_sack }

pub type LevelFilter {
  pub readonly window: Window,
  pub readonly counted: Reading = 0,  // the last level that counted
  // The levels that have settled since then without being held, lowest first. They separate sacks
  // that are piled on quickly, and count only if the pile is then held.
  pauses: List<Settled> = [],
  // The level after each reading so far at which the scale had settled.
  pub readonly settled: ProofOnly<List<Settled>> = proof_only([]),
}
  claim are_rising(@pauses)
  claim every pause in @pauses { @settled.has(pause) and not pause.is_held }

// Whether each level is at least a sack above those before it.
pub spec fn are_rising(levels: [Settled]) -> Bool {
  every upper in 0..levels.size {
    every lower in 0..upper { levels[upper].grams - levels[lower].grams >= lightest_sack }
  }
}

pub fn LevelFilter.new(rate: Rate) -> LevelFilter { LevelFilter { window: Window.new(rate) } }

// The level at which the scale stands as of the last reading, if it has settled.
pub fn LevelFilter.level(self) -> Settled? {
  @window.level(hold_seconds) else @window.level(settle_seconds)
}

pub fn LevelFilter.interrupt(edit self) { @window.interrupt() }

// Has `level` be held as soon as it's read once more.
pub fn LevelFilter.skip_wait(edit self, level: Settled) { @window.skip_wait(level) }

// Returns the levels that count as of this reading, oldest first. A level that's held is returned
// again for each reading that it lasts.
pub fn LevelFilter.read(edit self, reading: Reading, drop: QuickDrop) -> List<Settled> {
  // A held level always counts, and nothing heavier counts along with it.
  claim if @window.level(hold_seconds) is some(held) {
    result.last() == held and every level in result { level.grams <= held.grams }
  }

  // Until a level is held, all that can count is a drop that has just settled.
  claim if @window.level(hold_seconds) is none {
    every level in result {
      @window.level(settle_seconds) == level and level.grams <= old @counted - drop
    }
  }

  claim @counted == (result.last()?.grams else old @counted)

  // Only levels that have settled can count. All but the last are pauses on the way up to it.
  claim @settled == if @level() is some(level) { old @settled + [level] } else { old @settled }
  claim every level in result { @settled.has(level) }
  claim are_rising(result)
  claim if result.size > 1 { result[0].grams >= old @counted + lightest_sack }

  // Such a drop always counts.
  claim if @level() is some(level) and level.grams <= old @counted - drop { result == [level] }

  claim @window.rate == old @window.rate
  claim @window.readings == (old @window.readings + [reading]).last_items(@window.readings.size)
  claim @window.readings.size >= min(old @window.readings.size + 1, hold_seconds * @window.rate)

  @window.add(reading)
  level = @level() else return []
  @settled = proof_only(@settled + [level])
  @keep_pauses_below(level.grams)
  @pauses.push(level)
  if not level.is_held and level.grams > @counted - drop { return [] }

  @counted = level.grams
  replace(edit @pauses, [])
}

// Keeps the pauses that lie between two sacks on the way up to `grams`.
fn LevelFilter.keep_pauses_below(edit self, grams: Reading) {
  claim identical(self, LevelFilter { ..old self, pauses: @pauses })
  claim every pause in @pauses {
    @counted + lightest_sack <= pause.grams <= grams - lightest_sack
  }

  @pauses.retain(pause => @counted + lightest_sack <= pause.grams <= grams - lightest_sack)

  // A pause partway up what could be a single sack may have been a lean.
  while not @pauses.is_empty() {
    below = @pauses.get(@pauses.size - 2)?.grams else @counted
    if grams - below > heaviest_sack { break }
    @pauses.pop()
  }
}
