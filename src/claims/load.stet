// The rules that `Load.move_to` keeps, and the terms that they're stated in. Each compares the load
// `before` and `after` a level of `weight`.
part of load

// A load adds up to a weight that was on the platform at one time, and to no less than a level
// that's held. It keeps up with the platform, apart from noise and a brief rise.
spec fn follows_platform(before: Load, after: Load, weight: Int, is_held: Bool) -> Bool {
  (after.reported == before.reported or (after.total() == weight and after.stops.is_empty()))
    and weight < after.total() + lightest_sack
    and (weight <= after.total() + 2 * noise or not is_held)
    and (weight <= after.level() + 2 * noise or (not is_held and weight > before.level()))
}

// While nothing is off, a step up of 5 kg or more is one more sack. Its entry is weighed only if
// the levels above and below it were both held.
spec fn adds_step_up(before: Load, after: Load, weight: Int, is_held: Bool) -> Bool {
  step = weight - before.level()
  if not before.stops.is_empty() or step < lightest_sack { return true }
  after.reported == before.reported + [step]
    and after.entries
      == before.entries
        + [Entry { gross: step, basis: loading.basis_above(before.entries, is_held) }]
}

// A step of less than a sack adds none, allowing for noise, and changes none unless it's held. Nor
// does it lose a top sack that falls under 5 kg, but is still within 200 g of its weight.
spec fn bears_small_step(
  before: Load,
  after: Load,
  weight: Int,
  is_held: Bool,
  changes: [Change],
) -> Bool {
  step = weight - before.level()
  is_top_sack_short = before.stops.is_empty()
    and before.entries.last() is some(top)
    and light_sacks.least_of(top) <= top.gross + step < lightest_sack
  (step >= lightest_sack - tolerance or not changes.any(change => change is :added(_)))
    and (step >= lightest_sack or is_held or has_same_sacks(before, after))
    and (not is_top_sack_short or after.entries == before.entries)
}

// A step down of the least sack or more is one more stop, and loses no sack. No smaller step starts
// the unloading.
spec fn records_lift(
  before: Load,
  after: Load,
  weight: Int,
  is_held: Bool,
  changes: [Change],
) -> Bool {
  grams = before.level() - weight
  if grams < before.least_sack() { return not before.stops.is_empty() or after.stops.is_empty() }
  has_same_sacks(before, after)
    and changes is [:removed(off)]
    and off == grams
    and after.stops is [.., last]
    and after.stops == before.stops + [last]
    and last.weight == weight
    and last.is_held == is_held
    and last.below == 0
    and last.above == 0
    and last.lifts is [lift]
    and lift.settled == grams
}

// The last stop is marked as held once it has been. Until sacks go back on, the stops remember
// every level that's held.
spec fn remembers_levels(before: Load, after: Load, weight: Int, is_held: Bool) -> Bool {
  step = weight - before.level()
  if is_held and step.abs() <= noise and weight < before.total() - 2 * noise {
    if not (after.stops.last() is some(last) and last.weight == weight and last.is_held) {
      return false
    }
  }

  if step >= lightest_sack or before.is_undone_at(weight) or after.stops.is_empty() { return true }
  every level: Int {
    if were_held_at(level, before.stops) or (is_held and level == weight) {
      were_held_at(level, after.stops)
    }
  }
}

// Putting sacks back withdraws nothing, and small changes are adjusted only once all are back. Any
// other rise is a return only if what was off can't have been sacks that were swapped.
spec fn knows_put_back(
  before: Load,
  after: Load,
  weight: Int,
  is_held: Bool,
  changes: [Change],
) -> Bool {
  is_returned = changes is [:returned(_), ..]
  if not before.is_undone_at(weight) and not before.came_down_from(weight) {
    return not is_returned or (is_held and before.was_shifted(weight))
  }

  counts = is_held or weight - before.level() >= lightest_sack
  not changes.any(change => change is :withdrawn(_) | :added(_))
    and (is_returned or not (counts and before.is_undone_at(weight)))
    and (has_same_sacks(before, after) or not before.is_back_at(weight))
}

// While sacks are off, the entries change only by a withdrawal, or by a scoop as they come back.
spec fn keeps_entries_while_off(
  before: Load,
  after: Load,
  weight: Int,
  is_held: Bool,
  changes: [Change],
) -> Bool {
  if before.stops.is_empty() { return true }
  match changes {
    [:withdrawn(_), _] => {
      stops = light_sacks.widened(before.entries, before.stops)
      Gross.of(weight) is some(gross)
        and after.entries == withdrawing.replaced(before.entries, stops, gross, is_held)
    }
    [:returned(_), :adjusted(scoop)] => scoop == weight - before.total()
      and if before.is_undone_at(weight) {
        loading.is_adjusted(after.entries, before.entries, scoop)
      } else {
        is_held
          and scoop.abs() < lightest_sack
          and loading.is_scooped(after.entries, before.entries, scoop)
      }
    else => after.entries == before.entries
  }
}

// ## Terms

spec fn has_same_sacks(before: Load, after: Load) -> Bool {
  after.reported == before.reported and after.entries == before.entries
}

// What the load weighs, with any sacks that are off.
pub spec fn Load.total(self) -> Int { @reported.sum() }

// What's on the platform now.
pub spec fn Load.level(self) -> Int { @stops.last()?.weight else @total() }

// Whether sacks are off, and the platform stood at `weight` as they came off, or just before.
pub spec fn Load.came_down_from(self, weight: Int) -> Bool {
  not @stops.is_empty()
    and ((weight - @total()).abs() <= 2 * noise
      or @stops.any(stop => spans(stop, weight, 2 * noise)))
}

// Whether a rise to `weight` is what the latest lifts took off, within 200 g.
pub spec fn Load.is_undone_at(self, weight: Int) -> Bool {
  all = lifts(@stops)
  any first in 0..all.size { undoes(weight - @level(), all[first..]) }
}

// The same, for all of the lifts.
pub spec fn Load.is_all_undone_at(self, weight: Int) -> Bool {
  undoes(weight - @level(), lifts(@stops))
}

// Whether a level of `weight` puts sacks back, and leaves no small changes to be adjusted.
pub spec fn Load.is_back_at(self, weight: Int) -> Bool {
  (@came_down_from(weight) or (@is_undone_at(weight) and weight <= @total() + 2 * noise))
    and not @is_all_undone_at(weight)
}

// Whether `weight` is within a scoop of a level that the load came down from, and what has come off
// since then can't have been whole sacks.
spec fn Load.was_shifted(self, weight: Int) -> Bool {
  @is_shift(@total(), weight) or @stops.any(stop => stop.is_held and @is_shift(stop.weight, weight))
}

spec fn Load.is_shift(self, from: Int, to: Int) -> Bool {
  last = @stops.last() else return false
  (to - from).abs() < lightest_sack
    and not (Gross.of(from - last.weight) is some(dip)
      and withdrawing.may_be_sacks(@entries, dip, last.is_held))
}

spec fn spans(stop: Stop, weight: Int, error: Int) -> Bool {
  stop.weight - stop.below - error <= weight <= stop.weight + stop.above + error
}

spec fn were_held_at(weight: Int, stops: [Stop]) -> Bool {
  stops.any(stop => stop.is_held and spans(stop, weight, 0))
}
