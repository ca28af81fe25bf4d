// Follows one load from its first sack until the platform clears, and reads its steps as sacks.
//
// A sack that comes off may be the start of unloading, so it stays in the load. It's withdrawn only
// if something else goes on before the platform clears.
import ./light_sacks { Least }
import ./loading { Entry, grosses }
import ./scooping { Scoops }
import ./separating
import ./tracing
import ./unloading { Lift, Stop, lifts, undoes }
import ./withdrawing
import ./weights { Gross, Weight, heaviest_sack, is_same_weight, lightest_sack, noise, tolerance }

// What a step between two levels was taken to be, and its size in grams.
pub type Change = added(Gross) | adjusted(Int) | removed(Int) | returned(Int) | withdrawn(Int)

pub type Load {
  pub readonly sacks: List<Gross>,      // in the order that they went on
  pub readonly stops: List<Stop> = [],  // the levels since sacks began to come off
  // What the list is made from. Unlike `sacks`, it makes no guess at which pile a withdrawn sack
  // came from, and it says which weights are in doubt.
  entries: List<Entry>,
  scoops: Scoops,
}
  claim loading.total(@entries) == @sacks.sum()
  claim every stop in @stops { stop.above >= 0 and stop.weight + stop.above <= @sacks.sum() }
  claim every lower in 0..@stops.size {
    every upper in 0..lower {
      @stops[upper].weight - @stops[lower].weight >= lightest_sack - tolerance
    }
  }

pub fn Load.new(first: Gross, is_held: Bool, lying: Int = 0) -> Load {
  claim result.stops.is_empty()
    and result.sacks == [first]
    and result.entries == [Entry { gross: first, basis: loading.basis_above([], is_held) }]

  Load {
    sacks: [first],
    entries: [Entry { gross: first, basis: if is_held { :weighed } else { :paused } }],
    scoops: Scoops.new(lying),
  }
}

// The weights to list when the platform has cleared, with `left` grams lying on it.
pub fn Load.final_sacks(self, left: Int) -> List<Gross> {
  claim result.sum() == @sacks.sum()
    and result.size >= @entries.count(entry => entry.basis is not :paused)
  claim if (every i in 0..@stops.size {
    unloading.drop_at(i, @sacks.sum(), @stops) <= weights.heaviest_sack
  }) and light_sacks.are_wide(@sacks.sum(), @stops, light_sacks.least_of_all(@entries)) {
    result == separating.listed(@entries, @stops, @scoops.finished(left))
  }

  stops = unloading.with_spills_moved(@sacks.sum(), light_sacks.widened(@entries, @stops))
  separating.listed(@entries, stops, @scoops.finished(left))
}

// What's on the platform and what has come off it, less what went on.
fn Load.scooped(self) -> Int {
  lifted = @stops.sum(stop => stop.lifts.sum(lift => lift.settled))
  @weight() + lifted - @entries.sum(entry => entry.as_added())
}

// The least that counts as a sack just now. A drop of less is a scoop, and under it the platform is
// clear.
pub fn Load.least_sack(self) -> Least { light_sacks.least_still_on(@entries, @stops) }

// What's on the platform now.
pub spec fn Load.level(self) -> Int { @stops.last()?.weight else @sacks.sum() }

// Whether sacks are off, and the platform stood at `weight` as they came off, or just before.
pub spec fn Load.came_down_from(self, weight: Int) -> Bool {
  not @stops.is_empty()
    and ((weight - @sacks.sum()).abs() <= 2 * noise
      or @stops.any(stop => spans(stop, weight, 2 * noise)))
}

// Whether a rise to `weight` is what the latest lifts took off, within 200 g.
pub spec fn Load.is_undone_at(self, weight: Int) -> Bool {
  all = lifts(@stops)
  any first in 0..all.size { undoes(weight - @level(), all[first..]) }
}

// The same, for all of the lifts.
pub spec fn Load.is_all_undone_at(self, weight: Int) -> Bool {
  undoes(weight - @level(), lifts(@stops))
}

// Whether a level of `weight` puts sacks back, and leaves no small changes to be adjusted.
pub spec fn Load.is_back_at(self, weight: Int) -> Bool {
  (@came_down_from(weight) or (@is_undone_at(weight) and weight <= @sacks.sum() + 2 * noise))
    and not @is_all_undone_at(weight)
}

// Whether `weight` is within a scoop of a level that the load came down from, and what has come off
// since then can't have been whole sacks.
spec fn Load.was_shifted(self, weight: Int) -> Bool {
  @is_shift(@sacks.sum(), weight)
    or @stops.any(stop => stop.is_held and @is_shift(stop.weight, weight))
}

spec fn Load.is_shift(self, from: Int, to: Int) -> Bool {
  last = @stops.last() else return false
  (to - from).abs() < lightest_sack
    and not (Gross.of(from - last.weight) is some(dip)
      and withdrawing.may_be_sacks(@entries, dip, last.is_held))
}

spec fn spans(stop: Stop, weight: Int, error: Int) -> Bool {
  stop.weight - stop.below - error <= weight <= stop.weight + stop.above + error
}

spec fn were_held_at(weight: Int, stops: [Stop]) -> Bool {
  stops.any(stop => stop.is_held and spans(stop, weight, 0))
}

fn Load.weight(self) -> Int {
  claim result == @level()

  if @stops.last() is some(stop) { stop.weight } else { @sacks.sum() }
}

pub fn Load.move_to(edit self, weight: Weight, is_held: Bool) -> List<Change> {
  spec step = weight - old @level()
  spec least = (old self).least_sack()
  spec is_undone = (old self).is_undone_at(weight)

  // The sacks always add up to a weight that was on the platform at one time.
  claim @sacks == old @sacks or (@sacks.sum() == weight and @stops.is_empty())

  // A brief level changes them only by a step up of a sack or more.
  claim if not is_held and step < lightest_sack {
    @sacks == old @sacks and @entries == old @entries
  }

  // The load keeps up with the platform, apart from noise and a brief rise.
  claim if is_held or step <= 0 { weight <= @level() + 2 * noise }
  claim if old @stops.is_empty() and step > -least { @stops.is_empty() }

  // They never add up to less than a level that's held, apart from noise.
  claim if is_held {
    weight <= @sacks.sum() + 2 * noise
  } else {
    weight < @sacks.sum() + lightest_sack
  }

  // A step up on a full pile is one more sack, and taking sacks off loses none.
  claim if old @stops.is_empty() and step >= lightest_sack { @sacks == old @sacks + [step] }
  claim if step <= -least { @sacks == old @sacks }

  // A step of less than a sack, allowing for noise, adds none.
  claim if step < lightest_sack - tolerance { not result.any(change => change is :added(_)) }

  // The same goes for the entries that the list is made from.
  claim if old @stops.is_empty() and step >= lightest_sack {
    grosses(@entries) == grosses(old @entries) + [step]
  }

  claim if step <= -least { @entries == old @entries }

  // The new entry is weighed only if the levels above and below it were both held.
  claim if old @stops.is_empty() and step >= lightest_sack {
    @entries
      == old @entries + [Entry { gross: step, basis: loading.basis_above(old @entries, is_held) }]
  }

  // Each drop is one more stop, and the last stop is marked as held once it has been.
  claim if step <= -least {
    result == [:removed(-step)]
      and @stops.last() is some(last)
      and @stops == old @stops + [Stop { weight, is_held, lifts: last.lifts }]
      and last.lifts is [lift]
      and lift.settled == -step
  }

  claim if is_held and step.abs() <= noise and weight < old @sacks.sum() - 2 * noise {
    @stops.last() is some(last) and last.weight == weight and last.is_held
  }

  // Until sacks go back on, the stops remember every level that's held.
  claim if step < lightest_sack and not is_undone and not @stops.is_empty() {
    every level: Int {
      if were_held_at(level, old @stops) or (is_held and level == weight) {
        were_held_at(level, @stops)
      }
    }
  }

  // A top sack that's still within 200 g of its weight isn't lost by falling under 5 kg.
  claim if old @stops.is_empty()
      and (old @entries).last() is some(top)
      and light_sacks.least_of(top) <= top.gross + step < lightest_sack {
    @entries == old @entries
  }

  // Putting sacks back withdraws nothing. Small changes are adjusted only once all are back.
  claim if is_undone and (is_held or step >= lightest_sack) { result is [:returned(_), ..] }
  claim if is_undone or (old self).came_down_from(weight) {
    not result.any(change => change is :withdrawn(_) | :added(_))
  }

  claim if (old self).is_back_at(weight) { @sacks == old @sacks and @entries == old @entries }

  // Any other rise is a return only if what was off can't have been sacks that were swapped.
  claim if result is [:returned(_), ..]
      and not is_undone
      and not (old self).came_down_from(weight) {
    is_held and (old self).was_shifted(weight)
  }

  // `is_reloaded_at` tells beforehand whether a level puts sacks back or withdraws them.
  claim (old self).is_reloaded_at(weight, is_held)
    == result.any(change => change is :returned(_) | :withdrawn(_))

  // `is_withdrawn_at` tells which. Any other level takes less than a sack out of the load, unless
  // that's the sum of the spills while sacks were off.
  claim (old self).is_withdrawn_at(weight, is_held) == result.any(change => change is :withdrawn(_))
  claim (old self).is_withdrawn_at(weight, is_held)
    or (old self).is_all_undone_at(weight)
    or @sacks.sum() > old @sacks.sum() - lightest_sack

  // While sacks are off, the entries change only by a withdrawal, or by a scoop as they come back.
  claim if not old @stops.is_empty() {
    if result is [:withdrawn(_), _] {
      Gross.of(weight) is some(gross)
        and @entries == withdrawing.replaced(
          old @entries,
          light_sacks.widened(old @entries, old @stops),
          gross,
          is_held,
        )
    } else if result is [:returned(_), :adjusted(scoop)] {
      scoop == weight - old @sacks.sum()
        and if is_undone {
          loading.is_adjusted(@entries, old @entries, scoop)
        } else {
          is_held
            and scoop.abs() < lightest_sack
            and loading.is_scooped(@entries, old @entries, scoop)
        }
    } else {
      @entries == old @entries
    }
  }

  changes = @step_to(weight, is_held)
  @scoops.follow(@scooped())
  changes
}

fn Load.step_to(edit self, weight: Weight, is_held: Bool) -> List<Change> {
  grams = weight - @weight()
  if grams <= -@least_sack() {
    @stops.push(Stop { weight, is_held, lifts: [Lift { settled: -grams, held: -grams }] })
    return [:removed(-grams)]
  }

  // The filter measures from the last level and not from the load, so noise can let such a step by.
  if grams < lightest_sack and not is_held { return [] }

  if @stops.is_empty() {
    if grams.abs() <= noise or light_sacks.is_top_sack_short(@entries, grams) { return [] }
    return [@top_up(Gross(weight), is_held)]
  }

  // A small change while sacks are off only tells us more about the last stop.
  if not @is_reloaded_at(weight, is_held) {
    edit last = @stops[@stops.size - 1]
    if not last.is_held and edit last.lifts.last() is some(lift) { lift.held -= grams }
    @move_stop(weight)
    return []
  }

  if @drops_left_at(weight) is some(left) { return @put_back(weight, is_held, left) }

  if @stops_left_at(weight, is_held) is some(count) {
    off = @sacks.sum() - @weight()
    @stops.truncate(count)
    if count > 0 and is_held { @move_stop(weight) }
    if count > 0 or is_same_weight(weight, @sacks.sum()) { return [:returned(grams)] }
    return [:returned(off), @top_up(Gross(weight), is_held)]
  }

  before = @sacks.sum()
  stops = light_sacks.widened(@entries, @stops)
  @sacks = tracing.still_on(@sacks, stops)
  @entries = withdrawing.replaced(@entries, stops, Gross(weight), is_held)
  @stops.clear()
  withdrawn = before - @sacks.sum()
  [:withdrawn(withdrawn), stack_to(edit @sacks, Gross(weight))]
}

// Whether sacks are off, and a level of `weight` would put them back or withdraw them.
pub fn Load.is_reloaded_at(self, weight: Weight, is_held: Bool) -> Bool {
  not @stops.is_empty()
    and (weight - @weight() >= lightest_sack
      or (is_held and (weight >= @sacks.sum() - tolerance or @drops_left_at(weight) is not none)))
}

// Whether a level of `weight` would withdraw them.
pub fn Load.is_withdrawn_at(self, weight: Weight, is_held: Bool) -> Bool {
  @is_reloaded_at(weight, is_held)
    and @drops_left_at(weight) is none
    and @stops_left_at(weight, is_held) is none
}

// Has the load listed as if it all came off together.
pub fn Load.forget_stops(edit self) { @stops.clear() }

// Takes a step while nothing is off.
fn Load.top_up(edit self, weight: Gross, is_held: Bool) -> Change {
  proved require @stops.is_empty()

  loading.stack_to(edit @entries, weight, is_held)
  stack_to(edit @sacks, weight)
}

// Moves the last stop to a level that's held. It takes in any others that it comes near, so stops
// stay at least a sack apart, which bounds how many a load can have.
fn Load.move_stop(edit self, weight: Weight) {
  proved require weight <= @sacks.sum()
  claim @sacks == old @sacks and @entries == old @entries
  claim @stops.last() is some(last) and last.weight == weight and last.is_held
  claim every level: Int {
    if were_held_at(level, old @stops) or level == weight { were_held_at(level, @stops) }
  }

  apart = max(weight + light_sacks.least_of_all(@entries), @weight() + 1)
  var moved = Stop { weight, is_held: true }
  for stop in @stops {
    if stop.weight >= apart { continue }
    moved.lifts.extend(stop.lifts)
    if not stop.is_held { continue }
    moved.below = max(moved.below, weight - stop.weight + stop.below)
    moved.above = max(moved.above, stop.weight + stop.above - weight)
  }

  // Old lifts are no longer told apart once scoops have made up for a sack's weight since, which
  // bounds how many a stop can have.
  while moved.lifts[1..].sum(lift => lift.settled) > heaviest_sack {
    moved.lifts = unloading.with_first_joined(moved.lifts, 2)
  }

  @stops.retain(stop => stop.weight >= apart)
  @stops.push(moved)
}

// Whether a rise to a held `weight` would only put back what came off.
pub fn Load.is_put_back(self, weight: Weight) -> Bool {
  claim if @came_down_from(weight) or @is_undone_at(weight) { result }

  not @stops.is_empty()
    and (@drops_left_at(weight) is not none or @stops_left_at(weight, is_held: true) is not none)
}

// If a rise to `weight` is what the latest lifts took off, returns how many lifts are left. It goes
// by their sizes and not by levels, so small changes between them make no difference.
fn Load.drops_left_at(self, weight: Weight) -> Size? {
  claim (result is not none) == @is_undone_at(weight)
  claim if result == 0 { @is_all_undone_at(weight) }

  unloading.first_undone(weight - @weight(), @stops)
}

// Takes a rise that undoes all but the drops that are `left`.
fn Load.put_back(edit self, weight: Weight, is_held: Bool, left: Size) -> List<Change> {
  grams = weight - @weight()
  change = weight - @sacks.sum()
  if left > 0 and change < -tolerance {
    unloading.undo_lifts(edit @stops, lifts(@stops).size - left)
    if is_held or not is_same_weight(weight, @weight()) { @move_stop(weight) }
    return [:returned(grams)]
  }

  @stops.clear()
  if change.abs() <= tolerance { return [:returned(grams)] }
  loading.adjust_to(edit @entries, Gross(weight))
  _ = stack_to(edit @sacks, Gross(weight))
  [:returned(grams - change), :adjusted(change)]
}

// If the platform is back at a level that it came down from, returns how many stops it had then.
fn Load.stops_left_at(self, weight: Weight, is_held: Bool) -> Size? {
  claim if @came_down_from(weight) {
    result is some(count) and (count > 0 or is_same_weight(weight, @sacks.sum()))
  }

  claim if result == 0 and not is_same_weight(weight, @sacks.sum()) {
    is_held and (weight - @sacks.sum()).abs() < lightest_sack
  }

  claim if result is not none and not @stops.is_empty() and not @came_down_from(weight) {
    is_held and @was_shifted(weight)
  }

  if is_same_weight(weight, @sacks.sum()) { return 0 }
  at = @stops.find_last_where(
    stop => -stop.below - tolerance <= weight - stop.weight <= stop.above + tolerance
  )
  if at is some(found) { return found + 1 }
  if is_held { @stops_left_after_shift(weight) } else { none }
}

// The same, if a sack was only partly lifted. It may then be set down with a scoop more or less.
fn Load.stops_left_after_shift(self, weight: Weight) -> Size? {
  last = try @stops.last()
  var count: Size = 0, above = @sacks.sum()
  if (weight - above).abs() >= lightest_sack {
    at = try @stops.find_last_where(
      stop => stop.is_held and (weight - stop.weight).abs() < lightest_sack
    )
    count = at + 1
    above = @stops[at].weight
  }

  if withdrawing.is_partial_lift(@entries, above - last.weight, last.is_held) {
    count
  } else {
    none
  }
}

// Makes the sacks add up to `weight`. The difference is a new sack if it's large enough. Otherwise
// it's coffee that was scooped into or out of the top sack.
fn stack_to(edit sacks: List<Gross>, weight: Gross) -> Change {
  spec step = weight - old sacks.sum()

  claim sacks.sum() == weight
  claim if step >= lightest_sack { sacks == old sacks + [step] }

  difference = weight - sacks.sum()
  while weight - sacks.sum() < lightest_sack { sacks.pop() }
  sacks.push(weight - sacks.sum())
  if difference >= lightest_sack { :added(difference) } else { :adjusted(difference) }
}
