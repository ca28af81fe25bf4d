// Follows one load from its first sack until the platform clears, and reads its steps as sacks.
//
// A sack that comes off may be the start of unloading, so it stays in the load. It's withdrawn only
// if something else goes on before the platform clears.
part moves, claims/load

import ./light_sacks { Least }
import ./loading { Entry }
import ./scooping { Scoops }
import ./separating
import ./tracing
import ./unloading { Lift, Stop, lifts, undoes }
import ./withdrawing
import ./weights { Gross, Weight, is_same_weight, lightest_sack, noise, tolerance }

// What a step between two levels was taken to be, and its size in grams.
pub type Change = added(Gross) | adjusted(Int) | removed(Int) | returned(Int) | withdrawn(Int)

pub type Load {
  // What the list is made from. It can correct an earlier reply, puts a scoop down to the sack with
  // room for it, and never guesses which pile a withdrawn sack came from.
  entries: List<Entry>,
  // The same weight, cut up as the terminal was told of it. A withdrawal's replies are worked out
  // from these, so that they follow on from those that were already sent.
  pub readonly reported: List<Gross>,
  pub readonly stops: List<Stop> = [],  // the levels since sacks began to come off
  scoops: Scoops,
}
  claim loading.total(@entries) == @reported.sum()
  claim every stop in @stops {
    stop.above >= 0 and stop.weight + stop.above <= @reported.sum()
  }
  claim every lower in 0..@stops.size {
    every upper in 0..lower {
      @stops[upper].weight - @stops[lower].weight >= lightest_sack - tolerance
    }
  }

pub fn Load.new(first: Gross, is_held: Bool, lying: Int) -> Load {
  claim result.stops.is_empty()
    and result.reported == [first]
    and result.entries == [Entry { gross: first, basis: loading.basis_above([], is_held) }]

  Load {
    entries: [Entry { gross: first, basis: if is_held { :weighed } else { :paused } }],
    reported: [first],
    scoops: Scoops.new(lying),
  }
}

// The least that counts as a sack just now. A fall of less is a scoop, and under it the platform is
// clear.
pub fn Load.least_sack(self) -> Least { light_sacks.least_still_on(@entries, @stops) }

// What the load weighs, with any sacks that are off.
pub fn Load.gross(self) -> Int {
  claim result == @total()

  @reported.sum()
}

// What's on the platform now.
fn Load.weight(self) -> Int {
  claim result == @level()

  if @stops.last() is some(stop) { stop.weight } else { @gross() }
}

// Takes a level, and returns what to tell the terminal.
pub fn Load.move_to(edit self, weight: Weight, is_held: Bool) -> List<Change> {
  spec move = (old self).move_for(weight, is_held)

  claim follows_platform(old self, self, weight, is_held)
  claim adds_step_up(old self, self, weight, is_held)
  claim bears_small_step(old self, self, weight, is_held, result)
  claim records_lift(old self, self, weight, is_held, result)
  claim remembers_levels(old self, self, weight, is_held)
  claim knows_put_back(old self, self, weight, is_held, result)
  claim keeps_entries_while_off(old self, self, weight, is_held, result)

  // `move_for` tells beforehand whether a level puts sacks back or withdraws them.
  claim (move is :some_back(_, _) | :all_back(_)) == result.any(change => change is :returned(_))
  claim (move is :withdrawal) == result.any(change => change is :withdrawn(_))

  // Only a withdrawal takes a sack's weight out of the load, or the spills while sacks were off.
  claim move is :withdrawal
    or (old self).is_all_undone_at(weight)
    or @total() > old @total() - lightest_sack

  changes = match @move_for(weight, is_held) {
    :nothing => return []
    :top_up => @top_up(Gross(weight), is_held)
    :lift => @lift(weight, is_held)
    :creep => return @creep(weight)
    :some_back(count, sign) => @put_some_back(weight, is_held, count, sign)
    :all_back(sign) => @put_all_back(weight, sign)
    :withdrawal => @withdraw(Gross(weight), is_held)
  }

  @scoops.follow(@scooped())
  changes
}

fn Load.top_up(edit self, weight: Gross, is_held: Bool) -> List<Change> {
  proved require @stops.is_empty()

  loading.stack_to(edit @entries, weight, is_held)
  [report(edit @reported, weight)]
}

fn Load.lift(edit self, weight: Weight, is_held: Bool) -> List<Change> {
  proved require @level() - weight >= lightest_sack - tolerance

  grams = @weight() - weight
  @stops.push(Stop { weight, is_held, lifts: [Lift { settled: grams, held: grams }] })
  [:removed(grams)]
}

// A small change while sacks are off only tells us more about the last stop. One comes with every
// reading that's held, so it's added to the scoops without working out `scooped` again.
fn Load.creep(edit self, weight: Weight) -> List<Change> {
  proved require weight <= @total()

  grams = weight - @weight()
  edit last = @stops[@stops.size - 1]
  if not last.is_held and edit last.lifts.last() is some(lift) { lift.held -= grams }
  @move_stop(weight)
  @scoops.add(grams)
  []
}

fn Load.put_some_back(
  edit self,
  weight: Weight,
  is_held: Bool,
  count: Size,
  sign: Sign,
) -> List<Change> {
  proved require weight <= @total()

  grams = weight - @weight()
  unloading.undo_lifts(edit @stops, count)

  // A brief level doesn't move the stop that it came back to, unless there was a scoop in between.
  if is_held or (sign is :size and not is_same_weight(weight, @weight())) { @move_stop(weight) }
  [:returned(grams)]
}

// Whatever was scooped or spilled while the sacks were off is adjusted now.
fn Load.put_all_back(edit self, weight: Weight, sign: Sign) -> List<Change> {
  grams = weight - @weight()
  change = weight - @gross()
  @stops.clear()
  if change.abs() <= tolerance { return [:returned(grams)] }

  match sign {
    // There may have been several changes, and they add no entry however much they come to.
    :size => loading.adjust_to(edit @entries, Gross(weight))
    // A sack was shifted, and its change is like any other scoop.
    :level => loading.stack_to(edit @entries, Gross(weight), is_held: true)
  }

  _ = report(edit @reported, Gross(weight))
  [:returned(grams - change), :adjusted(change)]
}

fn Load.withdraw(edit self, weight: Gross, is_held: Bool) -> List<Change> {
  stops = light_sacks.widened(@entries, @stops)
  left = tracing.still_on(@reported, stops)
  withdrawn = @gross() - left.sum()
  @stops.clear()
  @entries = withdrawing.replaced(@entries, stops, weight, is_held)
  @reported = left
  [:withdrawn(withdrawn), report(edit @reported, weight)]
}

// Moves the last stop to a level that's held. It takes in any others that it comes near, so stops
// stay at least a sack apart, which bounds how many a load can have.
fn Load.move_stop(edit self, weight: Weight) {
  proved require weight <= @total()
  claim @reported == old @reported and @entries == old @entries
  claim @stops.last() is some(last) and last.weight == weight and last.is_held
  claim every level: Int {
    if were_held_at(level, old @stops) or level == weight { were_held_at(level, @stops) }
  }

  apart = max(weight + light_sacks.least_of_all(@entries), @weight() + 1)
  first_near = @stops.partition_point(stop => stop.weight >= apart)
  moved = unloading.merged(@stops[first_near..], weight)
  @stops.truncate(first_near)
  @stops.push(moved)
}

// Makes the reported sacks add up to `weight`, and returns what to tell the terminal. The
// difference is a new sack if it's large enough. Otherwise it was scooped into or out of the top
// sack.
fn report(edit reported: List<Gross>, weight: Gross) -> Change {
  spec step = weight - old reported.sum()

  claim reported.sum() == weight
  claim if step >= lightest_sack { reported == old reported + [step] }

  difference = weight - reported.sum()
  while weight - reported.sum() < lightest_sack { reported.pop() }
  reported.push(weight - reported.sum())
  if difference >= lightest_sack { :added(difference) } else { :adjusted(difference) }
}

// What's on the platform and what has come off it, less what went on.
fn Load.scooped(self) -> Int {
  lifted = @stops.sum(stop => stop.lifts.sum(lift => lift.settled))
  @weight() + lifted - @entries.sum(entry => entry.as_added())
}

// Has the load listed as if it all came off together.
pub fn Load.forget_stops(edit self) { @stops.clear() }

// The weights to list when the platform has cleared, with `left` grams lying on it.
pub fn Load.final_sacks(self, left: Int) -> List<Gross> {
  claim result.sum() == @total()
    and result.size >= @entries.count(entry => entry.basis is not :paused)
  claim if (every i in 0..@stops.size {
    unloading.drop_at(i, @total(), @stops) <= weights.heaviest_sack
  }) and light_sacks.are_wide(@total(), @stops, light_sacks.least_of_all(@entries)) {
    result == separating.listed(@entries, @stops, @scoops.finished(left))
  }

  stops = unloading.with_spills_moved(@gross(), light_sacks.widened(@entries, @stops))
  separating.listed(@entries, stops, @scoops.finished(left))
}
