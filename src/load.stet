// Follows one load from its first sack until the platform clears, and reads its steps as sacks.
//
// A sack that comes off may be the start of unloading, so it stays in the load. It's withdrawn only
// if something else goes on before the platform clears.
import ./light_sacks { Least }
import ./loading { Entry, grosses }
import ./scooping { Scoops }
import ./separating
import ./tracing
import ./unloading { Lift, Stop, lifts, undoes }
import ./withdrawing
import ./weights { Gross, Weight, is_same_weight, lightest_sack, noise, tolerance }

// What a step between two levels was taken to be, and its size in grams.
pub type Change = added(Gross) | adjusted(Int) | removed(Int) | returned(Int) | withdrawn(Int)

// What a level does to a load.
pub type Move =
  | nothing  // It's noise, or a small change that isn't held.
  | top_up   // Nothing is off, and a sack goes on or one is scooped.
  | lift     // A sack or more comes off.
  | creep    // Sacks are off, and the platform changes by less than one.
  // The latest `count` lifts are put back, and others are still off.
  | some_back(count: Size, Sign)
  | all_back(Sign)  // All that came off is put back.
  | withdrawal      // Something else goes on instead.

// How a put-back is known. The rise is the `size` of the latest lifts, which a scoop or a spill in
// between doesn't change. Or else it ends at a `level` that the load came down from.
pub type Sign = size | level

pub type Load {
  // What the list is made from. It can correct an earlier reply, puts a scoop down to the sack with
  // room for it, and never guesses which pile a withdrawn sack came from.
  entries: List<Entry>,
  // The same weight, cut up as the terminal was told of it. A withdrawal's replies are worked out
  // from these, so that they follow on from those that were already sent.
  pub readonly reported: List<Gross>,
  pub readonly stops: List<Stop> = [],  // the levels since sacks began to come off
  scoops: Scoops,
}
  claim loading.total(@entries) == @reported.sum()
  claim every stop in @stops {
    stop.above >= 0 and stop.weight + stop.above <= @reported.sum()
  }
  claim every lower in 0..@stops.size {
    every upper in 0..lower {
      @stops[upper].weight - @stops[lower].weight >= lightest_sack - tolerance
    }
  }

pub fn Load.new(first: Gross, is_held: Bool, lying: Int) -> Load {
  claim result.stops.is_empty()
    and result.reported == [first]
    and result.entries == [Entry { gross: first, basis: loading.basis_above([], is_held) }]

  Load {
    entries: [Entry { gross: first, basis: if is_held { :weighed } else { :paused } }],
    reported: [first],
    scoops: Scoops.new(lying),
  }
}

// The weights to list when the platform has cleared, with `left` grams lying on it.
pub fn Load.final_sacks(self, left: Int) -> List<Gross> {
  claim result.sum() == @total()
    and result.size >= @entries.count(entry => entry.basis is not :paused)
  claim if (every i in 0..@stops.size {
    unloading.drop_at(i, @total(), @stops) <= weights.heaviest_sack
  }) and light_sacks.are_wide(@total(), @stops, light_sacks.least_of_all(@entries)) {
    result == separating.listed(@entries, @stops, @scoops.finished(left))
  }

  stops = unloading.with_spills_moved(@gross(), light_sacks.widened(@entries, @stops))
  separating.listed(@entries, stops, @scoops.finished(left))
}

// What's on the platform and what has come off it, less what went on.
fn Load.scooped(self) -> Int {
  lifted = @stops.sum(stop => stop.lifts.sum(lift => lift.settled))
  @weight() + lifted - @entries.sum(entry => entry.as_added())
}

// The least that counts as a sack just now. A drop of less is a scoop, and under it the platform is
// clear.
pub fn Load.least_sack(self) -> Least { light_sacks.least_still_on(@entries, @stops) }

// What the load weighs, with any sacks that are off.
pub spec fn Load.total(self) -> Int { @reported.sum() }

// What's on the platform now.
pub spec fn Load.level(self) -> Int { @stops.last()?.weight else @total() }

// Whether sacks are off, and the platform stood at `weight` as they came off, or just before.
pub spec fn Load.came_down_from(self, weight: Int) -> Bool {
  not @stops.is_empty()
    and ((weight - @total()).abs() <= 2 * noise
      or @stops.any(stop => spans(stop, weight, 2 * noise)))
}

// Whether a rise to `weight` is what the latest lifts took off, within 200 g.
pub spec fn Load.is_undone_at(self, weight: Int) -> Bool {
  all = lifts(@stops)
  any first in 0..all.size { undoes(weight - @level(), all[first..]) }
}

// The same, for all of the lifts.
pub spec fn Load.is_all_undone_at(self, weight: Int) -> Bool {
  undoes(weight - @level(), lifts(@stops))
}

// Whether a level of `weight` puts sacks back, and leaves no small changes to be adjusted.
pub spec fn Load.is_back_at(self, weight: Int) -> Bool {
  (@came_down_from(weight) or (@is_undone_at(weight) and weight <= @total() + 2 * noise))
    and not @is_all_undone_at(weight)
}

// Whether `weight` is within a scoop of a level that the load came down from, and what has come off
// since then can't have been whole sacks.
spec fn Load.was_shifted(self, weight: Int) -> Bool {
  @is_shift(@total(), weight) or @stops.any(stop => stop.is_held and @is_shift(stop.weight, weight))
}

spec fn Load.is_shift(self, from: Int, to: Int) -> Bool {
  last = @stops.last() else return false
  (to - from).abs() < lightest_sack
    and not (Gross.of(from - last.weight) is some(dip)
      and withdrawing.may_be_sacks(@entries, dip, last.is_held))
}

spec fn spans(stop: Stop, weight: Int, error: Int) -> Bool {
  stop.weight - stop.below - error <= weight <= stop.weight + stop.above + error
}

spec fn were_held_at(weight: Int, stops: [Stop]) -> Bool {
  stops.any(stop => stop.is_held and spans(stop, weight, 0))
}

// What the load weighs, with any sacks that are off.
pub fn Load.gross(self) -> Int {
  claim result == @total()

  @reported.sum()
}

// What's on the platform now.
fn Load.weight(self) -> Int {
  claim result == @level()

  if @stops.last() is some(stop) { stop.weight } else { @gross() }
}

// Decides what a level of `weight` would do to the load.
pub fn Load.move_for(self, weight: Weight, is_held: Bool) -> Move {
  grams = weight - @weight()
  if light_sacks.is_lift(-grams, @entries, @stops) { return :lift }

  // The filter measures from the last level and not from the load, so noise can let such a step by.
  if grams < lightest_sack and not is_held { return :nothing }

  if @stops.is_empty() {
    is_noise = grams.abs() <= noise or light_sacks.is_top_sack_short(@entries, grams)
    return if is_noise { :nothing } else { :top_up }
  }

  if @back_by_size(weight) is some(move) { return move }
  if grams < lightest_sack and weight < @gross() - tolerance { return :creep }
  @back_by_level(weight) else @back_from_shift(weight, is_held) else :withdrawal
}

// Finds the put-back if a rise to `weight` is what the latest lifts took off. Scoops may have made
// up for the others.
fn Load.back_by_size(self, weight: Weight) -> Move? {
  first = try unloading.first_undone(weight - @weight(), @stops)
  if first == 0 or weight >= @gross() - tolerance { return :all_back(:size) }
  :some_back(lifts(@stops).size - first, :size)
}

// Finds it if the platform is back at a level that it came down from.
fn Load.back_by_level(self, weight: Weight) -> Move? {
  if is_same_weight(weight, @gross()) { return :all_back(:level) }
  at = try @stops.find_last_where(
    stop => -stop.below - tolerance <= weight - stop.weight <= stop.above + tolerance
  )
  @back_to_stop(at)
}

// Finds it if a sack was only partly lifted from such a level. It may then be set down with a scoop
// more or less.
fn Load.back_from_shift(self, weight: Weight, is_held: Bool) -> Move? {
  if not is_held { return none }
  if (weight - @gross()).abs() < lightest_sack {
    return if @is_partial_lift_from(@gross()) { :all_back(:level) } else { none }
  }

  at = try @stops.find_last_where(
    stop => stop.is_held and (weight - stop.weight).abs() < lightest_sack
  )
  if @is_partial_lift_from(@stops[at].weight) { @back_to_stop(at) } else { none }
}

fn Load.is_partial_lift_from(self, above: Int) -> Bool {
  @stops.last() is some(last)
    and withdrawing.is_partial_lift(@entries, above - last.weight, last.is_held)
}

fn Load.back_to_stop(self, at: Size) -> Move { :some_back(lifts(@stops[at + 1..]).size, :level) }

pub fn Load.move_to(edit self, weight: Weight, is_held: Bool) -> List<Change> {
  spec step = weight - old @level()
  spec least = (old self).least_sack()
  spec is_undone = (old self).is_undone_at(weight)
  spec move = (old self).move_for(weight, is_held)

  // The sacks always add up to a weight that was on the platform at one time.
  claim @reported == old @reported or (@total() == weight and @stops.is_empty())

  // A brief level changes them only by a step up of a sack or more.
  claim if not is_held and step < lightest_sack {
    @reported == old @reported and @entries == old @entries
  }

  // The load keeps up with the platform, apart from noise and a brief rise.
  claim if is_held or step <= 0 { weight <= @level() + 2 * noise }
  claim if old @stops.is_empty() and step > -least { @stops.is_empty() }

  // They never add up to less than a level that's held, apart from noise.
  claim if is_held { weight <= @total() + 2 * noise } else { weight < @total() + lightest_sack }

  // A step up on a full pile is one more sack, and taking sacks off loses none.
  claim if old @stops.is_empty() and step >= lightest_sack { @reported == old @reported + [step] }
  claim if step <= -least { @reported == old @reported }

  // A step of less than a sack, allowing for noise, adds none.
  claim if step < lightest_sack - tolerance { not result.any(change => change is :added(_)) }

  // The same goes for the entries that the list is made from.
  claim if old @stops.is_empty() and step >= lightest_sack {
    grosses(@entries) == grosses(old @entries) + [step]
  }

  claim if step <= -least { @entries == old @entries }

  // The new entry is weighed only if the levels above and below it were both held.
  claim if old @stops.is_empty() and step >= lightest_sack {
    @entries
      == old @entries + [Entry { gross: step, basis: loading.basis_above(old @entries, is_held) }]
  }

  // Each drop is one more stop, and the last stop is marked as held once it has been.
  claim if step <= -least {
    result == [:removed(-step)]
      and @stops.last() is some(last)
      and @stops == old @stops + [Stop { weight, is_held, lifts: last.lifts }]
      and last.lifts is [lift]
      and lift.settled == -step
  }

  claim if is_held and step.abs() <= noise and weight < old @total() - 2 * noise {
    @stops.last() is some(last) and last.weight == weight and last.is_held
  }

  // Until sacks go back on, the stops remember every level that's held.
  claim if step < lightest_sack and not is_undone and not @stops.is_empty() {
    every level: Int {
      if were_held_at(level, old @stops) or (is_held and level == weight) {
        were_held_at(level, @stops)
      }
    }
  }

  // A top sack that's still within 200 g of its weight isn't lost by falling under 5 kg.
  claim if old @stops.is_empty()
      and (old @entries).last() is some(top)
      and light_sacks.least_of(top) <= top.gross + step < lightest_sack {
    @entries == old @entries
  }

  // Putting sacks back withdraws nothing. Small changes are adjusted only once all are back.
  claim if is_undone and (is_held or step >= lightest_sack) { result is [:returned(_), ..] }
  claim if is_undone or (old self).came_down_from(weight) {
    not result.any(change => change is :withdrawn(_) | :added(_))
  }

  claim if (old self).is_back_at(weight) { @reported == old @reported and @entries == old @entries }

  // Any other rise is a return only if what was off can't have been sacks that were swapped.
  claim if result is [:returned(_), ..]
      and not is_undone
      and not (old self).came_down_from(weight) {
    is_held and (old self).was_shifted(weight)
  }

  // `move_for` tells beforehand whether a level puts sacks back or withdraws them.
  claim (move is :some_back(_, _) | :all_back(_)) == result.any(change => change is :returned(_))
  claim (move is :withdrawal) == result.any(change => change is :withdrawn(_))

  // Any other level takes less than a sack out of the load, unless that's the sum of the spills
  // while sacks were off.
  claim move is :withdrawal
    or (old self).is_all_undone_at(weight)
    or @total() > old @total() - lightest_sack

  // While sacks are off, the entries change only by a withdrawal, or by a scoop as they come back.
  claim if not old @stops.is_empty() {
    if result is [:withdrawn(_), _] {
      Gross.of(weight) is some(gross)
        and @entries == withdrawing.replaced(
          old @entries,
          light_sacks.widened(old @entries, old @stops),
          gross,
          is_held,
        )
    } else if result is [:returned(_), :adjusted(scoop)] {
      scoop == weight - old @total()
        and if is_undone {
          loading.is_adjusted(@entries, old @entries, scoop)
        } else {
          is_held
            and scoop.abs() < lightest_sack
            and loading.is_scooped(@entries, old @entries, scoop)
        }
    } else {
      @entries == old @entries
    }
  }

  changes = match @move_for(weight, is_held) {
    :nothing => return []
    :top_up => @top_up(Gross(weight), is_held)
    :lift => @lift(weight, is_held)
    :creep => return @creep(weight)
    :some_back(count, sign) => @put_some_back(weight, is_held, count, sign)
    :all_back(sign) => @put_all_back(weight, sign)
    :withdrawal => @withdraw(Gross(weight), is_held)
  }

  @scoops.follow(@scooped())
  changes
}

fn Load.top_up(edit self, weight: Gross, is_held: Bool) -> List<Change> {
  proved require @stops.is_empty()

  loading.stack_to(edit @entries, weight, is_held)
  [report(edit @reported, weight)]
}

fn Load.lift(edit self, weight: Weight, is_held: Bool) -> List<Change> {
  proved require @level() - weight >= lightest_sack - tolerance

  grams = @weight() - weight
  @stops.push(Stop { weight, is_held, lifts: [Lift { settled: grams, held: grams }] })
  [:removed(grams)]
}

// A small change while sacks are off only tells us more about the last stop. One comes with every
// reading that's held, so it's added to the scoops without working out `scooped` again.
fn Load.creep(edit self, weight: Weight) -> List<Change> {
  proved require weight <= @total()

  grams = weight - @weight()
  edit last = @stops[@stops.size - 1]
  if not last.is_held and edit last.lifts.last() is some(lift) { lift.held -= grams }
  @move_stop(weight)
  @scoops.add(grams)
  []
}

fn Load.put_some_back(
  edit self,
  weight: Weight,
  is_held: Bool,
  count: Size,
  sign: Sign,
) -> List<Change> {
  proved require weight <= @total()

  grams = weight - @weight()
  unloading.undo_lifts(edit @stops, count)

  // A brief level doesn't move the stop that it came back to, unless there was a scoop in between.
  if is_held or (sign is :size and not is_same_weight(weight, @weight())) { @move_stop(weight) }
  [:returned(grams)]
}

// Whatever was scooped or spilled while the sacks were off is adjusted now.
fn Load.put_all_back(edit self, weight: Weight, sign: Sign) -> List<Change> {
  grams = weight - @weight()
  change = weight - @gross()
  @stops.clear()
  if change.abs() <= tolerance { return [:returned(grams)] }

  match sign {
    // There may have been several changes, and they add no entry however much they come to.
    :size => loading.adjust_to(edit @entries, Gross(weight))
    // A sack was shifted, and its change is like any other scoop.
    :level => loading.stack_to(edit @entries, Gross(weight), is_held: true)
  }

  _ = report(edit @reported, Gross(weight))
  [:returned(grams - change), :adjusted(change)]
}

fn Load.withdraw(edit self, weight: Gross, is_held: Bool) -> List<Change> {
  before = @gross()
  stops = light_sacks.widened(@entries, @stops)
  @reported = tracing.still_on(@reported, stops)
  @entries = withdrawing.replaced(@entries, stops, weight, is_held)
  @stops.clear()
  withdrawn = before - @gross()
  [:withdrawn(withdrawn), report(edit @reported, weight)]
}

// Moves the last stop to a level that's held. It takes in any others that it comes near, so stops
// stay at least a sack apart, which bounds how many a load can have.
fn Load.move_stop(edit self, weight: Weight) {
  proved require weight <= @total()
  claim @reported == old @reported and @entries == old @entries
  claim @stops.last() is some(last) and last.weight == weight and last.is_held
  claim every level: Int {
    if were_held_at(level, old @stops) or level == weight { were_held_at(level, @stops) }
  }

  apart = max(weight + light_sacks.least_of_all(@entries), @weight() + 1)
  first_near = @stops.partition_point(stop => stop.weight >= apart)
  moved = unloading.merged(@stops[first_near..], weight)
  @stops.truncate(first_near)
  @stops.push(moved)
}

// Has the load listed as if it all came off together.
pub fn Load.forget_stops(edit self) { @stops.clear() }

// Makes the reported sacks add up to `weight`, and returns what to tell the terminal. The
// difference is a new sack if it's large enough. Otherwise it was scooped into or out of the top
// sack.
fn report(edit reported: List<Gross>, weight: Gross) -> Change {
  spec step = weight - old reported.sum()

  claim reported.sum() == weight
  claim if step >= lightest_sack { reported == old reported + [step] }

  difference = weight - reported.sum()
  while weight - reported.sum() < lightest_sack { reported.pop() }
  reported.push(weight - reported.sum())
  if difference >= lightest_sack { :added(difference) } else { :adjusted(difference) }
}
