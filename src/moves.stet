// Decides what a level does to a load, without changing it. `Load.move_to` then carries that out,
// and the desk asks first whether it's allowed.
part of load

// What a level does to a load.
pub type Move =
  | nothing                // It's noise, or a small change that isn't held.
  | top_up                 // Nothing is off, and a sack goes on or one is scooped.
  | lift                   // A sack or more comes off.
  | creep                  // Sacks are off, and the platform changes by less than one.
  | some_back(Size, Sign)  // This many of the latest lifts are put back, and others stay off.
  | all_back(Sign)         // All that came off is put back.
  | withdrawal             // Something else goes on instead.

// How a put-back is known. The rise is the `size` of the latest lifts, which a scoop or a spill in
// between doesn't change. Or else it ends at a `level` that the load came down from.
pub type Sign = size | level

// Returns what a level of `weight` would do. The first rule that fits wins.
pub fn Load.move_for(self, weight: Weight, is_held: Bool) -> Move {
  // Putting sacks back is never taken for a withdrawal.
  claim if @came_down_from(weight) or @is_undone_at(weight) { result is not :withdrawal }

  grams = weight - @weight()
  if light_sacks.is_lift(-grams, @entries, @stops) { return :lift }

  // The filter measures from the last level and not from the load, so noise can let such a step by.
  if grams < lightest_sack and not is_held { return :nothing }

  if @stops.is_empty() {
    is_noise = grams.abs() <= noise or light_sacks.is_top_sack_short(@entries, grams)
    return if is_noise { :nothing } else { :top_up }
  }

  if @back_by_size(weight) is some(move) { return move }
  if grams < lightest_sack and weight < @gross() - tolerance { return :creep }
  @back_by_level(weight) else @back_from_shift(weight, is_held) else :withdrawal
}

// Finds the put-back if a rise to `weight` is what the latest lifts took off. Scoops may have made
// up for the others.
fn Load.back_by_size(self, weight: Weight) -> Move? {
  claim (result is not none) == @is_undone_at(weight)
  claim if result is some(move) {
    match move {
      :all_back(sign) => sign is :size and (@is_all_undone_at(weight) or weight >= @total() - 200)
      :some_back(_, _) => weight < @total() - 200
      else => false
    }
  }

  first = try unloading.first_undone(weight - @weight(), @stops)
  if first == 0 or weight >= @gross() - tolerance { return :all_back(:size) }
  :some_back(lifts(@stops).size - first, :size)
}

// Finds the put-back if the platform is back at a level that it came down from.
fn Load.back_by_level(self, weight: Weight) -> Move? {
  claim if not @stops.is_empty() { (result is not none) == @came_down_from(weight) }

  if is_same_weight(weight, @gross()) { return :all_back(:level) }
  at = try @stops.find_last_where(
    stop => -stop.below - tolerance <= weight - stop.weight <= stop.above + tolerance
  )
  @back_to_stop(at)
}

// Finds the put-back if a sack was only partly lifted from a level that was held. It may then be
// set down with a scoop more or less.
fn Load.back_from_shift(self, weight: Weight, is_held: Bool) -> Move? {
  claim if result is not none { is_held and @was_shifted(weight) }

  if not is_held { return none }
  if (weight - @gross()).abs() < lightest_sack {
    return if @is_partial_lift_from(@gross()) { :all_back(:level) } else { none }
  }

  at = try @stops.find_last_where(
    stop => stop.is_held and (weight - stop.weight).abs() < lightest_sack
  )
  if @is_partial_lift_from(@stops[at].weight) { @back_to_stop(at) } else { none }
}

fn Load.is_partial_lift_from(self, above: Int) -> Bool {
  @stops.last() is some(last)
    and withdrawing.is_partial_lift(@entries, above - last.weight, last.is_held)
}

fn Load.back_to_stop(self, at: Size) -> Move { :some_back(lifts(@stops[at + 1..]).size, :level) }
