// Works out which sacks have come off, in whatever order, from the levels on the way down.
// That's what the terminal is told was withdrawn. It takes guessing, so the list is made by
// `separating` instead.
import ./weights { Gross, Weight, heaviest_sack, is_same_weight, lightest_sack, tolerance }

// A level at which the platform stood on the way down. It follows changes of less than a sack.
pub data Stop {
  weight: Weight,
  is_held: Bool,
  below: Int = 0,  // how much lower it was held, before such changes
  above: Int = 0,  // and how much higher
  // What was off after the drop to it. If it has taken in other stops, theirs come first.
  off: List<Off> = [],
}

// The sum of the drops up to some point, without the smaller changes between them. A drop is
// measured twice: to where the scale first settled, which may include a lean, and to where it was
// first held, which may include a spill.
pub data Off { settled: Int = 0, held: Int = 0 }

pub fn off_now(stops: [Stop]) -> Off { stops.last()?.off.last() else Off {} }

// How far a rise takes the unloading back: to the first `stops` stops, and the first `drops` drops
// of the last of those.
pub data Return { stops: Size, drops: Size = 0 }

// If a rise is what the latest drops took off, by this measure of them, returns those that are
// left.
pub fn undone_by(rise: Int, stops: [Stop], measure: fn(Off) -> Int) -> Return? {
  left = measure(off_now(stops)) - rise
  (low, high) = (left - tolerance, left + tolerance)
  if low <= 0 <= high { return Return { stops: 0 } }
  at = try stops.find_last_where(stop => stop.off.any(off => low <= measure(off) <= high))
  drop = try stops[at].off.find_last_where(off => low <= measure(off) <= high)
  Return { stops: at + 1, drops: drop + 1 }
}

// The size of each drop, as it first settled.
pub fn drop_sizes(stops: [Stop]) -> List<Int> {
  sums = stops.flat_map(stop => stop.off.map(off => off.settled))
  List.filled_by(sums.size, at => sums[at] - (sums.get(at - 1) else 0))
}

data Item { gross: Gross, is_on: Bool = true }

// Returns the sacks that are still on at the last stop. If no sacks explain that level, what's left
// is known only by its weight, and is returned as one.
pub fn still_on(sacks: [Gross], stops: [Stop]) -> List<Gross> {
  claim if stops.last() is some(last) { (result.sum() - last.weight).abs() <= tolerance }

  last = stops.last() else return copy sacks
  left = follow(sacks, stops).filter(item => item.is_on).map(item => item.gross)
  if is_same_weight(left.sum(), last.weight) { left } else { [Gross(last.weight)] }
}

// A stop that nothing explains is passed over, since a sack may have been only partly lifted.
fn follow(sacks: [Gross], stops: [Stop]) -> List<Item> {
  claim result.sum(item => item.gross) == sacks.sum() and result.size >= sacks.size

  var items = sacks.map(gross => Item { gross }), above = sacks.sum()
  for at, stop in stops {
    invariant items.sum(item => item.gross) == sacks.sum() and items.size >= sacks.size

    grams = above - stop.weight
    match explain(items, grams, stops[at..]) else continue {
      :one(i) => items[i].is_on = false
      :two(i, j) => {
        items[i].is_on = false
        items[j].is_on = false
      }
      :part_of(i) => {
        items[i].gross -= grams
        items.insert(i + 1, Item { gross: grams, is_on: false })
      }
    }

    above = stop.weight
  }

  items
}

// Which items a drop took off.
type Explanation = one(Size) | two(Size, Size) | part_of(Size)

// Explains the drop of `grams` that ended at the first of `stops`.
fn explain(items: [Item], grams: Int, stops: [Stop]) -> Explanation? {
  if find_one(items, grams) is some(i) { return :one(i) }
  if find_two(items, grams) is some((i, j)) { return :two(i, j) }
  :part_of(try find_pile(items, grams, stops))
}

// Finds the item that a sack of `grams` was part of, when it came off at the first of `stops`.
fn find_pile(items: [Item], grams: Int, stops: [Stop]) -> Size? {
  later = List.filled_by(stops.size, at => drop_after(stops, at))
  if grams < lightest_sack or may_be_lean(stops[0], grams, later[0]) { return none }

  var best: Size? = none, best_rank = (Int.max_value(), true)
  for i, item in items {
    rest = item.gross - grams
    may_be_one_sack = item.gross <= heaviest_sack
    if not item.is_on or rest < lightest_sack { continue }
    if may_be_one_sack and not stops[0].is_held { continue }

    // The best sign is that the rest of it comes off later, and the next best is its size.
    var error = tolerance + 1
    for drop in later { error = min(error, (drop - rest).abs()) }
    if (error, may_be_one_sack) <= best_rank {
      best = i
      best_rank = (error, may_be_one_sack)
    }
  }

  best
}

// The step down from a stop to the next one, or to the empty platform.
pub fn drop_after(stops: [Stop], at: Size) -> Int {
  if at + 1 < stops.size { stops[at].weight - stops[at + 1].weight } else { stops[at].weight }
}

// Whether a stop between these two drops was brief, and partway down what could be a single sack.
fn may_be_lean(stop: Stop, drop_before: Int, next_drop: Int) -> Bool {
  not stop.is_held and drop_before + next_drop <= heaviest_sack
}

// Finds the sack on the platform that's closest to `grams`, and the highest if several are.
fn find_one(items: [Item], grams: Int) -> Size? {
  var best: Size? = none, best_error = tolerance
  for i, item in items {
    error = (item.gross - grams).abs()
    if item.is_on and error <= best_error {
      best = i
      best_error = error
    }
  }

  best
}

// Finds two sacks on the platform that add up to `grams`, starting from the top.
fn find_two(items: [Item], grams: Int) -> (Size, Size)? {
  for upper, item in reverse items {
    if item.is_on and find_one(items[..upper], grams - item.gross) is some(lower) {
      return (lower, upper)
    }
  }

  none
}
