// Works out which sacks have come off, in whatever order, from the stops on the way down. It's used
// when sacks are withdrawn. It guesses which pile a sack came from, which the list never does.
import ./unloading { Stop }
import ./weights { Gross, heaviest_sack, is_same_weight, lightest_sack, tolerance }

data Item { gross: Gross, is_on: Bool = true }

// Returns the sacks that are still on at the last stop. If no sacks explain that level, what's left
// is known only by its weight, and is returned as one.
pub fn still_on(sacks: [Gross], stops: [Stop]) -> List<Gross> {
  claim if stops.last() is some(last) { (result.sum() - last.weight).abs() <= tolerance }

  last = stops.last() else return copy sacks
  left = follow(sacks, stops).filter(item => item.is_on).map(item => item.gross)
  if is_same_weight(left.sum(), last.weight) { left } else { [Gross(last.weight)] }
}

// A stop that nothing explains is passed over, since a sack may have been only partly lifted.
fn follow(sacks: [Gross], stops: [Stop]) -> List<Item> {
  claim result.sum(item => item.gross) == sacks.sum() and result.size >= sacks.size

  var items = sacks.map(gross => Item { gross }), above = sacks.sum()
  for at, stop in stops {
    invariant items.sum(item => item.gross) == sacks.sum() and items.size >= sacks.size

    grams = above - stop.weight
    match explain(items, grams, stops[at..]) else continue {
      :one(i) => items[i].is_on = false
      :two(i, j) => {
        items[i].is_on = false
        items[j].is_on = false
      }
      :part_of(i) => {
        items[i].gross -= grams
        items.insert(i + 1, Item { gross: grams, is_on: false })
      }
    }

    above = stop.weight
  }

  items
}

// Which items a drop took off.
type Explanation = one(Size) | two(Size, Size) | part_of(Size)

// Explains the drop of `grams` that ended at the first of `stops`.
fn explain(items: [Item], grams: Int, stops: [Stop]) -> Explanation? {
  if find_one(items, grams) is some(i) { return :one(i) }
  if find_two(items, grams) is some((i, j)) { return :two(i, j) }
  :part_of(try find_pile(items, grams, stops))
}

// Finds the item that a sack of `grams` was part of, when it came off at the first of `stops`.
fn find_pile(items: [Item], grams: Int, stops: [Stop]) -> Size? {
  later = List.filled_by(stops.size, at => stops[at].weight - (stops.get(at + 1)?.weight else 0))
  if grams < lightest_sack or may_be_lean(stops[0], grams, later[0]) { return none }

  var best: Size? = none, best_rank = (Int.max_value(), true)
  for i, item in items {
    rest = item.gross - grams
    may_be_one_sack = item.gross <= heaviest_sack
    if not item.is_on or rest < lightest_sack { continue }
    if may_be_one_sack and not stops[0].is_held { continue }

    // The best sign is that the rest of it comes off later, and the next best is its size.
    var error = tolerance + 1
    for drop in later { error = min(error, (drop - rest).abs()) }
    if (error, may_be_one_sack) <= best_rank {
      best = i
      best_rank = (error, may_be_one_sack)
    }
  }

  best
}

// Whether a stop between these two drops was brief, and partway down what could be a single sack.
fn may_be_lean(stop: Stop, drop_before: Int, next_drop: Int) -> Bool {
  not stop.is_held and drop_before + next_drop <= heaviest_sack
}

// Finds the sack on the platform that's closest to `grams`, and the highest if several are.
fn find_one(items: [Item], grams: Int) -> Size? {
  var best: Size? = none, best_error = tolerance
  for i, item in items {
    error = (item.gross - grams).abs()
    if item.is_on and error <= best_error {
      best = i
      best_error = error
    }
  }

  best
}

// Finds two sacks on the platform that add up to `grams`, starting from the top.
fn find_two(items: [Item], grams: Int) -> (Size, Size)? {
  for upper, item in reverse items {
    if item.is_on and find_one(items[..upper], grams - item.gross) is some(lower) {
      return (lower, upper)
    }
  }

  none
}
