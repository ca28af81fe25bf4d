// Works out which sacks have come off, in whatever order, from the levels on the way down.
import ./weights { Gross, noise }

// A step is the difference of two levels, so it has the noise of both.
const tolerance = 2 * noise

pub fn is_same_weight(a: Int, b: Int) -> Bool { (a - b).abs() <= tolerance }

// A level at which the platform stood on the way down.
pub data Stop { weight: Gross }

data Item { gross: Gross, is_on: Bool = true }

// Returns the sacks that are still on at the last stop. If no sacks explain that level, what's left
// is known only by its weight, and is returned as one.
pub fn still_on(sacks: [Gross], stops: [Stop]) -> List<Gross> {
  last = stops.last() else return copy sacks
  left = follow(sacks, stops).filter(item => item.is_on).map(item => item.gross)
  if is_same_weight(left.sum(), last.weight) { left } else { [last.weight] }
}

// A stop that nothing explains is passed over, since a sack may have been only partly lifted.
fn follow(sacks: [Gross], stops: [Stop]) -> List<Item> {
  var items = sacks.map(gross => Item { gross })
  for stop in stops {
    missing = items.sum(item => if item.is_on { item.gross } else { 0 }) - stop.weight
    if find_one(items, missing) is some(i) {
      items[i].is_on = false
    } else if find_two(items, missing) is some((i, j)) {
      items[i].is_on = false
      items[j].is_on = false
    }
  }

  items
}

// Finds the sack on the platform that's closest to `grams`, and the highest if several are.
fn find_one(items: [Item], grams: Int) -> Size? {
  var best: Size? = none, best_error = tolerance
  for i, item in items {
    error = (item.gross - grams).abs()
    if item.is_on and error <= best_error {
      best = i
      best_error = error
    }
  }

  best
}

// Finds two sacks on the platform that add up to `grams`, starting from the top.
fn find_two(items: [Item], grams: Int) -> (Size, Size)? {
  for upper, item in reverse items {
    if item.is_on and find_one(items[..upper], grams - item.gross) is some(lower) {
      return (lower, upper)
    }
  }

  none
}
