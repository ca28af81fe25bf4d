// Works out which sacks have come off, in whatever order, from the levels on the way down.
// Those levels also show the separate weights of sacks that went on together.
import ./weights { Gross, heaviest_sack, lightest_sack, noise }

// A step is the difference of two levels, so it has the noise of both.
const tolerance = 2 * noise

pub fn is_same_weight(a: Int, b: Int) -> Bool { (a - b).abs() <= tolerance }

// A level at which the platform stood on the way down.
pub data Stop { weight: Gross, is_held: Bool }

data Item { gross: Gross, is_on: Bool = true }

// Returns the sacks, with any that went on together and came off separately listed separately.
pub fn separated(sacks: [Gross], stops: [Stop]) -> List<Gross> {
  // Separating sacks neither gains nor loses a gram, and never joins two.
  claim result.sum() == sacks.sum() and result.size >= sacks.size

  follow(sacks, stops).map(item => item.gross)
}

// Returns the sacks that are still on at the last stop. If no sacks explain that level, what's left
// is known only by its weight, and is returned as one.
pub fn still_on(sacks: [Gross], stops: [Stop]) -> List<Gross> {
  last = stops.last() else return copy sacks
  left = follow(sacks, stops).filter(item => item.is_on).map(item => item.gross)
  if is_same_weight(left.sum(), last.weight) { left } else { [last.weight] }
}

// A stop that nothing explains is passed over, since a sack may have been only partly lifted.
fn follow(sacks: [Gross], stops: [Stop]) -> List<Item> {
  claim result.sum(item => item.gross) == sacks.sum() and result.size >= sacks.size

  var items = sacks.map(gross => Item { gross })
  for at, stop in stops {
    invariant items.sum(item => item.gross) == sacks.sum() and items.size >= sacks.size

    missing = items.sum(item => if item.is_on { item.gross } else { 0 }) - stop.weight
    if find_one(items, missing) is some(i) {
      items[i].is_on = false
    } else if find_two(items, missing) is some((i, j)) {
      items[i].is_on = false
      items[j].is_on = false
    } else if find_pile(items, missing, stops[at..]) is some(i) {
      items[i].gross -= missing
      items.insert(i + 1, Item { gross: missing, is_on: false })
    }
  }

  items
}

// Finds the item that a sack of `grams` was part of, when it came off at the first of `stops`.
fn find_pile(items: [Item], grams: Int, stops: [Stop]) -> Size? {
  // The drops that follow, down to the empty platform.
  later = List.filled_by(stops.size, i => stops[i].weight - (stops.get(i + 1)?.weight else 0))

  // A brief stop partway down what could be a single sack may have been a lean.
  is_held = stops[0].is_held
  if grams < lightest_sack or (not is_held and grams + later[0] <= heaviest_sack) { return none }

  // The best sign is that the rest of it comes off later, and the next best is its size.
  var best: Size? = none, best_rank = 0
  for i, item in items {
    rest = item.gross - grams
    is_too_heavy = item.gross > heaviest_sack
    if not item.is_on or rest < lightest_sack or not (is_held or is_too_heavy) { continue }
    rank = if later.any(drop => is_same_weight(drop, rest)) {
      2
    } else if is_too_heavy {
      1
    } else {
      0
    }

    if rank >= best_rank {
      best = i
      best_rank = rank
    }
  }

  best
}

// Finds the sack on the platform that's closest to `grams`, and the highest if several are.
fn find_one(items: [Item], grams: Int) -> Size? {
  var best: Size? = none, best_error = tolerance
  for i, item in items {
    error = (item.gross - grams).abs()
    if item.is_on and error <= best_error {
      best = i
      best_error = error
    }
  }

  best
}

// Finds two sacks on the platform that add up to `grams`, starting from the top.
fn find_two(items: [Item], grams: Int) -> (Size, Size)? {
  for upper, item in reverse items {
    if item.is_on and find_one(items[..upper], grams - item.gross) is some(lower) {
      return (lower, upper)
    }
  }

  none
}
