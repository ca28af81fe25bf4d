// The record of a load's way down. What came off is measured in two ways, which differ only if
// coffee was scooped or spilled:
// - A *lift* is what one step took off, and nothing else. Use `lifts` to recognize a sack, as when
//   it goes back on.
// - A *drop* is all the way from one stop to the next. The drops add up to the load, so use
//   `drops_from` to make lines of it.
import ./weights { Gross, Weight, heaviest_sack, is_same_weight, lightest_sack, tolerance }

// A level at which the platform stood on the way down. It follows changes of less than a sack.
pub data Stop {
  weight: Weight,
  is_held: Bool,
  below: Int = 0,  // how much lower it was held, before such changes
  above: Int = 0,  // and how much higher
  // The lift that led to it. If it has taken in other stops, theirs come first.
  lifts: List<Lift> = [],
}

// A lift's size is taken twice: to where the scale first settled, which may include a lean, and to
// where it was first held, which may include a spill.
pub data Lift { settled: Int, held: Int }

// Every lift that hasn't been put back, oldest first.
pub fn lifts(stops: [Stop]) -> List<Lift> { stops.flat_map(stop => stop.lifts) }

// Returns the lifts with the first `count` of them made into one.
pub fn with_first_joined(several: [Lift], count: Size) -> List<Lift> {
  first = several[..count]
  [Lift { settled: first.sum(lift => lift.settled), held: first.sum(lift => lift.held) }]
    + several[count..]
}

// Returns one stop that's held at `weight`, and remembers all that these stops did.
pub fn merged(stops: [Stop], weight: Weight) -> Stop {
  var moved = Stop { weight, is_held: true }
  for stop in stops {
    moved.lifts.extend(stop.lifts)
    if not stop.is_held { continue }
    moved.below = max(moved.below, weight - stop.weight + stop.below)
    moved.above = max(moved.above, stop.weight + stop.above - weight)
  }

  // Old lifts are no longer told apart once scoops have made up for a sack's weight since, which
  // bounds how many a stop can have.
  while moved.lifts[1..].sum(lift => lift.settled) > heaviest_sack {
    moved.lifts = with_first_joined(moved.lifts, 2)
  }

  moved
}

// Whether a rise is what these lifts took off, within 200 g.
pub spec fn undoes(rise: Int, undone: [Lift]) -> Bool {
  rise >= 4_800
    and ((undone.sum(lift => lift.settled) - rise).abs() <= 200
      or (undone.sum(lift => lift.held) - rise).abs() <= 200)
}

// If a rise is what the latest lifts took off, returns the position of the first of those.
pub fn first_undone(rise: Int, stops: [Stop]) -> Size? {
  spec all = lifts(stops)

  claim if result is some(first) {
    first < all.size and undoes(rise, all[first..])
  } else {
    every first in 0..all.size { not undoes(rise, all[first..]) }
  }

  if rise < lightest_sack - tolerance { return none }
  off = lifts(stops)
  tail_of(rise, off.map(lift => lift.settled)) else tail_of(rise, off.map(lift => lift.held))
}

// Finds where the sizes that add up to `grams` begin. They're all of them if they can be, and
// otherwise as few of the last as possible.
fn tail_of(grams: Int, sizes: [Int]) -> Size? {
  claim if result is some(first) {
    (first == 0 or first < sizes.size) and (sizes[first..].sum() - grams).abs() <= tolerance
  } else {
    every first in 0..sizes.size { (sizes[first..].sum() - grams).abs() > tolerance }
  }

  if is_same_weight(sizes.sum(), grams) { return 0 }
  var sum = 0
  for at, size in reverse sizes {
    invariant sum == sizes[at..].sum()
    invariant every first in at..sizes.size { (sizes[first..].sum() - grams).abs() > tolerance }

    sum += size
    if is_same_weight(sum, grams) { return at }
  }

  none
}

// Takes the latest `count` lifts off the record, along with each stop that's left with none.
pub fn undo_lifts(edit stops: List<Stop>, count: Size) {
  for _ in 0..count {
    edit last = stops[stops.size - 1]
    last.lifts.pop()
    if last.lifts.is_empty() { stops.pop() }
  }
}

// What's on the platform after `count` drops from `full`.
spec fn level_at(count: Int, full: Int, stops: [Stop]) -> Int {
  if count <= 0 { full } else if count <= stops.size { stops[count - 1].weight } else { 0 }
}

pub spec fn drop_at(at: Int, full: Int, stops: [Stop]) -> Int {
  level_at(at, full, stops) - level_at(at + 1, full, stops)
}

// Returns the drops from `full` to the empty platform. One that's less than a sack joins the next.
pub fn drops_from(full: Int, stops: [Stop]) -> List<Gross> {
  spec are_apart = every i in 0..=stops.size {
    lightest_sack <= drop_at(i, full, stops) <= weights.capacity + weights.zero_limit
  }

  claim result.sum() == full
  claim if are_apart {
    result.size == stops.size + 1 and every i, drop in result { drop == drop_at(i, full, stops) }
  }

  var drops = List<Gross>(), above = full
  for stop in stops {
    invariant drops.sum() + above == full

    drops.push(Gross.of(above - stop.weight) else continue)
    above = stop.weight
  }

  drops.push(Gross(above))
  drops
}

// A spill is counted with the drop before it. If that makes a sack too heavy to be one, this moves
// it to the next drop that has room for it.
pub fn with_spills_moved(full: Int, stops: [Stop]) -> List<Stop> {
  spec are_light = every i in 0..stops.size { drop_at(i, full, stops) <= heaviest_sack }

  claim if are_light { result == stops }

  var moved = List<Stop>(), above = full, carried = 0
  for at, stop in stops {
    invariant if are_light {
      moved == stops[..at] and carried == 0 and above == level_at(at, full, stops)
    }

    drop = above - stop.weight
    spill = carried + stop.above
    carried = if spill < lightest_sack and drop - spill <= heaviest_sack < drop { spill } else { 0 }
    above = stop.weight + carried
    moved.push(Stop { ..stop, weight: Gross(above) })
  }

  moved
}
