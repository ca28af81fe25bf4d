// The record of a load's way down, and the drops that are read from it.
import ./weights { Gross, Weight, heaviest_sack, lightest_sack, tolerance }

// A level at which the platform stood on the way down. It follows changes of less than a sack.
pub data Stop {
  weight: Weight,
  is_held: Bool,
  below: Int = 0,  // how much lower it was held, before such changes
  above: Int = 0,  // and how much higher
  // What was off after the drop to it. If it has taken in other stops, theirs come first.
  off: List<Off> = [],
}

// The sum of the drops up to some point, without the smaller changes between them. A drop is
// measured twice: to where the scale first settled, which may include a lean, and to where it was
// first held, which may include a spill.
pub data Off { settled: Int = 0, held: Int = 0 }

pub fn off_now(stops: [Stop]) -> Off { stops.last()?.off.last() else Off {} }

// How far a rise takes the unloading back: to the first `stops` stops, and the first `drops` drops
// of the last of those.
pub data Return { stops: Size, drops: Size = 0 }

// If a rise is what the latest drops took off, by this measure of them, returns those that are
// left.
pub fn undone_by(rise: Int, stops: [Stop], measure: fn(Off) -> Int) -> Return? {
  left = measure(off_now(stops)) - rise
  (low, high) = (left - tolerance, left + tolerance)
  if low <= 0 <= high { return Return { stops: 0 } }
  at = try stops.find_last_where(stop => stop.off.any(off => low <= measure(off) <= high))
  drop = try stops[at].off.find_last_where(off => low <= measure(off) <= high)
  Return { stops: at + 1, drops: drop + 1 }
}

// The size of each drop, as it first settled.
pub fn drop_sizes(stops: [Stop]) -> List<Int> {
  sums = stops.flat_map(stop => stop.off.map(off => off.settled))
  List.filled_by(sums.size, at => sums[at] - (sums.get(at - 1) else 0))
}

// What's on the platform after `count` drops from `full`.
spec fn level_at(count: Int, full: Int, stops: [Stop]) -> Int {
  if count <= 0 { full } else if count <= stops.size { stops[count - 1].weight } else { 0 }
}

pub spec fn drop_at(at: Int, full: Int, stops: [Stop]) -> Int {
  level_at(at, full, stops) - level_at(at + 1, full, stops)
}

// Returns the drops from `full` to the empty platform. One that's less than a sack joins the next.
pub fn drops_from(full: Int, stops: [Stop]) -> List<Gross> {
  spec are_apart = every i in 0..=stops.size {
    lightest_sack <= drop_at(i, full, stops) <= weights.capacity + weights.zero_limit
  }

  claim result.sum() == full
  claim if are_apart {
    result.size == stops.size + 1 and every i, drop in result { drop == drop_at(i, full, stops) }
  }

  var drops = List<Gross>(), above = full
  for stop in stops {
    invariant drops.sum() + above == full

    drops.push(Gross.of(above - stop.weight) else continue)
    above = stop.weight
  }

  drops.push(Gross(above))
  drops
}

// A spill is counted with the drop before it. If that makes a sack too heavy to be one, this moves
// it to the next drop that has room for it.
pub fn with_spills_moved(full: Int, stops: [Stop]) -> List<Stop> {
  spec are_light = every i in 0..stops.size { drop_at(i, full, stops) <= heaviest_sack }

  claim if are_light { result == stops }

  var moved = List<Stop>(), above = full, carried = 0
  for at, stop in stops {
    invariant if are_light {
      moved == stops[..at] and carried == 0 and above == level_at(at, full, stops)
    }

    drop = above - stop.weight
    spill = carried + stop.above
    carried = if spill < lightest_sack and drop - spill <= heaviest_sack < drop { spill } else { 0 }
    above = stop.weight + carried
    moved.push(Stop { ..stop, weight: Gross(above) })
  }

  moved
}
