// Works out which sacks have come off, in whatever order, from the levels on the way down.
// Those levels also show the separate weights of sacks that went on together.
import ./matching { Match }
import ./weights { Gross, fewest_bags, heaviest_sack, is_same_weight, lightest_sack, tolerance }

// A level at which the platform stood on the way down.
pub data Stop { weight: Gross, is_held: Bool }

data Item { gross: Gross, is_on: Bool = true }

// Returns the sacks, with any that went on together and came off separately listed separately.
pub fn separated(sacks: [Gross], stops: [Stop]) -> List<Gross> {
  // Separating sacks neither gains nor loses a gram, and never joins two.
  claim result.sum() == sacks.sum() and result.size >= sacks.size

  drops = drops_from(sacks.sum(), without_leans(sacks, stops))
  look_single = matching.look_single(sacks, drops)

  // If every sack may have come off by itself, no other reading of the drops is considered.
  if look_single and matching.may_add_up(drops, sacks) { return one_by_one(sacks, drops) }

  if matching.find(sacks, drops) is some(Match { is_whole, parts }) {
    // The last part is left to be the remainder, which takes up the noise.
    return split(sacks, is_whole, parts[..max(parts.size - 1, 0)])
  }

  // After a scoop or a spill, single sacks don't quite add up to the entries.
  if look_single { one_by_one(sacks, drops) } else { split_only_pile(sacks, drops) }
}

// Returns the drops from `full` to the empty platform. One that's less than a sack joins the next.
fn drops_from(full: Int, stops: [Stop]) -> List<Gross> {
  claim result.sum() == full

  var drops = List<Gross>(), above = full
  for stop in stops {
    invariant drops.sum() + above == full

    drops.push(Gross.of(above - stop.weight) else continue)
    above = stop.weight
  }

  drops.push(Gross(above))
  drops
}

// Leaves out the brief stops that may be someone leaning on the platform as a load was lifted:
// those that would cost a bag, and those that follow a drop of several sacks.
fn without_leans(sacks: [Gross], stops: [Stop]) -> List<Stop> {
  var kept = List<Stop>()
  for at, stop in stops {
    before = (kept.last()?.weight else sacks.sum()) - stop.weight
    after = drop_after(stops, at)
    costs_bag = fewest_bags(before) + fewest_bags(after) > fewest_bags(before + after)
    follows_group = (stops.get(at - 1)?.weight else sacks.sum()) - stop.weight > heaviest_sack
    is_doubtful = not stop.is_held and (costs_bag or follows_group)
    if not is_doubtful or is_backed_up(sacks, stops, before, after) { kept.push(stop) }
  }

  kept
}

// Whether the entries show that two drops in a row are separate: there's an entry to spare for one
// of them, and none for their sum.
fn is_backed_up(sacks: [Gross], stops: [Stop], before: Int, after: Int) -> Bool {
  drops = drops_from(sacks.sum(), stops)
  count_of(before + after, sacks) <= count_of(before + after, drops)
    and [before, after].any(drop => count_of(drop, sacks) >= max(count_of(drop, drops), 1))
}

fn count_of(grams: Int, steps: [Gross]) -> Int { steps.count(step => is_same_weight(grams, step)) }

// Lists sacks that each came off by itself. If they're the entries, give or take a scoop or a
// spill, they keep the weights and the order that they went on with.
fn one_by_one(sacks: [Gross], drops: [Gross]) -> List<Gross> {
  on = sacks.sorted()
  off = drops.sorted()
  are_entries = on.size == off.size
    and every i in 0..on.size { (on[i] - off[i]).abs() < lightest_sack }
  if are_entries { copy sacks } else { drops.reversed() }
}

// Sacks came off in other groups than they went on in. So piles are left as they went on, unless
// there's only one that the single sacks could have come from.
fn split_only_pile(sacks: [Gross], drops: [Gross]) -> List<Gross> {
  is_whole = sacks.map(gross => gross <= heaviest_sack or count_of(gross, drops) > 0)
  if is_whole.count(whole => not whole) != 1 { return copy sacks }
  split(sacks, is_whole, drops.filter(drop => is_from_pile(drop, sacks)))
}

// Whether a drop looks like one sack, and can't be made of whole entries.
fn is_from_pile(drop: Gross, sacks: [Gross]) -> Bool {
  drop <= heaviest_sack and not matching.may_add_up(sacks, [drop])
}

// Replaces the entries that aren't whole with `parts` and a remainder, if that separates anything.
fn split(sacks: [Gross], is_whole: [Bool], parts: [Gross]) -> List<Gross> {
  first = is_whole.find(false) else return copy sacks
  var listed = List<Gross>()
  for at, gross in sacks {
    if is_whole[at] { listed.push(gross) }
  }

  for part in parts { listed.insert(first, part) }
  remainder = Gross.of(sacks.sum() - listed.sum()) else return copy sacks
  listed.insert(first, remainder)
  if listed.size > sacks.size { listed } else { copy sacks }
}

// Returns the sacks that are still on at the last stop. If no sacks explain that level, what's left
// is known only by its weight, and is returned as one.
pub fn still_on(sacks: [Gross], stops: [Stop]) -> List<Gross> {
  last = stops.last() else return copy sacks
  left = follow(sacks, stops).filter(item => item.is_on).map(item => item.gross)
  if is_same_weight(left.sum(), last.weight) { left } else { [last.weight] }
}

// Like still_on, without its guess at which pile a sack came out of. What's left of all the piles
// is one entry. If a drop may have been several sacks, the single sacks are in that entry too.
pub fn surely_on(sacks: [Gross], stops: [Stop]) -> List<Gross> {
  left = still_on(sacks, stops)
  first_cut = left.find_where(gross => is_cut(gross, left, sacks)) else return left

  drops = drops_from(sacks.sum(), stops)
  came_singly =
    drops[..drops.size - 1].all(drop => count_of(drop, sacks) > 0 or is_from_pile(drop, sacks))
  var sure =
    left.filter(gross => came_singly and gross <= heaviest_sack and not is_cut(gross, left, sacks))
  sure.insert(min(first_cut, sure.size), Gross(left.sum() - sure.sum()))
  sure
}

fn is_cut(gross: Gross, left: [Gross], sacks: [Gross]) -> Bool {
  left.count(other => other == gross) > sacks.count(other => other == gross)
}

// A stop that nothing explains is passed over, since a sack may have been only partly lifted.
fn follow(sacks: [Gross], stops: [Stop]) -> List<Item> {
  claim result.sum(item => item.gross) == sacks.sum() and result.size >= sacks.size

  var items = sacks.map(gross => Item { gross }), above = sacks.sum()
  for at, stop in stops {
    invariant items.sum(item => item.gross) == sacks.sum() and items.size >= sacks.size

    grams = above - stop.weight
    match explain(items, grams, stops[at..]) else continue {
      :one(i) => items[i].is_on = false
      :two(i, j) => {
        items[i].is_on = false
        items[j].is_on = false
      }
      :part_of(i) => {
        items[i].gross -= grams
        items.insert(i + 1, Item { gross: grams, is_on: false })
      }
    }

    above = stop.weight
  }

  items
}

// Which items a drop took off.
type Explanation = one(Size) | two(Size, Size) | part_of(Size)

// Explains the drop of `grams` that ended at the first of `stops`.
fn explain(items: [Item], grams: Int, stops: [Stop]) -> Explanation? {
  if find_one(items, grams) is some(i) { return :one(i) }
  if find_two(items, grams) is some((i, j)) { return :two(i, j) }
  :part_of(try find_pile(items, grams, stops))
}

// Finds the item that a sack of `grams` was part of, when it came off at the first of `stops`.
fn find_pile(items: [Item], grams: Int, stops: [Stop]) -> Size? {
  later = List.filled_by(stops.size, at => drop_after(stops, at))
  if grams < lightest_sack or may_be_lean(stops[0], grams, later[0]) { return none }

  var best: Size? = none, best_rank = (Int.max_value(), true)
  for i, item in items {
    rest = item.gross - grams
    may_be_one_sack = item.gross <= heaviest_sack
    if not item.is_on or rest < lightest_sack { continue }
    if may_be_one_sack and not stops[0].is_held { continue }

    // The best sign is that the rest of it comes off later, and the next best is its size.
    var error = tolerance + 1
    for drop in later { error = min(error, (drop - rest).abs()) }
    if (error, may_be_one_sack) <= best_rank {
      best = i
      best_rank = (error, may_be_one_sack)
    }
  }

  best
}

// The step down from a stop to the next one, or to the empty platform.
fn drop_after(stops: [Stop], at: Size) -> Int {
  if at + 1 < stops.size { stops[at].weight - stops[at + 1].weight } else { stops[at].weight }
}

// Whether a stop between these two drops was brief, and partway down what could be a single sack.
fn may_be_lean(stop: Stop, drop_before: Int, next_drop: Int) -> Bool {
  not stop.is_held and drop_before + next_drop <= heaviest_sack
}

// Finds the sack on the platform that's closest to `grams`, and the highest if several are.
fn find_one(items: [Item], grams: Int) -> Size? {
  var best: Size? = none, best_error = tolerance
  for i, item in items {
    error = (item.gross - grams).abs()
    if item.is_on and error <= best_error {
      best = i
      best_error = error
    }
  }

  best
}

// Finds two sacks on the platform that add up to `grams`, starting from the top.
fn find_two(items: [Item], grams: Int) -> (Size, Size)? {
  for upper, item in reverse items {
    if item.is_on and find_one(items[..upper], grams - item.gross) is some(lower) {
      return (lower, upper)
    }
  }

  none
}
