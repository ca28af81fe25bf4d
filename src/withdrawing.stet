// Works out which entries are left when sacks are withdrawn from a load.
import ./leaning
import ./loading { Entry, grosses }
import ./matching
import ./tracing
import ./unloading { Stop }
import ./weights {
  Gross, bags_for, heaviest_sack, is_same_weight, lightest_quick_sack, lightest_sack, noise,
}

// How many of the entries weigh just this.
spec fn lines_of(grams: Int, entries: [Entry]) -> Int {
  entries.count(entry => entry.gross == grams)
}

// Whether `left` is some of the entries as they were, and is what the platform shows at `level`.
spec fn are_untouched(left: [Entry], entries: [Entry], level: Int) -> Bool {
  (loading.total(left) - level).abs() <= weights.tolerance
    and every grams: Gross { lines_of(grams, left) <= lines_of(grams, entries) }
}

// Whether each entry that's light enough to be one sack still has a line of its own in `left`.
spec fn keeps_singles(left: [Entry], entries: [Entry]) -> Bool {
  every grams: Gross {
    if grams <= heaviest_sack { lines_of(grams, left) >= lines_of(grams, entries) }
  }
}

spec fn are_weighed_in(left: [Entry], entries: [Entry]) -> Bool {
  every entry in left { entry.basis is not :weighed or entries.has(entry) }
}

// Whether a drop can be one sack out of a pile, and is no entry of its own.
spec fn is_of_pile(drop: Int, entries: [Entry]) -> Bool {
  lightest_sack <= drop <= heaviest_sack
    and entries.any(entry => entry.gross > heaviest_sack and entry.gross - drop >= lightest_sack)
    and entries.all(entry => (entry.gross - drop).abs() > weights.tolerance)
}

// Returns the entries once the platform has risen to `weight` from the last of `stops`.
pub fn replaced(entries: [Entry], stops: [Stop], weight: Gross, is_held: Bool) -> List<Entry> {
  claim loading.total(result) == weight

  // After a level that was held, they're those that were left and one more.
  claim if stops.last() is some(last) and last.is_held and left_on(entries, stops) returns left {
    if weight - loading.total(left) >= lightest_sack {
      grosses(result) == grosses(left) + [weight - loading.total(left)]
    }
  }

  var left = left_on(entries, stops)
  is_exact = stops.last() is some(last) and (loading.weight_of(left) - last.weight).abs() <= noise
  is_guess = not is_exact or left.any(entry => entry.basis is :guessed)
  loading.stack_to(edit left, weight, is_held, is_guess)
  if not is_guess { return left }

  // Where it could be either, a sack came out of a pile, unless that would cost a bag.
  lifted = after_lift(entries, stops, weight, is_held) else return left
  has_pile = entries.any(entry => entry.gross > heaviest_sack)
  if has_pile and bags_for(grosses(left)) <= bags_for(grosses(lifted)) { left } else { lifted }
}

// Whether what came off in a dip may have been whole sacks: it's heavier than any one, is within a
// scoop of an entry that was weighed, or is several of those. A pile or an entry that's in doubt
// may hold a sack of any weight, though a brief and light dip isn't taken for one.
pub spec fn may_be_sacks(entries: [Entry], dip: Gross, is_held: Bool) -> Bool {
  sure = entries.filter(entry => entry.basis is :weighed).map(entry => entry.gross)
  dip > heaviest_sack
    or sure.any(gross => (gross - dip).abs() < lightest_sack)
    or any owners: List<Int> { matching.add_up(sure, [dip], owners) }
    or ((is_held or dip >= lightest_quick_sack)
      and entries.any(entry => entry.gross > heaviest_sack or entry.basis is not :weighed))
}

// Whether a dip is too unlike any sack to have been one that was swapped for another. A pile could
// hold a sack of any weight, so beside one the dip has to be brief and light.
pub fn is_partial_lift(entries: [Entry], dip: Int, is_held: Bool) -> Bool {
  claim if Gross.of(dip) is some(off) and may_be_sacks(entries, off, is_held) { not result }

  drop = Gross.of(dip) else return true
  sure = loading.weighed(entries)
  may_have_pile = sure.size < entries.size or sure.any(gross => gross > heaviest_sack)
  if may_have_pile and (is_held or drop >= lightest_quick_sack) { return false }
  matching.is_from_pile(drop, sure) and sure.all(gross => (gross - drop).abs() >= lightest_sack)
}

// Returns the entries if the last stop was only a sack that was partly lifted as the next went on.
// It can have been if it was brief, and the drop to it was no entry but less than one.
fn after_lift(entries: [Entry], stops: [Stop], weight: Gross, is_held: Bool) -> List<Entry>? {
  last = try stops.last()
  earlier = stops[..stops.size - 1]
  above = earlier.last()?.weight else loading.weight_of(entries)
  drop = above - last.weight
  if last.is_held or weight < above + lightest_sack { return none }

  var left = doubted(left_on(entries, earlier), drop)
  if not left.any(entry => entry.gross > drop) { return none }
  if matching.may_add_up(grosses(left), [try Gross.of(drop)]) { return none }
  loading.stack_to(edit left, weight, is_held, is_guess: true)
  left
}

// Puts in doubt each entry that's heavier than `limit`.
fn doubted(entries: [Entry], limit: Int) -> List<Entry> {
  claim result.size == entries.size and every i, entry in entries { result[i].gross == entry.gross }
  claim loading.total(result) == loading.total(entries) and are_weighed_in(result, entries)
  claim every grams: Gross { lines_of(grams, result) == lines_of(grams, entries) }

  entries.map(entry => if entry.gross > limit { Entry { ..entry, basis: :guessed } } else { entry })
}

// Returns the entries that are still on at the last stop.
fn left_on(entries: [Entry], stops: [Stop]) -> List<Entry> {
  spec has_no_pause = entries.all(entry => entry.basis is not :paused)
  spec level = stops.last()?.weight else 0
  spec drop = loading.total(entries) - level
  spec is_one_drop = has_no_pause and stops.size == 1 and lightest_sack <= drop <= weights.capacity

  // Whatever is withdrawn, nothing passes for weighed that wasn't.
  claim are_weighed_in(result, entries)

  // A sack that went on by itself leaves the other entries as they were.
  claim if is_one_drop and entries.any(entry => (entry.gross - drop).abs() <= weights.tolerance) {
    are_untouched(result, entries, level)
  }

  // A sack from a pile leaves the single sacks separate, unless some of those weigh just as much.
  claim if is_one_drop
      and is_of_pile(drop, entries)
      and matching.is_from_pile(drop, grosses(entries)) {
    are_untouched(result, entries, level)
      or (keeps_singles(result, entries) and loading.total(result) == level)
  }

  last = stops.last() else return copy entries
  drops = withdrawn_drops(grosses(entries), stops)
  settled = leaning.join_leans(entries, drops)
  if picked(settled, tracing.still_on(grosses(settled), stops)) is some(whole) { return whole }

  (left, parts) = without_entries(settled, drops)
  without_parts(left, parts, Gross(last.weight))
}

// Returns the drops down to the last stop, which counts however brief it was.
fn withdrawn_drops(sacks: [Gross], stops: [Stop]) -> List<Gross> {
  claim if stops is [stop] and lightest_sack <= sacks.sum() - stop.weight <= weights.capacity {
    result == [sacks.sum() - stop.weight]
  }

  last = stops.last() else return []
  counted = leaning.skip_leans(sacks, stops[..stops.size - 1] + [Stop { ..last, is_held: true }])
  drops = unloading.drops_from(sacks.sum(), counted)
  copy drops[..drops.size - 1]
}

// Takes out the drops that are entries. Returns the entries and the drops that are left.
fn without_entries(entries: [Entry], drops: [Gross]) -> (List<Entry>, List<Gross>) {
  claim are_weighed_in(result.0, entries)
  claim if drops is [drop] { is_without(result.0, result.1, entries, drop) }

  var left = copy entries, parts = List<Gross>()
  for done, drop in drops {
    invariant if done == 0 { left == entries and parts.is_empty() }
    invariant if done == 1 { is_without(left, parts, entries, drops[0]) }

    match left.find_last_where(entry => is_same_weight(entry.gross, drop)) {
      some(at) => _ = left.remove(at)
      none => parts.push(drop)
    }
  }

  (left, parts)
}

spec fn is_without(left: [Entry], parts: [Gross], entries: [Entry], drop: Gross) -> Bool {
  if entries.any(entry => (entry.gross - drop).abs() <= weights.tolerance) {
    parts.is_empty() and are_untouched(left, entries, loading.total(entries) - drop)
  } else {
    left == entries and parts == [drop]
  }
}

// Finds the entries with these weights, in this order. There are none if tracing had to cut one.
fn picked(entries: [Entry], sacks: [Gross]) -> List<Entry>? {
  claim if result is some(found) {
    loading.total(found) == sacks.sum()
      and are_weighed_in(found, entries)
      and every grams: Gross { lines_of(grams, found) <= lines_of(grams, entries) }
  }

  var found = List<Entry>()
  for at, entry in entries {
    invariant found.size <= sacks.size and loading.total(found) == sacks[..found.size].sum()
    invariant every grams: Gross { lines_of(grams, found) <= lines_of(grams, entries[..at]) }

    if sacks.get(found.size) == entry.gross { found.push(entry) }
  }

  if found.size == sacks.size { found } else { none }
}

// Takes out drops that aren't entries, which leaves `weight`. They came out of the piles if they
// can have, and else out of any entry that's heavy enough, or would be but for a scoop or a spill.
// There's no guess at which one.
fn without_parts(entries: [Entry], parts: [Gross], weight: Gross) -> List<Entry> {
  claim if parts is [part]
      and is_of_pile(part, entries)
      and loading.total(entries) - part == weight
      and matching.is_from_pile(part, grosses(entries)) {
    keeps_singles(result, entries) and loading.total(result) == weight
  }

  claim if parts.is_empty() { result == entries }
  claim are_weighed_in(result, entries)

  lightest = parts.min() else return copy entries
  all_as_one = Entry { gross: weight, basis: :guessed }

  // A drop of several sacks may have taken any entry with it.
  if not parts.all(part => matching.is_from_pile(part, grosses(entries))) { return [all_as_one] }

  holds_part = max(lightest + lightest_sack, heaviest_sack + 1)
  too_light = lightest - lightest_sack
  proof leaves_a_pile(entries, holds_part)

  // If no pile held the parts, an entry that's in doubt may be a pile that a lean cut in two.
  left = joined(entries, weight, entry => entry.gross >= holds_part)
    else joined(entries, weight, entry => entry.gross > too_light or entry.basis is :guessed)
    else [all_as_one]
  doubted(left, too_light)
}

// Replaces the chosen entries with one that makes up `weight`, if that's at least a sack.
fn joined(entries: [Entry], weight: Gross, is_chosen: fn(Entry) -> Bool) -> List<Entry>? {
  first = try entries.find_where(entry => is_chosen(entry))
  var kept = entries.filter(entry => not is_chosen(entry))
  remainder = try Gross.of(weight - loading.weight_of(kept))
  kept.insert(first, Entry { gross: remainder, basis: :guessed })
  kept
}

// The entries that are under `from` grams fall short of the total by each of the others.
proof fn leaves_a_pile(entries: [Entry], from: Int) {
  claim every entry in entries {
    if entry.gross >= from {
      loading.total(entries.filter(each => each.gross < from)) + entry.gross
        <= loading.total(entries)
    }
  }

  claim loading.total(entries.filter(each => each.gross < from)) <= loading.total(entries)
}
