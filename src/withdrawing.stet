// Works out which entries are left when sacks are withdrawn from a load.
import ./loading { Entry, grosses }
import ./matching
import ./separating
import ./unloading { Stop }
import ./weights { Gross, bags_for, heaviest_sack, is_same_weight, lightest_sack, noise }

// Returns the entries once the platform has risen to `weight` from the last of `stops`.
pub fn replaced(entries: [Entry], stops: [Stop], weight: Gross, is_held: Bool) -> List<Entry> {
  claim loading.total(result) == weight

  var left = left_on(entries, stops)
  is_exact = stops.last() is some(last) and (loading.weight_of(left) - last.weight).abs() <= noise
  is_guess = not is_exact or left.any(entry => entry.basis is :guessed)
  loading.stack_to(edit left, weight, is_held, is_guess)
  if not is_guess { return left }

  // Where it could be either, a sack came out of a pile, unless that would cost a bag.
  lifted = after_lift(entries, stops, weight, is_held) else return left
  has_pile = entries.any(entry => entry.gross > heaviest_sack)
  if has_pile and bags_for(grosses(left)) <= bags_for(grosses(lifted)) { left } else { lifted }
}

// Returns the entries if the last stop was only a sack that was partly lifted as the next went on.
// It can have been if it was brief, and the drop to it was no entry but less than one.
fn after_lift(entries: [Entry], stops: [Stop], weight: Gross, is_held: Bool) -> List<Entry>? {
  last = try stops.last()
  earlier = stops[..stops.size - 1]
  above = earlier.last()?.weight else loading.weight_of(entries)
  drop = above - last.weight
  if last.is_held or weight < above + lightest_sack { return none }

  var left = doubted(left_on(entries, earlier), drop)
  if not left.any(entry => entry.gross > drop) { return none }
  if matching.may_add_up(grosses(left), [try Gross.of(drop)]) { return none }
  loading.stack_to(edit left, weight, is_held, is_guess: true)
  left
}

// Puts in doubt each entry that a drop may have been part of.
fn doubted(entries: [Entry], drop: Int) -> List<Entry> {
  entries.map(entry => if entry.gross > drop { Entry { ..entry, basis: :guessed } } else { entry })
}

// Returns the entries that are still on at the last stop.
fn left_on(entries: [Entry], stops: [Stop]) -> List<Entry> {
  last = stops.last() else return copy entries
  drops = separating.withdrawn_drops(grosses(entries), stops)
  var left = loading.without_leans(entries, drops), parts = List<Gross>()
  if picked(left, unloading.still_on(grosses(left), stops)) is some(whole) { return whole }

  for drop in drops {
    match left.find_last_where(entry => is_same_weight(entry.gross, drop)) {
      some(at) => _ = left.remove(at)
      none => parts.push(drop)
    }
  }

  without_parts(left, parts, last.weight)
}

// Finds the entries with these weights, in this order. There are none if tracing had to cut one.
fn picked(entries: [Entry], sacks: [Gross]) -> List<Entry>? {
  var found = List<Entry>()
  for entry in entries {
    if sacks.get(found.size) == entry.gross { found.push(entry) }
  }

  if found.size == sacks.size { found } else { none }
}

// Takes out drops that aren't entries, which leaves `weight`. They came out of the piles if they
// can have, and else out of any entry that's heavy enough. There's no guess at which one.
fn without_parts(entries: [Entry], parts: [Gross], weight: Gross) -> List<Entry> {
  lightest = parts.min() else return copy entries
  all_as_one = Entry { gross: weight, basis: :guessed }

  // A drop of several sacks may have taken any entry with it.
  if not parts.all(part => separating.is_from_pile(part, grosses(entries))) { return [all_as_one] }

  left = doubted(entries, lightest)
  holds_part = lightest + lightest_sack
  joined(left, max(holds_part, heaviest_sack + 1), weight)
    else joined(left, holds_part, weight)
    else [all_as_one]
}

// Replaces the entries of `from` grams or more with one that makes up `weight`, if that's a sack.
fn joined(entries: [Entry], from: Int, weight: Gross) -> List<Entry>? {
  first = try entries.find_where(entry => entry.gross >= from)
  var kept = entries.filter(entry => entry.gross < from)
  remainder = try Gross.of(weight - loading.weight_of(kept))
  kept.insert(first, Entry { gross: remainder, basis: :guessed })
  kept
}
