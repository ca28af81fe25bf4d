// Works out which entries are left when sacks are withdrawn from a load.
import ./loading { Entry, grosses }
import ./separating
import ./unloading { Stop }
import ./weights { Gross, heaviest_sack, is_same_weight, lightest_sack, noise }

// Returns the entries once the platform has risen to `weight` from the last of `stops`.
pub fn replaced(entries: [Entry], stops: [Stop], weight: Gross, is_held: Bool) -> List<Entry> {
  claim loading.total(result) == weight

  var left = left_on(entries, stops)
  is_exact = stops.last() is some(last) and (loading.total(left) - last.weight).abs() <= noise
  is_guess = not is_exact or left.any(entry => entry.basis is :guessed)
  loading.stack_to(edit left, weight, is_held, is_guess)
  left
}

// Returns the entries that are still on at the last stop.
fn left_on(entries: [Entry], stops: [Stop]) -> List<Entry> {
  last = stops.last() else return copy entries
  sacks = grosses(entries)
  if picked(entries, unloading.still_on(sacks, stops)) is some(whole) { return whole }

  var left = copy entries, parts = List<Gross>()
  for drop in separating.withdrawn_drops(sacks, stops) {
    match left.find_last_where(entry => is_same_weight(entry.gross, drop)) {
      some(at) => _ = left.remove(at)
      none => parts.push(drop)
    }
  }

  without_parts(left, parts, last.weight)
}

// Finds the entries with these weights, in this order. There are none if tracing had to cut one.
fn picked(entries: [Entry], sacks: [Gross]) -> List<Entry>? {
  var found = List<Entry>()
  for entry in entries {
    if sacks.get(found.size) == entry.gross { found.push(entry) }
  }

  if found.size == sacks.size { found } else { none }
}

// Takes out drops that aren't entries, which leaves `weight`. They came out of the piles if they
// can have, and else out of any entry that's heavy enough. There's no guess at which one.
fn without_parts(entries: [Entry], parts: [Gross], weight: Gross) -> List<Entry> {
  lightest = parts.min() else return copy entries
  all_as_one = Entry { gross: weight, basis: :guessed }

  // A drop of several sacks may have taken any entry with it.
  if not parts.all(part => separating.is_from_pile(part, grosses(entries))) { return [all_as_one] }

  doubted = entries.map(entry => if entry.gross > lightest {
    Entry { ..entry, basis: :guessed }
  } else {
    entry
  })

  holds_part = lightest + lightest_sack
  joined(doubted, max(holds_part, heaviest_sack + 1), weight)
    else joined(doubted, holds_part, weight)
    else [all_as_one]
}

// Replaces the entries of `from` grams or more with one that makes up `weight`, if that's a sack.
fn joined(entries: [Entry], from: Int, weight: Gross) -> List<Entry>? {
  first = try entries.find_where(entry => entry.gross >= from)
  var kept = entries.filter(entry => entry.gross < from)
  remainder = try Gross.of(weight - loading.total(kept))
  kept.insert(first, Entry { gross: remainder, basis: :guessed })
  kept
}
