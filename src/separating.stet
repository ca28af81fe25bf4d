// Makes the list of a load's sacks, from the entries that went on and the drops as it came off.
// `listed` has the rules in their order, and the rest of this file follows that order.
import ./leaning { join_leans, skip_leans }
import ./loading { Entry, grosses }
import ./matching { Match }
import ./scooping { Scoops }
import ./unloading { Stop, drops_from, lifts }
import ./weights { Gross, bags_for, count_of, heaviest_sack, lightest_sack, tolerance }

// Returns the weights to list.
pub fn listed(entries: [Entry], stops: [Stop], scoops: Scoops) -> List<Gross> {
  claim result.sum() == loading.total(entries)
    and result.size >= entries.count(entry => entry.basis is not :paused)

  // Entries that all come off together stay separate, apart from a pause that may be a lean.
  claim if stops.is_empty() and entries.all(entry => entry.basis is not :paused) {
    result == grosses(entries)
  }

  // Sacks that come off one at a time are the list, however they went on. `owners` says which
  // entry each of them was in, and can say anything of those that were in an entry that's in doubt.
  claim if stops.all(stop => stop.is_held)
      and drops_from(grosses(entries).sum(), stops) returns off {
    every owners: List<Int> {
      if off.size >= entries.size and matching.are_single(off, loading.weighed(entries), owners) {
        is_just(result, off) and (result == off.reversed() or result == grosses(entries))
      }
    }
  }

  // Held entries that can be shared out whole among held drops get a line each, and no more.
  claim if stops.all(stop => stop.is_held)
      and entries.all(entry => entry.basis is :weighed)
      and drops_from(grosses(entries).sum(), stops) returns off {
    every owners: List<Int> {
      if matching.are_whole(grosses(entries), off, owners) {
        result == grosses(entries) or (result == off.reversed() and off.size == entries.size)
      }
    }
  }

  // So do those that scoops and spills are enough to pair with the drops.
  claim if stops.all(stop => stop.is_held)
      and entries.all(entry => entry.basis is :weighed)
      and drops_from(grosses(entries).sum(), stops) returns off
      and off.size <= entries.size
      and scoops.explain(entries.map(entry => entry.as_added()), lifts(stops)) {
    result == grosses(entries) or (result == off.reversed() and off.size == entries.size)
  }

  // Leans are left out before any rule is tried. Joining one to its entry can change which brief
  // stops the entries back up, so rules 4 to 7 take the drops as they are after that.
  full = loading.weight_of(entries)
  counted = skip_leans(grosses(entries), stops)
  drops = drops_from(full, counted)
  kept = join_leans(entries, drops)
  sacks = grosses(kept)
  rechecked = if kept.size == entries.size {
    copy drops
  } else {
    drops_from(full, skip_leans(sacks, stops))
  }

  // Of rules 1 to 7, the first that fits makes the list.
  // 1. If everything came off together, the entries are all that's known.
  if stops.is_empty() { return sacks }

  // 2. An entry that's in doubt can't stand against sacks that came off one at a time.
  if are_single_despite_doubt(entries, drops, stops) {
    return one_by_one(grosses(entries), drops, error: tolerance)
  }

  // 3. If each entry had a lift of its own, give or take the scoops and spills, it came off whole.
  // That gives way to rule 4 if the drops add up without those.
  if have_own_lifts(kept.map(entry => entry.as_added()), stops, counted, scoops)
      and not add_up_as_single_sacks(sacks, drops) {
    return if is_tipped_by_noise(sacks, drops) { drops.reversed() } else { sacks }
  }

  // 4. If every sack may have come off by itself, it did.
  // 5. If every entry may have come off whole, it did, even where rule 6 would fit more closely.
  // 6. If each entry came off either whole or in drops of its own, those that didn't are separated.
  // 7. The drops don't fit the entries, so separate only what's safe to.
  list = as_single_sacks(sacks, rechecked)
    else as_whole_entries(sacks, rechecked)
    else as_whole_or_split(sacks, rechecked)
    else as_misfits(sacks, rechecked, stops)

  // 8. This overrules 4 to 7, if they made more lines than there were steps up or down. A small
  // entry that a scoop seemed to empty may have had its own lift all the same.
  steps = kept.flat_map(entry => entry.steps().map(gross => Int(gross)))
  if list.size > max(steps.size, drops.size) and have_own_lifts(steps, stops, counted, scoops) {
    return if drops.size > kept.size { drops.reversed() } else { sacks }
  }

  list
}

// Whether the list has a line for each drop, and each line is one sack within 200 g of a drop.
spec fn is_just(list: [Gross], drops: [Gross]) -> Bool {
  list.size == drops.size and every gross in list {
    gross <= heaviest_sack and any drop in drops { (drop - gross).abs() <= tolerance }
  }
}

// ## Rules 2 and 3

// Whether some entry is in doubt, and the drops are single sacks as far as the others can tell.
fn are_single_despite_doubt(entries: [Entry], drops: [Gross], stops: [Stop]) -> Bool {
  sure = loading.weighed(entries)
  if not (sure.size < entries.size <= drops.size) { return false }
  if add_up_as_single_sacks(sure, drops) { return true }

  // After a scoop or a spill, even the sure entries don't quite add up. Held drops of the right
  // sizes are then enough, unless they fit all the entries in some other way.
  stops.all(stop => stop.is_held)
    and matching.have_sizes_of_sacks(sure, drops)
    and matching.find(grosses(entries), drops) is none
}

// It tries all the stops as well as those that `counted`, since a scoop can be why a brief one
// passed for a lean.
fn have_own_lifts(on: [Int], stops: [Stop], counted: [Stop], scoops: Scoops) -> Bool {
  scoops.explain(on, lifts(stops)) or scoops.explain(on, lifts(counted))
}

// Whether an entry is over 80 kg only by noise, and came off as one sack. It gets one bag.
fn is_tipped_by_noise(sacks: [Gross], drops: [Gross]) -> Bool {
  sacks.any(gross => gross > heaviest_sack) and matching.have_sizes_of_sacks(sacks, drops)
}

// ## Rules 4 to 6, for drops that fit the entries to within the noise

fn as_single_sacks(sacks: [Gross], drops: [Gross]) -> List<Gross>? {
  proved require drops.sum() == sacks.sum()
  claim if result is some(found) {
    found.sum() == sacks.sum()
      and found.size >= sacks.size
      and drops.size >= sacks.size
      and (found == sacks or found == drops.reversed())
  }

  claim every owners: List<Int> {
    if matching.are_single(drops, sacks, owners) { result is some(found) and is_just(found, drops) }
  }

  prove every owners: List<Int> {
    if matching.are_single(drops, sacks, owners) and sacks.size == drops.size {
      every gross in sacks {
        any drop in drops { (drop - gross).abs() <= tolerance }
      }
    }
  } by {
    matching.single_drops(sacks, drops, owners)
  }

  if add_up_as_single_sacks(sacks, drops) { one_by_one(sacks, drops) } else { none }
}

// Whether the drops have the sizes of single sacks, and can also be shared out among the entries.
fn add_up_as_single_sacks(sacks: [Gross], drops: [Gross]) -> Bool {
  matching.have_sizes_of_sacks(sacks, drops) and matching.may_add_up(drops, sacks)
}

// Lists sacks that each came off by itself. If they're the entries, give or take `error`, they keep
// the weights and the order that they went on with. By default that allows for a scoop or a spill.
fn one_by_one(sacks: [Gross], drops: [Gross], error: Int = lightest_sack - 1) -> List<Gross> {
  claim result == drops.reversed()
    or (result == sacks and sacks.size == drops.size and sacks.all(gross => gross <= heaviest_sack))
  claim if error >= 0 {
    every gross in result {
      any drop in drops { (drop - gross).abs() <= error }
    }
  }

  on = sacks.sorted()
  off = drops.sorted()
  are_entries = on.size == off.size and every i in 0..on.size { (on[i] - off[i]).abs() <= error }

  // Noise can make a full sack weigh as much as a pile going on, and it mustn't be charged two
  // bags.
  if are_entries and sacks.all(gross => gross <= heaviest_sack) {
    copy sacks
  } else {
    drops.reversed()
  }
}

fn as_whole_entries(sacks: [Gross], drops: [Gross]) -> List<Gross>? {
  claim if result is some(found) { found == sacks }
  claim every owners: List<Int> {
    if matching.are_whole(sacks, drops, owners) { result is not none }
  }

  if matching.may_be_whole(sacks, drops) { copy sacks } else { none }
}

fn as_whole_or_split(sacks: [Gross], drops: [Gross]) -> List<Gross>? {
  claim if result is some(found) { found.sum() == sacks.sum() and found.size >= sacks.size }

  // The last part is left to be the remainder, which takes up the noise.
  Match { is_whole, parts } = try matching.find(sacks, drops)
  split(sacks, is_whole, parts[..max(parts.size - 1, 0)])
}

// Replaces the entries that aren't whole with `parts` and a remainder, if that separates anything.
fn split(sacks: [Gross], is_whole: [Bool], parts: [Gross]) -> List<Gross> {
  claim result.sum() == sacks.sum() and result.size >= sacks.size

  first = is_whole.find(false) else return copy sacks
  var listed = List<Gross>()
  for at, gross in sacks {
    if is_whole[at] { listed.push(gross) }
  }

  for part in parts { listed.insert(first, part) }
  remainder = Gross.of(sacks.sum() - listed.sum()) else return copy sacks
  listed.insert(first, remainder)
  if listed.size > sacks.size { listed } else { copy sacks }
}

// ## Rule 7, for drops that don't fit

// Leans are one reason why drops don't fit. So brief stops may cut only a pile, and for no more
// bags than rules 4 to 7 charge with just the held ones.
fn as_misfits(sacks: [Gross], drops: [Gross], stops: [Stop]) -> List<Gross> {
  proved require drops.sum() == sacks.sum()
  claim result.sum() == sacks.sum() and result.size >= sacks.size

  by_all = guessed(sacks, drops)
  held = drops_from(sacks.sum(), stops.filter(stop => stop.is_held))
  if held == drops { return by_all }

  by_held = as_single_sacks(sacks, held)
    else as_whole_entries(sacks, held)
    else as_whole_or_split(sacks, held)
    else guessed(sacks, held)
  has_pile = sacks.any(gross => gross > heaviest_sack)
  if has_pile and bags_for(by_all) <= bags_for(by_held) { by_all } else { by_held }
}

// After a scoop or a spill, single sacks have the right sizes though they don't quite add up.
fn guessed(sacks: [Gross], drops: [Gross]) -> List<Gross> {
  proved require drops.sum() == sacks.sum()
  claim result.sum() == sacks.sum() and result.size >= sacks.size

  if matching.have_sizes_of_sacks(sacks, drops) {
    one_by_one(sacks, drops)
  } else {
    split_only_pile(sacks, drops)
  }
}

// Sacks came off in other groups than they went on in. So piles are left as they went on, unless
// there's only one that the single sacks could have come from.
fn split_only_pile(sacks: [Gross], drops: [Gross]) -> List<Gross> {
  is_whole = sacks.map(gross => gross <= heaviest_sack or count_of(gross, drops) > 0)
  if is_whole.count(whole => not whole) != 1 { return copy sacks }
  split(sacks, is_whole, drops.filter(drop => matching.is_from_pile(drop, sacks)))
}
