// Makes the list of a load's sacks, from the entries that went on and the drops as it came off.
import ./leaning { join_leans, skip_leans }
import ./loading { Entry, grosses }
import ./matching { Match }
import ./scooping { Scoops }
import ./unloading { Stop, drops_from, lifts }
import ./weights { Gross, bags_for, count_of, heaviest_sack, lightest_sack, tolerance }

// Whether the list has a line for each drop, and each line is one sack within 200 g of a drop.
spec fn is_just(list: [Gross], drops: [Gross]) -> Bool {
  list.size == drops.size and every gross in list {
    gross <= heaviest_sack and any drop in drops { (drop - gross).abs() <= tolerance }
  }
}

// Returns the weights to list. An entry that's in doubt can't stand against sacks that came off one
// at a time.
pub fn listed(entries: [Entry], stops: [Stop], scoops: Scoops) -> List<Gross> {
  claim result.sum() == loading.total(entries)
    and result.size >= entries.count(entry => entry.basis is not :paused)

  // Entries that all come off together stay separate, apart from a pause that may be a lean.
  claim if stops.is_empty() and entries.all(entry => entry.basis is not :paused) {
    result == grosses(entries)
  }

  // Sacks that come off one at a time are the list, however they went on. `owners` says which
  // entry each of them was in, and can say anything of those that were in an entry that's in doubt.
  claim if stops.all(stop => stop.is_held)
      and drops_from(grosses(entries).sum(), stops) returns off {
    every owners: List<Int> {
      if off.size >= entries.size and matching.are_single(off, loading.weighed(entries), owners) {
        is_just(result, off) and (result == off.reversed() or result == grosses(entries))
      }
    }
  }

  // Held entries that can be shared out whole among held drops get a line each, and no more.
  claim if stops.all(stop => stop.is_held)
      and entries.all(entry => entry.basis is :weighed)
      and drops_from(grosses(entries).sum(), stops) returns off {
    every owners: List<Int> {
      if matching.are_whole(grosses(entries), off, owners) {
        result == grosses(entries) or (result == off.reversed() and off.size == entries.size)
      }
    }
  }

  // So do those that scoops and spills are enough to pair with the drops.
  claim if stops.all(stop => stop.is_held)
      and entries.all(entry => entry.basis is :weighed)
      and drops_from(grosses(entries).sum(), stops) returns off
      and off.size <= entries.size
      and scoops.explain(entries.map(entry => entry.as_added()), lifts(stops)) {
    result == grosses(entries) or (result == off.reversed() and off.size == entries.size)
  }

  sacks = grosses(entries)
  sure = loading.weighed(entries)
  counted = skip_leans(sacks, stops)
  drops = drops_from(sacks.sum(), counted)
  if sure.size < sacks.size <= drops.size
      and (may_be_single(sure, drops) or are_roughly_single(sure, sacks, drops, stops)) {
    return one_by_one(sacks, drops, error: tolerance)
  }

  // If a scoop is all that keeps each entry from having a drop of its own, no other reading of the
  // drops is considered.
  kept = join_leans(entries, drops)
  on = kept.map(entry => entry.as_added())
  if have_own_drops(on, stops, counted, scoops) and not may_be_single(grosses(kept), drops) {
    return whole(grosses(kept), drops)
  }

  // A small entry that a scoop seemed to empty may have had its own drop all the same.
  list = separated(grosses(kept), stops)
  steps = kept.flat_map(entry => entry.steps().map(gross => Int(gross)))
  if list.size > max(steps.size, drops.size) and have_own_drops(steps, stops, counted, scoops) {
    return if drops.size > kept.size { drops.reversed() } else { grosses(kept) }
  }

  list
}

// It tries all the stops as well as those that `counted`, since a scoop can be why a brief one
// passed for a lean.
fn have_own_drops(on: [Int], stops: [Stop], counted: [Stop], scoops: Scoops) -> Bool {
  scoops.explain(on, lifts(stops)) or scoops.explain(on, lifts(counted))
}

// Lists entries that each came off whole. One that noise has tipped over 80 kg is still one sack.
fn whole(sacks: [Gross], drops: [Gross]) -> List<Gross> {
  is_tipped = sacks.any(gross => gross > heaviest_sack) and matching.look_single(sacks, drops)
  if is_tipped { drops.reversed() } else { copy sacks }
}

// Returns the sacks, with any that went on together and came off separately listed separately.
pub fn separated(sacks: [Gross], stops: [Stop]) -> List<Gross> {
  // Separating sacks neither gains nor loses a gram, and never joins two.
  claim result.sum() == sacks.sum() and result.size >= sacks.size
  claim if stops.is_empty() { result == sacks }
  claim if stops.all(stop => stop.is_held) and drops_from(sacks.sum(), stops) returns off {
    every owners: List<Int> {
      if matching.are_single(off, sacks, owners) {
        is_just(result, off) and (result == off.reversed() or result == sacks)
      }
    }
  }

  claim if stops.all(stop => stop.is_held)
      and drops_from(sacks.sum(), stops) returns off
      and may_be_single(sacks, off) {
    result == sacks or result == off.reversed()
  }

  // Entries that can be shared out whole among the drops are the list. `owners` says which drop
  // each was in. A sack that noise tipped over 80 kg may be listed as it came off.
  claim if stops.all(stop => stop.is_held) and drops_from(sacks.sum(), stops) returns off {
    every owners: List<Int> {
      if matching.are_whole(sacks, off, owners) {
        result == sacks or (result == off.reversed() and off.size == sacks.size)
      }
    }
  }

  drops = drops_from(sacks.sum(), skip_leans(sacks, stops))
  if stops.is_empty() { return copy sacks }
  if exactly(sacks, drops) is some(found) { return found }
  rough = roughly(sacks, drops)
  held_drops = drops_from(sacks.sum(), stops.filter(stop => stop.is_held))
  if held_drops == drops { return rough }

  // Leans are one reason why drops don't fit. So brief stops may cut only a pile, for no more bags.
  by_held = exactly(sacks, held_drops) else roughly(sacks, held_drops)
  has_pile = sacks.any(gross => gross > heaviest_sack)
  if has_pile and bags_for(rough) <= bags_for(by_held) { rough } else { by_held }
}

// Returns the sacks if the drops fit the entries, to within the noise.
fn exactly(sacks: [Gross], drops: [Gross]) -> List<Gross>? {
  proved require drops.sum() == sacks.sum()
  claim if result is some(found) { found.sum() == sacks.sum() and found.size >= sacks.size }
  claim every owners: List<Int> {
    if matching.are_single(drops, sacks, owners) {
      result is some(found)
        and is_just(found, drops)
        and (found == drops.reversed() or found == sacks)
    }
  }

  claim every owners: List<Int> {
    if matching.are_whole(sacks, drops, owners) {
      result is some(found)
        and (found == sacks or (found == drops.reversed() and drops.size == sacks.size))
    }
  }

  prove every owners: List<Int> {
    if matching.are_single(drops, sacks, owners) and sacks.size == drops.size {
      every gross in sacks {
        any drop in drops { (drop - gross).abs() <= tolerance }
      }
    }
  } by {
    matching.single_drops(sacks, drops, owners)
  }

  // If every sack may have come off by itself, no other reading of the drops is considered.
  if may_be_single(sacks, drops) { return one_by_one(sacks, drops) }

  // Nor is one if every entry may have come off whole, even where another would fit more closely.
  if matching.may_be_whole(sacks, drops) { return copy sacks }

  // The last part is left to be the remainder, which takes up the noise.
  Match { is_whole, parts } = try matching.find(sacks, drops)
  split(sacks, is_whole, parts[..max(parts.size - 1, 0)])
}

// After a scoop or a spill, single sacks don't quite add up to the entries.
fn roughly(sacks: [Gross], drops: [Gross]) -> List<Gross> {
  proved require drops.sum() == sacks.sum()
  claim result.sum() == sacks.sum() and result.size >= sacks.size

  if matching.look_single(sacks, drops) {
    one_by_one(sacks, drops)
  } else {
    split_only_pile(sacks, drops)
  }
}

fn may_be_single(sacks: [Gross], drops: [Gross]) -> Bool {
  claim if result {
    drops.size >= sacks.size and drops.all(drop => drop <= heaviest_sack)
  }

  claim every owners: List<Int> {
    if matching.are_single(drops, sacks, owners) { result }
  }

  matching.look_single(sacks, drops) and matching.may_add_up(drops, sacks)
}

// After a scoop or a spill, even the entries that are `sure` don't quite fit. Held drops that look
// single are then taken to be, unless they fit all the entries in some other way.
fn are_roughly_single(sure: [Gross], sacks: [Gross], drops: [Gross], stops: [Stop]) -> Bool {
  stops.all(stop => stop.is_held)
    and matching.look_single(sure, drops)
    and matching.find(sacks, drops) is none
}

// Lists sacks that each came off by itself. If they're the entries, give or take `error`, they keep
// the weights and the order that they went on with. By default that allows for a scoop or a spill.
fn one_by_one(sacks: [Gross], drops: [Gross], error: Int = lightest_sack - 1) -> List<Gross> {
  claim result == drops.reversed()
    or (result == sacks and sacks.size == drops.size and sacks.all(gross => gross <= heaviest_sack))
  claim if error >= 0 {
    every gross in result {
      any drop in drops { (drop - gross).abs() <= error }
    }
  }

  on = sacks.sorted()
  off = drops.sorted()
  are_entries = on.size == off.size and every i in 0..on.size { (on[i] - off[i]).abs() <= error }

  // Noise can make a full sack weigh as much as a pile going on, and it mustn't be charged two
  // bags.
  if are_entries and sacks.all(gross => gross <= heaviest_sack) {
    copy sacks
  } else {
    drops.reversed()
  }
}

// Sacks came off in other groups than they went on in. So piles are left as they went on, unless
// there's only one that the single sacks could have come from.
fn split_only_pile(sacks: [Gross], drops: [Gross]) -> List<Gross> {
  is_whole = sacks.map(gross => gross <= heaviest_sack or count_of(gross, drops) > 0)
  if is_whole.count(whole => not whole) != 1 { return copy sacks }
  split(sacks, is_whole, drops.filter(drop => matching.is_from_pile(drop, sacks)))
}

// Replaces the entries that aren't whole with `parts` and a remainder, if that separates anything.
fn split(sacks: [Gross], is_whole: [Bool], parts: [Gross]) -> List<Gross> {
  claim result.sum() == sacks.sum() and result.size >= sacks.size

  first = is_whole.find(false) else return copy sacks
  var listed = List<Gross>()
  for at, gross in sacks {
    if is_whole[at] { listed.push(gross) }
  }

  for part in parts { listed.insert(first, part) }
  remainder = Gross.of(sacks.sum() - listed.sum()) else return copy sacks
  listed.insert(first, remainder)
  if listed.size > sacks.size { listed } else { copy sacks }
}
