// Why `may_add_up` can't miss a way to share the parts out. Each part has an owner, and the search
// either succeeds or gets to try giving each entry just the drops that it owns.
part of matching

spec fn is_owned(drop: Step, owners: [Int], id: Int) -> Bool {
  drop.fate is :open and owners.get(drop.at) == id
}

spec fn open_share(drops: [Step], owners: [Int], id: Int, error: Int) -> Int {
  drops.sum(drop => if is_owned(drop, owners, id) { drop.grams + error } else { 0 })
}

spec fn can_fill(gap: Int, slack: Int, drops: [Step], owners: [Int], id: Int) -> Bool {
  open_share(drops, owners, id, -noise) - slack
    <= gap
    <= open_share(drops, owners, id, noise) + slack
}

spec fn can_match(entries: [Step], drops: [Step], owners: [Int]) -> Bool {
  every entry in entries {
    if entry.fate is :open { can_fill(entry.grams, noise, drops, owners, entry.at) }
  }
}

spec fn is_closed(id: Int, entries: [Step]) -> Bool {
  every entry in entries { entry.fate is not :open or entry.at != id }
}

spec fn are_distinct(steps: [Step]) -> Bool {
  every i in 0..steps.size {
    every j in 0..steps.size { i == j or steps[i].at != steps[j].at }
  }
}

// Whether this is a search that `may_add_up` makes.
spec fn Search.is_sharing(self) -> Bool {
  not @may_join and @error == noise and are_distinct(@entries)
}

// Whether entry `id` can be filled from the drops from `from` on, and the others matched after it.
spec fn can_go_on(
  entries: [Step],
  drops: [Step],
  gap: Int,
  slack: Int,
  from: Int,
  owners: [Int],
  id: Int,
) -> Bool {
  0 <= from <= drops.size
    and slack >= 0
    and is_closed(id, entries)
    and can_match(entries, drops, owners)
    and can_fill(gap, slack, drops[from..], owners, id)
}

// ## Counting the drops

// No drop has two owners, so the first `count` entries own no more drops than there are.
proof fn owned_in_all(entries: [Gross], drops: [Gross], owners: [Int], count: Int) {
  require 0 <= count <= entries.size, are_single(drops, entries, owners)
  claim entries[..count].sum(entry => (entry - noise + heaviest_sack - 1) / heaviest_sack)
    <= owned_below(drops, owners, count)
  claim count <= owned_below(drops, owners, count) <= drops.size
  claim every id in 0..count {
    owned(drops, owners, id) + count - 1 <= owned_below(drops, owners, count)
  }

  if count > 0 {
    owned_in_all(entries, drops, owners, count - 1)
    one_more_owner(drops.size, owners, count - 1)
  }
}

spec fn owned_below(drops: [Gross], owners: [Int], count: Int) -> Int {
  range_list(0, drops.size).count(at => 0 <= (owners.get(at) else -1) < count)
}

proof fn one_more_owner(size: Int, owners: [Int], id: Int) {
  require size >= 0, id >= 0
  claim range_list(0, size).count(at => 0 <= (owners.get(at) else -1) < id + 1)
    == range_list(0, size).count(at => 0 <= (owners.get(at) else -1) < id)
      + range_list(0, size).count(at => owners.get(at) == id)
}

// A share is at least each of its drops, and just that drop if it has only one.
proof fn some_drop(drops: [Gross], owners: [Int], id: Int, size: Int) {
  require 0 <= size <= drops.size

  spec count = range_list(0, size).count(at => owners.get(at) == id)
  spec low =
    range_list(0, size).sum(at => if owners.get(at) == id { drops[at] + -noise } else { 0 })
  spec high =
    range_list(0, size).sum(at => if owners.get(at) == id { drops[at] + noise } else { 0 })

  claim low >= 0 and (count > 0 or (low == 0 and high == 0))
  claim if count > 0 {
    any drop in drops {
      drop - noise <= low and (count > 1 or (drop - noise == low and drop + noise == high))
    }
  }

  if size > 0 { some_drop(drops, owners, id, size - 1) }
}

pub proof fn single_drops(entries: [Gross], drops: [Gross], owners: [Int]) {
  require are_single(drops, entries, owners)
  claim entries.sum(entry => (entry - noise + heaviest_sack - 1) / heaviest_sack) <= drops.size
  claim every entry in entries {
    any drop in drops { drop <= entry + 2 * noise }
  }

  claim if entries.size == drops.size {
    every entry in entries {
      any drop in drops { (drop - entry).abs() <= 2 * noise }
    }
  }

  owned_in_all(entries, drops, owners, entries.size)
  prove every id, entry in entries {
    any drop in drops {
      drop <= entry + 2 * noise
        and (entries.size != drops.size or (drop - entry).abs() <= 2 * noise)
    }
  } by {
    some_drop(drops, owners, id, drops.size)
  }
}

// ## Finding each entry its drop

// A share is just the entry at `mine`, or is at least that and the lightest.
proof fn alone_or_more(
  entries: [Gross],
  owners: [Int],
  id: Int,
  mine: Int,
  lightest: Gross,
  size: Int,
) {
  require 0 <= size <= entries.size, 0 <= mine < entries.size, owners.get(mine) == id
  require every entry in entries { lightest <= entry }

  spec low =
    range_list(0, size).sum(at => if owners.get(at) == id { entries[at] + -noise } else { 0 })
  spec high =
    range_list(0, size).sum(at => if owners.get(at) == id { entries[at] + noise } else { 0 })
  spec own_low = if mine < size { entries[mine] - noise } else { 0 }
  spec own_high = if mine < size { entries[mine] + noise } else { 0 }

  claim (low == own_low and high == own_high) or low >= own_low + lightest - noise

  if size > 0 { alone_or_more(entries, owners, id, mine, lightest, size - 1) }
}

proof fn each_has_a_drop(entries: [Gross], drops: [Gross], owners: [Int], lightest: Gross) {
  require are_whole(entries, drops, owners), every entry in entries { lightest <= entry }
  claim every entry in entries {
    any drop in drops { could_hold(drop, entry, lightest) }
  }

  prove every at, entry in entries {
    owners.get(at) is some(id) and 0 <= id < drops.size and could_hold(drops[id], entry, lightest)
  } by {
    alone_or_more(entries, owners, owners.get(at) else -1, at, lightest, entries.size)
  }
}
