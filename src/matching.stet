// Matches the entries that went onto the platform with the drops by which they came off.
//
// This is a search among subsets, so it's cut short on a large load.
part proofs/matching

import ./weights { Gross, fewest_bags, heaviest_sack, is_same_weight, lightest_sack, noise }

// How many steps a search may try, so that no load holds up its total. No pile is separated until
// it's ruled out that the entries came off whole, so that search gets more.
const usual_tries = 100_000
const tries_for_whole = 1_000_000

// The entries that came off whole, and the drops that the other entries were split into.
pub data Match { is_whole: List<Bool>, parts: List<Gross> }

// What the parts that belong to total number `id` add up to, with `error` added to each.
// `owners` has such a number for each part.
pub spec fn share(parts: [Gross], owners: [Int], id: Int, error: Int) -> Int {
  range_list(0, parts.size).sum(at => if owners.get(at) == id { parts[at] + error } else { 0 })
}

// Whether each total is the sum of its own parts, if it and each of them may be off by the noise.
pub spec fn add_up(parts: [Gross], totals: [Gross], owners: [Int]) -> Bool {
  every id, total in totals {
    share(parts, owners, id, -noise) - noise <= total <= share(parts, owners, id, noise) + noise
  }
}

pub spec fn owned(parts: [Gross], owners: [Int], id: Int) -> Int {
  range_list(0, parts.size).count(at => owners.get(at) == id)
}

// Whether the drops are single sacks, and each entry is some of them. No drop is in two entries.
pub spec fn are_single(drops: [Gross], entries: [Gross], owners: [Int]) -> Bool {
  drops.all(drop => drop <= heaviest_sack)
    and add_up(drops, entries, owners)
    and every id, entry in entries { entry - noise <= heaviest_sack * owned(drops, owners, id) }
}

// Whether each entry is in one of the drops, and each drop is just its entries.
pub spec fn are_whole(entries: [Gross], drops: [Gross], owners: [Int]) -> Bool {
  drops.size <= entries.size
    and add_up(entries, drops, owners)
    and every at in 0..entries.size { 0 <= (owners.get(at) else -1) < drops.size }
}

// Whether the drops could be the entries' sacks, one each, going only by their sizes and their
// number. It doesn't try to add them up.
pub fn have_sizes_of_sacks(entries: [Gross], drops: [Gross]) -> Bool {
  claim if result {
    drops.size >= entries.size and drops.all(drop => drop <= heaviest_sack)
  }

  claim every owners: List<Int> {
    if are_single(drops, entries, owners) { result }
  }

  prove every owners: List<Int> {
    if are_single(drops, entries, owners) {
      entries.sum(entry => (entry - noise + heaviest_sack - 1) / heaviest_sack) <= drops.size
        and every entry in entries {
          any drop in drops { drop <= entry + 2 * noise }
        }
    }
  } by {
    single_drops(entries, drops, owners)
  }

  drops.all(drop => drop <= heaviest_sack)
    and drops.size >= entries.sum(entry => fewest_bags(entry - noise))
    and entries.all(entry => drops.any(drop => drop < entry + lightest_sack))
}

// Whether each of `totals` may be the sum of some of `parts`, with no part used twice. It's false
// only if that has been ruled out.
pub fn may_add_up(parts: [Gross], totals: [Gross], tries: Int = usual_tries) -> Bool {
  claim every owners: List<Int> {
    if add_up(parts, totals, owners) { result }
  }

  var search = Search.new(totals, parts, error: noise, may_join: false)
  search.tries_left = tries

  search.match_rest()
}

// Whether each entry may have come off whole, alone or with others. It's false only if that has
// been ruled out.
pub fn may_be_whole(entries: [Gross], drops: [Gross]) -> Bool {
  claim every owners: List<Int> {
    if are_whole(entries, drops, owners) { result }
  }

  // Among sacks that are much alike, the search would be slow to find an entry that fits no drop.
  lightest = entries.min() else lightest_sack
  prove every owners: List<Int> {
    if are_whole(entries, drops, owners) {
      every entry in entries {
        any drop in drops { could_hold(drop, entry, lightest) }
      }
    }
  } by {
    each_has_a_drop(entries, drops, owners, lightest)
  }

  drops.size <= entries.size
    and entries.all(entry => drops.any(drop => could_hold(drop, entry, lightest)))
    and may_add_up(entries, drops, tries: tries_for_whole)
}

// Whether a drop is the entry by itself, or has room for one more as well.
fn could_hold(drop: Gross, entry: Gross, lightest: Gross) -> Bool {
  is_same_weight(drop, entry) or drop >= entry + lightest - 3 * noise
}

// Whether a drop looks like one sack, and can't be made of whole entries.
pub fn is_from_pile(drop: Gross, entries: [Gross]) -> Bool {
  drop <= heaviest_sack and not may_add_up(entries, [drop])
}

// Finds a match in which each entry came off whole, alone or with others, or in drops of its own.
pub fn find(entries: [Gross], drops: [Gross]) -> Match? {
  // A close match is likelier than one that needs all the noise.
  for error in [0, noise / 4, noise] {
    var search = Search.new(entries, drops, error, may_join: true)
    if not search.match_rest() { continue }

    // A search that was cut short hasn't checked the split entries, so they need to look right.
    parts = not_whole(search.drops)
    if search.tries_left > 0 or have_sizes_of_sacks(not_whole(search.entries), parts) {
      is_whole = search.entries.sorted_by(step => step.at).map(step => step.fate is :whole)
      return Match { is_whole, parts }
    }
  }

  none
}

// A drop is `whole` if it's made of whole entries, and `split` if it's part of one.
type Fate = open | whole | split

// An entry or a drop.
data Step {
  grams: Gross,
  at: Size,        // its place in the order that they happened
  has_twin: Bool,  // whether a step the other way weighs the same
  fate: Fate = :open,
}

fn Step.is_lone_pile(self) -> Bool { @grams > heaviest_sack and not @has_twin }

// Puts those with no twin first, since they're the likeliest to have come off together.
fn steps_of(weights: [Gross], others: [Gross]) -> List<Step> {
  claim are_distinct(result)
  claim every step in result { step.at < weights.size and step.grams == weights[step.at] }
  claim every owners: List<Int> {
    every id: Int {
      every error: Int {
        open_share(result, owners, id, error) == share(weights, owners, id, error)
      }
    }
  }

  var steps = List<Step>()
  for at, grams in weights {
    invariant steps.size == at and every i, step in steps {
      step.at == i and step.grams == weights[i] and step.fate is :open
    }

    steps.push(Step { grams, at, has_twin: others.any(other => is_same_weight(grams, other)) })
  }

  steps.sorted_by(step => (step.has_twin, step.grams))
}

fn not_whole(steps: [Step]) -> List<Gross> {
  steps.filter(step => step.fate is not :whole).sorted_by(step => step.at).map(step => step.grams)
}

type Search {
  entries: List<Step>,
  drops: List<Step>,
  error: Int,      // how far off each step may be
  may_join: Bool,  // whether a drop may be several entries
  tries_left: Int = usual_tries,
}

fn Search.new(entries: [Gross], drops: [Gross], error: Int, may_join: Bool) -> Search {
  Search {
    entries: steps_of(entries, drops),
    drops: steps_of(drops, entries).sorted_by(step => step.grams),
    error,
    may_join,
  }
}

// Matches the entries that are still open, or returns false and leaves them so.
fn Search.match_rest(edit self) -> Bool {
  claim @error == old @error and @may_join == old @may_join
  claim if not result and not @may_join { @entries == old @entries and @drops == old @drops }
  claim if (old self).is_sharing() {
    every owners: List<Int> {
      if can_match(old @entries, old @drops, owners) { result }
    }
  }

  // A pile with no twin can be split in many ways, so those are left until last.
  next = @entries.find_where(step => step.fate is :open and not step.is_lone_pile())
    else @entries.find_where(step => step.fate is :open)
    else return true
  grams = @entries[next].grams

  // It came off whole. The drops are tried from the lightest, so its twin comes first.
  if @may_join {
    @entries[next].fate = :whole
    for i in 0..@drops.size {
      if @drops[i].fate is not :open { continue }
      @drops[i].fate = :whole

      // allow(may-not-terminate): each level of the recursion closes an open step.
      if @fill(@drops[i].grams - grams, slack: 2 * @error, from: 0, fate: :whole) { return true }
      @drops[i].fate = :open
    }
  }

  // Or it came off in drops of its own.
  @entries[next].fate = :split

  if @fill(grams, slack: @error, from: 0, fate: :split) { return true }
  @entries[next].fate = :open
  false
}

// Fills `gap` with whole entries or with split drops, and then matches the rest. Once the tries
// have run out, what's still open is taken to be split.
fn Search.fill(edit self, gap: Int, slack: Int, from: Size, fate: Fate) -> Bool {
  spec is_sharing = (old self).is_sharing() and fate is :split

  claim @error == old @error and @may_join == old @may_join
  claim if not result and not @may_join and fate is :split {
    @entries == old @entries and @drops == old @drops
  }

  claim if is_sharing {
    every owners: List<Int> {
      every id: Int {
        if can_go_on(old @entries, old @drops, gap, slack, from, owners, id) { result }
      }
    }
  }

  if gap.abs() <= slack { return @match_rest() }

  for i in from..@candidates(fate).size {
    invariant if not @may_join and fate is :split {
      @entries == old @entries and @drops == old @drops
    }

    invariant if is_sharing {
      every owners: List<Int> {
        every id: Int {
          if can_go_on(old @entries, old @drops, gap, slack, from, owners, id) {
            can_go_on(old @entries, old @drops, gap, slack, i, owners, id)
          }
        }
      }
    }

    if @tries_left <= 0 { return fate is :split }
    @tries_left -= 1
    step = @candidates(fate)[i]
    if step.fate is not :open or step.grams > gap + slack + @error { continue }

    @candidates(fate)[i].fate = fate
    if @fill(gap - step.grams, slack + @error, i + 1, fate) { return true }
    @candidates(fate)[i].fate = :open
  }

  false
}

fn Search.candidates(self, fate: Fate) -> edit List<Step> {
  if fate is :whole { @entries } else { @drops }
}
