// The entries of a load, which are its steps up, and how far each can be trusted.
import ./weights { Gross, costs_bag, count_of, lightest_quick_sack, lightest_sack }

// An entry that was `weighed` lies between two held levels, so it's made of whole sacks. One that's
// `paused` ends at a level that wasn't held, and may be a lean. One that's `guessed` may not be
// what it seems, because of a pause below it or a withdrawal.
pub type Basis = weighed | paused | guessed

pub data Entry { gross: Gross, basis: Basis }

pub spec fn total(entries: [Entry]) -> Int { entries.sum(entry => entry.gross) }

pub fn weight_of(entries: [Entry]) -> Int {
  claim result == total(entries)

  entries.sum(entry => entry.gross)
}

pub fn grosses(entries: [Entry]) -> List<Gross> {
  claim result.sum() == total(entries)

  entries.map(entry => entry.gross)
}

// The weights of the entries that are known to be whole sacks.
pub fn weighed(entries: [Entry]) -> List<Gross> {
  grosses(entries.filter(entry => entry.basis is :weighed))
}

// Makes the entries add up to `weight`, with a new entry or else a scoop into or out of the top
// one.
pub fn stack_to(edit entries: List<Entry>, weight: Gross, is_held: Bool, is_guess: Bool = false) {
  spec step = weight - total(old entries)

  claim total(entries) == weight
  claim if step >= lightest_sack { grosses(entries) == grosses(old entries) + [step] }

  follows_pause = entries.last()?.basis == :paused
  var basis: Basis = if not is_held {
    :paused
  } else if is_guess or follows_pause {
    :guessed
  } else {
    :weighed
  }

  while weight - weight_of(entries) < lightest_sack {
    top = entries.pop() else panic("a weight is at least a sack")
    if top.basis is not :weighed { basis = :guessed }
  }

  entries.push(Entry { gross: weight - weight_of(entries), basis })
}

// Joins each paused entry to the next if it may have been a lean that ran into it. That's one that
// is light or would cost a bag, unless the drops show that the two are separate.
pub fn without_leans(entries: [Entry], drops: [Gross]) -> List<Entry> {
  claim total(result) == total(entries)

  // An entry that ended at a held level keeps its line, and one that was weighed is untouched.
  claim result.size >= entries.count(entry => entry.basis is not :paused)
  claim result.filter(entry => entry.basis is :weighed)
    == entries.filter(entry => entry.basis is :weighed)
  claim if entries.all(entry => entry.basis is not :paused) { result == entries }

  sacks = grosses(entries)
  var kept = List<Entry>(), lean = 0
  for at, entry in entries {
    invariant total(kept) + lean == total(entries[..at])
    invariant lean == 0
      or (0 < at < entries.size
        and entries[at - 1].basis is :paused
        and entries[at].basis is not :weighed)
    invariant kept.size >= entries[..at].count(each => each.basis is not :paused)
    invariant kept.filter(each => each.basis is :weighed)
      == entries[..at].filter(each => each.basis is :weighed)
    invariant if entries.all(each => each.basis is not :paused) { kept == entries[..at] }

    gross = Gross(lean + entry.gross)
    lean = 0
    if entry.basis is not :paused {
      kept.push(Entry { ..entry, gross })
    } else if entries.get(at + 1) is some(next)
        and next.basis is not :weighed
        and may_be_lean(gross, next.gross, sacks, drops) {
      lean = gross
    } else {
      kept.push(Entry { gross, basis: :guessed })
    }
  }

  kept
}

fn may_be_lean(paused: Gross, next: Gross, sacks: [Gross], drops: [Gross]) -> Bool {
  came_off_apart = count_of(paused + next, drops) <= count_of(paused + next, sacks)
    and [paused, next].any(gross => count_of(gross, drops) >= max(count_of(gross, sacks), 1))
  (paused < lightest_quick_sack or costs_bag(paused, next)) and not came_off_apart
}
