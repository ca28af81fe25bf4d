// Takes brief leans out of a load. A lean that settles and runs straight into a step has the
// readings of a quick sack, so it's told from one by its weight, and by the steps the other way.
import ./loading { Entry, bags, bags_in, grosses, total }
import ./unloading { Lift, Stop, drops_from }
import ./weights { Gross, costs_bag, count_of, heaviest_sack, lightest_quick_sack }

// ## On the way up

// Joins each paused entry to the next if it may have been a lean that ran into it. That's one that
// is light or would cost a bag, unless the drops show that the two are separate.
pub fn join_leans(entries: [Entry], drops: [Gross]) -> List<Entry> {
  spec is_lone = are_lone_leans(entries, drops)

  claim total(result) == total(entries)

  // An entry that ended at a held level keeps its line, and one that was weighed is untouched.
  claim result.size >= entries.count(entry => entry.basis is not :paused)
  claim result.filter(entry => entry.basis is :weighed)
    == entries.filter(entry => entry.basis is :weighed)
  claim if entries.all(entry => entry.basis is not :paused) { result == entries }

  // Leans that each run into a held level are charged no bag, unless a drop seems to back one up.
  claim if is_lone { bags(result) == bags_when_held(entries) }

  sacks = grosses(entries)
  var kept = List<Entry>(), lean = 0, lean_steps = List<Gross>()
  for at, entry in entries {
    invariant total(kept) + lean == total(entries[..at])
    invariant lean == 0
      or (0 < at < entries.size
        and entries[at - 1].basis is :paused
        and entries[at].basis is not :weighed)
    invariant kept.size >= entries[..at].count(each => each.basis is not :paused)
    invariant kept.filter(each => each.basis is :weighed)
      == entries[..at].filter(each => each.basis is :weighed)
    invariant if entries.all(each => each.basis is not :paused) { kept == entries[..at] }

    invariant if is_lone { lean == 0 or lean == pause_before(at, entries) }
    invariant if is_lone {
      bags(kept) == bags_when_held(entries[..at]) + bags_in(pause_before(at, entries) - lean)
    }

    invariant if is_lone and lean == 0 and at < entries.size {
      bags_in(pause_before(at, entries)) + bags_in(entries[at].gross)
        == bags_in(pause_before(at, entries) + entries[at].gross)
    }

    prove bags_when_held(entries[..at + 1])
      == bags_when_held(entries[..at])
        + if entry.basis is :paused { 0 } else { bags_in(pause_before(at, entries) + entry.gross) }

    var step = Entry { ..entry, gross: lean + entry.gross }
    if lean > 0 { step.made_of = lean_steps + entry.steps() }

    lean = 0
    if entry.basis is not :paused {
      kept.push(step)
    } else if entries.get(at + 1) is some(next)
        and next.basis is not :weighed
        and may_be_lean(step.gross, next.gross, sacks, drops) {
      lean = step.gross
      lean_steps = step.steps()
    } else {
      kept.push(Entry { ..step, basis: :guessed })
    }
  }

  kept
}

fn may_be_lean(paused: Gross, next: Gross, sacks: [Gross], drops: [Gross]) -> Bool {
  claim if every drop in drops {
    (drop - paused).abs() > weights.tolerance and (drop - next).abs() > weights.tolerance
  } {
    result
      == (paused < lightest_quick_sack or bags_in(paused) + bags_in(next) != bags_in(paused + next))
  }

  came_off_apart = count_of(paused + next, drops) <= count_of(paused + next, sacks)
    and [paused, next].any(gross => count_of(gross, drops) >= max(count_of(gross, sacks), 1))
  (paused < lightest_quick_sack or costs_bag(paused, next)) and not came_off_apart
}

spec fn pause_before(at: Int, entries: [Entry]) -> Int {
  if 0 < at <= entries.size and entries[at - 1].basis is :paused {
    entries[at - 1].gross
  } else {
    0
  }
}

// The bags that there would have been with only the held levels, if no two pauses are in a row.
spec fn bags_when_held(entries: [Entry]) -> Int {
  last = entries.last() else return 0
  below = entries[..entries.size - 1]
  lean = pause_before(below.size, entries)
  bags_when_held(below) + if last.basis is :paused { 0 } else { bags_in(lean + last.gross) }
}

// Whether each pause is followed by a held level, and neither of their steps came off by itself.
spec fn are_lone_leans(entries: [Entry], drops: [Gross]) -> Bool {
  every at, entry in entries {
    if entry.basis is :paused {
      at + 1 < entries.size and entries[at + 1].basis is :guessed and every drop in drops {
        (drop - entry.gross).abs() > weights.tolerance
          and (drop - entries[at + 1].gross).abs() > weights.tolerance
      }
    }
  }
}

// ## On the way down

// Leaves out the brief stops that may be someone leaning on the platform as a load was lifted:
// those that would cost a bag, and those that follow a drop of several sacks.
pub fn skip_leans(sacks: [Gross], stops: [Stop]) -> List<Stop> {
  claim if stops.all(stop => stop.is_held) { result == stops }

  var kept = List<Stop>(), passed = List<Lift>()
  for at, stop in stops {
    before = (kept.last()?.weight else sacks.sum()) - stop.weight
    after = stop.weight - (stops.get(at + 1)?.weight else 0)
    follows_group = (stops.get(at - 1)?.weight else sacks.sum()) - stop.weight > heaviest_sack
    is_doubtful = not stop.is_held and (costs_bag(before, after) or follows_group)
    if is_doubtful and not is_backed_up(sacks, stops, before, after) {
      passed.extend(stop.lifts)
    } else if passed.is_empty() {
      kept.push(stop)
    } else {
      // The lifts down to a lean were only the start of the next one.
      count = passed.size + 1
      passed.extend(stop.lifts)
      kept.push(Stop { ..stop, lifts: unloading.with_first_joined(passed, count) })
      passed.clear()
    }
  }

  kept
}

// Whether the entries show that two drops in a row are separate: there's an entry to spare for one
// of them, and none for their sum.
fn is_backed_up(sacks: [Gross], stops: [Stop], before: Int, after: Int) -> Bool {
  drops = drops_from(sacks.sum(), stops)
  count_of(before + after, sacks) <= count_of(before + after, drops)
    and [before, after].any(drop => count_of(drop, sacks) >= max(count_of(drop, drops), 1))
}
