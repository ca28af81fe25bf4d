// The entries of a load, which are its steps up, and how far each can be trusted.
import ./weights { Gross, fewest_bags, lightest_sack }

// An entry that was `weighed` lies between two held levels, so it's made of whole sacks. One that's
// `paused` ends at a level that wasn't held, and may be a lean. One that's `guessed` may not be
// what it seems, because of a pause below it or a withdrawal.
pub type Basis = weighed | paused | guessed

pub data Entry {
  gross: Gross,
  basis: Basis,
  // The steps that it went on in, if it isn't just one of them any more. A scoop may have changed
  // it, or seemed to empty a later one.
  made_of: List<Gross> = [],
}

pub fn Entry.steps(self) -> List<Gross> {
  if @made_of.is_empty() { [@gross] } else { @made_of }
}

pub fn Entry.as_added(self) -> Int {
  if @made_of.is_empty() { @gross } else { @made_of.sum() }
}

fn Entry.scoop(edit self, grams: Int) {
  @made_of = @steps()
  @gross += grams
}

pub spec fn total(entries: [Entry]) -> Int { entries.sum(entry => entry.gross) }

pub fn weight_of(entries: [Entry]) -> Int {
  claim result == total(entries)

  entries.sum(entry => entry.gross)
}

pub fn grosses(entries: [Entry]) -> List<Gross> {
  claim result.sum() == total(entries)

  entries.map(entry => entry.gross)
}

// The weights of the entries that are known to be whole sacks.
pub fn weighed(entries: [Entry]) -> List<Gross> {
  claim result.size <= entries.size
  claim if result.size == entries.size {
    entries.all(entry => entry.basis is :weighed) and result == grosses(entries)
  }

  grosses(entries.filter(entry => entry.basis is :weighed))
}

// The basis of a step up from these entries, when nothing was withdrawn.
pub spec fn basis_above(entries: [Entry], is_held: Bool) -> Basis {
  if not is_held { return :paused }
  if entries.last() is some(top) and top.basis is :paused { :guessed } else { :weighed }
}

// Whether `after` is `before` with `scoop` grams put down to one entry, and no other change. If
// that would leave the top entry lighter than a sack, it's joined to the one below.
pub spec fn is_scooped(after: [Entry], before: [Entry], scoop: Int) -> Bool {
  if before is [.., below, top] and top.gross + scoop < lightest_sack {
    basis: Basis = if below.basis is :weighed and top.basis is :weighed {
      :weighed
    } else {
      :guessed
    }

    return after is [.., joined]
      and after[..after.size - 1] == before[..before.size - 2]
      and joined.gross == below.gross + top.gross + scoop
      and joined.basis == basis
  }

  after.size == before.size and any at in 0..before.size {
    after[at].gross == before[at].gross + scoop
      and (after[at].basis is :weighed) == (before[at].basis is :weighed)
      and every other in 0..before.size { other == at or after[other] == before[other] }
  }
}

// Makes the entries add up to `weight`, with a new entry or else a scoop. That's put down to the
// highest entry that has room for it, or else to the top one.
pub fn stack_to(edit entries: List<Entry>, weight: Gross, is_held: Bool, is_guess: Bool = false) {
  spec step = weight - total(old entries)

  claim total(entries) == weight
  claim if step >= lightest_sack { grosses(entries) == grosses(old entries) + [step] }
  claim if step >= lightest_sack and not is_guess {
    entries == old entries + [Entry { gross: step, basis: basis_above(old entries, is_held) }]
  }

  claim if step.abs() < lightest_sack and is_held and not is_guess {
    is_scooped(entries, old entries, step)
  }

  // A scoop costs no bag if it can have gone into any entry without one.
  claim if 0 < step < lightest_sack
      and (old entries).any(entry => bags_in(entry.gross + step) == bags_in(entry.gross)) {
    bags(entries) == bags(old entries) and entries.size == old entries.size
  }

  grams = weight - weight_of(entries)
  if 0 < grams < lightest_sack
      and entries.find_last_where(entry => has_room(entry.gross, grams)) is some(at) {
    entries[at].scoop(grams)
    return
  }

  follows_pause = entries.last()?.basis == :paused
  var basis: Basis = if not is_held {
    :paused
  } else if is_guess or follows_pause {
    :guessed
  } else {
    :weighed
  }

  var made_of = List<Gross>()
  while weight - weight_of(entries) < lightest_sack {
    spec taken = (old entries)[entries.size..]

    invariant entries.size <= (old entries).size and entries == (old entries)[..entries.size]
    invariant if step.abs() < lightest_sack {
      taken.size <= 1 or (taken.size == 2 and taken[1].gross + step < lightest_sack)
    }

    invariant if is_held and not is_guess {
      basis
        == if follows_pause or taken.any(each => each.basis is not :weighed) {
          :guessed
        } else {
          :weighed
        }
    }

    top = entries.pop() else panic("a weight is at least a sack")
    if top.basis is not :weighed { basis = :guessed }
    made_of = top.steps() + made_of
  }

  // The load can't still have more sacks than this, which bounds the steps that are kept.
  made_of.truncate(weight / lightest_sack)
  entries.push(Entry { gross: weight - weight_of(entries), basis, made_of })
}

// Whether `after` is `before` with `grams` put down to one entry. Only a loss that no entry can
// take may do anything else.
pub spec fn is_adjusted(after: [Entry], before: [Entry], grams: Int) -> Bool {
  if before.all(entry => entry.gross + grams < lightest_sack) { return after.size <= before.size }
  after.size == before.size and any at in 0..before.size {
    after[at].gross == before[at].gross + grams
      and after[at].basis == before[at].basis
      and every other in 0..before.size { other == at or after[other] == before[other] }
  }
}

// Makes the entries add up to `weight`, after scoops and spills while sacks were off. Those add no
// entry, however much they come to, and are put down to the highest one that can take them.
pub fn adjust_to(edit entries: List<Entry>, weight: Gross) {
  claim total(entries) == weight
  claim is_adjusted(entries, old entries, weight - total(old entries))

  grams = weight - weight_of(entries)
  at = entries.find_last_where(entry => can_take(entry.gross, grams))
  if at is none and grams < 0 { return stack_to(edit entries, weight, is_held: true) }
  entries[at else entries.size - 1].scoop(grams)
}

fn can_take(gross: Gross, grams: Int) -> Bool {
  if grams > 0 { has_room(gross, grams) } else { gross + grams >= lightest_sack }
}

fn has_room(gross: Gross, grams: Int) -> Bool { fewest_bags(gross + grams) == fewest_bags(gross) }

pub spec fn bags_in(grams: Int) -> Int {
  (grams + weights.heaviest_sack - 1) / weights.heaviest_sack
}

pub spec fn bags(entries: [Entry]) -> Int { entries.sum(entry => bags_in(entry.gross)) }
