// The entries of a load, which are its steps up, and how far each can be trusted.
import ./weights { Gross, fewest_bags, lightest_sack }

// An entry that was `weighed` lies between two held levels, so it's made of whole sacks. One that's
// `paused` ends at a level that wasn't held, and may be a lean. One that's `guessed` may not be
// what it seems, because of a pause below it or a withdrawal.
pub type Basis = weighed | paused | guessed

pub data Entry { gross: Gross, basis: Basis }

pub fn total(entries: [Entry]) -> Int { entries.sum(entry => entry.gross) }

pub fn grosses(entries: [Entry]) -> List<Gross> { entries.map(entry => entry.gross) }

pub fn bags(entries: [Entry]) -> Int { entries.sum(entry => fewest_bags(entry.gross)) }

// The weights of the entries that are known to be whole sacks.
pub fn weighed(entries: [Entry]) -> List<Gross> {
  grosses(entries.filter(entry => entry.basis is :weighed))
}

// Makes the entries add up to `weight`, with a new entry or else a scoop into or out of the top
// one.
pub fn stack_to(edit entries: List<Entry>, weight: Gross, is_held: Bool, is_guess: Bool = false) {
  spec step = weight - total(old entries)

  claim total(entries) == weight
  claim if step >= lightest_sack { grosses(entries) == grosses(old entries) + [step] }

  follows_pause = entries.last()?.basis == :paused
  var basis: Basis = if not is_held {
    :paused
  } else if is_guess or follows_pause {
    :guessed
  } else {
    :weighed
  }

  while weight - total(entries) < lightest_sack {
    top = entries.pop() else panic("a weight is at least a sack")
    if top.basis is not :weighed { basis = :guessed }
  }

  entries.push(Entry { gross: weight - total(entries), basis })
}
