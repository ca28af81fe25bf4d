// Keeps count of the coffee that's scooped or spilled around a load's sacks, which is how far an
// entry may differ from its own lift.
import ./unloading { Lift }
import ./weights { noise, tolerance }

pub type Scoops {
  net: Int = 0,      // what all the changes come to
  counted: Int = 0,  // and what they came to when the last was counted
  gained: Int = 0,   // the most that sacks may have gained in all
  lost: Int = 0,     // and lost
  lying: Int,        // what lay on the platform before the load
}

pub fn Scoops.new(lying: Int) -> Scoops { Scoops { lying } }

// Takes note that the changes now come to `net`. Noise isn't counted, but a slow leak adds up.
pub fn Scoops.follow(edit self, net: Int) {
  @net = net
  if (net - @counted).abs() <= noise { return }
  @count(net - @counted)
  @counted = net
}

pub fn Scoops.add(edit self, grams: Int) { @follow(@net + grams) }

// Returns the count once the load is off, and has `left` some grams on the platform. What lay there
// before was weighed with the first sack, and any of it that's gone came off with another. Any more
// that's left has leaked from a sack.
pub fn Scoops.finished(self, left: Int) -> Scoops {
  var scoops = Scoops { ..self, net: @net - left }
  scoops.count(-max(@lying, left))
  scoops.count(max(@lying - left, 0))
  scoops
}

// A change is measured with noise too.
fn Scoops.count(edit self, grams: Int) {
  if grams > noise { @gained += grams + tolerance }
  if grams < -noise { @lost += tolerance - grams }
}

// Whether each entry can have had a lift of its own. The entries are given as they went `on`,
// before any scoop or spill. The last lift, to the empty platform, is whatever remains.
pub fn Scoops.explain(self, on: [Int], lifts: [Lift]) -> Bool {
  if on.size != lifts.size + 1 { return false }

  // No other way to pair them needs less to have been gained, or less to have been lost.
  entries = on.sorted()
  sizes = lifts.map(lift => lift.settled)
  off = (sizes + [on.sum() + @net - sizes.sum()]).sorted()
  changes = List.filled_by(on.size, at => off[at] - entries[at])
  changes.sum(grams => max(grams - tolerance, 0)) <= @gained
    and changes.sum(grams => max(-grams - tolerance, 0)) <= @lost
}
