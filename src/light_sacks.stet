// All the rules for sacks of about 5 kg.
//
// A step has to reach 5 kg to be a sack. Noise can then take that sack up to 200 g lower, and it
// mustn't pass for an empty platform or a scoop. So while one is on, the least that counts as a
// sack is a little lower. No line of the list is, so its drop is made up to 5 kg again.
import ./loading { Entry }
import ./unloading { Stop }
import ./weights { Weight, heaviest_sack, lightest_sack, tolerance }

// The least that counts as a sack, on the platform or in a drop.
pub type Least = Weight where it <= lightest_sack

// The least that an entry may show, and still be what it was added as or adjusted to.
pub fn least_of(entry: Entry) -> Weight {
  claim result == min(entry.gross, entry.steps()[0]) - 200

  min(entry.gross, entry.made_of.first() else entry.gross) - tolerance
}

// The least that any of a load's sacks may show, whether it's still on or has come off.
pub fn least_of_all(entries: [Entry]) -> Least {
  claim every entry in entries { result <= least_of(entry) }
  claim result == lightest_sack or entries.any(entry => least_of(entry) == result)

  var least: Least = lightest_sack
  for entry in entries { least = min(least, least_of(entry)) }
  least
}

// Only a sack of under 5.2 kg can show under 5 kg, and it can come off up to 200 g heavier than it
// went on. So a heavier lift than this isn't such a sack.
const heaviest_light_lift = lightest_sack + 2 * tolerance

// The least that a sack which is still on may show. That's 5 kg again once every entry that could
// make a light lift has had one. A pile could make any number of them.
pub fn least_still_on(entries: [Entry], stops: [Stop]) -> Least {
  // What never reached 5 kg is no sack.
  claim result == lightest_sack or entries.any(entry => least_of(entry) == result)

  // Until there's been a lift that could be such a sack, each one has its 200 g.
  claim if stops.all(stop => stop.lifts.all(lift => lift.settled > 5_400)) {
    every entry in entries {
      result <= entry.gross - 200 and result <= entry.steps()[0] - 200
    }
  }

  least = least_of_all(entries)
  if least == lightest_sack or entries.any(entry => entry.gross > heaviest_sack) { return least }
  light = entries.count(entry => least_of(entry) <= heaviest_light_lift)
  gone = stops.sum(stop => stop.lifts.count(lift => lift.settled <= heaviest_light_lift))
  if light > gone { least } else { lightest_sack }
}

// Whether a fall of `grams` takes a sack off, and isn't only a scoop.
pub fn is_lift(grams: Int, entries: [Entry], stops: [Stop]) -> Bool {
  claim if least_still_on(entries, stops) returns least { result == (grams >= least) }

  // Most readings are nowhere near, and needn't look at the entries.
  grams >= lightest_sack - tolerance and grams >= least_still_on(entries, stops)
}

// The smallest fall from the last level that counts without being held.
pub type QuickDrop = Int where lightest_sack - 2 * tolerance <= it <= lightest_sack

// A light sack may already have been short at that level, so its drop gets the noise twice over.
pub fn quick_drop(least: Least) -> QuickDrop {
  claim result <= least and (result == 5_000) == (least == 5_000)

  if least < lightest_sack { least - tolerance } else { lightest_sack }
}

// Whether a small change takes the top sack under 5 kg, but only by noise. That mustn't be taken
// for a scoop, which would join it to the sack below.
pub fn is_top_sack_short(entries: [Entry], grams: Int) -> Bool {
  entries.last() is some(top) and least_of(top) <= top.gross + grams < lightest_sack
}

// Whether no drop is a sack that showed under 5 kg.
pub spec fn are_wide(full: Int, stops: [Stop], least: Int) -> Bool {
  every at, stop in stops {
    stop.weight >= lightest_sack * (stops.size - at)
      and not (least <= (stops.get(at - 1)?.weight else full) - stop.weight < lightest_sack)
  }
}

// Moves the stops so that a sack which came off under 5 kg, or was left by itself under 5 kg, has a
// drop of 5 kg. Only stops that have been through here can be traced or listed.
pub fn widened(entries: [Entry], stops: [Stop]) -> List<Stop> {
  claim if are_wide(loading.total(entries), stops, least_of_all(entries)) { result == stops }

  (full, least) = (loading.weight_of(entries), least_of_all(entries))
  var moved = List<Stop>()
  for at, stop in stops {
    var weight = max(stop.weight, lightest_sack * (stops.size - at))
    if (stops.get(at - 1)?.weight else full) - stop.weight >= least {
      weight = min(weight, (moved.last()?.weight else full) - lightest_sack)
    }

    moved.push(Stop { ..stop, weight: max(weight, lightest_sack) })
  }

  moved
}
