// Turns a delivery's gross weights into the net weights that the farmer is paid for.
import ./weights { Bag, Gross, heaviest_sack }

// One sack, or a pile of several whose separate weights never showed.
pub data Entry { sacks: Int, gross: Gross, tare: Int, net: Int }

pub fn entry_for(gross: Gross, bag: Bag) -> Entry {
  claim result.gross == gross and result.tare == result.sacks * bag
  claim result.net == gross - result.tare

  // A pile is charged for the fewest bags that could hold it, and a single sack for one.
  claim (result.sacks - 1) * heaviest_sack < gross <= result.sacks * heaviest_sack

  // Every entry is worth something, and never more than it weighed.
  claim 0 < result.net <= gross

  counted_entry(gross, gross.ceil_div(heaviest_sack), bag)
}

pub fn counted_entry(gross: Gross, sacks: Int, bag: Bag) -> Entry {
  Entry { sacks, gross, tare: sacks * bag, net: gross - sacks * bag }
}

pub type Receipt { pub readonly entries: List<Entry>, pub readonly net: Int }
  // The total is exactly the sum of the net weights that are listed.
  claim @net == @entries.sum(entry => entry.net)

pub fn Receipt.new(grosses: [Gross], bag: Bag) -> Receipt {
  // Each weight is listed once, in order.
  claim result.entries.size == grosses.size
  claim every i in 0..grosses.size { result.entries[i] == entry_for(grosses[i], bag) }
  claim result.entries.sum(entry => entry.gross) == grosses.sum()

  Receipt.of(grosses.map(gross => entry_for(gross, bag)))
}

pub fn Receipt.of(take entries: List<Entry>) -> Receipt {
  net = entries.sum(entry => entry.net)
  Receipt { entries, net }
}

pub fn Receipt.sacks(self) -> Int { @entries.sum(entry => entry.sacks) }
