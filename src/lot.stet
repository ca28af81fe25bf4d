// The numbered lines of a lot, which is a delivery that lasts over many loads.
import ./receipt { Entry, Receipt }
import ./weights { Bag, Gross, fewest_bags }

pub data Line { gross: Gross, sacks: Int }

// A line's number is one more than its index.
pub type Lot { pub readonly lines: List<Line> = [] }

pub fn Lot.new() -> Lot { Lot {} }

// Gives a line to each weight of a load's list.
pub fn Lot.add(edit self, grosses: [Gross]) {
  @lines.append(grosses.map(gross => Line { gross, sacks: fewest_bags(gross) }))
}

pub fn Line.entry(self, bag: Bag) -> Entry { receipt.counted_entry(@gross, @sacks, bag) }

// What's to be paid for so far.
pub fn Lot.receipt(self, bag: Bag) -> Receipt { Receipt.of(@lines.map(line => line.entry(bag))) }
