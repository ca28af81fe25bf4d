// The numbered lines of a lot, which is a delivery that lasts over many loads. The buyer can
// correct them before paying.
import ./receipt { Entry, Receipt }
import ./weights { Bag, Gross, fewest_bags, lightest_sack }

pub data Line { gross: Gross, sacks: Int, is_rejected: Bool = false }

pub type Correction = reject | keep | bags(Int)

// A line's number is one more than its index.
pub type Lot { pub readonly lines: List<Line> = [] }

pub fn Lot.new() -> Lot { Lot {} }

// No load is started once a lot has this many lines, but the last one can take it past that.
const full_size = 1_000

pub fn Lot.is_full(self) -> Bool { @lines.size >= full_size }

// Gives a line to each weight of a load's list.
pub fn Lot.add(edit self, grosses: [Gross]) {
  @lines.append(grosses.map(gross => Line { gross, sacks: fewest_bags(gross) }))
}

// Returns the line as it now stands, or none if there's no such line or the change isn't allowed.
pub fn Lot.correct(edit self, number: Int, correction: Correction) -> Line? {
  if not (1 <= number <= @lines.size) { return none }
  edit line = @lines[number - 1]
  match correction {
    :reject => line.is_rejected = true
    :keep => line.is_rejected = false
    :bags(count) => {
      if line.is_rejected or not (1 <= count <= line.gross / lightest_sack) { return none }
      line.sacks = count
    }
  }

  line
}

pub fn Line.entry(self, bag: Bag) -> Entry { receipt.counted_entry(@gross, @sacks, bag) }

// What's to be paid for so far.
pub fn Lot.receipt(self, bag: Bag) -> Receipt {
  Receipt.of(@lines.filter(line => not line.is_rejected).map(line => line.entry(bag)))
}
