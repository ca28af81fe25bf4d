// The numbered lines of a lot, which is a delivery that lasts over many loads. The buyer can
// correct them before paying.
import ./receipt { Row, Receipt }
import ./weights { Bag, Gross, fewest_bags, lightest_sack }

pub data Line { gross: Gross, sacks: Int, is_rejected: Bool = false }

pub type Correction = reject | keep | bags(Int)

// A line's number is one more than its index.
pub type Lot { pub readonly lines: List<Line> = [] }
  claim every line in @lines { 1 <= line.sacks and line.sacks * lightest_sack <= line.gross }

// The sacks, and the net weight, of the lines that aren't rejected.
pub spec fn Lot.sacks(self) -> Int {
  @lines.sum(line => if line.is_rejected { 0 } else { line.sacks })
}

pub spec fn Lot.net(self, bag: Int) -> Int {
  @lines.sum(line => if line.is_rejected { 0 } else { line.gross - line.sacks * bag })
}

// Whether the rows are just these lines, in order and less their bags, and none is rejected.
pub spec fn are_shown(rows: [Row], lines: [Line], bag: Int) -> Bool {
  rows.size == lines.size and every at, line in lines {
    not line.is_rejected
      and rows[at].gross == line.gross
      and rows[at].sacks == line.sacks
      and rows[at].tare == line.sacks * bag
      and rows[at].net == line.gross - line.sacks * bag
  }
}

pub fn Lot.new() -> Lot { Lot {} }

// No load is started once a lot has this many lines, but the last one can take it past that.
const full_size = 1_000

pub fn Lot.is_full(self) -> Bool { @lines.size >= full_size }

// Gives a line to each weight of a load's list.
pub fn Lot.add(edit self, grosses: [Gross]) {
  @lines.append(grosses.map(gross => Line { gross, sacks: fewest_bags(gross) }))
}

pub spec fn Lot.allows(self, number: Int, correction: Correction) -> Bool {
  if number < 1 or number > @lines.size { return false }
  :bags(count) = correction else return true
  not @lines[number - 1].is_rejected and count >= 1 and count * 5_000 <= @lines[number - 1].gross
}

// Whether just the numbered line has changed, and only in what the correction names.
pub spec fn is_corrected(before: Lot, after: Lot, number: Int, correction: Correction) -> Bool {
  after.lines.size == before.lines.size and every at, line in before.lines {
    after.lines[at] == match correction {
      _ if at != number - 1 => line
      :reject => Line { ..line, is_rejected: true }
      :keep => Line { ..line, is_rejected: false }
      :bags(count) => Line { ..line, sacks: count }
    }
  }
}

// Returns the line as it now stands, or none if there's no such line or the change isn't allowed.
pub fn Lot.correct(edit self, number: Int, correction: Correction) -> Line? {
  claim if (old self).allows(number, correction) {
    is_corrected(old self, self, number, correction) and result == @lines[number - 1]
  } else {
    result is none and identical(self, old self)
  }

  if not (1 <= number <= @lines.size) { return none }
  edit line = @lines[number - 1]
  match correction {
    :reject => line.is_rejected = true
    :keep => line.is_rejected = false
    :bags(count) => {
      if line.is_rejected or not (1 <= count <= line.gross / lightest_sack) { return none }
      line.sacks = count
    }
  }

  line
}

pub fn Line.row(self, bag: Bag) -> Row { receipt.counted_row(@gross, @sacks, bag) }

// What's to be paid for so far.
pub fn Lot.receipt(self, bag: Bag) -> Receipt {
  claim are_shown(result.rows, @lines.filter(line => not line.is_rejected), bag)
  claim result.net == @net(bag) and result.rows.sum(row => row.sacks) == @sacks()

  // Whatever count of bags the buyer gives, a line is worth something, and no more than it weighed.
  claim every row in result.rows { 0 < row.net <= row.gross }

  Receipt.of(@lines.filter(line => not line.is_rejected).map(line => line.row(bag)))
}
