// Turns a delivery's gross weights into the net weights that the farmer is paid for.
import ./weights { Bag, Gross, heaviest_sack }

// A row of the list is one sack, or a pile of several whose separate weights never showed.
pub data Row { sacks: Int, gross: Gross, tare: Int, net: Int }

pub fn row_for(gross: Gross, bag: Bag) -> Row {
  claim result.gross == gross and result.tare == result.sacks * bag
  claim result.net == gross - result.tare

  // A pile is charged for the fewest bags that could hold it, and a single sack for one.
  claim (result.sacks - 1) * heaviest_sack < gross <= result.sacks * heaviest_sack

  // Every row is worth something, and never more than it weighed.
  claim 0 < result.net <= gross

  counted_row(gross, gross.ceil_div(heaviest_sack), bag)
}

pub fn counted_row(gross: Gross, sacks: Int, bag: Bag) -> Row {
  Row { sacks, gross, tare: sacks * bag, net: gross - sacks * bag }
}

pub type Receipt { pub readonly rows: List<Row>, pub readonly net: Int }
  // The total is exactly the sum of the net weights that are listed.
  claim @net == @rows.sum(row => row.net)

pub fn Receipt.new(grosses: [Gross], bag: Bag) -> Receipt {
  // Each weight is listed once, in order.
  claim result.rows.size == grosses.size
  claim every i in 0..grosses.size { result.rows[i] == row_for(grosses[i], bag) }
  claim result.rows.sum(row => row.gross) == grosses.sum()

  Receipt.of(grosses.map(gross => row_for(gross, bag)))
}

pub fn Receipt.of(take rows: List<Row>) -> Receipt {
  net = rows.sum(row => row.net)
  Receipt { rows, net }
}

pub fn Receipt.sacks(self) -> Int { @rows.sum(row => row.sacks) }
