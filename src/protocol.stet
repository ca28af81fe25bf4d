// The lines that a terminal sends and receives. README.md describes them.
import ./load { Change }
import ./lot { Correction }
import ./receipt { Row, Receipt }
import ./weights { Bag, Reading }
import ./zero { Standing }

// The terminal's name for a delivery. It's sent back, so it can't hold a space or a control code.
pub type Name = Text
  where 1 <= it.size <= 64 and not it.chars.any(c => c.is_space() or c.is_unsafe_to_print())

pub data Mark { name: Name, bag: Bag, is_lot: Bool = false }

// What the buyer asks of a lot.
pub type Command = correct(number: Int, Correction) | end | cancel | malformed

pub type Request =
  | reading(Reading)
  | out_of_range
  | mark(Mark)
  | bad_mark
  | command(Command)
  | weigh
  | bad_weigh

pub type Problem =
  | out_of_range
  | bad_mark
  | busy
  | below_zero
  | not_clear
  | lot_full
  | no_lot
  | bad_edit
  | no_weight

pub type Reply =
  | ready(Name)
  | waiting(Name)
  | change(Change, bag: Bag?)
  | held
  | receipt(Name, Receipt)
  | lines(first: Int, List<Row>)  // of a lot, numbered from `first`
  | rejected(number: Int, gross: Int)
  | subtotal(Name, sacks: Int, net: Int)
  | canceled(Name)
  | unmarked(gross: Int)
  | zero(Standing)
  | error(Problem)

// Returns none for a line that isn't part of the protocol.
pub fn parse(line: [u8]) -> Request? {
  words = (try line.utf8()).words().list()
  match words {
    ["DELIVERY", name, bag] => parse_mark(name, bag, is_lot: false) else :bad_mark
    ["LOT", name, bag] => parse_mark(name, bag, is_lot: true) else :bad_mark
    ["DELIVERY" | "LOT", ..] => :bad_mark
    ["REJECT" | "KEEP" | "BAGS" | "END" | "CANCEL", ..] =>
      :command(parse_command(words) else :malformed)
    ["WEIGH"] => :weigh
    ["WEIGH", ..] => :bad_weigh
    [number] if is_integer(number) => parse_reading(number)
    else => none
  }
}

fn is_integer(word: Str) -> Bool {
  digits = word.strip_prefix("-") else word.trim_prefix("+")
  not digits.is_empty() and digits.bytes.all(byte => byte.is_digit())
}

// Scales report an overload as a huge number, which may not even fit in an Int.
fn parse_reading(number: Str) -> Request {
  grams = number.to_int() else return :out_of_range
  :reading(Reading.of(grams) else return :out_of_range)
}

fn parse_mark(name: Str, bag: Str, is_lot: Bool) -> Request? {
  :mark(Mark { name: try Name.of(name), bag: try Bag.of(try bag.parse_digits(10)), is_lot })
}

fn parse_command(words: [Str]) -> Command? {
  match words {
    ["REJECT", number] => :correct(try number.parse_digits(10), :reject)
    ["KEEP", number] => :correct(try number.parse_digits(10), :keep)
    ["BAGS", number, count] =>
      :correct(try number.parse_digits(10), :bags(try count.parse_digits(10)))
    ["END"] => :end
    ["CANCEL"] => :cancel
    else => none
  }
}

// Returns the reply's lines, each with its newline.
pub fn format(reply: Reply) -> Text {
  match reply {
    :ready(name) => "READY {name}\n"
    :waiting(name) => "WAITING {name}\n"
    :change(change, bag) => "{format_change(change, bag)}\n"
    :held => "HELD\n"
    :receipt(name, paid) => {
      listing = paid.rows.map(row => format_row(row)).join("")
      "{listing}TOTAL {name} sacks={paid.sacks()} net={paid.net}\n"
    }
    :lines(first, rows) =>
      List.filled_by(rows.size, at => format_line(first + at, rows[at])).join("")
    :rejected(number, gross) => "REJECTED {number} gross={gross}\n"
    :subtotal(name, sacks, net) => "SUBTOTAL {name} sacks={sacks} net={net}\n"
    :canceled(name) => "CANCELED {name}\n"
    :unmarked(gross) => "UNMARKED gross={gross}\n"
    :zero(standing) => "ZERO {standing.name}\n"
    :error(problem) => "ERROR {problem.name}\n"
  }
}

fn format_change(change: Change, bag: Bag?) -> Text {
  match change {
    :added(gross) if bag is some(known) =>
      "ADDED gross={gross} net={receipt.row_for(gross, known).net}"
    :added(gross) => "ADDED gross={gross}"
    :adjusted(gross) => "ADJUSTED gross={gross}"
    :removed(gross) => "REMOVED gross={gross}"
    :returned(gross) => "RETURNED gross={gross}"
    :withdrawn(gross) => "WITHDRAWN gross={gross}"
  }
}

fn format_row(row: Row) -> Text {
  kind = if row.sacks == 1 { "SACK" } else { "PILE sacks={row.sacks}" }
  "{kind} gross={row.gross} tare={row.tare} net={row.net}\n"
}

fn format_line(number: Int, row: Row) -> Text {
  "LINE {number} sacks={row.sacks} gross={row.gross} tare={row.tare} net={row.net}\n"
}
