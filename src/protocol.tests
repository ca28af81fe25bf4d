test parse {
  "70250"                   => :reading(70_250)
  " +0070250 "              => :reading(70_250)
  "-40"                     => :reading(-40)
  "2000000"                 => :reading(2_000_000)
  "2000001"                 => :out_of_range
  "-2000001"                => :out_of_range
  "99999999999999999999999" => :out_of_range
  ""                        => none
  "-"                       => none
  "-+4"                     => none
  "70.25"                   => none
  "70 250"                  => none
}

test "a mark has a name and a bag's weight" {
  expect parse("DELIVERY Muñoz-17 3000") == :mark(Mark { name: "Muñoz-17", bag: 3000 })
  expect parse("DELIVERY {"a".repeat(64)} 0") is :mark(_)
  expect parse("DELIVERY {"a".repeat(65)} 0") == :bad_mark

  rest = each("", "ana", "ana 3001", "ana -1", "ana 0.7", "ana maria 700", "a\u{1b}a 700")
  expect parse("DELIVERY {rest}") == :bad_mark
  expect parse("LOT {rest}") == :bad_mark
}

expect parse("LOT ana 700") == :mark(Mark { name: "ana", bag: 700, is_lot: true })

test "a correction names a line, and BAGS a count too" {
  expect parse("REJECT 12") == :command(:correct(12, :reject))
  expect parse(" KEEP  007 ") == :command(:correct(7, :keep))
  expect parse("BAGS 2 16") == :command(:correct(2, :bags(16)))
}

test "a lot's command is one, whatever follows it" {
  command = each("REJECT", "KEEP", "BAGS 1", "END 1", "CANCEL 1")
  rest = each("", "x", "-1", "+1", "1.0", "1 1", "99999999999999999999999")
  expect parse("{command} {rest}") == :command(:malformed)
}

test "WEIGH takes no more words" {
  expect parse(each("WEIGH", " WEIGH ")) == :weigh
  expect parse(each("WEIGH now", "WEIGH 70000", "WEIGH WEIGH WEIGH")) == :bad_weigh
  expect parse(each("weigh", "WEIGHT")) is none
}
