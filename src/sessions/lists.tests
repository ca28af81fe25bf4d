// Reads the lists in a counter's replies, and writes those that a test expects.

// The list and the total among these replies.
pub fn list_in(replies: [Text]) -> List<Text> {
  replies.filter(line => ["SACK", "PILE", "TOTAL"].any(word => line.starts_with(word)))
}

// The number after `name=` in a line.
pub fn field(line: Str, name: Str) -> Int {
  line.words().filter_map(word => word.strip_prefix("{name}=")?.to_int()).first()
    else panic("no such field")
}

// The gross weights of a list that ends with its total, lightest first.
pub fn grosses_in(list: [Text]) -> List<Int> {
  list[..list.size - 1].map(line => field(line, "gross")).sorted()
}

// The list and the total that these sacks should get.
pub fn list_of(sacks: [Int]) -> List<Text> {
  sacks.map(gross => "SACK gross={gross} tare=700 net={gross - 700}")
    + ["TOTAL ana sacks={sacks.size} net={sacks.sum() - 700 * sacks.size}"]
}

// The lines that these sacks should get in ana's lot, numbered from `first`.
pub fn lines_of(first: Int, sacks: [Int]) -> List<Text> {
  List.filled_by(
    sacks.size,
    at => "LINE {first + at} sacks=1 gross={sacks[at]} tare=700 net={sacks[at] - 700}",
  )
}

// The list and the total for a sack and then a pile of two.
pub fn sack_and_pair(sack: Int, pair: Int) -> List<Text> {
  [
    "SACK gross={sack} tare=700 net={sack - 700}",
    "PILE sacks=2 gross={pair} tare=1400 net={pair - 1_400}",
    "TOTAL ana sacks=3 net={sack + pair - 2_100}",
  ]
}

// Expects a line for each of these sacks, within 200 g, and one bag for each.
pub fn expect_just(list: [Text], groups: [List<Int>]) {
  sacks = groups.flat_map(group => group).sorted()
  listed = grosses_in(list)
  expect listed.size == sacks.size and field(list[sacks.size], "sacks") == sacks.size
  for i, gross in sacks { expect (listed[i] - gross).abs() <= 200 }
}

// Expects a line and a bag for each of these sacks, each within a scoop.
pub fn expect_nearly(list: [Text], sacks: [Int]) {
  listed = grosses_in(list)
  expect listed.size == sacks.size and field(list[sacks.size], "sacks") == sacks.size
  for i, gross in sacks.sorted() { expect (listed[i] - gross).abs() < 5_000 }
}
