test row_for {
  70_700, 700  => Row { sacks: 1, gross: 70_700, tare: 700, net: 70_000 }
  5_000, 3_000 => Row { sacks: 1, gross: 5_000, tare: 3_000, net: 2_000 }
  80_000, 700  => Row { sacks: 1, gross: 80_000, tare: 700, net: 79_300 }
  80_001, 700  => Row { sacks: 2, gross: 80_001, tare: 1_400, net: 78_601 }
  212_100, 700 => Row { sacks: 3, gross: 212_100, tare: 2_100, net: 210_000 }
}

test "a receipt counts each sack of a pile" {
  receipt = Receipt.new([70_701, 126_402], 700)
  expect receipt.sacks() == 3 and receipt.net == 195_003
}
