test "totals share the parts out, and none is used twice" {
  expect may_add_up([30_000, 40_000, 62_000], [70_000, 62_000])
  expect not may_add_up([30_000, 40_000, 62_000], [70_000, 92_000])
}

test "each step in a sum may be off by the noise" {
  expect may_add_up([30_000, 40_000], [70_000 + each(-300, 300)])
  expect not may_add_up([30_000, 40_000], [70_000 + each(-301, 301)])
}

test "small sacks are matched together though a pile has a sack like one of them" {
  expect find([30_000, 35_000, 100_000], [65_000, 35_000, 65_000])
    == Match { is_whole: [true, true, false], parts: [35_000, 65_000] }
}

test "of two drops that could be the small sacks, the closer is" {
  expect find([30_000, 35_000, 124_750], [64_750, 65_000, 60_000])
    == Match { is_whole: [true, true, false], parts: [64_750, 60_000] }
}

test "an entry isn't split into drops that are other entries" {
  expect find([30_000, 40_000, 70_000, 70_000], [30_000, 40_000, 140_000])
    == Match { is_whole: [true, true, true, true], parts: [] }
}

test "there's no match if a drop has part of a pile and something else" {
  expect find([133_900, 60_000], [63_200, 130_700]) is none
}

test "entries may have come off whole unless that's ruled out" {
  expect may_be_whole([39_000, 60_040, 29_420, 30_560], [30_560, 29_480, 98_980])
  expect not may_be_whole([130_000, 62_000, 67_000], [60_000, 70_000, 129_000])
}

test "a pile that fits no drop is ruled out, however many sacks are alike" {
  singles = List.filled(24, Gross(69_000))
  drops = singles[..16] + List.filled(4, Gross(138_000))
  expect not may_be_whole(singles + [138_300], [69_150, 69_150] + drops)
}
