test "totals share the parts out, and none is used twice" {
  expect may_add_up([30_000, 40_000, 62_000], [70_000, 62_000])
  expect not may_add_up([30_000, 40_000, 62_000], [70_000, 92_000])
}

test "each step in a sum may be off by the noise" {
  expect may_add_up([30_000, 40_000], [70_000 + each(-300, 300)])
  expect not may_add_up([30_000, 40_000], [70_000 + each(-301, 301)])
}

test "small sacks are matched together though a pile has a sack like one of them" {
  expect find([30_000, 35_000, 100_000], [65_000, 35_000, 65_000])
    == Match { is_whole: [true, true, false], parts: [35_000, 65_000] }
}

test "of two drops that could be the small sacks, the closer is" {
  expect find([30_000, 35_000, 124_750], [64_750, 65_000, 60_000])
    == Match { is_whole: [true, true, false], parts: [64_750, 60_000] }
}

test "an entry isn't split into drops that are other entries" {
  expect find([30_000, 40_000, 70_000, 70_000], [30_000, 40_000, 140_000])
    == Match { is_whole: [true, true, true, true], parts: [] }
}

test "there's no match if a drop has part of a pile and something else" {
  expect find([133_900, 60_000], [63_200, 130_700]) is none
}
