import ./unloading { stops_at }

// The weights that are left of entries that were all weighed, after these levels were held.
fn left_of(sacks: [Gross], levels: [Gross]) -> List<Gross> {
  entries = sacks.map(gross => Entry { gross, basis: :weighed })
  grosses(left_on(entries, stops_at(sacks.sum(), levels, is_held: true)))
}

test "a sack is withdrawn from the piles, and single sacks stay separate" {
  expect left_of([68_000, 132_000, 120_000], [256_000]) == [68_000, 188_000]
  expect left_of([68_000, 62_000, 190_000], [256_000]) == [68_000, 62_000, 126_000]
  expect left_of([70_000, 62_000, 188_000], [256_000]) == [70_000, 62_000, 124_000]
}

test "what's left of a guessed pile isn't mistaken for a sack of the same weight" {
  expect left_of([70_000, 140_000, 130_000], [280_000]) == [70_000, 210_000]
}

test "a single sack and one from a pile can both be withdrawn, in either order" {
  levels: List<Gross> = [each(215_000, 225_000), 170_000]
  expect left_of([52_000, 55_000, 53_000, 110_000], levels) == [52_000, 53_000, 65_000]
}

test "several sacks can be withdrawn from a pile, though the last is from a light remainder" {
  expect left_of([52_000, 55_000, 130_000], [177_000, 137_000]) == [52_000, 55_000, 30_000]
}

test "with no pile to have come from, the entries that are heavy enough become one" {
  expect left_of([20_000, 52_000, 55_000], [102_000]) == [20_000, 82_000]
  expect left_of([20_000, 52_000, 15_000], [62_000]) == [20_000, 27_000, 15_000]
}

test "an entry that may be what was withdrawn, but for a scoop, joins the heavier ones" {
  expect left_of([20_000, 52_000, 55_000], [109_000]) == [109_000]
  expect left_of([20_000, 52_000, 15_000], [69_000]) == [69_000]
}

test "a drop that may be several sacks leaves one entry" {
  expect left_of([52_000, 55_000, 53_000, 110_000], [173_000]) == [173_000]
  expect left_of([20_000, 24_000, 31_000, 130_000], [130_000]) == [130_000]
}

test "coffee that's taken out and nearly all poured back withdraws nothing" {
  expect left_of([70_000, 62_000], [130_000]) == [70_000, 62_000]
}
