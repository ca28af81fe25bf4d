import ./unloading { stops_at }

// The sacks that are still on after these brief levels.
fn left_of(sacks: [Gross], levels: [Gross]) -> List<Gross> {
  still_on(sacks, stops_at(sacks.sum(), levels, is_held: false))
}

test "a sack is recognized wherever it is in the pile" {
  expect left_of([70_000, 62_000, 40_000], [102_150]) == [62_000, 40_000]
  expect left_of([70_000, 62_000, 40_000], [109_800]) == [70_000, 40_000]
  expect left_of([70_000, 62_000, 40_000], [110_000, 40_000]) == [40_000]
}

test "of sacks that weigh nearly the same, the closest came off" {
  expect left_of([70_000, 70_150, 40_000], [110_140]) == [70_150, 40_000]
}

test "two sacks can come off at once" {
  expect left_of([70_000, 62_000, 45_000, 30_000], [92_000]) == [62_000, 30_000]
}

test "a sack that's partly lifted on its way off is still recognized" {
  expect left_of([70_000, 62_000, 40_000], [150_000, 132_000]) == [70_000, 62_000]
}

test "what's left after a drop that nothing explains is known only by its weight" {
  sacks: List<Gross> = [70_000, 62_000, 45_000, 31_000, 50_000]
  expect left_of(sacks, [132_000]) == [132_000]
}

test "a sack is traced to the pile whose other sack comes off later" {
  expect left_of([130_000, 127_000], [197_000, 127_000]) == [127_000]
}
