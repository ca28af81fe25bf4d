fn stops_at(levels: [Gross], is_held: Bool = false) -> List<Stop> {
  levels.map(weight => Stop { weight, is_held })
}

test "a sack is recognized wherever it is in the pile" {
  expect still_on([70_000, 62_000, 40_000], stops_at([102_150])) == [62_000, 40_000]
  expect still_on([70_000, 62_000, 40_000], stops_at([109_800])) == [70_000, 40_000]
  expect still_on([70_000, 62_000, 40_000], stops_at([110_000, 40_000])) == [40_000]
}

test "of sacks that weigh nearly the same, the closest came off" {
  expect still_on([70_000, 70_150, 40_000], stops_at([110_140])) == [70_150, 40_000]
}

test "two sacks can come off at once" {
  expect still_on([70_000, 62_000, 45_000, 30_000], stops_at([92_000])) == [62_000, 30_000]
}

test "a sack that's partly lifted on its way off is still recognized" {
  expect still_on([70_000, 62_000, 40_000], stops_at([150_000, 132_000])) == [70_000, 62_000]
}

test "what's left after a drop that nothing explains is known only by its weight" {
  sacks: List<Gross> = [70_000, 62_000, 45_000, 31_000, 50_000]
  expect still_on(sacks, stops_at([132_000])) == [132_000]
}

test "a sack is traced to the pile whose other sack comes off later" {
  expect still_on([130_000, 127_000], stops_at([197_000, 127_000])) == [127_000]
}
