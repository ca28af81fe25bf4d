// The stops of a load of `full` grams that comes down by these levels.
pub fn stops_at(full: Int, levels: [Gross], is_held: Bool) -> List<Stop> {
  List.filled_by(levels.size, at => {
    grams = (levels.get(at - 1) else full) - levels[at]
    Stop { weight: levels[at], is_held, lifts: [Lift { settled: grams, held: grams }] }
  })
}

test "a rise undoes the latest lifts that add up to it, within 200 g" {
  stops = stops_at(240_000, [190_000, 130_000, 60_000], is_held: true)
  expect first_undone(70_000 + each(-200, 200), stops) == 2
  expect first_undone(130_000, stops) == 1 and first_undone(180_000, stops) == 0
  expect first_undone(each(60_000, 69_799, 70_201, 110_000), stops) is none
}

test "a stop's old lifts become one when over 80 kg has come off since" {
  stops = stops_at(300_000, [290_000, 270_000, 240_000, 190_000], is_held: true)
  expect merged(stops, 295_000).lifts.map(lift => lift.settled) == [30_000, 30_000, 50_000]
}
