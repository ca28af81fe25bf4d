import ./unloading { lifts, stops_at }

test "the lift down to a lean that's skipped is part of the next one" {
  stops = stops_at(182_000, [135_000, 120_000, 50_000], is_held: false)
  counted = skip_leans([50_000, 132_000], stops)
  expect counted.map(stop => stop.weight) == [120_000, 50_000]
  expect lifts(counted).map(lift => lift.settled) == [62_000, 70_000]
}
