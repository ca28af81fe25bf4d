fn window_of(readings: [Reading]) -> Window {
  var window = Window.new(5)
  for reading in readings { window.add(reading) }
  window
}

fn level_of(readings: [Reading]) -> Int? { window_of(readings).level(1)?.grams }

test "a level is the median of a full second of steady readings" {
  expect level_of([70_000, 70_040, 69_990, 70_010]) is none
  expect level_of([70_000, 70_040, 69_990, 70_010, 70_090]) == 70_010
  expect level_of([95_000, 70_000, 70_040, 69_990, 70_010, 70_090]) == 70_010
}

test "one reading beyond the noise unsettles the second that it's in" {
  var readings: List<Reading> = [0, 0, 0, 0, 0]
  readings[each(0..5)] = each(101, -101)
  expect level_of(readings) is none
}

test "a slow climb isn't steady, though each reading is close to the last" {
  expect level_of([0, 30, 60, 90, 120]) is none
}

test "a longer stretch needs all of its readings to be steady" {
  var window = window_of([500])
  for _ in 0..14 { window.add(0) }
  expect window.level(2)?.grams == 0 and window.level(3) is none

  window.add(0)
  expect window.level(3)?.grams == 0
}
