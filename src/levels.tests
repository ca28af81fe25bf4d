// Plays each level in kilograms for its number of readings, at ten a second, and returns the
// changes of level that counted.
fn counted_levels(stretches: [(Int, Int)]) -> List<Int> {
  var filter = LevelFilter.new(10), levels: List<Int> = [0]
  for (kilograms, count) in stretches {
    for _ in 0..count {
      for level in filter.read(kilograms * 1000, drop: 5_000) { levels.push(level.grams / 1000) }
    }
  }

  levels.dedup()
  levels.split_off(1)
}

test "a rise counts after three seconds, and a drop after one" {
  expect counted_levels([(70, 29)]) == []
  expect counted_levels([(70, 30), (0, 9)]) == [70]
  expect counted_levels([(70, 30), (0, 10)]) == [70, 0]
}

test "a drop of less than a sack has to be held too" {
  expect counted_levels([(70, 30), (66, 29)]) == [70]
  expect counted_levels([(70, 30), (66, 30)]) == [70, 66]
}

test "a bump or a brief lean doesn't count, however steady" {
  lean = (70 + each(1, 15, 90), each(1, 10, 29))
  expect counted_levels([(70, 30), lean, (70, 30)]) == [70]
}

test "a hand that stays on a sack as it lands isn't weighed" {
  expect counted_levels([(85, 20), (70, 30)]) == [70]
}

test "a lean just before a sack lands doesn't cut it in two" {
  expect counted_levels([(15, 20), (70, 30)]) == [70]
  expect counted_levels([(70, 10), (85, 20), (140, 30)]) == [70, 140]
}

test "sacks that are piled on a second apart count once the pile is held" {
  expect counted_levels([(70, 10), (132, 10), (172, 29)]) == []
  expect counted_levels([(70, 10), (132, 10), (172, 30)]) == [70, 132, 172]
}
