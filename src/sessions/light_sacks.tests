// Sacks of about 5 kg, which noise can take under the weight of the lightest sack.
import random
import ./drawing { levels_of, shuffled, singly }
import ./driving { brief, delivery_after, held, list_after, list_after_stretches, new_lot }
import ./lists { expect_just, lines_of, list_of }

test "a sack that wobbles around 5 kg gets one line" {
  var terminal = new_lot()
  expect terminal.show(held([5_010, 4_990, 5_010, 4_990, 5_010, 0]))
    == ["ADDED gross=5010 net=4310"] + lines_of(1, [5_010]) + ["SUBTOTAL ana sacks=1 net=4310"]
}

test "a sack of about 5 kg gets one line if the key took it, or a heavier sack leaves it alone" {
  var terminal = new_lot()
  expect terminal.press_at([5_010]) == ["ADDED gross=5010 net=4310", "HELD"]
  expect terminal.show(held([4_990, 5_010, 4_990, 5_010])) == []
  expect terminal.show(held([0])) == lines_of(1, [5_010]) + ["SUBTOTAL ana sacks=1 net=4310"]
  expect terminal.show(held([5_010, 75_010]))
    == ["ADDED gross=5010 net=4310", "ADDED gross=70000 net=69300"]
  expect terminal.show(held([4_990])) == ["REMOVED gross=70020"]
  expect terminal.show(held([5_010])) == []
  expect terminal.show(held([0]))
    == lines_of(2, [5_010, 70_000]) + ["SUBTOTAL ana sacks=3 net=77920"]
}

test "a sack that comes off a little under 5 kg is still listed" {
  var terminal = delivery_after(held([70_000, 75_010]))
  expect terminal.show(each(held([70_020]), brief([70_020]))) == ["REMOVED gross=4990"]
  expect terminal.show(held([0])) == list_of([70_000, 5_010])
  expect list_after_stretches(held([5_020]) + brief([40])) == list_of([5_020])
}

test "a sack stays one within 200 g of the weight that it was added with, or adjusted to" {
  levels: List<Int> = each([5_010, 4_810], [5_010, 5_200, 4_810], [5_300, 5_050, 4_850])
  var terminal = delivery_after(held(levels[..levels.size - 1]))
  expect terminal.show(held(levels.last_items(1))) == []
  expect terminal.show(brief([40])) == list_of([levels[levels.size - 2]])
  expect list_after([70_000, 75_010, 74_810, 0]) == list_of([70_000, 5_010])
}

test "a sack that's under 5 kg, and over 200 g under its weight, is no longer a sack" {
  expect list_after([5_010, 4_809]) == list_of([5_010])
  expect list_after([70_000, 75_010, 74_809, 0]) == list_of([74_809])
}

test "once a sack of about 5 kg is off, under 5 kg is a spill or a clear platform again" {
  var terminal = delivery_after(held([70_000, 75_010, 70_020]))
  expect terminal.show(held([65_100])) == []
  expect terminal.show(held([4_900])).last_items(2) == ["TOTAL ana sacks=2 net=73610", "ZERO high"]
}

test "a sack of about 5 kg from a pile isn't taken for one that went on by itself" {
  expect list_after([5_010, 90_010, 84_980, 4_990, 5_010, 0]) == list_of([5_010, 79_970, 5_030])
}

test "a sack of about 5 kg can be put back, withdrawn, or left when another is withdrawn" {
  var terminal = delivery_after(held([70_000, 75_010, 135_010, 75_010, 70_020, 69_700]))
  expect terminal.show(held([74_690, 134_690]))
    == ["RETURNED gross=4990", "RETURNED gross=60320", "ADJUSTED gross=-320"]
  expect terminal.show(held([0])) == list_of([70_000, 5_010, 59_680])
  expect list_after([70_000, 75_010, 70_020, 130_020, 0]) == list_of([70_000, 60_020])
  expect list_after([5_010, 75_010, 4_990, 64_990, 0]) == list_of([5_010, 59_980])
}

test "a sack of about 5 kg that's left on keeps the next delivery waiting" {
  var terminal = delivery_after(held([5_010, 75_010, 4_990]))
  expect terminal.send("DELIVERY beto 700") == ["WAITING beto"]
  expect terminal.show(held([60_000, 4_990, 5_010])) == ["ERROR not_clear"]
  expect terminal.show(brief([20])) == list_of([5_010, 70_000]) + ["READY beto"]
}

test "what never reached 5 kg is no sack" {
  var terminal = delivery_after([])
  expect terminal.show(held([4_990, 0])) == ["ZERO high", "ZERO ok"]
  expect terminal.show(held([70_000, 74_990, 70_000]))[1..]
    == ["ADJUSTED gross=4990", "ADJUSTED gross=-4990"]
}

test "each sack that gets ADDED is listed once, however noise takes it under 5 kg" (
  is_lot: Bool,
  seed: Int,
) {
  var rng = random.new(seed), terminal = if is_lot { new_lot() } else { delivery_after([]) }
  sacks = List.filled_by(rng.between(1, 6), _ => {
    if rng.below(3) > 0 { rng.between(5_000, 5_060) } else { rng.between(41_000, 75_000) }
  })

  // A pile makes the list depend on the drops.
  piles = List.filled_by(rng.below(2), _ => List.filled_by(2, _ => rng.between(41_000, 75_000)))
  on = shuffled(edit rng, singly([sacks]) + piles)
  levels = levels_of(on, shuffled(edit rng, singly(on)))
  for at, level in levels[..levels.size - 1] {
    is_loading = at < on.size
    first = if is_loading { level } else { level + rng.between(-50, 50) }
    step = if rng.below(2) == 0 { terminal.press_at([first]) } else { terminal.show(held([first])) }
    expect step[0].starts_with(if is_loading { "ADDED" } else { "REMOVED" })
    for _ in 0..rng.below(4) {
      expect terminal.show(held([level + rng.between(-50, 50)])) == []
      expect terminal.send("WEIGH") == ["HELD"]
    }
  }

  replies = terminal.show(brief([rng.between(-50, 50)]))
  expect_just(if is_lot { terminal.send("END") } else { replies }, on)
}
