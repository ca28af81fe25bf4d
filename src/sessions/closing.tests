// Deliveries that are closed by the next mark.
import random
import ./drawing { draw_comings_and_goings, draw_disturbance, draw_piles, levels_of }
import ./driving { Stretch, Terminal, brief, delivery_after, held, list_after }
import ./lists { grosses_in, list_in, list_of }

// Draws the levels of a load, up to a point at which something has just come off.
fn draw_half_unloaded(edit rng: random.Rng) -> List<Int> {
  levels = draw_comings_and_goings(edit rng)
  kept = levels[..rng.between(2, levels.size - 1)]
  last = kept[kept.size - 1]
  if last < 10_000 { copy kept } else { kept + [rng.between(5_000, last - 5_000)] }
}

test "the next delivery's first sack doesn't wipe out the one that's being unloaded" {
  var terminal = delivery_after(held([70_000, 130_000, 180_000, 130_000, 70_000]))
  waiting = terminal.send("DELIVERY beto 700")
  replies = terminal.show(held([125_000, 55_000, 0, 55_000, 0]))
  expect replies
    == ["ERROR not_clear"] + list_of([70_000, 60_000, 50_000]) + [
      "READY beto",
      "ADDED gross=55000 net=54300",
      "SACK gross=55000 tare=700 net=54300",
      "TOTAL beto sacks=1 net=54300",
    ]
  expect waiting == ["WAITING beto"]
}

test "a closed delivery keeps its sacks if the platform is empty for too short a time" {
  var terminal = delivery_after(held([70_000, 130_000, 180_000, 130_000, 70_000]))
  waiting = terminal.send("DELIVERY beto 700")
  replies = terminal.show([Stretch { grams: 0, count: 5 }] + held([55_000, 120_000, 0]))
  expect replies
    == ["REMOVED gross=15000", "ERROR not_clear"]
      + list_of([70_000, 60_000, 50_000])
      + ["READY beto"]
  expect waiting == ["WAITING beto"]
}

test "a next delivery that waits its turn leaves the piles to be separated" {
  var terminal = delivery_after(held([70_700, 179_600, 134_400]))
  expect terminal.send("DELIVERY beto 500") == ["WAITING beto"]
  expect terminal.show(held([70_700, 0]))
    == ["REMOVED gross=63700"] + list_of([70_700, 63_700, 45_200]) + ["READY beto"]
  expect terminal.show(held([60_000, 0])) == [
    "ADDED gross=60000 net=59500",
    "SACK gross=60000 tare=500 net=59500",
    "TOTAL beto sacks=1 net=59500",
  ]
}

test "a long lean on a closed delivery leaves its piles as they went on" {
  var terminal = delivery_after(held([70_700, 179_600, 134_400]))
  expect terminal.send("DELIVERY beto 500") == ["WAITING beto"]
  expect terminal.show(held([159_400, 134_400, 70_700, 3_000])) == [
    "ERROR not_clear",
    "SACK gross=70700 tare=700 net=70000",
    "PILE sacks=2 gross=108900 tare=1400 net=107500",
    "TOTAL ana sacks=3 net=177500",
    "ZERO high",
    "READY beto",
    "ZERO high",
  ]
}

test "a sack that's put back after a spill gets ERROR not_clear, once the delivery is closed" {
  var terminal = delivery_after(held([70_000, 130_000, 180_000, 130_000, 70_000]))
  expect terminal.send("DELIVERY beto 700") == ["WAITING beto"]
  expect terminal.show(held([69_700])) == []
  expect terminal.show(held([129_700])) == ["ERROR not_clear"]
  expect terminal.show(held([0])) == list_of([70_000, 60_000, 50_000]) + ["READY beto"]
}

test "a waiting mark can be replaced or canceled, and the delivery stays closed" {
  var terminal = delivery_after(held([70_000, 130_000]))
  expect terminal.send("DELIVERY beto 700") == ["ERROR busy"]
  expect terminal.show(held([70_000])) == ["REMOVED gross=60000"]
  expect terminal.send("DELIVERY beto 700") == ["WAITING beto"]
  expect terminal.send("DELIVERY carla 700") == ["WAITING carla"]
  expect terminal.send("DELIVERY dora") == ["ERROR bad_mark"]
  expect terminal.show(held([130_000])) == ["ERROR not_clear"]
  expect terminal.show(held([0])) == list_of([70_000, 60_000])
  expect terminal.show(held([60_000, 0])) == ["ADDED gross=60000", "UNMARKED gross=60000"]
}

test "nothing that follows the next mark changes whose load it is, or its weight" (seed: Int) {
  var rng = random.new(seed)
  levels = draw_half_unloaded(edit rng)
  var terminal = delivery_after(held(levels)), replies = terminal.send("DELIVERY beto 500")
  for stretch in draw_disturbance(edit rng, levels) {
    replies.append(terminal.show([stretch]))
    if rng.below(4) == 0 {
      replies.append(terminal.send(if rng.below(2) == 0 { "DELIVERY carla 0" } else { "DELIVERY" }))
    }
  }

  list = list_in(replies + terminal.show(held([0])))
  expect list[list.size - 1].starts_with("TOTAL ana ")
  expect grosses_in(list).sum() == grosses_in(list_after(levels + [0])).sum()
}

test "a closed delivery is followed like an open one, until weight goes on" (seed: Int) {
  var rng = random.new(seed)
  on = levels_of(draw_piles(edit rng, 41_000, 75_000), [])
  levels = on + [rng.between(5_000, on[on.size - 1] - 5_000)]
  var open = delivery_after(held(levels)), closed = delivery_after(held(levels))
  expect closed.send("DELIVERY beto 500") == ["WAITING beto"]

  stretches = draw_disturbance(edit rng, levels) + held([0])
  plain = open.show(stretches)
  rise = plain.find_where(line => line.starts_with("RETURNED") or line.starts_with("WITHDRAWN"))
  expected = match rise {
    some(at) => plain[..at] + ["ERROR not_clear"] + list_after(on + [0])
    none => plain
  }

  expect closed.show(stretches) == expected + ["READY beto"]
}

test "a mark waits even after ERROR not_clear, and its delivery can be closed in turn" {
  var terminal = delivery_after(held([70_000, 130_000, 70_000]))
  expect terminal.send("DELIVERY beto 700") == ["WAITING beto"]
  expect terminal.show(held([125_000, 190_000])) == ["ERROR not_clear"]
  expect terminal.send("9999999") == ["ERROR out_of_range"]
  expect terminal.send("DELIVERY carla 0") == ["WAITING carla"]
  expect terminal.show(brief([0])) == list_of([70_000, 60_000]) + ["READY carla"]
  expect terminal.show(held([55_000])) == ["ADDED gross=55000 net=55000"]
  expect terminal.send("DELIVERY dora 0") == ["ERROR busy"]
  _ = terminal.show(held([120_000, 55_000]))
  expect terminal.send("DELIVERY dora 0") == ["WAITING dora"]
  expect terminal.show(held([0])).last_items(2) == ["TOTAL carla sacks=2 net=120000", "READY dora"]
}

test "a brief lean on a closed delivery changes nothing" {
  var terminal = delivery_after(held([70_700, 179_600, 134_400]))
  _ = terminal.send("DELIVERY beto 700")
  expect terminal.show(brief([each(159_400, 179_600)]) + held([134_400, 70_700, 0]))
    == ["REMOVED gross=63700"] + list_of([70_700, 63_700, 45_200]) + ["READY beto"]
}

test "a malformed mark closes no delivery, and nor does a load's first mark" {
  var terminal = Terminal.new()
  _ = terminal.show(held([70_000, 130_000, 70_000]))
  expect terminal.send("DELIVERY ana 700") == ["READY ana"]
  expect terminal.send("DELIVERY beto") == ["ERROR bad_mark"]
  expect terminal.show(held([130_000])) == ["RETURNED gross=60000"]
  expect terminal.send("DELIVERY beto 700") == ["ERROR busy"]
}

test "a lighter sack that replaces the last one looks like unloading" {
  var terminal = delivery_after(held([70_000, 130_000, 70_000]))
  _ = terminal.send("DELIVERY beto 700")
  expect terminal.show(held([55_000, 0]))
    == ["REMOVED gross=15000"] + list_of([55_000, 15_000, 60_000]) + ["READY beto"]
}
