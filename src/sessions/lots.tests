// Lots, and the buyer's corrections to them.
import random
import ./drawing { draw_disturbance, draw_piles, levels_of }
import ./driving { Terminal, brief, delivery_after, held, new_lot }
import ./lists { lines_of, list_in, list_of }

test "each load joins the lot, and gets its lines and a subtotal" {
  var terminal = new_lot()
  expect terminal.show(held([70_000, 0, 60_000, 0])) == [
    "ADDED gross=70000 net=69300",
    "LINE 1 sacks=1 gross=70000 tare=700 net=69300",
    "SUBTOTAL ana sacks=1 net=69300",
    "ADDED gross=60000 net=59300",
    "LINE 2 sacks=1 gross=60000 tare=700 net=59300",
    "SUBTOTAL ana sacks=2 net=128600",
  ]
  expect terminal.send("END") == list_of([70_000, 60_000])
  expect terminal.show(held([50_000, 0])) == ["ADDED gross=50000", "UNMARKED gross=50000"]
  for line in ["END", "REJECT x"] { expect terminal.send(line) == ["ERROR no_lot"] }
}

test "a lot can be ended or canceled only between its loads" {
  var terminal = new_lot()
  _ = terminal.show(held([70_000, 130_000, 70_000]))
  for line in ["DELIVERY beto 700", "END", "CANCEL"] {
    expect terminal.send(line) == ["ERROR busy"]
  }

  for line in ["END now", "CANCEL ana"] { expect terminal.send(line) == ["ERROR bad_edit"] }
  expect terminal.show(held([130_000])) == ["RETURNED gross=60000"]
  expect terminal.show(held([0]))
    == lines_of(1, [70_000, 60_000]) + ["SUBTOTAL ana sacks=2 net=128600"]
  expect terminal.send("LOT beto 500") == ["ERROR busy"]
  expect terminal.send("DELIVERY dora") == ["ERROR bad_mark"]
  expect terminal.send("CANCEL") == ["CANCELED ana"]
  expect terminal.send("LOT beto 500") == ["READY beto"]
  expect terminal.send("END") == ["TOTAL beto sacks=0 net=0"]
}

test "END before a sack's ADDED leaves that sack for the next lot" {
  var terminal = new_lot()
  _ = terminal.show(held([70_000, 0]) + brief([60_000]))
  expect terminal.send("END") == list_of([70_000])
  expect terminal.send("LOT beto 700") == ["READY beto"]
  expect terminal.show(brief([60_000])) == ["ADDED gross=60000 net=59300"]
  expect terminal.show(held([0])) == lines_of(1, [60_000]) + ["SUBTOTAL beto sacks=1 net=59300"]
}

test "a lot's commands leave a plain delivery alone" {
  var terminal = delivery_after(held([70_000]))
  expect terminal.send(each("END", "CANCEL", "END now", "REJECT 1", "KEEP 1", "BAGS 1 1"))
    == ["ERROR no_lot"]
  expect terminal.show(held([0])) == list_of([70_000])
}

test "a lot's mark is replaced or canceled like any other, until it has a load" {
  var terminal = new_lot()
  expect terminal.send("LOT beto 500") == ["READY beto"]
  expect terminal.send("LOT carla") == ["ERROR bad_mark"]
  expect terminal.show(held([60_000, 0])) == ["ADDED gross=60000", "UNMARKED gross=60000"]

  _ = terminal.send("LOT dora 0")
  expect terminal.show(held([-400, 50_000])) == ["ZERO low", "ERROR below_zero"]
  expect terminal.send("LOT eva 0") == ["READY eva", "ZERO low"]
}

test "no mark disturbs a lot that has a load on or a line" {
  var terminal = new_lot()
  for grams in [70_000, 130_000, 70_000, 0] {
    _ = terminal.show(held([grams]))
    expect terminal.send(each("DELIVERY beto 500", "LOT beto 500")) == ["ERROR busy"]
    expect terminal.send("LOT beto") == ["ERROR bad_mark"]
  }

  expect terminal.show(held([50_000, 0])).last_items(2)
    == lines_of(3, [50_000]) + ["SUBTOTAL ana sacks=3 net=177900"]
}

test "a lot takes an unmarked load as it stands" {
  var terminal = Terminal.new()
  _ = terminal.show(held([70_000, 130_000, 70_000, 120_000]))
  expect terminal.send("LOT ana 700") == ["READY ana"]
  expect terminal.show(held([0]))
    == lines_of(1, [70_000, 50_000]) + ["SUBTOTAL ana sacks=2 net=118600"]
}

test "a lot can wait behind a closed delivery" {
  var terminal = new_lot()
  expect terminal.send("DELIVERY carla 700") == ["READY carla"]
  _ = terminal.show(held([70_000, 130_000, 70_000]))
  expect terminal.send("LOT beto 500") == ["WAITING beto"]
  expect terminal.send("END") == ["ERROR no_lot"]
  expect terminal.show(held([0])) == [
    "SACK gross=70000 tare=700 net=69300",
    "SACK gross=60000 tare=700 net=59300",
    "TOTAL carla sacks=2 net=128600",
    "READY beto",
  ]
  expect terminal.show(held([60_000, 0])) == [
    "ADDED gross=60000 net=59500",
    "LINE 1 sacks=1 gross=60000 tare=500 net=59500",
    "SUBTOTAL beto sacks=1 net=59500",
  ]
}

test "the zero point moves between the loads of a lot" {
  var terminal = new_lot()
  expect terminal.show(held([70_000, 200])).last_items(2)
    == lines_of(1, [70_000]) + ["SUBTOTAL ana sacks=1 net=69300"]
  expect terminal.show(held([60_200, -400])).last_items(3)
    == lines_of(2, [60_000]) + ["SUBTOTAL ana sacks=2 net=128600", "ZERO low"]
  expect terminal.show(held([50_000])) == ["ERROR below_zero"]
  expect terminal.send("END") == list_of([70_000, 60_000])
  expect terminal.show(held([0])) == ["ZERO ok"]
}

test "a lot's next load that starts too early withdraws nothing" {
  var terminal = new_lot()
  expect terminal.show(held([70_000, 130_000, 180_000, 130_000, 70_000])).last_items(2)
    == ["REMOVED gross=50000", "REMOVED gross=60000"]
  expect terminal.show(held([125_000, 55_000, 0, 55_000, 0]))
    == ["ERROR not_clear"] + lines_of(1, [70_000, 60_000, 50_000]) + [
      "SUBTOTAL ana sacks=3 net=177900",
      "ADDED gross=55000 net=54300",
      "LINE 4 sacks=1 gross=55000 tare=700 net=54300",
      "SUBTOTAL ana sacks=4 net=232200",
    ]
}

test "after ERROR not_clear a lot is still busy, and its piles stay piles" {
  var terminal = new_lot()
  _ = terminal.show(held([179_600, 134_400, 70_700]))
  expect terminal.show(held([100_000])) == ["ERROR not_clear"]
  expect terminal.send(each("DELIVERY beto 700", "LOT beto 700", "END", "CANCEL")) == ["ERROR busy"]
  expect terminal.show(held([179_600, 70_700, 0]))
    == ["LINE 1 sacks=3 gross=179600 tare=2100 net=177500", "SUBTOTAL ana sacks=3 net=177500"]
}

test "a lot's sack can be shifted, or put back with a brief lean" {
  var terminal = new_lot()
  _ = terminal.show(held([70_000, 130_000]) + brief([110_000]))
  expect terminal.show(held([130_300])) == ["RETURNED gross=20000", "ADJUSTED gross=300"]
  _ = terminal.show(held([190_300, 130_300, 70_000]))
  expect terminal.show(brief([110_000]) + held([190_300])) == ["RETURNED gross=120300"]
}

test "a lot's load is weighed like a delivery's, until sacks would be withdrawn" (seed: Int) {
  var rng = random.new(seed)
  levels = levels_of(draw_piles(edit rng, 41_000, 75_000), [])
  stretches = held(levels) + draw_disturbance(edit rng, levels)
  var plain = delivery_after([]), in_lot = new_lot(), mixed_list: List<Text>? = none
  for stretch in stretches {
    // What the delivery would list if it were closed now, and weight then went on.
    var closed = copy plain
    _ = closed.show(held([5_000]))
    _ = closed.send("DELIVERY beto 700")

    replies = plain.show([stretch])
    at = replies.find_where(line => line.starts_with("WITHDRAWN"))
    if mixed_list is not none {
      expect in_lot.show([stretch]).is_empty()
    } else if at is some(found) {
      expect in_lot.show([stretch]) == replies[..found] + ["ERROR not_clear"]
      mixed_list = list_in(closed.show(held([2_000_000, 0])))
    } else {
      expect in_lot.show([stretch]) == replies
    }
  }

  _ = in_lot.show(held([0]))
  expect in_lot.send("END") == (mixed_list else plain.show(held([0])))
}

test "a line can be rejected and brought back, with or without a load on" {
  var terminal = new_lot()
  expect terminal.show(held([70_700, 179_600, 134_400, 70_700, 0])).last_items(4)
    == lines_of(1, [70_700, 63_700, 45_200]) + ["SUBTOTAL ana sacks=3 net=177500"]
  for _ in 0..2 {
    expect terminal.send("REJECT 3")
      == ["REJECTED 3 gross=45200", "SUBTOTAL ana sacks=2 net=133000"]
  }

  expect terminal.send("BAGS 3 1") == ["ERROR bad_edit"]
  expect terminal.send("REJECT 1") == ["REJECTED 1 gross=70700", "SUBTOTAL ana sacks=1 net=63000"]
  _ = terminal.show(held([55_000]))
  for _ in 0..2 {
    expect terminal.send("KEEP 1") == lines_of(1, [70_700]) + ["SUBTOTAL ana sacks=2 net=133000"]
  }

  expect terminal.show(held([0])) == lines_of(4, [55_000]) + ["SUBTOTAL ana sacks=3 net=187300"]
  expect terminal.send("END") == list_of([70_700, 63_700, 55_000])
}

test "the buyer's count of bags outranks the program's" {
  var terminal = new_lot()
  expect terminal.show(held([120_000, 0, 82_000, 0])).filter(line => not line.starts_with("ADDED"))
    == [
      "LINE 1 sacks=2 gross=120000 tare=1400 net=118600",
      "SUBTOTAL ana sacks=2 net=118600",
      "LINE 2 sacks=2 gross=82000 tare=1400 net=80600",
      "SUBTOTAL ana sacks=4 net=199200",
    ]
  expect terminal.send("BAGS 1 4")
    == ["LINE 1 sacks=4 gross=120000 tare=2800 net=117200", "SUBTOTAL ana sacks=6 net=197800"]
  expect terminal.send("BAGS 2 1") == lines_of(2, [82_000]) + ["SUBTOTAL ana sacks=5 net=198500"]
  for line in ["BAGS 2 17", "BAGS 2 0", "BAGS 3 1", "REJECT 0", "KEEP", "END now"] {
    expect terminal.send(line) == ["ERROR bad_edit"]
  }

  expect terminal.send("END") == [
    "PILE sacks=4 gross=120000 tare=2800 net=117200",
    "SACK gross=82000 tare=700 net=81300",
    "TOTAL ana sacks=5 net=198500",
  ]
}

test "a rejected line keeps its count of bags, and a lot of rejected lines is still a lot" {
  var terminal = new_lot()
  _ = terminal.show(held([80_000, 0]))
  counted: List<Text> = [
    "LINE 1 sacks=16 gross=80000 tare=11200 net=68800",
    "SUBTOTAL ana sacks=16 net=68800",
  ]
  expect terminal.send("BAGS 1 16") == counted
  expect terminal.send("REJECT 1") == ["REJECTED 1 gross=80000", "SUBTOTAL ana sacks=0 net=0"]
  expect terminal.send("LOT beto 700") == ["ERROR busy"]
  expect terminal.send("KEEP 1") == counted
  _ = terminal.send("REJECT 1")
  expect terminal.send("END") == ["TOTAL ana sacks=0 net=0"]
}

test "a lot with a thousand lines, rejected or not, takes no more loads" {
  set_time_limit(120s)
  var terminal = new_lot()
  for _ in 0..999 { _ = terminal.show(held([50_000, 0])) }
  expect terminal.show(held([50_000, 0])).last_items(2)
    == lines_of(1000, [50_000]) + ["SUBTOTAL ana sacks=1000 net=49300000"]
  expect terminal.send("REJECT 7")
    == ["REJECTED 7 gross=50000", "SUBTOTAL ana sacks=999 net=49250700"]
  expect terminal.show(held([50_000, 110_000, 0])) == ["ERROR lot_full"]

  var low = copy terminal
  expect low.show(held([-400, 50_000])) == ["ZERO low", "ERROR below_zero"]

  // A refused load doesn't hold up the end, and isn't weighed for the next mark either.
  var refused = copy terminal
  expect refused.show(held([50_000])) == ["ERROR lot_full"]
  expect refused.send("LOT beto 700") == ["ERROR busy"]
  expect refused.send("CANCEL") == ["CANCELED ana"]
  expect refused.send("LOT beto 700") == ["READY beto"]
  expect refused.show(held([110_000, 0, 60_000])) == ["ADDED gross=60000 net=59300"]

  expect terminal.send("END") == list_of(List.filled(999, 50_000))
}
