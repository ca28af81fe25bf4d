// The key that weighs now.
import random
import ../settling { Rate }
import ./driving { Stretch, Terminal, brief, delivery_after, held, new_lot }
import ./lists { lines_of, list_of }

// Draws the next level. Two levels are equal or more than the noise apart, so a level has settled
// just when its own readings have lasted a second.
fn draw_level(edit rng: random.Rng, earlier: [Int]) -> Int {
  last = earlier[earlier.size - 1]
  match rng.below(6) {
    0 => 125 * rng.between(-3, 3) + 5_000 * rng.below(2)
    1 => earlier[rng.below(earlier.size)] + 125 * rng.between(-2, 2)
    2 => last + 125 * rng.between(-41, 41)
    3 => max(last - 125 * rng.between(40, 640), 0)
    else => min(last + 125 * rng.between(40, 960), 1_500_000)
  }
}

// Under 5 kg, a level shows a sack only if holding it wouldn't end the load that's on.
fn shows_sack(terminal: Terminal, grams: Int, rate: Rate) -> Bool {
  if grams - terminal.counter.desk.zero.grams >= 5_000 { return true }
  var waited = copy terminal
  _ = waited.show([Stretch { grams, count: 3 * rate }])
  waited.counter.desk.platform is :loaded(_)
}

// ## The key that weighs now

test "a sack that's on and off in two seconds is paid for only if the key is pressed" {
  var terminal = delivery_after([])
  expect terminal.show(brief([70_000, 0, 70_000])) == []
  expect terminal.send("WEIGH") == ["ADDED gross=70000 net=69300", "HELD"]
  expect terminal.show(brief([0])) == list_of([70_000])
}

test "pressing the key again, or leaving the sack on, doesn't count it twice" {
  var terminal = delivery_after([])
  expect terminal.press_at([70_000]) == ["ADDED gross=70000 net=69300", "HELD"]
  expect terminal.send("WEIGH") == ["HELD"]
  expect terminal.show(held([70_000]) + brief([70_400])) == []
  expect terminal.send("WEIGH") == ["ADJUSTED gross=400", "HELD"]
  expect terminal.show(held([0])) == list_of([70_400])
}

test "small sacks that each get the key are listed separately" {
  var terminal = delivery_after([])
  expect terminal.press_at([30_000]) == ["ADDED gross=30000 net=29300", "HELD"]
  expect terminal.press_at([55_000]) == ["ADDED gross=25000 net=24300", "HELD"]
  expect terminal.press_at([75_000]) == ["ADDED gross=20000 net=19300", "HELD"]
  expect terminal.show(held([0])) == list_of([30_000, 25_000, 20_000])
}

test "one press counts the brief levels on the way up" {
  var terminal = delivery_after(brief([60_000, 125_000]))
  expect terminal.send("WEIGH")
    == ["ADDED gross=60000 net=59300", "ADDED gross=65000 net=64300", "HELD"]
  expect terminal.show(held([0])) == list_of([60_000, 65_000])
}

test "the key puts sacks back, or withdraws them" {
  var terminal = delivery_after(held([70_000, 130_000, 70_000]))
  expect terminal.press_at([130_000]) == ["RETURNED gross=60000", "HELD"]
  expect terminal.show(held([70_000])) == ["REMOVED gross=60000"]
  expect terminal.press_at([125_000])
    == ["WITHDRAWN gross=60000", "ADDED gross=55000 net=54300", "HELD"]
  expect terminal.show(held([0])) == list_of([70_000, 55_000])
}

test "the key weighs a lot's sacks, and withdraws none" {
  var terminal = delivery_after([])
  expect terminal.send("LOT ana 700") == ["READY ana"]
  expect terminal.press_at([70_000]) == ["ADDED gross=70000 net=69300", "HELD"]
  expect terminal.press_at([130_000]) == ["ADDED gross=60000 net=59300", "HELD"]
  expect terminal.show(brief([70_000])) == ["REMOVED gross=60000"]
  expect terminal.send("WEIGH") == ["HELD"]
  expect terminal.press_at([125_000]) == ["ERROR not_clear", "HELD"]
  expect terminal.show(brief([0]))
    == lines_of(1, [70_000, 60_000]) + ["SUBTOTAL ana sacks=2 net=128600"]
  expect terminal.press_at([55_000]) == ["ADDED gross=55000 net=54300", "HELD"]
  expect terminal.show(brief([0])) == lines_of(3, [55_000]) + ["SUBTOTAL ana sacks=3 net=182900"]
}

test "the key needs 5 kg above the zero point, and a scale that isn't low" {
  var terminal = delivery_after([])
  expect terminal.send("WEIGH") == ["ERROR no_weight"]
  expect terminal.press_at([3_000]) == ["ERROR no_weight"]
  expect terminal.show(held([200])) == []
  expect terminal.press_at([5_199]) == ["ERROR no_weight"]
  expect terminal.show(brief([70_200])) == []
  expect terminal.send("WEIGH now") == ["ERROR bad_edit"]
  expect terminal.send("WEIGH") == ["ADDED gross=70000 net=69300", "HELD"]
  expect terminal.show(held([-400])) == list_of([70_000]) + ["ZERO low"]
  expect terminal.press_at([50_000]) == ["ERROR below_zero", "HELD"]
}

test "a brief empty platform on the way up puts a low scale right, as it would for a held level" {
  var terminal = delivery_after(held([-10_000]))
  expect terminal.press_at([100, 78_100]) == ["ZERO ok", "ADDED gross=78000 net=77300", "HELD"]
}

test "WEIGH with more words gets ERROR bad_edit in a lot, and weighs nothing" {
  var terminal = new_lot()
  _ = terminal.show(brief([70_000]))
  expect terminal.send("WEIGH now") == ["ERROR bad_edit"]
  expect terminal.show(brief([0])) == []
  expect terminal.send("END") == list_of([])
}

test "the key works with no mark, from exactly 5 kg" {
  var terminal = Terminal.new()
  expect terminal.send("WEIGH") == ["ERROR no_weight"]
  expect terminal.press_at([4_999]) == ["ERROR no_weight"]
  expect terminal.press_at([5_000]) == ["ADDED gross=5000", "HELD"]
  expect terminal.show(brief([0])) == ["UNMARKED gross=5000"]
}

test "the key takes nothing from a scale that hasn't settled, then or later" {
  var terminal = delivery_after(each(held([0]), brief([60_000]), held([60_000])))
  _ = terminal.show([Stretch { grams: 130_000, count: each(1, 9) }])
  expect terminal.send("WEIGH") == ["ERROR no_weight"]
  expect terminal.show(brief([130_000])) == []
}

test "the key takes nothing just after a reading that's out of range" {
  var terminal = delivery_after(brief([70_000]))
  expect terminal.send("9999999") == ["ERROR out_of_range"]
  expect terminal.send("WEIGH") == ["ERROR no_weight"]
}

test "the key takes the median of the last second, and not the last reading" {
  var terminal = delivery_after(brief([69_990]))
  for grams in [70_040, 70_000, 70_020, 69_980, 70_080] {
    _ = terminal.show([Stretch { grams, count: 2 }])
  }

  expect terminal.send("WEIGH") == ["ADDED gross=70020 net=69320", "HELD"]
}

// ## The key against a porter who waits

test "a press gets what holding the level would have, and so does all that follows" (
  rate: Rate,
  seed: Int,
) {
  var rng = random.new(seed), keyed = Terminal.new(rate), patient = Terminal.new(rate)
  var levels: List<Int> = [0], lasted = 0
  lines = ["DELIVERY ana 700", "LOT beto 500", "DELIVERY", "END", "WEIGH now", "9999999"]
  for _ in 0..40 {
    grams = draw_level(edit rng, levels)
    count = rng.between(1, 4 * rate)
    lasted = count + if grams == levels[levels.size - 1] { lasted } else { 0 }
    levels.push(grams)
    expect keyed.show([Stretch { grams, count }]) == patient.show([Stretch { grams, count }])

    if rng.below(3) == 0 {
      line = lines[rng.below(lines.size)]
      if line == "9999999" { lasted = 0 }
      expect keyed.send(line)
        == if line == "WEIGH now" { ["ERROR bad_edit"] } else { patient.send(line) }
    }

    for _ in 0..rng.below(3) {
      if lasted < rate or not shows_sack(patient, grams, rate) {
        expect keyed.send("WEIGH") == ["ERROR no_weight"]
      } else {
        wait = max(3 * rate - lasted, 0)
        lasted += wait
        expect keyed.send("WEIGH") == patient.show([Stretch { grams, count: wait }]) + ["HELD"]
      }
    }
  }

  cleared = [Stretch { grams: 0, count: 3 * rate }]
  expect keyed.show(cleared) + keyed.send("END") == patient.show(cleared) + patient.send("END")
}
