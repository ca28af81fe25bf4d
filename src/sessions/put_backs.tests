// Sacks that come off and go back on, and those that are swapped for others.
import random
import ./drawing { draw_comings_and_goings, draw_piles, levels_of, shuffled, singly }
import ./driving {
  brief, delivery_after, held, list_after, list_after_brief, list_after_stretches, new_lot, play,
}
import ./lists { grosses_in, lines_of, list_in, list_of }

// Three sacks go on, and the last two come off.
const two_off: List<Int> = [70_000, 130_000, 180_000, 130_000, 70_000]

// ## Sacks that are put back

test "a brief lean as two sacks are put back doesn't withdraw the one that's still off" {
  unloaded = [70_000, 130_000, 185_000, 235_000, 185_000, 130_000, 70_000]
  expect list_after_brief(unloaded, briefly: 90_000, [185_000, 0])
    == list_of([70_000, 60_000, 55_000, 50_000])
}

test "a brief lean as three sacks are put back doesn't make them a pile" {
  expect list_after_brief([60_000, 105_000, 151_000, 198_000, 60_000], briefly: 80_000, [
    198_000, 0,
  ]) == list_of([60_000, 45_000, 46_000, 47_000])
}

test "a small change while sacks are off doesn't hide that the next one is put back" {
  change = each(-4_000, -500, 2_000)
  expect list_after([70_000, 130_000, 180_000, 130_000, 130_000 + change, 70_000, 130_000, 0])
    == list_of([70_000, 60_000, 50_000])
}

test "a sack that's eased up and set down again withdraws none that are off" {
  expect list_after([70_000, 130_000, 180_000, 130_000, 127_000, 124_000, 130_000, 0])
    == list_of([70_000, 60_000, 50_000])
}

test "a brief lean before any step never changes the gross weight, or a put-back" (seed: Int) {
  var rng = random.new(seed)
  levels = draw_comings_and_goings(edit rng)
  plain = list_after(levels)
  for at in 1..levels.size {
    // The odd half kilogram keeps the lean from weighing the same as a real level.
    leaning = min(levels[at - 1], levels[at]) + 1_000 * rng.between(0, 89) + 500
    leaned_on = list_after_brief(levels[..at], leaning, levels[at..])
    expect grosses_in(leaned_on).sum() == grosses_in(plain).sum()

    is_just_put_back = at > 1 and levels[at - 1] < levels[at] and levels[at - 2] == levels[at]
    if is_just_put_back { expect leaned_on == plain }
  }
}

test "a sack that's put back after a spill or a scoop withdraws none that are off" {
  change = each(-300, 300)
  is_lot = each(false, true)
  var terminal = if is_lot { new_lot() } else { delivery_after([]) }
  _ = terminal.show(held(two_off))
  expect terminal.show(held([70_000 + change])) == []
  expect terminal.show(held([130_000 + change])) == ["RETURNED gross=60000"]
  expect terminal.show(held([70_000 + change])) == ["REMOVED gross=60000"]
  expect terminal.show(held([0]))
    == if is_lot {
      lines_of(1, [70_000, 60_000, 50_000]) + ["SUBTOTAL ana sacks=3 net=177900"]
    } else {
      list_of([70_000, 60_000, 50_000])
    }
}

test "a spill that isn't held keeps a sack that's put back from being known" {
  var terminal = delivery_after(held(two_off) + brief([69_700]))
  expect terminal.show(held([129_700])) == ["WITHDRAWN gross=110000", "ADDED gross=59700 net=59000"]
  expect terminal.show(held([0])).last() == "TOTAL ana sacks=2 net=128300"
}

test "a spill that the key takes is allowed for when a sack is put back" {
  var terminal = delivery_after(held(two_off))
  expect terminal.press_at([69_700]) == ["HELD"]
  expect terminal.show(held([129_700])) == ["RETURNED gross=60000"]
  expect terminal.show(held([0])).last() == "TOTAL ana sacks=3 net=177900"
}

test "a scoop while a sack is off goes to the entry that has room for it" {
  var terminal = delivery_after(held([60_000, 139_000, 60_000]))
  expect terminal.show(held([62_000])) == []
  expect terminal.show(held([141_000])) == ["RETURNED gross=77000", "ADJUSTED gross=2000"]
  expect terminal.show(held([0])) == list_of([62_000, 79_000])
}

test "a spill while sacks are off is adjusted once they're all back" {
  var terminal = delivery_after(held(two_off + [69_000]))
  expect terminal.show(held([129_000])) == ["RETURNED gross=60000"]
  expect terminal.show(held([179_000])) == ["RETURNED gross=51000", "ADJUSTED gross=-1000"]
  expect terminal.show(held([0])) == list_of([70_000, 60_000, 49_000])
}

test "small changes that add up to 5 kg while sacks are off are adjusted, and add no line" {
  step = each(-3_000, 3_000)
  var terminal = delivery_after(held(two_off + [70_000 + step, 70_000 + 2 * step]))
  expect terminal.show(held([130_000 + 2 * step])) == ["RETURNED gross=60000"]
  expect terminal.show(held([180_000 + 2 * step]))[1..] == ["ADJUSTED gross={2 * step}"]
  expect terminal.show(held([0])) == list_of([70_000, 60_000, 50_000 + 2 * step])
}

test "a spill while a small top sack is off is put down to a sack that can take it" {
  expect list_after([70_000, 76_000, 70_000, 67_000, 73_000, 0]) == list_of([67_000, 6_000])
}

test "scoops just after quick drops don't make the return of two sacks pass for three" {
  var terminal = delivery_after(held([70_000, 130_000, 180_000, 220_000, 226_000, 220_000]))
  _ = terminal.show(held([217_000, 214_000]) + brief([174_000]) + held([177_000]))
  _ = terminal.show(brief([127_000]) + held([130_000]))
  expect terminal.show(held([220_000])) == ["RETURNED gross=90000"]
  expect terminal.show(held([226_000])) == ["RETURNED gross=6000"]
}

test "a hand on the platform as a sack comes off doesn't hide its weight when it's put back" {
  expect list_after_brief(two_off[..4], briefly: 72_000, [70_000, 69_700, 129_700, 0])
    == list_of([70_000, 60_000, 50_000])
}

test "a different sack after a spill still withdraws those that are off" {
  var terminal = delivery_after(held(two_off + [69_700]))
  replies = terminal.show(held([124_700, 0]))
  expect replies[0] == "WITHDRAWN gross=110300"
  expect replies.last() == "TOTAL ana sacks=2 net=123300"
}

test "sacks that go back in reverse order are returned, whatever small changes came between" (
  is_lot: Bool,
  seed: Int,
) {
  var rng = random.new(seed), terminal = if is_lot { new_lot() } else { delivery_after([]) }
  heaviest = [9_000, 75_000][rng.below(2)]
  var on = List.filled_by(rng.between(3, 9), _ => rng.between(5_300, heaviest)), off = List<Int>()
  _ = terminal.show(held(levels_of(singly([[70_000, 75_000] + on]), [])))
  var level = 145_000 + on.sum(), paid = level
  for _ in 0..30 {
    action = rng.below(3)
    if off.is_empty() or (action == 0 and not on.is_empty()) {
      off.push(on.remove(rng.below(on.size)))
      level -= off[off.size - 1]
      _ = terminal.show(if rng.below(2) == 0 { held([level]) } else { brief([level]) })
    } else if action == 1 {
      // Scoops that made up for all that's off would be its return.
      level = min(level + rng.between(-4_500, 4_500), paid - 600)
      expect terminal.show(held([level])) == []
    } else {
      back = off.split_off(rng.below(off.size))
      on.extend(back)
      level += back.sum()
      :loaded(load) = terminal.counter.desk.platform else panic("the load is on")
      top = load.entries[load.entries.size - 1].gross
      replies = terminal.show(held([level, level]))
      expect replies[0].starts_with("RETURNED")
      if level < paid - 200 and not off.is_empty() {
        expect replies == ["RETURNED gross={back.sum()}"]
      } else {
        // Noise that would leave the top sack under 5 kg isn't adjusted.
        change = level - paid
        is_noise = change.abs() <= 100 or (change >= -200 and top + change < 5_000)
        expect replies[1..] == if is_noise { [] } else { ["ADJUSTED gross={change}"] }
        if not is_noise { paid = level }
        off.clear()
      }
    }
  }

  replies = terminal.show(held([0])) + if is_lot { terminal.send("END") } else { [] }
  expect grosses_in(list_in(replies)).sum() == paid
}

// ## Sacks that are shifted

test "a sack that's partly lifted, and set down 300 g heavier, is still one sack" {
  dip = each(brief([40_000]), held([40_000]))
  expect list_after_stretches(held([70_000]) + dip + held([70_300, 0])) == list_of([70_300])
  expect list_after_brief([70_000, 130_000], briefly: 100_000, [130_300, 0])
    == list_of([70_000, 60_300])
}

test "a small top sack that's shifted and left under 5 kg joins the one below, as after any scoop" {
  expect list_after_brief([70_000, 76_000], briefly: 46_000, [73_000, 0]) == list_of([73_000])
}

test "shifting a sack during unloading withdraws none that are off" {
  expect list_after_brief([70_000, 130_000, 180_000, 130_000], briefly: 100_000, [129_700, 0])
    == list_of([70_000, 60_000, 50_000])
}

test "the terminal is told that a shifted sack came back, and by how much it changed" {
  expect play(["70000", "40000", "70300"]) == """
    ADDED gross=70000
    REMOVED gross=30000
    RETURNED gross=30000
    ADJUSTED gross=300
    """
}

test "sacks that are swapped for one of nearly the last one's weight are withdrawn" {
  expect list_after([70_000, 130_000, 180_000, 130_000, 70_000, 129_000, 0])
    == list_of([70_000, 59_000])
  expect list_after_brief([130_000, 180_000, 130_000], briefly: 70_000, [129_000, 0])
    == list_of([70_000, 59_000])
}

test "two swapped sacks are withdrawn, though a spill keeps the second from matching its entry" {
  on = held([70_000, 130_000, 180_000, 130_000, 69_500])
  var terminal = delivery_after(on)
  replies = terminal.show(held([128_000, 0]))
  expect replies[0].starts_with("WITHDRAWN")
  expect replies.last() == "TOTAL ana sacks=2 net=126600"
}

test "three swapped sacks are withdrawn, though the last two come off together" {
  expect list_after([70_000, 100_000, 135_000, 190_000, 135_000, 70_000, 133_000, 0])
    == list_of([70_000, 63_000])
}

test "two swapped sacks are withdrawn, though the second wasn't weighed by itself" {
  expect list_after_brief([0], briefly: 70_000, [130_000, 180_000, 130_000, 70_000, 128_000, 0])
    == list_of([70_000, 58_000])
}

test "no rejected sack is paid for when one replaces the last to within a scoop" (seed: Int) {
  var rng = random.new(seed)
  for _ in 0..10 {
    // The last to be rejected is one sack, which may be piled on quickly or spill, or two small
    // ones.
    small = List.filled_by(2, _ => rng.between(10_000, 39_000))
    is_one = rng.below(3) > 0
    last = if is_one { [rng.between(45_000, 75_000)] } else { small }
    spill = if is_one { rng.below(2) * rng.between(300, 4_500) } else { 0 }
    (kept, first) = (rng.between(45_000, 75_000), rng.between(41_000, 79_000))
    on = levels_of(singly([[kept] + last + [first]]), [[first]])
    start = if is_one and rng.below(2) == 0 { brief([kept]) } else { held([kept]) }
    replaced = kept + last.sum() + rng.between(300, 4_500) * (2 * rng.below(2) - 1)
    list = list_after_stretches(start + held(on[1..] + [kept - spill, replaced, 0]))
    expect grosses_in(list).sum() == replaced
  }
}

test "a partial lift that's set down again, at any time, changes nothing in the list" (seed: Int) {
  var rng = random.new(seed)
  piles = draw_piles(edit rng, 41_000, 75_000)
  on = if rng.below(2) == 0 { piles } else { singly(piles) }
  levels = levels_of(on, shuffled(edit rng, if rng.below(2) == 0 { piles } else { singly(piles) }))
  for _ in 0..5 {
    at = rng.between(1, levels.size - 1)
    change = rng.between(300, 4_999) * (2 * rng.below(2) - 1)
    after = levels[at - 1..].map(grams => if grams == 0 { 0 } else { grams + change })
    dip = min(levels[at - 1], after[0]) - rng.between(5_000, 31_000)
    expect list_after_brief(levels[..at], briefly: dip, after) == list_after(levels[..at] + after)
  }
}
