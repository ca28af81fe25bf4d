// Brief levels, which may be leans, partial lifts or quick sacks, and the entries that they leave
// in doubt.
import random
import ./drawing { levels_of, shuffled, singly, unlike_sacks }
import ./driving { brief, delivery_after, held, list_after, list_after_brief, list_after_stretches }
import ./lists { expect_just, grosses_in, list_of }

type Mishap = lean | partial_lift | withdrawal

// ## Leans as sacks are lifted

test "a brief lean as a pile is lifted off isn't a sack" {
  expect list_after_brief([0, 140_000], briefly: 20_000, [0])
    == ["PILE sacks=2 gross=140000 tare=1400 net=138600", "TOTAL ana sacks=2 net=138600"]
}

test "a brief lean as two single sacks are lifted together doesn't move the line between them" {
  expect list_after_brief([50_000, 101_000, 153_000], briefly: 80_000, [50_000, 0])
    == list_of([50_000, 51_000, 52_000])
}

test "leans as two sacks in a row are lifted don't make a third" {
  expect list_after_stretches(held([76_957, 125_650]) + brief([80_001, 32_783, 0]))
    == list_of([76_957, 48_693])
}

test "a sack that's just starting to lift isn't taken to have been scooped" {
  // The brief level is a sack below the last that was held, but not below the sack's weight.
  expect list_after_brief([70_000, 70_100], briefly: 65_100, [0]) == list_of([70_000])
}

test "a brief lean as anything is lifted off never changes the total" (seed: Int) {
  var rng = random.new(seed)
  for _ in 0..10 {
    below = rng.between(0, 1) * rng.between(5_000, 200_000)
    lifted = rng.between(10_000, 320_000)
    lean = rng.between(5_000, min(lifted - 5_000, 90_000))
    on: List<Int> = [0, below, below + lifted]
    plain = list_after(on + [below, 0])
    leaned_on = list_after_brief(on, briefly: below + lean, [below, 0])
    expect leaned_on.last() == plain.last()

    // The lines can differ only where the drop before the lean looks like one sack of a pile.
    if not (lifted - lean <= 80_000 < lifted) { expect leaned_on == plain }
  }
}

// ## Entries that are in doubt

test "sacks that come off singly are the list, though one was partly lifted as the next went on" {
  off: List<Int> = [190_000, 130_000, 70_000, 0]
  expect list_after_brief([70_000, 130_000], briefly: 100_000, off)
    == list_of([70_000, 60_000, 60_000])
  expect list_after([70_000, 130_000, 100_000] + off) == list_of([70_000, 60_000, 60_000])
}

test "sacks that come off singly are the list, though a lean ran into their pile" {
  expect list_after_brief([0], briefly: each(20_000, 45_000, 62_000), [121_000, 60_000, 0])
    == list_of([60_000, 61_000])
}

test "sacks that are piled on a second apart keep their order, however they come off" {
  off = each(held([0]), brief([0]), held([95_000, 44_000, 0]), brief([95_000, 44_000, 0]))
  expect list_after_stretches(brief([45_000, 89_000]) + held([140_000]) + off)
    == list_of([45_000, 44_000, 51_000])
}

test "a lean as quickly piled sacks are lifted together doesn't make them fewer" {
  on = brief([45_000, 89_000]) + held([140_000])
  expect list_after_stretches(on + brief([65_000, 0])) == list_of([45_000, 44_000, 51_000])
}

test "small sacks that were weighed separately stay so beside an entry that's in doubt" {
  on = held([30_000, 65_000]) + brief([135_000]) + held([197_000])
  expect list_after_stretches(on + held([135_000, 65_000, 0]))
    == list_of([30_000, 35_000, 70_000, 62_000])
}

test "what's left of a pile and a small sack put on after it stay two, if lifted together" {
  expect list_after([100_000, 35_000, 75_000, 0]) == list_of([35_000, 40_000])
}

test "a sack that's partly lifted as the next goes on isn't withdrawn" {
  next = each(40_000, 60_000)
  expect list_after_brief([70_000, 130_000], briefly: 100_000, [130_000 + next, 0])
    == list_of([70_000, 60_000, next])
}

test "a partial lift that the terminal is told was withdrawn still leaves its sack on the list" {
  var terminal = delivery_after(held([70_000, 130_000]))
  expect terminal.show(brief([100_000])) == ["REMOVED gross=30000"]
  expect terminal.show(held([190_000])) == ["WITHDRAWN gross=30000", "ADDED gross=90000 net=88600"]
  expect terminal.show(held([0])) == list_of([70_000, 60_000, 60_000])
}

test "a sack that's partly lifted beside a pile costs no bag" {
  expect list_after_brief([70_000, 200_000], briefly: 170_000, [260_000, 0])
    == list_after([70_000, 200_000, 260_000, 0])
}

test "a sack that's swapped quickly is withdrawn, by itself or from a pile" {
  expect list_after_brief([70_000, 110_000], briefly: 70_000, [145_000, 0])
    == list_of([70_000, 75_000])
  expect list_after_brief([130_000], briefly: 70_000, [145_000, 0]) == list_of([70_000, 75_000])
}

test "a sack that's swapped quickly from a light pile is put right as they come off singly" {
  expect list_after_brief([70_000, 130_000], briefly: 105_000, [150_000, 105_000, 70_000, 0])
    == list_of([70_000, 35_000, 45_000])
}

test "a sack that was a few grams over 80 kg going on, and under it coming off, has one bag" {
  expect list_after([80_040, 140_000, 79_960, 0]) == list_of([79_960, 60_040])
}

test "sacks that come off singly are the list, whatever happened as one pile went on" (seed: Int) {
  var rng = random.new(seed)
  for mishap in Mishap.all {
    var spare = unlike_sacks(edit rng)
    piles = List.filled_by(rng.between(2, 6), _ => spare.split_off(spare.size - rng.between(1, 3)))
    at = rng.between(1, piles.size - 1)
    var on = piles[..at].flat_map(pile => pile), stretches = held(levels_of(piles[..at], []))
    level = match mishap {
      :lean => on.sum() + rng.between(300, 90_000)
      :partial_lift => on.sum() - rng.between(5_000, 36_000)
      :withdrawal => {
        if on.size > 1 { on.remove(rng.below(on.size)) }
        on.sum()
      }
    }

    is_held = mishap is not :lean and rng.below(2) == 0
    stretches.append(if is_held { held([level]) } else { brief([level]) })
    off = shuffled(edit rng, singly([on] + piles[at..]))
    stretches.append(held(levels_of([on] + piles[at..], off)[1..]))
    expect_just(list_after_stretches(stretches), off)
  }
}

// ## Leans that run into a step up

test "a brief lean that runs into a pile isn't a sack" {
  for off in [held([0]), held([70_000, 0]), held([90_000, 0])] {
    expect list_after_stretches(held([70_000]) + brief([90_000]) + held([160_000]) + off) == [
      "SACK gross=70000 tare=700 net=69300",
      "PILE sacks=2 gross=90000 tare=1400 net=88600",
      "TOTAL ana sacks=3 net=157900",
    ]
  }
}

test "a lean of 40 kg or more that runs into a pile passes for its first sack, with the same bags" {
  expect list_after_brief([0], briefly: 40_000, [110_000, 0]) == list_of([40_000, 70_000])
  expect list_after_brief([0], briefly: 39_999, [110_000, 0]) == list_after([110_000, 0])
}

test "a hand that stays on a sack until the next lands costs no bag" {
  expect list_after_brief([0], briefly: 85_000, [140_000, 0]) == list_after([140_000, 0])
}

test "a small sack that's piled on quickly is listed if it comes off by itself" {
  on = held([60_000]) + brief([80_000]) + held([150_000])
  off = each(held([130_000, 0]), brief([80_000, 60_000, 0]))
  expect list_after_stretches(on + off) == list_of([60_000, 20_000, 70_000])
}

test "a brief stop counts if it matches an entry, once a lean has been joined to that" {
  on = brief([10_000]) + held([82_000, 193_000])
  list = list_after_stretches(on + held([175_000]) + brief([82_000]) + held([0]))
  expect grosses_in(list) == [18_000, 82_000, 93_000]
}

test "a lean stays out of the list when a sack is then withdrawn" {
  expect list_after_brief([0], briefly: 20_000, [140_000, 75_000, 125_000, 0])
    == list_of([75_000, 50_000])
}

test "a heavy lean that cut a pile in two makes no sack when one is then withdrawn from it" {
  off = each(held([0]), held([68_800, 0]))
  expect list_after_stretches(brief([42_100]) + held([103_400, 51_800, 120_600]) + off)
    == list_of([51_800, 68_800])
}

test "a small sack that's piled on quickly stays when the next is withdrawn" {
  expect list_after_brief([0], briefly: 20_000, [90_000, 20_000, 70_000, 0])
    == list_of([20_000, 50_000])
}

test "a lean within the noise of the sack that follows it is part of that sack's level" {
  expect list_after_brief([0], briefly: 70_100, [70_000, 0]) == list_of([70_100])
  expect list_after_brief([0], briefly: 69_950, [70_000, 0]) == list_of([70_000])
  expect list_after_brief([0], briefly: 70_101, [70_000, 0]) == list_of([70_000])
}

test "a brief lean as anything goes on never changes the total" (seed: Int) {
  var rng = random.new(seed)
  for _ in 0..10 {
    below = rng.between(0, 1) * rng.between(5_000, 200_000)
    added = rng.between(5_000, 320_000)
    lean = rng.between(300, 90_000)

    // A lean within the noise of the pile is half of its level, whose median is the higher half.
    plain = list_after([below, below + (if added < lean <= added + 100 { lean } else { added }), 0])
    leaned_on = list_after_brief([0, below], briefly: below + lean, [below + added, 0])
    expect leaned_on.last() == plain.last()

    // The lines can differ only where a heavy lean looks like the first sack of a pile.
    if lean < 40_000 or added <= 80_000 { expect leaned_on == plain }
  }
}
