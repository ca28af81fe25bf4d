import random
import ./sessions/drawing {
  draw_comings_and_goings, draw_disturbance, draw_piles, levels_of, shuffled, singly, unlike_sacks,
}
import ./sessions/driving {
  Stretch, Terminal, brief, delivery_after, held, list_after, list_after_brief,
  list_after_stretches, new_lot, play,
}
import ./sessions/fake_scale { FakeScale }
import ./sessions/lists {
  expect_just, expect_nearly, field, grosses_in, lines_of, list_in, list_of, sack_and_pair,
}
import ./weights { Bag }

test "a delivery lists each sack less its bag, and then the total" {
  expect play(["DELIVERY ana 700", "0", "70700", "133910", "70700", "0", "0"]) == """
    READY ana
    ADDED gross=70700 net=70000
    ADDED gross=63210 net=62510
    REMOVED gross=63210
    SACK gross=70700 tare=700 net=70000
    SACK gross=63210 tare=700 net=62510
    TOTAL ana sacks=2 net=132510
    """
}

test "sacks that go on and off together are listed as a pile" {
  expect play(["DELIVERY ana 700", "141400", "141900", "0"]) == """
    READY ana
    ADDED gross=141400 net=140000
    ADJUSTED gross=500
    PILE sacks=2 gross=141900 tare=1400 net=140500
    TOTAL ana sacks=2 net=140500
    """
}

test "a mark can be corrected before the first sack, but not after it" {
  expect play(["DELIVERY anna 0", "DELIVERY ana 700", "70700", "DELIVERY luis 200", "0"]) == """
    READY anna
    READY ana
    ADDED gross=70700 net=70000
    ERROR busy
    SACK gross=70700 tare=700 net=70000
    TOTAL ana sacks=1 net=70000
    """
}

test "a late mark takes the sacks that are on, and no mark is used twice" {
  expect play(["70700", "DELIVERY ana 700", "0", "40200", "0"]) == """
    ADDED gross=70700
    READY ana
    SACK gross=70700 tare=700 net=70000
    TOTAL ana sacks=1 net=70000
    ADDED gross=40200
    UNMARKED gross=40200
    """
}

test "a mistyped mark doesn't leave the one before it waiting for the sacks" {
  expect play(["DELIVERY ana 700", "DELIVERY luis 70000", "40200", "0"]) == """
    READY ana
    ERROR bad_mark
    ADDED gross=40200
    UNMARKED gross=40200
    """
}

test "a mistyped mark doesn't disturb a delivery that's on the platform" {
  replies = play(["DELIVERY ana 700", "70700", "DELIVERY luis", "0"])
  expect replies.ends_with("TOTAL ana sacks=1 net=70000")
}

test "the terminal is told of each sack that comes back or is withdrawn" {
  expect play(["DELIVERY ana 0", "70000", "130000", "70000", "130000", "60000", "100000", "0"])
    == """
      READY ana
      ADDED gross=70000 net=70000
      ADDED gross=60000 net=60000
      REMOVED gross=60000
      RETURNED gross=60000
      REMOVED gross=70000
      WITHDRAWN gross=70000
      ADDED gross=40000 net=40000
      SACK gross=60000 tare=0 net=60000
      SACK gross=40000 tare=0 net=40000
      TOTAL ana sacks=2 net=100000
      """
}

test "sacks that go on together and come off separately each get their own weight" {
  expect play(["DELIVERY ana 700", "133900", "70700", "0"]) == """
    READY ana
    ADDED gross=133900 net=132500
    REMOVED gross=63200
    SACK gross=70700 tare=700 net=70000
    SACK gross=63200 tare=700 net=62500
    TOTAL ana sacks=2 net=132500
    """
}

test "a sack is weighed from where the empty platform had drifted to" {
  drift = each(-250, -40, 250)
  expect play(["DELIVERY ana 0", "{drift}", "{70_000 + drift}", "0"])
    .ends_with("TOTAL ana sacks=1 net=70000")
}

test "coffee that trickles onto the platform isn't zeroed away beyond the limit" {
  trickle = List.filled_by(41, i => "{i * 50}")
  script = (trickle + ["DELIVERY ana 0", "72000", "0"]).join("\n")
  expect play(script.lines()) == """
    ZERO high
    READY ana
    ZERO high
    ADDED gross=71750 net=71750
    SACK gross=71750 tare=0 net=71750
    TOTAL ana sacks=1 net=71750
    ZERO ok
    """
}

test "spilled beans don't hold up the total" {
  expect play(["DELIVERY ana 0", "70000", "600"])
    .ends_with("TOTAL ana sacks=1 net=70000\nZERO high")
}

test "a scale that reads low weighs nothing until it's put right, and the mark waits" {
  expect play(["DELIVERY ana 0", "-251", "69749", "2000", "72000", "0", "70000", "0"]) == """
    READY ana
    ZERO low
    ERROR below_zero
    ERROR below_zero
    ZERO ok
    ADDED gross=70000 net=70000
    SACK gross=70000 tare=0 net=70000
    TOTAL ana sacks=1 net=70000
    """
}

test "the highest reading on the lowest zero is still a load" {
  expect play(["-250", "2000000"]) == "ADDED gross=2000250"
}

// ## Piles

test "piles that come off one sack at a time are listed as those sacks" {
  expect list_after([196_300, 320_000, 249_000, 194_300, 123_700, 66_100, 0])
    == list_of([66_100, 57_600, 70_600, 54_700, 71_000])
  expect list_after([135_100, 279_000, 225_700, 183_900, 143_900, 70_000, 0])
    == list_of([70_000, 73_900, 40_000, 41_800, 53_300])
}

test "nine full sacks that went on in threes are nine sacks" {
  up: List<Int> = [210_600, 423_800, 633_900]
  down: List<Int> = [562_000, 491_300, 422_000, 352_500, 282_500, 211_900, 142_700, 71_600, 0]
  expect list_after(up + down)
    == list_of([71_600, 71_100, 69_200, 70_600, 70_000, 69_500, 69_300, 70_700, 71_900])
}

test "piles among single sacks are listed as the sacks that came off" {
  up: List<Int> = [104_000, 227_200, 364_800, 390_500, 449_200]
  down: List<Int> = [391_100, 319_600, 270_900, 196_400, 130_300, 71_600, 25_700, 0]
  expect list_after(up + down)
    == list_of([25_700, 45_900, 58_700, 66_100, 74_500, 48_700, 71_500, 58_100])
}

test "two small sacks that went on separately and come off together are still two" {
  levels = [130_000, 270_000, 300_000, 335_000, 270_000, 208_000, 140_000, 71_000, 0]
  expect list_after(levels).sorted()
    == list_of([68_000, 62_000, 71_000, 69_000, 30_000, 35_000]).sorted()
}

test "piles that come off in other groups give no sack that wasn't there" {
  list = list_after([150_200, 267_100, 300_900, 204_300, 150_200, 0])
  expect not grosses_in(list).has(20_300)
  expect list.last() == "TOTAL ana sacks=5 net=297400"
}

test "a sack is taken out of the only pile that it could have come from" {
  expect list_after([133_900, 193_900, 130_700, 0]) == list_of([70_700, 63_200, 60_000])
}

test "a sack that's withdrawn from one of two piles leaves no made-up sack behind" {
  up: List<Int> = [196_300, 320_000, 249_000, 309_000]
  expect play(["DELIVERY ana 700", "196300", "320000", "249000", "309000"])
    .ends_with("REMOVED gross=71000\nWITHDRAWN gross=71000\nADDED gross=60000 net=59300")
  expect list_after(up + [0]) == [
    "PILE sacks=4 gross=249000 tare=2800 net=246200",
    "SACK gross=60000 tare=700 net=59300",
    "TOTAL ana sacks=5 net=305500",
  ]
  expect list_after(up + [249_000, 194_300, 123_700, 66_100, 0])
    == list_of([66_100, 57_600, 70_600, 54_700, 60_000])
}

test "a sack that's withdrawn from a light pile isn't taken out of a single sack" {
  levels = [54_100, 64_600, 129_300, 117_800, 163_800, 121_200, 110_700, 46_000, 0]
  expect list_after(levels) == list_of([46_000, 64_700, 10_500, 42_600])
}

test "a sack that's withdrawn from a light pile isn't taken out of a heavy one" {
  levels = [74_500, 151_200, 295_200, 219_400, 160_200, 225_400, 150_900, 85_700, 68_200, 0]
  expect list_after(levels) == list_of([68_200, 17_500, 65_200, 74_500])
}

test "sacks that were weighed separately stay so when a sack is withdrawn from a pile" {
  expect list_after([52_000, 107_000, 160_000, 270_000, 225_000, 285_000, 0])
    == list_of([52_000, 55_000, 53_000, 65_000, 60_000])
}

test "any single sacks stay on the list when any sack is withdrawn from a pile" (seed: Int) {
  var rng = random.new(seed)
  for _ in 0..10 {
    sacks = unlike_sacks(edit rng)
    (withdrawn, partner, next) = (sacks[0], sacks[1], sacks[2])
    singles = singly([copy sacks[3..rng.between(4, 12)]])
    before = levels_of(shuffled(edit rng, singles + [[withdrawn, partner]]), [[withdrawn]])
    list = list_after(before + [before[before.size - 1] + next, 0])
    expect_just(list, singles + [[partner, next]])
  }
}

test "a brief lean as a pile is lifted off isn't a sack" {
  expect list_after_brief([0, 140_000], briefly: 20_000, [0])
    == ["PILE sacks=2 gross=140000 tare=1400 net=138600", "TOTAL ana sacks=2 net=138600"]
}

test "a brief lean as two single sacks are lifted together doesn't move the line between them" {
  expect list_after_brief([50_000, 101_000, 153_000], briefly: 80_000, [50_000, 0])
    == list_of([50_000, 51_000, 52_000])
}

test "leans as two sacks in a row are lifted don't make a third" {
  expect list_after_stretches(held([76_957, 125_650]) + brief([80_001, 32_783, 0]))
    == list_of([76_957, 48_693])
}

test "a sack that's just starting to lift isn't taken to have been scooped" {
  // The brief level is a sack below the last that was held, but not below the sack's weight.
  expect list_after_brief([70_000, 70_100], briefly: 65_100, [0]) == list_of([70_000])
}

test "any piles that come off singly, in any order, are listed as just their sacks" (seed: Int) {
  var rng = random.new(seed)
  for (lightest, heaviest) in [
    (40_000, 78_000),
    (5_100, 79_900),
    (5_100, 30_000),
    (69_000, 71_000),
  ] {
    piles = draw_piles(edit rng, lightest, heaviest)
    levels = levels_of(piles, shuffled(edit rng, singly(piles)))
    expect_just(list_after(levels.map(grams => grams + rng.between(-50, 50))), piles)
  }
}

test "small sacks that come off together stay separate among any piles" (seed: Int) {
  var rng = random.new(seed)
  piles = draw_piles(edit rng, 40_000, 78_000)
  count = rng.between(2, 3)
  small = [List.filled_by(count, _ => rng.between(5_000, 78_000 / count))]
  on = shuffled(edit rng, piles + singly(small))
  off = shuffled(edit rng, singly(piles) + small)
  expect_just(list_after(levels_of(on, off)), on)
}

test "noise doesn't make two of a sack that came off with another" {
  expect list_after([39_000, 99_040, 128_460, 159_020, 128_460, 98_980, 0])
    == list_of([39_000, 60_040, 29_420, 30_560])
}

// No two sets of these weigh within 2 kg of each other, so a weight shows which sacks it's of. And
// no two of them are light enough together to pass for one.
const telltale_sacks: List<Int> = [33_800, 52_800, 62_700, 68_700, 71_500, 74_400]

fn in_any_groups(edit rng: random.Rng, sacks: [Int]) -> List<List<Int>> {
  var groups = List.filled(rng.between(2, 6), List<Int>())
  for gross in sacks { groups[rng.below(groups.size)].push(gross) }
  groups.filter(group => not group.is_empty())
}

// Finds the sacks that add up to `grams`.
fn sacks_in(grams: Int, sacks: [Int]) -> List<Int>? {
  if grams == 0 { return [] }
  first = try sacks.first()
  if sacks_in(grams - first, sacks[1..]) is some(others) { return others + [first] }
  sacks_in(grams, sacks[1..])
}

// Expects each line to be of real sacks, with each sack in one line and no bag too many.
fn expect_nothing_made_up(list: [Text], sacks: [Int]) {
  var listed = List<Int>()
  for gross in grosses_in(list) {
    found = sacks_in(gross, sacks)
    expect found is not none
    listed.extend(found else [])
  }

  expect listed.sorted() == sacks.sorted()
  expect field(list[list.size - 1], "sacks") <= sacks.size
}

test "however sacks are grouped going on and coming off, each line is of real sacks" (seed: Int) {
  var rng = random.new(seed)
  for _ in 0..10 {
    on = in_any_groups(edit rng, telltale_sacks)
    off = in_any_groups(edit rng, telltale_sacks)
    expect_nothing_made_up(list_after(levels_of(on, off)), telltale_sacks)
  }
}

test "whatever is withdrawn, each line is of real sacks that stayed on" (seed: Int) {
  var rng = random.new(seed)
  for _ in 0..10 {
    var sacks = copy telltale_sacks
    rng.shuffle(edit sacks)
    count = rng.between(1, 2)
    withdrawn = in_any_groups(edit rng, sacks[..count])
    kept = sacks[count..]

    // The last sack goes on after the others are withdrawn.
    before = levels_of(in_any_groups(edit rng, sacks[..5]), withdrawn)
    in_groups = levels_of([copy kept], in_any_groups(edit rng, kept))
    expect_nothing_made_up(list_after(before + in_groups), kept)
    one_at_a_time = levels_of([copy kept], shuffled(edit rng, singly([copy kept])))
    expect_just(list_after(before + one_at_a_time), [copy kept])
  }
}

test "a brief lean as anything is lifted off never changes the total" (seed: Int) {
  var rng = random.new(seed)
  for _ in 0..10 {
    below = rng.between(0, 1) * rng.between(5_000, 200_000)
    lifted = rng.between(10_000, 320_000)
    lean = rng.between(5_000, min(lifted - 5_000, 90_000))
    on: List<Int> = [0, below, below + lifted]
    plain = list_after(on + [below, 0])
    leaned_on = list_after_brief(on, briefly: below + lean, [below, 0])
    expect leaned_on.last() == plain.last()

    // The lines can differ only where the drop before the lean looks like one sack of a pile.
    if not (lifted - lean <= 80_000 < lifted) { expect leaned_on == plain }
  }
}

// ## Entries that are in doubt

test "sacks that come off singly are the list, though one was partly lifted as the next went on" {
  off: List<Int> = [190_000, 130_000, 70_000, 0]
  expect list_after_brief([70_000, 130_000], briefly: 100_000, off)
    == list_of([70_000, 60_000, 60_000])
  expect list_after([70_000, 130_000, 100_000] + off) == list_of([70_000, 60_000, 60_000])
}

test "sacks that come off singly are the list, though a lean ran into their pile" {
  expect list_after_brief([0], briefly: each(20_000, 45_000, 62_000), [121_000, 60_000, 0])
    == list_of([60_000, 61_000])
}

test "sacks that are piled on a second apart keep their order, however they come off" {
  off = each(held([0]), brief([0]), held([95_000, 44_000, 0]), brief([95_000, 44_000, 0]))
  expect list_after_stretches(brief([45_000, 89_000]) + held([140_000]) + off)
    == list_of([45_000, 44_000, 51_000])
}

test "a lean as those sacks are lifted together doesn't make them fewer" {
  on = brief([45_000, 89_000]) + held([140_000])
  expect list_after_stretches(on + brief([65_000, 0])) == list_of([45_000, 44_000, 51_000])
}

test "small sacks that were weighed separately stay so beside an entry that's in doubt" {
  on = held([30_000, 65_000]) + brief([135_000]) + held([197_000])
  expect list_after_stretches(on + held([135_000, 65_000, 0]))
    == list_of([30_000, 35_000, 70_000, 62_000])
}

test "what's left of a pile and a small sack put on after it stay two, if lifted together" {
  expect list_after([100_000, 35_000, 75_000, 0]) == list_of([35_000, 40_000])
}

test "a sack that's partly lifted as the next goes on isn't withdrawn" {
  next = each(40_000, 60_000)
  expect list_after_brief([70_000, 130_000], briefly: 100_000, [130_000 + next, 0])
    == list_of([70_000, 60_000, next])
}

test "a sack that's partly lifted beside a pile costs no bag" {
  expect list_after_brief([70_000, 200_000], briefly: 170_000, [260_000, 0])
    == list_after([70_000, 200_000, 260_000, 0])
}

test "a sack that's swapped quickly is withdrawn, by itself or from a pile" {
  expect list_after_brief([70_000, 110_000], briefly: 70_000, [145_000, 0])
    == list_of([70_000, 75_000])
  expect list_after_brief([130_000], briefly: 70_000, [145_000, 0]) == list_of([70_000, 75_000])
}

test "a sack that's swapped quickly from a light pile is put right as they come off singly" {
  expect list_after_brief([70_000, 130_000], briefly: 105_000, [150_000, 105_000, 70_000, 0])
    == list_of([70_000, 35_000, 45_000])
}

test "a sack that was a few grams over 80 kg going on, and under it coming off, has one bag" {
  expect list_after([80_040, 140_000, 79_960, 0]) == list_of([79_960, 60_040])
}

type Mishap = lean | partial_lift | withdrawal

test "sacks that come off singly are the list, whatever happened as one pile went on" (seed: Int) {
  var rng = random.new(seed)
  for mishap in Mishap.all {
    var spare = unlike_sacks(edit rng)
    piles = List.filled_by(rng.between(2, 6), _ => spare.split_off(spare.size - rng.between(1, 3)))
    at = rng.between(1, piles.size - 1)
    var on = piles[..at].flat_map(pile => pile), stretches = held(levels_of(piles[..at], []))
    level = match mishap {
      :lean => on.sum() + rng.between(300, 90_000)
      :partial_lift => on.sum() - rng.between(5_000, 36_000)
      :withdrawal => {
        if on.size > 1 { on.remove(rng.below(on.size)) }
        on.sum()
      }
    }

    is_held = mishap is not :lean and rng.below(2) == 0
    stretches.append(if is_held { held([level]) } else { brief([level]) })
    off = shuffled(edit rng, singly([on] + piles[at..]))
    stretches.append(held(levels_of([on] + piles[at..], off)[1..]))
    expect_just(list_after_stretches(stretches), off)
  }
}

// ## Leans that run into a step up

test "a brief lean that runs into a pile isn't a sack" {
  for off in [held([0]), held([70_000, 0]), held([90_000, 0])] {
    expect list_after_stretches(held([70_000]) + brief([90_000]) + held([160_000]) + off) == [
      "SACK gross=70000 tare=700 net=69300",
      "PILE sacks=2 gross=90000 tare=1400 net=88600",
      "TOTAL ana sacks=3 net=157900",
    ]
  }
}

test "a lean of 40 kg or more that runs into a pile passes for its first sack, with the same bags" {
  expect list_after_brief([0], briefly: 40_000, [110_000, 0]) == list_of([40_000, 70_000])
  expect list_after_brief([0], briefly: 39_999, [110_000, 0]) == list_after([110_000, 0])
}

test "a hand that stays on a sack until the next lands costs no bag" {
  expect list_after_brief([0], briefly: 85_000, [140_000, 0]) == list_after([140_000, 0])
}

test "a small sack that's piled on quickly is listed if it comes off by itself" {
  on = held([60_000]) + brief([80_000]) + held([150_000])
  off = each(held([130_000, 0]), brief([80_000, 60_000, 0]))
  expect list_after_stretches(on + off) == list_of([60_000, 20_000, 70_000])
}

test "a lean stays out of the list when a sack is then withdrawn" {
  expect list_after_brief([0], briefly: 20_000, [140_000, 75_000, 125_000, 0])
    == list_of([75_000, 50_000])
}

test "a heavy lean that cut a pile in two makes no sack when one is then withdrawn from it" {
  off = each(held([0]), held([68_800, 0]))
  expect list_after_stretches(brief([42_100]) + held([103_400, 51_800, 120_600]) + off)
    == list_of([51_800, 68_800])
}

test "a small sack that's piled on quickly stays when the next is withdrawn" {
  expect list_after_brief([0], briefly: 20_000, [90_000, 20_000, 70_000, 0])
    == list_of([20_000, 50_000])
}

test "a lean within the noise of the sack that follows it is part of that sack's level" {
  expect list_after_brief([0], briefly: 70_100, [70_000, 0]) == list_of([70_100])
  expect list_after_brief([0], briefly: 69_950, [70_000, 0]) == list_of([70_000])
  expect list_after_brief([0], briefly: 70_101, [70_000, 0]) == list_of([70_000])
}

test "a brief lean as anything goes on never changes the total" (seed: Int) {
  var rng = random.new(seed)
  for _ in 0..10 {
    below = rng.between(0, 1) * rng.between(5_000, 200_000)
    added = rng.between(5_000, 320_000)
    lean = rng.between(300, 90_000)

    // A lean within the noise of the pile is half of its level, whose median is the higher half.
    plain = list_after([below, below + (if added < lean <= added + 100 { lean } else { added }), 0])
    leaned_on = list_after_brief([0, below], briefly: below + lean, [below + added, 0])
    expect leaned_on.last() == plain.last()

    // The lines can differ only where a heavy lean looks like the first sack of a pile.
    if lean < 40_000 or added <= 80_000 { expect leaned_on == plain }
  }
}

// ## Sacks that are put back

test "a brief lean as two sacks are put back doesn't withdraw the one that's still off" {
  unloaded = [70_000, 130_000, 185_000, 235_000, 185_000, 130_000, 70_000]
  expect list_after_brief(unloaded, briefly: 90_000, [185_000, 0])
    == list_of([70_000, 60_000, 55_000, 50_000])
}

test "a brief lean as three sacks are put back doesn't make them a pile" {
  expect list_after_brief([60_000, 105_000, 151_000, 198_000, 60_000], briefly: 80_000, [
    198_000, 0,
  ]) == list_of([60_000, 45_000, 46_000, 47_000])
}

test "a small change while sacks are off doesn't hide that the next one is put back" {
  change = each(-4_000, -500, 2_000)
  expect list_after([70_000, 130_000, 180_000, 130_000, 130_000 + change, 70_000, 130_000, 0])
    == list_of([70_000, 60_000, 50_000])
}

test "a sack that's eased up and set down again withdraws none that are off" {
  expect list_after([70_000, 130_000, 180_000, 130_000, 127_000, 124_000, 130_000, 0])
    == list_of([70_000, 60_000, 50_000])
}

test "a brief lean before any step never changes the gross weight, or a put-back" (seed: Int) {
  var rng = random.new(seed)
  levels = draw_comings_and_goings(edit rng)
  plain = list_after(levels)
  for at in 1..levels.size {
    // The odd half kilogram keeps the lean from weighing the same as a real level.
    leaning = min(levels[at - 1], levels[at]) + 1_000 * rng.between(0, 89) + 500
    leaned_on = list_after_brief(levels[..at], leaning, levels[at..])
    expect grosses_in(leaned_on).sum() == grosses_in(plain).sum()

    is_just_put_back = at > 1 and levels[at - 1] < levels[at] and levels[at - 2] == levels[at]
    if is_just_put_back { expect leaned_on == plain }
  }
}

// Three sacks go on, and the last two come off.
const two_off: List<Int> = [70_000, 130_000, 180_000, 130_000, 70_000]

test "a sack that's put back after a spill or a scoop withdraws none that are off" {
  change = each(-300, 300)
  is_lot = each(false, true)
  var terminal = if is_lot { new_lot() } else { delivery_after([]) }
  _ = terminal.show(held(two_off))
  expect terminal.show(held([70_000 + change])) == []
  expect terminal.show(held([130_000 + change])) == ["RETURNED gross=60000"]
  expect terminal.show(held([70_000 + change])) == ["REMOVED gross=60000"]
  expect terminal.show(held([0]))
    == if is_lot {
      lines_of(1, [70_000, 60_000, 50_000]) + ["SUBTOTAL ana sacks=3 net=177900"]
    } else {
      list_of([70_000, 60_000, 50_000])
    }
}

test "the spill is adjusted once all the sacks are back" {
  var terminal = delivery_after(held(two_off + [69_000]))
  expect terminal.show(held([129_000])) == ["RETURNED gross=60000"]
  expect terminal.show(held([179_000])) == ["RETURNED gross=51000", "ADJUSTED gross=-1000"]
  expect terminal.show(held([0])) == list_of([70_000, 60_000, 49_000])
}

test "small changes that add up to a sack's weight are adjusted too, and add no line" {
  step = each(-3_000, 3_000)
  var terminal = delivery_after(held(two_off + [70_000 + step, 70_000 + 2 * step]))
  expect terminal.show(held([130_000 + 2 * step])) == ["RETURNED gross=60000"]
  expect terminal.show(held([180_000 + 2 * step]))[1..] == ["ADJUSTED gross={2 * step}"]
  expect terminal.show(held([0])) == list_of([70_000, 60_000, 50_000 + 2 * step])
}

test "a spill while a small top sack is off is put down to a sack that can take it" {
  expect list_after([70_000, 76_000, 70_000, 67_000, 73_000, 0]) == list_of([67_000, 6_000])
}

test "scoops just after quick drops don't make the return of two sacks pass for three" {
  var terminal = delivery_after(held([70_000, 130_000, 180_000, 220_000, 226_000, 220_000]))
  _ = terminal.show(held([217_000, 214_000]) + brief([174_000]) + held([177_000]))
  _ = terminal.show(brief([127_000]) + held([130_000]))
  expect terminal.show(held([220_000])) == ["RETURNED gross=90000"]
  expect terminal.show(held([226_000])) == ["RETURNED gross=6000"]
}

test "a hand on the platform as a sack comes off doesn't hide its weight when it's put back" {
  expect list_after_brief(two_off[..4], briefly: 72_000, [70_000, 69_700, 129_700, 0])
    == list_of([70_000, 60_000, 50_000])
}

test "a different sack after a spill still withdraws those that are off" {
  var terminal = delivery_after(held(two_off + [69_700]))
  replies = terminal.show(held([124_700, 0]))
  expect replies[0] == "WITHDRAWN gross=110300"
  expect replies.last() == "TOTAL ana sacks=2 net=123300"
}

test "sacks that go back in reverse order are returned, whatever small changes came between" (
  is_lot: Bool,
  seed: Int,
) {
  var rng = random.new(seed), terminal = if is_lot { new_lot() } else { delivery_after([]) }
  heaviest = [9_000, 75_000][rng.below(2)]
  var on = List.filled_by(rng.between(3, 9), _ => rng.between(5_300, heaviest)), off = List<Int>()
  _ = terminal.show(held(levels_of(singly([[70_000, 75_000] + on]), [])))
  var level = 145_000 + on.sum(), paid = level
  for _ in 0..30 {
    action = rng.below(3)
    if off.is_empty() or (action == 0 and not on.is_empty()) {
      off.push(on.remove(rng.below(on.size)))
      level -= off[off.size - 1]
      _ = terminal.show(if rng.below(2) == 0 { held([level]) } else { brief([level]) })
    } else if action == 1 {
      // Scoops that made up for all that's off would be its return.
      level = min(level + rng.between(-4_500, 4_500), paid - 600)
      expect terminal.show(held([level])) == []
    } else {
      back = off.split_off(rng.below(off.size))
      on.extend(back)
      level += back.sum()
      :loaded(load) = terminal.counter.desk.platform else panic("the load is on")
      top = load.entries[load.entries.size - 1].gross
      replies = terminal.show(held([level, level]))
      expect replies[0].starts_with("RETURNED")
      if level < paid - 200 and not off.is_empty() {
        expect replies == ["RETURNED gross={back.sum()}"]
      } else {
        // Noise that would leave the top sack under 5 kg isn't adjusted.
        change = level - paid
        is_noise = change.abs() <= 100 or (change >= -200 and top + change < 5_000)
        expect replies[1..] == if is_noise { [] } else { ["ADJUSTED gross={change}"] }
        if not is_noise { paid = level }
        off.clear()
      }
    }
  }

  replies = terminal.show(held([0])) + if is_lot { terminal.send("END") } else { [] }
  expect grosses_in(list_in(replies)).sum() == paid
}

// ## Sacks that are shifted

test "a sack that's partly lifted, and set down 300 g heavier, is still one sack" {
  dip = each(brief([40_000]), held([40_000]))
  expect list_after_stretches(held([70_000]) + dip + held([70_300, 0])) == list_of([70_300])
  expect list_after_brief([70_000, 130_000], briefly: 100_000, [130_300, 0])
    == list_of([70_000, 60_300])
}

test "a small top sack that's shifted and left under 5 kg joins the one below, as after any scoop" {
  expect list_after_brief([70_000, 76_000], briefly: 46_000, [73_000, 0]) == list_of([73_000])
}

test "shifting a sack during unloading withdraws none that are off" {
  expect list_after_brief([70_000, 130_000, 180_000, 130_000], briefly: 100_000, [129_700, 0])
    == list_of([70_000, 60_000, 50_000])
}

test "the terminal is told that a shifted sack came back, and by how much it changed" {
  expect play(["70000", "40000", "70300"]) == """
    ADDED gross=70000
    REMOVED gross=30000
    RETURNED gross=30000
    ADJUSTED gross=300
    """
}

test "sacks that are swapped for one of nearly the last one's weight are withdrawn" {
  expect list_after([70_000, 130_000, 180_000, 130_000, 70_000, 129_000, 0])
    == list_of([70_000, 59_000])
  expect list_after_brief([130_000, 180_000, 130_000], briefly: 70_000, [129_000, 0])
    == list_of([70_000, 59_000])
}

test "so are two sacks, if a spill keeps the second from matching its entry" {
  on = held([70_000, 130_000, 180_000, 130_000, 69_500])
  var terminal = delivery_after(on)
  replies = terminal.show(held([128_000, 0]))
  expect replies[0].starts_with("WITHDRAWN")
  expect replies.last() == "TOTAL ana sacks=2 net=126600"
}

test "so are three sacks, if the last two come off together" {
  expect list_after([70_000, 100_000, 135_000, 190_000, 135_000, 70_000, 133_000, 0])
    == list_of([70_000, 63_000])
}

test "so are two sacks, if the second went on too quickly to be weighed by itself" {
  expect list_after_brief([0], briefly: 70_000, [130_000, 180_000, 130_000, 70_000, 128_000, 0])
    == list_of([70_000, 58_000])
}

test "no rejected sack is paid for when one replaces the last to within a scoop" (seed: Int) {
  var rng = random.new(seed)
  for _ in 0..10 {
    // The last to be rejected is one sack, which may be piled on quickly or spill, or two small
    // ones.
    small = List.filled_by(2, _ => rng.between(10_000, 39_000))
    is_one = rng.below(3) > 0
    last = if is_one { [rng.between(45_000, 75_000)] } else { small }
    spill = if is_one { rng.below(2) * rng.between(300, 4_500) } else { 0 }
    (kept, first) = (rng.between(45_000, 75_000), rng.between(41_000, 79_000))
    on = levels_of(singly([[kept] + last + [first]]), [[first]])
    start = if is_one and rng.below(2) == 0 { brief([kept]) } else { held([kept]) }
    replaced = kept + last.sum() + rng.between(300, 4_500) * (2 * rng.below(2) - 1)
    list = list_after_stretches(start + held(on[1..] + [kept - spill, replaced, 0]))
    expect grosses_in(list).sum() == replaced
  }
}

test "a partial lift that's set down again, at any time, changes nothing in the list" (seed: Int) {
  var rng = random.new(seed)
  piles = draw_piles(edit rng, 41_000, 75_000)
  on = if rng.below(2) == 0 { piles } else { singly(piles) }
  levels = levels_of(on, shuffled(edit rng, if rng.below(2) == 0 { piles } else { singly(piles) }))
  for _ in 0..5 {
    at = rng.between(1, levels.size - 1)
    change = rng.between(300, 4_999) * (2 * rng.below(2) - 1)
    after = levels[at - 1..].map(grams => if grams == 0 { 0 } else { grams + change })
    dip = min(levels[at - 1], after[0]) - rng.between(5_000, 31_000)
    expect list_after_brief(levels[..at], briefly: dip, after) == list_after(levels[..at] + after)
  }
}

// ## Scoops and spills

test "a scoop into a lower sack doesn't make the top one a pile" {
  off = each(held([63_000, 0]), held([78_000, 0]), held([0]))
  expect list_after_stretches(held([60_000, 138_000, 141_000]) + off) == list_of([63_000, 78_000])
}

// Puts a scoop into or out of any of the sacks, which stays within 80 kg.
fn scoop_any(edit rng: random.Rng, edit sacks: List<Int>) {
  at = rng.below(sacks.size)
  grams = rng.between(300, 4_500)
  sacks[at] += if sacks[at] + grams <= 80_000 and rng.below(2) == 0 { grams } else { -grams }
}

test "a scoop into or out of any sack changes no line but by its weight" (seed: Int) {
  var rng = random.new(seed)
  for (lightest, heaviest) in [(41_000, 80_000), (72_000, 80_000)] {
    piles = draw_piles(edit rng, lightest, heaviest)
    var sacks = piles.flat_map(pile => pile)
    one_by_one = levels_of(singly(piles), [])
    scoop_any(edit rng, edit sacks)
    off = levels_of([copy sacks], shuffled(edit rng, singly([copy sacks])))
    expect_nearly(list_after(levels_of(piles, []) + off), sacks)
    expect_nearly(list_after(one_by_one + off), sacks)
    expect_nearly(list_after(one_by_one + [sacks.sum(), 0]), sacks)
  }
}

test "a spill as a sack is withdrawn doesn't cut it out of a heavier one" {
  // The sack of 69.8 kg is withdrawn, 500 g falls off, and one of 54 kg goes on.
  on: List<Int> = [77_900, 147_700, 202_200, 132_400, 131_900, 185_900]
  expect list_after(on + [108_000, 54_000, 0]) == list_of([54_000, 54_000, 77_900])
  expect grosses_in(list_after(on + [0])).all(gross => gross >= 54_000)
}

test "a scoop before or during a withdrawal makes up no sack" (seed: Int) {
  var rng = random.new(seed)
  for is_before in [true, false] {
    for most in [1, 3] {
      piles = List.filled_by(rng.between(3, 6), _ => {
        List.filled_by(rng.between(1, most), _ => rng.between(41_000, 75_000))
      })

      var sacks = piles.flat_map(pile => pile), levels = levels_of(piles, [])
      if is_before { scoop_any(edit rng, edit sacks) }
      levels.push(sacks.sum())
      sacks.remove(rng.below(sacks.size))
      levels.push(sacks.sum())
      if not is_before { scoop_any(edit rng, edit sacks) }
      levels.push(sacks.sum())
      sacks.push(rng.between(41_000, 75_000))
      off = levels_of([copy sacks], shuffled(edit rng, singly([copy sacks])))
      expect_nearly(list_after(levels + off), sacks)

      // If they come off together, no line is lighter than a sack that was there.
      lightest = grosses_in(list_after(levels + [sacks.sum(), 0]))[0]
      if most == 1 { expect sacks.any(gross => gross - 5_000 < lightest) }
    }
  }
}

test "a spill just after a nearly full sack comes off doesn't stop piles being separated" {
  list = list_after([130_000, 209_000, 285_000, 206_000, 204_000, 150_000, 76_000, 0])
  expect list == list_of([76_000, 74_000, 56_000, 79_000])
}

test "nor does it cut a sack that wasn't there out of a pile" {
  list = list_after([62_600, 192_900, 272_200, 192_600, 189_800, 139_200, 59_900, 0])
  expect list == list_of([59_900, 79_300, 53_400, 79_600])
}

test "a spill at any point as piles come off singly changes no line but by its weight" (seed: Int) {
  var rng = random.new(seed)
  for (lightest, heaviest) in [(41_000, 80_000), (72_000, 80_000)] {
    piles = draw_piles(edit rng, lightest, heaviest)
    off = shuffled(edit rng, singly(piles))
    levels = levels_of(piles, off)

    // It spills from the sack at `from`, when those before `gone` have come off.
    gone = rng.between(1, off.size - 1)
    from = rng.between(gone, off.size - 1)
    spill = rng.between(300, 4_500)
    (first, last) = (piles.size + gone - 1, piles.size + from - 1)
    spilled = levels[first..last + 1].map(grams => grams - spill)
    list = list_after(levels[..first + 1] + spilled + levels[last + 1..])
    expect_nearly(list, off.flat_map(group => group))
  }
}

test "a scoop, a spill or an unswept platform doesn't list a sack again out of a pile" {
  expect list_after([50_000, 190_000, 191_000, 140_000, 0]) == sack_and_pair(50_000, 141_000)
  expect list_after([50_000, 190_000, 50_000, 49_000, 0]) == sack_and_pair(50_000, 140_000)
  expect list_after([400, 50_400, 190_400, 140_400, 400]) == sack_and_pair(50_400, 140_000)
}

test "nor does it make two of a sack that weighs as much as two others" {
  expect list_after([60_000, 85_000, 120_000, 121_000, 86_000, 61_000, 0])
    == list_of([60_000, 25_000, 36_000])
  expect list_after([700, 62_300, 76_300, 123_600, 62_000, 14_700, 700])
    == list_of([62_300, 14_000, 47_300])
}

test "nor does coffee that's moved between sacks, leaks slowly, or stays on the platform" {
  expect list_after([50_000, 190_000, 189_000, 190_000, 139_000, 0])
    == sack_and_pair(50_000, 140_000)
  expect list_after([50_000, 190_000, 50_000, 49_910, 49_820, 49_730, 49_640, 0])
    == sack_and_pair(50_000, 140_000)
  expect list_after([50_000, 190_000, 140_500, 500]) == sack_and_pair(50_000, 140_000)
}

test "nor does a scoop in a load that's leaned on as it goes on and comes off" {
  on = held([50_000]) + brief([70_000]) + held([190_000, 191_000])
  expect list_after_stretches(on + held([140_000]) + brief([30_000]) + held([0]))
    == sack_and_pair(50_000, 141_000)
}

test "nor does a scoop that was taken to have emptied a small top sack" {
  expect list_after([50_000, 190_000, 196_000, 193_000, 187_000, 47_000, 0])
    == sack_and_pair(47_000, 140_000)[..2] + [list_of([6_000])[0], "TOTAL ana sacks=4 net=190200"]
}

test "nor do two such scoops" {
  on: List<Int> = [50_000, 190_000, 196_000, 193_000, 200_000, 196_000]
  expect grosses_in(list_after(on + [190_000, 183_000, 140_000, 0]))
    == [6_000, 7_000, 43_000, 140_000]
}

test "a scoop excuses only the differences that it could have made" {
  // The scoop of 3 kg goes into a sack that comes off with another.
  expect list_after([130_000, 192_000, 259_000, 262_000, 202_000, 132_000, 0])
    == list_of([70_000, 60_000, 62_000, 70_000])
}

test "a sack that noise tipped over 80 kg has one bag, after a scoop into another" {
  expect list_after([80_040, 140_000, 141_000, 79_960, 0]) == list_of([79_960, 61_040])
}

test "drops that are only near the entries aren't taken for them, with no scoop" {
  expect list_after([130_000, 192_000, 259_000, 199_000, 129_000, 0])
    == list_of([70_000, 60_000, 62_000, 67_000])
  on = held([29_000]) + brief([125_000]) + held([152_000])
  expect list_after_stretches(on + held([86_000]) + brief([59_000]) + held([0]))
    == sack_and_pair(29_000, 96_000)[..2] + [list_of([27_000])[0], "TOTAL ana sacks=4 net=149200"]
}

// Draws single sacks and piles. Many weigh as much as two others, or as one another.
fn draw_entries(edit rng: random.Rng, count: Size) -> List<Int> {
  List.filled_by(count, _ => match rng.below(4) {
    0 => 5_000 * rng.between(4, 14)
    1 => rng.between(90_000, 210_000)
    else => rng.between(20_000, 70_000)
  })
}

test "entries that each come off whole are the list, whatever was scooped or lay there" (
  seed: Int,
) {
  var rng = random.new(seed)
  for _ in 0..10 {
    lying = rng.below(2) * rng.between(400, 2_000)
    var on = List<Int>(), up: List<Int> = [lying]
    for gross in draw_entries(edit rng, rng.between(2, 8)) {
      on.push(gross)
      up.push(lying + on.sum() + rng.between(-50, 50))
      if rng.below(4) > 0 { continue }
      on[rng.below(on.size)] += rng.between(-2_000, 2_000)
      up.push(lying + on.sum() + rng.between(-50, 50))
    }

    var down = List<Stretch>()
    rng.shuffle(edit on)
    while on.size > 1 {
      on.pop()
      level = lying + on.sum() + rng.between(-50, 50)
      down.append(if rng.below(3) == 0 { brief([level]) } else { held([level]) })
      if rng.below(4) > 0 { continue }
      on[rng.below(on.size)] += rng.between(-4_000, 2_000)
      down.append(held([lying + on.sum() + rng.between(-50, 50)]))
    }

    // What lay there may go with the last entry, or that may leave more behind.
    left = held([[lying, 0, lying + rng.between(300, 2_000)][rng.below(3)]])
    expect list_after_stretches(held(up) + down + left) == list_after_stretches(held(up) + left)
  }
}

// ## Deliveries that are closed by the next mark

test "the next delivery's first sack doesn't wipe out the one that's being unloaded" {
  var terminal = delivery_after(held([70_000, 130_000, 180_000, 130_000, 70_000]))
  waiting = terminal.send("DELIVERY beto 700")
  replies = terminal.show(held([125_000, 55_000, 0, 55_000, 0]))
  expect replies
    == ["ERROR not_clear"] + list_of([70_000, 60_000, 50_000]) + [
      "READY beto",
      "ADDED gross=55000 net=54300",
      "SACK gross=55000 tare=700 net=54300",
      "TOTAL beto sacks=1 net=54300",
    ]
  expect waiting == ["WAITING beto"]
}

test "nor do the next delivery's sacks, if the platform was empty for too short a time" {
  var terminal = delivery_after(held([70_000, 130_000, 180_000, 130_000, 70_000]))
  waiting = terminal.send("DELIVERY beto 700")
  replies = terminal.show([Stretch { grams: 0, count: 5 }] + held([55_000, 120_000, 0]))
  expect replies
    == ["REMOVED gross=15000", "ERROR not_clear"]
      + list_of([70_000, 60_000, 50_000])
      + ["READY beto"]
  expect waiting == ["WAITING beto"]
}

test "a next delivery that waits its turn leaves the piles to be separated" {
  var terminal = delivery_after(held([70_700, 179_600, 134_400]))
  expect terminal.send("DELIVERY beto 500") == ["WAITING beto"]
  expect terminal.show(held([70_700, 0]))
    == ["REMOVED gross=63700"] + list_of([70_700, 63_700, 45_200]) + ["READY beto"]
  expect terminal.show(held([60_000, 0])) == [
    "ADDED gross=60000 net=59500",
    "SACK gross=60000 tare=500 net=59500",
    "TOTAL beto sacks=1 net=59500",
  ]
}

test "a long lean on a closed delivery leaves its piles as they went on" {
  var terminal = delivery_after(held([70_700, 179_600, 134_400]))
  expect terminal.send("DELIVERY beto 500") == ["WAITING beto"]
  expect terminal.show(held([159_400, 134_400, 70_700, 3_000])) == [
    "ERROR not_clear",
    "SACK gross=70700 tare=700 net=70000",
    "PILE sacks=2 gross=108900 tare=1400 net=107500",
    "TOTAL ana sacks=3 net=177500",
    "ZERO high",
    "READY beto",
    "ZERO high",
  ]
}

test "a waiting mark can be replaced or canceled, and the delivery stays closed" {
  var terminal = delivery_after(held([70_000, 130_000]))
  expect terminal.send("DELIVERY beto 700") == ["ERROR busy"]
  expect terminal.show(held([70_000])) == ["REMOVED gross=60000"]
  expect terminal.send("DELIVERY beto 700") == ["WAITING beto"]
  expect terminal.send("DELIVERY carla 700") == ["WAITING carla"]
  expect terminal.send("DELIVERY dora") == ["ERROR bad_mark"]
  expect terminal.show(held([130_000])) == ["ERROR not_clear"]
  expect terminal.show(held([0])) == list_of([70_000, 60_000])
  expect terminal.show(held([60_000, 0])) == ["ADDED gross=60000", "UNMARKED gross=60000"]
}

// Draws the levels of a load, up to a point at which something has just come off.
fn draw_half_unloaded(edit rng: random.Rng) -> List<Int> {
  levels = draw_comings_and_goings(edit rng)
  kept = levels[..rng.between(2, levels.size - 1)]
  last = kept[kept.size - 1]
  if last < 10_000 { copy kept } else { kept + [rng.between(5_000, last - 5_000)] }
}

test "nothing that follows the next mark changes whose load it is, or its weight" (seed: Int) {
  var rng = random.new(seed)
  levels = draw_half_unloaded(edit rng)
  var terminal = delivery_after(held(levels)), replies = terminal.send("DELIVERY beto 500")
  for stretch in draw_disturbance(edit rng, levels) {
    replies.append(terminal.show([stretch]))
    if rng.below(4) == 0 {
      replies.append(terminal.send(if rng.below(2) == 0 { "DELIVERY carla 0" } else { "DELIVERY" }))
    }
  }

  list = list_in(replies + terminal.show(held([0])))
  expect list[list.size - 1].starts_with("TOTAL ana ")
  expect grosses_in(list).sum() == grosses_in(list_after(levels + [0])).sum()
}

test "a closed delivery is followed like an open one, until weight goes on" (seed: Int) {
  var rng = random.new(seed)
  on = levels_of(draw_piles(edit rng, 41_000, 75_000), [])
  levels = on + [rng.between(5_000, on[on.size - 1] - 5_000)]
  var open = delivery_after(held(levels)), closed = delivery_after(held(levels))
  expect closed.send("DELIVERY beto 500") == ["WAITING beto"]

  stretches = draw_disturbance(edit rng, levels) + held([0])
  plain = open.show(stretches)
  rise = plain.find_where(line => line.starts_with("RETURNED") or line.starts_with("WITHDRAWN"))
  expected = match rise {
    some(at) => plain[..at] + ["ERROR not_clear"] + list_after(on + [0])
    none => plain
  }

  expect closed.show(stretches) == expected + ["READY beto"]
}

test "a mark waits even after ERROR not_clear, and its delivery can be closed in turn" {
  var terminal = delivery_after(held([70_000, 130_000, 70_000]))
  expect terminal.send("DELIVERY beto 700") == ["WAITING beto"]
  expect terminal.show(held([125_000, 190_000])) == ["ERROR not_clear"]
  expect terminal.send("9999999") == ["ERROR out_of_range"]
  expect terminal.send("DELIVERY carla 0") == ["WAITING carla"]
  expect terminal.show(brief([0])) == list_of([70_000, 60_000]) + ["READY carla"]
  expect terminal.show(held([55_000])) == ["ADDED gross=55000 net=55000"]
  expect terminal.send("DELIVERY dora 0") == ["ERROR busy"]
  _ = terminal.show(held([120_000, 55_000]))
  expect terminal.send("DELIVERY dora 0") == ["WAITING dora"]
  expect terminal.show(held([0])).last_items(2) == ["TOTAL carla sacks=2 net=120000", "READY dora"]
}

test "a brief lean on a closed delivery changes nothing" {
  var terminal = delivery_after(held([70_700, 179_600, 134_400]))
  _ = terminal.send("DELIVERY beto 700")
  expect terminal.show(brief([each(159_400, 179_600)]) + held([134_400, 70_700, 0]))
    == ["REMOVED gross=63700"] + list_of([70_700, 63_700, 45_200]) + ["READY beto"]
}

test "a malformed mark closes no delivery, and nor does a load's first mark" {
  var terminal = Terminal.new()
  _ = terminal.show(held([70_000, 130_000, 70_000]))
  expect terminal.send("DELIVERY ana 700") == ["READY ana"]
  expect terminal.send("DELIVERY beto") == ["ERROR bad_mark"]
  expect terminal.show(held([130_000])) == ["RETURNED gross=60000"]
  expect terminal.send("DELIVERY beto 700") == ["ERROR busy"]
}

test "a lighter sack that replaces the last one looks like unloading" {
  var terminal = delivery_after(held([70_000, 130_000, 70_000]))
  _ = terminal.send("DELIVERY beto 700")
  expect terminal.show(held([55_000, 0]))
    == ["REMOVED gross=15000"] + list_of([55_000, 15_000, 60_000]) + ["READY beto"]
}

// ## Lots

test "each load joins the lot, and gets its lines and a subtotal" {
  var terminal = new_lot()
  expect terminal.show(held([70_000, 0, 60_000, 0])) == [
    "ADDED gross=70000 net=69300",
    "LINE 1 sacks=1 gross=70000 tare=700 net=69300",
    "SUBTOTAL ana sacks=1 net=69300",
    "ADDED gross=60000 net=59300",
    "LINE 2 sacks=1 gross=60000 tare=700 net=59300",
    "SUBTOTAL ana sacks=2 net=128600",
  ]
  expect terminal.send("END") == list_of([70_000, 60_000])
  expect terminal.show(held([50_000, 0])) == ["ADDED gross=50000", "UNMARKED gross=50000"]
  for line in ["END", "REJECT x"] { expect terminal.send(line) == ["ERROR no_lot"] }
}

test "a lot can be ended or canceled only between its loads" {
  var terminal = new_lot()
  _ = terminal.show(held([70_000, 130_000, 70_000]))
  for line in ["DELIVERY beto 700", "END", "CANCEL"] {
    expect terminal.send(line) == ["ERROR busy"]
  }

  for line in ["END now", "CANCEL ana"] { expect terminal.send(line) == ["ERROR bad_edit"] }
  expect terminal.show(held([130_000])) == ["RETURNED gross=60000"]
  expect terminal.show(held([0]))
    == lines_of(1, [70_000, 60_000]) + ["SUBTOTAL ana sacks=2 net=128600"]
  expect terminal.send("LOT beto 500") == ["ERROR busy"]
  expect terminal.send("DELIVERY dora") == ["ERROR bad_mark"]
  expect terminal.send("CANCEL") == ["CANCELED ana"]
  expect terminal.send("LOT beto 500") == ["READY beto"]
  expect terminal.send("END") == ["TOTAL beto sacks=0 net=0"]
}

test "a lot's commands leave a plain delivery alone" {
  var terminal = delivery_after(held([70_000]))
  expect terminal.send(each("END", "CANCEL", "END now", "REJECT 1", "KEEP 1", "BAGS 1 1"))
    == ["ERROR no_lot"]
  expect terminal.show(held([0])) == list_of([70_000])
}

test "a lot's mark is replaced or canceled like any other, until it has a load" {
  var terminal = new_lot()
  expect terminal.send("LOT beto 500") == ["READY beto"]
  expect terminal.send("LOT carla") == ["ERROR bad_mark"]
  expect terminal.show(held([60_000, 0])) == ["ADDED gross=60000", "UNMARKED gross=60000"]

  _ = terminal.send("LOT dora 0")
  expect terminal.show(held([-400, 50_000])) == ["ZERO low", "ERROR below_zero"]
  expect terminal.send("LOT eva 0") == ["READY eva", "ZERO low"]
}

test "no mark disturbs a lot that has a load on or a line" {
  var terminal = new_lot()
  for grams in [70_000, 130_000, 70_000, 0] {
    _ = terminal.show(held([grams]))
    expect terminal.send(each("DELIVERY beto 500", "LOT beto 500")) == ["ERROR busy"]
    expect terminal.send("LOT beto") == ["ERROR bad_mark"]
  }

  expect terminal.show(held([50_000, 0])).last_items(2)
    == lines_of(3, [50_000]) + ["SUBTOTAL ana sacks=3 net=177900"]
}

test "a lot takes an unmarked load as it stands" {
  var terminal = Terminal.new()
  _ = terminal.show(held([70_000, 130_000, 70_000, 120_000]))
  expect terminal.send("LOT ana 700") == ["READY ana"]
  expect terminal.show(held([0]))
    == lines_of(1, [70_000, 50_000]) + ["SUBTOTAL ana sacks=2 net=118600"]
}

test "a lot can wait behind a closed delivery" {
  var terminal = new_lot()
  expect terminal.send("DELIVERY carla 700") == ["READY carla"]
  _ = terminal.show(held([70_000, 130_000, 70_000]))
  expect terminal.send("LOT beto 500") == ["WAITING beto"]
  expect terminal.send("END") == ["ERROR no_lot"]
  expect terminal.show(held([0])) == [
    "SACK gross=70000 tare=700 net=69300",
    "SACK gross=60000 tare=700 net=59300",
    "TOTAL carla sacks=2 net=128600",
    "READY beto",
  ]
  expect terminal.show(held([60_000, 0])) == [
    "ADDED gross=60000 net=59500",
    "LINE 1 sacks=1 gross=60000 tare=500 net=59500",
    "SUBTOTAL beto sacks=1 net=59500",
  ]
}

test "the zero point moves between the loads of a lot" {
  var terminal = new_lot()
  expect terminal.show(held([70_000, 200])).last_items(2)
    == lines_of(1, [70_000]) + ["SUBTOTAL ana sacks=1 net=69300"]
  expect terminal.show(held([60_200, -400])).last_items(3)
    == lines_of(2, [60_000]) + ["SUBTOTAL ana sacks=2 net=128600", "ZERO low"]
  expect terminal.show(held([50_000])) == ["ERROR below_zero"]
  expect terminal.send("END") == list_of([70_000, 60_000])
  expect terminal.show(held([0])) == ["ZERO ok"]
}

test "a lot's next load that starts too early withdraws nothing" {
  var terminal = new_lot()
  expect terminal.show(held([70_000, 130_000, 180_000, 130_000, 70_000])).last_items(2)
    == ["REMOVED gross=50000", "REMOVED gross=60000"]
  expect terminal.show(held([125_000, 55_000, 0, 55_000, 0]))
    == ["ERROR not_clear"] + lines_of(1, [70_000, 60_000, 50_000]) + [
      "SUBTOTAL ana sacks=3 net=177900",
      "ADDED gross=55000 net=54300",
      "LINE 4 sacks=1 gross=55000 tare=700 net=54300",
      "SUBTOTAL ana sacks=4 net=232200",
    ]
}

test "after ERROR not_clear a lot is still busy, and its piles stay piles" {
  var terminal = new_lot()
  _ = terminal.show(held([179_600, 134_400, 70_700]))
  expect terminal.show(held([100_000])) == ["ERROR not_clear"]
  expect terminal.send(each("DELIVERY beto 700", "LOT beto 700", "END", "CANCEL")) == ["ERROR busy"]
  expect terminal.show(held([179_600, 70_700, 0]))
    == ["LINE 1 sacks=3 gross=179600 tare=2100 net=177500", "SUBTOTAL ana sacks=3 net=177500"]
}

test "a lot's sack can be shifted, or put back with a brief lean" {
  var terminal = new_lot()
  _ = terminal.show(held([70_000, 130_000]) + brief([110_000]))
  expect terminal.show(held([130_300])) == ["RETURNED gross=20000", "ADJUSTED gross=300"]
  _ = terminal.show(held([190_300, 130_300, 70_000]))
  expect terminal.show(brief([110_000]) + held([190_300])) == ["RETURNED gross=120300"]
}

test "a lot's load is weighed like a delivery's, until sacks would be withdrawn" (seed: Int) {
  var rng = random.new(seed)
  levels = levels_of(draw_piles(edit rng, 41_000, 75_000), [])
  stretches = held(levels) + draw_disturbance(edit rng, levels)
  var plain = delivery_after([]), in_lot = new_lot(), mixed_list: List<Text>? = none
  for stretch in stretches {
    // What the delivery would list if it were closed now, and weight then went on.
    var closed = copy plain
    _ = closed.show(held([5_000]))
    _ = closed.send("DELIVERY beto 700")

    replies = plain.show([stretch])
    at = replies.find_where(line => line.starts_with("WITHDRAWN"))
    if mixed_list is not none {
      expect in_lot.show([stretch]).is_empty()
    } else if at is some(found) {
      expect in_lot.show([stretch]) == replies[..found] + ["ERROR not_clear"]
      mixed_list = list_in(closed.show(held([2_000_000, 0])))
    } else {
      expect in_lot.show([stretch]) == replies
    }
  }

  _ = in_lot.show(held([0]))
  expect in_lot.send("END") == (mixed_list else plain.show(held([0])))
}

test "a line can be rejected and brought back, with or without a load on" {
  var terminal = new_lot()
  expect terminal.show(held([70_700, 179_600, 134_400, 70_700, 0])).last_items(4)
    == lines_of(1, [70_700, 63_700, 45_200]) + ["SUBTOTAL ana sacks=3 net=177500"]
  for _ in 0..2 {
    expect terminal.send("REJECT 3")
      == ["REJECTED 3 gross=45200", "SUBTOTAL ana sacks=2 net=133000"]
  }

  expect terminal.send("BAGS 3 1") == ["ERROR bad_edit"]
  expect terminal.send("REJECT 1") == ["REJECTED 1 gross=70700", "SUBTOTAL ana sacks=1 net=63000"]
  _ = terminal.show(held([55_000]))
  for _ in 0..2 {
    expect terminal.send("KEEP 1") == lines_of(1, [70_700]) + ["SUBTOTAL ana sacks=2 net=133000"]
  }

  expect terminal.show(held([0])) == lines_of(4, [55_000]) + ["SUBTOTAL ana sacks=3 net=187300"]
  expect terminal.send("END") == list_of([70_700, 63_700, 55_000])
}

test "the buyer's count of bags outranks the program's" {
  var terminal = new_lot()
  expect terminal.show(held([120_000, 0, 82_000, 0])).filter(line => not line.starts_with("ADDED"))
    == [
      "LINE 1 sacks=2 gross=120000 tare=1400 net=118600",
      "SUBTOTAL ana sacks=2 net=118600",
      "LINE 2 sacks=2 gross=82000 tare=1400 net=80600",
      "SUBTOTAL ana sacks=4 net=199200",
    ]
  expect terminal.send("BAGS 1 4")
    == ["LINE 1 sacks=4 gross=120000 tare=2800 net=117200", "SUBTOTAL ana sacks=6 net=197800"]
  expect terminal.send("BAGS 2 1") == lines_of(2, [82_000]) + ["SUBTOTAL ana sacks=5 net=198500"]
  for line in ["BAGS 2 17", "BAGS 2 0", "BAGS 3 1", "REJECT 0", "KEEP", "END now"] {
    expect terminal.send(line) == ["ERROR bad_edit"]
  }

  expect terminal.send("END") == [
    "PILE sacks=4 gross=120000 tare=2800 net=117200",
    "SACK gross=82000 tare=700 net=81300",
    "TOTAL ana sacks=5 net=198500",
  ]
}

test "a rejected line keeps its count of bags, and a lot of rejected lines is still a lot" {
  var terminal = new_lot()
  _ = terminal.show(held([80_000, 0]))
  counted: List<Text> = [
    "LINE 1 sacks=16 gross=80000 tare=11200 net=68800",
    "SUBTOTAL ana sacks=16 net=68800",
  ]
  expect terminal.send("BAGS 1 16") == counted
  expect terminal.send("REJECT 1") == ["REJECTED 1 gross=80000", "SUBTOTAL ana sacks=0 net=0"]
  expect terminal.send("LOT beto 700") == ["ERROR busy"]
  expect terminal.send("KEEP 1") == counted
  _ = terminal.send("REJECT 1")
  expect terminal.send("END") == ["TOTAL ana sacks=0 net=0"]
}

test "a lot with a thousand lines, rejected or not, takes no more loads" {
  set_time_limit(120s)
  var terminal = new_lot()
  for _ in 0..999 { _ = terminal.show(held([50_000, 0])) }
  expect terminal.show(held([50_000, 0])).last_items(2)
    == lines_of(1000, [50_000]) + ["SUBTOTAL ana sacks=1000 net=49300000"]
  expect terminal.send("REJECT 7")
    == ["REJECTED 7 gross=50000", "SUBTOTAL ana sacks=999 net=49250700"]
  expect terminal.show(held([50_000, 110_000, 0])) == ["ERROR lot_full"]

  var low = copy terminal
  expect low.show(held([-400, 50_000])) == ["ZERO low", "ERROR below_zero"]

  // A refused load doesn't hold up the end, and isn't weighed for the next mark either.
  var refused = copy terminal
  expect refused.show(held([50_000])) == ["ERROR lot_full"]
  expect refused.send("LOT beto 700") == ["ERROR busy"]
  expect refused.send("CANCEL") == ["CANCELED ana"]
  expect refused.send("LOT beto 700") == ["READY beto"]
  expect refused.show(held([110_000, 0, 60_000])) == ["ADDED gross=60000 net=59300"]

  expect terminal.send("END") == list_of(List.filled(999, 50_000))
}

// ## The key that weighs now

test "a sack that's on and off in two seconds is paid for only if the key is pressed" {
  var terminal = delivery_after([])
  expect terminal.show(brief([70_000, 0, 70_000])) == []
  expect terminal.send("WEIGH") == ["ADDED gross=70000 net=69300", "HELD"]
  expect terminal.show(brief([0])) == list_of([70_000])
}

test "pressing the key again, or leaving the sack on, doesn't count it twice" {
  var terminal = delivery_after([])
  expect terminal.press_at([70_000]) == ["ADDED gross=70000 net=69300", "HELD"]
  expect terminal.send("WEIGH") == ["HELD"]
  expect terminal.show(held([70_000]) + brief([70_400])) == []
  expect terminal.send("WEIGH") == ["ADJUSTED gross=400", "HELD"]
  expect terminal.show(held([0])) == list_of([70_400])
}

test "small sacks that each get the key are listed separately" {
  var terminal = delivery_after([])
  expect terminal.press_at([30_000]) == ["ADDED gross=30000 net=29300", "HELD"]
  expect terminal.press_at([55_000]) == ["ADDED gross=25000 net=24300", "HELD"]
  expect terminal.press_at([75_000]) == ["ADDED gross=20000 net=19300", "HELD"]
  expect terminal.show(held([0])) == list_of([30_000, 25_000, 20_000])
}

test "one press counts the brief levels on the way up" {
  var terminal = delivery_after(brief([60_000, 125_000]))
  expect terminal.send("WEIGH")
    == ["ADDED gross=60000 net=59300", "ADDED gross=65000 net=64300", "HELD"]
  expect terminal.show(held([0])) == list_of([60_000, 65_000])
}

test "the key puts sacks back, or withdraws them" {
  var terminal = delivery_after(held([70_000, 130_000, 70_000]))
  expect terminal.press_at([130_000]) == ["RETURNED gross=60000", "HELD"]
  expect terminal.show(held([70_000])) == ["REMOVED gross=60000"]
  expect terminal.press_at([125_000])
    == ["WITHDRAWN gross=60000", "ADDED gross=55000 net=54300", "HELD"]
  expect terminal.show(held([0])) == list_of([70_000, 55_000])
}

test "the key weighs a lot's sacks, and withdraws none" {
  var terminal = delivery_after([])
  expect terminal.send("LOT ana 700") == ["READY ana"]
  expect terminal.press_at([70_000]) == ["ADDED gross=70000 net=69300", "HELD"]
  expect terminal.press_at([130_000]) == ["ADDED gross=60000 net=59300", "HELD"]
  expect terminal.show(brief([70_000])) == ["REMOVED gross=60000"]
  expect terminal.send("WEIGH") == ["HELD"]
  expect terminal.press_at([125_000]) == ["ERROR not_clear", "HELD"]
  expect terminal.show(brief([0]))
    == lines_of(1, [70_000, 60_000]) + ["SUBTOTAL ana sacks=2 net=128600"]
  expect terminal.press_at([55_000]) == ["ADDED gross=55000 net=54300", "HELD"]
  expect terminal.show(brief([0])) == lines_of(3, [55_000]) + ["SUBTOTAL ana sacks=3 net=182900"]
}

test "the key needs 5 kg above the zero point, and a scale that isn't low" {
  var terminal = delivery_after([])
  expect terminal.send("WEIGH") == ["ERROR no_weight"]
  expect terminal.press_at([3_000]) == ["ERROR no_weight"]
  expect terminal.show(held([200])) == []
  expect terminal.press_at([5_199]) == ["ERROR no_weight"]
  expect terminal.show(brief([70_200])) == []
  expect terminal.send("WEIGH now") == ["ERROR bad_edit"]
  expect terminal.send("WEIGH") == ["ADDED gross=70000 net=69300", "HELD"]
  expect terminal.show(held([-400])) == list_of([70_000]) + ["ZERO low"]
  expect terminal.press_at([50_000]) == ["ERROR below_zero", "HELD"]
}

test "a brief empty platform on the way up puts a low scale right, as it would for a held level" {
  var terminal = delivery_after(held([-10_000]))
  expect terminal.press_at([100, 78_100]) == ["ZERO ok", "ADDED gross=78000 net=77300", "HELD"]
}

test "WEIGH with more words gets the same error in a lot, and weighs nothing" {
  var terminal = new_lot()
  _ = terminal.show(brief([70_000]))
  expect terminal.send("WEIGH now") == ["ERROR bad_edit"]
  expect terminal.show(brief([0])) == []
  expect terminal.send("END") == list_of([])
}

test "the key works with no mark, from exactly 5 kg" {
  var terminal = Terminal.new()
  expect terminal.send("WEIGH") == ["ERROR no_weight"]
  expect terminal.press_at([4_999]) == ["ERROR no_weight"]
  expect terminal.press_at([5_000]) == ["ADDED gross=5000", "HELD"]
  expect terminal.show(brief([0])) == ["UNMARKED gross=5000"]
}

test "the key takes nothing from a scale that hasn't settled, then or later" {
  var terminal = delivery_after(each(held([0]), brief([60_000]), held([60_000])))
  _ = terminal.show([Stretch { grams: 130_000, count: each(1, 9) }])
  expect terminal.send("WEIGH") == ["ERROR no_weight"]
  expect terminal.show(brief([130_000])) == []
}

test "nor does it after a reading that's out of range" {
  var terminal = delivery_after(brief([70_000]))
  expect terminal.send("9999999") == ["ERROR out_of_range"]
  expect terminal.send("WEIGH") == ["ERROR no_weight"]
}

test "the key takes the median of the last second, and not the last reading" {
  var terminal = delivery_after(brief([69_990]))
  for grams in [70_040, 70_000, 70_020, 69_980, 70_080] {
    _ = terminal.show([Stretch { grams, count: 2 }])
  }

  expect terminal.send("WEIGH") == ["ADDED gross=70020 net=69320", "HELD"]
}

// ## Sacks of about 5 kg

test "a sack that wobbles around 5 kg gets one line" {
  var terminal = new_lot()
  expect terminal.show(held([5_010, 4_990, 5_010, 4_990, 5_010, 0]))
    == ["ADDED gross=5010 net=4310"] + lines_of(1, [5_010]) + ["SUBTOTAL ana sacks=1 net=4310"]
}

test "so does one that the key took, and one that's left when a heavier sack comes off" {
  var terminal = new_lot()
  expect terminal.press_at([5_010]) == ["ADDED gross=5010 net=4310", "HELD"]
  expect terminal.show(held([4_990, 5_010, 4_990, 5_010])) == []
  expect terminal.show(held([0])) == lines_of(1, [5_010]) + ["SUBTOTAL ana sacks=1 net=4310"]
  expect terminal.show(held([5_010, 75_010]))
    == ["ADDED gross=5010 net=4310", "ADDED gross=70000 net=69300"]
  expect terminal.show(held([4_990])) == ["REMOVED gross=70020"]
  expect terminal.show(held([5_010])) == []
  expect terminal.show(held([0]))
    == lines_of(2, [5_010, 70_000]) + ["SUBTOTAL ana sacks=3 net=77920"]
}

test "a sack that comes off a little under 5 kg is still listed" {
  var terminal = delivery_after(held([70_000, 75_010]))
  expect terminal.show(each(held([70_020]), brief([70_020]))) == ["REMOVED gross=4990"]
  expect terminal.show(held([0])) == list_of([70_000, 5_010])
  expect list_after_stretches(held([5_020]) + brief([40])) == list_of([5_020])
}

test "a sack stays one within 200 g of the weight that it was added with, or adjusted to" {
  levels: List<Int> = each([5_010, 4_810], [5_010, 5_200, 4_810], [5_300, 5_050, 4_850])
  var terminal = delivery_after(held(levels[..levels.size - 1]))
  expect terminal.show(held(levels.last_items(1))) == []
  expect terminal.show(brief([40])) == list_of([levels[levels.size - 2]])
  expect list_after([70_000, 75_010, 74_810, 0]) == list_of([70_000, 5_010])
}

test "any further from it, and under 5 kg, it's no longer one" {
  expect list_after([5_010, 4_809]) == list_of([5_010])
  expect list_after([70_000, 75_010, 74_809, 0]) == list_of([74_809])
}

test "once such a sack has come off, under 5 kg is a spill or a clear platform again" {
  var terminal = delivery_after(held([70_000, 75_010, 70_020]))
  expect terminal.show(held([65_100])) == []
  expect terminal.show(held([4_900])).last_items(2) == ["TOTAL ana sacks=2 net=73610", "ZERO high"]
}

test "one like it that comes out of a pile isn't taken for it" {
  expect list_after([5_010, 90_010, 84_980, 4_990, 5_010, 0]) == list_of([5_010, 79_970, 5_030])
}

test "such a sack can be put back, withdrawn, or left when another is withdrawn" {
  var terminal = delivery_after(held([70_000, 75_010, 135_010, 75_010, 70_020, 69_700]))
  expect terminal.show(held([74_690, 134_690]))
    == ["RETURNED gross=4990", "RETURNED gross=60320", "ADJUSTED gross=-320"]
  expect terminal.show(held([0])) == list_of([70_000, 5_010, 59_680])
  expect list_after([70_000, 75_010, 70_020, 130_020, 0]) == list_of([70_000, 60_020])
  expect list_after([5_010, 75_010, 4_990, 64_990, 0]) == list_of([5_010, 59_980])
}

test "such a sack that's left on keeps the next delivery waiting" {
  var terminal = delivery_after(held([5_010, 75_010, 4_990]))
  expect terminal.send("DELIVERY beto 700") == ["WAITING beto"]
  expect terminal.show(held([60_000, 4_990, 5_010])) == ["ERROR not_clear"]
  expect terminal.show(brief([20])) == list_of([5_010, 70_000]) + ["READY beto"]
}

test "what never reached 5 kg is no sack" {
  var terminal = delivery_after([])
  expect terminal.show(held([4_990, 0])) == ["ZERO high", "ZERO ok"]
  expect terminal.show(held([70_000, 74_990, 70_000]))[1..]
    == ["ADJUSTED gross=4990", "ADJUSTED gross=-4990"]
}

test "each sack that gets ADDED is listed once, however noise takes it under 5 kg" (
  is_lot: Bool,
  seed: Int,
) {
  var rng = random.new(seed), terminal = if is_lot { new_lot() } else { delivery_after([]) }
  sacks = List.filled_by(rng.between(1, 6), _ => {
    if rng.below(3) > 0 { rng.between(5_000, 5_060) } else { rng.between(41_000, 75_000) }
  })

  // A pile makes the list depend on the drops.
  piles = List.filled_by(rng.below(2), _ => List.filled_by(2, _ => rng.between(41_000, 75_000)))
  on = shuffled(edit rng, singly([sacks]) + piles)
  levels = levels_of(on, shuffled(edit rng, singly(on)))
  for at, level in levels[..levels.size - 1] {
    is_loading = at < on.size
    first = if is_loading { level } else { level + rng.between(-50, 50) }
    step = if rng.below(2) == 0 { terminal.press_at([first]) } else { terminal.show(held([first])) }
    expect step[0].starts_with(if is_loading { "ADDED" } else { "REMOVED" })
    for _ in 0..rng.below(4) {
      expect terminal.show(held([level + rng.between(-50, 50)])) == []
      expect terminal.send("WEIGH") == ["HELD"]
    }
  }

  replies = terminal.show(brief([rng.between(-50, 50)]))
  expect_just(if is_lot { terminal.send("END") } else { replies }, on)
}

// ## Deliveries on a noisy scale

type SackWeight = Int where 41_000 <= it <= 79_000
type Drift = Int where -200 <= it <= 200
type Nuisance = nothing | bump | brief_lean | swaying_lean | lean_through
data Turn { gross: SackWeight, nuisance: Nuisance, rests_first: Bool }
type Turns = List<Turn> where 1 <= it.size <= 12

// Puts `grams` on or takes it off, after the turn's nuisance or in the middle of it.
fn FakeScale.take_turn(edit self, turn: Turn, grams: Int) {
  match turn.nuisance {
    :nothing => {}
    :bump => @bump()
    :brief_lean => @lean_briefly()
    :swaying_lean => @lean_swaying()
    :lean_through => return @heave_leaning(grams)
  }

  if turn.rests_first { @rest(3) }
  @heave(grams)
}

// Expects one list, which has just these sacks in some order.
fn expect_sacks(scale: FakeScale, rate: Rate, sacks: [Int], error: Int) {
  var terminal = Terminal.new(rate), replies = terminal.send("DELIVERY ana 700")
  for grams in scale.readings { replies.append(terminal.send("{grams}")) }

  list = list_in(replies)
  expect list.find_where(line => line.starts_with("TOTAL")) == list.size - 1
  nets = list[..list.size - 1].map(line => field(line, "net")).sorted()
  expect nets.size == sacks.size
  for i, gross in sacks.sorted() { expect (nets[i] - (gross - 700)).abs() <= error }
  total = field(list[list.size - 1], "net")
  expect (total - (sacks.sum() - 700 * sacks.size)).abs() <= 2 * fake_scale.jitter
}

test "bumps, leaning and the order of unloading don't change the sacks" (
  turns: Turns,
  rate: Rate,
  drift: Drift,
  seed: Int,
) {
  var scale = FakeScale(rate, seed, drift), rng = random.new(seed)
  scale.rest(3)
  for turn in turns {
    scale.take_turn(turn, turn.gross)
    scale.rest(3)
  }

  var unloading = copy turns[..]
  rng.shuffle(edit unloading)
  for turn in unloading {
    scale.take_turn(turn, -turn.gross)
    scale.rest(1)
  }

  expect_sacks(scale, rate, turns.map(turn => turn.gross), error: 2 * fake_scale.jitter)
}

test "a lean that runs into a pile on a noisy scale changes no sack that comes off singly" (
  piles: Turns,
  rate: Rate,
  seed: Int,
) {
  var scale = FakeScale(rate, seed, 0), rng = random.new(seed), sacks = List<Int>()
  scale.rest(3)
  for turn in piles {
    together = [turn.gross, rng.between(41_000, 79_000)]
    scale.take_turn(turn, together.sum())
    scale.rest(3)
    sacks.extend(together)
  }

  rng.shuffle(edit sacks)
  for gross in sacks {
    scale.heave(-gross)
    scale.rest(3)
  }

  expect_sacks(scale, rate, sacks, error: 4 * fake_scale.jitter)
}

test "sacks that are thrown on in twos and taken off singly each get their weight" (seed: Int) {
  for round in 0..20 {
    var scale = FakeScale(10, seed, 0), rng = random.stream(seed, round), sacks = List<Int>()
    scale.rest(3)
    for _ in 0..rng.between(1, 4) {
      together = List.filled_by(rng.between(1, 2), _ => rng.between(41_000, 79_000))
      scale.heave(together.sum())
      scale.rest(3)
      sacks.extend(together)
    }

    rng.shuffle(edit sacks)
    for gross in sacks {
      scale.heave(-gross)
      scale.rest(1)
    }

    expect_sacks(scale, 10, sacks, error: 4 * fake_scale.jitter)
  }
}

// ## Any readings at all

type Kilograms = Int where -10 <= it <= 300
type Offset = Int where -300 <= it <= 300
type Action = mark(Bag) | hold(Kilograms, Offset) | pause(Kilograms, Offset) | clear(Offset)

test "the printed total adds up, and is never more than was on the platform" (
  actions: List<Action>,
) {
  var terminal = Terminal.new(5), highest = 0, listed_net = 0, listed_gross = 0
  for action in actions + [:clear(0)] {
    (sent, count) = match action {
      :mark(bag) => ("DELIVERY ana {bag}", 1)
      :hold(kilograms, grams) => ("{kilograms * 1000 + grams}", 15)
      :pause(kilograms, grams) => ("{kilograms * 1000 + grams}", 5)
      :clear(grams) => ("{grams}", 15)
    }

    if sent.to_int() is some(grams) { highest = max(highest, grams) }
    for line in terminal.send(sent, count) {
      if line.starts_with("SACK") or line.starts_with("PILE") {
        expect field(line, "net") == field(line, "gross") - field(line, "tare")
        listed_net += field(line, "net")
        listed_gross += field(line, "gross")
      } else if line.starts_with("TOTAL") {
        expect field(line, "net") == listed_net
        expect listed_gross <= highest + 250
        highest = 0
        listed_net = 0
        listed_gross = 0
      }
    }
  }
}

// ## Lots against a plain model

// With so few numbers, a correction often names a line that's there.
type Few = Int where 0 <= it <= 4

type Deed =
  | start(Bag)
  | mistype
  | put(Few)
  | lift
  | reject(Few)
  | keep(Few)
  | bags(Few, Few)
  | end
  | cancel

// The ticket's rules for lots, for loads that are lifted off all at once.
type ModelLot {
  bag: Int? = none,
  on: List<Int> = [],
  grosses: List<Int> = [],
  counts: List<Int> = [],
  rejected: Set<Int> = Set(),
}

fn ModelLot.weights(self, at: Int, bag: Int) -> Text {
  tare = @counts[at] * bag
  "gross={@grosses[at]} tare={tare} net={@grosses[at] - tare}"
}

fn ModelLot.line(self, at: Int, bag: Int) -> Text {
  "LINE {at + 1} sacks={@counts[at]} {@weights(at, bag)}"
}

fn ModelLot.total(self, bag: Int) -> Text {
  var sacks = 0, gross = 0
  for at, count in @counts {
    if @rejected.has(at) { continue }
    sacks += count
    gross += @grosses[at]
  }

  "TOTAL ana sacks={sacks} net={gross - sacks * bag}"
}

fn ModelLot.mark(edit self, bag: Int?) -> List<Text> {
  is_busy = @bag is not none and @on.size + @grosses.size > 0
  if not is_busy { @bag = bag }
  [if bag is none { "ERROR bad_mark" } else if is_busy { "ERROR busy" } else { "READY ana" }]
}

fn ModelLot.lift(edit self) -> List<Text> {
  load = replace(edit @on, [])
  if load.is_empty() { return [] }
  bag = @bag else return ["UNMARKED gross={load.sum()}"]
  var replies = List<Text>()
  for gross in load {
    @grosses.push(gross)
    @counts.push(if gross > 80_000 { 2 } else { 1 })
    replies.push(@line(@grosses.size - 1, bag))
  }

  replies + ["SUB{@total(bag)}"]
}

fn ModelLot.correct(edit self, number: Int, is_rejected: Bool, count: Int?) -> List<Text> {
  bag = @bag else return ["ERROR no_lot"]
  at = number - 1
  gross = @grosses.get(at) else return ["ERROR bad_edit"]
  if count is some(sacks) {
    if @rejected.has(at) or sacks < 1 or sacks * 5_000 > gross { return ["ERROR bad_edit"] }
    @counts[at] = sacks
  }

  if is_rejected { @rejected.add(at) } else { @rejected.swap_remove(at) }
  reply = if is_rejected { "REJECTED {number} gross={gross}" } else { @line(at, bag) }
  [reply, "SUB{@total(bag)}"]
}

fn ModelLot.finish(edit self, is_paid: Bool) -> List<Text> {
  bag = @bag else return ["ERROR no_lot"]
  if not @on.is_empty() { return ["ERROR busy"] }
  var list = List<Text>()
  for at, count in @counts {
    kind = if count == 1 { "SACK" } else { "PILE sacks={count}" }
    if not @rejected.has(at) { list.push("{kind} {@weights(at, bag)}") }
  }

  list.push(@total(bag))
  self = ModelLot {}
  if is_paid { list } else { ["CANCELED ana"] }
}

test "a lot agrees with a plain model, whatever the buyer does" (deeds: List<Deed>) {
  var terminal = new_lot(), model = ModelLot { bag: 700 }
  for deed in [Deed.put(1), :put(4), :lift] + deeds + [:lift, :end] {
    match deed {
      :start(bag) => expect terminal.send("LOT ana {bag}") == model.mark(bag)
      :mistype => expect terminal.send("LOT ana") == model.mark(none)
      :put(which) => if model.on.size < 20 {
        model.on.push([5_000, 14_999, 15_000, 80_000, 80_001][which])
        expect terminal.show(held([model.on.sum()])) is [added] and added.starts_with("ADDED")
      }
      :lift => expect terminal.show(held([0])) == model.lift()
      :reject(n) => expect terminal.send("REJECT {n}") == model.correct(n, true, none)
      :keep(n) => expect terminal.send("KEEP {n}") == model.correct(n, false, none)
      :bags(n, count) => expect terminal.send("BAGS {n} {count}") == model.correct(n, false, count)
      :end => expect terminal.send("END") == model.finish(is_paid: true)
      :cancel => expect terminal.send("CANCEL") == model.finish(is_paid: false)
    }
  }
}

test "whatever the scale shows, no load of a lot is more than was on it, or is lost" (
  actions: List<Action>,
) {
  var terminal = new_lot(), highest = 0, nets = List<Int>()
  for action in actions + [:clear(0)] {
    stretches = match action {
      :mark(_) => List<Stretch>()
      :hold(kilograms, grams) => held([kilograms * 1000 + grams])
      :pause(kilograms, grams) => brief([kilograms * 1000 + grams])
      :clear(grams) => held([grams])
    }

    var load = 0
    for stretch in stretches { highest = max(highest, stretch.grams) }
    for line in terminal.show(stretches) {
      expect not line.starts_with("WITHDRAWN")
      if line.starts_with("LINE") {
        nets.push(field(line, "net"))
        load += field(line, "gross")
        expect line.starts_with("LINE {nets.size} ")
      } else if line.starts_with("SUBTOTAL") {
        expect field(line, "net") == nets.sum() and load <= highest + 250
        highest = 0
      }
    }
  }

  expect terminal.send("END").map(line => field(line, "net")) == nets + [nets.sum()]
}

// ## The key against a porter who waits

// Draws the next level. Two levels are equal or more than the noise apart, so a level has settled
// just when its own readings have lasted a second.
fn draw_level(edit rng: random.Rng, earlier: [Int]) -> Int {
  last = earlier[earlier.size - 1]
  match rng.below(6) {
    0 => 125 * rng.between(-3, 3) + 5_000 * rng.below(2)
    1 => earlier[rng.below(earlier.size)] + 125 * rng.between(-2, 2)
    2 => last + 125 * rng.between(-41, 41)
    3 => max(last - 125 * rng.between(40, 640), 0)
    else => min(last + 125 * rng.between(40, 960), 1_500_000)
  }
}

// Under 5 kg, a level shows a sack only if holding it wouldn't end the load that's on.
fn shows_sack(terminal: Terminal, grams: Int, rate: Rate) -> Bool {
  if grams - terminal.counter.desk.zero.grams >= 5_000 { return true }
  var waited = copy terminal
  _ = waited.show([Stretch { grams, count: 3 * rate }])
  waited.counter.desk.platform is :loaded(_)
}

test "a press gets what holding the level would have, and so does all that follows" (
  rate: Rate,
  seed: Int,
) {
  var rng = random.new(seed), keyed = Terminal.new(rate), patient = Terminal.new(rate)
  var levels: List<Int> = [0], lasted = 0
  lines = ["DELIVERY ana 700", "LOT beto 500", "DELIVERY", "END", "WEIGH now", "9999999"]
  for _ in 0..40 {
    grams = draw_level(edit rng, levels)
    count = rng.between(1, 4 * rate)
    lasted = count + if grams == levels[levels.size - 1] { lasted } else { 0 }
    levels.push(grams)
    expect keyed.show([Stretch { grams, count }]) == patient.show([Stretch { grams, count }])

    if rng.below(3) == 0 {
      line = lines[rng.below(lines.size)]
      if line == "9999999" { lasted = 0 }
      expect keyed.send(line)
        == if line == "WEIGH now" { ["ERROR bad_edit"] } else { patient.send(line) }
    }

    for _ in 0..rng.below(3) {
      if lasted < rate or not shows_sack(patient, grams, rate) {
        expect keyed.send("WEIGH") == ["ERROR no_weight"]
      } else {
        wait = max(3 * rate - lasted, 0)
        lasted += wait
        expect keyed.send("WEIGH") == patient.show([Stretch { grams, count: wait }]) + ["HELD"]
      }
    }
  }

  cleared = [Stretch { grams: 0, count: 3 * rate }]
  expect keyed.show(cleared) + keyed.send("END") == patient.show(cleared) + patient.send("END")
}

test "a key that's pressed at every reading of a noisy scale counts each sack once" (
  rate: Rate,
  drift: Drift,
  seed: Int,
) {
  var scale = FakeScale(rate, seed, drift), rng = random.new(seed)
  sacks = List.filled_by(rng.between(1, 6), _ => rng.between(6_000, 79_000))
  var off = sacks.map(gross => -gross)
  rng.shuffle(edit off)
  scale.rest(3)
  for grams in sacks + off {
    scale.bump()
    scale.heave(grams)
    scale.rest(rng.between(1, 4))
  }

  var terminal = Terminal.new(rate), replies = terminal.send("DELIVERY ana 700")
  for grams in scale.readings {
    replies.append(terminal.send("{grams}") + terminal.send("WEIGH"))
  }

  expect replies.count(line => line.starts_with("ADDED")) == sacks.size
  expect_just(list_in(replies), [sacks])
}
