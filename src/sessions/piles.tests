// Sacks that go on together, and how they're listed as they come off or are withdrawn.
import random
import ./drawing { draw_piles, levels_of, shuffled, singly, unlike_sacks }
import ./driving { list_after, play }
import ./lists { expect_just, field, grosses_in, list_of }

// No two sets of these weigh within 2 kg of each other, so a weight shows which sacks it's of. And
// no two of them are light enough together to pass for one.
const telltale_sacks: List<Int> = [33_800, 52_800, 62_700, 68_700, 71_500, 74_400]

fn in_any_groups(edit rng: random.Rng, sacks: [Int]) -> List<List<Int>> {
  var groups = List.filled(rng.between(2, 6), List<Int>())
  for gross in sacks { groups[rng.below(groups.size)].push(gross) }
  groups.filter(group => not group.is_empty())
}

// Finds the sacks that add up to `grams`.
fn sacks_in(grams: Int, sacks: [Int]) -> List<Int>? {
  if grams == 0 { return [] }
  first = try sacks.first()
  if sacks_in(grams - first, sacks[1..]) is some(others) { return others + [first] }
  sacks_in(grams, sacks[1..])
}

// Expects each line to be of real sacks, with each sack in one line and no bag too many.
fn expect_nothing_made_up(list: [Text], sacks: [Int]) {
  var listed = List<Int>()
  for gross in grosses_in(list) {
    found = sacks_in(gross, sacks)
    expect found is not none
    listed.extend(found else [])
  }

  expect listed.sorted() == sacks.sorted()
  expect field(list[list.size - 1], "sacks") <= sacks.size
}

test "piles that come off one sack at a time are listed as those sacks" {
  expect list_after([196_300, 320_000, 249_000, 194_300, 123_700, 66_100, 0])
    == list_of([66_100, 57_600, 70_600, 54_700, 71_000])
  expect list_after([135_100, 279_000, 225_700, 183_900, 143_900, 70_000, 0])
    == list_of([70_000, 73_900, 40_000, 41_800, 53_300])
}

test "nine full sacks that went on in threes are nine sacks" {
  up: List<Int> = [210_600, 423_800, 633_900]
  down: List<Int> = [562_000, 491_300, 422_000, 352_500, 282_500, 211_900, 142_700, 71_600, 0]
  expect list_after(up + down)
    == list_of([71_600, 71_100, 69_200, 70_600, 70_000, 69_500, 69_300, 70_700, 71_900])
}

test "piles among single sacks are listed as the sacks that came off" {
  up: List<Int> = [104_000, 227_200, 364_800, 390_500, 449_200]
  down: List<Int> = [391_100, 319_600, 270_900, 196_400, 130_300, 71_600, 25_700, 0]
  expect list_after(up + down)
    == list_of([25_700, 45_900, 58_700, 66_100, 74_500, 48_700, 71_500, 58_100])
}

test "two small sacks that went on separately and come off together are still two" {
  levels = [130_000, 270_000, 300_000, 335_000, 270_000, 208_000, 140_000, 71_000, 0]
  expect list_after(levels).sorted()
    == list_of([68_000, 62_000, 71_000, 69_000, 30_000, 35_000]).sorted()
}

test "piles that come off in other groups give no sack that wasn't there" {
  list = list_after([150_200, 267_100, 300_900, 204_300, 150_200, 0])
  expect not grosses_in(list).has(20_300)
  expect list.last() == "TOTAL ana sacks=5 net=297400"
}

test "a sack is taken out of the only pile that it could have come from" {
  expect list_after([133_900, 193_900, 130_700, 0]) == list_of([70_700, 63_200, 60_000])
}

test "a sack that's withdrawn from one of two piles leaves no made-up sack behind" {
  up: List<Int> = [196_300, 320_000, 249_000, 309_000]
  expect play(["DELIVERY ana 700", "196300", "320000", "249000", "309000"])
    .ends_with("REMOVED gross=71000\nWITHDRAWN gross=71000\nADDED gross=60000 net=59300")
  expect list_after(up + [0]) == [
    "PILE sacks=4 gross=249000 tare=2800 net=246200",
    "SACK gross=60000 tare=700 net=59300",
    "TOTAL ana sacks=5 net=305500",
  ]
  expect list_after(up + [249_000, 194_300, 123_700, 66_100, 0])
    == list_of([66_100, 57_600, 70_600, 54_700, 60_000])
}

test "a sack that's withdrawn from a light pile isn't taken out of a single sack" {
  levels = [54_100, 64_600, 129_300, 117_800, 163_800, 121_200, 110_700, 46_000, 0]
  expect list_after(levels) == list_of([46_000, 64_700, 10_500, 42_600])
}

test "a sack that's withdrawn from a light pile isn't taken out of a heavy one" {
  levels = [74_500, 151_200, 295_200, 219_400, 160_200, 225_400, 150_900, 85_700, 68_200, 0]
  expect list_after(levels) == list_of([68_200, 17_500, 65_200, 74_500])
}

test "sacks that were weighed separately stay so when a sack is withdrawn from a pile" {
  expect list_after([52_000, 107_000, 160_000, 270_000, 225_000, 285_000, 0])
    == list_of([52_000, 55_000, 53_000, 65_000, 60_000])
}

test "any single sacks stay on the list when any sack is withdrawn from a pile" (seed: Int) {
  var rng = random.new(seed)
  for _ in 0..10 {
    sacks = unlike_sacks(edit rng)
    (withdrawn, partner, next) = (sacks[0], sacks[1], sacks[2])
    singles = singly([copy sacks[3..rng.between(4, 12)]])
    before = levels_of(shuffled(edit rng, singles + [[withdrawn, partner]]), [[withdrawn]])
    list = list_after(before + [before[before.size - 1] + next, 0])
    expect_just(list, singles + [[partner, next]])
  }
}

test "any piles that come off singly, in any order, are listed as just their sacks" (seed: Int) {
  var rng = random.new(seed)
  for (lightest, heaviest) in [
    (40_000, 78_000),
    (5_100, 79_900),
    (5_100, 30_000),
    (69_000, 71_000),
  ] {
    piles = draw_piles(edit rng, lightest, heaviest)
    levels = levels_of(piles, shuffled(edit rng, singly(piles)))
    expect_just(list_after(levels.map(grams => grams + rng.between(-50, 50))), piles)
  }
}

test "small sacks that come off together stay separate among any piles" (seed: Int) {
  var rng = random.new(seed)
  piles = draw_piles(edit rng, 40_000, 78_000)
  count = rng.between(2, 3)
  small = [List.filled_by(count, _ => rng.between(5_000, 78_000 / count))]
  on = shuffled(edit rng, piles + singly(small))
  off = shuffled(edit rng, singly(piles) + small)
  expect_just(list_after(levels_of(on, off)), on)
}

test "noise doesn't make two of a sack that came off with another" {
  expect list_after([39_000, 99_040, 128_460, 159_020, 128_460, 98_980, 0])
    == list_of([39_000, 60_040, 29_420, 30_560])
}

test "however sacks are grouped going on and coming off, each line is of real sacks" (seed: Int) {
  var rng = random.new(seed)
  for _ in 0..10 {
    on = in_any_groups(edit rng, telltale_sacks)
    off = in_any_groups(edit rng, telltale_sacks)
    expect_nothing_made_up(list_after(levels_of(on, off)), telltale_sacks)
  }
}

test "whatever is withdrawn, each line is of real sacks that stayed on" (seed: Int) {
  var rng = random.new(seed)
  for _ in 0..10 {
    var sacks = copy telltale_sacks
    rng.shuffle(edit sacks)
    count = rng.between(1, 2)
    withdrawn = in_any_groups(edit rng, sacks[..count])
    kept = sacks[count..]

    // The last sack goes on after the others are withdrawn.
    before = levels_of(in_any_groups(edit rng, sacks[..5]), withdrawn)
    in_groups = levels_of([copy kept], in_any_groups(edit rng, kept))
    expect_nothing_made_up(list_after(before + in_groups), kept)
    one_at_a_time = levels_of([copy kept], shuffled(edit rng, singly([copy kept])))
    expect_just(list_after(before + one_at_a_time), [copy kept])
  }
}
