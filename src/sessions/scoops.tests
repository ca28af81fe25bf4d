// Coffee that's scooped in or out, spills, or lies on an unswept platform.
import random
import ./drawing { draw_piles, levels_of, shuffled, singly }
import ./driving { Stretch, brief, delivery_after, held, list_after, list_after_stretches }
import ./lists { expect_nearly, grosses_in, list_of, sack_and_pair }

// Puts a scoop into or out of any of the sacks, which stays within 80 kg.
fn scoop_any(edit rng: random.Rng, edit sacks: List<Int>) {
  at = rng.below(sacks.size)
  grams = rng.between(300, 4_500)
  sacks[at] += if sacks[at] + grams <= 80_000 and rng.below(2) == 0 { grams } else { -grams }
}

// Draws single sacks and piles. Many weigh as much as two others, or as one another.
fn draw_entries(edit rng: random.Rng, count: Size) -> List<Int> {
  List.filled_by(count, _ => match rng.below(4) {
    0 => 5_000 * rng.between(4, 14)
    1 => rng.between(90_000, 210_000)
    else => rng.between(20_000, 70_000)
  })
}

test "a scoop into a lower sack doesn't make the top one a pile" {
  off = each(held([63_000, 0]), held([78_000, 0]), held([0]))
  expect list_after_stretches(held([60_000, 138_000, 141_000]) + off) == list_of([63_000, 78_000])
}

test "a scoop into a lower sack stays with it when the top one is withdrawn" {
  var terminal = delivery_after(held([60_000, 138_000]))
  expect terminal.show(held([141_000])) == ["ADJUSTED gross=3000"]
  expect terminal.show(held([63_000])) == ["REMOVED gross=78000"]
  expect terminal.show(held([113_000])) == ["WITHDRAWN gross=78000", "ADDED gross=50000 net=49300"]
  expect terminal.show(held([0])) == list_of([63_000, 50_000])
}

test "trimming a lower sack to under 80 kg doesn't save its second bag" {
  var terminal = delivery_after(held([81_000, 141_000]))
  expect terminal.show(held([139_000])) == ["ADJUSTED gross=-2000"]
  expect terminal.show(held([79_000])) == ["REMOVED gross=60000"]
  expect terminal.show(held([0])) == [
    "PILE sacks=2 gross=81000 tare=1400 net=79600",
    "SACK gross=58000 tare=700 net=57300",
    "TOTAL ana sacks=3 net=136900",
  ]
}

test "a scoop into or out of any sack changes no line but by its weight" (seed: Int) {
  var rng = random.new(seed)
  for (lightest, heaviest) in [(41_000, 80_000), (72_000, 80_000)] {
    piles = draw_piles(edit rng, lightest, heaviest)
    var sacks = piles.flat_map(pile => pile)
    one_by_one = levels_of(singly(piles), [])
    scoop_any(edit rng, edit sacks)
    off = levels_of([copy sacks], shuffled(edit rng, singly([copy sacks])))
    expect_nearly(list_after(levels_of(piles, []) + off), sacks)
    expect_nearly(list_after(one_by_one + off), sacks)
    expect_nearly(list_after(one_by_one + [sacks.sum(), 0]), sacks)
  }
}

test "a spill as a sack is withdrawn doesn't cut it out of a heavier one" {
  // The sack of 69.8 kg is withdrawn, 500 g falls off, and one of 54 kg goes on.
  on: List<Int> = [77_900, 147_700, 202_200, 132_400, 131_900, 185_900]
  expect list_after(on + [108_000, 54_000, 0]) == list_of([54_000, 54_000, 77_900])
  expect grosses_in(list_after(on + [0])).all(gross => gross >= 54_000)
}

test "a scoop before or during a withdrawal makes up no sack" (seed: Int) {
  var rng = random.new(seed)
  for is_before in [true, false] {
    for most in [1, 3] {
      piles = List.filled_by(rng.between(3, 6), _ => {
        List.filled_by(rng.between(1, most), _ => rng.between(41_000, 75_000))
      })

      var sacks = piles.flat_map(pile => pile), levels = levels_of(piles, [])
      if is_before { scoop_any(edit rng, edit sacks) }
      levels.push(sacks.sum())
      sacks.remove(rng.below(sacks.size))
      levels.push(sacks.sum())
      if not is_before { scoop_any(edit rng, edit sacks) }
      levels.push(sacks.sum())
      sacks.push(rng.between(41_000, 75_000))
      off = levels_of([copy sacks], shuffled(edit rng, singly([copy sacks])))
      expect_nearly(list_after(levels + off), sacks)

      // If they come off together, no line is lighter than a sack that was there.
      lightest = grosses_in(list_after(levels + [sacks.sum(), 0]))[0]
      if most == 1 { expect sacks.any(gross => gross - 5_000 < lightest) }
    }
  }
}

test "a spill just after a nearly full sack comes off doesn't stop piles being separated" {
  list = list_after([130_000, 209_000, 285_000, 206_000, 204_000, 150_000, 76_000, 0])
  expect list == list_of([76_000, 74_000, 56_000, 79_000])
}

test "a spill just after a nearly full sack comes off cuts no made-up sack out of a pile" {
  list = list_after([62_600, 192_900, 272_200, 192_600, 189_800, 139_200, 59_900, 0])
  expect list == list_of([59_900, 79_300, 53_400, 79_600])
}

test "a spill at any point as piles come off singly changes no line but by its weight" (seed: Int) {
  var rng = random.new(seed)
  for (lightest, heaviest) in [(41_000, 80_000), (72_000, 80_000)] {
    piles = draw_piles(edit rng, lightest, heaviest)
    off = shuffled(edit rng, singly(piles))
    levels = levels_of(piles, off)

    // It spills from the sack at `from`, when those before `gone` have come off.
    gone = rng.between(1, off.size - 1)
    from = rng.between(gone, off.size - 1)
    spill = rng.between(300, 4_500)
    (first, last) = (piles.size + gone - 1, piles.size + from - 1)
    spilled = levels[first..last + 1].map(grams => grams - spill)
    list = list_after(levels[..first + 1] + spilled + levels[last + 1..])
    expect_nearly(list, off.flat_map(group => group))
  }
}

test "a scoop, a spill or an unswept platform doesn't list a sack again out of a pile" {
  expect list_after([50_000, 190_000, 191_000, 140_000, 0]) == sack_and_pair(50_000, 141_000)
  expect list_after([50_000, 190_000, 50_000, 49_000, 0]) == sack_and_pair(50_000, 140_000)
  expect list_after([400, 50_400, 190_400, 140_400, 400]) == sack_and_pair(50_400, 140_000)
}

test "a scoop or an unswept platform doesn't halve a sack that weighs as much as two others" {
  expect list_after([60_000, 85_000, 120_000, 121_000, 86_000, 61_000, 0])
    == list_of([60_000, 25_000, 36_000])
  expect list_after([700, 62_300, 76_300, 123_600, 62_000, 14_700, 700])
    == list_of([62_300, 14_000, 47_300])
}

test "coffee that's moved between sacks, leaks slowly or stays on the platform cuts no pile" {
  expect list_after([50_000, 190_000, 189_000, 190_000, 139_000, 0])
    == sack_and_pair(50_000, 140_000)
  expect list_after([50_000, 190_000, 50_000, 49_910, 49_820, 49_730, 49_640, 0])
    == sack_and_pair(50_000, 140_000)
  expect list_after([50_000, 190_000, 140_500, 500]) == sack_and_pair(50_000, 140_000)
}

test "a scoop cuts no pile in a load that's leaned on as it goes on and comes off" {
  on = held([50_000]) + brief([70_000]) + held([190_000, 191_000])
  expect list_after_stretches(on + held([140_000]) + brief([30_000]) + held([0]))
    == sack_and_pair(50_000, 141_000)
}

test "a scoop that was taken to have emptied a small top sack cuts no pile" {
  expect list_after([50_000, 190_000, 196_000, 193_000, 187_000, 47_000, 0])
    == sack_and_pair(47_000, 140_000)[..2] + [list_of([6_000])[0], "TOTAL ana sacks=4 net=190200"]
}

test "two scoops that were each taken to have emptied a small top sack cut no pile" {
  on: List<Int> = [50_000, 190_000, 196_000, 193_000, 200_000, 196_000]
  expect grosses_in(list_after(on + [190_000, 183_000, 140_000, 0]))
    == [6_000, 7_000, 43_000, 140_000]
}

test "a scoop excuses only the differences that it could have made" {
  // The scoop of 3 kg goes into a sack that comes off with another.
  expect list_after([130_000, 192_000, 259_000, 262_000, 202_000, 132_000, 0])
    == list_of([70_000, 60_000, 62_000, 70_000])
}

test "a sack that noise tipped over 80 kg has one bag, after a scoop into another" {
  expect list_after([80_040, 140_000, 141_000, 79_960, 0]) == list_of([79_960, 61_040])
}

test "drops that are only near the entries aren't taken for them, with no scoop" {
  expect list_after([130_000, 192_000, 259_000, 199_000, 129_000, 0])
    == list_of([70_000, 60_000, 62_000, 67_000])
  on = held([29_000]) + brief([125_000]) + held([152_000])
  expect list_after_stretches(on + held([86_000]) + brief([59_000]) + held([0]))
    == sack_and_pair(29_000, 96_000)[..2] + [list_of([27_000])[0], "TOTAL ana sacks=4 net=149200"]
}

test "entries that each come off whole are the list, whatever was scooped or lay there" (
  seed: Int,
) {
  var rng = random.new(seed)
  for _ in 0..10 {
    lying = rng.below(2) * rng.between(400, 2_000)
    var on = List<Int>(), up: List<Int> = [lying]
    for gross in draw_entries(edit rng, rng.between(2, 8)) {
      on.push(gross)
      up.push(lying + on.sum() + rng.between(-50, 50))
      if rng.below(4) > 0 { continue }
      on[rng.below(on.size)] += rng.between(-2_000, 2_000)
      up.push(lying + on.sum() + rng.between(-50, 50))
    }

    var down = List<Stretch>()
    rng.shuffle(edit on)
    while on.size > 1 {
      on.pop()
      level = lying + on.sum() + rng.between(-50, 50)
      down.append(if rng.below(3) == 0 { brief([level]) } else { held([level]) })
      if rng.below(4) > 0 { continue }
      on[rng.below(on.size)] += rng.between(-4_000, 2_000)
      down.append(held([lying + on.sum() + rng.between(-50, 50)]))
    }

    // What lay there may go with the last entry, or that may leave more behind.
    left = held([[lying, 0, lying + rng.between(300, 2_000)][rng.below(3)]])
    expect list_after_stretches(held(up) + down + left) == list_after_stretches(held(up) + left)
  }
}
