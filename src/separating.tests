import random
import ./unloading { stops_at }

// The list for these entries, if they come down by these levels and then the platform clears.
fn list_for(sacks: [Gross], levels: [Gross], is_held: Bool = false) -> List<Gross> {
  entries = sacks.map(gross => Entry { gross, basis: :weighed })
  listed(entries, stops_at(sacks.sum(), levels, is_held), Scoops.new(lying: 0))
}

test "sacks that went on together are separated as they come off" {
  expect list_for([132_000], [70_000]) == [70_000, 62_000]
  expect list_for([177_000, 50_000], [177_000, 132_000, 70_000]) == [70_000, 62_000, 45_000, 50_000]
}

test "a sack is taken from the pile whose other sack comes off later" {
  expect list_for([130_000, 127_000], [197_000, 134_000, 64_000])
    == [64_000, 70_000, 63_000, 60_000]
  expect list_for([62_000, 70_000], [102_000, 32_000], is_held: true) == [32_000, 70_000, 30_000]
}

test "what could be one sack is separated only by a level that's held" {
  expect list_for([70_000], [30_000]) == [70_000]
  expect list_for([70_000], [30_000], is_held: true) == [30_000, 40_000]
}

test "a lean as a pile comes off doesn't make a third sack" {
  expect list_for([132_000], [85_000, 70_000]) == [70_000, 62_000]
}

test "a sack from a pile isn't mistaken for a single one that weighs nearly the same" {
  sacks: List<Gross> = [103_214, 45_193, 48_497]
  expected: List<Gross> = [45_091, 45_193, 48_497, 58_123]
  expect list_for(sacks, [151_813, 93_690, 48_497]).sorted() == expected
  expect list_for(sacks, [151_813, 106_620, 48_497]).sorted() == expected
}

test "piles that weigh nearly the same aren't mixed up" {
  sacks: List<Gross> = [123_878, 125_087, 133_754]
  levels: List<Gross> = [313_913, 249_103, 194_031, 129_688, 69_411]
  expect list_for(sacks, levels) == [69_411, 60_277, 64_343, 55_072, 64_810, 68_806]
}

test "a pile is separated even if the other sacks come off together" {
  expect list_for([130_000, 127_000, 45_000, 48_000], [290_000, 220_000])
    == [70_000, 60_000, 127_000, 45_000, 48_000]
}

test "sacks that may all have come off singly did, though two small entries weigh as much as one" {
  levels: List<Gross> = [130_000, 115_000, 98_000, 83_000, 65_000]
  expect list_for([30_000, 35_000, 130_000], levels, is_held: true)
    == [65_000, 18_000, 15_000, 17_000, 15_000, 65_000]
}

test "a small sack that comes off quickly isn't taken for a lean" {
  expect list_for([30_000, 75_000, 115_000], [190_000, 145_000, 75_000])
    == [75_000, 70_000, 45_000, 30_000]
}

test "a spill between single sacks makes no new sack, and doesn't stop piles being separated" {
  expect list_for([70_000, 62_000], [69_000], is_held: true) == [70_000, 62_000]
  expect list_for([130_000, 127_000], [196_000, 134_000, 64_000], is_held: true)
    == [64_000, 70_000, 62_000, 61_000]
}

test "a pile is separated after coffee was taken out and nearly all poured back" {
  expect list_for([140_000], [138_000, 68_000], is_held: true) == [68_000, 72_000]
}

test "piles are left as they went on if a sack could have come from either" {
  sacks: List<Gross> = [133_900, 120_000, 60_000]
  expect list_for(sacks, [250_700], is_held: true) == sacks
}

test "a pile that came off whole isn't one that a sack could have come from" {
  expect list_for([133_900, 120_000, 60_000], [250_700, 130_700], is_held: true)
    == [70_700, 63_200, 120_000, 60_000]
}

test "small sacks that came off together aren't taken out of the only pile" {
  levels: List<Gross> = [193_900, 130_700]
  expect list_for([133_900, 60_000, 30_000, 35_000], levels, is_held: true)
    == [70_700, 63_200, 60_000, 30_000, 35_000]
}

test "a small sack that came off with one from a pile is still listed" {
  expect list_for([116_900, 33_800], [74_900], is_held: true) == [116_900, 33_800]
  expect list_for([147_000, 30_000], [100_000, 49_000], is_held: true) == [147_000, 30_000]
}

test "a sack that's left behind by the rest of its pile counts only if it's held" {
  expect list_for([210_000], [70_000]) == [210_000]
  expect list_for([210_000], [70_000], is_held: true) == [70_000, 140_000]
}

test "piles are separated after another comes off whole, however quickly" {
  expect list_for([130_000, 127_000, 140_000], [257_000, 195_000, 127_000, 67_000])
    == [67_000, 60_000, 68_000, 62_000, 140_000]
}

test "entries that come off whole are the list, in any groups and with any noise" (seed: Int) {
  var rng = random.new(seed)
  for count in [5, 10, 15, 20, 20, 25] {
    // One of them may be a pile.
    var on =
      List.filled_by(count, at => rng.between(25_000, if at == 0 { 150_000 } else { 75_000 }))
    up = List.filled_by(count, at => on[..at + 1].sum() + rng.between(-50, 50))
    entries = List.filled_by(count, at => Gross(up[at] - (up.get(at - 1) else 0)))

    var down = List<Gross>()
    most = rng.between(2, 3)
    rng.shuffle(edit on)
    while on.size > most {
      on.truncate(on.size - rng.between(1, most))
      down.push(on.sum() + rng.between(-50, 50))
    }

    expect list_for(entries, down, is_held: true) == entries
  }
}
