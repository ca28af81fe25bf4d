// Draws loads for tests. A group is the sacks that go on, or come off, in one step.
import random
import ./driving { Stretch }

// The levels as these groups of sacks go on, and then as those come off.
pub fn levels_of(on: [List<Int>], off: [List<Int>]) -> List<Int> {
  var levels = List<Int>()
  for group in on { levels.push((levels.last() else 0) + group.sum()) }
  for group in off { levels.push((levels.last() else 0) - group.sum()) }
  levels
}

// The same sacks, each in a group of its own.
pub fn singly(groups: [List<Int>]) -> List<List<Int>> {
  groups.flat_map(group => group.map(gross => [gross]))
}

pub fn shuffled(edit rng: random.Rng, take groups: List<List<Int>>) -> List<List<Int>> {
  rng.shuffle(edit groups)
  groups
}

// Each weighs a different number of kilograms, so that none passes for another or for two.
pub fn unlike_sacks(edit rng: random.Rng) -> List<Int> {
  var sacks = List.filled_by(39, i => 41_000 + 1_000 * i)
  rng.shuffle(edit sacks)
  sacks
}

// Draws piles of up to five sacks, and leaves room on the scale for a few more.
pub fn draw_piles(edit rng: random.Rng, lightest: Int, heaviest: Int) -> List<List<Int>> {
  var piles = List<List<Int>>()
  for _ in 0..rng.between(2, 10) {
    piles.push(List.filled_by(rng.between(1, 5), _ => rng.between(lightest, heaviest)))
    if piles.sum(pile => pile.sum()) > 1_400_000 { break }
  }

  piles
}

// Draws the levels of a load in which sacks go on, come off and are put back, alone or together.
// All are whole kilograms.
pub fn draw_comings_and_goings(edit rng: random.Rng) -> List<Int> {
  var levels: List<Int> = [0], earlier = List<Int>()
  for _ in 0..12 {
    level = levels[levels.size - 1]
    grams = 1_000 * rng.between(41, 150)
    action = rng.below(5)
    if action < 2 and level > grams + 5_000 {
      earlier.push(level)
      levels.push(level - grams)
    } else if action < 4 and not earlier.is_empty() {
      levels.push(earlier.split_off(rng.below(earlier.size))[0])
    } else {
      earlier.clear()
      levels.push(level + grams)
    }
  }

  levels + [0]
}

// Draws whatever may happen after these levels, short of the platform clearing.
pub fn draw_disturbance(edit rng: random.Rng, levels: [Int]) -> List<Stretch> {
  var stretches = List<Stretch>(), grams = levels[levels.size - 1]
  for _ in 0..rng.between(1, 6) {
    grams = match rng.below(4) {
      0 => levels[rng.between(1, levels.size - 1)] + rng.between(0, 1) * rng.between(0, 400)
      1 => max(grams + rng.between(-5_100, 5_100), 5_000)
      2 => max(grams - rng.between(5_000, 80_000), 5_000)
      else => grams + rng.between(5_000, 120_000)
    }

    if rng.below(5) == 0 {
      stretches.push(Stretch { grams: 0, count: rng.between(1, 9) })
    }

    stretches.push(Stretch { grams, count: if rng.below(3) == 0 { 15 } else { 30 } })
  }

  stretches
}
