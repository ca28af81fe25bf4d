import random

// The load after these levels, of which the first is its first sack.
fn load_after(levels: [Gross]) -> Load {
  var load = Load.new(levels[0], is_held: true, lying: 0)
  for level in levels[1..] { _ = load.move_to(level, is_held: true) }
  load
}

fn reported_after(levels: [Gross]) -> List<Gross> { load_after(levels).reported }

test "each step up is a sack, and unloading keeps them" {
  expect reported_after([70_000, 132_500, 172_510]) == [70_000, 62_500, 40_010]
  expect reported_after([70_000, 132_500, 172_510, 102_510, 40_010]) == [70_000, 62_500, 40_010]
}

test "noise changes nothing, but a slow pour adds up" {
  expect reported_after([70_000, 70_100, 69_900]) == [70_000]
  expect reported_after([70_000, 70_060, 70_120]) == [70_120]
}

test "a scoop in or out belongs to the top sack" {
  var load = load_after([70_000, 130_000])
  expect load.move_to(132_500, is_held: true) == [:adjusted(2_500)]
  expect load.move_to(132_000, is_held: true) == [:adjusted(-500)]
  expect load.reported == [70_000, 62_000]
}

test "what's left of a top sack that's nearly emptied joins the one below" {
  expect reported_after([70_000, 76_000, 73_000]) == [73_000]
}

test "a sack that's taken off before another goes on is withdrawn" {
  var load = load_after([70_000, 132_000, 172_000])
  expect load.move_to(110_000, is_held: true) == [:removed(62_000)]
  expect load.move_to(160_000, is_held: true) == [:withdrawn(62_000), :added(50_000)]
  expect load.reported == [70_000, 40_000, 50_000]
}

test "a withdrawal is reported from what the terminal was told, and listed from the entries" {
  // The scoop was reported for the top sack, and only the entries put it in the one with room.
  var load = load_after([60_000, 138_000, 141_000, 63_050])
  expect load.reported == [60_000, 81_000] and loading.grosses(load.entries) == [63_000, 78_000]
  expect load.move_to(113_050, is_held: true) == [:withdrawn(77_950), :added(50_000)]
  expect load.final_sacks(left: 0) == [63_000, 50_050]
}

test "a sack that's lifted and put back counts once" {
  var load = load_after([70_000, 132_000, 70_000])
  expect load.move_to(132_040, is_held: true) == [:returned(62_040)]
  expect load.move_to(172_000, is_held: true) == [:added(40_000)]
  expect load.reported == [70_000, 62_000, 40_000]
}

test "a sack that's set down again during unloading doesn't withdraw those before it" {
  levels: List<Gross> = [70_000, 132_000, 172_000, 132_000, 70_000, 132_050, 70_000]
  expect reported_after(levels) == [70_000, 62_000, 40_000]
}

test "a brief put-back that's known by its size moves its stop by the scoop in between" {
  var load = load_after([220_000, 122_000, 58_000, 60_000])
  expect load.move_to(124_000, is_held: false) == [:returned(64_000)]
  expect load.move_to(207_000, is_held: true) == [:withdrawn(96_000), :added(83_000)]
}

test "a brief put-back that's known by its level leaves its stop where it was last held" {
  var load = load_after([385_000, 306_000, 301_200])
  expect load.move_to(306_200, is_held: false) == [:returned(5_000)]
  expect load.move_to(391_200, is_held: true) == [:withdrawn(83_800), :added(90_000)]
}

test "a spill during unloading costs nothing" {
  expect reported_after([70_000, 132_000, 70_000, 69_000]) == [70_000, 62_000]
}

test "coffee that's taken out and poured back a scoop at a time is all weighed" {
  expect reported_after([70_000, 64_000, 68_000, 72_000]).sum() == 72_000
}

test "wandering up and down doesn't pile up stops" {
  var load = Load.new(70_000, is_held: true, lying: 0)
  for _ in 0..1_000 {
    for level in [60_000, 64_000, 68_000] { _ = load.move_to(level, is_held: true) }
  }

  expect load.stops.size == 1 and load.stops[0].lifts.size < 20
}

test "one sack of a pile can be withdrawn" {
  expect reported_after([132_000, 70_000, 110_000]) == [70_000, 40_000]
}

test "going back to any level that was held on the way down loses no sack" (seed: Int) {
  var rng = random.new(seed), load = load_after([70_000, 132_000, 172_000, 240_000])
  var passed: List<Gross> = [240_000, 200_000]
  _ = load.move_to(200_000, is_held: true)
  for _ in 0..20 {
    level = passed[passed.size - 1]
    match rng.below(4) {
      0 => passed.push(Gross(max(level - rng.between(5_000, 60_000), 5_000)))
      1 | 2 => passed.push(Gross((level + rng.between(-4_999, 4_999)).clamp(5_000, 230_000)))
      else => passed.truncate(rng.between(2, passed.size))
    }

    _ = load.move_to(passed[passed.size - 1], is_held: true)
    expect load.reported == [70_000, 62_000, 40_000, 68_000]
    expect load.scoops.net == load.scooped()
  }
}
