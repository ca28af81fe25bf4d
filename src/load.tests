// The load after these levels, of which the first is its first sack.
fn load_after(levels: [Gross]) -> Load {
  var load = Load.new(levels[0])
  for level in levels[1..] { _ = load.move_to(level) }
  load
}

fn sacks_after(levels: [Gross]) -> List<Gross> { load_after(levels).sacks }

test "each step up is a sack, and unloading keeps them" {
  expect sacks_after([70_000, 132_500, 172_510]) == [70_000, 62_500, 40_010]
  expect sacks_after([70_000, 132_500, 172_510, 102_510, 40_010]) == [70_000, 62_500, 40_010]
}

test "noise changes nothing, but a slow pour adds up" {
  expect sacks_after([70_000, 70_100, 69_900]) == [70_000]
  expect sacks_after([70_000, 70_060, 70_120]) == [70_120]
}

test "a scoop in or out belongs to the top sack" {
  var load = load_after([70_000, 130_000])
  expect load.move_to(132_500) == [:adjusted(2_500)]
  expect load.move_to(132_000) == [:adjusted(-500)]
  expect load.sacks == [70_000, 62_000]
}

test "what's left of a top sack that's nearly emptied joins the one below" {
  expect sacks_after([70_000, 76_000, 73_000]) == [73_000]
}
