// Deliveries on a simulated scale that rings, drifts, and is bumped and leaned on.
import random
import ../settling { Rate }
import ./driving { Terminal }
import ./fake_scale { FakeScale }
import ./lists { expect_just, field, list_in }

type SackWeight = Int where 41_000 <= it <= 79_000
type Drift = Int where -200 <= it <= 200
type Nuisance = nothing | bump | brief_lean | swaying_lean | lean_through
data Turn { gross: SackWeight, nuisance: Nuisance, rests_first: Bool }
type Turns = List<Turn> where 1 <= it.size <= 12

// Puts `grams` on or takes it off, after the turn's nuisance or in the middle of it.
fn FakeScale.take_turn(edit self, turn: Turn, grams: Int) {
  match turn.nuisance {
    :nothing => {}
    :bump => @bump()
    :brief_lean => @lean_briefly()
    :swaying_lean => @lean_swaying()
    :lean_through => return @heave_leaning(grams)
  }

  if turn.rests_first { @rest(3) }
  @heave(grams)
}

// Expects one list, which has just these sacks in some order.
fn expect_sacks(scale: FakeScale, rate: Rate, sacks: [Int], error: Int) {
  var terminal = Terminal.new(rate), replies = terminal.send("DELIVERY ana 700")
  for grams in scale.readings { replies.append(terminal.send("{grams}")) }

  list = list_in(replies)
  expect list.find_where(line => line.starts_with("TOTAL")) == list.size - 1
  nets = list[..list.size - 1].map(line => field(line, "net")).sorted()
  expect nets.size == sacks.size
  for i, gross in sacks.sorted() { expect (nets[i] - (gross - 700)).abs() <= error }
  total = field(list[list.size - 1], "net")
  expect (total - (sacks.sum() - 700 * sacks.size)).abs() <= 2 * fake_scale.jitter
}

test "bumps, leaning and the order of unloading don't change the sacks" (
  turns: Turns,
  rate: Rate,
  drift: Drift,
  seed: Int,
) {
  var scale = FakeScale(rate, seed, drift), rng = random.new(seed)
  scale.rest(3)
  for turn in turns {
    scale.take_turn(turn, turn.gross)
    scale.rest(3)
  }

  var unloading = copy turns[..]
  rng.shuffle(edit unloading)
  for turn in unloading {
    scale.take_turn(turn, -turn.gross)
    scale.rest(1)
  }

  expect_sacks(scale, rate, turns.map(turn => turn.gross), error: 2 * fake_scale.jitter)
}

test "a lean that runs into a pile on a noisy scale changes no sack that comes off singly" (
  piles: Turns,
  rate: Rate,
  seed: Int,
) {
  var scale = FakeScale(rate, seed, 0), rng = random.new(seed), sacks = List<Int>()
  scale.rest(3)
  for turn in piles {
    together = [turn.gross, rng.between(41_000, 79_000)]
    scale.take_turn(turn, together.sum())
    scale.rest(3)
    sacks.extend(together)
  }

  rng.shuffle(edit sacks)
  for gross in sacks {
    scale.heave(-gross)
    scale.rest(3)
  }

  expect_sacks(scale, rate, sacks, error: 4 * fake_scale.jitter)
}

test "sacks that are thrown on in twos and taken off singly each get their weight" (seed: Int) {
  for round in 0..20 {
    var scale = FakeScale(10, seed, 0), rng = random.stream(seed, round), sacks = List<Int>()
    scale.rest(3)
    for _ in 0..rng.between(1, 4) {
      together = List.filled_by(rng.between(1, 2), _ => rng.between(41_000, 79_000))
      scale.heave(together.sum())
      scale.rest(3)
      sacks.extend(together)
    }

    rng.shuffle(edit sacks)
    for gross in sacks {
      scale.heave(-gross)
      scale.rest(1)
    }

    expect_sacks(scale, 10, sacks, error: 4 * fake_scale.jitter)
  }
}

test "a key that's pressed at every reading of a noisy scale counts each sack once" (
  rate: Rate,
  drift: Drift,
  seed: Int,
) {
  var scale = FakeScale(rate, seed, drift), rng = random.new(seed)
  sacks = List.filled_by(rng.between(1, 6), _ => rng.between(6_000, 79_000))
  var off = sacks.map(gross => -gross)
  rng.shuffle(edit off)
  scale.rest(3)
  for grams in sacks + off {
    scale.bump()
    scale.heave(grams)
    scale.rest(rng.between(1, 4))
  }

  var terminal = Terminal.new(rate), replies = terminal.send("DELIVERY ana 700")
  for grams in scale.readings {
    replies.append(terminal.send("{grams}") + terminal.send("WEIGH"))
  }

  expect replies.count(line => line.starts_with("ADDED")) == sacks.size
  expect_just(list_in(replies), [sacks])
}
