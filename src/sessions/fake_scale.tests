// Makes the readings of a scale that's being used: noisy, ringing after each sack, bumped and
// leaned on.
import random

pub type FakeScale {
  rate: Int,
  rng: random.Rng,
  resting: Int,  // what it would show with no noise, once it had stopped ringing
  pub readonly readings: List<Int> = [],
}

// Each reading is off by up to this much.
pub const jitter = 25

pub fn FakeScale.new(rate: Int, seed: Int, drift: Int) -> FakeScale {
  FakeScale { rate, rng: random.new(seed), resting: drift }
}

fn FakeScale.show(edit self, extra: Int) {
  @readings.push(@resting + extra + @rng.between(-jitter, jitter))
}

pub fn FakeScale.rest(edit self, seconds: Int) {
  for _ in 0..seconds * @rate { @show(0) }
}

// Puts weight on, or takes it off if it's negative. The platform overshoots, and rings for two
// seconds.
pub fn FakeScale.heave(edit self, grams: Int) {
  @resting += grams
  for i in 0..2 * @rate {
    seconds = F64(i) / F64(@rate)
    swing = -F64(grams) * (-6.0 * seconds).exp() * (14.0 * seconds).cos()
    @show(swing.to_int() else panic("the swing is smaller than the load"))
  }
}

pub fn FakeScale.bump(edit self) {
  force = @rng.between(300, 50_000)
  @show(force)
  @show(-force / 2)
}

// Leans as steadily as a sack would, for anything under three seconds.
pub fn FakeScale.lean_briefly(edit self) {
  force = @rng.between(300, 90_000)
  for _ in 0..@rng.between(1, 3 * @rate - 1) { @show(force) }
}

// Heaves while leaning, from a second before until a second after the ringing.
pub fn FakeScale.heave_leaning(edit self, grams: Int) {
  force = @rng.between(300, 40_000)
  @resting += force
  @rest(1)
  @heave(grams)
  @rest(1)
  @resting -= force
  @rest(1)
}

// Leans for ten seconds, swaying as a person does.
pub fn FakeScale.lean_swaying(edit self) {
  force = @rng.between(2_000, 40_000)
  for i in 0..10 * @rate {
    sway = 400.0 * (5.0 * F64(i) / F64(@rate)).sin()
    @show(force + (sway.to_int() else panic("the sway is small")))
  }
}
