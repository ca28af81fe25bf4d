// The zero point, which is what the scale shows with nothing on it.
import ./light_sacks { Least }
import ./settling { Settled }
import ./weights { Weight, zero_limit }

// How the platform last read without a load, compared with the limit.
pub type Standing = ok | high | low

pub type Zero {
  pub readonly grams: Int = 0,
  pub readonly standing: Standing = :ok,
  pub readonly lying: Int = 0,  // what lay on the platform at the last level without a load
}
  // The limit is from the scale's own zero, so small moves can't add up to a large one.
  claim -zero_limit <= @grams <= zero_limit

pub fn Zero.new() -> Zero { Zero {} }

// Returns what's on the platform, or none if that's less than the `least` that a sack may show.
pub fn Zero.weight_at(self, level: Settled, least: Least) -> Weight? {
  spec grams = level.grams - @grams

  claim if grams >= least { result == grams } else { result is none }

  if level.grams - @grams >= least { level.grams - @grams } else { none }
}

// Takes note of a level without a load. A scale that was low stays so until it's back within the
// limit, since a higher reading may only mean that something was put on it.
pub fn Zero.follow(edit self, level: Settled) {
  spec is_empty = -zero_limit <= level.grams <= zero_limit

  claim @grams == if is_empty { level.grams } else { old @grams }
  claim (@standing is :ok) == is_empty
  claim (@standing is :low)
    == (level.grams < -zero_limit or (old @standing is :low and not is_empty))

  if level.grams.abs() <= zero_limit {
    @grams = level.grams
    @standing = :ok
  } else {
    @standing = if level.grams < 0 or @standing is :low { :low } else { :high }
  }

  @lying = @lying_at(level)
}

// What lies on the platform at a level without a load.
pub fn Zero.lying_at(self, level: Settled) -> Int { max(level.grams - @grams, 0) }
