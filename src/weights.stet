// The weights that the counter's rules are stated in. All are whole grams.

pub const capacity = 2_000_000

// What the scale shows. It can be negative, since a scale drifts.
pub type Reading = Int where -capacity <= it <= capacity

// Readings of a load that's at rest differ by no more than this.
pub const noise = 100
