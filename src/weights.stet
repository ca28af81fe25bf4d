// The weights that the counter's rules are stated in. All are whole grams.

pub const capacity = 2_000_000

// What the scale shows. It can be negative, since a scale drifts.
pub type Reading = Int where -capacity <= it <= capacity

// Readings of a load that's at rest differ by no more than this.
pub const noise = 100

// A step is the difference of two levels, so it has the noise of both.
pub const tolerance = 2 * noise

pub fn is_same_weight(a: Int, b: Int) -> Bool { (a - b).abs() <= tolerance }

pub fn count_of(grams: Int, steps: [Gross]) -> Int {
  steps.count(step => is_same_weight(grams, step))
}

// A smaller step isn't a sack of its own, and a larger one is several sacks.
pub const lightest_sack = 5_000
pub const heaviest_sack = 80_000

pub fn fewest_bags(grams: Int) -> Int { grams.ceil_div(heaviest_sack) }

pub fn bags_for(steps: [Gross]) -> Int { steps.sum(step => fewest_bags(step)) }

// Whether a step is charged more bags if it's cut into these two.
pub fn costs_bag(first: Int, second: Int) -> Bool {
  fewest_bags(first) + fewest_bags(second) > fewest_bags(first + second)
}

// A lighter step up that runs straight into another may well be someone leaning.
pub const lightest_quick_sack = heaviest_sack / 2

// The furthest that the zero point may move from the scale's own.
pub const zero_limit = 250

// What one or more sacks weigh, bags and all.
pub type Gross = Int where lightest_sack <= it <= capacity + zero_limit

// What's on the platform, which is a settled level less the zero point. Noise can take a sack that
// has been added a little under the lightest.
pub type Weight = Int where lightest_sack - tolerance <= it <= capacity + zero_limit

// What an empty bag weighs.
pub type Bag = Int where 0 <= it <= 3_000
