// Follows one load from its first sack until the platform clears, and reads its steps as sacks.
import ./weights { Gross, lightest_sack, noise }

// What a step between two levels was taken to be, and its size in grams.
pub type Change = added(Gross) | adjusted(Int) | removed(Int)

pub type Load {
  pub readonly sacks: List<Gross>,  // in the order that they went on
  pub readonly weight: Gross,       // what's on the platform now
}

pub fn Load.new(first: Gross) -> Load { Load { sacks: [first], weight: first } }

pub fn Load.move_to(edit self, weight: Gross) -> List<Change> {
  step = weight - @weight
  if step.abs() <= noise { return [] }
  was_unloading = @weight < @sacks.sum()
  @weight = weight
  if step <= -lightest_sack { return [:removed(-step)] }
  if was_unloading and weight <= @sacks.sum() { return [] }
  [stack_to(edit @sacks, weight)]
}

// Makes the sacks add up to `weight`. The difference is a new sack if it's large enough. Otherwise
// it's coffee that was scooped into or out of the top sack.
fn stack_to(edit sacks: List<Gross>, weight: Gross) -> Change {
  spec step = weight - old sacks.sum()

  claim sacks.sum() == weight
  claim if step >= lightest_sack { sacks == old sacks + [step] }

  difference = weight - sacks.sum()
  while weight - sacks.sum() < lightest_sack { sacks.pop() }
  sacks.push(weight - sacks.sum())
  if difference >= lightest_sack { :added(difference) } else { :adjusted(difference) }
}
