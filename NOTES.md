# Notes

## Open questions
None.

## Rules that must always hold
1. No weight is taken from a reading that hasn't settled.
2. A bump or a brief lean never changes what a farmer is paid for.
3. The delivery total equals the listed net weights exactly, in grams.
4. Each sack is listed once, at its weight less its empty bag.
5. The cooperative never pays for more than was on the platform at one time.
6. The zero point moves only on an empty platform and within a small limit, so drift never swallows
   coffee.
7. One counter's readings never reach another counter's delivery.
8. When the sacks come off one at a time, the list is those sacks and no others, with one bag charged
   for each. Where a level wasn't held and may have been a lean, rule 2 comes first.
9. Separating piles neither gains nor loses a gram.

## Other rules
- A sack that comes off before another goes on is withdrawn. To turn down the last sack, clear the
  platform and weigh the rest again.
- Clearing the platform ends a delivery. The terminal can mark the next load with the same name, and add
  the totals.
- Sacks that go on and come off together are one `PILE`, less the fewest bags that could hold it.
- "Brief" is under three seconds, and the other limits are those in README.md. A lean that settles for a
  second and runs straight into sacks going on or off can still move the line between two entries, or
  cost a bag.
- A mark may come after the first sacks, and takes the load that's on. Before the first sack, a new mark
  replaces the one that's waiting, and a malformed one cancels it.
- After `ZERO high`, whatever lies on the platform is weighed with the first sack, since it may be the
  farmer's coffee. A scale that was low stays so until it reads within the limit.
- `ZERO high` or `ZERO low` is repeated after each `READY` for as long as it holds.
- Drift under a load isn't corrected. A change of up to 100 g waits for the next step, and a larger one
  is `ADJUSTED`. A change of under 5 kg during unloading costs the farmer nothing.
- A rise to within 200 g of a level that the load came down from is `RETURNED`, even if it's another
  sack. Sacks that are still off then stay in the delivery, unless a new one goes on.
- Swapping sacks with no settled level between them looks like one step, of their difference.
- A step up of 80 kg or less is cut into two sacks only by a level that was held.
- If the drops could all be single sacks, they're taken to be, even where one of them weighs as much as
  two small sacks that went on separately.
- If single sacks are each within 5 kg of an entry, as after a scoop or a spill, they're listed at the
  weights that they went on with.
- On the way down, a level that isn't held is passed over if it would cost a bag, or if over 80 kg has just
  come off. It counts after all if the drop before or after it is an entry, and their sum isn't.
- When part of an entry is withdrawn, the entries that were heavy enough to have held it become one. If
  that part may have been several sacks, or other sacks were withdrawn with it, all that stayed on becomes
  one entry. Either can still be separated as it comes off.
- Sacks are listed in the order that they went on. Those that were separated take the place of the first
  pile that was, in the reverse of the order that they came off. If a pile was separated and every sack
  came off by itself, the whole list is in that order.
- A connection that ends under a load gets no total. A new one starts from the scale's own zero, and
  sees what's on the platform as one step.
