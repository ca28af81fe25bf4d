# Notes

## Open questions
- **Does a sack that comes off early belong to the delivery?** The scale can't tell unloading from
  turning a sack down. We take the delivery to be what was on the platform when its last sack went
  on. So a sack that comes off before another goes on is withdrawn, and the terminal is told. To turn
  down the last sack, clear the platform and weigh the rest again.
- **Can a delivery fill the platform more than once?** We take it that clearing ends the delivery.
  The terminal can mark the next load with the same name, and add the totals.
- **What about sacks that go on together and also come off together?** Nothing shows their separate
  weights, and we don't invent them. They're listed as one pile, less the fewest bags that could
  hold it.
- **Is three seconds the right end of "brief"?** A lean that stays within 100 g for longer looks just
  like a sack, and is listed if no sack follows it. One that settles for a second and runs straight into
  sacks going on or off can still move the line between two entries, or cost a bag.
- **Are the limits right for this scale?** SPEC.md gives no numbers. Ours are in README.md, and
  haven't been tried on a recording of a real scale.

## Rules that must always hold
1. No weight is taken from a reading that hasn't settled.
2. A bump or a brief lean never changes what a farmer is paid for.
3. The delivery total equals the listed net weights exactly, in grams.
4. Each sack is listed once, at its weight less its empty bag.
5. The cooperative never pays for more than was on the platform at one time.
6. The zero point moves only on an empty platform and within a small limit, so drift never swallows
   coffee.
7. One counter's readings never reach another counter's delivery.

## Other rules
- A mark may come after the first sacks, and takes the load that's on. Before the first sack, a new mark
  replaces the one that's waiting, and a malformed one cancels it.
- After `ZERO high`, whatever lies on the platform is weighed with the first sack, since it may be the
  farmer's coffee. A scale that was low stays so until it reads within the limit.
- `ZERO high` or `ZERO low` is repeated after each `READY` for as long as it holds.
- Drift under a load isn't corrected. A change of up to 100 g waits for the next step, and a larger one
  is `ADJUSTED`. A change of under 5 kg during unloading costs the farmer nothing.
- A rise to within 200 g of a level that the load came down from is `RETURNED`, even if it's another
  sack. Sacks that are still off then stay in the delivery, unless a new one goes on.
- Swapping sacks with no settled level between them looks like one step, of their difference.
- A step of up to 80 kg is cut into two sacks only by a level that was held.
- If a drop matches no sack, pair of sacks or part of one, and a new sack then goes on, what stayed on is
  listed as one entry, unless it's separated as it comes off.
- Sacks are listed in the order that they went on. If a pile was separated and every sack came off by
  itself, they're in the reverse of the order that they came off.
- A connection that ends under a load gets no total. A new one starts from the scale's own zero, and
  sees what's on the platform as one step.
