# Notes

## Open questions
- **Does a sack that comes off early belong to the delivery?** The scale can't tell unloading from
  turning a sack down. We take the delivery to be what was on the platform when its last sack went
  on. So a sack that comes off before another goes on is withdrawn, and the terminal is told. To turn
  down the last sack, clear the platform and weigh the rest again.
- **Can a delivery fill the platform more than once?** We take it that clearing ends the delivery.
  The terminal can mark the next load with the same name, and add the totals.
- **What about sacks that go on together and also come off together?** Nothing shows their separate
  weights, and we don't invent them. They're listed as one pile, less the fewest bags that could
  hold it.
- **Are the limits right for this scale?** SPEC.md gives no numbers. Ours are in README.md, and
  haven't been tried on a recording of a real scale.

## Rules that must always hold
1. No weight is taken from a reading that hasn't settled.
2. A bump or a brief lean never changes what a farmer is paid for.
3. The delivery total equals the listed net weights exactly, in grams.
4. Each sack is listed once, at its weight less its empty bag.
5. The cooperative never pays for more than was on the platform at one time.
6. The zero point moves only on an empty platform and within a small limit, so drift never swallows
   coffee.
7. One counter's readings never reach another counter's delivery.
