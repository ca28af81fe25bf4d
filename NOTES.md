# Notes
README.md explains the words that are used here, such as *held*, *brief*, *entry* and *drop*.

## Rules that must always hold
1. No weight is taken from a reading that hasn't settled, even for `WEIGH`.
2. A bump or a brief lean never changes what a farmer is paid for. The one exception is a lean that
   settles and runs straight into a step, where the readings are also those of real sacks. It can then
   change which lines and bags are listed, as README.md says of leans, but the gross weight is still
   a level that was held. It's the same level, unless the lean hid a real one or passed for one.
   A bump starts a level's three seconds again, so this is of sacks that stay on until their `ADDED`.
   A level that `WEIGH` takes is held and not brief, here and in every other rule, even if it's a lean.
3. The delivery total equals the listed net weights exactly, in grams. A lot's total, and each of its
   subtotals, is exactly the sum of the net weights of the lines that aren't rejected.
4. Each sack of a load is listed once, at its weight less its empty bag. One that got `ADDED` and is left
   on is never counted again, whether because of noise or because the key is pressed again.
5. For each load, the cooperative never pays for more than was on the platform at one time.
6. The zero point moves only on an empty platform and within a small limit, so drift never swallows
   coffee.
7. One counter's readings never reach another counter's delivery.
8. When the sacks come off one at a time, the list is those sacks and no others, with one bag charged
   for each. Where a level wasn't held and may have been a lean, rule 2 comes first. After
   `ERROR not_clear` the drops aren't used, so piles stay piles. The buyer's count in `BAGS` outranks
   this and every other rule on bags, and the limit of 80 kg.
9. Separating piles neither gains nor loses a gram.
10. Sacks that were weighed separately stay separate, even if a sack is withdrawn from a pile. They're
    joined only where what was withdrawn can't be put down to whole entries or to a pile, or where the
    drops could all be single sacks.
11. Once a delivery is closed, nothing that happens on the platform changes its gross weight.
12. No sack is listed under a waiting mark unless the platform has cleared since that mark was sent.
13. Nothing is withdrawn from a lot. Once one of its lines is numbered, its gross weight never changes, and
    only the buyer can take it out.
14. Putting sacks back unchanged, in reverse order, never withdraws a sack. A scoop or a spill in between
    is allowed for only if its level was held, since a brief level may be a hand on the platform.
15. When every entry comes off whole and by itself, a scoop or a spill whose level was held adds no line to
    the list.
16. No line is under 5 kg, and what never reached 5 kg is no sack.

## Other rules
### Commands and marks
- A line that isn't UTF-8, or is over 256 bytes, gets `BYE bad_line` whatever word it begins with.
- The level that `WEIGH` takes stays held for as long as the readings stay within the noise of it. `WEIGH`
  at a level that's already held gets only `HELD`.
- A mark may come after the first sacks, and takes the load that's on. Before the first sack, a new mark
  replaces the last one, and a malformed one cancels it.
- Something is off a load from its first `REMOVED` until all of it is returned or withdrawn. A malformed
  mark doesn't close a delivery, and nor does the first mark of a load that had none.
- Any mark that comes while a delivery is closed gets `WAITING`, even after `ERROR not_clear` or when the
  one before it was canceled. `ERROR out_of_range` is still sent then.

### Lots
- A lot that takes an unmarked load takes it as it stands. What was withdrawn before the mark stays out.
- A load that went on before its lot had 1000 lines is listed in full.
- A refused load is no load of a lot, so it keeps no mark out. It stays unweighed until the platform clears,
  even if the lot ends and another mark comes.
- A malformed `END` or `CANCEL` gets `ERROR bad_edit`, even under a load. The numbers in a correction are
  digits with no sign, like a bag's weight. `KEEP` of a line that isn't rejected just gets its `LINE`.

### Drift, scoops and spills
- `ZERO high` or `ZERO low` is repeated after each `READY` for as long as it holds. A scale that was low stays
  so until it reads within the limit.
- Drift under a load isn't corrected. A change of up to 100 g waits for the next step, and a larger one
  is `ADJUSTED`. A change of under 5 kg during unloading costs the farmer nothing, if its level was held.
- A spill during unloading is counted with the sack that came off before it. If that would take the sack
  over 80 kg, it's counted with the next one that has room.

### Sacks of about 5 kg
- A sack stays one, even under 5 kg, down to 200 g below the weight that it was added with or adjusted to,
  whichever is less. If a fall leaves the top sack between that and 5 kg, there's no reply and it keeps its
  weight. `WEIGH` gets `HELD`. While it's on, any drop or any load in that range is taken for it, and a level
  counts without being held if it's as little as 4.6 kg below the last.
- Such a sack is taken to be on if the load has a pile, or until there have been as many drops of up to
  5.4 kg as there are entries of up to 5.6 kg. If the drops are the list, one that's under 5 kg is made up
  to 5 kg from its neighbors.

### Leans
- A lean of up to 100 g is noise, and one of up to 250 g on a clear platform passes for drift.
- A brief lean between two held levels of one weight gets no reply. One that runs straight into a step may be
  reported as `ADDED` or `REMOVED`, even where it's kept out of the list.
- A step up of 80 kg or less is cut into two sacks only by a level that was held.
- On the way up, a level that isn't held is passed over if the step to it is under 40 kg, or if it would
  cost a bag. On the way down, it's passed over if it would cost a bag, or if over 80 kg has just come off.
  Either way it counts after all if the step before or after it matches a step the other way, and their
  sum doesn't.
- Where the drops don't fit the entries, levels that weren't held can cut only a pile, and for no more
  bags than the held ones give.

### Put-backs and withdrawals
- A rise is `RETURNED`, even if it's another sack and whatever brief levels were on the way, in two cases.
  One is that it comes to within 200 g of a level that the load came down from. If the platform crept between
  two drops, by changes of under 5 kg, that's anywhere between the lowest and the highest levels that were
  held there. The other is that it's within 200 g of the latest drop, or of the latest few together,
  whatever smaller changes were held in between. A drop's size may be taken to where it first settled or was
  first held.
- When a rise of that second kind brings the last sack back, `RETURNED` is all that the platform was short
  of the load, and `ADJUSTED` is those changes, even if they come to 5 kg or more. A loss goes to the highest
  entry that it leaves at 5 kg or more. Scoops that make up for all that's off count as its return.
- A dip that comes back to within 5 kg of the held level where it began is a sack that was shifted, if it's
  80 kg or less, is 5 kg or more from every entry, and isn't the sum of several. It's `RETURNED`, with a small
  change. If the load has a pile or an entry in doubt, the dip also has to be brief and under 40 kg, since it
  could be a swap.
- A brief dip that's no entry, followed by a rise to a sack or more above where it began, is a sack that
  was partly lifted. The list withdraws nothing, though the terminal was told `WITHDRAWN`. If the load has a
  pile, the dip is taken for a withdrawal unless that would cost a bag.
- Swapping sacks with no settled level between them looks like one step, of their difference.
- When part of an entry is withdrawn and no pile could have held it, the entries become one. That leaves
  out any that wasn't in doubt and is over a scoop lighter than that part. If piles could have held it,
  just those become one. If that part may have been several sacks, all that stayed on becomes one entry.
  Any of these can still be separated as it comes off.

### The list
Leans are left out first. `listed`, in src/separating.stet, shows which of these rules wins.
- An entry is in doubt if a level beside it wasn't held, or if it may have been or held a withdrawn sack,
  or was left inexact by one. If such a load comes off singly, the list is the drops, unless each is
  within 200 g of an entry.
- Entries have drops of their own if they can be paired so that, beyond 200 g each, they gained no more in
  all than was scooped in, and lost no more than was taken out, spilled or lay on the platform. Each change
  of over 100 g counts for 200 g more. What lay there before the load and is gone after it counts both ways.
  The list is then those entries, unless one is over 80 kg by no more than the noise and all came off as
  single sacks. It's then the drops, so that rule 8 holds.
- If the drops could all be single sacks, they're taken to be, even where one of them weighs as much as
  two small sacks that went on separately. If they're each within 5 kg of an entry, as after a scoop or a
  spill, they're listed at the weights that they went on with.
- If the entries can be shared out whole among the drops, with each step off by up to 100 g, the list is
  those entries. So it is if that can't be ruled out in a million tries.
- If a scoop joined a small top sack to the entry below, and each had a drop of its own after all, the list
  is the drops where it would otherwise have more lines than those.
- Sacks are listed in the order that they went on. Those that were separated take the place of the first
  pile that was, in the reverse of the order that they came off. If a pile was separated and every sack
  came off by itself, the whole list is in that order.

### Connections
- A connection that ends under a load gets no total. A new one starts from the scale's own zero, and sees
  what's on the platform as one step.
