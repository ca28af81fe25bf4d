# Sacks From Scale Readings

This is a TCP server for a coffee cooperative's buying counter. A platform scale reports a number many times
a second while farmers heave sacks on and off, and the buyer's terminal passes those numbers on. The server
finds the steady ones, reads the steps between them as sacks, and ignores bumps and brief leaning. When the
platform clears, it lists each sack less its empty bag, with a total to pay by.

## Run a delivery
Build the server and start it:

    stet build
    tmp/main --listen 127.0.0.1:7070

Then play the buyer's terminal from bash, in another window. This names the delivery `ana-17`, and says that
an empty bag weighs 700 g. One sack goes on, then two together, and they come off one at a time:

    exec 3<>/dev/tcp/127.0.0.1/7070
    echo DELIVERY ana-17 700 >&3
    for grams in 20 70720 179620 134420 70720 20; do yes $grams | head -30; done >&3
    sed /^TOTAL/q <&3

That prints:

    READY ana-17
    ADDED gross=70700 net=70000
    ADDED gross=108900 net=107500
    REMOVED gross=45200
    REMOVED gross=63700
    SACK gross=70700 tare=700 net=70000
    SACK gross=63700 tare=700 net=63000
    SACK gross=45200 tare=700 net=44500
    TOTAL ana-17 sacks=3 net=177500

Every weight is in grams. **Pay by `TOTAL`,** since `ADDED` is provisional. At a real counter, work like this:
1. Send `DELIVERY`, and put the sacks on. Keep people off the platform.
2. Wait for the last sack's `ADDED`, which takes three seconds, before anything comes off.
3. Take the sacks off, one at a time if some went on together.
4. Wait for `TOTAL` before anything else goes on.

One connection is one scale. Time is counted in readings, so the terminal has to pass on every one. Add
`--rate N` if the scales don't make 10 readings a second (5 to 100). There's no sign-in and nothing is saved,
so listen on a network that you trust, and have the terminal keep the totals.

## Words on this page
- A **level** is a weight at which the scale stands still. It has **settled** when a second of readings are
  within 100 g of each other, and it's their median. A difference of up to 100 g is **noise**.
- A level is **held** once it has lasted three seconds, and is **brief** until then. Weight that goes on counts
  when it's held, though sacks can be piled on a second apart. A sack that comes off counts when it has settled.
- A **sack** weighs from 5 to 80 kg, and a heavier step is a **pile** of several. A change of under 5 kg is a
  **scoop** or a **spill**. A **lean** is someone's weight on the platform.
- An **entry** is one step up between levels that count, of a sack or a pile, and a **drop** is one step down.
  An entry is **in doubt** if a brief level or a withdrawal may have given it the wrong weight.
- The platform is **clear** when it holds under 5 kg, and no sack. A **load** is all that goes on between two
  clearings. Its **gross** weight includes the bags, and its **net** weight doesn't.
- A sack that comes off stays in the load. If it goes on again, that's a **put-back**. If something else goes on
  instead, every sack that's off is **withdrawn**, and isn't paid for.
- A **mark** is the line that names a delivery. A **lot** is a delivery of many loads, which the buyer can
  correct before paying. A delivery is **closed** if the next mark comes while it's being unloaded.
- The **key** is the line `WEIGH`, which has a settled level count as held at once.
- The **zero point** is what the scale shows with nothing on it.

## What's proved
`stet prove` checks these rules for every possible input. They're proved of each load, and not of each sack.

**Weighing**
- No weight is taken from a reading that hasn't settled. A load's gross weight is always a level that was held
  while it was on, less the zero point. So no bump or brief lean adds to it, unless the key takes that lean.
- The zero point moves only on a clear platform, and is never more than 250 g from the scale's own. No load is
  started while the scale is known to read lower than that, or for a lot of 1000 lines. No other is refused.
- While nothing is off, a step up of 5 kg or more is one more entry of just that weight. A drop of 5 kg or
  more loses no entry.
- A sack that's left on gets no second `ADDED` while its load lasts, even if the scale creeps by 4 kg.
- An error of up to 200 g doesn't make a sack of about 5 kg pass for an empty platform or for a scoop, so long as
  its load has no drop of 5.4 kg or less on record.
- The key takes just a settled level that shows a sack. A second press, or one that's refused, changes
  nothing. A press never ends a load, or changes a mark or a lot's line.

**Put-backs and withdrawals**
- Going back to within 200 g of a level that the load came down from withdraws nothing. Nor does a rise that's
  within 200 g of what the latest drops are on record as taking off.
- Any other rise is `RETURNED` only if it's held, is within 5 kg of such a level, and follows a dip that doesn't
  look like whole sacks.
- While sacks are off, the entries change only by a withdrawal, or by what's `ADJUSTED` as they come back.
- Suppose that every level was held, and one drop is withdrawn. If it's within 200 g of an entry, what's left is
  whole entries as they were. If it's a sack that a pile could have held, every entry of 80 kg or less is left
  too, unless the drop is found to match whole entries.

**The list**
- Each net weight is its gross weight less its bags, and is above zero. The total is exactly their sum.
- A marked load is listed once and in full, under its own name. Separating piles neither gains nor loses a gram.
- There are at least as many lines as entries that ended at a held level. If they all did, and come off
  together, the list is just those entries.
- If the drops are held, weigh 5 to 80 kg, and can be shared out among the entries within the noise, there's one
  `SACK` line for each drop, and each line is within 200 g of a drop. This isn't so after `ERROR not_clear`.
- If no entry is in doubt, and the entries can be shared out whole among held drops within the noise, the list
  is those entries. If there are as many drops, it may be those instead. Correcting the drops first, where
  noise or a spill took a sack under 5 kg or over 80, is only tested.

**Marks and lots**
- Nothing takes over or cancels the mark of a load that's on. A closed delivery is listed at the gross weight
  that it had when it was closed, and the next mark takes effect only as the platform clears.
- Each load joins its lot in full, and nothing is withdrawn from it. A numbered line keeps its gross weight.
- A correction is accepted just when it's allowed, and changes only what it names. Each subtotal, and the total,
  is exactly the sum of the net weights of the lines that aren't rejected.
- A connection gives each line once to its own counter, and sends only that line's replies or a goodbye.

The proofs cover calls that return. Overflow and indexes that aren't proved safe are checked at run time, where
a failure would end only that connection.

## What's only tested
`stet test --scripts` tries these on examples and on random loads, and they hold apart from the limits below.
None has been tried on a real scale.
- Bumps and brief leans leave the gross weight, the lines and the bags as they would have been, and sacks that
  are piled on quickly get their own entries.
- Entries that aren't in doubt are whole sacks, and a partial lift isn't taken for a withdrawal.
- The right entries are left when several drops are withdrawn, or after a brief level.
- Scoops and spills go to the right sack, add no line, and leave the record of the drops right, so that several
  put-backs in a row lose no sack.
- Each sack of about 5 kg is listed once on a wobbling scale, as others come off or go back on.
- The list is right when sacks come off in groups, too quickly to be held, or after a scoop or a spill.
- A closed delivery and a lot get the replies and the lines that a plain delivery would, until weight goes on
  too early. A lot's commands agree with a plain model, and the key gets the replies that waiting would.
- The weights in `ADDED` and the other replies before the list are right, and a refused load gets the right error.
- Lines are read and printed correctly, each reply is sent once and in order, and counters are kept apart.
- The built server copes with 100 scales at once, loads of 400 sacks, a lot of 1399 lines, and a day of readings.

## Limits
The scale shows only weights, so different events can look the same to it.

### A farmer can lose a sack
- **A sack that's lifted before its `ADDED` can go unpaid,** however long it was on, since a bump or one stray
  reading starts its three seconds again. A sack is also lost if an earlier one is lifted within those seconds.
- **A rise during unloading that isn't a put-back withdraws every sack that's off,** unless the delivery is closed
  or is a lot. Levels of 180, 130, 70 and 120 kg pay for 120, so watch for `WITHDRAWN`. That happens if:
  - A sack goes back out of order, or 300 g lighter.
  - A scoop or a spill before the put-back didn't end at a held level, with no sack moving.
  - Someone stands still on the platform for three seconds, or the key is pressed during a lean.
  - A brief lean hides the empty platform between two deliveries, or a level that a sack later goes back to.
  - The next farmer's sack is held before the next mark comes. The first farmer is then paid for that sack.
- **Sacks that follow each other with under a second of empty platform are paid as one,** even with the key.
  A clearing by a drop of under 5 kg has to be held, unless that's a sack that got `ADDED`.
- **Sacks that are filled to one weight pass for put-backs, even in a lot.** If porters take one off and put the
  next on, with the platform never empty, the new ones go unpaid and there's no error.
- **A lighter sack that replaces a closed delivery's last one looks like unloading,** if there's no clear second
  between them. It isn't weighed for the next farmer. A sack of 70 kg that's replaced by one of 55 is listed as
  55 and 15, with two bags.
- **A lot whose connection ends gets no total,** and can't be taken up again. A minute of silence or one bad line
  ends a connection, so keep the readings coming, and have the terminal keep the lines.
- An `END` that comes before the `ADDED` of a load's first sack leaves that sack for the next mark.
- `HELD` doesn't mean that a sack was added. It also follows errors such as `ERROR not_clear`, and comes by itself
  for later presses on such a load. A press before the scale has settled isn't remembered. So look for `ADDED`.
- A scale that has read low for under three seconds still weighs, and weighs short. One that's low by a sack's
  weight takes that sack for the empty platform.
- If some other drop was taken for a sack of about 5 kg, noise can clear the platform under that sack.

### The cooperative can pay too much
- **A steady lean is taken for a sack** if it lasts three seconds, or the key is pressed during it.
- **A sack that's weighed in two loads of a lot is paid twice,** unless one of its lines is rejected. Lifting the
  only sack for a second makes two loads. After `ERROR not_clear`, put on again just the sacks that got no `ADDED`.
- **A sack that the buyer turns down by taking it off is still paid for** in these cases. In a lot, use `REJECT`.
  - Nothing goes on after it, or the next mark closes the delivery first. To turn down the last sack, clear the
    platform and weigh the rest again.
  - The next sack passes for its put-back. Any other sack that's off then stays too, unless one more goes on.
  - It passes for a partial lift, and is replaced by one within 5 kg of it. That can happen if it's from a pile,
    under 40 kg and swapped quickly, or if it went on with another and the two weighed 80 kg or less. Any other
    sack that's off then stays in the same way.
  - It's swapped for one that's 5 kg or more lighter, with no settled level between them.
- What lies on the platform after `ZERO high` is weighed with the first sack. So up to 5 kg is paid for in every
  load until it's swept.
- Coffee that's taken out just before unloading is paid for, if it's 5 kg or more at once. A sack that's trimmed
  from 76 to 70 kg is listed as 70 and 6, with two bags.
- A spill or a leftover of 4.8 to 5 kg can be taken for a sack of about 5 kg that was added. If it's all that's
  left, the total waits until it's swept.

### The lines or the bags can be wrong
In these cases the gross weight is right. Most are avoided by letting each level be held, and taking the sacks
off one at a time.
- A pile that isn't separated is charged the fewest bags that could hold it, which may be too few. Sacks that weigh
  80 kg or less together can pass for one, unless each was weighed by itself and is too light to have held a
  withdrawn sack. So can a sack and a spill. If that's taken out of the only pile, the remainder is wrong too.
- A sack that's tipped over 80 kg, by noise, by what lies on the platform or by a scoop, can be charged two bags, or
  stop its pile being separated. Trimming a lower sack to under 80 kg doesn't save its second bag.
- The line between a lean and a sack that's piled on quickly is 40 kg. A lighter sack that isn't held is listed with
  the next, unless it comes off by itself. A heavier lean as a pile lands can pass for its first sack. As a pile is
  lifted, a lean can pass for its last sack, if the drop before it is 80 kg or less. The pile keeps its bags.
- A lean can change the number of bags if it's next to another brief level, if it weighs the same as a sack or a
  drop, or if sacks come off in other groups than they went on in.
- A sack that the porter is still holding when the key is pressed is listed as two.
- A sack that's partly lifted for three seconds, as the next goes on, counts as withdrawn. If a sack is withdrawn
  after that, or quickly after a heavy lean, one sack can be listed as two.
- A withdrawal can join other sacks into a pile, unless they come off singly. That happens if 10 kg is taken out of
  one of three sacks before a fourth goes on, or if the first sack is withdrawn on an unswept platform.
- A withdrawn sack can be put down to the wrong pile if it was one of a light pair, or no longer matches its entry
  after a scoop or a spill.
- Sacks that weigh the same, within a few hundred grams, can be mixed up when some come off together, and a pile
  that was split can then pass for whole. After a scoop or a spill, or on an unswept platform, coming off together
  can also get a sack listed as two. A scoop or a spill that wasn't held can cut a pile in two.
- With about twenty sacks or more that are small or much alike, there may be too many ways to share them out. If
  some came off together, the piles are then left as they went on.

## The key
`WEIGH` is for porters who won't wait three seconds. Here each sack is on for a second and a half:

    exec 3<>/dev/tcp/127.0.0.1/7070
    echo DELIVERY ana-17 700 >&3
    for grams in 70700 133900; do yes $grams | head -15; echo WEIGH; done >&3
    yes 0 | head -15 >&3
    sed /^TOTAL/q <&3

That prints:

    READY ana-17
    ADDED gross=70700 net=70000
    HELD
    ADDED gross=63200 net=62500
    HELD
    SACK gross=70700 tare=700 net=70000
    SACK gross=63200 tare=700 net=62500
    TOTAL ana-17 sacks=2 net=132500

The key works in a delivery, in a lot and with no mark, as sacks go on and as they come off. All that this page
says of a held level goes for one that the key took, so sacks that were piled on quickly before it count too.

## Lots
Here two loads are weighed. The buyer turns down the second sack, and says that the heavy one has one bag:

    exec 3<>/dev/tcp/127.0.0.1/7070
    echo LOT ana-17 700 >&3
    for grams in 70700 133900 0 82000 0; do yes $grams | head -30; done >&3
    printf '%s\n' 'REJECT 2' 'BAGS 3 1' END >&3
    sed /^TOTAL/q <&3

That prints:

    READY ana-17
    ADDED gross=70700 net=70000
    ADDED gross=63200 net=62500
    LINE 1 sacks=1 gross=70700 tare=700 net=70000
    LINE 2 sacks=1 gross=63200 tare=700 net=62500
    SUBTOTAL ana-17 sacks=2 net=132500
    ADDED gross=82000 net=80600
    LINE 3 sacks=2 gross=82000 tare=1400 net=80600
    SUBTOTAL ana-17 sacks=4 net=213100
    REJECTED 2 gross=63200
    SUBTOTAL ana-17 sacks=3 net=150600
    LINE 3 sacks=1 gross=82000 tare=700 net=81300
    SUBTOTAL ana-17 sacks=2 net=151300
    SACK gross=70700 tare=700 net=70000
    SACK gross=82000 tare=700 net=81300
    TOTAL ana-17 sacks=2 net=151300

- Corrections work with or without a load on, and repeating one is harmless. A line is rejected whole, so to turn
  down one sack of a pile, reject the pile and weigh the rest again.
- Sacks can be put back, but a level that would have withdrawn any gets `ERROR not_clear`. That includes a sack
  that's partly lifted as the next goes on, and the sack after a long lean, whose line can be rejected.
- Once a lot has a load on or a line, any mark gets `ERROR busy`, and a malformed one leaves it alone. `END` and
  `CANCEL` get `ERROR busy` while a load is on, unless that load was refused.

## Unloading
**Put-backs.** Sacks can go back in the reverse of the order that they came off, if they weigh the same within
200 g. Scoops and spills that were held in between are `ADJUSTED` once all the sacks are back. A sack that's only
tilted or partly lifted may be set down with a scoop more or less.

**The next farmer.** To start the next delivery early, send its mark after the first `REMOVED`. That closes the
one that's being unloaded, with every sack that's off for any reason, and gets `WAITING`. Any more of that
farmer's sacks need a delivery of their own. A mark that's too early gets `ERROR busy`, and has to be sent again.
- Unloading is followed as before, but a level that would have put back or withdrawn sacks gets `ERROR not_clear`.
- When the platform clears, the list and any `ZERO` line come first. The waiting mark is then answered as if it had
  just been sent. Any of its sacks that went on early have to go on again.
- A later mark replaces the waiting one, and a malformed one cancels it. Neither reopens the delivery.

**Piles.** Sacks that come off one at a time are listed as those sacks, however they were piled on. Entries that
come off whole, alone or together, are listed as they went on. If part of a pile comes off with a sack from outside
it, the piles are left as they went on, unless only one didn't come off whole. The single sacks are then taken out
of that one, and its remainder is listed too.

## The protocol
Lines are UTF-8, up to 256 bytes, and every weight is in whole grams.

| The terminal sends | Meaning |
|-|-|
| `70720` | This is a reading, from -2000000 to 2000000. Most get no reply. |
| `DELIVERY name bag` | This marks a new delivery. The name is one word of up to 64 bytes, and an empty bag weighs 0 to 3000. |
| `LOT name bag` | This marks a delivery that lasts until `END` or `CANCEL`. |
| `WEIGH` | The level that the scale has settled at counts now, as if it had been held. |
| `REJECT n`, `KEEP n` | Line n is taken out of the lot, or brought back as it was. |
| `BAGS n count` | Line n has this many sacks, from 1 to the number of whole 5 kg in it. The line can't be a rejected one. |
| `END`, `CANCEL` | The lot ends with its list and total, or is dropped. There's then no mark. |

| The server sends | Meaning |
|-|-|
| `READY name` | The mark is accepted. |
| `WAITING name` | The delivery that's being unloaded is closed. This mark is answered again once that's listed. |
| `ADDED gross= net=` | A sack or a pile went on. There's no `net` until the delivery is marked. |
| `ADJUSTED gross=` | Less than a sack went on or came off. It's put down to the top sack, though a scoop in goes to a lower one if that saves a bag. After `RETURNED`, it's all that changed while sacks were off. |
| `REMOVED gross=` | Something came off. It's taken to be unloading, and is still in the delivery. |
| `RETURNED gross=` | It was put back, and counts once. |
| `WITHDRAWN gross=` | Something else went on instead, so what came off is out of the delivery. |
| `HELD` | `WEIGH` took the level. Any replies to that level come first. |
| `SACK gross= tare= net=` | This is one line of the final list, which is sent when the platform clears, or at a lot's `END`. The tare is the bag. |
| `PILE sacks= gross= tare= net=` | This is a line for sacks that went on and came off together. |
| `TOTAL name sacks= net=` | This ends the list, and the delivery. |
| `LINE n sacks= gross= tare= net=` | This is one line of a lot. It's sent when its load clears, and for `KEEP` or `BAGS`. |
| `REJECTED n gross=` | That line is out of the lot. Its number isn't used again. |
| `SUBTOTAL name sacks= net=` | This is the lot so far, less its rejected lines. It follows each load and each correction. |
| `CANCELED name` | The lot was dropped. |
| `UNMARKED gross=` | A load came and went with no mark, so there's no list. |
| `ZERO high`, `low` or `ok` | The clear platform reads more than 250 g from the scale's own zero, or is back within that. Sweep it, or zero the scale. |
| `ERROR out_of_range` | The reading was dropped, and settling starts again. |
| `ERROR bad_mark` or `busy` | The mark was malformed, or a marked delivery is on the platform with nothing off. A lot is busy as "Lots" says. |
| `ERROR not_clear` | Weight went onto a closed delivery, or would have withdrawn sacks from a lot. It isn't weighed, so take everything off. No more levels get a reply until then, and the load is listed as if it had all come off together. |
| `ERROR below_zero` | This load went on after `ZERO low`, and isn't weighed. The mark waits. |
| `ERROR lot_full` | This load went on when the lot had 1000 lines or more, rejected or not, and isn't weighed. |
| `ERROR no_weight` | `WEIGH` came when the scale hadn't settled, or showed no sack on the platform. Nothing changed. |
| `ERROR no_lot` | A lot's command came with no lot, or one that's only waiting. |
| `ERROR bad_edit` | The command was malformed, named no line, or was a `BAGS` that isn't allowed. `WEIGH` with more words gets it too. Nothing changed. |
| `BYE bad_line`, `idle`, `full` or `shutdown` | The connection is closing. `bad_line` is any other line, even a blank one, `70.5` or `end`. `idle` is a minute of silence. |

## The code
NOTES.md has the rules that must always hold, and the finer ones. A reading passes through these files in src:

| Files | What they do |
|-|-|
| `main`, `talk`, `protocol` | They serve the connections, and read and print lines. |
| `counter`, `settling`, `levels` | They turn readings into the levels that count. |
| `desk`, `commands`, `zero` | They keep the mark, take a lot's commands, and follow the zero point. |
| `load`, `moves` | They decide what each level does to the load, and do it. |
| `loading`, `unloading`, `scooping` | They record the entries, the drops and the scoops. |
| `withdrawing`, `tracing` | They work out what's left after a withdrawal. |
| `separating`, `leaning`, `matching` | They make the list. `separating.listed` has its rules in order. |
| `receipt`, `lot` | They take off the bags, and add up the total. |

The weights that the rules use are in `weights`, and the rules for sacks of about 5 kg are in `light_sacks`. The
longer claims are spelled out in src/claims, and the tests that drive a whole counter are in src/sessions.
