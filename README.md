# Sacks From Scale Readings

A TCP server for a coffee cooperative's buying counter. The buyer's terminal streams a platform scale's
readings to it, and marks each delivery. It reads the steps between steady levels as sacks, ignores
bumps and brief leaning, and lists each sack less its bag, with a total, when the platform clears. A
*lot* is a delivery over many loads, which the buyer can correct before paying.

    stet build
    tmp/main --listen 127.0.0.1:7070

Add `--rate N` if the scales don't make 10 readings a second (5 to 100). Time is counted in readings,
so the terminal has to pass on every one. There's no sign-in and nothing is saved, so listen on a
network that you trust, and have the terminal keep the totals.

Try it from bash. One sack goes on, then two together, and they come off one at a time:

    exec 3<>/dev/tcp/127.0.0.1/7070
    echo DELIVERY ana-17 700 >&3
    for grams in 20 70720 179620 134420 70720 20; do yes $grams | head -30; done >&3
    sed /^TOTAL/q <&3

That prints:

    READY ana-17
    ADDED gross=70700 net=70000
    ADDED gross=108900 net=107500
    REMOVED gross=45200
    REMOVED gross=63700
    SACK gross=70700 tare=700 net=70000
    SACK gross=63700 tare=700 net=63000
    SACK gross=45200 tare=700 net=44500
    TOTAL ana-17 sacks=3 net=177500

## The protocol
One connection is one scale. Lines are UTF-8, up to 256 bytes, and every weight is in whole grams.

| The terminal sends | Meaning |
|-|-|
| `70720` | A reading, from -2000000 to 2000000. Most get no reply. |
| `DELIVERY name bag` | A new delivery. The name is one word of up to 64 bytes, and an empty bag weighs 0 to 3000. |
| `LOT name bag` | The same, for a delivery that lasts until `END` or `CANCEL`. |
| `WEIGH` | The level that the scale has settled at counts now, as if it had been held. |
| `REJECT n`, `KEEP n` | Takes line n out of the lot, or brings it back as it was. |
| `BAGS n count` | Sets how many sacks line n has, from 1 to the number of whole 5 kg in it. The line can't be a rejected one. |
| `END`, `CANCEL` | Ends the lot with its list and total, or drops it. There's then no mark. |

| The server sends | Meaning |
|-|-|
| `READY name` | The mark is accepted. |
| `WAITING name` | The delivery that's being unloaded is closed. This mark is answered again once that's listed. |
| `ADDED gross= net=` | A sack or a pile went on. There's no `net` until the delivery is marked. |
| `ADJUSTED gross=` | Less than a sack went on or came off. It's put down to the top sack, though a scoop in goes to a lower one if that saves a bag. After `RETURNED`, it's all that changed while sacks were off. |
| `REMOVED gross=` | Something came off. It's taken to be unloading, and is still in the delivery. |
| `RETURNED gross=` | It was put back, and counts once. |
| `WITHDRAWN gross=` | Something else went on instead, so what came off is out of the delivery. |
| `HELD` | `WEIGH` took the level. Any replies to that level come first. |
| `SACK gross= tare= net=` | One line of the final list, which is sent when the platform clears, or at a lot's `END`. |
| `PILE sacks= gross= tare= net=` | The same, for sacks that went on and came off together. Their number is an estimate. |
| `TOTAL name sacks= net=` | The end of the list, and of the delivery. **Pay by this,** since `ADDED` is provisional. |
| `LINE n sacks= gross= tare= net=` | One line of a lot. It's sent when its load clears, and for `KEEP` or `BAGS`. |
| `REJECTED n gross=` | That line is out of the lot. Its number isn't used again. |
| `SUBTOTAL name sacks= net=` | The lot so far, less its rejected lines. It follows each load and each correction. |
| `CANCELED name` | The lot was dropped. |
| `UNMARKED gross=` | A load came and went with no mark, so there's no list. |
| `ZERO high`, `low` or `ok` | The unloaded platform is outside the zero limit, or back in it. Sweep it, or zero the scale. |
| `ERROR out_of_range` | The reading was dropped, and settling starts again. |
| `ERROR bad_mark` or `busy` | The mark was malformed, or a marked delivery is on the platform with nothing off. A lot is busy as "Lots" says. |
| `ERROR not_clear` | Weight went onto a closed delivery, or would have withdrawn sacks from a lot. It isn't weighed, so take everything off. |
| `ERROR below_zero` | This load went on after `ZERO low`, and isn't weighed. The mark waits. |
| `ERROR lot_full` | This load went on when the lot had 1000 lines or more, rejected or not, and isn't weighed. |
| `ERROR no_weight` | `WEIGH` came when the scale hadn't settled, or showed no sack on the platform. Nothing changed. |
| `ERROR no_lot` | A lot's command came with no lot, or one that's only waiting. |
| `ERROR bad_edit` | The command was malformed, named no line, or was a `BAGS` that isn't allowed. Nothing changed. |
| `BYE bad_line`, `idle`, `full` or `shutdown` | The connection is closing. `bad_line` is any other line, even a blank one, `70.5` or `end`. `idle` is a minute of silence. |

## How it weighs
- A level has **settled** when a second of readings are within 100 g of each other, and it's their
  median. It's **held** after three seconds, or as soon as `WEIGH` takes it.
- Weight that goes on counts once it's held, so wait for `ADDED` before unloading. Sacks can still be
  piled on a second apart. A drop of a sack or more counts once it has settled.
- A bump, or one stray reading, starts a level's three seconds again. **So a sack that's lifted before its
  `ADDED` can go unpaid,** however long it was on.
- A lean of under three seconds is brief, and is ignored. **A longer lean, if it's steady, is taken for a
  sack,** so keep people off the platform.
- A sack weighs from 5 to 80 kg, and a larger step is a pile. One that's tipped over 80 kg, by noise, by
  what lies on the platform or by a scoop, can be charged two bags, or stop its pile being separated.
- A sack that got `ADDED` stays a sack while it's within 200 g of that weight, even under 5 kg, and comes
  off as any other does. No line is under 5 kg, and what never reached 5 kg is no sack.
- The platform is clear when it holds under 5 kg, and no such sack. The zero point follows a clear platform,
  to at most 250 g from the scale's own zero.
- What lies on the platform after `ZERO high` is weighed with the first sack. So up to 5 kg is paid for in
  every delivery until it's swept.

Those numbers are in src/weights.stet and src/settling.stet. A reading passes through `settling`,
`levels`, `zero`, `load` (with `loading`, `unloading` and `withdrawing`), `separating` (with `matching`
and `scooping`) and `receipt` or `lot`, which `counter` ties together. NOTES.md has the finer rules.

The limits are these:
- **A scoop or a spill is known only if it ends at a held level, with no sack moving.** Otherwise it's part
  of the step beside it. A sack that goes back may then pass for another, and a pile may be cut in two.
- A spill or a leftover of 4.8 to 5 kg can be taken for a sack of about 5 kg that was added. If it's all
  that's left, the total waits until it's swept. If a drop like that sack's was something else, noise can
  still clear the platform under it.
- A sack that lands under three seconds before an earlier one is lifted is lost.
- Sacks that follow each other with under a second of empty platform are paid as one, even with the key. A
  clearing by a drop of under 5 kg has to be held, unless that's a sack that got `ADDED`.
- A scale that has read low for under three seconds still weighs, and weighs short. One that's low by a
  sack's weight takes that sack for the empty platform.
- Trimming a lower sack to under 80 kg doesn't save its second bag.

## The key
`WEIGH` is for porters who won't wait three seconds. Here each sack is on for a second and a half:

    exec 3<>/dev/tcp/127.0.0.1/7070
    echo DELIVERY ana-17 700 >&3
    for grams in 70700 133900; do yes $grams | head -15; echo WEIGH; done >&3
    yes 0 | head -15 >&3
    sed /^TOTAL/q <&3

That prints:

    READY ana-17
    ADDED gross=70700 net=70000
    HELD
    ADDED gross=63200 net=62500
    HELD
    SACK gross=70700 tare=700 net=70000
    SACK gross=63200 tare=700 net=62500
    TOTAL ana-17 sacks=2 net=132500

- It works in a delivery, in a lot and with no mark, as sacks go on and as they come off. All that this
  page says of a held level goes for one that the key took, and for the brief levels on the way up to it.
- Pressing it again, or leaving the sack on, doesn't count the sack twice.
- `WEIGH` with more words after it gets only `ERROR bad_edit`.

The limits are these:
- **If it's pressed while someone is leaning on the platform, the lean is taken for a sack,** as a long
  lean is. During unloading, that can withdraw the sacks that are off. A sack that the porter is still
  holding is taken too, and is listed as two if the rest of it follows.
- **The scale still has to settle, which takes a second.** A press before then gets `ERROR no_weight` and
  isn't remembered, so press again before the sack comes off.
- `HELD` doesn't mean that a sack was added. It also follows errors such as `ERROR not_clear` and
  `ERROR below_zero`, and comes by itself for later presses on such a load. So look for `ADDED`.

## Leans
A brief lean on a level that's held before and after it changes nothing. One that settles and runs
straight into a step looks like sacks a second apart, so it may be reported as `ADDED` or `REMOVED`.
It adds no weight, and is kept out of the list, except that:
- A lean of 40 kg or more as a pile lands can pass for its first sack. As a pile is lifted, a lean can
  pass for its last sack, if the drop before it is 80 kg or less. The pile is then cut in the wrong
  place, though it's charged the same bags.
- A lean can change the number of bags if it's next to another level that wasn't held, if it happens to
  weigh the same as a sack or a drop, or if sacks come off in other groups than they went on in.
- A lean can hide a level: the empty platform between two deliveries, or one that a sack is later put
  back to. Unless the delivery is closed or is a lot, sacks that have come off are then withdrawn, and
  aren't paid for.

The line between a lean and a sack that's piled on quickly is 40 kg, since their readings are the same. So
a real sack that's lighter, and isn't held, is listed with the next unless it comes off by itself.

Letting each level be held, with nobody on the platform, avoids all of these.

## Unloading
**Unless the delivery is closed, a rise during unloading that isn't a put-back withdraws every sack that's
off.** So watch for `WITHDRAWN`, and either wait for `TOTAL` or mark the next delivery before its first sack
goes on. Nothing is withdrawn from a lot, where `REJECT` turns a sack down instead.

Sacks can be put back in the reverse of the order that they came off, if they weigh the same within 200 g.
Scoops and spills in between make no difference, and are `ADJUSTED` once all are back, or once they've made
up for all that's off. One that's only tilted or partly lifted may be set down with a scoop more or less.
Beside a pile, that lift has to be brief and under 40 kg.

That rule can err either way. **Good sacks are withdrawn** if one is put back out of order or 300 g lighter,
or if someone stands still on the platform for three seconds. Levels of 180, 130, 70 and 120 kg pay for 120.
**A rejected sack is paid for** in these cases:
- Nothing goes on after it, or the delivery is closed first. To turn down the last sack, clear the platform
  and weigh the rest again.
- The next sack is within 200 g of what last came off, or brings the platform that near a level that it came
  down from. That's a put-back, so any other rejected sack stays in the delivery, unless one more goes on.
- The last one to be rejected passes for a partial lift, and is replaced by one within 5 kg of it. That can
  happen if it's from a pile, under 40 kg and swapped quickly, or if it went on with another and the two
  weighed 80 kg or less. Any other rejected sack then stays in the same way.
- It's swapped for one that's 5 kg or more lighter, with no settled level between them. That looks like
  unloading.

**Sacks that are filled to one weight pass for put-backs, even in a lot.** If porters take one off and put
the next on, with the platform never empty, the new ones go unpaid and there's no error.

Coffee that's taken out just before unloading is paid for, if it's 5 kg or more at once. A sack that's
trimmed from 76 to 70 kg is listed as 70 and 6, with two bags.

## The next delivery
A mark that comes while something is off a marked load **closes** that delivery, unless it's a lot, and gets
`WAITING`. Its gross weight can't change after that.
- Unloading is followed as before, until a level would have given `RETURNED` or `WITHDRAWN`. That gives
  `ERROR not_clear`, and no more levels get a reply until the platform clears.
- After `ERROR not_clear`, the load is listed as if it had all come off together. Piles stay piles even if
  their sacks came off singly, since some drops may have been the next farmer's.
- When the platform clears, the list and any `ZERO` line come first. The waiting mark is then answered as
  if it had just been sent. Any of its sacks that went on early have to go on again.
- A later mark replaces the waiting one, and a malformed one cancels it. Neither reopens the delivery.

The limits are these:
- **The mark has to come in time:** after the first `REMOVED`, and before the next farmer's sack is held.
  One that's too early gets `ERROR busy`, and has to be sent again. One that's too late doesn't undo the
  withdrawal, so the first farmer loses the sacks that were off and is paid for the next one's.
- **A lighter sack that replaces the last one, with no clear second between them, looks like unloading.**
  If it then comes off, there's no `ERROR not_clear` and it isn't weighed for the next farmer. The gross
  weight is right, but a last sack of 70 kg that's replaced by one of 55 is listed as 55 and 15, with two bags.
- A sack that's off for any reason lets a mark close the delivery, even if it was rejected or is only
  being shifted. It's paid for, and the farmer's other sacks need a delivery of their own.

## Lots
Here two loads are weighed. The buyer turns down the second sack, and says that the heavy one has one bag:

    exec 3<>/dev/tcp/127.0.0.1/7070
    echo LOT ana-17 700 >&3
    for grams in 70700 133900 0 82000 0; do yes $grams | head -30; done >&3
    printf '%s\n' 'REJECT 2' 'BAGS 3 1' END >&3
    sed /^TOTAL/q <&3

That prints:

    READY ana-17
    ADDED gross=70700 net=70000
    ADDED gross=63200 net=62500
    LINE 1 sacks=1 gross=70700 tare=700 net=70000
    LINE 2 sacks=1 gross=63200 tare=700 net=62500
    SUBTOTAL ana-17 sacks=2 net=132500
    ADDED gross=82000 net=80600
    LINE 3 sacks=2 gross=82000 tare=1400 net=80600
    SUBTOTAL ana-17 sacks=4 net=213100
    REJECTED 2 gross=63200
    SUBTOTAL ana-17 sacks=3 net=150600
    LINE 3 sacks=1 gross=82000 tare=700 net=81300
    SUBTOTAL ana-17 sacks=2 net=151300
    SACK gross=70700 tare=700 net=70000
    SACK gross=82000 tare=700 net=81300
    TOTAL ana-17 sacks=2 net=151300

- Each load is weighed and split like any other, and gets its numbers when the platform clears.
- Sacks can be put back, but a level that would have given `WITHDRAWN` gives `ERROR not_clear`. No more
  levels get a reply until the platform clears, and the load is listed as if it had all come off together.
- Corrections work with or without a load on, and repeating one is harmless. The count in `BAGS` outranks
  all that this page says about bags, and the limit of 80 kg.
- Once a lot has a load on or a line, any mark gets `ERROR busy`, and a malformed one leaves it alone.
  `END` and `CANCEL` get `ERROR busy` while a load is on, unless that load was refused. A first sack isn't
  a load until its `ADDED`, so an `END` before then leaves it for the next mark.

The limits are these:
- **A sack that's weighed in two loads is paid twice, unless one of its lines is rejected.** It's only for
  each load that nothing more is paid for than was on the platform at one time. So after `ERROR not_clear`,
  put on again just the sacks that got no `ADDED`. Lifting the only sack for a second makes two loads too.
- **A lot whose connection ends gets no total,** and can't be taken up again. A minute of silence ends a
  connection, so keep the readings coming, and have the terminal keep the lines.
- A sack that's partly lifted as the next goes on gets `ERROR not_clear` too, and so does the sack after a
  long lean. The lean gets a line, which can be rejected.
- A line is rejected whole. To turn down one sack of a pile, reject the pile and weigh the rest again.
- After `ZERO high`, what lies on the platform is paid for with every load until it's swept.

## Piles
Take the sacks off one at a time, and let each level be held. The list is then just those sacks, each
within 200 g, however they were piled on. After a scoop or a spill, they may keep the weights that they
went on with. After `ERROR not_clear`, no pile is separated.

**Entries that come off whole are the list.** An entry is a step up, of one sack or a pile. That's so if each
has a drop of its own, and they differ only by noise and by what was scooped, spilled or lay on the platform.
It's also so if they can be shared out whole among the drops, to within the noise. These two rules win over
any other grouping, but the rules on leans and withdrawals come first.

Sacks that were weighed separately as they went on stay separate if they come off together, and when a
sack is withdrawn from a pile. There are two exceptions. If what's withdrawn isn't whole entries, and is
either several sacks at once or can't have come from a pile, the entries that it may have come from become
one. So if 10 kg is taken out of one of three sacks before a fourth goes on, the three are a `PILE` unless
they come off singly, and may be charged too few bags. The other exception is a sack of under 40 kg that
wasn't held, as under "Leans".

**If part of a pile comes off together with a sack from outside it, the piles are left as they went on.**
The exception is a load with only one pile that didn't come off whole. The single sacks can only have
come from that one, so they're taken out of it, and its remainder is listed too.

The limit of that rule is that the scale shows only weights:
- A pile that's left is charged the fewest bags that could hold it, which may be too few.
- Sacks that weigh 80 kg or less together can pass for one, unless each was weighed by itself and is too
  light to have held a withdrawn sack. So can a sack and a spill. If that's taken out of the only pile, the
  remainder is wrong too. So it is if a sack is withdrawn from such a light pair, and put down to a pile.
- A sack that's partly lifted for three seconds, as the next goes on, counts as withdrawn. If a sack is
  withdrawn after that, or quickly after a heavy lean, one sack can be listed as two.
- After a scoop or a spill, a withdrawn sack may no longer match its entry. It's then put down to a pile if
  there is one, and the lines are wrong unless the sacks come off one at a time.
- On an unswept platform, withdrawing the first sack can join the others into a pile.
- Different sacks that happen to weigh the same, within a few hundred grams, can be mixed up when some
  come off together. A pile that was split can then pass for whole. After a scoop or a spill, or on an
  unswept platform, coming off together can also get a sack listed as two.
- In a load of about twenty sacks or more that are small or much alike, there may be too many ways to share
  them out. If some came off together, the piles are then left as they went on.

## What's proved
A level *counts* when it's held, or has settled 5 kg or more below the last one that counted. That can be as
little as 4.6 kg while a sack of about 5 kg is on. Some brief levels on the way up to a held one count too.
An *entry* is a step up between levels that count, of one sack or a pile, and a *drop* is a step down. An
entry is *in doubt* if a brief level or a withdrawal may have given it the wrong weight.

A *load* lasts until a level that counts shows no sack. That's under 5 kg, or over 200 g under an entry of
about 5 kg that may still be on. **These rules are proved of each load, and not of each sack.**

**From a reading to a reply**
- A settled level is one of the latest readings, and those all agreed within 100 g for a second, or for
  three if it's held. Only `WEIGH` cuts that short, by having a settled level stand in for the last three
  seconds of readings.
- A reading gets no reply and changes no weight unless the scale's level then counts.
- A load is given only settled levels, less the zero point. Its gross weight is always a level that was
  held since it went on, so no bump or brief lean adds to it, unless the key takes that lean.
- A load gets exactly one list or `UNMARKED`, as it ends. Nothing can take over or cancel its mark before
  then. The list uses up the mark, unless it's a lot's.
- Outside a lot, a mark closes a marked load just when something is off it, and gets `WAITING`. Nothing else
  closes one, and nothing reopens it. Whatever comes after that, it's listed under its own name, at the
  gross weight that it had then.
- The latest mark is the one that waits, unless a malformed one canceled it. It becomes the delivery's mark
  only as the platform clears, so no sack that was on before then is listed under it.
- A connection gives each line once to its own counter. It sends only that line's replies or a goodbye, and
  as many replies as there are, before it reads the next. That each goes once and in order is only tested.

**The key**
- `WEIGH` gets `HELD` just when the scale has settled at a level that shows a sack, and that level is
  then held. If it wasn't before, it's weighed once, by the same rules as a reading that makes it held.
- Any other press, or a malformed one, gets only its error and changes nothing.
- A press at a level that's already held changes nothing, so a second press doesn't.
- A sack that's left on gets no second `ADDED` while its load lasts, even if the scale creeps by up to 4 kg
  from the last level that counted.
- A press never ends a load or moves the zero point under one, and changes no mark and no line of a lot.

**Entries**
- While nothing is off a load, a step up of 5 kg or more is one more entry of just that weight. A drop of
  5 kg or more loses no entry. Whenever the entries' sum changes, it's what's on the platform then.
- While a load has no drop of 5.4 kg or less on record, no level within 200 g of an entry ends it, and a drop
  within 200 g of one isn't taken for a scoop. A fall of up to 200 g never takes the top entry under 5 kg.
- Going back to within 200 g of a level that the load came down from withdraws nothing, whatever brief
  levels there were on the way up. Until sacks go back on, no level that was held is forgotten.
- Nor does a rise of 4.8 kg or more that's within 200 g of what the latest drops are on record as taking
  off. Each drop goes on record at its size. That small changes leave the record right is only tested.
- Any other rise is `RETURNED` only if it's held and within 5 kg of such a level, and the dip since that
  level is under 5 kg or doesn't look like whole sacks. It looks like them if it's over 80 kg, is within 5 kg
  of an entry that isn't in doubt, or is the sum of several. Beside a pile or an entry in doubt, so does any
  dip that's held or is 40 kg or more.
- While sacks are off, only a withdrawal changes the entries, or else a return that's `ADJUSTED`. That
  changes one entry by just that much. Entries are joined instead if a shifted sack would leave the top one
  under 5 kg, or if no entry can bear the loss.
- Take one withdrawn drop, in a load whose levels have all been held. If it's within 200 g of an
  entry, what's left is whole entries as they were. If it's a sack that a pile could have held, every entry
  of 80 kg or less is left too, unless the drop is found to match whole entries.
- If each brief level on the way up runs into a held one, they add no bag to the entries, unless a drop
  weighs the same as a step beside one. How the entries are then separated can still change the bags.

**The list**
- It has at least as many lines as there are entries that ended at a held level. If all of them did, and
  they come off together, it's just those entries.
- If the drops are held and 80 kg or less, and can be shared out among the entries to within the noise,
  there's one `SACK` line for each drop, and each line is within 200 g of a drop. Entries that are in doubt
  needn't fit, so long as there are as many drops as entries. This doesn't cover a scoop or a spill that
  stops the drops fitting, a drop of under 5 kg, or a load that got `ERROR not_clear`, whose drops aren't used.
- If no entry is in doubt, the drops are held, and the entries can be shared out whole among them to within
  the noise, the list is those entries. If there are as many drops, it may be those instead. Moving the drops
  first, where noise or a spill took a sack under 5 kg or over 80, is only tested.
- Separating piles neither gains nor loses a gram, and a marked load is listed in full under its name.
- Each net weight is its gross weight less its bags, and is above zero. The total is exactly their sum.

**Lots**
- A load joins its lot in full as the platform clears, split as any other is, and under the next numbers.
- A numbered line keeps its number and its gross weight until `END` or `CANCEL`. No reading or mark changes
  a line, or takes away the mark of a lot that has a line or a load on.
- A correction is accepted just when it's allowed, and changes only what it names. A command that gets an
  error changes nothing, and a lot can't be ended or canceled under a load.
- Each subtotal, and the total, is exactly the sum of the net weights of the lines that aren't rejected.
  `END` lists just those lines, in order. Each is its gross weight less its bags, and is above zero.
- A lot never gets `WITHDRAWN`, and its load never loses 5 kg or more in one step, except by the spills that
  are adjusted as its sacks come back. A level that would have withdrawn sacks gets only `ERROR not_clear`,
  and the load's weight can't change after that.
- No load is started for a lot that has 1000 lines.

**The zero point**
- It's never more than 250 g from the scale's own. It moves only to a settled level within that limit,
  with the platform clear.
- Once a level that counts is more than 250 g below the scale's own zero, no load is started until one is
  back within the limit. No other load is refused, unless its lot is full.

## What's only tested
- Which brief levels on the way up count, and so that sacks which are piled on quickly get their own entries.
- That the entries which aren't in doubt are whole sacks, whatever people do at the scale. That's tried on
  drawn loads with a lean, a partial lift or a withdrawal.
- Which entries are left when several drops are withdrawn, or after a brief level, and that a real partial
  lift is taken for one.
- A closed delivery's replies to levels, their order as the platform clears, and how its weight is split
  into lines. Those are compared with an open delivery's, on drawn loads.
- A lot's other replies to levels, which are compared with a plain delivery's, and which error a refused
  load gets. Its commands are also compared with a plain model, down to the printed lines.
- That a press, and all that follows it, gets just the replies that waiting would have. That's compared with
  a terminal that waits, on drawn sessions.
- That the key and lots change no answer to a terminal that doesn't use them.
- That a brief lean leaves the gross weight just as it would have been, and that several put-backs in a row
  lose no sack, with scoops and spills between them.
- That each sack of about 5 kg is listed once on a wobbling scale, as others come off or go back on.
- Which sack a scoop or a spill is put down to, and that it adds no line when each entry comes off whole.
- The list when piles are split and sacks come off in groups, too quickly to be held, or after a scoop or a
  spill. That's tried on drawn loads, and takes in the rest of what "Piles" says above.
- That bumps and leaning leave the lines and bags unchanged from end to end, if each sack gets its `ADDED`.
  That's tried on a simulated noisy scale, with and without a rest after a lean, and not on a real one.
- The weights in `ADDED` and the other lines before the list.
- Reading and printing lines, including that the printed total adds up, and keeping counters apart.
- The built server, with 100 scales at once, loads of 400 sacks, a lot of 1399 lines, and a day of readings.

The proofs cover calls that return. Overflow and indexes that aren't proved safe are checked at run
time, where a failure would end only that connection.
