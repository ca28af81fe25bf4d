# Sacks From Scale Readings

A TCP server for a coffee cooperative's buying counter. The buyer's terminal streams a platform scale's
readings to it, and marks each delivery. It reads the steps between steady levels as sacks, ignores
bumps and brief leaning, and lists each sack less its bag, with a total, when the platform clears.

    stet build
    tmp/main --listen 127.0.0.1:7070

Add `--rate N` if the scales don't make 10 readings a second (5 to 100). Time is counted in readings,
so the terminal has to pass on every one. There's no sign-in and nothing is saved, so listen on a
network that you trust, and have the terminal keep the totals.

Try it from bash. One sack goes on, then two together, and they come off one at a time:

    exec 3<>/dev/tcp/127.0.0.1/7070
    echo DELIVERY ana-17 700 >&3
    for grams in 20 70720 179620 134420 70720 20; do yes $grams | head -30; done >&3
    sed /^TOTAL/q <&3

That prints:

    READY ana-17
    ADDED gross=70700 net=70000
    ADDED gross=108900 net=107500
    REMOVED gross=45200
    REMOVED gross=63700
    SACK gross=70700 tare=700 net=70000
    SACK gross=63700 tare=700 net=63000
    SACK gross=45200 tare=700 net=44500
    TOTAL ana-17 sacks=3 net=177500

## The protocol
One connection is one scale. Lines are UTF-8, up to 256 bytes, and every weight is in whole grams.

| The terminal sends | Meaning |
|-|-|
| `70720` | A reading, from -2000000 to 2000000. Most get no reply. |
| `DELIVERY name bag` | A new delivery. The name is one word of up to 64 bytes, and an empty bag weighs 0 to 3000. |

| The server sends | Meaning |
|-|-|
| `READY name` | The mark is accepted. |
| `ADDED gross= net=` | A sack or a pile went on. There's no `net` until the delivery is marked. |
| `ADJUSTED gross=` | Less than a sack went on or came off, and was put down to the top sack. |
| `REMOVED gross=` | Something came off. It's taken to be unloading, and is still in the delivery. |
| `RETURNED gross=` | It was put back, and counts once. |
| `WITHDRAWN gross=` | Something else went on instead, so what came off is out of the delivery. |
| `SACK gross= tare= net=` | One line of the final list, which is sent when the platform clears. |
| `PILE sacks= gross= tare= net=` | The same, for sacks that went on and came off together. Their number is an estimate. |
| `TOTAL name sacks= net=` | The end of the list, and of the delivery. **Pay by this,** since `ADDED` is provisional. |
| `UNMARKED gross=` | A load came and went with no mark, so there's no list. |
| `ZERO high`, `low` or `ok` | The unloaded platform is outside the zero limit, or back in it. Sweep it, or zero the scale. |
| `ERROR out_of_range` | The reading was dropped, and settling starts again. |
| `ERROR bad_mark` or `busy` | The mark was malformed, or a marked delivery is still on the platform. |
| `ERROR below_zero` | This load went on after `ZERO low`, and isn't weighed. The mark waits. |
| `BYE bad_line`, `idle`, `full` or `shutdown` | The connection is closing. `idle` is a minute of silence. |

## How it weighs
- A level has **settled** when a second of readings are within 100 g of each other, and it's their
  median. It's **held** after three seconds.
- Weight that goes on counts once it's held, so wait for `ADDED` before unloading. Sacks can still be
  piled on a second apart. A drop of a sack or more counts once it has settled.
- A lean of under three seconds is brief, and is ignored. **A longer lean, if it's steady, is taken for a
  sack,** so keep people off the platform.
- A sack weighs from 5 to 80 kg, and a larger step is a pile. The platform is clear when it holds under
  5 kg.
- The zero point follows a clear platform, to at most 250 g from the scale's own zero.

Those numbers are in src/weights.stet and src/settling.stet. A reading passes through `settling`,
`levels`, `zero`, `load` (with `unloading`), `separating` (with `matching`) and `receipt`, which
`counter` ties together. NOTES.md has the finer rules.

## Piles
Take the sacks off one at a time, and let each level be held. The list is then just those sacks, each
within 200 g, however they were piled on. Sacks that were weighed separately as they went on stay separate
if they come off together.

**If part of a pile comes off together with a sack from outside it, the piles are left as they went on.**
The exception is a load with only one pile that didn't come off whole. The single sacks can only have
come from that one, so they're taken out of it, and its remainder is listed too.

The limit of that rule is that the scale shows only weights:
- A pile that's left is charged the fewest bags that could hold it, which may be too few.
- Sacks that weigh 80 kg or less together can pass for one, unless each was weighed by itself. So can a
  sack and a spill. If that's taken out of the only pile, the remainder is wrong too.
- Different sacks that happen to weigh the same, within a few hundred grams, can be mixed up when some
  come off together.
- A brief lean as a pile is lifted can look like the last of its sacks, if the drop before it is 80 kg or
  less. The pile is then cut in the wrong place, though it's charged the same bags.

## What's proved
- A settled level is one of the latest readings, and those all agreed within 100 g for a second, or for
  three if it's held. Until a level is held, nothing counts but a drop of 5 kg or more.
- A step of 5 kg or more onto a pile that nothing is off is one more entry of just that weight. A drop of
  5 kg or more loses no sack. Whenever a load's sacks change, they add up to what's on the platform then.
- Separating piles neither gains nor loses a gram, and a marked load is listed in full under its name.
- Each net weight is its gross weight less its bags, and is above zero. The total is exactly their sum.
- The zero point is never more than 250 g from the scale's own. Weighing moves it only to a settled
  level within that limit, with the platform clear. No load is started after `ZERO low`, until that's
  put right.
- A new mark can't take over a marked delivery that's on the platform.

## What's only tested
- Which sacks a drop is matched to, and so which sack is withdrawn, and all that "Piles" says above.
  That's tried on drawn loads, unloaded singly and in groups.
- That bumps and leaning leave the list unchanged from end to end. That's tried on a simulated noisy
  scale, and not on a real one.
- That `counter` hands each step's result to the next, and sends the list when the platform clears.
- Reading and printing lines, including that the printed total adds up, and keeping counters apart.
- The built server, with 100 scales at once, loads of 400 sacks, and a day of readings.

Overflow and indexes that aren't proved safe are checked at run time, where a failure would end only
that connection.
