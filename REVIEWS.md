# Reviews
The five bugs below have since been fixed. The points for the owner are settled as built, and README.md gives
them as limits.

## 2027-01-07, at 12a1bd0
Two bugs were found. Neither needs `WEIGH`, and both happen with it too.

Each case is on a new connection at 10 readings a second. It begins with 30 readings of 0, and then
`DELIVERY ana 700` unless it names another mark. A level is 30 equal readings, and a quick one is 15.

### Bugs
**1. A sack that's within the noise of 5 kg is paid for again and again as it lies there, or not at all.**
A sack may weigh from 5 kg, and readings within 100 g of each other are a load at rest. So it should be
listed once, when it comes off (NOTES.md, rules 4, 5 and 16, and the ticket's "leaving the sack on
afterwards never counts a sack twice").
- Send `LOT ana 700`, quick 5010, `WEIGH`, levels 4990, 5010, 4990, 5010 and 0, and `END`. The right answer
  is one line and `TOTAL ana sacks=1 net=4310`. It gave three lines of gross 5010, and
  `TOTAL ana sacks=3 net=12930`. A minute of readings drawn from 5000 ± 20 g was paid as 15 sacks, and
  another, with no key, as 13.
- In a plain delivery, the same wobble ends it with the sack still on. Quick 5000, `WEIGH`, levels 4990 and
  5000, quick 75000, `WEIGH` and level 0 should pay for two sacks, net 73600. It gave
  `TOTAL ana sacks=1 net=4300` at 4990, and then `UNMARKED gross=75000`. If the next farmer is marked
  after that total, both are paid for the small sack.
- On top of another sack, it can be lost. Levels 70000, 75010, 70020 and 0 are two sacks that come off one
  at a time (rule 8), which is net 73610. It gave `ADDED gross=5010 net=4310`, `ADJUSTED gross=-4990` and
  `TOTAL ana sacks=1 net=69320`. With 70000 in place of 70020, it's right.

**2. After a scoop, a sack that weighs as much as two others is listed as two, and charged another bag.**
Send levels 60000, 85000, 120000, 121000, 86000, 61000 and 0. Sacks of 60, 25 and 35 kg go on singly, 1 kg is
scooped into the first, and they come off singly. Every level is held.
- The right answer is three `SACK` lines and `TOTAL ana sacks=3 net=118900`. Rule 8 says so, as do the rules
  that drops which could all be single sacks are taken to be, and that single sacks within 5 kg of an entry
  keep the weights that they went on with. README.md allows a mix-up only if sacks come off together.
- It gave lines of gross 25000, 35000, 25000 and 36000, and `TOTAL ana sacks=4 net=118200`.
- The same happens in a lot, with a scoop out, with sacks of 70, 35 and 35 kg, and with levels 68400, 100600,
  136700, 137200, 101100, 68900 and 0. Without the scoop, it's right. Of 3,471 drawn loads that allowed scoops,
  43 got a wrong list. A quarter of those loads were drawn from six round weights, to make ties.

### For the owner to decide
These follow README.md or NOTES.md, but can cost someone money. Each was tried.
- **Sacks that follow each other with under a second of empty platform are paid as one.** Porters who use
  the key are the likeliest to do that. In a lot, quick 70000, `WEIGH`, 9 readings of 0, quick 72000, `WEIGH`
  and quick 0 get `ADJUSTED gross=2000` and one line of 72000. The farmer loses 70 kg, and both presses got
  `HELD`. If the sacks weigh the same, `HELD` is the only reply. "The key" in README.md doesn't warn of it.
- **A rise during unloading withdraws good sacks,** unless the delivery is closed or is a lot. Levels 70000,
  130000, 180000, 130000, 70000, 129700 and 0 pay for 129.7 kg of 180, since one sack went back 300 g lighter.
  Keying a lean does the same: levels 70000, 130000 and 70000, quick 90000, `WEIGH`, 70000 and 0 pay for 90.
- **In a lot, a sack that's lifted for a second and set down again is paid twice.** Level 70000, quick 3000,
  and levels 70000 and 0 make two lines of 70000. Only `REJECT` mends it.
- **A quick clearing is missed if it's a drop of under 5 kg.** Level 5020, quick 40, `DELIVERY bo 700`, and
  levels 70040 and 40 get `ERROR busy`. Ana is then paid for Bo's sack, less her own.
- **A scale that has read low for under three seconds still weighs.** Quick -3000, quick 67000, `WEIGH` and
  quick -3000 pay for 67 kg of a 70 kg sack. `ZERO low` comes only after the total.
- **The key takes a sack that the porter is still holding.** Quick 40000 and 70000, each with `WEIGH`, list
  one sack as 40 and 30 kg, with two bags.
- **The cooperative pays for what isn't coffee, or was taken out.** Levels 4900, 74900 and 4900 pay for
  74.9 kg, after `ZERO high`. Levels 76000, 70000 and 0 pay for 76.
- **A lot whose connection ends gets no total,** even at an orderly shutdown, and can't be taken up again.

### What else was tried, with no fault found
- About 20,500 drawn loads against their true sacks, with and without noise and the key. They had piles, quick
  steps, put-backs, withdrawals, brief leans and many ties. A sample of the keyed ones was sent again with
  waiting in place of the key, and got the same replies.
- 6,000 random walks with marks, corrections, presses and overloads. No connection died, and every printed
  total added up.
- 400 loads of nearly 2,000 kg, in groups and with withdrawals, and a lot of 1399 lines. None took over 40 ms.
- 200 lots from 50 terminals at a time, a shutdown under a load, and the key at rates 5 and 100.
- CR LF, tabs, names with accents, bad UTF-8, lines of 256 and 257 bytes, an unfinished last line, and HTTP.

## 2027-01-07, at a748625
Three more bugs were found, in how a load is followed as it comes off. None needs `WEIGH`. The code hasn't
changed since the review above, so its two bugs are still open. Cases are written as they are there.

### Bugs
**1. After a small spill, a sack that's put back unchanged withdraws every other sack that's off.**
Send levels 70000, 130000, 180000, 130000, 70000, 69700, 129700, 69700 and 0. Sacks of 70, 60 and 50 kg go on,
and the last two come off. Then 300 g spills from the first, the 60 kg sack is set back on, and all comes off.
- The right answer is `RETURNED gross=60000`, three sacks and `TOTAL ana sacks=3 net=177900`. README.md says
  that sacks can be put back in reverse order "if they weigh the same within 200 g", and this one is the same
  to the gram. NOTES.md says that a change of under 5 kg during unloading costs the farmer nothing. That's
  also the total with just the spill, or just the put-back.
- It gave `WITHDRAWN gross=110300`, `ADDED gross=60000 net=59300` and `TOTAL ana sacks=2 net=128300`. The farmer
  loses the 50 kg sack. With ten sacks, eight of them off, three were paid for.
- The spill itself gets no reply. The same happens with a drift of 300 g upward, and with the key. A lot gets
  `ERROR not_clear` instead, and loses no weight.

**2. After a scoop, or on an unswept platform, a pile that comes off whole is cut in two and can cost a bag.**
Send levels 50000, 190000, 191000, 140000 and 0. A sack of 50 kg goes on, and then two of 70 together. 1 kg is
scooped into the first, which comes off, and then the pair comes off together.
- The right answer is one `SACK`, one `PILE` of two and `TOTAL ana sacks=3 net=188900`. NOTES.md says that sacks
  which go on and come off together are one `PILE`, less the fewest bags that could hold it (and see rule 4).
- It gave sacks of 50000 and 51000, `PILE sacks=2 gross=90000` and `TOTAL ana sacks=4 net=188200`. So the single
  sack is listed twice, and the pile is 50 kg short. In a lot, rejecting the pile takes out 90 kg and not 140.
- It needs no scoop after `ZERO high`. Levels 400, 50400, 190400, 140400 and 400 should give `sacks=3 net=188300`,
  and gave `sacks=4 net=187600`. README.md allows this only for a spill. No weights have to match, unlike in
  bug 2 above.

**3. With ordinary noise, a sack that was weighed by itself is listed as two, if some come off together.**
Send levels 39000, 99040, 128460, 159020, 128460, 98980 and 0. Sacks of 39, 60, 29.5 and 30.5 kg go on singly.
The last two come off singly, and the first two together. Every level is held, and within 40 g of the truth.
- The right answer is the four sacks that got `ADDED`, and `TOTAL ana sacks=4 net=156220`. They fit every drop,
  and README.md says that sacks which were weighed separately stay so if they come off together (and see
  rule 4). It allows a mix-up of sacks that weigh the same, but no two of these do. Without noise, it's right.
- It gave sacks of 39000, 29480, 30560, 29420 and 30560, and `TOTAL ana sacks=5 net=155520`. The 60 kg sack is
  gone, and the two small ones are listed twice. A lot gets the same lines.
- It's common on large loads. Sacks of 25 to 75 kg were drawn, put on singly and taken off in ones and twos.
  Extra sacks were listed in 4 of 800 loads of ten, 34 of 800 of fifteen, and 94 of 800 of twenty. With no noise
  it was 0, 2 and 6. With sacks of 40 to 75 kg it was 1 load in 9,600. I read only a few of these.

### For the owner to decide
These follow README.md or NOTES.md, or aren't ruled out by them, but can cost someone money. Each was tried.
- **Sacks that are filled to one weight pass for put-backs, even in a lot.** If porters take one off and put the
  next on, with the platform never empty, all but two go unpaid and there's no error. Levels 70000, 140050,
  70050, 140100, 70050, 140000, 69950, 140020, 70070 and 0 are five sacks. They got `RETURNED` three times, and
  two lines.
- **`END` is accepted under a sack that has settled but isn't held yet.** In a lot, level 70000, level 0, quick
  60000, `END`, `LOT bo 700`, quick 60000 and level 0 pay Bo for Ana's last sack.
- **One stray reading can lose a sack,** though rule 2 says that a bump never changes the pay. 25 readings of
  70000, one of 70200, 25 of 70000 and level 0 get no reply after five seconds on. Without it, the sack is paid.
- **A sack that lands under three seconds before an earlier one is lifted is lost.** In a lot, level 70000, quick
  130000, and levels 60000 and 0 give lines of 60 and 10 kg, for 130 kg of coffee.
- **A blank line, `70.5` or `end` closes the connection,** so one slip of the terminal leaves a lot with no total.
- **On an unswept platform, withdrawing the first sack joins the others.** Levels 300, 70300, 115300, 160300,
  205300, 135300, 185300 and 300 list three weighed sacks of 45 kg as a pile of two. Swept, they stay three.
- **Trimming a lower sack to under 80 kg doesn't save its second bag.** Levels 81000, 141000, 139000, 79000 and 0
  list `PILE sacks=2 gross=81000` and a sack of 58000, for sacks of 79 and 60 kg. README.md says that a scoop
  goes to a lower sack "if that saves a bag", which holds only for a scoop in.
- **A scale that's low by a sack's weight swallows that sack.** Levels -10000, 0 (a 10 kg sack goes on), 70000
  and -10000 get `ZERO ok`, and pay for 70 kg of 80.

### What else was tried
- About 60,000 drawn loads of up to about 40 sacks, with piles, groups, withdrawals, scoops, spills and an unswept
  platform, and more of four to six sacks to find a short case of bug 3. Where the gross weight was compared with
  the truth it was right, though those loads had no put-backs. Bug 2 of the first review also comes from a spill
  or an unswept platform, as in levels 700, 62300, 76300, 123600, 62000, 14700 and 700, which list three sacks as
  four. Of up to 1,500 loads where piles came off singly beside one pair, 31 got a wrong list. The two that I read had
  sacks of equal weight, which README.md allows.
- No fault in 1,000 sessions of eight farmers on one connection, on a scale with ramps, ringing, noise and a
  drifting zero. They mixed lots, deliveries, waiting marks and the key.
- No fault with a lot streamed in real time for 70 seconds, a pause of 50, silence in the middle of a line, a
  terminal that never reads, 1,000 resets under a load, 800 silent callers, or a bad line just after a total.
- No fault with signs and leading zeros in readings, a huge line number, the most bags, or a second `END`.
