# Reviews

## 2027-01-07, at 12a1bd0
Two bugs were found. Neither needs `WEIGH`, and both happen with it too.

Each case is on a new connection at 10 readings a second. It begins with 30 readings of 0, and then
`DELIVERY ana 700` unless it names another mark. A level is 30 equal readings, and a quick one is 15.

### Bugs
**1. A sack that's within the noise of 5 kg is paid for again and again as it lies there, or not at all.**
A sack may weigh from 5 kg, and readings within 100 g of each other are a load at rest. So it should be
listed once, when it comes off (NOTES.md, rules 4, 5 and 16, and the ticket's "leaving the sack on
afterwards never counts a sack twice").
- Send `LOT ana 700`, quick 5010, `WEIGH`, levels 4990, 5010, 4990, 5010 and 0, and `END`. The right answer
  is one line and `TOTAL ana sacks=1 net=4310`. It gave three lines of gross 5010, and
  `TOTAL ana sacks=3 net=12930`. A minute of readings drawn from 5000 ± 20 g was paid as 15 sacks, and
  another, with no key, as 13.
- In a plain delivery, the same wobble ends it with the sack still on. Quick 5000, `WEIGH`, levels 4990 and
  5000, quick 75000, `WEIGH` and level 0 should pay for two sacks, net 73600. It gave
  `TOTAL ana sacks=1 net=4300` at 4990, and then `UNMARKED gross=75000`. If the next farmer is marked
  after that total, both are paid for the small sack.
- On top of another sack, it can be lost. Levels 70000, 75010, 70020 and 0 are two sacks that come off one
  at a time (rule 8), which is net 73610. It gave `ADDED gross=5010 net=4310`, `ADJUSTED gross=-4990` and
  `TOTAL ana sacks=1 net=69320`. With 70000 in place of 70020, it's right.

**2. After a scoop, a sack that weighs as much as two others is listed as two, and charged another bag.**
Send levels 60000, 85000, 120000, 121000, 86000, 61000 and 0. Sacks of 60, 25 and 35 kg go on singly, 1 kg is
scooped into the first, and they come off singly. Every level is held.
- The right answer is three `SACK` lines and `TOTAL ana sacks=3 net=118900`. Rule 8 says so, as do the rules
  that drops which could all be single sacks are taken to be, and that single sacks within 5 kg of an entry
  keep the weights that they went on with. README.md allows a mix-up only if sacks come off together.
- It gave lines of gross 25000, 35000, 25000 and 36000, and `TOTAL ana sacks=4 net=118200`.
- The same happens in a lot, with a scoop out, with sacks of 70, 35 and 35 kg, and with levels 68400, 100600,
  136700, 137200, 101100, 68900 and 0. Without the scoop, it's right. Of 3,471 drawn loads that allowed scoops,
  43 got a wrong list. A quarter of those loads were drawn from six round weights, to make ties.

### For the owner to decide
These follow README.md or NOTES.md, but can cost someone money. Each was tried.
- **Sacks that follow each other with under a second of empty platform are paid as one.** Porters who use
  the key are the likeliest to do that. In a lot, quick 70000, `WEIGH`, 9 readings of 0, quick 72000, `WEIGH`
  and quick 0 get `ADJUSTED gross=2000` and one line of 72000. The farmer loses 70 kg, and both presses got
  `HELD`. If the sacks weigh the same, `HELD` is the only reply. "The key" in README.md doesn't warn of it.
- **A rise during unloading withdraws good sacks,** unless the delivery is closed or is a lot. Levels 70000,
  130000, 180000, 130000, 70000, 129700 and 0 pay for 129.7 kg of 180, since one sack went back 300 g lighter.
  Keying a lean does the same: levels 70000, 130000 and 70000, quick 90000, `WEIGH`, 70000 and 0 pay for 90.
- **In a lot, a sack that's lifted for a second and set down again is paid twice.** Level 70000, quick 3000,
  and levels 70000 and 0 make two lines of 70000. Only `REJECT` mends it.
- **A quick clearing is missed if it's a drop of under 5 kg.** Level 5020, quick 40, `DELIVERY bo 700`, and
  levels 70040 and 40 get `ERROR busy`. Ana is then paid for Bo's sack, less her own.
- **A scale that has read low for under three seconds still weighs.** Quick -3000, quick 67000, `WEIGH` and
  quick -3000 pay for 67 kg of a 70 kg sack. `ZERO low` comes only after the total.
- **The key takes a sack that the porter is still holding.** Quick 40000 and 70000, each with `WEIGH`, list
  one sack as 40 and 30 kg, with two bags.
- **The cooperative pays for what isn't coffee, or was taken out.** Levels 4900, 74900 and 4900 pay for
  74.9 kg, after `ZERO high`. Levels 76000, 70000 and 0 pay for 76.
- **A lot whose connection ends gets no total,** even at an orderly shutdown, and can't be taken up again.

### What else was tried, with no fault found
- About 20,500 drawn loads against their true sacks, with and without noise and the key. They had piles, quick
  steps, put-backs, withdrawals, brief leans and many ties. A sample of the keyed ones was sent again with
  waiting in place of the key, and got the same replies.
- 6,000 random walks with marks, corrections, presses and overloads. No connection died, and every printed
  total added up.
- 400 loads of nearly 2,000 kg, in groups and with withdrawals, and a lot of 1399 lines. None took over 40 ms.
- 200 lots from 50 terminals at a time, a shutdown under a load, and the key at rates 5 and 100.
- CR LF, tabs, names with accents, bad UTF-8, lines of 256 and 257 bytes, an unfinished last line, and HTTP.
