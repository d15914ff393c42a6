# Reviews

Bugs 1 to 5 below have since been fixed, and an option that's given twice is now refused. The owner kept the other points as they are, and README.md warns of each.

## 2027-01-07, of commit 093ec94
Two bugs were found. Each gives far too late a date, with exit 0 and no warning. Every run below has the limits `--min-crunch 6 --max-rancidity 4 --min-vitamin 75`. All of the data is made up.

### Bug 1: two good batches hide the worst one, if its change has another shape
Batches A and B go rancid in a straight line, on day 450. Batch C does so exponentially, on day 300. All three follow the Arrhenius equation exactly, and share their ovens and days.

```sh
awk 'BEGIN { print "batch,temperature,day,attribute,value"
  for (b = 1; b <= 3; b++) for (t = 35; t <= 45; t += 5) for (d = (t > 35) * 7; d <= 28; d += 7) {
    age = d * exp(8400 * (1 / 298.15 - 1 / (t + 273.15))); row = substr("ABC", b, 1) "," t "," d
    printf "%s,rancidity,%.2f\n", row, b == 3 ? 0.8 * 5 ^ (age / 300) : 0.8 + 3.2 * age / 450
    printf "%s,crunch,%.2f\n%s,vitamin,%.1f\n", row, 9 - age / 300, row, 100 - age / 40 } }' > shapes.csv
```
- **Right:** at most 300 days, limited by batch C, or else no date. SPEC.md says that the worst batch decides when batches differ significantly, and rule 4 in NOTES.md adds "Good batches never hide it". C's rows alone get 291 days.
- **Got:** `437 days`, `Limited by: rancidity in batch A`, beside `differ (p < 0.001)`. C is shown as the best batch, with 497 cautious days. With `--journey 30@38` it's 371 days, where C alone gets 226.
- With noise of 0.02, the date was too late in 84% of 400 such trials, and in 4% for C alone. README.md warns only of readings that follow neither shape, and of differences too small to detect.

### Bug 2: boxes in the room are passed over if it measured 25.1 °C
README.md says to keep boxes in the room, and to give measured averages in place of settings. Here the room's boxes are listed at 25.1 °C. They read 3.47 on day 120, 4.08 on day 150 and 4.70 on day 180.

```sh
awk 'BEGIN { print "batch,temperature,day,attribute,value"; split("25.1 35 45 55", ovens)
  for (i = 1; i <= 4; i++) for (d = (i > 1) * 30; d <= 180; d += 30) {
    x = 1 / 298.15 - 1 / (ovens[i] + 273.15); row = "A," ovens[i] "," d
    printf "%s,rancidity,%.2f\n", row, 1 + d * (0.02 * exp(2400 * x) + 0.0005 * exp(20400 * x))
    printf "%s,crunch,9\n%s,vitamin,100\n", row, row } }' > room.csv
```
- **Right:** no date, as the same file gets with 25 in place of 25.1, or with `--room 25.1`. README.md says that there's none if boxes kept in the room clearly reach the limit first. They did by day 150, and a tenth of a degree can't account for 400 days.
- **Got:** `549 days`, and the same with 25.01. With `--journey 200@25.1`, which is just how those boxes were stored, it's `546 days` and `Left on arrival: 346 days`.
- The letter of NOTES.md ("at the room's temperature, or cooler") allows this. It's counted as a bug since a user who follows both pieces of README.md's advice loses the check whenever the room runs a little warm.

### For the owner to decide
These could hurt a user, but may be as you want them. README.md doesn't warn of the first four:
- **Scores that never move count as certain.** A 14-day trial whose whole-number crunch scores were all 9 showed crunch as "not reached" in 100 years. It got 499 days, though crunch lasts 300.
- **A second `--journey` silently replaces the first.** On the example, `--journey 30@38 --journey 7@30` gives 234 days, for the last leg alone. Joined by a comma, they give 174.
- **Fahrenheit passes for Celsius.** The example with its ovens as 95, 104 and 113 gets 5667 days.
- **A room that's warmer than every oven gets a date,** as with `--room 60` on the example, though a leg at 45.01 °C is refused.

README.md names these gaps, and each is still there:
- A second reaction in the heat, with no boxes in the room: 1724 days for a cereal that lasts 286. Crunch that bottoms out at 0: 0 days for one that lasts 100.
- Pooling, when a batch that's 15% faster has the hottest oven to itself among ten good ones: with noise of 0.2, too late for it in 26 of 60 trials, with dates up to 391 days for a life of 300.
- Ovens half a degree off: too late in 23% of 400 trials. Zeros for values under 0.3: 28%. Three rows from each box: 20%. The example's rows pasted twice get 246 days for 238.
- Typos in the example's 2.84 (line 93): 2.48 gives 253 days, 0 gives 327 and 0.0284 gives 345. Two slips that hide each other give 298.
- Without batch C's rancidity, the example gets 298 days and a "Not covered" line. Cut short just before batch C, it gets 298 with nothing to show that C is missing.

### Also tried, with no bug found
- **Options:** the edges and odd spellings of `--max-oven` and `--journey`, the two together, and rooms from -100 to 200 °C.
- **Files:** a byte-order mark, CRLF, lone CRs, UTF-16, semicolons, a line break in a batch's name, and line numbers after blank rows and notes of several lines. Also a link, a pipe, a folder, closed streams, the report as input, and the example cut at every byte.
- **4,000 random trials,** many with extreme values. None panicked, no journey made a date later, and `--max-oven` always matched the file with those lines left blank. Reordering the rows changed the date only in four that had a reading on day 1e30.
- **Caution:** 46 simulated setups, of 600 or 2,000 trials each. The date was too late in at most 8.5%. The highest rates were for short trials of one batch, and that setup gave 7% over 2,000.
- **Size:** 2,000 batches take 4 s. With each batch's own measured temperatures, they take 12 s if those are within half a degree of the settings, and 46 s within 2.4 degrees.

## 2027-01-07, second review, of commit bf73aae
Three more bugs were found, all in the cross-checks. The first two give far too late a date, with exit 0 and no warning. They use the cereal of bug 2, which is rancid by day 150, but with its room boxes listed at 25 °C or below. The limits are as above, and all of the data is made up. The code hasn't changed, so bugs 1 and 2 are still open.

### Bug 3: with readings that are 5% off, boxes that went rancid in the room don't withhold the date
Each reading is 5% high or low, by turns. The room's boxes read 1.05, 1.53, 2.34, 2.70, 3.63, 3.87 and 4.92, from day 0 to day 180.

```sh
awk 'BEGIN { print "batch,temperature,day,attribute,value"
  for (t = 25; t <= 55; t += 10) for (d = (t > 25) * 30; d <= 180; d += 30) {
    x = 1 / 298.15 - 1 / (t + 273.15); row = "A," t "," d; error = d % 60 ? 0.95 : 1.05
    printf "%s,rancidity,%.2f\n", row, error * (1 + d * (0.02 * exp(2400 * x) + 0.0005 * exp(20400 * x)))
    printf "%s,crunch,9\n%s,vitamin,100\n", row, row } }' > noisy.csv
```
- **Right:** no date, as with errors of 4%, or one of about 150 days. NOTES.md gives none if the room's boxes, at their own measured rate, clearly (p < 0.001) pass the limit first. A line through their seven readings is at 11.1 on day 482, which is over 15 standard errors past the limit of 4 (p < 0.0001).
- **Got:** `482 days`, though a box in the room was measured past the limit on day 180. With `--journey 180@25`, it says `Left on arrival: 302 days`. With `--max-oven 45`, it's 157 days.
- With random noise in place of turns, the date was over 300 days in 14 of 400 trials at 3%, in 166 at 5% and in 288 at 10%. README.md warns of this cereal only when there are "no boxes in the room".

### Bug 4: both cross-checks are lost if each box has its own temperature
A box that's taken out on day 30 has another measured average than one that stays until day 180. Here they're listed at 24.99, 24.98 and so on down to 24.94 °C, and likewise in each oven. There's no noise.

```sh
awk 'BEGIN { print "batch,temperature,day,attribute,value"
  for (t = 25; t <= 55; t += 10) for (d = (t > 25) * 30; d <= 180; d += 30) {
    x = 1 / 298.15 - 1 / (t + 273.15); row = "A," (t - d / 3000) "," d
    printf "%s,rancidity,%.2f\n", row, 1 + d * (0.02 * exp(2400 * x) + 0.0005 * exp(20400 * x))
    printf "%s,crunch,9\n%s,vitamin,100\n", row, row } }' > boxes.csv
```
- **Right:** no date, as the same values get under 25, 35, 45 and 55. The room's boxes read 4.08 on day 150 and 4.69 on day 180. All were cooler than 25 °C, so unlike bug 2, this breaks the letter of NOTES.md.
- **Got:** `545 days`.
- The comparison between ovens is lost too. Crunch that falls from 9 by 0.02, 0.004 and 0.03 a day at 35, 45 and 55 °C is refused, since heat slows it. With each later box listed 0.1 °C cooler than the last, it gets 321 days, though the 35 °C boxes were at the limit on day 150.
- README.md suggests one average for each oven. But it doesn't require that, and nothing says that the checks were skipped.

### Bug 5: a sound trial with such temperatures is refused, for a false reason
Crunch follows the Arrhenius equation, lasts 300 days, and is read to 0.1. Two fresh boxes both read 9.0. By day 84, it's 7.2, 6.3 and 5.2 at about 35, 40 and 45 °C.

```sh
awk 'BEGIN { print "batch,temperature,day,attribute,value"
  for (t = 35; t <= 45; t += 5) for (d = (t > 40) * 21; d <= 84; d += 21) {
    at = t - d / 2100; age = d * exp(7200 * (1 / 298.15 - 1 / (at + 273.15))); row = "A," at "," d
    printf "%s,crunch,%.1f\n%s,rancidity,1\n%s,vitamin,100\n", row, 9 - age / 100, row, row } }' > sound.csv
```
- **Right:** about 291 days, which it gets with `at = t`. NOTES.md refuses only what clearly (p < 0.001) stales more slowly in the heat, and this plainly stales faster.
- **Got:** exit 1, and `No date: crunch in batch A stales more slowly when it's warmer`.
- With noise of 0.1, and each box within 0.3 °C of its oven's setting, 41 of 200 sound trials were refused like this. With one temperature for each oven, none was.

### For the owner to decide
README.md doesn't warn of the first three:
- **A journey can outlast the boxes that were stored in just that way.** With the cereal of bug 2 in ovens at 30, 40, 50 and 60 °C, the 30 °C boxes read 4.66 on day 150. Yet `--journey 180@30` gives 477 days and `Left on arrival: 297 days`. Only boxes in the room are cross-checked, and never against a journey.
- **Two ovens can pass for three.** The example without its 40 °C oven is refused. It gets 222 days once the last boxes at 45 °C are listed at 45.1, and 217 if unchanged boxes from a freezer are added.
- **A limit or a room that's given twice takes its last value,** as `--journey` does. A second `--max-rancidity 5` gives the example 270 days for 238.
- **A slip in a day can hide the worst batch.** With 840 for 84 on line 105, the example gets 298 days. Seven of the 117 such slips give more than 260.
- **Pooling can hide a batch that's worse only when it's cool.** Five batches last 700 days and one lasts 300, but all are alike at 60 °C. With ovens at 30, 45 and 60 °C and 10% noise, the date was too late in 10 of 60 trials, and up to 522 days. For that batch alone, it never was.

### Also tried, with no bug found
- **Caution:** 260 random setups of 100 trials each, with both shapes, noise that's constant or grows with the value, repeated boxes, freezers and ovens up to 60 °C. In none was the date too late in more than 13 trials. Energies from 0 to 450 kJ/mol gave no late date either.
- **Hiding the worst batch** behind a widely scattered one (once in 400 trials), behind a typo in a good one, or by leaving it one oven. Also a batch that's bad only in the room, among up to nine good ones.
- **Typos in the example:** 693 wrong temperatures, wrong attributes and days with swapped digits. None gave more than 246 days.
- **Text and options:** 16 odd spellings of a number, ditto marks and open quotes with each kind of line ending, escape codes in a name, the file pasted twice, two files, decimal commas and empty options.
- **Size:** 500 batches that differ, with 20 legs, take 5 s.
