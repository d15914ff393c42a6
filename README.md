# Cereal shelf life estimator

Fits staling rates to warm storage trials, extrapolates them to room temperature, and reports a cautious shelf life and the attribute that limits it.

## Running it
    stet build
    tmp/main examples/oat-flakes.csv --min-crunch 6 --max-rancidity 4 --min-vitamin 75

```text
Shelf life at 25 °C: 238 days
Limited by: rancidity in batch C

Days to each limit, with 95% confidence
attribute  limit        days  change                              batches
crunch     at least 6    356  straight (both fit; this is safer)  pooled (p = 0.391)
rancidity  at most 4     238  exponential                         differ (p < 0.001)
vitamin    at least 75   407  exponential                         pooled (p = 0.593)
```
[The rest of the report](examples/oat-flakes.txt) shows each fit, and each oven's measured rate beside the Arrhenius one. If those disagree, heat may be changing how the cereal stales, and the extrapolation shouldn't be trusted.

Each limit is in the unit of its measurements. `--room 22.5` sets the room's temperature, which is otherwise 25 °C. An option that's given twice is refused, even with the same value. The trial is a CSV file, or standard input, with a row for each measurement:

```text
batch,temperature,day,attribute,value
A,25,0,crunch,9.00
A,35,21,rancidity,1.08
A,45,84,vitamin,53.7
```
Temperatures are in Celsius, and are taken as exact, so give each oven's measured average over the trial in place of its setting, or each box's own. List each day 0 measurement once, under any temperature. Average repeated readings of one box into one row. Crunch, rancidity and vitamin each need a batch that was itself measured after day 0 at three temperatures or more. Other batches may have fewer if they're pooled.

A date doesn't cover an attribute in a batch that has no reading of it after day 0. Each such gap gets a line directly under "Limited by", as in `Not covered: rancidity in batch C`. They're ordered by crunch, rancidity and vitamin, and then by each batch's first row.

It exits with 0 if it gives a date, 1 if the trial can't support one, 2 for bad input or options, and 3 if the report can't be written. Reasons go to standard error.

## The journey to the shop
`--journey 14@20,30@38,7@30` gives 1 to 20 legs in order, each as days@Celsius, with no spaces. Days are whole, from 1 to 3650. A box is packed on day 0, travels the legs, and then stays in the room. With that option, [the example's report](examples/oat-flakes-journey.txt) begins:

```text
Shelf life with the journey, then at 25 °C: 174 days
Limited by: rancidity in batch C
Left on arrival: 123 days

Days to each limit, if the journey ended after each leg
leg  days  counted at  crunch  rancidity  vitamin
  1    14       25 °C     356        238      407
  2    30       38 °C     307        178      294
  3     7       30 °C     303        174      288
```
The life counts from packing, so it includes the legs, and so do the 100 years after which a limit is "not reached". The fall from one row to the next is what a leg costs. The usual tables follow, without the journey. A life that ends on the way still exits with 0, and says `Left on arrival: none, it runs out in leg 2`.

- **A leg's temperature is taken as steady and exact.** Hot days and cool nights stale a box faster than their average does, so split a leg that varies, or give it a temperature on the warm side.
- A leg that's cooler than the room is counted at the room's temperature.
- A fit's life is the earliest day on which any start, rate and activation energy within its 95% bound reach the limit on this journey. The fits, open shapes and pooling stay the same, but the worst batch, the safer shape and the limiting attribute are chosen anew.
- A trial with no date gets the same refusal with a journey. Otherwise there's no date if a leg, as given, is warmer than every temperature at which some fit's boxes were stored after day 0, even if the life ends before that leg. Each such attribute gets a line, for its first such fit and that fit's first such leg: `No date: vitamin was never stored as warm as leg 2.`

## Ignoring an oven that was too hot
The hottest oven can stale a cereal in a way that a shelf never would. With [a 55 °C oven added](examples/oat-flakes-hot-oven.csv), the example gets 362 days. `--max-oven 45` ignores each reading that was taken after day 0 and stored above 45 °C:

```text
Shelf life at 25 °C: 238 days
Limited by: rancidity in batch C
Ignored: 27 readings stored above 45 °C
```
Readings at exactly that temperature stay, and so do all those from day 0. The count is of all batches and attributes. Its line ends the report's opening lines, or follows the reasons if there's no date.

The answer is the one that you'd get with those readings' lines left blank, so line numbers are still your file's, three temperatures have to remain, and a leg can't be warmer than the ovens that do. There are two exceptions:
- A row that can't be read still stops the run, whatever its temperature.
- A batch whose rows are all ignored is still named, as not covered in each attribute.

## How it works
For each attribute:
1. **Rate.** A starting value, a rate and an activation energy (Ea) are fitted to all temperatures at once, by least squares. An exponential change is fitted to the values' logarithms.
2. **Shape.** Straight or exponential is ruled out if the other fits clearly better. If neither is, the one with the shorter life is used.
3. **Batches.** An F test compares one fit for all batches with a fit for each. At p ≥ 0.25 they're pooled, unless one batch by itself is clearly (p < 0.001) off a fit of the others. Otherwise the worst decides. If only one shape is left open, and they aren't pooled in it, each batch takes the shapes that its own readings leave open. Its life, cross-checks and rows in the tables are then those that it would get alone, except that a 0 counts as the same in every batch. The "change" column is the worst batch's.
4. **Caution.** The life is the one-sided 95% lower confidence bound, by profile likelihood, on the day that the average box reaches the limit.
5. **Cross-checks.** Each oven is also given a rate of its own. There's no date if heat clearly slows the staling, or if boxes kept up to 5 °C above the room, or cooler, clearly reach the limit before that life is up. So it pays to keep some boxes in the room.

The shelf life is the shortest of the three lives, rounded down.

## The cross-checks
- **What counts as an oven.** A fit's coolest storage temperature, and all up to and including 1 °C above it, are one oven. The coolest that's left starts the next. An oven's temperature is its warmest. The fits, the tables, the count of three temperatures and the limit on a leg use the temperatures as listed.
- **Which ovens are held against the life.** Those up to and including 5 °C above the room. One that's warmer than the room is held against the fit's cautious life at its own temperature, and any other against the life in the room.
- **How they're judged.** Once with the start and the scatter of all of the fit's ovens. And once alone, by a line in the fit's shape through just that oven's readings and the fresh ones, if those are five or more. Either withholds the date, at p < 0.001 shared among those ovens, and the warmest oven that fails is named.

## What can still get past
A date isn't a sign that the checks had enough to go on:
- **Noise can hide a bad batch.** It may be pooled with good ones, or its own readings may rule out its true shape. Batches that are pooled in the only open shape never take shapes of their own. On the other hand, a noisy batch that isn't pooled often leaves both shapes open, and gets an early date.
- **Noise can hide a rancid box.** The checks judge a line, and not single boxes. For a cereal that lasts 150 days, with a second reaction in the heat and a box from the room every 30 days, readings that were 5% off never got over 300 days in 400 simulated trials of 180 days. With readings 10% off, 53 did, and with trials of 90 days, 266 did.
- **An oven with under five readings,** counting the fresh ones, isn't judged alone. One whose readings have almost no scatter is judged harshly: four equal fresh readings and one box that's rounded up can withhold a sound date.
- **An oven more than 5 °C above the room** isn't held against the life, even if only its warmest box is. That cereal gets 530 days if its coolest boxes are at 30.01 °C.
- **Boxes more than 1 °C apart** count as separate ovens, each with fewer readings to show anything. Real ovens within 1 °C count as one, so slowing between them isn't seen.

Nor does anything warn of these:
- **Scores that never move count as certain.** If whole-number crunch scores are all 9 in a short trial, crunch is "not reached", however soon it really goes.
- **Fahrenheit passes for Celsius.** The example with its ovens as 95, 104 and 113 gets 5667 days.
- **A room that's warmer than every oven gets a date,** as with `--room 60` on the example, though such a leg is refused.
- **A journey can outlast boxes that were stored in just that way,** since the cross-checks don't look at it. Boxes at 31 °C were rancid by day 120, yet `--journey 180@31` got 353 days.
- **Two ovens can pass for three.** The example without its 40 °C oven is refused, but gets 222 days once the last boxes at 45 °C are listed at 45.1. Unchanged boxes from a freezer count as a third too.
- **A slip in a day can hide the worst batch.** With 840 for 84 on line 105, the example gets 298 days.
- **Pooling can hide a batch that's worse only when it's cool,** if a noisy hot oven makes the batches look alike. One that lasts 300 days, among five that last 700, got up to 522.

## Slipped decimal points
Each batch with eight readings or more of an attribute has up to two suspects: the reading farthest from its own straight fit, and the one farthest, in logarithms, from its own exponential fit. A tie goes to the first in the file. A suspect has slipped if multiplying it by ten, or dividing it by ten, and refitting lowers both fits' sums of squares, at least one to under a tenth. A 0 hasn't slipped, and what a 0 counts as stays fixed meanwhile. Nothing is corrected or dropped. There's no date, and each slipped reading is named:

```text
No date: line 93: rancidity in batch C looks like a slipped decimal point.
```
The rule has limits, so still check what you type:
- It doesn't look at a batch with fewer than eight readings, or at days and temperatures.
- Two slips in one batch's readings of an attribute can hide each other: the example with 0.284 for 2.84 and 0.344 for 3.44 gets 298 days. Wide scatter, or a 0, can hide one too.
- It misses a slip that happens to suit one of the shapes. Of the 234 possible slips in the example, it names 226. Of the other eight, one leaves the date as it was, and seven give dates that are too early, from 63 to 222 days.
- Other typos may pass. In the example, 2.84 typed as 2.48 gives 253 days, and as 0.0284 gives 345.
- A true reading can look slipped. With rancidity that starts at 0.5 and noise of 0.15, up to 1% of sound simulated trials were refused.

## How far it's checked
The proofs show that the right readings go into each calculation, and that its answer is obeyed. **They don't show that the answer is right,** so it isn't proved that your cereal lasts until the date. Nor do they show that a run finishes, or ever gives a date. They start once the file and the options have been read.

Below, a *fit* is the curve for one attribute, in one batch or in pooled batches. Its *cautious life* is the 95% bound on the days until it reaches the limit. A shape, straight or exponential, is *open* if it wasn't ruled out, for all of the batches or for one that takes its own shapes.

**Proved** of every date, from the readings that weren't ignored:
- For each attribute, one batch was itself measured after day 0 at three different temperatures. So was each batch that has a fit of its own, in any open shape.
- Every reading is used once in each shape that's open for its batch: in one pooled fit, or else in its own batch's. No reading above 0 is replaced by another value.
- Batches are pooled only if the p-value for all of them together is at least 0.25, and each batch's own is at least 0.001.
- Every fit is made for the room that you asked for, and judged against its own attribute's limit.
- The date is no later than the cautious life of any fit, in any open shape. Without a journey, it's the shortest of the reported lives, rounded down.
- If several batches aren't pooled in the only shape that they leave open together, each is fitted alone, and those fits bound the date. If both are open and they're pooled in neither, each batch's fit in both shapes does.
- The search for slipped decimal points found none, and each fit in an open shape passed the cross-checks. What those checks catch is only tested.
- The list behind the "Not covered" lines has each batch and attribute with no reading after day 0, and no others.
- The report begins with the date and the attribute that set it. It names the batch too, unless they were pooled.
- Only a report or the help goes to standard output, so a refusal or a bad row never comes with a date.

**Proved** of a journey:
- It never turns a refusal into a date.
- It never makes a date later, and nor does adding legs to its end.
- Its date is no later than any fit's cautious life on that journey, in any open shape. It's the shortest of those lives, after any number of the legs, rounded down.
- A trial that has a date loses it if, and only if, a leg is warmer than all of the ovens behind some fit.
- The days left on arrival are the life less the legs' days. If the life runs out on the way, the right leg is found.

**Proved** of `--max-oven`:
- It ignores the readings that were taken after day 0 and stored above that temperature, and no others. Without the option, none is ignored.
- What an ignored reading measured never changes the date, as long as its row can be read.
- A report's opening lines end with the true count of ignored readings, with or without a journey. Without the option, there's no such line.
- A batch whose rows are all ignored is still in the list behind the "Not covered" lines.

**Only tested:**
- The numbers themselves: the fits, which shapes are left open, the p-values, the cross-checks, and the bounds. They're compared with exact trials, statistical tables and a separate calculation in test/reference.py, which needs Python 3.
- That a batch's own shapes are those that it would get alone. Drawn batches of both shapes are run together and apart, with a journey and without.
- Which boxes make an oven, and which ovens contradict a fit. Drawn trials are compared with a slow model of those rules.
- A fit's cautious life on a journey, with cool legs counted at the room's temperature and the 100 years counted from packing. It's compared with exact trials, a fine grid of energies and test/reference.py, and is too late in about one simulated trial in twenty.
- Reading `--journey`, which fit and leg its refusal names, the table of legs, and the words after "Left on arrival".
- Reading `--max-oven`, how its temperature is written, and the "Ignored" line after a refusal. The whole answer is compared with the one for a file with those lines left blank.
- That the search for slips finds just what its rule says, and names the right lines. It's compared with a slow model of the rule.
- That the bound is cautious. In simulated trials, it's too late about one time in twenty, or less often. That includes a batch that's clearly the worst, and exponential change with constant noise, where the tests allow 30 trials in 400.
- That a clearly bad batch is found among as many as a hundred good ones, and when it was stored differently from them.
- That a good trial does get a date, and which attribute and batch a tie names.
- Reading the CSV: that no row is lost, and that a bad one is noticed.
- Reading the limits and `--room`, and that an option that's given twice is refused.
- The words and order of the "Not covered" lines, and that none is lost or repeated.
- The rest of the report, and the exit codes.

**Checked on every run:** numbers are in range as they're read, and no life is negative or NaN.

**Known to fall short:**
- A pooled date is cautious for the average batch only if they shared their ovens, and not for one that's worse by less than the trial can detect. In src/caution.tests, it's too late for that batch in 10% of trials when one of ten stales a tenth faster. When one starts nearer the limit, and lasts 30 days where the others last 36, it's too late in 26% of trials with three batches and 55% with ten. If such a batch has the hottest oven to itself, the date can be too late for all of them: 373 days, for batches that last 300 and 345.
- Readings that follow neither shape, or don't follow the Arrhenius equation, can still get a date, and it can be far too late or too early. With a second reaction that takes over in the heat, and no boxes near the room's temperature, a cereal that lasts 291 days got about 920. Crunch that bottomed out at 0 in the ovens got 0 days, for a cereal that lasts 100.
- The bound doesn't allow for an error in a temperature. With ovens typically half a degree off what the file says, the date was too late in 12% to 42% of simulated trials.
- A 0 is taken as measured. With exponential rancidity that starts at 0.2, and anything under 0.3 written as 0, the date was too late in half of the simulated trials.
- Each row is taken as a separate box. With three rows from each box, the date was too late in 16% of simulated trials.
- A typo that isn't caught as a slip is used as it stands, and can make the date too late.
- A batch that's named as not covered may reach that attribute's limit before the date.
- The worst energy is found by a numerical search, which can pick the wrong one of two that are almost equally bad. In 66,000 simulated journeys after poor trials, a finer search found an earlier life once, by 0.01 days in 247.
