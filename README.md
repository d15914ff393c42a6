# Cereal shelf life estimator

This command works out how long a cereal will keep on a shelf, without your having to wait that long. You store boxes in ovens at three temperatures or more, and measure their crunch, rancidity and vitamin content every few weeks. It extrapolates those readings to room temperature, and gives a cautious shelf life and the attribute that limits it. If the trial can't support a date, it says why.

Read [what can make a date wrong](#what-can-make-a-date-wrong) before you print one on a box.

## Getting a date
Build the command, and give it a trial and a limit for each attribute:

```sh
stet build
tmp/main examples/oat-flakes.csv --min-crunch 6 --max-rancidity 4 --min-vitamin 75
```
```text
Shelf life at 25 °C: 238 days
Limited by: rancidity in batch C

Days to each limit, with 95% confidence
attribute  limit        days  change                              batches
crunch     at least 6    356  straight (both fit; this is safer)  pooled (p = 0.391)
rancidity  at most 4     238  exponential                         differ (p < 0.001)
vitamin    at least 75   407  exponential                         pooled (p = 0.593)
```
[The rest of the report](examples/oat-flakes.txt) shows the rates behind those days.

The trial is a CSV file, or standard input, with a row for each reading. Temperatures are in Celsius. A fresh box is on day 0, and may be listed under any temperature.

```text
batch,temperature,day,attribute,value
A,25,0,crunch,9.00
A,35,21,rancidity,1.08
A,45,84,vitamin,53.7
```
Each of the three attributes needs one batch that was measured after day 0 at three temperatures or more. Other batches may have fewer if they prove to be alike. If a batch has no reading of an attribute after day 0, a line under "Limited by" says so, as in `Not covered: rancidity in batch C`. Those lines go by crunch, rancidity and vitamin, and then by each batch's first row.

The command exits with 0 if it gives a date, 1 if the trial can't support one, 2 for bad input or options, and 3 if the report can't be written. Reasons go to standard error.

## Options
| Option | What it does |
|-|-|
| `--min-crunch`, `--max-rancidity`, `--min-vitamin` | These set the limits, in the units of your readings. All three are required. |
| `--room 22.5` | This sets the shelf's temperature, which is otherwise 25 °C. |
| `--journey 14@20,30@38,7@30` | This counts the trip to the shop. |
| `--max-oven 45` | This ignores readings that were stored above that temperature. |

An option that's given twice is refused, even with the same value.

### The journey to the shop
A journey has 1 to 20 legs, each written as days@Celsius, with no spaces. Days are whole, from 1 to 3650. A box is packed on day 0, travels the legs in order, and then stays in the room. With the journey above, [the example's report](examples/oat-flakes-journey.txt) begins:

```text
Shelf life with the journey, then at 25 °C: 174 days
Limited by: rancidity in batch C
Left on arrival: 123 days
```
A table then gives the life after each leg, and the usual tables follow without the journey. The life counts from packing. One that ends on the way still exits with 0, and says `Left on arrival: none, it runs out in leg 2`.

A leg that's cooler than the room is counted at the room's temperature. A trial with no date gets the same refusal with a journey. There's also no date if a leg, as given, is warmer than all of the stored boxes of some batch, or of some batches that are treated as one, even if the life ends before that leg. Each such attribute gets a line, which names the first such leg.

### Ignoring an oven that was too hot
The hottest oven can stale a cereal in a way that a shelf never would. With [a 55 °C oven added](examples/oat-flakes-hot-oven.csv), the example gets 362 days. With `--max-oven 45` it gets 238 again, and the report's opening lines end with `Ignored: 27 readings stored above 45 °C`. If there's no date, that line follows the reasons.

Readings at exactly that temperature stay, and so do all those from day 0. The answer is the one that you'd get with the ignored lines left blank, with two exceptions. A row that can't be read still stops the run, and a batch whose rows are all ignored is still named as not covered.

## How the date is worked out
Each attribute goes through these steps. The shelf life is the shortest of the three lives, rounded down.

1. **Slipped decimal points are looked for.** A batch with eight readings or more has up to two suspects: the reading farthest from its own straight curve, and the one farthest, in logarithms, from its own exponential curve. A tie goes to the first in the file. A suspect has slipped if multiplying or dividing it by ten lowers both curves' sums of squares, at least one to under a tenth. A 0 hasn't slipped, and what it counts as stays fixed meanwhile. A slip means no date, and its line is named.
2. **Curves are fitted.** A *fit* is a starting value, a rate and an activation energy (Ea), which says how much heat speeds the change by the Arrhenius equation. It's found by least squares, for all temperatures at once, and in two *shapes*: straight, and exponential, which uses the values' logarithms.
3. **Batches are compared.** They're *pooled* into one fit if an F test finds them alike (p ≥ 0.25), and no batch is clearly (p < 0.001) off a fit of the others. Otherwise each has its own fit, and the worst decides.
4. **A shape is chosen.** A shape stays *open* unless the other fits clearly better. If both are open, the shorter life is used. If only one is, and the batches aren't pooled in it, each batch takes the shapes that its own readings leave open. It then gets the life, checks and rows that it would get alone, except that a 0 counts as the same in every batch. The "change" column is the worst batch's.
5. **The life is made cautious.** A fit's *cautious life* is the one-sided 95% lower confidence bound, by profile likelihood, on the day that the average box reaches the limit. That level and the 0.25 are from the ICH Q1E stability guideline. A limit that's over 100 years from packing is "not reached". A journey keeps the same fits, but finds their cautious lives and the worst of them anew.
6. **Each fit is cross-checked** against a separate rate for each *oven*. An oven is the coolest boxes that are left, with all those up to and including 1 °C warmer, and is known by its warmest. The other steps use temperatures as they're listed.
   - There's no date if heat clearly slows the staling.
   - There's no date if an oven up to and including 5 °C above the room, or cooler, clearly passes the limit before the cautious life is up. One that's warmer than the room is held to the life at its own temperature. Each is judged with the start and scatter of all the ovens, and also alone with the fresh boxes, if that makes five readings or more. "Clearly" is p < 0.001, shared among those ovens, and the warmest that fails is named.

## What can make a date wrong
A report won't warn you of most of these. A date isn't a sign that the checks had enough to go on.

### Mistakes that you can avoid
- **Give temperatures in Celsius.** Fahrenheit passes for it, and the example with its ovens as 95, 104 and 113 gets 5667 days.
- **Give measured temperatures, and not settings.** Use each oven's average over the trial, or each box's own, since they're taken as exact. With ovens half a degree off, the date was too late in 12% to 42% of simulated trials.
- **Check what you type.** A typo that isn't caught is used as it stands, and can make the date too late.
  - In the example, 2.84 typed as 2.48 gives 253 days, and as 0.0284 gives 345.
  - The search for slips doesn't look at days, temperatures, or a batch with under eight readings. With 840 for 84 on line 105, the worst batch is hidden, and the example gets 298 days.
  - Two slips can hide each other: 0.284 for 2.84 with 0.344 for 3.44 gives 298 days. Wide scatter, or a 0, can hide one too.
  - A slip that suits one of the shapes is missed. That's 8 of the example's 234 possible slips, of which one leaves the date alone and seven give 63 to 222 days.
- **Give each box one row for an attribute.** Average repeated readings, and list each fresh one once. With three rows from each box, the date was too late in 16% of simulated trials.
- **Don't write 0 for "not detected".** A 0 is taken as measured. With exponential rancidity that starts at 0.2, and anything under 0.3 written as 0, the date was too late in half of the simulated trials.
- **Measure finely enough to see a change.** If whole-number crunch scores are all 9 in a short trial, crunch is "not reached", however soon it really goes.
- **Use three ovens that really differ.** The example without its 40 °C oven is refused, but gets 222 days once the last boxes at 45 °C are listed at 45.1. Unchanged boxes from a freezer count as a third too.
- **Keep an oven's boxes within 1 °C, and the ovens further apart.** Otherwise the cross-checks split an oven into several, each with fewer readings to show anything, or join two, and miss slowing between them.
- **Keep some boxes in the room, and compare the report's measured and Arrhenius rates.** If they disagree, don't trust the date. Readings that follow neither shape, or not the Arrhenius equation, can get one that's far off.
  - With a second reaction that takes over in the heat, and no boxes near the room, a cereal that lasts 291 days got about 920. Crunch that bottomed out at 0 in the ovens got 0 days, for a cereal that lasts 100.
  - An oven isn't held against the life if even its warmest box is over 5 °C above the room. A two-reaction cereal that lasts 150 days gets 530 if its coolest boxes are at 30.01 °C.
  - An oven with under five readings, counting the fresh ones, isn't judged alone.
- **Put every batch in the same ovens.** A pooled date is cautious for the average batch only if they shared them. When a worse batch had the hottest oven to itself, batches that last 300 and 345 days got 373.
- **Measure every attribute in every batch.** A batch that's named as not covered may reach that limit before the date.
- **Don't ask for a room that's warmer than every oven.** `--room 60` gets a date on the example, though such a leg is refused.
- **Split a leg whose temperature varies,** or give it one on the warm side. A leg is taken as steady and exact, but hot days and cool nights stale a box faster than their average does.

### Limits of the method
- **Noise can hide a bad batch.** Its own readings may rule out its true shape. Or it may be pooled with good ones, and a pooled date is cautious only for the average batch. Batches that are pooled in the only open shape never take shapes of their own.
  - When one of ten stales a tenth faster, the date was too late for it in 10% of simulated trials.
  - When one starts nearer the limit, and lasts 30 days where the others last 36, that was 26% with three batches and 55% with ten.
  - A noisy hot oven can hide a batch that's worse only when it's cool. One that lasts 300 days, among five that last 700, got up to 522.
- **Noise can hide a rancid box,** since the cross-checks judge a line and not single boxes. Take the cereal that lasts 150 days, with a box from the room every 30 days for 180. With readings 5% off, none of 400 simulated trials got over 300 days. With readings 10% off, 53 did, and with 5% in trials of 90 days, 266 did.
- **A journey isn't cross-checked,** so it can outlast boxes that were stored in just that way. Boxes at 31 °C were rancid by day 120, yet `--journey 180@31` got 353 days.
- **The search for the worst energy can pick the wrong one** of two that are almost equally bad. In 66,000 simulated journeys after poor trials, a finer search found an earlier life once, by 0.01 days in 247.
- **A sound trial can get an early date, or none.**
  - A noisy batch that isn't pooled often leaves both shapes open, and gets an early date.
  - An oven with almost no scatter is judged harshly. Four equal fresh readings and one box that's rounded up can withhold the date.
  - A true reading can look slipped. With rancidity that starts at 0.5 and noise of 0.15, up to 1% of sound simulated trials were refused.

## What is proved, and what is only tested
The proofs show that the right readings go into each calculation, and that its answer is obeyed. **They don't show that the answer is right,** so it isn't proved that your cereal lasts until the date. Nor do they show that a run finishes, or ever gives a date. They start once the file and the options have been read.

**These are proved of every date,** from the readings that weren't ignored:
- For each attribute, one batch was itself measured after day 0 at three different temperatures. So was each batch that has a fit of its own, in any open shape.
- Every reading is used once in each shape that's open for its batch: in one pooled fit, or else in its own batch's. No reading above 0 is replaced by another value.
- Batches are pooled only if the p-value for all of them together is at least 0.25, and each batch's own is at least 0.001.
- Every fit is made for the room that you asked for, and judged against its own attribute's limit.
- The date is no later than the cautious life of any fit, in any open shape. Without a journey, it's the shortest of the reported lives, rounded down.
- If several batches aren't pooled in the only shape that they leave open together, each is fitted alone, and those fits bound the date.
- The search for slips found none, and each fit in an open shape passed the cross-checks.
- The list behind the "Not covered" lines has each batch and attribute with no reading after day 0, and no others.
- The report begins with the date and the attribute that set it. It names the batch too, unless they were pooled.
- Only a report or the help goes to standard output, so a refusal or a bad row never comes with a date.

**These are proved of a journey:**
- It never turns a refusal into a date. It never makes a date later, and nor does adding legs to its end.
- Its date is the shortest cautious life of any fit, in any open shape, after any number of the legs, rounded down.
- A trial that has a date loses it if, and only if, a leg is warmer than all of the stored boxes behind some fit.
- The days left on arrival are the life less the legs' days. If the life runs out on the way, the right leg is found.

**These are proved of `--max-oven`:**
- It ignores the readings that were taken after day 0 and stored above that temperature, and no others. Without the option, none is ignored.
- What an ignored reading measured never changes the date, as long as its row can be read.
- A report's opening lines end with the true count of ignored readings. Without the option, there's no such line.
- A batch whose rows are all ignored is still in the list behind the "Not covered" lines.

**The rest is only tested:**
- The fits, the open shapes, the p-values and the cautious lives, with a journey or without, are compared with exact trials, statistical tables and a separate calculation in test/reference.py.
- What the search for slips and the cross-checks catch is compared with slow models of their rules.
- In simulated trials that follow the fit, the date is too late about one time in twenty, or less often. For the worst batch, and for exponential change with constant noise, the tests allow 30 trials in 400.
- A batch with its own shapes gets what it would get alone, and a clearly bad batch is found among as many as a hundred good ones, or when it was stored differently.
- A good trial gets a date, and a tie or a refusal names the right attribute, batch and leg.
- The file and the options are read rightly, with no row lost and no bad one passed. With `--max-oven`, the whole answer is the one for blank lines.
- The rest of the report, the words and order of the "Not covered" lines, and the exit codes are as described.

Every run also checks that numbers are in range as they're read, and that no life is negative or NaN.

## Working on the program
`stet prove` checks the proofs, and `stet test --scripts` runs the tests, one of which needs Python 3. [NOTES.md](NOTES.md) has the rules that must always hold, and the finer ones.

Start reading at `assess` in src/assessment.stet, which takes one attribute through the steps above. Each module's tests are beside it. The whole command's tests are in src/main.tests and src/command/, and their shared helpers are in src/testing/. The terms in the claims about assessments and shapes are defined in src/specs/, and lemmas are in src/proofs/.
