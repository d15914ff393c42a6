# Notes

## Open questions
- **Should the date hold for the worst batch, even when the trial can't tell it from the rest?** Rules 1 and 5 aren't met for such a batch today. The spec has batches pooled unless they differ significantly, and a pooled date is cautious only for the average batch. In simulations where one batch truly lasted 30 days and the others 36, the date was too late for it in 26% of trials with three batches, and in 55% with ten. If the worse batch has the hottest oven to itself, the date can be too late for all of them: 373 days, for batches that last 300 and 345. Never pooling would close this, but it shortens dates and goes against the spec, so pooling is kept.
- **Should a fit that plainly misses its readings get a date?** It does today, unless heat clearly slows the staling, or boxes in the room contradict it. Rules 1 and 5 aren't met then. With a second reaction that takes over in the heat, and no boxes in the room, a cereal that lasts 291 days got about 920. Checking the coolest oven as the room's boxes are checked caught that when the readings were precise, but it also refused up to a third of trials whose ovens were half a degree off, so it isn't done. A misfit can be far too early as well: crunch that bottomed out at 0 in the ovens got 0 days, for a cereal that lasts 100.
- **How far may an oven be from its setting?** Temperatures are taken as exact. With ovens typically half a degree off, the date was too late in 12% to 42% of simulated trials, against rule 5. Given a tolerance, the bound could allow for it, with shorter dates.
- **Does 0 mean "not detected"?** It's taken as a measured value. With exponential rancidity that starts at 0.2, and anything under 0.3 written as 0, the date was too late in half of the simulated trials. The alternative is to ask for the detection limit, and fit such readings as lying anywhere below it.
- **Is each row a separate box?** Taken as yes. With three rows from each box, the date was too late in 16% of simulated trials. Averaging rows of one batch, oven and day would mend that, but would waste true repeats.
- **Must every cereal have all three attributes?** Taken as yes. A trial with no vitamin readings has no storage temperatures for vitamin, so it gets no date.
- **How cautious, and how significant?** The spec gives no numbers, so these are the ones in the ICH Q1E stability guideline: a one-sided 95% bound on the average box, and batches differ when p < 0.25. That test lets many good batches hide a bad one, so they also differ when any one batch is off a fit of the others at p < 0.001, which the guideline doesn't ask for.
- **What are the limits and the room temperature?** The limits have to be given on each run. The room is 25 °C unless it's given too.

## Rules that must always hold
1. The date is never later than the first limit that my cereal reaches, and I'm told which attribute that is.
2. Shelf life is rounded down to whole days, never up.
3. I get no date unless, for each of crunch, rancidity and vitamin, one batch was itself measured at three storage temperatures or more.
4. When my batches differ significantly, the worst one decides. Good batches never hide it.
5. The date is cautious: the true shelf life is shorter in only about one trial in twenty.
6. A row that can't be read stops the run. It's never skipped or guessed at.
7. No reading is ever corrected or dropped for me. One that has slipped, by the rule in README.md, means no date.
8. A date always names each batch and attribute that it doesn't cover, and no others.

## Other rules
- Heat is assumed not to slow staling: activation energies are sought from 0 to 300 kJ/mol. So an attribute that doesn't change in the ovens gets no credit for their heat.
- An attribute that clearly (p < 0.001) stales more slowly when it's warmer gets no date. That may show over all of the ovens, or between any two, with the 0.001 shared among the pairs.
- There's no date if boxes stored at the room's temperature, or cooler, at their own measured rate, clearly (p < 0.001) pass an attribute's limit before its cautious life is up. That goes for any attribute, even one that wouldn't limit the date.
- Each attribute gives the first refusal that applies: too few temperatures in all, no batch at three, slipped readings, and then the others.
- In the search for slips, two distances from a fit are tied if they agree to one part in a million. A reading's line is the one on which its row starts, counting the header and blank lines.
- A fit needs four measurements, since three leave no scatter to judge it by.
- Batches with too little data to compare aren't pooled. A batch with no readings of an attribute plays no part in that attribute. One whose readings of it are all from day 0 is still compared: if it's pooled, it's named as not covered, and otherwise there's no date.
- A limit that isn't reached in 100 years counts as never reached. If none is reached, there's no date.
- A cereal that may be at a limit when it's fresh has a shelf life of 0 days.
- A limit that exact data reaches exactly on day 200 gives 199 days, since the bound is always a little early.
- In an exact tie, the first of crunch, rancidity and vitamin is named, and the first batch in the file.
- In an exponential fit, a reading of 0 counts as half the attribute's smallest reading above 0.
- An exponential rate is shown as a percentage per day, compounded continuously.
- Temperatures in the file are rounded to 0.01 °C, and must be from -100 to 200. Days and values may have fractions, and must be 0 or from 1e-30 to 1e30.
- Columns may come in any order. Other columns, blank rows and spaces around a cell are ignored. Case is ignored in column and attribute names, but not in batch names.
- A quoted cell may have several lines. But if two lines of a row each have four commas, as a reading does, the run stops, since stray quotes may have joined rows.
