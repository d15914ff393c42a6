# Notes

## Open questions
There are none.

## Rules that must always hold
1. For readings that follow the fit, the date is cautious: my cereal reaches its first limit sooner in only about one trial in twenty, and I'm told which attribute that is. When batches are pooled, that goes for the average batch.
2. Shelf life is rounded down to whole days, never up.
3. I get no date unless, for each of crunch, rancidity and vitamin, one batch was itself measured at three storage temperatures or more.
4. When my batches differ significantly, the worst one decides, and good ones never hide it. With a journey or without, the date is never later than any batch's cautious life, for any attribute, in any shape that's left open for that batch. Pooled batches share one cautious life. Where they aren't pooled in any open shape, each one's own shapes bound the date.
5. I get no date if boxes kept up to 5 °C above the room, or cooler, clearly contradict it, by the rules in README.md.
6. A row that can't be read stops the run. It's never skipped or guessed at, even if it's from an oven that I asked to ignore.
7. No reading is ever corrected for me, or dropped unless my `--max-oven` ignores it. Any other that has slipped, by the rule in README.md, means no date.
8. With `--max-oven`, a date always says how many readings were ignored, and what they measured never changes it.
9. A date always names each batch and attribute that it doesn't cover, and no others.
10. A journey never makes a date later, nor does adding a leg to its end, and it never turns a refusal into a date.
11. No option that I give is silently dropped.

## Other rules
These are the ones that neither SPEC.md nor README.md gives.

### Reading the file and the options
- Columns may come in any order. Other columns, blank rows and spaces around a cell are ignored. Case is ignored in column and attribute names, but not in batch names.
- Temperatures in the file are rounded to 0.01 °C, and must be from -100 to 200. Days and values may have fractions, and must be 0 or from 1e-30 to 1e30.
- A quoted cell may have several lines. But if two lines of a row each have four commas, as a reading does, the run stops, since stray quotes may have joined rows.
- A leg's days are written in digits alone, so `+7`, `7.0` and `1e1` are refused. Its temperature, like the room's, is refused if it needs more than two decimal places.
- `--max-oven` is compared with a reading's temperature after that's rounded to 0.01 °C, so 45.004 isn't above 45. It may be below the room's, and then it ignores boxes that were kept in the room too.

### Fits and lives
- Heat is assumed not to slow staling: activation energies are sought from 0 to 300 kJ/mol. So an attribute that doesn't change in the ovens gets no credit for their heat.
- A fit needs four measurements, since three leave no scatter to judge it by.
- In an exponential fit, a reading of 0 counts as half the attribute's smallest reading above 0, in any batch. A batch that takes its own shapes, and has no reading above 0, is straight.
- Batches with too little data to compare aren't pooled. A batch with no readings of an attribute plays no part in that attribute. One whose readings of it are all from day 0 is still compared: if it's pooled, it's named as not covered, and otherwise there's no date.
- If no limit is reached in 100 years without a journey, there's no date, even if one would be reached with it.
- A cereal that may be at a limit when it's fresh has a shelf life of 0 days.
- A limit that exact data reaches exactly on day 200 gives 199 days, since the bound is always a little early.

### Refusals and ties
- Each attribute gives the first refusal that applies: too few temperatures in all, no batch at three, slipped readings, and then the others.
- A failed cross-check withholds the date for any attribute, even one that wouldn't limit it.
- Slowing by heat is clear at p < 0.001. It may show over all of the ovens, or between any two, with the 0.001 shared among the pairs.
- In an exact tie, the first of crunch, rancidity and vitamin is named, and the first batch in the file.
- If several fits fail a check, or tie on a journey, the first is named. Fits go by shape, straight before exponential, and then by batch. Where each batch takes its own shapes, they go by batch and then by shape.
- A leg is checked against the fits of every open shape, even one that the tables don't show. Each shape has its own pooling, so a batch may be named though the tables say "pooled".
- In the search for slips, two distances from a fit are tied if they agree to one part in a million.

### The report
- A reading's line is the one on which its row starts, counting the header and blank lines.
- An exponential rate is shown as a percentage per day, compounded continuously.
- In the order of the "Not covered" lines, a batch's first row is its first that isn't ignored, or its very first if they all are.
- The count of ignored readings is in plain digits, as in `1200 readings`.
