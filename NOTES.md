# Notes

## Open questions
- Is the 0.001 for boxes near the room meant to be shared among all of the ovens that are checked? It always was, so it still is, and ovens up to 5 °C above the room now take a share too. So adding one at 30 °C makes the check on those at 25 °C a little less strict.

## Rules that must always hold
1. For readings that follow the fit, the date is never later than the first limit that my cereal reaches, and I'm told which attribute that is. When batches are pooled, that goes for the average batch.
2. Shelf life is rounded down to whole days, never up.
3. I get no date unless, for each of crunch, rancidity and vitamin, one batch was itself measured at three storage temperatures or more.
4. When my batches differ significantly, the worst one decides. Good batches never hide it.
5. For readings that follow the fit, the date is cautious: the true shelf life is shorter in only about one trial in twenty. A pooled date is cautious for the average batch.
6. A row that can't be read stops the run. It's never skipped or guessed at, even if it's from an oven that I asked to ignore.
7. No reading is ever corrected for me, or dropped unless my `--max-oven` ignores it. Any other that has slipped, by the rule in README.md, means no date.
8. A date always names each batch and attribute that it doesn't cover, and no others.
9. A journey never makes a date later, nor does adding a leg to its end, and it never turns a refusal into a date.
10. A journey's date is never later than any batch's cautious life on that journey, for any attribute, in any shape that's left open for that batch. Pooled batches share one cautious life.
11. What an ignored reading measured never changes the date.
12. With `--max-oven`, a date always says how many readings were ignored.
13. When batches aren't pooled in any open shape, each one's own shapes bound the date.
14. I get no date if boxes kept up to 5 °C above the room, or cooler, clearly contradict it, by the rules in README.md.
15. No option that I give is silently dropped.

## Other rules
- Batches are pooled unless they differ by either of two tests: all of them together at p < 0.25, or any one against a fit of the others at p < 0.001.
- The date is a one-sided 95% bound on the average box. That and the 0.25 are from the ICH Q1E stability guideline.
- Temperatures are taken as exact.
- A fit that misses its readings still gets a date, unless it fails one of the cross-checks: staling that heat slows, and boxes near the room's temperature or cooler.
- A 0 is a measured value, and doesn't mean "not detected".
- Each row is a separate box.
- All three attributes are needed, so a trial with no vitamin readings gets no date.
- The limits have to be given on each run. The room is 25 °C unless it's given too.
- Heat is assumed not to slow staling: activation energies are sought from 0 to 300 kJ/mol. So an attribute that doesn't change in the ovens gets no credit for their heat.
- An attribute that clearly (p < 0.001) stales more slowly when it's warmer gets no date. That may show over all of the ovens, or between any two, with the 0.001 shared among the pairs. Both ways take each box to be at its oven's temperature, so slowing within one oven isn't seen.
- There's no date if boxes stored up to 5 °C above the room, or cooler, at their own measured rate, clearly (p < 0.001) pass an attribute's limit before its cautious life is up. That goes for any attribute, even one that wouldn't limit the date. Each such oven is judged with the others, and alone, and each time the 0.001 is shared among all such ovens.
- If several fits are contradicted, the refusal names the first of them, and that fit's warmest oven that fails.
- Each attribute gives the first refusal that applies: too few temperatures in all, no batch at three, slipped readings, and then the others.
- In the search for slips, two distances from a fit are tied if they agree to one part in a million. A reading's line is the one on which its row starts, counting the header and blank lines.
- A fit needs four measurements, since three leave no scatter to judge it by.
- Batches with too little data to compare aren't pooled. A batch with no readings of an attribute plays no part in that attribute. One whose readings of it are all from day 0 is still compared: if it's pooled, it's named as not covered, and otherwise there's no date.
- A limit that isn't reached in 100 years counts as never reached. If none is reached without a journey, there's no date, even if one would be reached with it.
- A cereal that may be at a limit when it's fresh has a shelf life of 0 days.
- A limit that exact data reaches exactly on day 200 gives 199 days, since the bound is always a little early.
- In an exact tie, the first of crunch, rancidity and vitamin is named, and the first batch in the file.
- In an exponential fit, a reading of 0 counts as half the attribute's smallest reading above 0, in any batch. A batch that takes its own shapes, and has no reading above 0, is straight.
- An exponential rate is shown as a percentage per day, compounded continuously.
- Temperatures in the file are rounded to 0.01 °C, and must be from -100 to 200. Days and values may have fractions, and must be 0 or from 1e-30 to 1e30.
- Columns may come in any order. Other columns, blank rows and spaces around a cell are ignored. Case is ignored in column and attribute names, but not in batch names.
- A quoted cell may have several lines. But if two lines of a row each have four commas, as a reading does, the run stops, since stray quotes may have joined rows.
- A leg's days are written in digits alone, so `+7`, `7.0` and `1e1` are refused. Its temperature, like the room's, is refused if it needs more than two decimal places.
- A leg is checked against the fits of every open shape, even one that the tables don't show. The first fit, in that refusal and in a tie, goes by shape, straight before exponential, and then by batch. Where each batch takes its own shapes, it goes by batch and then by shape, as the other refusals do. Each shape has its own pooling, so a batch may be named though the tables say "pooled".
- `--max-oven` is compared with a reading's temperature after that's rounded to 0.01 °C, so 45.004 isn't above 45. It may be below the room's, and then it ignores boxes that were kept in the room too.
- In the order of the "Not covered" lines, a batch's first row is its first that isn't ignored, or its very first if they all are.
- The count of ignored readings is in plain digits, as in `1200 readings`.
