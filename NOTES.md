# Notes

## Open questions
- **Must every cereal have all three attributes?** Taken as yes. A trial with no vitamin readings has no storage temperatures for vitamin, so it gets no date.
- **Are the three temperatures counted for each batch?** Only when batches differ, since each then stands alone. Pooled batches count theirs together.
- **How cautious, and how significant?** The spec gives no numbers, so these are the ones in the ICH Q1E stability guideline: a one-sided 95% bound on the average box, and batches differ when p < 0.25.
- **What are the limits and the room temperature?** The limits have to be given on each run. The room is 25 °C unless it's given too.

## Rules that must always hold
1. The date is never later than the first limit that my cereal reaches, and I'm told which attribute that is.
2. Shelf life is rounded down to whole days, never up.
3. I get no date unless crunch, rancidity and vitamin were each measured at three storage temperatures or more.
4. When my batches differ significantly, the worst one decides. Good batches never hide it.
5. The date is cautious: the true shelf life is shorter in only about one trial in twenty.
6. A row that can't be read stops the run. It's never skipped or guessed at.
