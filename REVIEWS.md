# Reviews

## 2027-01-07, at 963e9b7 (with taxes and minimums)
**No bug found.**

### What was tried
All of it went through a built program that added the package with `stet add`.
- 10,000 random surveys, with 437,000 drops, matched a new model written from README.md, in every total,
  cause, offset, reason, suddenness and recovery. They mixed all kinds of figure, minimums below, at and
  above the amount, deducted taxes of up to 90%, equal thresholds, rates up to the largest `Rate`,
  non-ASCII names, shuffled lists, and ranges that end at 1,000,000,000. 400 gave the same output under
  valgrind, which has no AVX-512.
- 16,000 random schemes of up to 13 programs and taxes, with households of up to 66,000 children. No
  survey took over 0.4 s, and each first drop's recoveries were right at that income and the one below.
- No programs, 2^57 people, the widest range (5 s), the farthest recoveries, both sides of the
  50,000,000 limit, circles, bad ranges, the README's example and the demo.
- Nothing was run on arm64, Wasm or JavaScript.

### For the owner to decide
README.md or NOTES.md names each of these gaps, so none is counted as a bug.
1. **A visitor can still tie up a survey for seconds.** Say that "cliff" pays 50 with a limit of 50,000,
   "cash" pays 1,000 a child and is withdrawn at 100% above 0, and "heating" pays 1,000, counts "cash"
   and is withdrawn at 2,000% above 1,000 a child. With 990,000 children, a survey of 0 to 60,000 takes
   1 s, against 0.4 ms at a rate of 1,000%. With more programs like "heating", it takes 4.5 s for 12
   in all, and 34 s for 100. Rounding that holds take-home within cents of the old total took 4 s with
   13 programs. Should a household's size have a limit?
2. **A minimum above the full amount isn't paid.** With an amount of 200 and a minimum of 276, the
   program pays 200, where the ticket's words give 276. Nothing warns the agency. This is the open
   question in NOTES.md.
3. **A rate of 30 that was meant as 30% is accepted.** A program of 3,000, withdrawn at 30 above 10,000,
   gives visitors 100 sudden drops of 29.00, where 0.3 gives none.
4. **A whole benefit can go quickly with no sudden drop.** That program at 1,000% costs the household
   2,700 over 300 steps. Each loses 9.00, so a portal that shows only `sudden_drops()` shows nothing.
5. **Over 10,000 programs, the search for a recovery skips nothing.** With a chain of 100,000, a survey of
   two incomes took 125 s, for a recovery 5 million away. No real agency is likely to have so many.

### What's called proved
The claims take the limit of 50,000,000 from the code's own constant. In a copy with that changed to
5,000,000, `stet prove` still passed. Tests do pin it, and README.md should say that it's only tested.
The rest of "What's proved" matches its claims.
