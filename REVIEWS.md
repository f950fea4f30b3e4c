# Reviews

## 2027-01-07, at 963e9b7 (with taxes and minimums)
**No bug found.**

### What was tried
All of it went through a built program that added the package with `stet add`.
- 10,000 random surveys, with 437,000 drops, matched a new model written from README.md, in every total,
  cause, offset, reason, suddenness and recovery. They mixed all kinds of figure, minimums below, at and
  above the amount, deducted taxes of up to 90%, equal thresholds, rates up to the largest `Rate`,
  non-ASCII names, shuffled lists, and ranges that end at 1,000,000,000. 400 gave the same output under
  valgrind, which has no AVX-512.
- 16,000 random schemes of up to 13 programs and taxes, with households of up to 66,000 children. No
  survey took over 0.4 s, and each first drop's recoveries were right at that income and the one below.
- No programs, 2^57 people, the widest range (5 s), the farthest recoveries, both sides of the
  50,000,000 limit, circles, bad ranges, the README's example and the demo.
- Nothing was run on arm64, Wasm or JavaScript.

### For the owner to decide
README.md or NOTES.md names each of these gaps, so none is counted as a bug.
1. **A visitor can still tie up a survey for seconds.** Say that "cliff" pays 50 with a limit of 50,000,
   "cash" pays 1,000 a child and is withdrawn at 100% above 0, and "heating" pays 1,000, counts "cash"
   and is withdrawn at 2,000% above 1,000 a child. With 990,000 children, a survey of 0 to 60,000 takes
   1 s, against 0.4 ms at a rate of 1,000%. With more programs like "heating", it takes 4.5 s for 12
   in all, and 34 s for 100. Rounding that holds take-home within cents of the old total took 4 s with
   13 programs. Should a household's size have a limit?
2. **A minimum above the full amount isn't paid.** With an amount of 200 and a minimum of 276, the
   program pays 200, where the ticket's words give 276. Nothing warns the agency. This is the open
   question in NOTES.md.
3. **A rate of 30 that was meant as 30% is accepted.** A program of 3,000, withdrawn at 30 above 10,000,
   gives visitors 100 sudden drops of 29.00, where 0.3 gives none.
4. **A whole benefit can go quickly with no sudden drop.** That program at 1,000% costs the household
   2,700 over 300 steps. Each loses 9.00, so a portal that shows only `sudden_drops()` shows nothing.
5. **Over 10,000 programs, the search for a recovery skips nothing.** With a chain of 100,000, a survey of
   two incomes took 125 s, for a recovery 5 million away. No real agency is likely to have so many.

### What's called proved
The claims take the limit of 50,000,000 from the code's own constant. In a copy with that changed to
5,000,000, `stet prove` still passed. Tests do pin it, and README.md should say that it's only tested.
The rest of "What's proved" matches its claims.

## 2027-01-07, at cdfd8b7 (a second review of the same code)
**No bug found.**

### What was tried
- 4,410 surveys, with 299,000 drops, matched another new model in every field. They had up to 90
  programs, with many near the 64 that the lanes can sort, up to 40 thresholds each, many tied causes,
  and names that were empty, very long or nearly alike. A release and the plain, `--dev`, `--min` and
  `--no-avx512` builds all agreed. Shuffling the programs or splitting the range changed nothing, and
  nor did padding 443 of the schemes to 10,000 and 10,001 programs.
- The tests pass as Wasm and as JavaScript. `stet release` passes, as do `stet prove` and
  `stet prove deps` in a program that adds the package. A caller builds for arm64, but wasn't run there.
- Eight Python threads shared one scheme for 430,000 surveys, and got the same answers as one thread.
  Memory stayed at 35 MB with one, and leveled off near 300 MB with eight.
- 170,000 surveys of 0 to 150,000 were timed, with everyday rates and with figures that programs share.
  None took over 22 ms with up to 12 children, or over 0.5 s with up to 600,000.
- A chain, a circle and a star of 200,000 programs, 1,000 programs that each count all before them,
  bad figures read from JSON, the benchmarks and the demo.

### For the owner to decide
README.md or NOTES.md names each of these gaps, so none is counted as a bug.
1. **A visitor can tie up a survey with no rate over 100%, and for a minute if there's a long table.**
   This adds to item 1 above, and a limit on a household's size would settle both. Say that:
   - "grant" pays 50, with a limit of 20,000.
   - "child" pays 300 a child, and is withdrawn at 12.5% above 0.
   - "topup" pays 5,000 plus 1,000 a child, counts "child", and is withdrawn at 100% above 0.
   - "housing" pays 6,000, counts "child" and "topup", and is withdrawn at 65% above that same 5,000
     plus 1,000 a child. That's a natural way to pay it in full to everyone who gets the top-up.

   With 760,000 children, a survey of 0 to 60,000 takes 0.9 s, against 0.4 ms if the threshold of
   "housing" is 1.00 higher. If the 12.5% is written as a table with a row every 50, it takes 14 s for
   200 rows and **68 s** for 1,000. With 99 children, none takes over 10 ms. README.md says that short
   stretches can take "seconds", and its only example of them is a rate of over 1,000%.
2. **A range that ends on a limit doesn't show its cliff.** If "food" pays 3,000 with a limit of 25,000,
   a survey of 0 to 25,000 has no drops, and nor has one of 25,001 to 50,000. Ranges and limits both
   tend to be round numbers.
3. **A threshold that's typed twice silently loses a rate.** "food" pays 3,000, and is withdrawn at 30%
   above 10,000 and at 200% above 10,000. Only the 200% applies, which gives 1,500 drops.
4. **Drops can take far more memory than the curve.** With 12 causes, one takes about 900 bytes, where
   README.md says a few hundred. Twelve programs that each pay 5,000 a child and are withdrawn at 30%
   above 0 take 137 MB for 99 children and 0 to 150,000. The curve is 1.2 MB of that.
