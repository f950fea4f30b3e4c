# Notes

## Open questions about the spec
- **Is take-home before or after tax?** The spec names only benefits, so there's no tax here.
  Take-home is earnings, plus the household's other income, plus its benefits.
- **What makes a drop "sudden"?** Withdrawals that add up to over 100% also lower the total, a little
  at every step. All such steps are reported, and one is marked sudden if an income limit started or
  stopped a payment in it.
- **Which programs are "responsible"?** Every program that pays less after the step, even if it only
  fell by a few cents beside another's cliff. The largest loss is listed first.
- **Which way do part cents go?** To the household: a withdrawal is rounded down, once for each program.

## Rules that must always hold
1. If earning one more would leave me with less, I'm told, and I'm never warned of a drop that isn't there.
2. A drop names every program that pays me less after it, and no other.
3. The earnings that I'm told will recover a drop do recover it, and no lower earnings past the drop would.
4. The curve shows, to the cent, what I'd get if my one income were worked out by hand.
5. A benefit that counts as income is worked out before the programs that count it, and programs that
   count each other in a circle are rejected.
6. No program charges me, pays me more than its full amount, or pays me when I'm over its limit.
7. A scheme, a household or a range is only refused for a reason that README.md gives, and no call
   panics or runs forever.

## Other rules
- A recovery is the first income that gets back to the old total. A later cliff may go below it again,
  and is then a drop of its own.
- A step is reported only if both of its ends are in the range.
- A rate may be over 100%.
- Two withdrawals may have the same threshold, and the later one's rate applies.
- Names are compared exactly, including their case. A program that counts another twice is rejected.
- If there are several circles, one is reported.
- Causes of the same size are listed by name.
