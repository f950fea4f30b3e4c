# Notes

## Open questions about the spec
- **Is take-home before or after tax?** The spec names only benefits, so there's no tax here.
  Take-home is earnings, plus the household's other income, plus its benefits.
- **What makes a drop "sudden"?** Withdrawals that add up to over 100% also lower the total. All such
  steps are reported, and one is marked sudden if an income limit started or stopped a payment in it.
  Its size doesn't count. So a benefit that steps down by 3,000, written as a steep withdrawal, isn't
  sudden, and a limit that stops one cent can be. The alternative is a size above which any drop is.
- **Should a recovery have to last?** It's the first income that gets back to the old total. With 50
  lost above 500 and 2,000 lost above 550, it's 550, and 551 is far worse. That second cliff is a drop
  of its own, but isn't reported if it's past the range. The alternative is the income from which the
  total never goes below the old one again.
- **Should the step up from the top of the range be reported?** A step is reported only if both of its
  ends are in the range. So a cliff above 500 is in neither 0 to 500 nor 501 to 1,000, and ranges have
  to share an end. The alternative is to look one income further.
- **Should a range have a limit?** It has none but the highest earnings, so a wide one can use up the
  memory. The alternative is to refuse one that's wider than the caller allows.
- **Which programs are "responsible"?** Every program that pays less after the step, even if it only
  fell by a few cents beside another's cliff. The largest loss is listed first.
- **Which way do part cents go?** To the household: a withdrawal is rounded down, once for each program.
  That can itself make a drop: three withdrawals of 33.3% lose 2 cents at three steps in ten.
  The alternative is to leave out drops of a few cents, though the spec asks for every one.

## Rules that must always hold
1. If earning one more would leave me with less, I'm told, and I'm never warned of a drop that isn't there.
2. A drop names every program that pays me less after it, and no other.
3. The earnings that I'm told will recover a drop do recover it, and no lower earnings past the drop would.
4. The curve shows, to the cent, what I'd get if my one income were worked out by hand.
5. A benefit that counts as income is worked out before the programs that count it, and programs that
   count each other in a circle are rejected.
6. No program charges me, pays me more than its full amount, or pays me when I'm over its limit.
7. A scheme, a household or a range is only refused for a reason that README.md gives, and no call
   panics or runs forever.

## Other rules
- A recovery may be above the highest earnings that `assess` accepts.
- A rate may be over 100%, so a rate of 30 that was meant as 30% isn't refused.
- Two withdrawals may have the same threshold, and the later one's rate applies.
- Names are compared exactly, including their case. A program that counts another twice is rejected.
- If there are several circles, one is reported.
- Causes of the same size are listed by name.
