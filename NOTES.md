# Notes

## Open questions about the spec
None.

## Rules that must always hold
1. Each program or tax is worked out after all that it counts or deducts, and a circle of them is
   rejected.
2. No program charges me, pays me more than its full amount, or pays me when I'm over its limit.
   Within the limit, it pays at least its minimum, or its full amount if that's less.
3. No tax pays me, and together they never take over 90% of what I have coming in.
4. The curve shows, to the cent, what I'd get if my one income were worked out by hand.
5. My take-home is what's left after every tax, to the cent. I'm told of every raise that lowers it,
   and never of a drop that isn't there.
6. A drop's causes are every program that pays me less after it, as when I lose its minimum, and every
   tax that charges me more, and no other. Less its offsets, they come to exactly its loss plus the
   raise.
7. If earning one more costs me 10.00 or more, it's among the sudden drops, however the agency wrote
   the program.
8. The earnings that I'm told will recover a drop do recover it, and no lower earnings past the drop
   would.
9. If I earn at least a drop's lasting recovery, I never have less than I had before that drop. If I
   earn one less than it, I do have less.
10. A scheme, a household or a range is only refused for a reason that README.md gives, and I'm told
    why. A household of over 100 people, or a scheme of over 10,000 programs and taxes, is refused at
    once for having too many, and no smaller one is. No call panics or runs forever.

## Other rules
- A program's withdrawals are added and then rounded down, so part cents go to the household.
- Two withdrawals may have the same threshold, and the later one applies. An agency may mean a band to
  be empty.
- A minimum that's over 1,000,000,000 for a household is refused, even if the full amount is less.
- A program deducts a tax's whole charge, even the part that's on income which it doesn't count.
- A tax's highest rate is the highest that it lists, even if an equal threshold overrides it for some
  household. A scheme whose highest rates are over 90% in all names every tax that has a rate above 0.
- A tax with no thresholds charges nothing. It still holds the full amounts to 50,000,000.
- Either recovery may be above the highest earnings that `assess` accepts.
- Names are compared exactly, including their case.
- If there are several circles, one is reported.
- Earnings that are out of range are refused before a backwards range is, and that before an empty
  household. Faults in the figures come last, and the first in the scheme's order is reported.
