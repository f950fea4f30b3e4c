# Notes

## Open questions about the spec
None.

## Rules that must always hold
1. If earning one more would leave me with less, I'm told, and I'm never warned of a drop that isn't there.
2. A drop's causes are every program that pays me less after it and every tax that charges me more,
   and no other.
3. The earnings that I'm told will recover a drop do recover it, and no lower earnings past the drop would.
4. The curve shows, to the cent, what I'd get if my one income were worked out by hand.
5. Each program or tax is worked out after all that it counts or deducts, and a circle of them is
   rejected.
6. No program charges me, pays me more than its full amount, or pays me when I'm over its limit.
7. A scheme, a household or a range is only refused for a reason that README.md gives, and no call
   panics or runs forever.
8. If earning one more costs me 10.00 or more, it's among the sudden drops, however the agency wrote
   the program.
9. If I earn at least a drop's lasting recovery, I never have less than I had before that drop. If I
   earn one less than it, I do have less.
10. My take-home is what's left after every tax, to the cent, and I'm told of every raise that lowers
    it.
11. A drop's causes, less its offsets, come to exactly its loss plus the raise.
12. No tax pays me, and together they never take over 90% of what I have coming in.
13. Withdrawals never take my payment below the program's minimum, or its full amount, if that's less.
14. If losing a minimum payment leaves me worse off, I'm told, and the program is named.
15. A household of over 100 people, or a scheme of over 10,000 programs and taxes, is refused at once,
    and I'm told why.
16. No household or scheme within those limits is refused for having too many.

## Other rules
- Take-home is earnings, other income and benefits, less all taxes.
- A step is reported only if both of its ends are in the range.
- A range has no limit of its own.
- Every program that pays less after a step is responsible for it, and so is every tax that charges
  more, even by a cent.
- Part cents go to the household, and a drop that only rounding makes is still reported.
- A drop is sudden if an income limit started or stopped a payment in it, or if the household's loss,
  after the raise and any offsets, is 10.00 or more.
- Any later fall below the old total puts off a lasting recovery, even one of a cent or past the range.
- Either recovery may be above the highest earnings that `assess` accepts.
- A minimum that's over 1,000,000,000 for a household is refused, even if the full amount is less.
- A rate may be over 100%, so a rate of 30 that was meant as 30% isn't refused.
- Two withdrawals, or two of a tax's rates, may have the same threshold, and the later one applies.
  An agency may mean a band to be empty.
- A tax's highest rate is the highest that it lists, even if an equal threshold overrides it for some
  household. A scheme whose highest rates are over 90% in all names every tax that has a rate above 0.
- A tax with no thresholds charges nothing. It still holds the full amounts to 50,000,000.
- A program deducts a tax's whole charge, even the part that's on income which it doesn't count.
- A charge may be over 1,000,000,000, though no figure or payment can be.
- Names are compared exactly, including their case. A list that has a name twice is rejected.
- If there are several circles, one is reported.
- Causes of the same size are listed by name.
