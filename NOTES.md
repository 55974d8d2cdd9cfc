# Notes

## Open questions about the spec
- **Is a relative's relative a relative?** Taken as no, since crossing doesn't always carry over
  between species. Two varieties can cross if either one names the other. In case the gardener
  meant more, the plan lists any two that share a relative and flower too close.
- **What is warmth?** Taken as degree-days, on one scale for the whole garden. A variety has no base
  temperature of its own.
- **Can anything be sown before the last spring frost,** indoors or because it's hardy? Taken as no.
- **Does time away rule out more than sowing?** Taken as no, so covers or ripe seed may be due while
  the gardener is away.

## Rules that must always hold
1. Two of my varieties that can cross never flower together, unless the plan tells me to cover them.
2. Between their flowering there are at least as many whole days as my safety gap, or else the plan
   tells me to cover them too.
3. Everything that I'm told to sow has ripe seed before the day of the autumn frost.
4. I'm never told to sow on a day when I'm away, or before the spring frost is over.
5. The dates for flowering and ripening follow from the warmth that I gave, day by day.
6. No variety goes missing: each gets a sowing date, unless no date would ripen it, and then I'm told.
7. I'm not told to cover a pair that can't cross, or that the plan keeps apart.
