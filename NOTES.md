# Notes

## Open questions about the spec
- **Is a relative's relative a relative?** Taken as no, since crossing doesn't always carry over
  between species. Two varieties can cross if either one names the other. In case the gardener
  meant more, the plan lists any two that share a relative and flower too close. The ends of a
  longer chain, such as A and D in A-B-C-D, can flower together with no warning. The alternative is
  to list every close pair that a chain joins, or to keep them apart too.
- **What is warmth?** Taken as degree-days, on one scale for the whole garden. A variety has no base
  temperature of its own.
- **Can anything be sown before the last spring frost,** indoors or because it's hardy? Taken as no.
- **Does time away rule out more than sowing?** Taken as no, so covers or ripe seed may be due while
  the gardener is away.
- **Should two names that look the same, such as "Kale" with and without a trailing space, be refused
  as a repeated name?** Taken as no, since names are matched exactly. The printed plan numbers them.
- **Should every name be printed with its number?** Taken as no. So "Kale" with a Latin "a" and with a
  Cyrillic one give two rows that look alike, since Stet has no table of such letters.
- **Should a trip that's wholly outside the season be refused?** Taken as no, so one list of trips can
  serve several years. But a trip with a mistyped year is then ignored without a word, and a sowing
  may fall on the days that were meant.

## Rules that must always hold
1. Two of my varieties that can cross never flower together, unless the plan tells me to cover them.
2. Between their flowering there are at least as many whole days as my safety gap, or else the plan
   tells me to cover them too.
3. Everything that I'm told to sow has ripe seed before the day of the autumn frost.
4. I'm never told to sow on a day when I'm away, or before the spring frost is over.
5. The dates for flowering and ripening follow from the warmth that I gave, day by day.
6. No variety goes missing: each gets a sowing date, unless no date would ripen it, and then I'm told.
7. I'm not told to cover a pair that can't cross, or that the plan keeps apart.
8. A garden with a mistake, such as a misspelled relative, is refused, and any other gets a plan.
9. The printed plan gives each variety and each cover once, with its own name, dates and true reason.

## Other rules that a user would notice
- Warmth counts from the day after sowing, and has at most two decimal places.
- `last_flower` may be more than `ripe_seed`, for plants that go on flowering. Neither may be less
  than `first_flower`, which has to be more than 0.
- The frosts have to have at least one day between them, and be at most 366 days apart. More would be
  a mistyped year. Warmth and trips outside the season are ignored.
- A name that has only spaces and invisible characters is blank, and is refused.
- Names have to differ, and are matched exactly. A relative that isn't in the garden is refused, and
  so is an unknown field, since either may be a misspelling. A variety may name itself.
- A variety is never left out to save a cover. One that's left out isn't sown, so it crosses with nothing.
- A pair is to be covered on the days of the season that are within the gap of both flowering spans.
- Every flagged pair counts the same, however long its covers stay on.
- The same garden and effort always give the same plan.
- Crops are printed in the order of sowing. Ties, and everything else, follow the garden's order.
- If two names would look the same in print, as they do if they differ only in a trailing space, an
  invisible character or how an accent was typed, every name is printed after its number in the
  garden, as in `#2 Kale`. Letters of different alphabets that look alike aren't noticed.
- Names are numbered too if two pairs would read the same, as "Butter and Sugar" with "Gold" and
  "Butter" with "Sugar and Gold" do.
