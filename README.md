# Staggered Sowing for Seed

Chooses sowing dates that keep related plants from flowering together, while their seed still ripens
before the autumn frost. It lists the pairs that would still need covers or separate years. It's a
library, with a small command that drives it.

## The command

    stet build src/sow/main.stet -o tmp/sow
    tmp/sow examples/garden.json

That prints:

    Sow         Variety           Flowering                 Seed ripe
    2027-05-01  Painted Mountain  2027-06-29 to 2027-07-10  2027-08-12
    2027-05-01  Zucchini          2027-06-21 to 2027-08-24  2027-08-16
    2027-05-01  Delicata          2027-07-01 to 2027-08-08  2027-08-31
    2027-05-21  Golden Bantam     2027-07-18 to 2027-07-29  2027-09-03

    Cover, or grow in separate years:
      Zucchini and Delicata: 2027-06-24 to 2027-08-15 (no dates part them)

    Left out:
      Luffa: there isn't enough warmth to ripen its seed before the frost

With no file, it reads standard input. It exits with 0 for a plan, even one with covers, 1 for a
mistake in the garden, 2 for a wrong option or a file that can't be read, and 3 if output was lost.
If a pipe's reader has gone, it ends as other commands do, which a shell shows as 141.

It looks for the dates that need the fewest covers. With more than about eight varieties that all
cross, it often can't be sure that it has the fewest, and says so. `--effort N` sets how long it
looks. The default, 400, is up to about a second for each group of relatives. With thousands of
varieties in one group, a much higher effort can take gigabytes of memory.

## The garden

A garden is a JSON file like [examples/garden.json](examples/garden.json). Dates are written as
2027-05-01, and `from` and `to` are both included.

| Field | What it gives |
|-|-|
| `spring_frost`, `autumn_frost` | The last frost of spring and the first of autumn. The season is the days between them. |
| `gap_days` | The whole days to leave between one relative's last flower and another's first. |
| `warmth` | Runs of days, each with its typical degree-days `per_day`. Every day of the season needs exactly one. |
| `away` | Runs of days on which you can't sow. Optional. |
| `varieties` | Each has a `name`, and optionally the names of the `relatives` that it can cross with. `first_flower`, `last_flower` and `ripe_seed` are the degree-days that it needs for each, in total since sowing. |

## The library

Add it to a Stet project with `stet add DIR seeds/sowing`, where DIR is this folder. `sowing.plan` in
[sowing.stet](sowing.stet) takes a `Garden` and returns a `Plan`. Build the garden in code from the
types in [garden.stet](garden.stet), or read it from JSON. `report.text` in
[report.stet](report.stet) writes a plan as the command does. The library uses no files and no clock.

```stet
import seeds/sowing
import seeds/sowing/garden { Garden }

fn print_sowing_dates(source: [u8]) {
  my_garden = Garden.from_json(source)
  plan = sowing.plan(my_garden)
  for i, outcome in plan.outcomes {
    if outcome is :sown(crop) { Console.print("{my_garden.varieties[i].name}: {crop.sow}") }
  }

  Console.print("pairs to cover: {plan.covers.size}")
}
```

## What's proved and what's tested

These are proved of every call of `sowing.plan`:

- A garden is refused if, and only if, its frosts leave no day between them or are more than 366 days
  apart, a day of the season has no warmth or more than one, a name is repeated, or a relative isn't
  in the garden. The mistake that's reported is one that the garden has.
- It doesn't panic, unless a group of relatives is so large that the search runs out of stack or
  can't count its pairs in 64 bits. Running out of memory isn't covered.

These are proved of every plan that it returns:

- Two relatives are never in flower on the same day, unless they're flagged for covering on that day.
- A pair is flagged if, and only if, they're relatives, both are sown, and fewer than `gap_days` whole
  days lie between their flowering. No pair is flagged twice.
- A cover's days are exactly the days of the season that are within the gap of both flowering spans.
- A cover says "no dates part them" if, and only if, no two days that are fit for sowing would keep
  that pair apart.
- Every crop is sown after the spring frost, never on a day away, and ripens before the day of the
  autumn frost.
- A crop's flowering and ripening dates are the days on which the warmth since sowing first meets its
  needs. Flowering that would outlast the season ends on the season's last day.
- Each variety is sown, unless there's no day at home from which it would ripen. Then the reason is
  true: either no day would do, or the date given is the last that would.
- The doubtful pairs are exactly those that flower too close and only share a relative, once each.

It's also proved that a later sowing never begins or ends its flowering earlier, and that the search
gets each variety's dates in that order. What the search makes of them is only tested. The parts of
the search that `--effort` limits are proved to come to an end. That the rest of planning ends, such
as grouping the relatives and moving each to its earliest best date, is only tested.

These are proved of the text that `report.text` writes for a plan:

- The calendar has one row for each variety that's sown, in the order of sowing, with its own name and
  dates. This proof stops where the rows are handed to Stet's library to be lined up in columns.
- After the calendar there's one line for each cover, each doubtful pair and each variety left out,
  with its own names, dates and reason. Apart from their titles, and the warning if the search stopped
  early, there's nothing else.

The proofs take Stet's own library to do what it says.

These are checked at run time, as a garden is read or built: no warmth or gap is negative, no name is
blank, no run of days ends before it begins, and a variety's needs are above 0 with `first_flower` the
least.

These are only tested:

- A plan has the fewest covers unless it says otherwise, and no one variety could be sown earlier
  without another cover. A slow model tries every date in small gardens, and random larger ones are
  checked a variety at a time.
- Reading the JSON, and the way from there to what the command prints. Random gardens are run through
  the command, and its text is read back and compared with the library's plan.
- Varieties are numbered in print if two names, or two pairs of names, would look the same.
- The default effort finds a plan with no covers, in gardens of up to 90 varieties that were drawn to
  have one. It may not in every such garden, and then the plan says that the search stopped early.
- Another project can add the library, and build the example above.
- The wording of refusals, and the exit codes.

A plan is only as good as the warmth that it's given. A real year will differ, which is what the gap
is for. Nothing is added for ripening, so give an earlier `autumn_frost` if you want a margin there.
