import ./samples { days, june_garden, variety }

fn report_on(garden: Garden) -> Text { text(garden, sowing.plan(garden)) }

expect report_on(june_garden([])) == "There is nothing to sow.\n"

test "each variety that's left out has its reason" {
  garden = Garden {
    ..june_garden([variety("slow", 30, 50, 300), variety("missed", 30, 50, 270)]),
    away: [days(1, 5)],
  }

  expect report_on(garden) == """
    There is nothing to sow.

    Left out:
      slow: there isn't enough warmth to ripen its seed before the frost
      missed: it has to be sown by 2027-06-03, and you're away on every day that would do

    """
}

test "a name can't add a line or an escape to the report" {
  report = report_on(june_garden([variety("a\nb\u{1b}", 30, 50, 100), variety("c\nd", 1, 2, 999)]))
  expect report.contains("a\u{fffd}b\u{fffd}") and report.contains("c\u{fffd}d")
}
