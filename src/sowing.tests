import ./samples { days, june, june_garden, variety }

test "a variety with no relatives is sown on the first day at home" {
  garden = Garden { ..june_garden([variety("a", 30, 50, 100)]), away: [days(1, 3)] }
  expect plan(garden).outcomes
    == [:sown(Crop { sow: june(4), flowering: days(7, 9), ripe: june(14) })]
}

test "a variety that can't ripen is left out, with the reason" {
  garden = Garden {
    ..june_garden([variety("slow", 30, 50, 300), variety("missed", 30, 50, 270)]),
    away: [days(1, 5)],
  }

  expect plan(garden).outcomes == [:left_out(:too_cool), :left_out(:away(june(3)))]
}

test "a garden with a mistake gets no plan" {
  expect plan(june_garden([variety("a", 1, 2, 3, ["b"])])) fails :unknown_relative("a", "b")
}

test "relatives that must flower together are flagged, and other varieties aren't" {
  garden = june_garden([
    variety("a", 30, 80, 290),
    variety("stranger", 30, 80, 290),
    variety("b", 60, 120, 290, ["a", "left out"]),
    variety("left out", 30, 80, 999),
  ])
  expect plan(garden).covers
    == [Cover { pair: Pair { first: 0, second: 2 }, days: days(5, 11), is_unavoidable: true }]
}

test "relatives with exactly the gap between them need no cover" {
  expect plan(june_garden([variety("a", 30, 50, 290), variety("b", 80, 90, 290, ["a"])])).covers
    .is_empty()
  expect plan(june_garden([
    variety("a", 30, 50, 290),
    variety("b", 70, 90, 290, ["a"]),
  ])).covers.size == 1
}

fn sowing_dates(planned: Plan) -> List<Date?> {
  planned.outcomes.map(outcome => if outcome is :sown(crop) { crop.sow } else { none })
}

test "a relative is sown just late enough to leave the gap" {
  planned = plan(june_garden([variety("a", 30, 50, 100), variety("b", 30, 50, 100, ["a"])]))
  expect sowing_dates(planned) == [june(1), june(6)]
  expect planned.covers.is_empty()
}

test "a delayed sowing waits until the gardener is back" {
  garden = june_garden([variety("a", 30, 50, 100), variety("b", 30, 50, 100, ["a"])])
  expect sowing_dates(plan(Garden { ..garden, away: [days(4, 9)] })) == [june(1), june(10)]
}

test "a sowing isn't delayed past ripening to save a cover" {
  planned = plan(june_garden([variety("a", 30, 50, 250), variety("b", 30, 50, 250, ["a"])]))
  expect sowing_dates(planned) == [june(1), june(1)]
  expect planned.covers.size == 1
}

test "of three relatives with room for two, one pair is flagged as crowded" {
  planned = plan(june_garden(["a", "b", "c"].map(name => variety(name, 30, 50, 220, ["a", "b"]))))
  expect planned.covers.map(cover => cover.is_unavoidable) == [false]
}
