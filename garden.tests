import ./src/samples { june, june_garden, spell, variety }

test "the season has at least one day, and at most a year" {
  var garden = Garden { ..june_garden([]), warmth: [spell(1, 400, 10)] }
  garden.autumn_frost = june(each(2, 366))
  garden.check()

  garden.autumn_frost = june(each(-5, 0, 1))
  expect garden.check() fails :no_season

  garden.autumn_frost = june(367)
  expect garden.check() fails :season_over_a_year
}

test "each day of the season has its warmth exactly once" {
  var garden = june_garden([])
  garden.warmth = [spell(11, 40, 5), spell(-9, 10, 0), spell(31, 50, 7)]
  garden.check()

  garden.warmth = [spell(1, 10, 5), spell(12, 30, 5)]
  expect garden.check() fails :warmth_missing(date) and date == june(11)

  garden.warmth = [spell(1, 29, 5)]
  expect garden.check() fails :warmth_missing(date) and date == june(30)

  garden.warmth = [spell(1, 10, 5), spell(10, 30, 5)]
  expect garden.check() fails :warmth_given_twice(date) and date == june(10)
}

test "names are distinct, and relatives are among them" {
  june_garden([variety("a", 1, 2, 3, ["a", "b", "b"]), variety("b", 1, 2, 3)]).check()
  expect june_garden([variety("a", 1, 2, 3), variety("a", 4, 5, 6)]).check() fails :name_repeated(
    "a"
  )
  expect june_garden([variety("a", 1, 2, 3, ["B"]), variety("b", 1, 2, 3)])
    .check() fails :unknown_relative("a", "B")
}
