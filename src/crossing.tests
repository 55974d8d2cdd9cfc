import ./samples { days, june_garden, variety }

test "a pair is related once if either names the other, and not through a third" {
  garden = june_garden([
    variety("a", 1, 2, 3, ["a", "b", "b"]),
    variety("b", 1, 2, 3, ["a"]),
    variety("c", 1, 2, 3, ["b"]),
  ])
  expect related_pairs(garden) == [Pair { first: 0, second: 1 }, Pair { first: 1, second: 2 }]
}

test "the gap counts whole days on which neither flowers" {
  expect not are_apart(days(1, 5), days(5, 9), 0)
  expect are_apart(days(1, 5), days(6, 9), 0)
  expect not are_apart(days(1, 5), days(7, 9), 2)
  expect are_apart(days(1, 5), days(8, 9), 2) and are_apart(days(8, 9), days(1, 5), 2)
  expect not are_apart(days(1, 9), days(4, 4), 0)
  expect not are_apart(days(1, 1), days(30, 30), Int.max_value())
}

test "covers are needed on the days that are within the gap of both" {
  garden = june_garden([])
  expect days_to_cover(garden, days(5, 12), days(10, 20)) == days(8, 14)
  expect days_to_cover(garden, days(12, 20), days(5, 10)) == days(10, 12)
  expect days_to_cover(Garden { ..garden, gap_days: Int.max_value() }, days(2, 3), days(20, 21))
    == days(1, 30)
}
