import ./samples { days, june, june_garden, spell, variety }

fn crops_in(garden: Garden, grown: Variety) -> List<Crop> {
  Season.of(garden).possible_crops(grown)
}

test "a need is met on the day that the warmth since sowing reaches it" {
  expect crops_in(june_garden([]), variety("a", 30, 50.01, 99.99))[0]
    == Crop { sow: june(1), flowering: days(4, 7), ripe: june(11) }
}

test "flowering stretches in cool weather, and waits through days with no warmth" {
  garden = Garden {
    ..june_garden([]),
    warmth: [spell(1, 10, 10), spell(11, 12, 0), spell(13, 30, 5)],
  }

  crops = crops_in(garden, variety("a", 20, 50, 60))
  expect crops[0] == Crop { sow: june(1), flowering: days(3, 6), ripe: june(7) }
  expect crops[7] == Crop { sow: june(8), flowering: days(10, 18), ripe: june(20) }
  expect crops[11] == Crop { sow: june(12), flowering: days(16, 22), ripe: june(24) }
}

test "the last crop ripens on the day before the frost" {
  expect crops_in(june_garden([]), variety("a", 10, 20, 280)).map(crop => crop.ripe)
    == [june(29), june(30)]
  expect crops_in(june_garden([]), variety("a", 10, 20, 290.01)).is_empty()
}

test "flowering may outlast the first ripe seed, and then ends with the season" {
  crops = crops_in(june_garden([]), variety("a", 10, 280, 20))
  expect crops[0] == Crop { sow: june(1), flowering: days(2, 29), ripe: june(3) }
  expect crops[5] == Crop { sow: june(6), flowering: days(7, 30), ripe: june(8) }
}

test "no crop is sown on a day away, however the trips are listed" {
  garden = Garden { ..june_garden([]), away: [days(5, 6), days(-9, 2), days(6, 7), days(4, 4)] }
  expect crops_in(garden, variety("a", 10, 20, 210)).map(crop => crop.sow)
    == [june(3), june(8), june(9)]
}

test "the largest amounts of warmth don't overflow" {
  most = Need.units(Int.max_value())
  garden = Garden { ..june_garden([]), warmth: [spell(1, 2, 0.01), spell(3, 30, most)] }
  expect crops_in(garden, variety("a", 0.01, most, most))[0]
    == Crop { sow: june(1), flowering: days(2, 3), ripe: june(3) }
}
