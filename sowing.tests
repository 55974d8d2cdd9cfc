import random
import ./garden { Need }
import ./src/samples { days, june, june_garden, random_garden, variety }

test "a variety with no relatives is sown on the first day at home" {
  garden = Garden { ..june_garden([variety("a", 30, 50, 100)]), away: [days(1, 3)] }
  expect plan(garden).outcomes
    == [:sown(Crop { sow: june(4), flowering: days(7, 9), ripe: june(14) })]
}

test "a variety that can't ripen is left out, with the reason" {
  garden = Garden {
    ..june_garden([variety("slow", 30, 50, 300), variety("missed", 30, 50, 270)]),
    away: [days(1, 5)],
  }

  expect plan(garden).outcomes == [:left_out(:too_cool), :left_out(:away(june(3)))]
}

test "a garden with a mistake gets no plan" {
  expect plan(june_garden([variety("a", 1, 2, 3, ["b"])])) fails :unknown_relative("a", "b")
}

test "relatives that must flower together are flagged, and other varieties aren't" {
  garden = june_garden([
    variety("a", 30, 80, 290),
    variety("stranger", 30, 80, 290),
    variety("b", 60, 120, 290, ["a", "left out"]),
    variety("left out", 30, 80, 999),
  ])
  expect plan(garden).covers
    == [Cover { pair: Pair { first: 0, second: 2 }, days: days(5, 11), is_unavoidable: true }]
}

test "relatives with exactly the gap between them need no cover" {
  expect plan(june_garden([variety("a", 30, 50, 290), variety("b", 80, 90, 290, ["a"])])).covers
    .is_empty()
  expect plan(june_garden([
    variety("a", 30, 50, 290),
    variety("b", 70, 90, 290, ["a"]),
  ])).covers.size == 1
}

fn sowing_dates(planned: Plan) -> List<Date?> {
  planned.outcomes.map(outcome => if outcome is :sown(crop) { crop.sow } else { none })
}

test "a relative is sown just late enough to leave the gap" {
  planned = plan(june_garden([variety("a", 30, 50, 100), variety("b", 30, 50, 100, ["a"])]))
  expect sowing_dates(planned) == [june(1), june(6)]
  expect planned.covers.is_empty()
}

test "a delayed sowing waits until the gardener is back" {
  garden = june_garden([variety("a", 30, 50, 100), variety("b", 30, 50, 100, ["a"])])
  expect sowing_dates(plan(Garden { ..garden, away: [days(4, 9)] })) == [june(1), june(10)]
}

test "a sowing isn't delayed past ripening to save a cover" {
  planned = plan(june_garden([variety("a", 30, 50, 250), variety("b", 30, 50, 250, ["a"])]))
  expect sowing_dates(planned) == [june(1), june(1)]
  expect planned.covers.size == 1
}

test "of three relatives with room for two, one pair is flagged as crowded" {
  planned = plan(june_garden(["a", "b", "c"].map(name => variety(name, 30, 50, 220, ["a", "b"]))))
  expect planned.covers.map(cover => cover.is_unavoidable) == [false]
}

test "one group's unfinished search makes the whole plan unsure" {
  trio = ["a", "b", "c"].map(name => variety(name, 30, 50, 220, ["a", "b"]))
  couple = ["x", "y"].map(name => variety(name, 30, 50, 100, ["x"]))
  expect plan(june_garden(couple), 0).has_fewest_covers
  expect not plan(june_garden(each(trio + couple, couple + trio)), 0).has_fewest_covers
}

// Three sowing dates fit, and relatives' numbers differ modulo 3, so no cover is needed.
fn garden_needing_no_cover(seed: Int) -> Garden {
  var rng = random.new(seed)
  everyone = List.filled_by(60, i => i)
  june_garden(everyone.map(i => {
    relatives = everyone.filter(j => j % 3 != i % 3 and rng.below(14) == 0)
    variety("v{i}", 30, 50, 190, relatives.map(j => "v{j}"))
  }))
}

test "effort saves covers in a group that's too large to search in full" {
  garden = garden_needing_no_cover(each(1, 2, 3))

  // The search needn't find that in so large a group, but it can't be sure until it has.
  planned = plan(garden, 4)
  expect planned.covers.size <= 1 < plan(garden, 0).covers.size
  expect planned.has_fewest_covers == planned.covers.is_empty()
}

test "a search that's stuck at a low effort gets further at the default" {
  set_time_limit(120s)
  planned = plan(garden_needing_no_cover(each(1, 2, 3)))
  expect planned.covers.is_empty() and planned.has_fewest_covers
}

// Some dates keep every pair of relatives apart, since relatives are only drawn from the varieties
// that those dates part. Their needs differ, and they're few enough to leave the search false
// leads.
fn garden_with_hidden_plan(seed: Int, size: Size) -> Garden {
  var rng = random.new(seed), flowering = List<(Int, Int)>(), varieties = List<Variety>()
  for i in 0..size {
    (sown, to_flower, in_flower) = (rng.between(1, 12), rng.between(2, 4), rng.between(0, 2))
    (from, to) = (sown + to_flower, sown + to_flower + in_flower)
    var relatives = List<Text>()
    for j, other in flowering {
      is_apart = max(from, other.0) - min(to, other.1) > 2
      if is_apart and rng.below(size) < 12 { relatives.push("v{j}") }
    }

    flowering.push((from, to))
    varieties.push(
      variety("v{i}", Need(10 * to_flower), Need(10 * (to_flower + in_flower)), 180, relatives)
    )
  }

  june_garden(varieties)
}

// The seeds are fixed, since the search doesn't promise this of every such garden.
test "at the default effort, gardens that need no cover get none" {
  set_time_limit(120s)
  planned = plan(garden_with_hidden_plan(each(0..20), each(30, 60, 90)))
  expect planned.covers.is_empty() and planned.has_fewest_covers
}

// The covers that one variety would need with this crop, if the others kept their dates.
fn covers_needed(garden: Garden, planned: Plan, position: Int, crop: Crop) -> Int {
  crossing.related_pairs(garden).count(pair => {
    if pair.first != position and pair.second != position { return false }
    :sown(other) = planned.outcomes[pair.first + pair.second - position] else return false
    not crossing.are_apart(crop.flowering, other.flowering, garden.gap_days)
  })
}

test "in a larger garden, each variety has its earliest date with the fewest covers" (seed: Int) {
  garden = random_garden(seed)
  planned = plan(garden, 0)
  season = Season.of(garden)
  for i, outcome in planned.outcomes {
    :sown(crop) = outcome else continue
    crops = season.possible_crops(garden.varieties[i])
    expect crops.min_by(other => covers_needed(garden, planned, i, other)) == crop
  }
}
