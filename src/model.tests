// Compares whole plans with a slow model that's written from the spec, and uses none of the code.
import time { Date }
import ../garden { Garden, Need, Warmth }
import ../sowing { Outcome, Plan, Reason }
import ./samples { days, june, spell, variety }

const season = 10  // The days are numbered from 1.

type Small = Int where 0 <= it <= 3
type Day = Int where 1 <= it <= season

data Plant { to_flower: Small, in_flower: Small, to_ripen: [Small; 2], names: [Bool; 4] }
data World { warmth: [Small; season], away: [Day?; 3], gap: Small, plants: [Plant; 4] }
data Growth { sow: Int, first_flower: Int, last_flower: Int, ripe: Int }

fn Plant.first_flower(self) -> Int { @to_flower + 1 }
fn Plant.last_flower(self) -> Int { @first_flower() + @in_flower }
fn Plant.ripe_seed(self) -> Int { @first_flower() + @to_ripen.sum() }

fn World.garden(self) -> Garden {
  Garden {
    spring_frost: june(0),
    autumn_frost: june(season + 1),
    gap_days: @gap,
    warmth: List.filled_by(season, i => spell(i + 1, i + 1, Warmth(@warmth[i]))),
    away: @away.filter_map(trip => trip.map(day => days(day, day))),
    varieties: List.filled_by(4, i => {
      plant = @plants[i]
      relatives = [0, 1, 2, 3].filter(j => plant.names[j]).map(j => "v{j}")
      variety(
        "v{i}",
        Need(plant.first_flower()),
        Need(plant.last_flower()),
        Need(plant.ripe_seed()),
        relatives,
      )
    }),
  }
}

fn World.day_met(self, sow: Int, need: Int) -> Int? {
  for day in sow..=season {
    if @warmth[sow..day].sum() >= need { return day }
  }

  none
}

fn World.grow(self, plant: Plant, sow: Int) -> Growth? {
  Growth {
    sow,
    first_flower: try @day_met(sow, plant.first_flower()),
    last_flower: @day_met(sow, plant.last_flower()) else season,
    ripe: try @day_met(sow, plant.ripe_seed()),
  }
}

fn World.ripening(self, plant: Plant) -> List<Growth> {
  List.filled_by(season, i => i + 1).filter_map(day => @grow(plant, day))
}

fn World.allowed(self, plant: Plant) -> List<Growth> {
  @ripening(plant).filter(growth => not @away.has(growth.sow))
}

// Some day of one's flowering has fewer than `gap` days between it and some day of the other's.
fn World.is_close(self, a: Growth, b: Growth) -> Bool {
  for x in a.first_flower..=a.last_flower {
    for y in b.first_flower..=b.last_flower {
      if (x - y).abs() - 1 < @gap { return true }
    }
  }

  false
}

// The days of the season on which each is in flower, or is no more than `gap` days from it.
fn World.days_to_cover(self, a: Growth, b: Growth) -> List<Date> {
  var found = List<Date>()
  for day in 1..=season {
    if [a, b].all(one => one.first_flower - @gap <= day <= one.last_flower + @gap) {
      found.push(june(day))
    }
  }

  found
}

fn World.are_related(self, i: Int, j: Int) -> Bool { @plants[i].names[j] or @plants[j].names[i] }

fn World.close_pairs(self, grown: [Growth?]) -> List<(Int, Int)> {
  var pairs = List<(Int, Int)>()
  for i in 0..grown.size {
    for j in i + 1..grown.size {
      if not @are_related(i, j) { continue }
      if grown[i] is some(a) and grown[j] is some(b) and @is_close(a, b) { pairs.push((i, j)) }
    }
  }

  pairs
}

// Tries every sowing day for each of the plants that follow those already grown.
fn World.fewest_covers(self, grown: List<Growth?>) -> Int {
  if grown.size == 4 { return @close_pairs(grown).size }
  @allowed(@plants[grown.size]).map(growth => @fewest_covers(grown + [some(growth)])).min()
    else @fewest_covers(grown + [none])
}

// Expects the outcome to be one that the model allows, and returns it in the model's terms.
fn World.expect_allowed(self, plant: Plant, outcome: Outcome) -> Growth? {
  match outcome {
    :sown(crop) => {
      growth = @allowed(plant).first_where(growth => june(growth.sow) == crop.sow)
        else panic("it can't be sown on {crop.sow}")
      expect crop.flowering == days(growth.first_flower, growth.last_flower)
      expect crop.ripe == june(growth.ripe)
      growth
    }
    :left_out(reason) => {
      expect @allowed(plant).is_empty()
      expect reason
        == if @ripening(plant).last() is some(last) {
          Reason.away(june(last.sow))
        } else {
          Reason.too_cool
        }

      none
    }
  }
}

fn World.expect_plan(self, plan: Plan) {
  grown = List.filled_by(4, i => @expect_allowed(@plants[i], plan.outcomes[i]))
  close = @close_pairs(grown)
  expect plan.covers.map(cover => (Int(cover.pair.first), Int(cover.pair.second))) == close
  if plan.has_fewest_covers { expect close.size == @fewest_covers([]) }

  for cover in plan.covers {
    firsts = @allowed(@plants[cover.pair.first])
    seconds = @allowed(@plants[cover.pair.second])
    expect cover.is_unavoidable == firsts.all(a => seconds.all(b => @is_close(a, b)))

    (some(a), some(b)) = (grown[cover.pair.first], grown[cover.pair.second])
      else panic("a variety that's left out needs no cover")
    expect cover.days.from.through(cover.days.to) == @days_to_cover(a, b)
  }

  for i in 0..4 {
    for j in i + 1..4 {
      is_close = grown[i] is some(a) and grown[j] is some(b) and @is_close(a, b)
      shares_one = [0, 1, 2, 3].any(k => @are_related(i, k) and @are_related(j, k))
      expect plan.doubtful.any(pair => pair.first == i and pair.second == j)
        == (is_close and shares_one and not @are_related(i, j))
    }
  }

  // Sowing any one variety earlier would cost a cover.
  for i, current in grown {
    growth = current else continue
    for earlier in @allowed(@plants[i]).filter(other => other.sow < growth.sow) {
      var changed = copy grown
      changed[i] = earlier
      expect @close_pairs(changed).size > close.size
    }
  }
}

test "a small garden's plan is one of the best that the model allows" (world: World) {
  plan = sowing.plan(world.garden(), 1)
  expect plan.has_fewest_covers
  world.expect_plan(plan)
}

test "with no effort, a plan still keeps every rule" (world: World) {
  world.expect_plan(sowing.plan(world.garden(), 0))
}
