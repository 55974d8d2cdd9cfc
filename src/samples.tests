// Short ways to write gardens in tests.
import random
import time { Date }
import ../garden { Garden, Need, Spell, Variety, Warmth }
import ./calendar { Span }

// Returns the nth day of June 2027, counting on into other months.
pub fn june(n: Int) -> Date {
  Date { year: 2027, month: 6, day: 1 }.plus_days(n - 1) else panic("that's in the calendar")
}

pub fn days(from: Int, to: Int) -> Span { Span { from: june(from), to: june(to) } }

pub fn spell(from: Int, to: Int, per_day: Warmth) -> Spell {
  Spell { from: june(from), to: june(to), per_day }
}

pub fn variety(
  name: Str,
  first_flower: Need,
  last_flower: Need,
  ripe_seed: Need,
  relatives: List<Text> = [],
) -> Variety {
  Variety { name, relatives, first_flower, last_flower, ripe_seed }
}

// The season is the 30 days of June. Each brings 10 degree-days, and the gap is 2 days.
pub fn june_garden(varieties: List<Variety>) -> Garden {
  Garden {
    spring_frost: june(0),
    autumn_frost: june(31),
    gap_days: 2,
    warmth: [spell(1, 30, 10)],
    varieties,
  }
}

// Some begin with another, look like the report's own words, or aren't one column to a byte.
const random_names: List<Text> = [
  "Kale", "Kale 2", "kale", "Peaches and Cream", "Peaches", "Piment d'Espelette", "Ají Limón",
  "小松菜", "Left out", "2027-05-01", "Hopi: blue (tall)", "Zucchini",
]

// The season crosses a new year and a leap day.
fn winter_day(n: Int) -> Date {
  Date { year: 2027, month: 12, day: 15 }.plus_days(n) else panic("that's in the calendar")
}

// Up to 12 varieties, in uneven weather, with trips that may overlap.
pub fn random_garden(seed: Int) -> Garden {
  var rng = random.new(seed), warmth = List<Spell>(), away = List<Span>()
  for week in 0..13 {
    per_day = Warmth.units(rng.between(0, 1500))
    warmth.push(Spell { from: winter_day(7 * week), to: winter_day(7 * week + 6), per_day })
  }

  for _ in 0..rng.between(0, 3) {
    from = rng.between(-10, 40)
    away.push(Span { from: winter_day(from), to: winter_day(from + rng.between(0, 30)) })
  }

  var grown = copy random_names
  rng.shuffle(edit grown)
  grown.truncate(rng.between(0, random_names.size))
  rng.shuffle(edit warmth)
  Garden {
    spring_frost: winter_day(rng.between(-1, 5)),
    autumn_frost: winter_day(rng.between(80, 91)),
    gap_days: rng.between(0, 9),
    warmth,
    away,
    varieties: grown.map(name => random_variety(name, grown, edit rng)),
  }
}

fn random_variety(name: Str, others: [Text], edit rng: random.Rng) -> Variety {
  first_flower = rng.between(1, 30_000)
  Variety {
    name,
    relatives: others.filter(_ => rng.below(5) == 0),
    first_flower: Need.units(first_flower),
    last_flower: Need.units(first_flower + rng.between(0, 20_000)),
    ripe_seed: Need.units(first_flower + rng.between(0, 50_000)),
  }
}
