// Short ways to write gardens in tests.
import time { Date }
import ./calendar { Span }
import ./garden { Garden, Need, Spell, Variety, Warmth }

// Returns the nth day of June 2027, counting on into other months.
pub fn june(n: Int) -> Date {
  Date { year: 2027, month: 6, day: 1 }.plus_days(n - 1) else panic("that's in the calendar")
}

pub fn days(from: Int, to: Int) -> Span { Span { from: june(from), to: june(to) } }

pub fn spell(from: Int, to: Int, per_day: Warmth) -> Spell {
  Spell { from: june(from), to: june(to), per_day }
}

pub fn variety(
  name: Str,
  first_flower: Need,
  last_flower: Need,
  ripe_seed: Need,
  relatives: List<Text> = [],
) -> Variety {
  Variety { name, relatives, first_flower, last_flower, ripe_seed }
}

// The season is the 30 days of June. Each brings 10 degree-days, and the gap is 2 days.
pub fn june_garden(varieties: List<Variety>) -> Garden {
  Garden {
    spring_frost: june(0),
    autumn_frost: june(31),
    gap_days: 2,
    warmth: [spell(1, 30, 10)],
    varieties,
  }
}
