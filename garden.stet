// What a gardener supplies, and the mistakes that it can have.

pub module

import json { Json }
import time { Date }
import unicode
import ./src/calendar

pub type Span = calendar.Span

// Degree-days. Any scale will do, as long as the whole garden uses the same one.
pub type Warmth = Decimal(2) where it >= 0, "must not be negative"
pub type Need = Warmth where it > 0, "must be more than 0"
pub type GapDays = Int where it >= 0, "must not be negative"
pub type Name = Text where can_be_seen(it), "must not be blank"

fn can_be_seen(text: Str) -> Bool {
  text.chars.any(c => not c.is_space() and not unicode.is_default_ignorable(c))
}

// A run of days, with both ends included, that each typically bring the same warmth.
pub data Spell { from: Date, to: Date, per_day: Warmth }
  where from.day_number() <= to.day_number(), "must not end before it begins"

// Each need is a total since sowing. Some plants go on flowering after their first seed is ripe, so
// `last_flower` may be on either side of `ripe_seed`.
pub data Variety {
  name: Name,
  relatives: List<Text> = [],
  first_flower: Need,
  last_flower: Need,
  ripe_seed: Need,
}
  where first_flower <= last_flower and first_flower <= ripe_seed,
    "must not need less for last_flower or ripe_seed than for first_flower"

pub data Garden {
  spring_frost: Date,
  autumn_frost: Date,
  gap_days: GapDays,  // The whole days that must lie between two relatives' flowering.
  warmth: List<Spell>,
  away: List<Span> = [],
  varieties: List<Variety>,
}

pub Spell is Json
pub Variety is Json
pub Garden is Json

pub type Mistake =
  | no_season
  | season_over_a_year
  | warmth_missing(Date)
  | warmth_given_twice(Date)
  | name_repeated(Text)
  | unknown_relative(variety: Text, relative: Text)

pub Mistake is Shown {
  fn text(self) -> Text {
    match self {
      :no_season => "there must be at least one day after spring_frost and before autumn_frost"
      :season_over_a_year => "autumn_frost is more than a year after spring_frost"
      :warmth_missing(date) => "no warmth is given for {date}"
      :warmth_given_twice(date) => "warmth is given more than once for {date}"
      :name_repeated(name) => "more than one variety is named \"{name}\""
      :unknown_relative(variety, relative) =>
        "\"{variety}\" has the relative \"{relative}\", but no variety has that name"
    }
  }
}

const days_in_a_leap_year = 366

// Reads a garden from JSON. An unknown field is refused, since a misspelled `away` or `relatives`
// would otherwise give a plan that looks safe and isn't.
pub fn Garden.from_json(source: [u8]) -> Garden fails json.Error {
  json.decode_strict<Garden>(source)
}

// The season is the days between the two frosts. These are its ends, as day numbers.
internal fn Garden.first_day(self) -> Int { @spring_frost.day_number() + 1 }
internal fn Garden.last_day(self) -> Int { @autumn_frost.day_number() - 1 }

internal fn Spell.has(self, day: Int) -> Bool { @from.day_number() <= day <= @to.day_number() }

// The day is after the spring frost and before the autumn one.
internal spec fn is_in_season(garden: Garden, day: Int) -> Bool {
  garden.spring_frost.day_number() < day < garden.autumn_frost.day_number()
}

spec fn days_between_frosts(garden: Garden) -> Int {
  garden.autumn_frost.day_number() - garden.spring_frost.day_number()
}

internal spec fn warmths_given(garden: Garden, day: Int) -> Int {
  garden.warmth.count(spell => spell.from.day_number() <= day <= spell.to.day_number())
}

spec fn has_variety_named(garden: Garden, name: Str) -> Bool {
  any variety in garden.varieties { variety.name == name }
}

spec fn has_valid_season(garden: Garden) -> Bool {
  2 <= days_between_frosts(garden) <= 366
    and every day in garden.spring_frost.day_number() + 1..garden.autumn_frost.day_number() {
      warmths_given(garden, day) == 1
    }
}

spec fn has_distinct_names(varieties: [Variety]) -> Bool {
  every j in 0..varieties.size {
    every i in 0..j { varieties[i].name != varieties[j].name }
  }
}

spec fn has_known_relatives(garden: Garden) -> Bool {
  every variety in garden.varieties {
    every relative in variety.relatives { has_variety_named(garden, relative) }
  }
}

// The garden has no mistake.
internal spec fn is_valid(garden: Garden) -> Bool {
  has_valid_season(garden) and has_distinct_names(garden.varieties) and has_known_relatives(garden)
}

// The garden really has this mistake, on the date or with the names that it gives.
internal spec fn has_mistake(garden: Garden, mistake: Mistake) -> Bool {
  match mistake {
    :no_season => days_between_frosts(garden) < 2
    :season_over_a_year => days_between_frosts(garden) > 366
    :warmth_missing(date) =>
      is_in_season(garden, date.day_number()) and warmths_given(garden, date.day_number()) == 0
    :warmth_given_twice(date) =>
      is_in_season(garden, date.day_number()) and warmths_given(garden, date.day_number()) > 1
    :name_repeated(name) => any j in 0..garden.varieties.size {
      any i in 0..j {
        garden.varieties[i].name == name and garden.varieties[j].name == name
      }
    }
    :unknown_relative(name, relative) => not has_variety_named(garden, relative)
      and any variety in garden.varieties {
        variety.name == name and variety.relatives.has(relative)
      }
  }
}

// Fails with the first mistake that would make a plan for this garden misleading.
pub fn Garden.check(self) fails Mistake {
  claim succeeds == is_valid(self)
  claim if fails mistake { has_mistake(self, mistake) }

  @check_season()
  @check_names()
}

fn Garden.check_season(self) {
  claim succeeds == has_valid_season(self)
  claim if fails mistake { has_mistake(self, mistake) }

  if @last_day() < @first_day() { fail Mistake.no_season }

  // That would be a mistyped year, and the plan would run through a winter.
  if time.days_between(@spring_frost, @autumn_frost) > days_in_a_leap_year {
    fail Mistake.season_over_a_year
  }

  for day in @first_day()..@last_day() + 1 {
    spells = @warmth.count(spell => spell.has(day))
    prove spells == warmths_given(self, day)
    if spells == 0 { fail Mistake.warmth_missing(Date.from_day_number(day)) }
    if spells > 1 { fail Mistake.warmth_given_twice(Date.from_day_number(day)) }
  }
}

// A misspelled relative would let two varieties cross with no warning.
fn Garden.check_names(self) {
  claim succeeds == (has_distinct_names(@varieties) and has_known_relatives(self))
  claim if fails mistake { has_mistake(self, mistake) }

  var names = Set<Text>()
  for at, variety in @varieties {
    invariant every name: Text {
      names.has(name) == any i in 0..at { @varieties[i].name == name }
    }

    invariant every j in 0..at {
      every i in 0..j { @varieties[i].name != @varieties[j].name }
    }

    if not names.add(variety.name) { fail Mistake.name_repeated(variety.name) }
  }

  for variety in @varieties {
    for relative in variety.relatives {
      if not names.has(relative) { fail Mistake.unknown_relative(variety.name, relative) }
    }
  }
}
