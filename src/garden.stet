// What a gardener supplies, and the mistakes that it can have.
import json { Json }
import time { Date }
import ./calendar { Span }

// Degree-days. Any scale will do, as long as the whole garden uses the same one.
pub type Warmth = Decimal(2) where it >= 0, "must not be negative"
pub type Need = Warmth where it > 0, "must be more than 0"
pub type GapDays = Int where it >= 0, "must not be negative"
pub type Name = Text where not it.is_blank(), "must not be blank"

// A run of days, with both ends included, that each typically bring the same warmth.
pub data Spell { from: Date, to: Date, per_day: Warmth }
  where from.day_number() <= to.day_number(), "must not end before it begins"

// Each need is a total since sowing. Some plants go on flowering after their first seed is ripe, so
// `last_flower` may be on either side of `ripe_seed`.
pub data Variety {
  name: Name,
  relatives: List<Text> = [],
  first_flower: Need,
  last_flower: Need,
  ripe_seed: Need,
}
  where first_flower <= last_flower and first_flower <= ripe_seed,
    "must not need less for last_flower or ripe_seed than for first_flower"

pub data Garden {
  spring_frost: Date,
  autumn_frost: Date,
  gap_days: GapDays,  // The whole days that must lie between two relatives' flowering.
  warmth: List<Spell>,
  away: List<Span> = [],
  varieties: List<Variety>,
}

pub Spell is Json
pub Variety is Json
pub Garden is Json

pub type Mistake =
  | no_season
  | season_over_a_year
  | warmth_missing(Date)
  | warmth_given_twice(Date)
  | name_repeated(Text)
  | unknown_relative(variety: Text, relative: Text)

pub Mistake is Shown {
  fn text(self) -> Text {
    match self {
      :no_season => "there must be at least one day after spring_frost and before autumn_frost"
      :season_over_a_year => "autumn_frost is more than a year after spring_frost"
      :warmth_missing(date) => "no warmth is given for {date}"
      :warmth_given_twice(date) => "warmth is given more than once for {date}"
      :name_repeated(name) => "more than one variety is named \"{name}\""
      :unknown_relative(variety, relative) =>
        "\"{variety}\" has the relative \"{relative}\", but no variety has that name"
    }
  }
}

const days_in_a_leap_year = 366

// Reads a garden from JSON. An unknown field is refused, since a misspelled `away` or `relatives`
// would otherwise give a plan that looks safe and isn't.
pub fn Garden.from_json(source: [u8]) -> Garden { json.decode_strict<Garden>(source) }

// The season is the days between the two frosts. These are its ends, as day numbers.
pub fn Garden.first_day(self) -> Int { @spring_frost.day_number() + 1 }
pub fn Garden.last_day(self) -> Int { @autumn_frost.day_number() - 1 }

pub fn Spell.has(self, day: Int) -> Bool { @from.day_number() <= day <= @to.day_number() }

// Fails with the first mistake that would make a plan for this garden misleading.
pub fn Garden.check(self) {
  @check_season()
  @check_names()
}

fn Garden.check_season(self) {
  if @last_day() < @first_day() { fail Mistake.no_season }

  // That would be a mistyped year, and the plan would run through a winter.
  if time.days_between(@spring_frost, @autumn_frost) > days_in_a_leap_year {
    fail Mistake.season_over_a_year
  }

  for day in @first_day()..=@last_day() {
    spells = @warmth.count(spell => spell.has(day))
    if spells == 0 { fail Mistake.warmth_missing(Date.from_day_number(day)) }
    if spells > 1 { fail Mistake.warmth_given_twice(Date.from_day_number(day)) }
  }
}

// A misspelled relative would let two varieties cross with no warning.
fn Garden.check_names(self) {
  var names = Set<Text>()
  for variety in @varieties {
    if not names.add(variety.name) { fail Mistake.name_repeated(variety.name) }
  }

  for variety in @varieties {
    for relative in variety.relatives {
      if not names.has(relative) { fail Mistake.unknown_relative(variety.name, relative) }
    }
  }
}
