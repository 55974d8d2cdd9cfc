// Turns a variety's needs for warmth into dates.
import time { Date }
import ../garden { Garden, Need, Variety, Warmth, has_mistake, is_valid, warmths_given }
import ./calendar { Span }

// What becomes of a variety that's sown on one day.
pub data Crop { sow: Date, flowering: Span, ripe: Date }

// A checked garden, with the warmth of each day between its frosts ready to look up.
pub type Season { pub readonly garden: read Garden, daily: List<Warmth> }
  claim @daily.size == @garden.last_day() - @garden.first_day() + 1
  claim every i in 0..@daily.size {
    @daily[i].units == warmth_on(@garden, @garden.first_day() + i)
  }

spec fn warmth_on(garden: Garden, day: Int) -> Int {
  claim result >= 0

  spell = garden.warmth.first_where(
    spell => spell.from.day_number() <= day <= spell.to.day_number()
  ) else return 0
  spell.per_day.units
}

// The warmth that a plant has had by the end of `day`. The day of sowing adds none.
spec fn warmth_had(garden: Garden, sown: Int, day: Int) -> Int {
  decreases day - sown

  if day <= sown { 0 } else { warmth_had(garden, sown, day - 1) + warmth_on(garden, day) }
}

spec fn is_first_met(garden: Garden, sown: Int, need: Need, day: Int) -> Bool {
  sown < day
    and need.units <= warmth_had(garden, sown, day)
    and every earlier in sown..day { warmth_had(garden, sown, earlier) < need.units }
}

spec fn is_met_before_frost(garden: Garden, sown: Int, need: Need) -> Bool {
  any day in sown..garden.autumn_frost.day_number() { need.units <= warmth_had(garden, sown, day) }
}

// The spring frost is over on this day, and seed from a sowing would ripen in time.
pub spec fn would_ripen(garden: Garden, variety: Variety, day: Int) -> Bool {
  garden.spring_frost.day_number() < day and is_met_before_frost(garden, day, variety.ripe_seed)
}

// A sowing on this day would ripen, and the gardener is at home.
pub spec fn is_fit_to_sow(garden: Garden, variety: Variety, day: Int) -> Bool {
  would_ripen(garden, variety, day)
    and every trip in garden.away { not (trip.from.day_number() <= day <= trip.to.day_number()) }
}

pub spec fn is_last_to_ripen(garden: Garden, variety: Variety, date: Date) -> Bool {
  would_ripen(garden, variety, date.day_number()) and every day: Int {
    if day > date.day_number() { not would_ripen(garden, variety, day) }
  }
}

// The crop's dates are the ones that the garden's warmth gives it.
pub spec fn follows_warmth(garden: Garden, variety: Variety, crop: Crop) -> Bool {
  sown = crop.sow.day_number()
  last_flower = crop.flowering.to.day_number()
  is_first_met(garden, sown, variety.first_flower, crop.flowering.from.day_number())
    and is_first_met(garden, sown, variety.ripe_seed, crop.ripe.day_number())
    and if is_met_before_frost(garden, sown, variety.last_flower) {
      is_first_met(garden, sown, variety.last_flower, last_flower)
    } else {
      last_flower == garden.autumn_frost.day_number() - 1
    }
}

pub spec fn is_sound(garden: Garden, variety: Variety, crop: Crop) -> Bool {
  is_fit_to_sow(garden, variety, crop.sow.day_number())
    and crop.flowering.to.day_number() < garden.autumn_frost.day_number()
    and follows_warmth(garden, variety, crop)
    and crop.ripe.day_number() < garden.autumn_frost.day_number()
}

// `later` neither begins nor ends its flowering before `earlier` does.
pub spec fn flowers_no_earlier(later: Crop, earlier: Crop) -> Bool {
  earlier.flowering.from.day_number() <= later.flowering.from.day_number()
    and earlier.flowering.to.day_number() <= later.flowering.to.day_number()
}

pub spec fn flower_in_order(crops: [Crop]) -> Bool {
  every j in 0..crops.size {
    every i in 0..j { flowers_no_earlier(crops[j], crops[i]) }
  }
}

// There's one crop for each day on which the variety can be sown, with the earliest first.
pub spec fn are_possible_crops(garden: Garden, variety: Variety, crops: [Crop]) -> Bool {
  (every crop in crops { is_sound(garden, variety, crop) })
    and (every j in 0..crops.size {
      every i in 0..j { crops[i].sow.day_number() < crops[j].sow.day_number() }
    })
    and every day: Int {
      if is_fit_to_sow(garden, variety, day) {
        any crop in crops { crop.sow.day_number() == day }
      }
    }
}

proof fn later_sowing_has_less_warmth(garden: Garden, earlier: Int, later: Int, day: Int) {
  require earlier <= later
  claim 0 <= warmth_had(garden, later, day) <= warmth_had(garden, earlier, day)
}

// The search relies on this, and so does saying that no dates part a pair.
pub proof fn later_sowing_flowers_no_earlier(garden: Garden, variety: Variety, a: Crop, b: Crop) {
  require is_sound(garden, variety, a), is_sound(garden, variety, b)
  require a.sow.day_number() <= b.sow.day_number()
  claim flowers_no_earlier(b, a)

  later_sowing_has_less_warmth(
    garden,
    a.sow.day_number(),
    b.sow.day_number(),
    b.flowering.from.day_number(),
  )
  later_sowing_has_less_warmth(
    garden,
    a.sow.day_number(),
    b.sow.day_number(),
    b.flowering.to.day_number(),
  )
}

pub spec fn flower_alike(a: Crop, b: Crop) -> Bool {
  flowers_no_earlier(a, b) and flowers_no_earlier(b, a)
}

// The day of sowing settles the flowering, so a crop for each day is every crop that there can be.
pub proof fn no_crop_is_missing(garden: Garden, variety: Variety, crops: [Crop]) {
  require are_possible_crops(garden, variety, crops)
  claim every crop: Crop {
    if is_sound(garden, variety, crop) {
      any listed in crops { flower_alike(listed, crop) }
    }
  } by {
    if crops.first_where(listed => listed.sow.day_number() == crop.sow.day_number())
        is some(listed) {
      // They're sown on the same day, so neither flowers earlier than the other.
      later_sowing_flowers_no_earlier(garden, variety, listed, crop)

      // The same holds the other way round.
      later_sowing_flowers_no_earlier(garden, variety, crop, listed)
    }
  }
}

// Fails if the garden has a mistake.
pub fn Season.of(garden: Garden) -> Season {
  claim succeeds == is_valid(garden)
  claim if fails mistake { has_mistake(garden, mistake) }
  claim if succeeds { result.garden == garden }

  garden.check()
  var daily = List<Warmth>()
  for day in garden.first_day()..garden.last_day() + 1 {
    prove warmths_given(garden, day) == 1
    spell = garden.warmth.first_where(spell => spell.has(day))
      else panic("a checked garden has warmth for each day")
    daily.push(spell.per_day)
  }

  Season { garden, daily }
}

// Returns the day on which a plant's need is met, or none if the frost comes first.
fn Season.day_met(self, sown: Int, need: Need) -> Int? {
  require @garden.first_day() <= sown <= @garden.last_day()
  claim (result is not none) == is_met_before_frost(@garden, sown, need)
  claim if result is some(day) {
    is_first_met(@garden, sown, need, day) and day <= @garden.last_day()
  }

  first_day = @garden.first_day()
  var lacking = need.units
  for day in sown + 1..@garden.last_day() + 1 {
    invariant lacking > 0 and lacking == need.units - warmth_had(@garden, sown, day - 1)

    lacking -= @daily[day - first_day].units
    if lacking <= 0 { return day }
  }

  none
}

// Returns none if the seed wouldn't ripen before the frost.
fn Season.grow(self, variety: Variety, sown: Int) -> Crop? {
  require @garden.first_day() <= sown <= @garden.last_day()
  claim (result is not none) == is_met_before_frost(@garden, sown, variety.ripe_seed)
  claim if result is some(crop) {
    crop.sow.day_number() == sown
      and follows_warmth(@garden, variety, crop)
      and crop.ripe.day_number() <= @garden.last_day()
  }

  ripe = try @day_met(sown, variety.ripe_seed)
  first_flower = @day_met(sown, variety.first_flower) else panic("flowers come before ripe seed")
  last_flower = @day_met(sown, variety.last_flower) else @garden.last_day()
  Crop {
    sow: Date.from_day_number(sown),
    flowering: Span {
      from: Date.from_day_number(first_flower),
      to: Date.from_day_number(last_flower),
    },
    ripe: Date.from_day_number(ripe),
  }
}

// Returns a crop for each day on which the variety can be sown, with the earliest first.
pub fn Season.possible_crops(self, variety: Variety) -> List<Crop> {
  claim are_possible_crops(@garden, variety, result)
  claim flower_in_order(result)

  var crops = List<Crop>()
  for day in @garden.first_day()..@garden.last_day() + 1 {
    invariant every crop in crops {
      is_sound(@garden, variety, crop) and crop.sow.day_number() < day
    }

    invariant every j in 0..crops.size {
      every i in 0..j { crops[i].sow.day_number() < crops[j].sow.day_number() }
    }

    invariant every earlier in @garden.first_day()..day {
      if is_fit_to_sow(@garden, variety, earlier) {
        any crop in crops { crop.sow.day_number() == earlier }
      }
    }

    if @garden.away.any(trip => trip.has(day)) { continue }
    if @grow(variety, day) is some(crop) { crops.push(crop) }
  }

  prove every j in 0..crops.size {
    every i in 0..j { flowers_no_earlier(crops[j], crops[i]) }
  } by {
    later_sowing_flowers_no_earlier(@garden, variety, crops[i], crops[j])
  }

  crops
}

// Returns the last day on which a sowing would ripen, whether or not the gardener is at home.
pub fn Season.last_date_to_sow(self, variety: Variety) -> Date? {
  claim if result is some(date) {
    is_last_to_ripen(@garden, variety, date)
  } else {
    every day: Int { not would_ripen(@garden, variety, day) }
  }

  for day in reverse @garden.first_day()..@garden.last_day() + 1 {
    if @grow(variety, day) is some(crop) { return crop.sow }
  }

  none
}
