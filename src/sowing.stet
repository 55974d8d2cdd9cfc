// The library's entry point: `plan` chooses the sowing dates for a garden.
import time { Date }
import ./garden { Garden, Variety }
import ./growth { Crop, Season, is_fit_to_sow, is_sound }

pub type Reason =
  | too_cool            // No sowing after the spring frost would ripen.
  | away(sow_by: Date)  // The gardener is away on each day that would do, and this is the last one.

pub type Outcome = sown(Crop) | left_out(Reason)

pub data Plan {
  outcomes: List<Outcome>,  // One for each of the garden's varieties, in the same order.
}

// Fails with a `garden.Mistake` if the garden has one.
pub fn plan(garden: Garden) -> Plan {
  claim if succeeds { result.outcomes.size == garden.varieties.size }

  // Each crop is sown at home and after the spring frost, and ripens before the autumn frost.
  claim if succeeds {
    every i, outcome in result.outcomes {
      if outcome is :sown(crop) { is_sound(garden, garden.varieties[i], crop) }
    }
  }

  // A variety is only left out if there's no day to sow it.
  claim if succeeds {
    every i, outcome in result.outcomes {
      if outcome is :left_out(_) {
        every day: Int { not is_fit_to_sow(garden, garden.varieties[i], day) }
      }
    }
  }

  season = Season.of(garden)
  Plan { outcomes: garden.varieties.map(variety => outcome_of(season, variety)) }
}

fn outcome_of(season: Season, variety: Variety) -> Outcome {
  crops = season.possible_crops(variety)
  if crops.is_empty() { :left_out(why_left_out(season, variety)) } else { :sown(crops[0]) }
}

fn why_left_out(season: Season, variety: Variety) -> Reason {
  if season.last_date_to_sow(variety) is some(date) { :away(date) } else { :too_cool }
}
