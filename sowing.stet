// The library's entry point: `plan` chooses the sowing dates for a garden.

pub module

import time { Date }
import ./garden { GapDays, Garden, Mistake, Span, Variety, has_mistake, is_valid }
import ./src/crossing {
  are_in_order, can_cross, is_before, is_near, lies_in_season, lists, whole_days_between,
}
import ./src/exhaust
import ./src/growth {
  Season, are_possible_crops, flower_in_order, is_fit_to_sow, is_last_to_ripen, is_sound,
  would_ripen,
}
import ./src/groups { Group, Picks, are_all_dated, fit, is_well_formed }
import ./src/settle
import ./src/shake

pub type Crop = growth.Crop
pub type Pair = crossing.Pair

pub type Reason =
  | too_cool            // No sowing after the spring frost would ripen.
  | away(sow_by: Date)  // The gardener is away on each day that would do, and this is the last one.

pub type Outcome = sown(Crop) | left_out(Reason)

// Two relatives that need covers on these days, or else separate years.
pub data Cover {
  pair: Pair,
  days: Span,
  is_unavoidable: Bool,  // No dates would part these two, even with no other varieties.
}

pub data Plan {
  outcomes: List<Outcome>,  // One for each of the garden's varieties, in the same order.
  covers: List<Cover>,
  has_fewest_covers: Bool,  // False if the effort ran out before the search could be sure.

  // Pairs that flower too close and share a relative, but aren't listed as relatives themselves.
  // They're treated as unable to cross, which the gardener should confirm.
  doubtful: List<Pair>,
}

// How long to search each group of relatives, in millions of steps.
pub type Effort = u32

pub const default_effort: Effort = 400

// The varieties at these positions are both sown, with fewer than the gap's days between their
// flowering.
spec fn flower_too_close(garden: Garden, outcomes: [Outcome], i: Int, j: Int) -> Bool {
  outcomes.get(i) is some(:sown(a))
    and outcomes.get(j) is some(:sown(b))
    and whole_days_between(a.flowering, b.flowering) < garden.gap_days
}

// The variety at this position is in flower on this day, or within `margin` days of it.
spec fn is_in_flower(outcomes: [Outcome], i: Int, day: Int, margin: Int) -> Bool {
  outcomes.get(i) is some(:sown(crop)) and is_near(day, crop.flowering, margin)
}

// The cover's pair can cross and is too close, and its days are those of the season that are within
// the gap of both.
spec fn is_called_for(garden: Garden, outcomes: [Outcome], cover: Cover) -> Bool {
  can_cross(garden, cover.pair.first, cover.pair.second)
    and flower_too_close(garden, outcomes, cover.pair.first, cover.pair.second)
    and lies_in_season(garden, cover.days)
    and every day in garden.spring_frost.day_number() + 1..garden.autumn_frost.day_number() {
      is_near(day, cover.days, 0)
        == (is_in_flower(outcomes, cover.pair.first, day, garden.gap_days)
          and is_in_flower(outcomes, cover.pair.second, day, garden.gap_days))
    }
}

// There are days to sow these two that would keep the gap between their flowering.
spec fn some_dates_part(garden: Garden, first: Variety, second: Variety) -> Bool {
  any a: Crop, b: Crop {
    is_sound(garden, first, a)
      and is_sound(garden, second, b)
      and whole_days_between(a.flowering, b.flowering) >= garden.gap_days
  }
}

spec fn gives_true_reason(garden: Garden, cover: Cover) -> Bool {
  garden.varieties.get(cover.pair.first) is some(first)
    and garden.varieties.get(cover.pair.second) is some(second)
    and cover.is_unavoidable == not some_dates_part(garden, first, second)
}

spec fn explains(garden: Garden, variety: Variety, reason: Reason) -> Bool {
  match reason {
    :too_cool => every day: Int { not would_ripen(garden, variety, day) }
    :away(sow_by) => is_last_to_ripen(garden, variety, sow_by)
  }
}

// These two can't cross by the garden's lists, but some variety can cross with both.
spec fn only_share_a_relative(garden: Garden, i: Int, j: Int) -> Bool {
  not can_cross(garden, i, j)
    and any k in 0..garden.varieties.size { can_cross(garden, i, k) and can_cross(garden, j, k) }
}

// Each variety has the list of all its possible crops.
spec fn lists_possible_crops(garden: Garden, crops: [List<Crop>]) -> Bool {
  crops.size == garden.varieties.size and every i in 0..crops.size {
    are_possible_crops(garden, garden.varieties[i], crops[i]) and flower_in_order(crops[i])
  }
}

spec fn is_for(cover: Cover, i: Int, j: Int) -> Bool {
  cover.pair.first == min(i, j) and cover.pair.second == max(i, j)
}

// Fails with a `garden.Mistake` if the garden has one.
pub fn plan(garden: Garden, effort: Effort = default_effort) -> Plan fails Mistake {
  // Either exception would take a group of relatives far larger than a seed library.
  claim never panics except ["deep recursion", groups.too_many_to_count]

  // A garden is refused if it has a mistake, and only for one that it has.
  claim succeeds == is_valid(garden)
  claim if fails mistake { has_mistake(garden, mistake) }

  claim if succeeds { result.outcomes.size == garden.varieties.size }

  // Each crop is sown at home and after the spring frost, and ripens before the autumn frost.
  claim if succeeds {
    every i, outcome in result.outcomes {
      if outcome is :sown(crop) { is_sound(garden, garden.varieties[i], crop) }
    }
  }

  // A variety is only left out if there's no day to sow it, and the reason given is the true one.
  claim if succeeds {
    every i, outcome in result.outcomes {
      if outcome is :left_out(reason) {
        explains(garden, garden.varieties[i], reason)
          and every day: Int { not is_fit_to_sow(garden, garden.varieties[i], day) }
      }
    }
  }

  // Relatives that are closer than the gap are flagged, and no other pair is.
  claim if succeeds {
    every i: Int, j: Int {
      if i != j and can_cross(garden, i, j) and flower_too_close(garden, result.outcomes, i, j) {
        any cover in result.covers { is_for(cover, i, j) }
      }
    }
  }

  claim if succeeds {
    every cover in result.covers { is_called_for(garden, result.outcomes, cover) }
  }

  // A cover is called unavoidable exactly when no dates would part its pair.
  claim if succeeds {
    every cover in result.covers { gives_true_reason(garden, cover) }
  }

  // No pair is flagged twice.
  claim if succeeds { are_in_order(result.covers.map(cover => cover.pair)) }

  // The harm that must never happen: a day on which two relatives are both in flower, uncovered.
  claim if succeeds {
    every i: Int, j: Int, day: Int {
      if i != j
          and can_cross(garden, i, j)
          and is_in_flower(result.outcomes, i, day, 0)
          and is_in_flower(result.outcomes, j, day, 0) {
        any cover in result.covers { is_for(cover, i, j) and is_near(day, cover.days, 0) }
      }
    }
  }

  // The doubtful pairs are just those that flower too close and only share a relative, once each.
  claim if succeeds {
    are_in_order(result.doubtful) and every i: Int, j: Int {
      lists(result.doubtful, i, j)
        == (i < j
          and only_share_a_relative(garden, i, j)
          and flower_too_close(garden, result.outcomes, i, j))
    }
  }

  season = Season.of(garden)
  crops = garden.varieties.map(variety => season.possible_crops(variety))
  related = crossing.related_pairs(garden)

  // The search only picks among sound crops, and the covers are worked out from what it picked. So
  // a mistake in the search could cost covers, but couldn't break a rule.
  (picks, has_fewest_covers) = choose(crops, related, garden.gap_days, effort)
  outcomes =
    List.filled_by(crops.size, i => outcome_of(season, garden.varieties[i], crops[i], picks[i]))
  covers = covers_for(garden, crops, outcomes, related)
  doubtful = doubtful_pairs(garden, outcomes, related)
  Plan { outcomes, covers, has_fewest_covers, doubtful }
}

// Returns, for each variety that has possible crops, the position of the one to grow, and whether
// no other choice needs fewer covers.
fn choose(
  crops: [List<Crop>],
  related: [Pair],
  gap: GapDays,
  effort: Effort,
) -> (List<Size>, Bool) {
  proved require every own in crops { flower_in_order(own) }
  proved require every pair in related { pair.second < crops.size }
  claim result.0.size == crops.size
  claim every i, own in crops { own.is_empty() or result.0[i] < own.size }

  // The other pairs come out the same whatever is chosen.
  pairs = related.filter(pair => crossing.can_be_parted(crops[pair.first], crops[pair.second], gap))
  var chosen = List<Size>.filled(crops.size, 0), is_best = true
  for group in groups.split(crops, pairs, gap) {
    (picks, is_sure) = search(group, effort)
    if not is_sure { is_best = false }
    for i, member in group.members {
      chosen[member.variety] = picks[i] else panic("every member has a date")
    }
  }

  (chosen, is_best)
}

// The quick searches come first, since a good answer lets the full one skip more. If that
// one can't finish, the steps that the quick ones left over go to fresh starts.
fn search(group: Group, effort: Effort) -> (Picks, Bool) {
  proved require is_well_formed(group)
  claim fit(group, result.0) and are_all_dated(result.0)

  half_the_steps = Int(effort) * 1_000_000 / 2
  var picks = settle.first_picks(group)
  settle.settle(group, edit picks)
  spare_steps = shake.improve(group, edit picks, half_the_steps)
  is_sure = exhaust.improve(group, edit picks, half_the_steps)
  settle.settle(group, edit picks)
  if is_sure { return (picks, true) }

  shake.start_afresh(group, edit picks, spare_steps)
  settle.settle(group, edit picks)
  (picks, group.clashes(picks) == 0)
}

fn covers_for(
  garden: Garden,
  crops: [List<Crop>],
  outcomes: [Outcome],
  related: [Pair],
) -> List<Cover> {
  proved require every pair in related { can_cross(garden, pair.first, pair.second) }
  proved require are_in_order(related) and lists_possible_crops(garden, crops)
  proved require outcomes.size == garden.varieties.size
  proved require every outcome in outcomes {
    if outcome is :sown(crop) { lies_in_season(garden, crop.flowering) }
  }

  claim every cover in result { gives_true_reason(garden, cover) }
  claim are_in_order(result.map(cover => cover.pair))
  claim every cover in result { is_called_for(garden, outcomes, cover) }
  claim every pair in related {
    if flower_too_close(garden, outcomes, pair.first, pair.second) {
      any cover in result { cover.pair == pair }
    }
  }

  var covers = List<Cover>()
  for at, pair in related {
    invariant every cover in covers {
      every later in at..related.size {
        is_before(cover.pair, related[later].first, related[later].second)
      }
    }

    :sown(a) = outcomes[pair.first] else continue
    :sown(b) = outcomes[pair.second] else continue
    if crossing.are_apart(a.flowering, b.flowering, garden.gap_days) { continue }
    days = crossing.days_to_cover(garden, a.flowering, b.flowering)
    covers.push(Cover { pair, days, is_unavoidable: not could_part(garden, crops, pair) })
  }

  covers
}

fn could_part(garden: Garden, crops: [List<Crop>], pair: Pair) -> Bool {
  proved require lists_possible_crops(garden, crops) and pair.second < crops.size
  claim result
    == some_dates_part(garden, garden.varieties[pair.first], garden.varieties[pair.second])

  proof growth.no_crop_is_missing(garden, garden.varieties[pair.first], crops[pair.first])
  proof growth.no_crop_is_missing(garden, garden.varieties[pair.second], crops[pair.second])
  crossing.can_be_parted(crops[pair.first], crops[pair.second], garden.gap_days)
}

fn doubtful_pairs(garden: Garden, outcomes: [Outcome], related: [Pair]) -> List<Pair> {
  proved require outcomes.size == garden.varieties.size
  proved require every pair in related { pair.second < outcomes.size }
  proved require every i: Int, j: Int {
    lists(related, i, j) == (i < j and can_cross(garden, i, j))
  }

  claim are_in_order(result)
  claim every i: Int, j: Int {
    lists(result, i, j)
      == (i < j
        and only_share_a_relative(garden, i, j)
        and flower_too_close(garden, outcomes, i, j))
  }

  crossing.indirect_pairs(outcomes.size, related).filter(pair => {
    :sown(a) = outcomes[pair.first] else return false
    :sown(b) = outcomes[pair.second] else return false
    not crossing.are_apart(a.flowering, b.flowering, garden.gap_days)
  })
}

fn outcome_of(season: Season, variety: Variety, crops: [Crop], pick: Size) -> Outcome {
  proved require crops.is_empty() or pick < crops.size

  if crops.is_empty() { :left_out(why_left_out(season, variety)) } else { :sown(crops[pick]) }
}

fn why_left_out(season: Season, variety: Variety) -> Reason {
  if season.last_date_to_sow(variety) is some(date) { :away(date) } else { :too_cool }
}
