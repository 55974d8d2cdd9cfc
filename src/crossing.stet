// Which varieties can cross, and when their flowering is too close.
import time { Date }
import ../garden { GapDays, Garden, is_in_season }
import ./calendar { Span }
import ./growth { Crop, flower_in_order }

// Two varieties, by their positions in the garden's list.
pub data Pair { first: Size, second: Size } where first < second

// The pairs follow the garden's order, so none is there twice.
pub spec fn are_in_order(pairs: [Pair]) -> Bool {
  every j in 0..pairs.size {
    every i in 0..j { is_before(pairs[i], pairs[j].first, pairs[j].second) }
  }
}

pub spec fn is_before(pair: Pair, first: Int, second: Int) -> Bool {
  pair.first < first or (pair.first == first and pair.second < second)
}

pub spec fn lists(pairs: [Pair], first: Int, second: Int) -> Bool {
  any pair in pairs { pair.first == first and pair.second == second }
}

// The pairs have these two, in either order.
spec fn links(pairs: [Pair], i: Int, j: Int) -> Bool { lists(pairs, i, j) or lists(pairs, j, i) }

pub spec fn are_indirect(variety_count: Int, related: [Pair], i: Int, j: Int) -> Bool {
  opaque

  not links(related, i, j)
    and any k in 0..variety_count { links(related, i, k) and links(related, j, k) }
}

pub spec fn can_cross(garden: Garden, i: Int, j: Int) -> Bool {
  0 <= i < garden.varieties.size
    and 0 <= j < garden.varieties.size
    and (garden.varieties[i].relatives.has(garden.varieties[j].name)
      or garden.varieties[j].relatives.has(garden.varieties[i].name))
}

// Returns each pair that can cross, once. It's enough for one of the two to name the other.
pub fn related_pairs(garden: Garden) -> List<Pair> {
  claim are_in_order(result)
  claim every pair in result { can_cross(garden, pair.first, pair.second) }
  claim every i in 0..garden.varieties.size {
    every j in i + 1..garden.varieties.size {
      if can_cross(garden, i, j) { lists(result, i, j) }
    }
  }

  var pairs = List<Pair>()
  for first, a in garden.varieties {
    for second in first + 1..garden.varieties.size {
      b = garden.varieties[second]
      if a.relatives.has(b.name) or b.relatives.has(a.name) { pairs.push(Pair { first, second }) }
    }
  }

  pairs
}

// Returns the pairs that have a relative in common, and aren't related themselves.
pub fn indirect_pairs(variety_count: Size, related: [Pair]) -> List<Pair> {
  proved require every pair in related { pair.second < variety_count }
  claim are_in_order(result)
  claim every pair in result {
    pair.second < variety_count and are_indirect(variety_count, related, pair.first, pair.second)
  }

  claim every i in 0..variety_count {
    every j in i + 1..variety_count {
      if are_indirect(variety_count, related, i, j) { lists(result, i, j) }
    }
  }

  relatives = relatives_of_each(variety_count, related)
  var pairs = List<Pair>()
  for first, own in relatives {
    for second in first + 1..variety_count {
      prove (not own.has(second) and own.has_any(relatives[second]))
        == are_indirect(variety_count, related, first, second)
      if not own.has(second) and own.has_any(relatives[second]) {
        pairs.push(Pair { first, second })
      }
    }
  }

  pairs
}

fn relatives_of_each(variety_count: Size, related: [Pair]) -> List<Set<Size>> {
  proved require every pair in related { pair.second < variety_count }
  claim result.size == variety_count
  claim every i in 0..variety_count {
    every j: Size { result[i].has(j) == links(related, i, j) }
  }

  var relatives = List.filled(variety_count, Set<Size>())
  for at, pair in related {
    invariant every i in 0..variety_count {
      every j: Size { relatives[i].has(j) == links(related[..at], i, j) }
    }

    _ = relatives[pair.first].add(pair.second)
    _ = relatives[pair.second].add(pair.first)
  }

  relatives
}

// Counts the days after one span has ended and before the other begins. It's negative if they
// overlap.
pub spec fn whole_days_between(a: Span, b: Span) -> Int {
  if a.from.day_number() <= b.from.day_number() {
    b.from.day_number() - a.to.day_number() - 1
  } else {
    a.from.day_number() - b.to.day_number() - 1
  }
}

pub fn are_apart(a: Span, b: Span, gap: GapDays) -> Bool {
  claim result == (whole_days_between(a, b) >= gap)

  time.days_between(a.to, b.from) > gap or time.days_between(b.to, a.from) > gap
}

// Says whether any two of these varieties' possible crops are apart. Their best chance is for one
// to be sown as early as it can, and the other as late.
pub fn can_be_parted(a: [Crop], b: [Crop], gap: GapDays) -> Bool {
  proved require flower_in_order(a) and flower_in_order(b)
  claim result == any x in a {
    any y in b { whole_days_between(x.flowering, y.flowering) >= gap }
  }

  if a.is_empty() or b.is_empty() { return false }
  are_apart(a[0].flowering, b[b.size - 1].flowering, gap)
    or are_apart(b[0].flowering, a[a.size - 1].flowering, gap)
}

pub spec fn is_near(day: Int, span: Span, gap: Int) -> Bool {
  span.from.day_number() - gap <= day <= span.to.day_number() + gap
}

pub spec fn lies_in_season(garden: Garden, span: Span) -> Bool {
  is_in_season(garden, span.from.day_number()) and is_in_season(garden, span.to.day_number())
}

// Returns the days of the season that are within the gap of both flowering spans.
pub fn days_to_cover(garden: Garden, a: Span, b: Span) -> Span {
  proved require lies_in_season(garden, a) and lies_in_season(garden, b)
  proved require whole_days_between(a, b) < garden.gap_days
  claim lies_in_season(garden, result)
  claim every day in garden.first_day()..garden.last_day() + 1 {
    result.has(day) == (is_near(day, a, garden.gap_days) and is_near(day, b, garden.gap_days))
  }

  both_begun = max(a.from.day_number(), b.from.day_number())
  one_ended = min(a.to.day_number(), b.to.day_number())
  Span {
    from: Date.from_day_number(both_begun - min(garden.gap_days, both_begun - garden.first_day())),
    to: Date.from_day_number(one_ended + min(garden.gap_days, garden.last_day() - one_ended)),
  }
}
