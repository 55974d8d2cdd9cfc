// Follows random gardens from their JSON to the text that the command prints, and reads that text
// back as a gardener would. It uses nothing of the code that writes the report.
import time { Date }
import ../../garden { Garden }
import ../../sowing { Cover, Outcome, Plan, Reason }
import ../calendar { Span }
import ../crossing { Pair }
import ../growth { Crop }
import ../samples { random_garden }

// Writes the garden as README.md describes it.
pub fn json_of(garden: Garden) -> Text {
  warmth = garden.warmth.map(
    spell => "\{\"from\": \"{spell.from}\", \"to\": \"{spell.to}\", \"per_day\": {spell.per_day}}"
  )
  away = garden.away.map(trip => "\{\"from\": \"{trip.from}\", \"to\": \"{trip.to}\"}")
  varieties = garden.varieties.map(variety => """
    \{"name": "{variety.name}", "relatives": {array(variety.relatives.map(name => quoted(name)))},
     "first_flower": {variety.first_flower}, "last_flower": {variety.last_flower},
     "ripe_seed": {variety.ripe_seed}}
    """)
  """
    \{"spring_frost": "{garden.spring_frost}", "autumn_frost": "{garden.autumn_frost}",
     "gap_days": {garden.gap_days}, "warmth": {array(warmth)}, "away": {array(away)},
     "varieties": {array(varieties)}}
    """
}

fn quoted(text: Str) -> Text { "\"{text}\"" }
fn array(items: [Text]) -> Text { "[" + items.join(", ") + "]" }

// Returns the plan that the text describes. It panics at a line that it doesn't know, and unless
// each variety is there exactly once and in the order that NOTES.md gives.
pub fn read_back(garden: Garden, text: Str) -> Plan {
  var plan = Plan { outcomes: [], covers: [], has_fewest_covers: true, doubtful: [] }
  var sown = List<(Date, Size, Crop)>(), left_out = List<(Size, Reason)>()
  for section in text.split_text("\n\n") {
    lines = section.lines()
    match lines[0].words().list().join(" ") {
      "Sow Variety Flowering Seed ripe" => for line in lines[1..] {
        (position, crop) = read_crop(garden, line)
        sown.push((crop.sow, position, crop))
      }
      "There is nothing to sow." => expect lines.size == 1
      "Cover, or grow in separate years:" => for line in lines[1..] {
        plan.covers.push(read_cover(garden, line))
      }
      "Not kept apart, though they share a relative (list them as relatives if they can cross):" => for line in lines[1..] {
        plan.doubtful.push(pair_named(garden, line.trim()))
      }
      "Left out:" => for line in lines[1..] { left_out.push(read_left_out(garden, line)) }
      else => {
        expect lines.size == 1 and lines[0].starts_with("The search stopped early")
        plan.has_fewest_covers = false
      }
    }
  }

  expect text.starts_with("There is nothing to sow.\n") == sown.is_empty()
  expect sown.map(row => (row.0, row.1)).is_sorted() and left_out.map(row => row.0).is_sorted()

  var outcomes = List.filled(garden.varieties.size, List<Outcome>())
  for (_, position, crop) in sown { outcomes[position].push(:sown(crop)) }
  for (position, reason) in left_out { outcomes[position].push(:left_out(reason)) }
  expect outcomes.all(printed => printed.size == 1)
  Plan { ..plan, outcomes: outcomes.map(printed => printed[0]) }
}

fn read_crop(garden: Garden, line: Str) -> (Size, Crop) {
  cells = line.split_text("  ").map(cell => cell.trim()).filter(cell => not cell.is_empty())
  [sow, name, flowering, ripe] = cells else panic("not a row of the calendar: {line}")
  crop = Crop { sow: read_date(sow), flowering: read_span(flowering), ripe: read_date(ripe) }
  (position_of(garden, name), crop)
}

fn read_cover(garden: Garden, line: Str) -> Cover {
  (both, some(rest)) = line.trim().cut_last(':') else panic("not a cover: {line}")
  (days, some(why)) = rest.cut('(') else panic("not a cover: {line}")
  is_unavoidable = match why {
    "no dates part them)" => true
    "crowded by other relatives)" => false
    else => panic("not a reason to cover: {why}")
  }

  Cover { pair: pair_named(garden, both), days: read_span(days.trim()), is_unavoidable }
}

fn read_left_out(garden: Garden, line: Str) -> (Size, Reason) {
  (name, some(why)) = line.trim().cut_last(':') else panic("no reason is given: {line}")
  position = position_of(garden, name)
  if why == " there isn't enough warmth to ripen its seed before the frost" {
    return (position, :too_cool)
  }

  sow_by = why.trim_prefix(" it has to be sown by ")
    .trim_suffix(", and you're away on every day that would do")
  (position, :away(read_date(sow_by)))
}

fn position_of(garden: Garden, name: Str) -> Size {
  garden.varieties.find_where(variety => variety.name == name) else panic("no variety is {name}")
}

fn pair_named(garden: Garden, both: Str) -> Pair {
  for second, b in garden.varieties {
    for first, a in garden.varieties[..second] {
      if both == a.name + " and " + b.name { return Pair { first, second } }
    }
  }

  panic("no pair is {both}")
}

fn read_span(text: Str) -> Span {
  (from, some(to)) = text.cut_text(" to ") else panic("not a span: {text}")
  Span { from: read_date(from), to: read_date(to) }
}

fn read_date(text: Str) -> Date { Date.parse(text) else panic("not a date: {text}") }

test "a garden is read from JSON just as it was written" (seed: Int) {
  garden = random_garden(seed)
  expect Garden.from_json(json_of(garden)) == garden
}

test "the random gardens give every kind of line" {
  plans = List.filled_by(20, seed => sowing.plan(random_garden(seed), 0))
  outcomes = plans.flat_map(plan => plan.outcomes)
  covers = plans.flat_map(plan => plan.covers)
  expect outcomes.has(:left_out(:too_cool)) and outcomes.any(one => one is :left_out(:away(_)))
  expect covers.any(cover => cover.is_unavoidable) and covers.any(cover => not cover.is_unavoidable)
  expect plans.any(plan => not plan.doubtful.is_empty())
  expect plans.any(plan => not plan.has_fewest_covers)
}
