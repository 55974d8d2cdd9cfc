// Writes a plan for a gardener to read.

pub module

import printf
import time { date_text }
import unicode
import ./garden { Garden }
import ./sowing { Cover, Outcome, Plan, Reason }
import ./src/calendar { Span }
import ./src/crossing { Pair }
import ./src/growth { Crop }

data Sowing { variety: Size, crop: Crop }

const covers_title = "Cover, or grow in separate years"

const doubtful_title =
  "Not kept apart, though they share a relative (list them as relatives if they can cross)"

const stopped_early =
  "The search stopped early, so other dates may need fewer covers. A higher --effort looks longer."

spec fn name_at(names: [Text], i: Int) -> [u8] {
  if 0 <= i < names.size { names[i].bytes } else { [] }
}

spec fn span_text(span: Span) -> [u8] { date_text(span.from) + " to " + date_text(span.to) }

spec fn shows(row: [Text], name: [u8], crop: Crop) -> Bool {
  row.size == 4
    and row[0] == date_text(crop.sow)
    and row[1] == name
    and row[2] == span_text(crop.flowering)
    and row[3] == date_text(crop.ripe)
}

spec fn pair_text(names: [Text], pair: Pair) -> [u8] {
  name_at(names, pair.first) + " and " + name_at(names, pair.second)
}

spec fn cover_text(names: [Text], cover: Cover) -> [u8] {
  pair_text(names, cover.pair)
    + ": "
    + span_text(cover.days)
    + if cover.is_unavoidable { " (no dates part them)" } else { " (crowded by other relatives)" }
}

spec fn reason_text(reason: Reason) -> [u8] {
  match reason {
    :too_cool => "there isn't enough warmth to ripen its seed before the frost"
    :away(date) =>
      "it has to be sown by " + date_text(date) + ", and you're away on every day that would do"
  }
}

// A line for each of the first `count` varieties that's left out.
spec fn left_out_lines(names: [Text], outcomes: [Outcome], count: Int) -> [[u8]] {
  decreases count

  if count <= 0 { return [] }
  before = left_out_lines(names, outcomes, count - 1)
  if outcomes.get(count - 1) is some(:left_out(reason)) {
    before + [name_at(names, count - 1) + ": " + reason_text(reason)]
  } else {
    before
  }
}

spec fn section_text(title: [u8], lines: [[u8]]) -> [u8] {
  if lines.size == 0 {
    []
  } else {
    "\n" + title + ":\n" + lines.flat_map(line => "  " + line + "\n")
  }
}

// All that follows the calendar: one line for each cover, doubtful pair and variety left out.
spec fn notes_text(names: [Text], plan: Plan) -> [u8] {
  section_text(covers_title, plan.covers.map(cover => cover_text(names, cover)))
    + (if plan.has_fewest_covers { [] } else { "\n" + stopped_early + "\n" })
    + section_text(doubtful_title, plan.doubtful.map(pair => pair_text(names, pair)))
    + section_text("Left out", left_out_lines(names, plan.outcomes, plan.outcomes.size))
}

// The plan has to be the one for this garden.
pub fn text(garden: Garden, plan: Plan) -> Text {
  claim result
    == calendar(printed_names(garden), plan.outcomes) + notes_text(printed_names(garden), plan)

  names = printed_names(garden)
  calendar(names, plan.outcomes)
    + covers(names, plan.covers)
    + caveat(plan)
    + doubtful(names, plan.doubtful)
    + left_out(names, plan.outcomes)
}

fn calendar(names: [Text], outcomes: [Outcome]) -> Text {
  claim result
    == if outcomes.any(outcome => outcome is :sown(_)) {
      unicode.format_table(calendar_rows(names, outcomes), [])
    } else {
      "There is nothing to sow.\n"
    }

  rows = calendar_rows(names, outcomes)
  if rows.size == 1 { "There is nothing to sow.\n" } else { unicode.format_table(rows, []) }
}

// Returns the headings, and then a row for each crop.
fn calendar_rows(names: [Text], outcomes: [Outcome]) -> List<List<Text>> {
  claim result.size == 1 + sowings_in_order(outcomes).size
  claim result[0] == ["Sow", "Variety", "Flowering", "Seed ripe"]
  claim every at, sowing in sowings_in_order(outcomes) {
    shows(result[1 + at], name_at(names, sowing.variety), sowing.crop)
  }

  var rows: List<List<Text>> = [["Sow", "Variety", "Flowering", "Seed ripe"]]
  for sowing in sowings_in_order(outcomes) {
    crop = sowing.crop
    flowering = "{crop.flowering.from} to {crop.flowering.to}"
    rows.push(["{crop.sow}", names[sowing.variety], flowering, "{crop.ripe}"])
  }

  rows
}

// Returns each variety that's sown, once and with its own crop, from the earliest to the latest.
fn sowings_in_order(outcomes: [Outcome]) -> List<Sowing> {
  claim every sowing in result {
    outcomes.get(sowing.variety) is some(:sown(crop)) and crop == sowing.crop
  }

  claim every i, outcome in outcomes {
    if outcome is :sown(_) { result.count(sowing => sowing.variety == i) == 1 }
  }

  claim every i in 1..result.size {
    result[i - 1].crop.sow.day_number() <= result[i].crop.sow.day_number()
  }

  var sowings = List<Sowing>()
  for variety, outcome in outcomes {
    if outcome is :sown(crop) { sowings.push(Sowing { variety, crop }) }
  }

  sowings.sort_by(sowing => sowing.crop.sow.day_number())
  sowings
}

fn covers(names: [Text], flagged: [Cover]) -> Text {
  claim result == section_text(covers_title, flagged.map(cover => cover_text(names, cover)))

  section(covers_title, flagged.map(cover => cover_line(names, cover)))
}

fn cover_line(names: [Text], cover: Cover) -> Text {
  claim result == cover_text(names, cover)

  why = if cover.is_unavoidable { "no dates part them" } else { "crowded by other relatives" }
  "{names_of(names, cover.pair)}: {cover.days.from} to {cover.days.to} ({why})"
}

fn caveat(plan: Plan) -> Text {
  if plan.has_fewest_covers { "" } else { "\n{stopped_early}\n" }
}

fn doubtful(names: [Text], pairs: [Pair]) -> Text {
  claim result == section_text(doubtful_title, pairs.map(pair => pair_text(names, pair)))

  section(doubtful_title, pairs.map(pair => names_of(names, pair)))
}

fn left_out(names: [Text], outcomes: [Outcome]) -> Text {
  claim result == section_text("Left out", left_out_lines(names, outcomes, outcomes.size))

  var lines = List<Text>()
  for i, outcome in outcomes {
    invariant lines == left_out_lines(names, outcomes, i)

    if outcome is :left_out(reason) { lines.push("{names[i]}: {explain(reason)}") }
  }

  section("Left out", lines)
}

fn explain(reason: Reason) -> Text {
  match reason {
    :too_cool => "there isn't enough warmth to ripen its seed before the frost"
    :away(sow_by) => "it has to be sown by {sow_by}, and you're away on every day that would do"
  }
}

// A section begins with a blank line. One with no lines is left out, along with its title.
fn section(title: Str, lines: [Text]) -> Text {
  claim result == section_text(title, lines)

  if lines.is_empty() { return "" }
  var written = "\n{title}:\n"
  for line in lines { written.add("  {line}\n") }
  written
}

fn names_of(names: [Text], pair: Pair) -> Text { "{names[pair.first]} and {names[pair.second]}" }

// Returns what to call each variety. If two names or two pairs would look the same, each variety
// also gets its number in the garden, since a gardener could sow or cover the wrong one.
fn printed_names(garden: Garden) -> List<Text> {
  claim result.size == garden.varieties.size
  claim every i, variety in garden.varieties {
    own = printf.replace_control_chars(variety.name)
    result[i] == own or result[i] == "#" + signed_decimal(i + 1) + " " + own
  }

  names = garden.varieties.map(variety => printf.replace_control_chars(variety.name))
  looks = Set.of(names.map(name => look_of(name)))
  if looks.size == names.size and not can_pairs_be_confused(looks) { return names }
  List.filled_by(names.size, i => "#{i + 1} {names[i]}")
}

// "Butter and Sugar and Gold" is two pairs if Sugar can join the name on either side of it.
fn can_pairs_be_confused(looks: Set<Text>) -> Bool {
  var can_follow = Set<Text>(), can_lead = Set<Text>()
  for look in looks {
    words = unicode.words(look)
    for at, word in words {
      if word != "and" { continue }
      (before, after) = (words[..at].join(" "), words[at + 1..].join(" "))
      if looks.has(before) { _ = can_follow.add(after) }
      if looks.has(after) { _ = can_lead.add(before) }
    }
  }

  can_follow.has_any(can_lead)
}

// Leaves out what a reader can't see: spacing, invisible characters, and how an accent was typed.
fn look_of(name: Str) -> Text {
  var visible = ""
  for c in name.chars {
    if not unicode.is_default_ignorable(c) { visible.push_char(c) }
  }

  unicode.nfc(unicode.words(visible).join(" "))
}
