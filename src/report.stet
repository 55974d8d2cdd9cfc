// Writes a plan for a gardener to read.
import printf
import unicode
import ./crossing { Pair }
import ./garden { Garden }
import ./sowing { Cover, Plan, Reason }

// The plan has to be the one for this garden.
pub fn text(garden: Garden, plan: Plan) -> Text {
  sections = [
    calendar(garden, plan),
    covers(garden, plan),
    caveat(plan),
    doubtful(garden, plan),
    left_out(garden, plan),
  ]
  sections.filter(section => not section.is_empty()).join("\n")
}

// Lists the crops in the order in which they're sown.
fn calendar(garden: Garden, plan: Plan) -> Text {
  var rows = List<List<Text>>()
  for i, outcome in plan.outcomes {
    :sown(crop) = outcome else continue
    flowering = "{crop.flowering.from} to {crop.flowering.to}"
    rows.push(["{crop.sow}", name_of(garden, i), flowering, "{crop.ripe}"])
  }

  if rows.is_empty() { return "There is nothing to sow.\n" }
  rows.sort_by(row => row[0][..])
  rows.insert(0, ["Sow", "Variety", "Flowering", "Seed ripe"])
  unicode.format_table(rows, [])
}

fn covers(garden: Garden, plan: Plan) -> Text {
  section("Cover, or grow in separate years", plan.covers.map(cover => cover_line(garden, cover)))
}

fn cover_line(garden: Garden, cover: Cover) -> Text {
  why = if cover.is_unavoidable { "no dates part them" } else { "crowded by other relatives" }
  "{names_of(garden, cover.pair)}: {cover.days.from} to {cover.days.to} ({why})"
}

fn caveat(plan: Plan) -> Text {
  if plan.has_fewest_covers { return "" }
  "The search stopped early, so other dates may need fewer covers. A higher --effort looks longer.\n"
}

fn doubtful(garden: Garden, plan: Plan) -> Text {
  title = "Not kept apart, though they share a relative (list them as relatives if they can cross)"
  section(title, plan.doubtful.map(pair => names_of(garden, pair)))
}

fn left_out(garden: Garden, plan: Plan) -> Text {
  var lines = List<Text>()
  for i, outcome in plan.outcomes {
    if outcome is :left_out(reason) { lines.push("{name_of(garden, i)}: {explain(reason)}") }
  }

  section("Left out", lines)
}

fn explain(reason: Reason) -> Text {
  match reason {
    :too_cool => "there isn't enough warmth to ripen its seed before the frost"
    :away(sow_by) => "it has to be sown by {sow_by}, and you're away on every day that would do"
  }
}

// A section with no lines is left out, along with its title.
fn section(title: Str, lines: [Text]) -> Text {
  if lines.is_empty() { return "" }
  "{title}:\n" + lines.map(line => "  {line}\n").join("")
}

fn names_of(garden: Garden, pair: Pair) -> Text {
  "{name_of(garden, pair.first)} and {name_of(garden, pair.second)}"
}

fn name_of(garden: Garden, position: Int) -> Text {
  printf.replace_control_chars(garden.varieties[position].name)
}
