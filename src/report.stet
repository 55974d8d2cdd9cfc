// Writes a plan for a gardener to read.
import printf
import unicode
import ./crossing { Pair }
import ./garden { Garden }
import ./sowing { Cover, Plan, Reason }

// The plan has to be the one for this garden.
pub fn text(garden: Garden, plan: Plan) -> Text {
  names = printed_names(garden)
  sections = [
    calendar(names, plan),
    covers(names, plan),
    caveat(plan),
    doubtful(names, plan),
    left_out(names, plan),
  ]
  sections.filter(section => not section.is_empty()).join("\n")
}

// Lists the crops in the order in which they're sown.
fn calendar(names: [Text], plan: Plan) -> Text {
  var rows = List<List<Text>>()
  for i, outcome in plan.outcomes {
    :sown(crop) = outcome else continue
    flowering = "{crop.flowering.from} to {crop.flowering.to}"
    rows.push(["{crop.sow}", names[i], flowering, "{crop.ripe}"])
  }

  if rows.is_empty() { return "There is nothing to sow.\n" }
  rows.sort_by(row => row[0][..])
  rows.insert(0, ["Sow", "Variety", "Flowering", "Seed ripe"])
  unicode.format_table(rows, [])
}

fn covers(names: [Text], plan: Plan) -> Text {
  section("Cover, or grow in separate years", plan.covers.map(cover => cover_line(names, cover)))
}

fn cover_line(names: [Text], cover: Cover) -> Text {
  why = if cover.is_unavoidable { "no dates part them" } else { "crowded by other relatives" }
  "{names_of(names, cover.pair)}: {cover.days.from} to {cover.days.to} ({why})"
}

fn caveat(plan: Plan) -> Text {
  if plan.has_fewest_covers { return "" }
  "The search stopped early, so other dates may need fewer covers. A higher --effort looks longer.\n"
}

fn doubtful(names: [Text], plan: Plan) -> Text {
  title = "Not kept apart, though they share a relative (list them as relatives if they can cross)"
  section(title, plan.doubtful.map(pair => names_of(names, pair)))
}

fn left_out(names: [Text], plan: Plan) -> Text {
  var lines = List<Text>()
  for i, outcome in plan.outcomes {
    if outcome is :left_out(reason) { lines.push("{names[i]}: {explain(reason)}") }
  }

  section("Left out", lines)
}

fn explain(reason: Reason) -> Text {
  match reason {
    :too_cool => "there isn't enough warmth to ripen its seed before the frost"
    :away(sow_by) => "it has to be sown by {sow_by}, and you're away on every day that would do"
  }
}

// A section with no lines is left out, along with its title.
fn section(title: Str, lines: [Text]) -> Text {
  if lines.is_empty() { return "" }
  "{title}:\n" + lines.map(line => "  {line}\n").join("")
}

fn names_of(names: [Text], pair: Pair) -> Text { "{names[pair.first]} and {names[pair.second]}" }

// Returns what to call each variety. If two names would look the same, each variety also gets its
// number in the garden, since a gardener who swapped their dates could have them flower together.
fn printed_names(garden: Garden) -> List<Text> {
  names = garden.varieties.map(variety => printf.replace_control_chars(variety.name))
  if Set.of(names.map(name => look_of(name))).size == names.size { return names }
  List.filled_by(names.size, i => "#{i + 1} {names[i]}")
}

// Leaves out what a reader can't see: spacing, invisible characters, and how an accent was typed.
fn look_of(name: Str) -> Text {
  var visible = ""
  for c in name.chars {
    if not unicode.is_default_ignorable(c) { visible.push_char(c) }
  }

  unicode.nfc(unicode.words(visible).join(" "))
}
