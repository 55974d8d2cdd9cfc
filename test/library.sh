#!/bin/sh
# Uses the library as another project would: adds it as a package, and calls it from there.
set -eu

library=$(cd "$(dirname "$0")/.." && pwd)
work=$(mktemp -d)
trap 'rm -rf "$work"' EXIT
cd "$work"

stet new caller tool empty
cd caller
stet add "$library" seeds/sowing

# The README's example is built as it's written. The rest names each type that a caller passes in
# or gets back, and each failure.
{
  printf 'import io\nimport json\nimport time { Date }\nimport seeds/sowing/report\n'
  sed -n '/^```stet$/,/^```$/p' "$library/README.md" | grep -v '^```'
  cat <<'END'

fn june(day: Int) -> Date { Date.of(2027, 6, day) else panic("that's in June") }

fn kale(name: garden.Name, relatives: List<Text>) -> garden.Variety {
  need: garden.Need = 30
  garden.Variety { name, relatives, first_flower: need, last_flower: need, ripe_seed: 250 }
}

fn garden_of(varieties: List<garden.Variety>) -> Garden {
  per_day: garden.Warmth = 10
  gap_days: garden.GapDays = 2
  Garden {
    spring_frost: june(1),
    autumn_frost: june(30),
    gap_days,
    warmth: [garden.Spell { from: june(1), to: june(30), per_day }],
    away: [garden.Span { from: june(1), to: june(2) }],
    varieties,
  }
}

fn sown_on(outcome: sowing.Outcome) -> Date {
  match outcome {
    :sown(sowing.Crop { sow, .. }) => sow
    :left_out(sowing.Reason.away(sow_by)) => sow_by
    :left_out(:too_cool) => panic("it's warm enough")
  }
}

test "a garden that's built in code is planned" {
  effort: sowing.Effort = 1
  plan: sowing.Plan = sowing.plan(garden_of([kale("a", ["b"]), kale("b", [])]), effort)
  expect plan.outcomes.map(outcome => sown_on(outcome)) == [june(3), june(3)]
  expect plan.covers == [sowing.Cover {
    pair: sowing.Pair { first: 0, second: 1 },
    days: garden.Span { from: june(4), to: june(8) },
    is_unavoidable: true,
  }]
}

test "each failure can be told from the other" {
  expect sowing.plan(garden_of([kale("a", ["b"])])) fails garden.Mistake.unknown_relative("a", "b")
  expect Garden.from_json("[") fails json.Error(_)
}

fn main() {
  source = io.stdin().read_all()
  print_sowing_dates(source)
  example = Garden.from_json(source)
  io.with_stdout(add => add(report.text(example, sowing.plan(example))))
}
END
} > src/main.stet

stet test --fix
stet build --dev src/main.stet -o caller
./caller < "$library/examples/garden.json" > out
diff - out <<END
Golden Bantam: 2027-05-21
Painted Mountain: 2027-05-01
Zucchini: 2027-05-01
Delicata: 2027-05-01
pairs to cover: 1
$(cat "$library/examples/plan.txt")
END
