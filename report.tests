import random
import ./garden { Name }
import ./src/samples { days, june_garden, variety }

fn report_on(garden: Garden) -> Text { text(garden, sowing.plan(garden)) }

expect report_on(june_garden([])) == "There is nothing to sow.\n"

test "each variety that's left out has its reason" {
  garden = Garden {
    ..june_garden([variety("slow", 30, 50, 300), variety("missed", 30, 50, 270)]),
    away: [days(1, 5)],
  }

  expect report_on(garden) == """
    There is nothing to sow.

    Left out:
      slow: there isn't enough warmth to ripen its seed before the frost
      missed: it has to be sown by 2027-06-03, and you're away on every day that would do

    """
}

test "a name can't add a line or an escape to the report" {
  report = report_on(june_garden([variety("a\nb\u{1b}", 30, 50, 100), variety("c\nd", 1, 2, 999)]))
  expect report.contains("a\u{fffd}b\u{fffd}") and report.contains("c\u{fffd}d")
}

test "any character that's accepted as a name can be seen in print" {
  for code in u32(0)..0x110000 {
    c = Char.of(code) else continue
    name = Name.of("{c} ") else continue
    expect not name.is_blank() and not look_of(printf.replace_control_chars(name)).is_empty()
  }
}

test "varieties are numbered if two names would look the same" {
  (a, b) = each(
    ("Kale", "Kale "),
    ("Kale", "\u{a0}Kale"),
    ("Red Kale", "Red  Kale"),
    ("Kale", "Ka\u{200b}le"),
    ("Aj\u{ed}", "Aji\u{301}"),
    ("Kale\n", "Kale\t"),
  )

  report = report_on(june_garden([variety(a, 60, 80, 100), variety(b, 30, 50, 100, [a])]))
  expect report.lines().size == 3
  expect report.lines()[1].starts_with("2027-06-01  #2 ")
  expect report.lines()[2].starts_with("2027-06-03  #1 ")
}

test "varieties are numbered if a line could name either of two pairs" {
  garden = june_garden([
    variety("Butter and Sugar", 30, 50, 290, ["Gold"]),
    variety("Gold", 30, 50, 290),
    variety("Butter", 30, 50, 290),
    variety("Sugar and Gold", 30, 50, 290),
  ])
  expect report_on(garden).contains("  #1 Butter and Sugar and #2 Gold: ")
}

test "no two pairs are printed alike, and names are only numbered to prevent that" (seed: Int) {
  var rng = random.new(seed), names = List<Text>()
  for _ in 0..rng.between(2, 10) {
    words = List.filled_by(rng.between(1, 3), _ => ["Oak", "Ash", "and"][rng.below(3)])
    _ = names.push_unique(words.join(" "))
  }

  // They all cross and must flower together, so every pair gets a line.
  garden = june_garden(names.map(name => variety(name, 30, 50, 290, names)))
  report = report_on(garden)
  lines = report.lines().filter(line => line.ends_with("(no dates part them)"))
  expect lines.size == names.size * (names.size - 1) / 2
  expect Set.of(lines).size == lines.size

  // A reader might try any two names, in either order.
  joined = names.flat_map(a => names.map(b => "{a} and {b}"))
  expect report.contains("#") == (Set.of(joined).size < joined.size)
}

test "a name keeps its number in every part of the report" {
  garden = june_garden([
    variety("Kale", 30, 50, 290, ["Kale ", "Collard"]),
    variety("Kale ", 30, 50, 290),
    variety("Collard", 30, 50, 290),
    variety("Luffa", 30, 50, 999),
  ])
  expect report_on(garden) == """
    Sow         Variety     Flowering                 Seed ripe
    2027-06-01  #1 Kale     2027-06-04 to 2027-06-06  2027-06-30
    2027-06-01  #2 Kale     2027-06-04 to 2027-06-06  2027-06-30
    2027-06-01  #3 Collard  2027-06-04 to 2027-06-06  2027-06-30

    Cover, or grow in separate years:
      #1 Kale and #2 Kale : 2027-06-02 to 2027-06-08 (no dates part them)
      #1 Kale and #3 Collard: 2027-06-02 to 2027-06-08 (no dates part them)

    Not kept apart, though they share a relative (list them as relatives if they can cross):
      #2 Kale  and #3 Collard

    Left out:
      #4 Luffa: there isn't enough warmth to ripen its seed before the frost

    """
}

test "a pair that could be parted by itself is called crowded" {
  garden = june_garden(["a", "b", "c"].map(name => variety(name, 30, 50, 220, ["a", "b"])))
  expect report_on(garden) == """
    Sow         Variety  Flowering                 Seed ripe
    2027-06-01  a        2027-06-04 to 2027-06-06  2027-06-23
    2027-06-01  c        2027-06-04 to 2027-06-06  2027-06-23
    2027-06-06  b        2027-06-09 to 2027-06-11  2027-06-28

    Cover, or grow in separate years:
      a and c: 2027-06-02 to 2027-06-08 (crowded by other relatives)

    """
}

test "two that flower together and only share a relative are pointed out" {
  garden = june_garden([
    variety("a", 30, 50, 100, ["b", "c"]),
    variety("b", 30, 50, 100),
    variety("c", 30, 50, 100),
  ])
  expect report_on(garden).ends_with("""

    Not kept apart, though they share a relative (list them as relatives if they can cross):
      b and c

    """)
}
