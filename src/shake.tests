import ./groups { Bloom, Member }
import ./small_groups { Drawn, Small, group_of }

test "it never adds a clash" (drawn: [Drawn; 5], gap: Small, start: [Small; 5], steps: u16) {
  group = group_of(drawn, gap)
  var picks: Picks = List<Size?>.filled_by(5, i => start[i])
  before = group.clashes(picks)
  _ = improve(group, edit picks, steps)
  expect group.clashes(picks) <= before
}

test "a fresh start is only kept if it has fewer clashes" (
  drawn: [Drawn; 5],
  gap: Small,
  start: [Small; 5],
  steps: u16,
) {
  group = group_of(drawn, gap)
  before: Picks = List<Size?>.filled_by(5, i => start[i])
  var picks = copy before
  start_afresh(group, edit picks, steps)
  expect picks == before or group.clashes(picks) < group.clashes(before)
}

test "it shares 30 alike relatives evenly among the 3 spans that fit" {
  blooms = List.filled_by(21, day => Bloom { first: day, last: day + 7 })
  everyone = List<Size>.filled_by(30, i => i)
  members =
    everyone.map(variety => Member { variety, blooms, rivals: everyone.filter(i => i != variety) })
  group = Group { members, gap: 2 }
  var picks: Picks = List.filled(30, 0)
  _ = improve(group, edit picks, 10_000_000)
  expect group.clashes(picks) == 3 * (10 * 9 / 2)
}
