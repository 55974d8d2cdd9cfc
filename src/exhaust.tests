import ./small_groups { Drawn, Small, group_of }

test "from the earliest dates, it finds as few clashes as trying every choice does" (
  drawn: [Drawn; 5],
  gap: Small,
) {
  group = group_of(drawn, gap)
  var fewest = Int.max_value()
  for code in 0..4.pow(5) {
    fewest = min(fewest, group.clashes(List<Size?>.filled_by(5, i => code / 4.pow(i) % 4)))
  }

  var picks: Picks = List.filled(5, 0)
  expect improve(group, edit picks, 100_000_000)
  expect group.clashes(picks) == fewest
}

test "when its steps run out, it says so and leaves picks that are no worse" (
  drawn: [Drawn; 5],
  steps: u16,
) {
  group = group_of(drawn, 0)
  earliest: Picks = List.filled(5, 0)
  var hurried = copy earliest, best = copy earliest
  is_sure = improve(group, edit hurried, steps % 1000)
  expect improve(group, edit best, 100_000_000)
  expect group.clashes(hurried) <= group.clashes(earliest)
  if is_sure { expect group.clashes(hurried) == group.clashes(best) }
}
