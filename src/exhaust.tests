import ./groups { Bloom, Member }

type Small = Int where 0 <= it <= 3

// Each bloom begins and ends this much later than the one before, so ties are common.
data Drawn { length: Small, shifts: [(Small, Small); 3], start: Small, is_rival: [Bool; 5] }

fn group_of(drawn: [Drawn], gap: Small) -> Group {
  var members = List<Member>()
  for variety, one in drawn {
    var blooms: List<Bloom> = [Bloom { first: one.start, last: one.start + one.length }]
    for (to_first, to_last) in one.shifts {
      before = blooms[blooms.size - 1]
      first = before.first + to_first
      blooms.push(Bloom { first, last: max(first, before.last + to_last) })
    }

    var rivals = List<Size>()
    for other in 0..drawn.size {
      if other != variety and (one.is_rival[other] or drawn[other].is_rival[variety]) {
        rivals.push(other)
      }
    }

    members.push(Member { variety, blooms, rivals })
  }

  Group { members, gap }
}

test "from the earliest dates, it finds as few clashes as trying every choice does" (
  drawn: [Drawn; 5],
  gap: Small,
) {
  group = group_of(drawn, gap)
  var fewest = Int.max_value()
  for code in 0..4.pow(5) {
    fewest = min(fewest, group.clashes(List<Size?>.filled_by(5, i => code / 4.pow(i) % 4)))
  }

  var picks: Picks = List.filled(5, 0)
  expect improve(group, edit picks, 100_000_000)
  expect group.clashes(picks) == fewest
}

test "when its steps run out, it says so and leaves picks that are no worse" (
  drawn: [Drawn; 5],
  steps: u16,
) {
  group = group_of(drawn, 0)
  earliest: Picks = List.filled(5, 0)
  var hurried = copy earliest, best = copy earliest
  is_sure = improve(group, edit hurried, steps % 1000)
  expect improve(group, edit best, 100_000_000)
  expect group.clashes(hurried) <= group.clashes(earliest)
  if is_sure { expect group.clashes(hurried) == group.clashes(best) }
}
