import ./samples { days, june }

// Three crops, which flower for `length` days from the 1st, the 5th and the 9th.
fn three_crops(length: Int) -> List<Crop> {
  [1, 5, 9].map(day => Crop {
    sow: june(0),
    flowering: days(day, day + length - 1),
    ripe: june(30),
  })
}

fn pair(first: Size, second: Size) -> Pair { Pair { first, second } }

test "varieties are grouped through their pairs, and one in no pair is in no group" {
  groups = split(List.filled(6, three_crops(1)), [pair(0, 5), pair(1, 3), pair(2, 5)], 0)
  expect groups.map(group => group.members.map(member => member.variety)) == [[0, 5, 2], [1, 3]]
  expect groups[0].members.map(member => member.rivals) == [[1], [0, 2], [1]]
}

test "clashes are counted by the same rule as covers" {
  gap = each(0..5)
  crops = [three_crops(each(1, 3)), three_crops(each(1, 6)), three_crops(2)]
  group = split(crops, [pair(0, 1), pair(0, 2)], gap)[0]
  picks: Picks = [none, each(0, 1, 2), each(none, 1)]
  expected = crops[0].map(
    crop => [1, 2].count(
      rival => picks[rival] is some(pick)
        and not crossing.are_apart(crop.flowering, crops[rival][pick].flowering, gap)
    )
  )
  expect group.clashes_by_bloom(0, picks) == expected
}
