// Small groups for generated tests of the searches.
import ./groups { Bloom, Group, Member }

pub type Small = Int where 0 <= it <= 3

// Each bloom begins and ends this much later than the one before, so ties are common.
pub data Drawn { length: Small, shifts: [(Small, Small); 3], start: Small, is_rival: [Bool; 5] }

pub fn group_of(drawn: [Drawn], gap: Small) -> Group {
  var members = List<Member>()
  for variety, one in drawn {
    var blooms: List<Bloom> = [Bloom { first: one.start, last: one.start + one.length }]
    for (to_first, to_last) in one.shifts {
      before = blooms[blooms.size - 1]
      first = before.first + to_first
      blooms.push(Bloom { first, last: max(first, before.last + to_last) })
    }

    var rivals = List<Size>()
    for other in 0..drawn.size {
      if other != variety and (one.is_rival[other] or drawn[other].is_rival[variety]) {
        rivals.push(other)
      }
    }

    members.push(Member { variety, blooms, rivals })
  }

  Group { members, gap }
}
