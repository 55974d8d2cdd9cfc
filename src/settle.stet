// Finds good dates for a group quickly, by moving one member at a time.
import ./groups { Group, Picks }

// Gives each member a date. The ones whose flowering can end soonest choose first.
pub fn first_picks(group: Group) -> Picks {
  var picks: Picks = List.filled(group.members.size, none)
  var order = List.filled_by(group.members.size, member => member)
  order.sort_by(member => group.members[member].blooms[0].last)
  for member in order {
    picks[member] = earliest_best(group.clashes_by_bloom(member, picks))
  }

  picks
}

// Moves members until none can clash with fewer rivals, or be sown earlier and clash with no more.
// Each move lowers the number of clashes or else a date, so this ends.
pub fn settle(group: Group, edit picks: Picks) {
  var has_moved = true
  while has_moved {
    has_moved = false
    for member in 0..picks.size {
      best = earliest_best(group.clashes_by_bloom(member, picks))
      if picks[member] != best { has_moved = true }
      picks[member] = best
    }
  }
}

fn earliest_best(clashes: [Int]) -> Size {
  clashes.find_min_by(count => count) else panic("a member has at least one bloom")
}
