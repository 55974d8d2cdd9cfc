// Finds good dates for a group quickly, by moving one member at a time.
import ./groups { Group, Picks, are_all_dated, fit, is_well_formed }

// Gives each member a date. The ones whose flowering can end soonest choose first.
pub fn first_picks(group: Group) -> Picks {
  proved require is_well_formed(group)
  claim fit(group, result) and are_all_dated(result)

  var picks: Picks = List.filled(group.members.size, none)
  var order = List.filled_by(group.members.size, member => member)
  order.sort_by(member => group.members[member].blooms[0].last)
  for done, member in order {
    invariant every earlier in order[..done] { picks[earlier] is not none }

    picks[member] = earliest_best(group.clashes_by_bloom(member, picks))
  }

  picks
}

// Moves members until none can clash with fewer rivals, or be sown earlier and clash with no more.
// Each move lowers the number of clashes or else a date, so this ends.
pub fn settle(group: Group, edit picks: Picks) {
  proved require is_well_formed(group) and fit(group, picks) and are_all_dated(picks)
  claim fit(group, picks) and are_all_dated(picks)

  var has_moved = true
  while has_moved {
    has_moved = false
    for member in 0..picks.size {
      best = earliest_best(group.clashes_by_bloom(member, picks))
      if picks[member] != best { has_moved = true }
      picks[member] = best
    }
  }
}

fn earliest_best(clashes: [Int]) -> Size {
  proved require clashes.size > 0
  claim result < clashes.size

  clashes.find_min_by(count => count) else panic("a member has at least one bloom")
}
