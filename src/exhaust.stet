// Searches all the dates that could be best for a group, by branch and bound.
//
// Members get their dates in the order in which they begin to flower. Moving one earlier then can't
// bring it closer to those that follow. So a bloom is only worth trying if it clashes with fewer of
// the members before it than each of its earlier blooms does, and there are few of those.
import ./groups { Group, Picks, are_all_dated, fit, is_well_formed }

// A place in the order of flowering: the first day in flower, and then the member to break a tie.
type Turn = (Int, Int)

data Move { clashes: Int, turn: Turn, member: Size, pick: Size }

type Search {
  group: read Group,
  picks: Picks,
  best: Picks,
  fewest: Int,  // The number of clashes in `best`.
  steps_left: Int,
  has_given_up: Bool = false,
}

spec fn Search.is_in_order(self) -> Bool {
  is_well_formed(@group)
    and fit(@group, @picks)
    and fit(@group, @best)
    and are_all_dated(@best)
    and 0 <= @fewest <= Int.max_value() / 2
}

// Replaces the picks if others have fewer clashes. Returns true if none can have fewer than the
// ones that it leaves, and false if it ran out of steps before it knew.
pub fn improve(group: Group, edit picks: Picks, steps: Int) -> Bool {
  proved require is_well_formed(group) and fit(group, picks) and are_all_dated(picks)
  claim fit(group, picks) and are_all_dated(picks)
  claim terminates

  var search = Search {
    group,
    picks: List.filled(picks.size, none),
    best: picks,
    fewest: group.clashes(picks),
    steps_left: steps,
  }

  if search.fewest > 0 { search.explore(0, (Int.min_value(), 0)) }
  picks = search.best
  not search.has_given_up
}

// Tries each way to date the remaining members after `turn`. `clashes` is the number so far, which
// has to be below the best.
fn Search.explore(edit self, clashes: Int, turn: Turn) {
  proved require @is_in_order() and 0 <= clashes < @fewest
  claim @is_in_order() and @group == old @group
  claim @picks == old @picks
  claim terminates
  decreases @picks.count(pick => pick is none)

  if @picks.all(pick => pick is not none) {
    @best = @picks
    @fewest = clashes
    return
  }

  for move in @next_moves(clashes, turn) {
    if @has_given_up or clashes + move.clashes >= @fewest { return }
    @picks[move.member] = move.pick

    // allow(deep-input): it goes one level deeper for each member of the group, and no further.
    @explore(clashes + move.clashes, move.turn)
    @picks[move.member] = none
  }
}

// Returns the moves worth trying, with the fewest clashes first. There are none at a dead end.
fn Search.next_moves(edit self, clashes: Int, turn: Turn) -> List<Move> {
  proved require @is_in_order() and 0 <= clashes < @fewest
  claim every move in result { @picks.get(move.member) is some(none) }
  claim every move in result { 0 <= move.clashes <= 1 << 56 }
  claim every move in result {
    move.member < @group.members.size and move.pick < @group.members[move.member].blooms.size
  }

  var moves = List<Move>(), at_least = clashes
  for member in 0..@picks.size {
    invariant 0 <= at_least < @fewest

    if @picks[member] is not none { continue }
    if @steps_left <= 0 {
      @has_given_up = true
      return []
    }

    blooms = @group.members[member].blooms
    counts = @group.clashes_by_bloom(member, @picks)
    @steps_left -= @group.steps_to_count(member)

    // Of the blooms that are still open to it, its last is the farthest from those with dates.
    last = blooms.size - 1
    at_least += counts[last]
    if (blooms[last].first, member) < turn or at_least >= @fewest { return [] }

    var fewest_earlier = Int.max_value()
    for pick, bloom in blooms {
      if counts[pick] >= fewest_earlier { continue }
      fewest_earlier = counts[pick]
      if (bloom.first, member) > turn {
        moves.push(Move { clashes: counts[pick], turn: (bloom.first, member), member, pick })
      } else if turn.0 - bloom.last > @group.gap and counts[pick] <= counts[last] {
        // This bloom is clear of all that follow, so the branch that took it does at least as well.
        return []
      }
    }
  }

  moves.sort_by(move => (move.clashes, move.turn))
  moves
}
