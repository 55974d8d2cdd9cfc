// Improves the dates of a group that's too large to search in full, by taking a few members out at
// a time and putting them back.
import random
import ./groups { Group, Picks, are_all_dated, fit, is_well_formed }

const seed = 1  // It's fixed, so that a garden always gets the same plan.
const most_taken_out = 6

// Rounds for each member, since the last gain, before the picks count as stuck. Many short fresh
// starts find more than a few long ones.
const patience = 1000
const fresh_patience = 50

// Each position is in the group, and none is there twice.
spec fn are_members(group: Group, positions: [Size]) -> Bool {
  every j, position in positions {
    position < group.members.size and every i in 0..j { positions[i] != position }
  }
}

// Never adds to the number of clashes. It stops once it seems stuck, and returns the steps left.
pub fn improve(group: Group, edit picks: Picks, steps: Int) -> Int {
  proved require is_well_formed(group) and fit(group, picks) and are_all_dated(picks)
  claim fit(group, picks) and are_all_dated(picks)
  claim terminates

  var rng = random.new(seed)
  shake_until_stuck(group, edit picks, steps, patience, edit rng)
}

// Spends the steps on fresh starts from random dates, and keeps any that ends with fewer clashes.
// Picks that are stuck may be far from the best, where no few moves would get there.
pub fn start_afresh(group: Group, edit picks: Picks, steps: Int) {
  proved require is_well_formed(group) and fit(group, picks) and are_all_dated(picks)
  claim fit(group, picks) and are_all_dated(picks)
  claim terminates

  var rng = random.new(seed), steps_left = steps
  while steps_left > 0 and group.clashes(picks) > 0 {
    decreases (max(steps_left, 0), group.clashes(picks))

    var fresh: Picks = []
    for member in group.members { fresh.push(rng.below(member.blooms.size)) }
    steps_left = shake_until_stuck(group, edit fresh, steps_left, fresh_patience, edit rng)
    if group.clashes(fresh) < group.clashes(picks) { picks = fresh }
  }
}

fn shake_until_stuck(
  group: Group,
  edit picks: Picks,
  steps: Int,
  rounds_each: u16,
  edit rng: random.Rng,
) -> Int {
  proved require is_well_formed(group) and fit(group, picks) and are_all_dated(picks)
  claim fit(group, picks) and are_all_dated(picks)
  claim result <= steps
  claim if steps > 0 and rounds_each > 0 and group.clashes(picks) > 0 { result < steps }

  var clashes = group.clashes(picks), steps_left = steps, idle_rounds = 0
  while clashes > 0 and steps_left > 0 and idle_rounds < Int(rounds_each) * picks.size {
    decreases steps_left

    moved = a_few_neighbors(group, edit rng)
    gain = try_moving(group, edit picks, moved, edit rng)
    clashes -= gain
    idle_rounds = if gain > 0 { 0 } else { idle_rounds + 1 }
    steps_left -= moved.sum(member => 2 * group.steps_to_count(member))
  }

  steps_left
}

// Takes a short random walk from rival to rival.
fn a_few_neighbors(group: Group, edit rng: random.Rng) -> List<Size> {
  proved require is_well_formed(group)
  claim 1 <= result.size <= most_taken_out and are_members(group, result)

  var member: Size = rng.below(group.members.size), found = List<Size>()
  for _ in 0..rng.between(1, most_taken_out) {
    _ = found.push_unique(member)
    member = rng.choice(group.members[member].rivals) else break
  }

  found
}

// Gives these members new dates, unless that adds clashes. Returns how many it has removed. Changes
// that gain nothing are kept, since they make room for later ones.
fn try_moving(group: Group, edit picks: Picks, members: [Size], edit rng: random.Rng) -> Int {
  proved require is_well_formed(group) and fit(group, picks) and are_all_dated(picks)
  proved require members.size <= most_taken_out and are_members(group, members)
  claim fit(group, picks) and are_all_dated(picks)

  before = members.map(member => picks[member])
  var gain = 0
  for member in members {
    pick = picks[member].take() else panic("every member has a date")
    gain += group.clashes_by_bloom(member, picks)[pick]
  }

  for done, member in members {
    invariant fit(group, picks) and -done * (1 << 56) <= gain

    counts = group.clashes_by_bloom(member, picks)
    pick = rng.choice(snug_best(counts)) else panic("a member has at least one bloom")
    picks[member] = pick
    gain -= counts[pick]
  }

  if gain >= 0 { return gain }
  for i, member in members { picks[member] = before[i] }
  0
}

// Returns the ends of each run of blooms with the fewest clashes. The middle would waste room.
fn snug_best(counts: [Int]) -> List<Size> {
  claim every end in result { end < counts.size }
  claim result.is_empty() == counts.is_empty()

  fewest = counts.min() else return []
  var ends = List<Size>()
  for i, count in counts {
    invariant ends.is_empty() == not counts[..i].has(fewest)

    if count != fewest { continue }
    if counts.get(i - 1) != fewest or counts.get(i + 1) != fewest { ends.push(i) }
  }

  ends
}
