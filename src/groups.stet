// The search's view of a garden: groups of varieties whose sowing dates affect each other.
import ./crossing { Pair }
import ./garden { GapDays }
import ./growth { Crop }

// A span of flowering, as day numbers.
pub data Bloom { first: Int, last: Int }

pub data Member {
  variety: Size,        // Its position in the garden.
  blooms: List<Bloom>,  // One for each day that it can be sown. Neither end ever goes down.
  rivals: List<Size>,   // The members that it should be kept apart from.
}

pub data Group { members: List<Member>, gap: GapDays }

// For each member of a group, the position of its bloom, or none if it has no date yet.
pub type Picks = List<Size?>

// Splits the varieties into groups that no pair connects. `crops` has each variety's possible
// crops, and a variety that has none mustn't be in a pair.
pub fn split(crops: [List<Crop>], pairs: [Pair], gap: GapDays) -> List<Group> {
  var rivals = List.filled(crops.size, List<Size>())
  for pair in pairs {
    rivals[pair.first].push(pair.second)
    rivals[pair.second].push(pair.first)
  }

  var groups = List<Group>(), is_grouped = List.filled(crops.size, false)
  for variety in 0..crops.size {
    if is_grouped[variety] or rivals[variety].is_empty() { continue }
    group = group_around(variety, crops, rivals, gap)
    for member in group.members { is_grouped[member.variety] = true }
    groups.push(group)
  }

  groups
}

fn group_around(start: Size, crops: [List<Crop>], rivals: [List<Size>], gap: GapDays) -> Group {
  var found: List<Size> = [start], positions = Map<Size, Size>(), members = List<Member>()
  positions[start] = 0
  while members.size < found.size {
    variety = found[members.size]
    var member = Member { variety, blooms: crops[variety].map(crop => bloom_of(crop)), rivals: [] }
    for rival in rivals[variety] {
      position = positions.get_or_insert(rival, found.size)
      if position == found.size { found.push(rival) }
      member.rivals.push(position)
    }

    members.push(member)
  }

  Group { members, gap }
}

fn bloom_of(crop: Crop) -> Bloom {
  Bloom { first: crop.flowering.from.day_number(), last: crop.flowering.to.day_number() }
}

// For each of a member's blooms, counts the rivals with a date that it would be too close to.
pub fn Group.clashes_by_bloom(self, member: Size, picks: Picks) -> List<Int> {
  blooms = @members[member].blooms

  // A rival rules out one run of blooms, so mark where each run begins and ends, and then add up.
  var counts = List.filled(blooms.size + 1, 0)
  for rival in @members[member].rivals {
    pick = picks[rival] else continue
    other = @members[rival].blooms[pick]
    counts[blooms.partition_point(bloom => other.first - bloom.last > @gap)] += 1
    counts[blooms.partition_point(bloom => bloom.first - other.last <= @gap)] -= 1
  }

  counts.truncate(blooms.size)
  for i in 1..counts.size { counts[i] += counts[i - 1] }
  counts
}

// Roughly what `clashes_by_bloom` costs. Searches count steps and not time, so that a garden gets
// the same plan on every machine.
pub fn Group.steps_to_count(self, member: Size) -> Int {
  @members[member].blooms.size + 8 * @members[member].rivals.size + 20
}

// Counts the pairs of rivals that are too close. Every member has to have a date.
pub fn Group.clashes(self, picks: Picks) -> Int {
  var from_both_sides = 0
  for member, pick in picks {
    from_both_sides += @clashes_by_bloom(member, picks)[pick else panic("every member has a date")]
  }

  from_both_sides / 2
}
