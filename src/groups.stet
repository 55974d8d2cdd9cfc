// The search's view of a garden: groups of varieties whose sowing dates affect each other.
import time { DayNumber }
import ../garden { GapDays }
import ./crossing { Pair }
import ./growth { Crop, flower_in_order }

// A span of flowering, as day numbers.
pub data Bloom { first: DayNumber, last: DayNumber } where first <= last

pub data Member {
  variety: Size,        // Its position in the garden.
  blooms: List<Bloom>,  // One for each day that it can be sown. Neither end ever goes down.
  rivals: List<Size>,   // The members that it should be kept apart from.
}

pub data Group { members: List<Member>, gap: GapDays }

// For each member of a group, the position of its bloom, or none if it has no date yet.
pub type Picks = List<Size?>

// Neither end of a bloom is before that of an earlier one.
spec fn never_go_down(blooms: [Bloom]) -> Bool {
  every j in 0..blooms.size {
    every i in 0..j {
      blooms[i].first <= blooms[j].first and blooms[i].last <= blooms[j].last
    }
  }
}

spec fn is_searchable(member: Member, member_count: Int) -> Bool {
  member.blooms.size > 0
    and never_go_down(member.blooms)
    and every rival in member.rivals { rival < member_count }
}

// What the searches take for granted of a group.
pub spec fn is_well_formed(group: Group) -> Bool {
  group.members.size > 0
    and every member in group.members { is_searchable(member, group.members.size) }
}

// There's a pick for each member, and each that has a date names one of its blooms.
pub spec fn fit(group: Group, picks: [Size?]) -> Bool {
  picks.size == group.members.size and every i, pick in picks {
    if pick is some(at) { at < group.members[i].blooms.size }
  }
}

pub spec fn are_all_dated(picks: [Size?]) -> Bool {
  every pick in picks { pick is not none }
}

// The group's members are among these varieties, with a bloom for each of their crops.
pub spec fn is_drawn_from(group: Group, crops: [List<Crop>]) -> Bool {
  every member in group.members {
    member.variety < crops.size and member.blooms.size == crops[member.variety].size
  }
}

spec fn can_be_dated(crops: [List<Crop>], variety: Int) -> Bool {
  0 <= variety < crops.size and crops[variety].size > 0
}

// The rival has a date, and fewer than the gap's days lie between its bloom and this one.
spec fn clashes_with(group: Group, picks: [Size?], rival: Int, bloom: Bloom) -> Bool {
  picks.get(rival) is some(some(pick))
    and group.members.get(rival) is some(member)
    and member.blooms.get(pick) is some(other)
    and max(bloom.first, other.first) - min(bloom.last, other.last) - 1 < group.gap
}

spec fn clash_count(group: Group, picks: [Size?], rivals: [Size], blooms: [Bloom], at: Int) -> Int {
  claim 0 <= result <= rivals.size

  bloom = blooms.get(at) else return 0
  rivals.count(rival => clashes_with(group, picks, rival, bloom))
}

// Splits the varieties into groups that no pair connects. `crops` has each variety's possible
// crops.
pub fn split(crops: [List<Crop>], pairs: [Pair], gap: GapDays) -> List<Group> {
  proved require every own in crops { flower_in_order(own) }
  proved require every pair in pairs {
    can_be_dated(crops, pair.first) and can_be_dated(crops, pair.second)
  }

  claim every group in result { is_well_formed(group) and is_drawn_from(group, crops) }

  var rivals = List.filled(crops.size, List<Size>())
  for pair in pairs {
    invariant every i, own in rivals {
      (own.size == 0 or can_be_dated(crops, i))
        and every rival in own { can_be_dated(crops, rival) }
    }

    rivals[pair.first].push(pair.second)
    rivals[pair.second].push(pair.first)
  }

  var groups = List<Group>(), is_grouped = List.filled(crops.size, false)
  for variety in 0..crops.size {
    if is_grouped[variety] or rivals[variety].is_empty() { continue }
    group = group_around(variety, crops, rivals, gap)
    for member in group.members { is_grouped[member.variety] = true }
    groups.push(group)
  }

  groups
}

fn group_around(start: Size, crops: [List<Crop>], rivals: [List<Size>], gap: GapDays) -> Group {
  proved require every own in crops { flower_in_order(own) }
  proved require can_be_dated(crops, start) and rivals.size == crops.size
  proved require every own in rivals {
    every rival in own { can_be_dated(crops, rival) }
  }

  claim is_well_formed(result) and is_drawn_from(result, crops)

  var found: List<Size> = [start], positions = Map<Size, Size>(), members = List<Member>()
  positions[start] = 0
  while members.size < found.size {
    invariant every one in found { can_be_dated(crops, one) }
    invariant every _, position in positions { position < found.size }
    invariant every one in members {
      is_searchable(one, found.size)
        and one.variety < crops.size
        and one.blooms.size == crops[one.variety].size
    }

    variety = found[members.size]
    var member = Member { variety, blooms: crops[variety].map(crop => bloom_of(crop)), rivals: [] }
    for rival in rivals[variety] {
      invariant every position in member.rivals { position < found.size }

      position = positions.get_or_insert(rival, found.size)
      if position == found.size { found.push(rival) }
      member.rivals.push(position)
    }

    members.push(member)
  }

  Group { members, gap }
}

fn bloom_of(crop: Crop) -> Bloom {
  Bloom { first: crop.flowering.from.day_number(), last: crop.flowering.to.day_number() }
}

// For each of a member's blooms, counts the rivals with a date that it would be too close to.
pub fn Group.clashes_by_bloom(self, member: Size, picks: Picks) -> List<Int> {
  proved require is_well_formed(self) and fit(self, picks) and member < @members.size
  claim result.size == @members[member].blooms.size
  claim every at, count in result {
    count == clash_count(self, picks, @members[member].rivals, @members[member].blooms, at)
  }

  blooms = @members[member].blooms

  // A rival rules out one run of blooms, so mark where each run begins and ends, and then add up.
  var counts = List.filled(blooms.size + 1, 0)
  spec rivals = @members[member].rivals
  for done, rival in @members[member].rivals {
    invariant every at, count in counts {
      count
        == clash_count(self, picks, rivals[..done], blooms, at)
          - clash_count(self, picks, rivals[..done], blooms, at - 1)
    }

    pick = picks[rival] else continue
    other = @members[rival].blooms[pick]
    counts[blooms.partition_point(bloom => other.first - bloom.last > @gap)] += 1
    counts[blooms.partition_point(bloom => bloom.first - other.last <= @gap)] -= 1
  }

  counts.truncate(blooms.size)
  for i in 1..counts.size {
    invariant every at, count in counts {
      count
        == clash_count(self, picks, rivals, blooms, at)
          - if at < i { 0 } else { clash_count(self, picks, rivals, blooms, at - 1) }
    }

    counts[i] += counts[i - 1]
  }

  counts
}

// Roughly what `clashes_by_bloom` costs. Searches count steps and not time, so that a garden gets
// the same plan on every machine.
pub fn Group.steps_to_count(self, member: Size) -> Int {
  @members[member].blooms.size + 8 * @members[member].rivals.size + 20
}

// Counts the pairs of rivals that are too close.
pub fn Group.clashes(self, picks: Picks) -> Int {
  proved require is_well_formed(self) and fit(self, picks) and are_all_dated(picks)
  claim 0 <= result <= Int.max_value() / 2

  var from_both_sides = 0
  for member, pick in picks {
    own = @clashes_by_bloom(member, picks)[pick else panic("every member has a date")]
    from_both_sides = from_both_sides.checked_add(own) else too_many_to_count()
  }

  from_both_sides / 2
}

// That would take 2^62 pairs of relatives, which no machine's memory holds.
pub fn too_many_to_count() -> never { panic("the number of clashes overflowed") }
