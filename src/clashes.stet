// Finds the occurrences that overlap, and that somebody attends both of. Where there's a `person`,
// that has to be them.
import ./people { Roster, rosters_find_who_meets }
import ./series { Occurrence }
import ./tally { Tally }

// Showing every clash would make a crowded agenda grow with the square of its events.
const most_shown = 3

// How many others an occurrence clashes with, and the positions of the first few, which the
// agenda shows.
pub data Clashes { count: Int = 0, shown: List<Int> = [] }
  where shown.size == min(count, most_shown)

pub fn blocks_time(occurrence: Occurrence) -> Bool {
  occurrence.details.is_busy and occurrence.span.has_length()
}

pub spec fn overlap(a: Occurrence, b: Occurrence) -> Bool {
  a.details.is_busy
    and b.details.is_busy
    and max(a.span.start, b.span.start) < min(a.span.end, b.span.end)
}

pub spec fn clash(a: Occurrence, b: Occurrence, person: Text?) -> Bool {
  overlap(a, b) and a.details.people.meets(b.details.people, person)
}

pub spec fn is_founded(agenda: [Occurrence], at: Int, clashes: Clashes, person: Text?) -> Bool {
  clashes.shown.size == min(clashes.count, most_shown) and every other in clashes.shown {
    other != at and 0 <= other < agenda.size and clash(agenda[at], agenda[other], person)
  }
}

pub spec fn is_in_order(agenda: [Occurrence]) -> Bool {
  every a in 0..agenda.size {
    every b in a..agenda.size { agenda[a].span.start <= agenda[b].span.start }
  }
}

pub spec fn are_positions(positions: [Int], size: Int) -> Bool {
  every b in 0..positions.size {
    0 <= positions[b] < size and every a in 0..b { positions[a] < positions[b] }
  }
}

// Returns the clashes of each occurrence. They have to be in order of their starts.
pub fn find(agenda: [Occurrence], person: Text?) -> List<Clashes> {
  proved require is_in_order(agenda)
  claim result.size == agenda.size

  // Every clash is marked, on both sides.
  claim every a in 0..agenda.size {
    every b in a + 1..agenda.size {
      if clash(agenda[a], agenda[b], person) { result[a].count > 0 and result[b].count > 0 }
    }
  }

  // Nothing else is, and each one that's shown really clashes.
  claim every a in 0..agenda.size { is_founded(agenda, a, result[a], person) }

  var sweep = Sweep { person, members: members_by_roster(agenda, person) }, found = List<Clashes>()
  counts = count_clashes(agenda, sweep.members, person)
  for at in 0..agenda.size {
    invariant sweep.person == person and sweep.is_ready_for(agenda, at)
    invariant every a in 0..at {
      every b in 0..agenda.size {
        if a != b and clash(agenda[a], agenda[b], person) { found[a].count > 0 }
      }
    }

    found.push(Clashes { count: counts[at], shown: sweep.first_clashes(agenda, at) })
  }

  found
}

// Returns those of these positions whose occurrences have no clash. They have to be in order too.
pub fn clear_among(agenda: [Occurrence], positions: [Int], person: Text?) -> List<Int> {
  proved require is_in_order(agenda), are_positions(positions, agenda.size)
  claim every at in positions {
    result.has(at)
      or any other in 0..agenda.size { other != at and clash(agenda[at], agenda[other], person) }
  }

  var sweep = Sweep { person, members: members_by_roster(agenda, person) }, clear = List<Int>()
  for done, at in positions {
    invariant sweep.person == person
      and sweep.is_ready_for(agenda, if done == 0 { 0 } else { positions[done - 1] })

    if sweep.first_clashes(agenda, at).is_empty() { clear.push(at) }
  }

  clear
}

spec fn is_member(item: Occurrence, roster: Roster, person: Text?) -> Bool {
  blocks_time(item) and item.details.people.is_on(roster, person)
}

spec fn members_of(members: Map<Roster, List<Int>>, roster: Roster) -> [Int] {
  members.get(roster) else []
}

// Whether each roster has just its members among the first `size` occurrences, in order.
spec fn lists_members(
  members: Map<Roster, List<Int>>,
  agenda: [Occurrence],
  size: Int,
  person: Text?,
) -> Bool {
  size <= agenda.size and every roster: Roster {
    are_positions(members_of(members, roster), size) and every at in 0..size {
      members_of(members, roster).has(at) == is_member(agenda[at], roster, person)
    }
  }
}

// Lists the positions of the occurrences on each roster, leaving out those that can't clash.
fn members_by_roster(agenda: [Occurrence], person: Text?) -> Map<Roster, List<Int>> {
  claim lists_members(result, agenda, agenda.size, person)

  var members = Map<Roster, List<Int>>()
  for at, occurrence in agenda {
    if not blocks_time(occurrence) { continue }
    enroll(edit members, occurrence.details.people.rosters(person), at)
  }

  members
}

fn enroll(edit members: Map<Roster, List<Int>>, rosters: [Roster], at: Int) {
  proved require rosters.all_distinct(roster => roster)
  claim every roster: Roster {
    members_of(members, roster)
      == if rosters.has(roster) {
        members_of(old members, roster) + [at]
      } else {
        members_of(old members, roster)
      }
  }

  for done, next in rosters {
    invariant every roster: Roster {
      members_of(members, roster)
        == if rosters[..done].has(roster) {
          members_of(old members, roster) + [at]
        } else {
          members_of(old members, roster)
        }
    }

    members.get_or_insert(next, []).push(at)
  }
}

fn count_clashes(
  agenda: [Occurrence],
  members: Map<Roster, List<Int>>,
  person: Text?,
) -> List<Int> {
  var alike = Map<List<Int>, List<Int>>()
  for at, occurrence in agenda {
    if not blocks_time(occurrence) { continue }
    chosen =
      occurrence.details.people.rival_rosters(person).filter_map(roster => members.position(roster))
    if not chosen.is_empty() { alike.get_or_insert(chosen, []).push(at) }
  }

  spans = agenda.map(occurrence => occurrence.span)
  tally = Tally.new(spans, members.values())
  var counts = List.filled(agenda.size, 0)
  for chosen, positions in alike {
    for index, count in tally.overlaps(chosen, positions.map(at => spans[at])) {
      counts[positions[index]] = count - 1  // It overlaps itself.
    }
  }

  counts
}

// A pass through the agenda in order, and how far it has come on each roster.
type Sweep {
  person: Text?,
  members: Map<Roster, List<Int>>,
  progress: Map<Roster, Unended> = Map(),
}

// Whether it has dropped nothing that could clash with an occurrence from this position on.
spec fn Sweep.is_ready_for(self, agenda: [Occurrence], from: Int) -> Bool {
  lists_members(@members, agenda, agenda.size, @person) and every roster, unended in @progress {
    @members.get(roster) is some(members) and unended.is_behind(agenda, members, from)
  }
}

// Returns the positions of the first few that an occurrence clashes with. Each of those is among
// the first few on some roster.
fn Sweep.first_clashes(edit self, agenda: [Occurrence], at: Int) -> List<Int> {
  proved require is_in_order(agenda), 0 <= at < agenda.size, @is_ready_for(agenda, at)
  claim @person == old @person and @is_ready_for(agenda, at)
  claim every other in result {
    other != at and 0 <= other < agenda.size and clash(agenda[at], agenda[other], @person)
  }

  claim every other in 0..agenda.size {
    if other != at and clash(agenda[at], agenda[other], @person) { result.size > 0 }
  }

  occurrence = agenda[at]
  if not blocks_time(occurrence) { return [] }

  var others = List<Int>()
  rosters = occurrence.details.people.rival_rosters(@person)
  prove every other in agenda {
    occurrence.details.people.meets(other.details.people, @person)
      == any roster in rosters { other.details.people.is_on(roster, @person) }
  } by {
    rosters_find_who_meets(occurrence.details.people, other.details.people, @person)
  }

  for done, roster in rosters {
    invariant @person == old @person and @is_ready_for(agenda, at)
    invariant every other in others {
      other != at and 0 <= other < agenda.size and clash(occurrence, agenda[other], @person)
    }

    invariant others.size > 0 or every earlier in rosters[..done] {
      every other in members_of(@members, earlier) {
        other == at or not overlap(occurrence, agenda[other])
      }
    }

    members = @members.get(roster) else continue
    edit unended = @progress.get_or_insert(roster, Unended {})
    unended.add_overlaps(agenda, members, at, edit others)
  }

  spec candidates = others
  others.sort()
  others.dedup()
  others.truncate(most_shown)
  prove every other in others { candidates.has(other) }
  others
}

// The positions of a roster's first few members that end after some time, and the index of the next
// member to look at. It keeps one more than are shown, since none clashes with itself.
type Unended { first: List<Int> = [], next: Int = 0 }

// Starts only get later, so what's dropped for having ended can't clash with what's to come.
spec fn Unended.is_behind(self, agenda: [Occurrence], members: [Int], from: Int) -> Bool {
  0 <= @next <= members.size
    and are_positions(members, agenda.size)
    and are_positions(@first, agenda.size)
    and every at in @first {
      any index in 0..@next { members[index] == at }
    }
    and every index in 0..@next {
      @first.has(members[index]) or every later in max(from, 0)..agenda.size {
        agenda[members[index]].span.end <= agenda[later].span.start
      }
    }
}

// Adds the first few members that overlap the occurrence at this position.
fn Unended.add_overlaps(
  edit self,
  agenda: [Occurrence],
  members: [Int],
  at: Int,
  edit others: List<Int>,
) {
  proved require is_in_order(agenda), 0 <= at < agenda.size, @is_behind(agenda, members, at)
  proved require blocks_time(agenda[at]), every other in members { blocks_time(agenda[other]) }
  claim @is_behind(agenda, members, at) and others.size >= old others.size
  claim every other in others {
    (old others).has(other)
      or (other != at and members.has(other) and overlap(agenda[at], agenda[other]))
  }

  claim every other in members {
    if other != at and overlap(agenda[at], agenda[other]) { others.size > 0 }
  }

  @advance(agenda, members, at)
  prove every index in 0..members.size {
    if members[index] != at and overlap(agenda[at], agenda[members[index]]) {
      any other in @first {
        other != at and agenda[other].span.start < agenda[at].span.end
      }
    }
  } by {
    // One that has been looked at is still kept, since it hasn't ended.
    prove if index < @next { @first.has(members[index]) }

    // One that hasn't been looked at yet starts no earlier than those that are kept.
    prove if index >= @next { @first[0] < @first[1] < members[index] }
  }

  for done, other in @first {
    invariant others.size > 0 or every earlier in @first[..done] {
      earlier == at or agenda[earlier].span.start >= agenda[at].span.end
    }

    if other != at and agenda[other].span.start < agenda[at].span.end { others.push(other) }
  }
}

fn Unended.advance(edit self, agenda: [Occurrence], members: [Int], to: Int) {
  proved require is_in_order(agenda), 0 <= to < agenda.size, @is_behind(agenda, members, to)
  claim @is_behind(agenda, members, to)
  claim every at in @first { agenda[at].span.end > agenda[to].span.start }
  claim @first.size > most_shown or @next == members.size

  time = agenda[to].span.start
  @first.retain(at => agenda[at].span.end > time)
  while @first.size <= most_shown and @next < members.size {
    if agenda[members[@next]].span.end > time { @first.push(members[@next]) }
    @next += 1
  }
}
