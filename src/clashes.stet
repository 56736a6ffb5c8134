// Finds the occurrences that overlap, and that somebody attends both of. Where there's a `person`,
// that has to be them.
import ./people { Roster }
import ./series { Occurrence }
import ./tally { Tally }

// Naming every clash would make a crowded agenda grow with the square of its events.
const most_named = 3

// How many others an occurrence clashes with, and the positions of the first few.
pub data Clashes { count: Int = 0, named: List<Int> = [] }
  where named.size == min(count, most_named)

pub fn blocks_time(occurrence: Occurrence) -> Bool {
  occurrence.details.is_busy and occurrence.span.has_length()
}

pub spec fn overlap(a: Occurrence, b: Occurrence) -> Bool {
  a.details.is_busy
    and b.details.is_busy
    and max(a.span.start, b.span.start) < min(a.span.end, b.span.end)
}

pub spec fn clash(a: Occurrence, b: Occurrence, person: Text?) -> Bool {
  overlap(a, b) and a.details.people.meets(b.details.people, person)
}

pub spec fn is_founded(agenda: [Occurrence], at: Int, clashes: Clashes, person: Text?) -> Bool {
  clashes.named.size == min(clashes.count, most_named) and every other in clashes.named {
    other != at and 0 <= other < agenda.size and clash(agenda[at], agenda[other], person)
  }
}

// Returns the clashes of each occurrence. They have to be in order of their starts.
pub fn find(agenda: [Occurrence], person: Text?) -> List<Clashes> {
  proved require every a in 0..agenda.size {
    every b in a..agenda.size { agenda[a].span.start <= agenda[b].span.start }
  }

  claim result.size == agenda.size

  // Every clash is marked, on both sides.
  claim every a in 0..agenda.size {
    every b in a + 1..agenda.size {
      if clash(agenda[a], agenda[b], person) { result[a].count > 0 and result[b].count > 0 }
    }
  }

  // Nothing else is, and each one that's named really clashes.
  claim every a in 0..agenda.size { is_founded(agenda, a, result[a], person) }

  var sweep = Sweep { person, members: members_by_roster(agenda, person) }, found = List<Clashes>()
  counts = count_clashes(agenda, sweep.members, person)
  for at in 0..agenda.size {
    found.push(Clashes { count: counts[at], named: sweep.first_clashes(agenda, at) })
  }

  found
}

// Returns those of these positions whose occurrences have no clash. They have to be in order too.
pub fn clear_among(agenda: [Occurrence], positions: [Int], person: Text?) -> List<Int> {
  var sweep = Sweep { person, members: members_by_roster(agenda, person) }, clear = List<Int>()
  for at in positions {
    if sweep.first_clashes(agenda, at).is_empty() { clear.push(at) }
  }

  clear
}

// Lists the positions of the occurrences on each roster, leaving out those that can't clash.
fn members_by_roster(agenda: [Occurrence], person: Text?) -> Map<Roster, List<Int>> {
  var members = Map<Roster, List<Int>>()
  for at, occurrence in agenda {
    if not blocks_time(occurrence) { continue }
    for roster in occurrence.details.people.rosters(person) {
      members.get_or_insert(roster, []).push(at)
    }
  }

  members
}

fn count_clashes(
  agenda: [Occurrence],
  members: Map<Roster, List<Int>>,
  person: Text?,
) -> List<Int> {
  var alike = Map<List<Int>, List<Int>>()
  for at, occurrence in agenda {
    if not blocks_time(occurrence) { continue }
    chosen =
      occurrence.details.people.rival_rosters(person).filter_map(roster => members.position(roster))
    if not chosen.is_empty() { alike.get_or_insert(chosen, []).push(at) }
  }

  spans = agenda.map(occurrence => occurrence.span)
  tally = Tally.new(spans, members.values())
  var counts = List.filled(agenda.size, 0)
  for chosen, positions in alike {
    for index, count in tally.overlaps(chosen, positions.map(at => spans[at])) {
      counts[positions[index]] = count - 1  // It overlaps itself.
    }
  }

  counts
}

// A pass through the agenda in order, and how far it has come on each roster.
type Sweep {
  person: Text?,
  members: Map<Roster, List<Int>>,
  progress: Map<Roster, Unended> = Map(),
}

// Returns the positions of the first few that an occurrence clashes with. Each of those is among
// the first few on some roster.
fn Sweep.first_clashes(edit self, agenda: [Occurrence], at: Int) -> List<Int> {
  occurrence = agenda[at]
  if not blocks_time(occurrence) { return [] }

  var others = List<Int>()
  for roster in occurrence.details.people.rival_rosters(@person) {
    members = @members.get(roster) else continue
    edit unended = @progress.get_or_insert(roster, Unended {})
    unended.advance(agenda, members, occurrence.span.start)
    for other in unended.first {
      if other != at and agenda[other].span.start < occurrence.span.end { others.push(other) }
    }
  }

  others.sort()
  others.dedup()
  others.truncate(most_named)
  others
}

// The positions of a roster's first few members that end after some time, and the index of the next
// member to look at. It keeps one more than are named, since none clashes with itself.
type Unended { first: List<Int> = [], next: Int = 0 }

// Starts only get later, so what's dropped for having ended can't clash with what's to come.
fn Unended.advance(edit self, agenda: [Occurrence], members: [Int], time: Moment) {
  @first.retain(at => agenda[at].span.end > time)
  while @first.size <= most_named and @next < members.size {
    if agenda[members[@next]].span.end > time { @first.push(members[@next]) }
    @next += 1
  }
}
