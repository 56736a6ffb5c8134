// Finds the occurrences that overlap.
import ./series { Occurrence }

// Naming every clash would make a crowded agenda grow with the square of its events.
const most_named = 3

// How many others an occurrence clashes with, and the positions of the first few.
pub data Clashes { count: Int = 0, named: List<Int> = [] }
  where named.size == min(count, most_named)

pub fn blocks_time(occurrence: Occurrence) -> Bool {
  occurrence.details.is_busy and occurrence.span.has_length()
}

pub spec fn overlap(a: Occurrence, b: Occurrence) -> Bool {
  a.details.is_busy
    and b.details.is_busy
    and max(a.span.start, b.span.start) < min(a.span.end, b.span.end)
}

pub spec fn is_founded(agenda: [Occurrence], at: Int, clashes: Clashes) -> Bool {
  clashes.named.size == min(clashes.count, most_named) and every other in clashes.named {
    other != at and 0 <= other < agenda.size and overlap(agenda[at], agenda[other])
  }
}

// Returns the clashes of each occurrence. They have to be in order of their starts.
pub fn find(agenda: [Occurrence]) -> List<Clashes> {
  proved require every a in 0..agenda.size {
    every b in a..agenda.size { agenda[a].span.start <= agenda[b].span.start }
  }

  claim result.size == agenda.size

  // Every overlap is marked, on both sides.
  claim every a in 0..agenda.size {
    every b in a + 1..agenda.size {
      if overlap(agenda[a], agenda[b]) { result[a].count > 0 and result[b].count > 0 }
    }
  }

  // Nothing else is, and each one that's named really overlaps.
  claim every a in 0..agenda.size { is_founded(agenda, a, result[a]) }

  // A mistyped year can make 100,000 occurrences overlap, so they aren't compared in pairs.
  busy = agenda.filter_map(item => if blocks_time(item) { item.span } else { none })
  ends = busy.map(span => span.end).sorted()
  var found = List<Clashes>(), unended = Unended {}
  for at, occurrence in agenda {
    invariant found.size == at
    invariant every a in 0..at { is_founded(agenda, a, found[a]) }
    invariant every a in 0..at {
      every b in 0..agenda.size {
        if a != b and overlap(agenda[a], agenda[b]) { found[a].count > 0 }
      }
    }

    // Starts only get later, so what was dropped for having ended can't clash with what's to come.
    invariant every a in at..agenda.size { unended.is_behind(agenda, agenda[a].span.start) }

    if not blocks_time(occurrence) {
      found.push(Clashes {})
      continue
    }

    span = occurrence.span
    unended.advance(agenda, span.start)
    others = unended.first.filter(other => other != at and agenda[other].span.start < span.end)
    prove every b in 0..agenda.size {
      if b != at and overlap(occurrence, agenda[b]) { others.size > 0 }
    } by {
      // One that hasn't been looked at yet starts no earlier than those that are kept.
      prove if b < unended.next { others.has(b) }
      prove if b >= unended.next { others.has(unended.first[0]) or others.has(unended.first[1]) }
    }

    begun = busy.partition_point(other => other.start < span.end)
    ended = ends.partition_point(end => end <= span.start)
    found.push(Clashes { count: begun - ended - 1, named: others.first_items(most_named) })
  }

  found
}

// The positions of the first few busy occurrences that end after some time, and the position of the
// next one to look at. It keeps one more than are named, since none clashes with itself.
type Unended { first: List<Int> = [], next: Int = 0 }

spec fn Unended.is_behind(self, agenda: [Occurrence], time: Moment) -> Bool {
  0 <= @next <= agenda.size
    and every b in 0..@first.size {
      0 <= @first[b] < @next
        and blocks_time(agenda[@first[b]])
        and every a in 0..b { @first[a] < @first[b] }
    }
    and every at in 0..@next {
      if blocks_time(agenda[at]) and agenda[at].span.end > time { @first.has(at) }
    }
}

fn Unended.advance(edit self, agenda: [Occurrence], time: Moment) {
  proved require @is_behind(agenda, time)
  claim @is_behind(agenda, time) and every at in @first { agenda[at].span.end > time }
  claim @first.size > most_named or @next == agenda.size

  @first.retain(at => agenda[at].span.end > time)
  while @first.size <= most_named and @next < agenda.size {
    if blocks_time(agenda[@next]) and agenda[@next].span.end > time { @first.push(@next) }
    @next += 1
  }
}
