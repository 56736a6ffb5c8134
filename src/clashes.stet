// Finds the occurrences that overlap.
import ./series { Occurrence }

// Naming every clash would make a crowded agenda grow with the square of its events.
const most_named = 3

// How many others an occurrence clashes with, and the positions of the first few.
pub data Clashes { count: Int = 0, named: List<Int> = [] }

fn Clashes.add(edit self, other: Int) {
  @count += 1
  if @named.size < most_named { @named.push(other) }
}

pub fn blocks_time(occurrence: Occurrence) -> Bool {
  occurrence.details.is_busy and occurrence.span.has_length()
}

pub spec fn overlap(a: Occurrence, b: Occurrence) -> Bool {
  a.details.is_busy
    and b.details.is_busy
    and max(a.span.start, b.span.start) < min(a.span.end, b.span.end)
}

pub spec fn is_founded(agenda: [Occurrence], at: Int, clashes: Clashes) -> Bool {
  clashes.named.size == min(clashes.count, most_named) and every other in clashes.named {
    other != at and 0 <= other < agenda.size and overlap(agenda[at], agenda[other])
  }
}

// Returns the clashes of each occurrence. They have to be in order of their starts.
pub fn find(agenda: [Occurrence]) -> List<Clashes> {
  proved require every a in 0..agenda.size {
    every b in a..agenda.size { agenda[a].span.start <= agenda[b].span.start }
  }

  claim result.size == agenda.size

  // Every overlap is marked, on both sides.
  claim every a in 0..agenda.size {
    every b in a + 1..agenda.size {
      if overlap(agenda[a], agenda[b]) { result[a].count > 0 and result[b].count > 0 }
    }
  }

  // Nothing else is, and each one that's named really overlaps.
  claim every a in 0..agenda.size { is_founded(agenda, a, result[a]) }

  var found = List.filled(agenda.size, Clashes {})
  for at, occurrence in agenda {
    if not blocks_time(occurrence) { continue }
    for later in at + 1..agenda.size {
      invariant every a in 0..agenda.size { is_founded(agenda, a, found[a]) }
      invariant every b in at + 1..later {
        if overlap(occurrence, agenda[b]) { found[at].count > 0 and found[b].count > 0 }
      }

      if agenda[later].span.start >= occurrence.span.end { break }
      if blocks_time(agenda[later]) {
        found[at].add(later)
        found[later].add(at)
      }
    }
  }

  found
}
