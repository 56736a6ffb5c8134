// Finds the occurrences that overlap.
import ./series { Occurrence }

// Naming every clash would make a crowded agenda grow with the square of its events.
const most_named = 3

// How many others an occurrence clashes with, and the positions of the first few.
pub data Clashes { count: Int = 0, named: List<Int> = [] }

fn Clashes.add(edit self, other: Int) {
  @count += 1
  if @named.size < most_named { @named.push(other) }
}

fn blocks_time(occurrence: Occurrence) -> Bool {
  occurrence.details.is_busy and occurrence.span.start < occurrence.span.end
}

// Returns the clashes of each occurrence. They have to be in order of their starts.
pub fn find(agenda: [Occurrence]) -> List<Clashes> {
  var found = List.filled(agenda.size, Clashes {})
  for at, occurrence in agenda {
    if not blocks_time(occurrence) { continue }
    for later in at + 1..agenda.size {
      if agenda[later].span.start >= occurrence.span.end { break }
      if blocks_time(agenda[later]) {
        found[at].add(later)
        found[later].add(at)
      }
    }
  }

  found
}
