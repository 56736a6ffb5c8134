// What the user has asked to see, and which events `--event` chooses.
import unicode
import ./calendar { Calendar, Unreadable }
import ./series { Occurrence, Series }

// `words` are the text of `--event`, and `person` is the address of `--person`. With neither, it
// selects everything.
pub data Selection { words: Text? = none, person: Text? = none }

// Whether the person attends, if there is one.
pub fn Selection.is_attended(self, occurrence: Occurrence) -> Bool {
  occurrence.details.people.includes(@person else return true)
}

pub fn Selection.chooses(self, series: Series) -> Bool {
  matches(@words else return true, series.uid, series.titles())
}

pub fn Selection.chooses_left_out(self, entry: Unreadable) -> Bool {
  matches(@words else return true, entry.uid, entry.titles.map(title => title[..]))
}

// Words choose an event if they're its whole UID, or part of any of its titles.
fn matches(words: Str, uid: Str, titles: [Str]) -> Bool {
  key = unicode.name_key(words)
  uid == words or titles.any(title => unicode.name_key(title).contains(key))
}

// The series that are chosen, each known by its line.
pub fn Selection.chosen_lines(self, calendar: Calendar) -> Set<Int> {
  claim every line: Int {
    result.has(line) == any series in calendar.series { series.line == line and @chooses(series) }
  }

  var lines = Set<Int>()
  for series in calendar.series {
    if @chooses(series) { lines.add(series.line) }
  }

  lines
}

// Whether anything is chosen, on any date. An event that was left out counts too.
pub fn Selection.chooses_any(self, calendar: Calendar) -> Bool {
  calendar.series.any(series => @chooses(series))
    or calendar.unreadable.any(entry => @chooses_left_out(entry))
}
