// Which events `--event` chooses: those with its words in a title, or with them as their UID.
import unicode
import ./calendar { Calendar, Unreadable }
import ./series { Series }

pub fn is_named(series: Series, words: Str) -> Bool {
  key = unicode.name_key(words)
  series.uid == words
    or unicode.name_key(series.details().title).contains(key)
    or series.edits.any((_, change) => unicode.name_key(change.details.title).contains(key))
}

pub fn is_left_out_named(entry: Unreadable, words: Str) -> Bool {
  key = unicode.name_key(words)
  entry.uid == words
    or unicode.name_key(entry.title).contains(key)
    or entry.titles.any(title => unicode.name_key(title).contains(key))
}

// The series that the words choose, each known by its line.
pub fn named_lines(calendar: Calendar, words: Str) -> Set<Int> {
  claim every line: Int {
    result.has(line)
      == any series in calendar.series { series.line == line and is_named(series, words) }
  }

  var lines = Set<Int>()
  for series in calendar.series {
    if is_named(series, words) { lines.add(series.line) }
  }

  lines
}

// Whether the words choose anything, on any date. An event that was left out counts too.
pub fn names_any(calendar: Calendar, words: Str) -> Bool {
  calendar.series.any(series => is_named(series, words))
    or calendar.unreadable.any(entry => is_left_out_named(entry, words))
}
