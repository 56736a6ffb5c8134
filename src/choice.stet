// Which events `--event` chooses: those with its words in a title, or with them as their UID.
import unicode
import ./calendar { Calendar, Unreadable }
import ./series { Series }

pub fn is_named(series: Series, words: Str) -> Bool {
  key = unicode.name_key(words)
  series.uid == words
    or unicode.name_key(series.details().title).contains(key)
    or series.edits.any((_, change) => unicode.name_key(change.details.title).contains(key))
}

pub fn is_left_out_named(entry: Unreadable, words: Str) -> Bool {
  key = unicode.name_key(words)
  entry.uid == words
    or unicode.name_key(entry.title).contains(key)
    or entry.titles.any(title => unicode.name_key(title).contains(key))
}

// Whether the words choose anything, on any date. An event that was left out counts too.
pub fn names_any(calendar: Calendar, words: Str) -> Bool {
  calendar.series.any(series => is_named(series, words))
    or calendar.unreadable.any(entry => is_left_out_named(entry, words))
}
