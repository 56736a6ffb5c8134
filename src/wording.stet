// How dates, times and occurrences are written for people.
import printf
import time { Date }
import zone { Zone }
import ./calendar { Calendar }
import ./choice { Selection }
import ./listing { Row, Rival }
import ./series { Occurrence }
import ./times { Span }

// Adds a line to the output. Calendars come from other people, so control characters are replaced.
pub fn add_line(edit output: Text, line: Str) {
  output.add("{printf.replace_control_chars(line)}\n")
}

pub fn zone_name(home: Zone) -> Str { home.name() else "local time" }

// The end of a heading.
pub fn for_person(selection: Selection) -> Text {
  if selection.person is some(address) { ", for {address}" } else { "" }
}

pub fn no_match_text(words: Str) -> Text { "No event matches \"{words}\"." }

// The details go to standard error, but someone who is only sent the output should be warned too.
pub fn caveat(calendar: Calendar) -> Text? {
  if calendar.unreadable.is_empty() { return none }
  count = calendar.unreadable.size.with_noun("entry", "entries")
  "This agenda may be incomplete: {count} couldn't be read."
}

pub fn date_text(date: Date) -> Text { zone.format("%a %F", date.start_of_day()) }

pub fn clock_text(viewer: Zone, moment: Moment) -> Text {
  viewer.format(if viewer.to_local(moment).time.second == 0 { "%H:%M" } else { "%T" }, moment)
}

pub fn start_text(viewer: Zone, start: Moment, is_all_day: Bool) -> Text {
  date = date_text(viewer.to_local(start).date)
  if is_all_day { date } else { "{date} {clock_text(viewer, start)}" }
}

// A span that ends at midnight doesn't reach the next day.
pub fn last_date(viewer: Zone, span: Span) -> Date {
  viewer.to_local(if span.end > span.start { span.end - 1s } else { span.start }).date
}

pub fn hours_text(viewer: Zone, occurrence: Occurrence) -> Text {
  if occurrence.details.is_all_day { return "all day" }

  span = occurrence.span
  start = clock_text(viewer, span.start)
  if span.end == span.start { start } else { "{start}-{clock_text(viewer, span.end)}" }
}

// What a reader should know besides the hours and the title, as " (…)", or "" if there's nothing.
pub fn remarks(viewer: Zone, occurrence: Occurrence) -> Text {
  var notes = List<Text>()
  span = occurrence.span
  last = last_date(viewer, span)
  if last > viewer.to_local(span.start).date {
    notes.push(
      if occurrence.details.is_all_day {
        "through {date_text(last)}"
      } else {
        "ends {date_text(viewer.to_local(span.end).date)}"
      }
    )
  }

  if occurrence.original != span.start {
    notes.push("moved from {start_text(viewer, occurrence.original, occurrence.was_all_day)}")
  } else if occurrence.is_edited {
    notes.push("edited")
  }

  if occurrence.may_be_outdated { notes.push("may be outdated") }
  if notes.is_empty() { "" } else { " ({notes.join("; ")})" }
}

pub fn clash_text(row: Row) -> Text? {
  if row.clash_count == 0 { return none }

  opening = if row.may_have_more { "clashes with at least" } else { "clashes with" }
  text = "{opening} {row.rivals.map(rival_text).join(", ")}"
  not_shown = row.clash_count - row.rivals.size
  if not_shown == 0 { text } else { "{text} and {not_shown} more" }
}

fn rival_text(rival: Rival) -> Text {
  shared = rival.shared else return rival.title
  others = if shared.others == 0 { "" } else { " +{shared.others}" }
  "{rival.title} [{shared.first}{others}]"
}
