// Lists what a calendar holds in a period, day by day.
import time { Date }
import zone { Zone }
import ./calendar { Calendar }
import ./clashes
import ./series { Occurrence }
import ./times { Span }
import ./wording { add_line, clash_text, date_text, hours_text, remarks, zone_name }

const hours_width = "09:00-09:30".size

// Lists every series' occurrences in the period, in the agenda's order.
pub fn occurrences(calendar: Calendar, period: Span) -> List<Occurrence> {
  var found = calendar.series.flat_map(series => series.occurrences(period))
  found.sort_by(
    item => (item.span.start, not item.details.is_all_day, item.span.end, item.details.title[..])
  )
  found
}

// Each occurrence is listed once, under the date that it starts on, even if that's before `from`.
pub fn render(calendar: Calendar, from: Date, to: Date) -> Text {
  viewer = calendar.viewer.value
  found = occurrences(calendar, Span.of_dates(viewer, from, to))
  all_clashes = clashes.find(found)

  var output = "", heading: Date? = none
  add_line(edit output, "Agenda for {from} to {to} ({zone_name(viewer)})")
  for at, occurrence in found {
    date = viewer.to_local(occurrence.span.start).date
    if heading != date { output.add("\n{date_text(date)}\n") }
    heading = date
    if clash_text(found, all_clashes[at]) is some(clash) {
      add_line(edit output, "! {describe(viewer, occurrence)}")
      add_line(edit output, "  {" ".repeat(hours_width)}    {clash}")
    } else {
      add_line(edit output, "  {describe(viewer, occurrence)}")
    }
  }

  clashing = all_clashes.count(others => others.count > 0)
  output.add("\n{found.size.with_noun("event", "events")}")
  output.add(if clashing == 0 { ".\n" } else { ", of which {clashing.with_commas()} clash (!).\n" })
  if caveat(calendar) is some(text) { add_line(edit output, text) }
  output
}

// The details go to standard error, but someone who is only sent the output should be warned too.
pub fn caveat(calendar: Calendar) -> Text? {
  if calendar.unreadable.is_empty() { return none }
  count = calendar.unreadable.size.with_noun("entry", "entries")
  "This agenda may be incomplete: {count} couldn't be read."
}

fn describe(viewer: Zone, occurrence: Occurrence) -> Text {
  hours = hours_text(viewer, occurrence).pad_end(hours_width)
  place = if occurrence.details.location is some(location) { " @ {location}" } else { "" }
  "{hours}  {occurrence.details.title}{place}{remarks(viewer, occurrence)}"
}
