// Lists what a calendar holds in a period, day by day.
import time { Date }
import zone { Zone }
import ./calendar { Calendar }
import ./choice { Selection }
import ./listing { Row }
import ./series { Occurrence }
import ./times { Span }
import ./wording {
  add_line, caveat, clash_text, date_text, for_person, hours_text, no_match_text, remarks,
  zone_name,
}

const hours_width = "09:00-09:30".size

// Each occurrence is listed once, under the date that it starts on, even if that's before `from`.
pub fn render(
  calendar: Calendar,
  from: Date,
  to: Date,
  selection: Selection = Selection {},
) -> Text {
  viewer = calendar.viewer.value
  rows = listing.selected_rows(calendar, Span.of_dates(viewer, from, to), selection)

  var output = "", heading: Date? = none
  scope = "{matching(selection)}{for_person(selection)}"
  add_line(edit output, "Agenda for {from} to {to} ({zone_name(viewer)}){scope}")
  for row in rows {
    occurrence = row.occurrence
    date = viewer.to_local(occurrence.span.start).date
    if heading != date { output.add("\n{date_text(date)}\n") }
    heading = date
    if clash_text(row) is some(clash) {
      add_line(edit output, "! {describe(viewer, occurrence)}")
      add_line(edit output, "  {" ".repeat(hours_width)}    {clash}")
    } else {
      add_line(edit output, "  {describe(viewer, occurrence)}")
    }
  }

  output.add("\n")
  if selection.words is some(words) and not selection.chooses_any(calendar) {
    add_line(edit output, no_match_text(words))
  } else {
    add_line(edit output, count_text(rows))
  }

  if caveat(calendar) is some(text) { add_line(edit output, text) }
  output
}

fn matching(selection: Selection) -> Text {
  if selection.words is some(words) { ", matching \"{words}\"" } else { "" }
}

fn count_text(rows: [Row]) -> Text {
  events = rows.size.with_noun("event", "events")
  clashing = rows.count(row => row.clash_count > 0)
  if clashing == 0 { return "{events}." }
  "{events}, of which {clashing.with_noun("clashes", "clash")} (!)."
}

fn describe(viewer: Zone, occurrence: Occurrence) -> Text {
  hours = hours_text(viewer, occurrence).pad_end(hours_width)
  place = if occurrence.details.location is some(location) { " @ {location}" } else { "" }
  "{hours}  {occurrence.details.title}{place}{remarks(viewer, occurrence)}"
}
