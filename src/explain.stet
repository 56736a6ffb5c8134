// Says in words what each series does on one date.
import time { Date, YearMonth }
import zone { Zone }
import ./absence_wording { absence_text }
import ./absences
import ./calendar { Calendar }
import ./choice { is_left_out_named, is_named }
import ./listing
import ./rule_wording { short_month_text }
import ./series { Edit, Occurrence, Series }
import ./times { Span }
import ./wording {
  add_line, caveat, clash_text, date_text, for_person, hours_text, no_match_text, remarks,
  start_text, zone_name,
}

// A date as someone may ask about it, which includes February 31.
pub data AskedDate { month: YearMonth, day: time.Day }

pub AskedDate is Shown {
  fn text(self) -> Text { "{@month}-{@day.zero_pad(2)}" }
}

pub AskedDate is FromText {
  misfit = "must be a date such as 2027-02-28"

  fn read(text: Str) -> AskedDate? {
    (month, some(digits)) = text.cut_last('-') else return none
    if digits.size != 2 { return none }
    AskedDate {
      month: try YearMonth.parse(month),
      day: try time.Day.of(try digits.parse_digits(10)),
    }
  }
}

pub fn answer(calendar: Calendar, asked: AskedDate, wanted: Text?, person: Text? = none) -> Text {
  date = Date.of(asked.month.year, asked.month.month, asked.day)
    else return "Nothing falls on {asked}. {short_month_text(asked.month)}.\n"
  render(calendar, date, wanted, person)
}

// Covers every repeating event, any other that touches the date, and all that were left out. With
// `wanted`, it covers just the events with that in their title, or with that UID. A `person` only
// changes what's said of the occurrences on the full agenda.
fn render(calendar: Calendar, date: Date, wanted: Text?, person: Text? = none) -> Text {
  viewer = calendar.viewer.value
  day = Span.of_dates(viewer, date, date)
  listed = listed_by_series(calendar, day, person)

  // What's on the agenda comes first, then what was taken off it, the rest, and what's unknown.
  var sections = List<(Int, Text)>()
  for series in calendar.series {
    if wanted is some(words) and not is_named(series, words) { continue }
    on_agenda = listed.get(series.line) else Map()
    singles = single_occurrences(series, day)
    for (original, single) in singles {
      lines: List<Text> = if on_agenda.get(original) is some(line) { [line] } else { [] }
      sections.push(ranked_section(viewer, date, day, single, lines))
    }

    if singles.is_empty() and (wanted is not none or series.repeats() or touches(series, day)) {
      sections.push(ranked_section(viewer, date, day, series, on_agenda.values()))
    }
  }

  for entry in calendar.unreadable {
    if wanted is some(words) and not is_left_out_named(entry, words) { continue }
    lines: List<Text> = ["Unknown: it couldn't be read."]
    sections.push((3, section_text(entry.title, entry.problem.line, lines)))
  }

  sections.sort_by(section => section.0)
  var output = ""
  add_line(edit output, "{date_text(date)} ({zone_name(viewer)}){for_person(person)}")
  for (_, section) in sections { output.add(section) }
  if sections.is_empty() {
    output.add("\n")
    add_line(
      edit output,
      if wanted is some(words) {
        no_match_text(words)
      } else {
        "Nothing is on this date, and no event repeats."
      },
    )
  }

  if caveat(calendar) is some(text) { output.add("\n{text}\n") }
  output
}

// With no master, no title stands for the whole series. So each edit that touches the day is made a
// series of its own. They're in the file's order, each with the start that it replaces.
fn single_occurrences(series: Series, day: Span) -> List<(Moment, Series)> {
  var singles = List<(Moment, Series)>()
  if series.master is not none { return singles }

  for original, change in series.edits {
    if not edit_touches(original, change, day) { continue }
    edits = Map.of_pairs([(original, change)])
    singles.push((original, Series { uid: series.uid, line: change.line, edits }))
  }

  singles.sort_by(((_, single)) => single.line)
  singles
}

// `lines` describe what the series has on the day's agenda.
fn ranked_section(
  viewer: Zone,
  date: Date,
  day: Span,
  series: Series,
  take lines: List<Text>,
) -> (Int, Text) {
  rank = if not lines.is_empty() { 0 } else if touches(series, day) { 1 } else { 2 }
  for reason in absences.find(series, day) {
    lines.push("Missing: {absence_text(viewer, date, series, reason)}.")
  }

  (rank, section_text(series.details().title, series.line, lines))
}

fn section_text(title: Str, file_line: Int, lines: [Text]) -> Text {
  var section = "\n"
  add_line(edit section, "{title} (line {file_line})")
  for line in lines { add_line(edit section, "  {line}") }
  section
}

// Describes the day's agenda in its order, by the line of each series and then the planned start.
fn listed_by_series(calendar: Calendar, day: Span, person: Text?) -> Map<Int, Map<Moment, Text>> {
  viewer = calendar.viewer.value
  var listed = Map<Int, Map<Moment, Text>>()
  for entry in listing.entries(calendar, day, person) {
    occurrence = entry.occurrence
    text = if person is some(address) and not occurrence.details.people.includes(address) {
      unattended_text(viewer, occurrence, address)
    } else {
      listed_text(viewer, entry, day)
    }

    listed.get_or_insert(occurrence.series_line, Map()).put(occurrence.original, "{text}.")
  }

  listed
}

fn listed_text(viewer: Zone, entry: listing.Entry, day: Span) -> Text {
  occurrence = entry.occurrence
  var text = "On the agenda: {hours_text(viewer, occurrence)}"
  start = occurrence.span.start
  if start < day.start { text.add(" since {date_text(viewer.to_local(start).date)}") }
  text.add(remarks(viewer, occurrence))
  if clash_text(entry) is some(clash) { text.add(". It {clash}") }
  text
}

fn unattended_text(viewer: Zone, occurrence: Occurrence, address: Str) -> Text {
  details = occurrence.details
  verb = if details.people.has_declined(address) { "declined" } else { "isn't invited to" }
  "Missing: {address} {verb} {start_text(viewer, occurrence.span.start, details.is_all_day)}"
}

fn touches(series: Series, day: Span) -> Bool {
  not series.planned(day).is_empty()
    or series.edits.any((original, change) => edit_touches(original, change, day))
}

fn edit_touches(original: Moment, change: Edit, day: Span) -> Bool {
  day.has(original) or change.span.is_in(day)
}
