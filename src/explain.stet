// Says in words what each series does on one date.
import time { Date, YearMonth }
import zone { Zone }
import ./absence_wording { absence_text }
import ./absences { Absence }
import ./calendar { Calendar, Unreadable }
import ./choice { Selection }
import ./listing { Row }
import ./rule_wording { short_month_text }
import ./series { Edit, Occurrence, Series }
import ./times { Span }
import ./wording {
  add_line, caveat, clash_text, date_text, for_person, hours_text, no_match_text, remarks,
  start_text, zone_name,
}

// A date as someone may ask about it, which includes February 31.
pub data AskedDate { month: YearMonth, day: time.Day }

pub AskedDate is Shown {
  fn text(self) -> Text { "{@month}-{@day.zero_pad(2)}" }
}

pub AskedDate is FromText {
  misfit = "must be a date such as 2027-02-28"

  fn read(text: Str) -> AskedDate? {
    (month, some(digits)) = text.cut_last('-') else return none
    if digits.size != 2 { return none }
    AskedDate {
      month: try YearMonth.parse(month),
      day: try time.Day.of(try digits.parse_digits(10)),
    }
  }
}

pub fn answer(calendar: Calendar, asked: AskedDate, selection: Selection = Selection {}) -> Text {
  date = Date.of(asked.month.year, asked.month.month, asked.day)
    else return "Nothing falls on {asked}. {short_month_text(asked.month)}.\n"
  render(calendar, date, selection)
}

// The selection's person doesn't change which sections there are, but only what's said of the
// occurrences on the full agenda.
fn render(calendar: Calendar, date: Date, selection: Selection = Selection {}) -> Text {
  day = Day.new(calendar, date, selection.person)
  var sections = subjects(calendar, day.span, selection)
    .map(subject => Section { kind: day.kind_of(subject), text: day.text_about(subject) })
  sections.sort_by(section => Int(section.kind))

  var output = ""
  add_line(edit output, "{date_text(date)} ({zone_name(day.viewer)}){for_person(selection)}")
  for section in sections { output.add(section.text) }
  if sections.is_empty() {
    output.add("\n")
    add_line(
      edit output,
      if selection.words is some(words) {
        no_match_text(words)
      } else {
        "Nothing is on this date, and no event repeats."
      },
    )
  }

  if caveat(calendar) is some(text) { output.add("\n{text}\n") }
  output
}

data Section { kind: SectionKind, text: Text }

// Sections are printed in this order.
type SectionKind = on_agenda | taken_off | not_planned | unknown

// What a section is about.
type Subject =
  | whole(read Series)
  | single(read Series, original: Moment)  // Its edit of that start.
  | left_out(read Unreadable)

// Lists every repeating event, any other that touches the day, and all that were left out. With
// words, it lists the events that those choose instead, on any date.
fn subjects(calendar: Calendar, day: Span, selection: Selection) -> List<Subject> {
  var found = List<Subject>()
  for series in calendar.series {
    if not selection.chooses(series) { continue }

    // With no master, no title stands for the whole series, so its edits speak for themselves.
    if series.master is none and touches(series, day) {
      for original in edits_touching(series, day) { found.push(:single(series, original)) }
    } else if selection.words is not none or series.repeats() or touches(series, day) {
      found.push(:whole(series))
    }
  }

  for entry in calendar.unreadable {
    if selection.chooses_left_out(entry) { found.push(:left_out(entry)) }
  }

  found
}

// Whether anything of the series is on the day, or was meant to be.
fn touches(series: Series, day: Span) -> Bool {
  not series.planned(day).is_empty()
    or series.edits.any((original, change) => edit_touches(original, change, day))
}

// Returns the starts that those edits replace, in the order of the edits' lines.
fn edits_touching(series: Series, day: Span) -> List<Moment> {
  series.edits
    .filter_map((original, change) => if edit_touches(original, change, day) {
      (change.line, original)
    } else {
      none
    })
    .sorted()
    .map(((_, original)) => original)
}

fn edit_touches(original: Moment, change: Edit, day: Span) -> Bool {
  day.has(original) or change.span.is_in(day)
}

// The day that's asked about. `listed` describes its agenda in order, by the line of each series
// and then the planned start.
type Day { viewer: read Zone, date: Date, span: Span, listed: Map<Int, Map<Moment, Text>> }

fn Day.new(calendar: Calendar, date: Date, person: Text?) -> Day {
  viewer = calendar.viewer.value
  span = Span.of_dates(viewer, date, date)
  var listed = Map<Int, Map<Moment, Text>>()
  for row in listing.all_rows(calendar, span, clashes_of: person) {
    occurrence = row.occurrence
    text = if person is some(address) and not occurrence.details.people.includes(address) {
      unattended_text(viewer, occurrence, address)
    } else {
      listed_text(viewer, row, span)
    }

    listed.get_or_insert(occurrence.series_line, Map()).put(occurrence.original, "{text}.")
  }

  Day { viewer, date, span, listed }
}

fn Day.listed_line(self, series: Series, original: Moment) -> Str? {
  (try @listed.get(series.line)).get(original)
}

fn Day.kind_of(self, subject: Subject) -> SectionKind {
  match subject {
    :whole(series) if @listed.has(series.line) => :on_agenda
    :whole(series) if touches(series, @span) => :taken_off
    :whole(_) => :not_planned
    :single(series, original) if @listed_line(series, original) is not none => :on_agenda
    :single(_, _) => :taken_off
    :left_out(_) => :unknown
  }
}

fn Day.text_about(self, subject: Subject) -> Text {
  match subject {
    :whole(series) => {
      listed = @listed.get(series.line)?.values() else []
      missing = absences.find(series, @span).map(absence => @missing_line(series, absence))
      section_text(series.details().title, series.line, listed + missing)
    }
    :single(series, original) => {
      change = series.edits[original]
      removal = absences.removal_by(change, original, @span, was_here: @span.has(original))
      line: Text = match removal {
        some(absence) => @missing_line(series, absence)
        none =>
          @listed_line(series, original) else panic("it touches the day, and wasn't taken off")
      }

      section_text(change.details.title, change.line, [line])
    }
    :left_out(entry) =>
      section_text(entry.title(), entry.problem.line, ["Unknown: it couldn't be read."])
  }
}

fn Day.missing_line(self, series: Series, absence: Absence) -> Text {
  "Missing: {absence_text(@viewer, @date, series, absence)}."
}

fn section_text(title: Str, file_line: Int, lines: [Text]) -> Text {
  var section = "\n"
  add_line(edit section, "{title} (line {file_line})")
  for line in lines { add_line(edit section, "  {line}") }
  section
}

fn listed_text(viewer: Zone, row: Row, day: Span) -> Text {
  occurrence = row.occurrence
  var text = "On the agenda: {hours_text(viewer, occurrence)}"
  start = occurrence.span.start
  if start < day.start { text.add(" since {date_text(viewer.to_local(start).date)}") }
  text.add(remarks(viewer, occurrence))
  if clash_text(row) is some(clash) { text.add(". It {clash}") }
  text
}

fn unattended_text(viewer: Zone, occurrence: Occurrence, address: Str) -> Text {
  details = occurrence.details
  verb = if details.people.has_declined(address) { "declined" } else { "isn't invited to" }
  "Missing: {address} {verb} {start_text(viewer, occurrence.span.start, details.is_all_day)}"
}
