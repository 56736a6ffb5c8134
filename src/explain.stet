// Says in words what each series does on one date.
import time { Date, YearMonth }
import zone { Zone }
import ./absences { Absence }
import ./agenda
import ./calendar { Calendar }
import ./choice { is_left_out_named, is_named }
import ./listing
import ./pattern { Mismatch, Pattern, month_size }
import ./series { Edit, Occurrence, Series }
import ./times { Span, instant }
import ./wording {
  add_line, clash_text, date_text, for_person, hours_text, no_match_text, remarks, start_text,
  zone_name,
}

// A date as someone may ask about it, which includes February 31.
pub data AskedDate { month: YearMonth, day: time.Day }

pub AskedDate is Shown {
  fn text(self) -> Text { "{@month}-{@day.zero_pad(2)}" }
}

pub AskedDate is FromText {
  misfit = "must be a date such as 2027-02-28"

  fn read(text: Str) -> AskedDate? {
    (month, some(digits)) = text.cut_last('-') else return none
    if digits.size != 2 { return none }
    AskedDate {
      month: try YearMonth.parse(month),
      day: try time.Day.of(try digits.parse_digits(10)),
    }
  }
}

pub fn answer(calendar: Calendar, asked: AskedDate, wanted: Text?, person: Text? = none) -> Text {
  date = Date.of(asked.month.year, asked.month.month, asked.day)
    else return "Nothing falls on {asked}. {short_month_text(asked.month)}.\n"
  render(calendar, date, wanted, person)
}

// Covers every repeating event, any other that touches the date, and all that were left out. With
// `wanted`, it covers just the events with that in their title, or with that UID. A `person` only
// changes what's said of the occurrences on the full agenda.
fn render(calendar: Calendar, date: Date, wanted: Text?, person: Text? = none) -> Text {
  viewer = calendar.viewer.value
  day = Span.of_dates(viewer, date, date)
  listed = listed_by_series(calendar, day, person)

  // What's on the agenda comes first, then what was taken off it, the rest, and what's unknown.
  var sections = List<(Int, Text)>()
  for series in calendar.series {
    if wanted is some(words) and not is_named(series, words) { continue }
    on_agenda = listed.get(series.line) else Map()
    singles = single_occurrences(series, day)
    for (original, single) in singles {
      lines: List<Text> = if on_agenda.get(original) is some(line) { [line] } else { [] }
      sections.push(ranked_section(viewer, date, day, single, lines))
    }

    if singles.is_empty() and (wanted is not none or repeats(series) or touches(series, day)) {
      sections.push(ranked_section(viewer, date, day, series, on_agenda.values()))
    }
  }

  for entry in calendar.unreadable {
    if wanted is some(words) and not is_left_out_named(entry, words) { continue }
    lines: List<Text> = ["Unknown: it couldn't be read."]
    sections.push((3, section_text(entry.title, entry.problem.line, lines)))
  }

  sections.sort_by(section => section.0)
  var output = ""
  add_line(edit output, "{date_text(date)} ({zone_name(viewer)}){for_person(person)}")
  for (_, section) in sections { output.add(section) }
  if sections.is_empty() {
    output.add("\n")
    add_line(
      edit output,
      if wanted is some(words) {
        no_match_text(words)
      } else {
        "Nothing is on this date, and no event repeats."
      },
    )
  }

  if agenda.caveat(calendar) is some(caveat) { output.add("\n{caveat}\n") }
  output
}

// With no master, no title stands for the whole series. So each edit that touches the day is made a
// series of its own. They're in the file's order, each with the start that it replaces.
fn single_occurrences(series: Series, day: Span) -> List<(Moment, Series)> {
  var singles = List<(Moment, Series)>()
  if series.master is not none { return singles }

  for original, change in series.edits {
    if not edit_touches(original, change, day) { continue }
    edits = Map.of_pairs([(original, change)])
    singles.push((original, Series { uid: series.uid, line: change.line, edits }))
  }

  singles.sort_by(((_, single)) => single.line)
  singles
}

// `lines` describe what the series has on the day's agenda.
fn ranked_section(
  viewer: Zone,
  date: Date,
  day: Span,
  series: Series,
  take lines: List<Text>,
) -> (Int, Text) {
  rank = if not lines.is_empty() { 0 } else if touches(series, day) { 1 } else { 2 }
  for reason in absences.find(series, day) {
    lines.push("Missing: {absence_text(viewer, date, series, reason)}.")
  }

  (rank, section_text(series.details().title, series.line, lines))
}

fn section_text(title: Str, file_line: Int, lines: [Text]) -> Text {
  var section = "\n"
  add_line(edit section, "{title} (line {file_line})")
  for line in lines { add_line(edit section, "  {line}") }
  section
}

// Describes the day's agenda in its order, by the line of each series and then the planned start.
fn listed_by_series(calendar: Calendar, day: Span, person: Text?) -> Map<Int, Map<Moment, Text>> {
  viewer = calendar.viewer.value
  var listed = Map<Int, Map<Moment, Text>>()
  for entry in listing.entries(calendar, day, person) {
    occurrence = entry.occurrence
    text = if person is some(address) and not occurrence.details.people.includes(address) {
      unattended_text(viewer, occurrence, address)
    } else {
      listed_text(viewer, entry, day)
    }

    listed.get_or_insert(occurrence.series_line, Map()).put(occurrence.original, "{text}.")
  }

  listed
}

fn listed_text(viewer: Zone, entry: listing.Entry, day: Span) -> Text {
  occurrence = entry.occurrence
  var text = "On the agenda: {hours_text(viewer, occurrence)}"
  start = occurrence.span.start
  if start < day.start { text.add(" since {date_text(viewer.to_local(start).date)}") }
  text.add(remarks(viewer, occurrence))
  if clash_text(entry) is some(clash) { text.add(". It {clash}") }
  text
}

fn unattended_text(viewer: Zone, occurrence: Occurrence, address: Str) -> Text {
  details = occurrence.details
  verb = if details.people.has_declined(address) { "declined" } else { "isn't invited to" }
  "Missing: {address} {verb} {start_text(viewer, occurrence.span.start, details.is_all_day)}"
}

fn touches(series: Series, day: Span) -> Bool {
  not series.planned(day).is_empty()
    or series.edits.any((original, change) => edit_touches(original, change, day))
}

fn edit_touches(original: Moment, change: Edit, day: Span) -> Bool {
  day.has(original) or change.span.is_in(day)
}

fn repeats(series: Series) -> Bool {
  schedule = series.master?.schedule else return false
  not schedule.patterns.is_empty() or not schedule.extras.is_empty()
}

fn absence_text(viewer: Zone, asked: Date, series: Series, absence: Absence) -> Text {
  is_all_day = series.details().is_all_day
  match absence {
    :series_canceled => if repeats(series) {
      "the whole series was canceled"
    } else {
      "it was canceled"
    }
    :canceled(change) => "the occurrence on {start_text(viewer, change.span.start, change.details.is_all_day)} was canceled"
    :moved(change) =>
      "it was moved to {start_text(viewer, change.span.start, change.details.is_all_day)}"
    :shortened(change) => "the occurrence on {start_text(viewer, change.span.start, change.details.is_all_day)} was shortened"
    :excluded(start) => "{start_text(viewer, start, is_all_day)} is excluded from the series"
    :not_repeating => listed_dates_text(viewer, series)
    :not_begun(first) => "the series doesn't begin until {start_text(viewer, first, is_all_day)}"
    :count_used(count, last) => "its count of {count} ran out on {start_text(viewer, last, is_all_day)}{count_reminder(series)}"
    :past_until(limit) => "the series only runs until {start_text(viewer, limit, is_all_day)}"
    :mismatch(pattern, date, mismatch) =>
      own_date(date, asked) + mismatch_text(pattern, date, mismatch)
    :not_picked(pattern, date) => {
      picks = ordinals(pattern.rule.positions)
      "{own_date(date, asked)}the rule keeps only the {picks} match in each {pattern.rule.frequency.unit}"
    }
    :other_day(start) => {
      verb = if series.fate(start) == :kept { "falls on" } else { "was planned for" }
      "in this time zone, it {verb} {start_text(viewer, start, is_all_day)}"
    }
  }
}

fn listed_dates_text(viewer: Zone, series: Series) -> Text {
  master = series.master else return "the file has only single occurrences of it, on other dates"
  if repeats(series) {
    return "it repeats only on a list of dates, which doesn't have this one"
  }

  first = master.schedule.first_start()
  when = start_text(viewer, first, master.details.is_all_day)
  if series.edits.is_empty() and not master.excludes(first) {
    "it happens only once, on {when}"
  } else {
    "it was planned only once, for {when}"
  }
}

fn count_reminder(series: Series) -> Text {
  master = series.master else panic("only a master has a count")
  if master.excluded_starts.is_empty() and master.excluded_days.is_empty() { return "" }
  ". Excluded dates still use up the count"
}

fn own_date(date: Date, asked: Date) -> Text {
  if date == asked { "" } else { "in its own time zone that would be {date_text(date)}, and " }
}

const weekday_names: [Str; 7] = [
  "Monday", "Tuesday", "Wednesday", "Thursday", "Friday", "Saturday", "Sunday",
]

fn mismatch_text(pattern: Pattern, date: Date, mismatch: Mismatch) -> Text {
  rule = pattern.rule
  match mismatch {
    :interval => {
      unit = rule.frequency.unit
      "it repeats every {rule.interval} {unit}s from {date_text(pattern.first.date)}, which skips this {unit}"
    }
    :month =>
      "it only falls in {join_words(rule.months.map(month => "{time.month_names[month - 1]}"))}"
    :week => "it only falls in the {ordinals(rule.weeks)} week of the year"
    :year_day => "it only falls on the {ordinals(rule.year_days)} day of the year"
    :month_day => {
      usual = "it only falls on the {ordinals(rule.month_days)} day of the month"
      is_short = rule.month_days.any(day => day.abs() > month_size(date))
      if is_short { "{usual}. {short_month_text(date.year_month())}" } else { usual }
    }
    :weekday | :nth_weekday => {
      scope = if pattern.numbers_weekdays_by_year() { "year" } else { "month" }
      days = rule.weekdays.map(day => {
        name = weekday_names[day.weekday - 1]
        if day.nth is some(nth) { "the {ordinal(nth)} {name} of the {scope}" } else { "{name}s" }
      })

      "it only falls on {join_words(days)}"
    }
  }
}

fn short_month_text(month: YearMonth) -> Text {
  name = "{time.month_names[month.month - 1]} {month.year}"
  "{name} has only {month.last_day().day} days, and a date that doesn't exist is skipped, not moved"
}

// Negative positions count from the end.
fn ordinal(position: Int) -> Text {
  if position == -1 { return "last" }

  n = position.abs()
  suffix = match (n / 10 % 10, n % 10) {
    (1, _) => "th"
    (_, 1) => "st"
    (_, 2) => "nd"
    (_, 3) => "rd"
    else => "th"
  }

  if position < 0 { "{n}{suffix}-to-last" } else { "{n}{suffix}" }
}

fn ordinals(positions: [Int]) -> Text {
  join_words(positions.sorted_by(position => (position < 0, position)).map(ordinal))
}

fn join_words(words: [Text]) -> Text {
  if words.size < 2 { return words.join("") }
  "{words[..words.size - 1].join(", ")} and {words[words.size - 1]}"
}
