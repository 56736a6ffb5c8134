// Reads one VEVENT, as the master of a series or as an edit to one of its occurrences.
import time { Date, TimeOfDay }
import zone { LocalTime, Zone }
import ./ical { Component, Property }
import ./pattern { Pattern }
import ./people { People }
import ./rule { Rule }
import ./schedule { Schedule }
import ./series { Details, Edit, Master }
import ./times { Length, Span, Stamp, midnight, one_day }
import ./zones { ZonedTime, Zones, read_rule }

// `viewer` is the agenda's zone, which is used for all-day events and for times that name no zone.
pub data EventReader { zones: Zones, viewer: Frozen<Zone> }

pub const untitled: Str = "(no title)"

// `people` are those that the entry and its tied versions name, if they name anybody.
pub fn EventReader.read_master(edit self, event: Component, people: People? = none) -> Master {
  if event.all("EXRULE").first() is some(property) { fail property.problem("it isn't supported") }

  start = @read_start(event)
  length = @read_length(event, start) else default_length(start)
  is_usually_busy = not start.is_date
  var master = Master {
    line: event.line,
    details: read_details(event, start, untitled, is_usually_busy, people else :everyone),
    schedule: Schedule { home: start.home, first: start.wall, length },
  }

  for property in event.properties {
    match property.name {
      "RRULE" => master.schedule.patterns.push_unique(read_pattern(property, start))
      "RDATE" => for text in property.values() {
        master.schedule.extras.push(@read_extra(property, text, start, length))
      }
      "EXDATE" => for text in property.values() {
        exclude(edit master, @zones.read_time(property, text, start.home))
      }
      else => {}
    }
  }

  master
}

// Returns the date by which an edit names its occurrence, if it gives no time.
pub fn named_date(event: Component) -> Date? {
  id = try event.properties.first_where(property => property.name == "RECURRENCE-ID")
  if Stamp.parse(id.value) is some(:date(date)) { date } else { none }
}

// A timed series' starts on each date that's named by one of its edits.
pub type StartsByDate { starts: Map<Date, List<Moment>> = Map() }

pub fn StartsByDate.new(master: Master?, dates: [Date]) -> StartsByDate {
  var found = StartsByDate {}
  if master is some(known) and not known.details.is_all_day and not dates.is_empty() {
    days = dates.map(date => Span.of_dates(known.schedule.home.value, date, date))
    starts = known.schedule.starts_around(days)
    for at, day in days {
      later = starts[starts.partition_point(start => start < day.start)..]
      found.starts[dates[at]] = later[..later.partition_point(start => start < day.end)]
    }
  }

  found
}

// Returns the start that the edit replaces, and the edit. If it doesn't give a title, a length,
// whether it's busy or any `people`, it has its master's. `by_date` has to have the edit's
// `named_date`, if any.
pub fn EventReader.read_edit(
  edit self,
  event: Component,
  master: Master?,
  by_date: StartsByDate,
  people: People? = none,
) -> (Moment, Edit) {
  id = event.required("RECURRENCE-ID")
  if id.parameter("RANGE") is some(range) { fail id.problem("RANGE={range} isn't supported") }

  home = master?.schedule.home else @viewer
  named = @read_time(id, home)
  original = if master is some(known) { replaced_start(known, by_date, id, named) } else { named }
  start = if event.single("DTSTART") is some(given) { @read_time(given, @viewer) } else { original }

  var usual_length = default_length(start), is_usually_busy = not start.is_date
  if master is some(known) and known.details.is_all_day == start.is_date {
    usual_length = known.schedule.length
    is_usually_busy = known.details.is_busy
  }

  length = @read_length(event, start) else usual_length
  attending = people else master?.details.people else People.everyone
  details =
    read_details(event, start, master?.details.title else untitled, is_usually_busy, attending)
  span = length.from(start.home.value, start.wall)
  (original.moment(), Edit { line: event.line, details, span, was_all_day: original.is_date })
}

pub fn EventReader.read_start(edit self, event: Component) -> ZonedTime {
  @read_time(event.required("DTSTART"), @viewer)
}

fn EventReader.read_time(edit self, property: Property, floating: Frozen<Zone>) -> ZonedTime {
  @zones.read_time(property, property.value, floating)
}

fn read_details(
  event: Component,
  start: ZonedTime,
  usual_title: Str,
  is_usually_busy: Bool,
  take people: People,
) -> Details {
  Details {
    title: event.text_of("SUMMARY") else usual_title,
    location: event.text_of("LOCATION"),
    is_all_day: start.is_date,
    is_busy: event.text_of("TRANSP").map(text => not text.equals_no_case_ascii("TRANSPARENT"))
      else is_usually_busy,
    is_canceled: is_canceled(event),
    people,
  }
}

pub fn is_edit(event: Component) -> Bool {
  event.properties.any(property => property.name == "RECURRENCE-ID")
}

pub fn is_canceled(event: Component) -> Bool {
  event.text_of("STATUS") is some(status) and says_canceled(status)
}

pub fn says_canceled(status: Str) -> Bool { status.equals_no_case_ascii("CANCELLED") }

fn read_pattern(property: Property, start: ZonedTime) -> Pattern {
  rule = read_rule(property)
  Pattern.new(if start.is_date { for_whole_days(rule) } else { rule }, start.wall)
}

const last_second = TimeOfDay { hour: 23, minute: 59, second: 59, ms: 0 }

// RFC 5545 says to ignore an all-day rule's times. Its UNTIL has to be a date, but exporters write
// that as the date's first or last second in UTC, whatever their zone.
fn for_whole_days(take rule: Rule) -> Rule {
  if rule.until is some(:utc(wall)) and (wall.time == midnight or wall.time == last_second) {
    rule.until = :date(wall.date)
  }

  Rule { ..rule, hours: [], minutes: [], seconds: [] }
}

fn default_length(start: ZonedTime) -> Length {
  if start.is_date { one_day } else { Length {} }
}

// Returns none if the event doesn't say.
fn EventReader.read_length(edit self, event: Component, start: ZonedTime) -> Length? {
  if event.single("DTEND") is some(end) {
    return length_between(end, start, @read_time(end, start.home))
  }

  duration = try event.single("DURATION")
  read_duration(duration, duration.value, start)
}

// An all-day event takes up one or more whole days.
fn read_duration(property: Property, text: Str, start: ZonedTime) -> Length {
  length = Length.parse(text)
    else fail property.problem("\"{text}\" isn't a length that an event can have")
  if not start.is_date { return length }

  days = max(length.days + length.exact.seconds().ceil_div(86_400), 1)
  Length { days: times.Days.of(days) else fail property.problem("it's too long") }
}

fn length_between(property: Property, start: ZonedTime, end: ZonedTime) -> Length {
  if start.is_date != end.is_date {
    fail property.problem("the start and the end have to be both dates or both times")
  }

  days = time.days_between(start.wall.date, end.wall.date)
  if start.is_date and days >= 0 { return Length { days: max(days, 1) } }

  var exact = end.moment() - start.moment()

  // A start that the clocks skip is put off, perhaps past its end, as with 02:30 to 03:00.
  if exact <= 0s and start.home.value.to_moment(start.wall) is :skipped(earlier, _) {
    exact = end.moment() - earlier
  }

  if exact < 0s { fail property.problem("the end is before the start") }
  Length { exact }
}

// Reads one value of an RDATE, which is a start, START/END or START/DURATION.
fn EventReader.read_extra(
  edit self,
  property: Property,
  text: Str,
  first: ZonedTime,
  usual: Length,
) -> Span {
  (start_text, rest) = text.cut('/')
  start = as_start_of(first, @zones.read_time(property, start_text, first.home))
  length = match rest {
    none => usual
    some(end) if end.upper_ascii().contains("P") => read_duration(property, end, start)
    some(end) => length_between(property, start, @zones.read_time(property, end, first.home))
  }

  length.from(start.home.value, start.wall)
}

fn exclude(edit master: Master, named: ZonedTime) {
  if named.is_date and not master.details.is_all_day {
    master.excluded_days.push(Span.of_dates(named.home.value, named.wall.date, named.wall.date))
  } else {
    master.excluded_starts.add(as_start_of(first_start(master), named).moment())
  }
}

fn first_start(master: Master) -> ZonedTime {
  ZonedTime {
    wall: master.schedule.first,
    home: master.schedule.home,
    is_date: master.details.is_all_day,
  }
}

// Finds the start that an edit names. A date alone stands for the occurrence on that date, which
// BYHOUR or an RDATE may put at another time of day than the first.
fn replaced_start(
  master: Master,
  by_date: StartsByDate,
  id: Property,
  named: ZonedTime,
) -> ZonedTime {
  usual = as_start_of(first_start(master), named)
  if usual.is_date or not named.is_date { return usual }

  home = master.schedule.home.value
  starts = by_date.starts.get(named.wall.date) else panic("each named date was looked up")
  if starts.is_empty() or starts.has(usual.moment()) { return usual }
  [only] = starts else fail id.problem("the series has several occurrences on this date")
  local = ZonedTime { ..usual, wall: home.to_local(only) }
  if local.moment() == only { return local }

  // It's the second time that the clocks show this, which only its offset can say.
  ZonedTime { ..local, home: Frozen.of(Zone.from_changes(home.offset_at(only), [])) }
}

// Exporters name an all-day occurrence by a time, and a timed one by its date. Either way, this
// gives the series' usual start on that date.
fn as_start_of(first: ZonedTime, named: ZonedTime) -> ZonedTime {
  if not first.is_date and not named.is_date { return named }
  date = date_named_by(named, first.home.value)
  ZonedTime { ..first, wall: LocalTime { date, time: first.wall.time } }
}

// That's the date that's written, unless it's the start of a day in `home`, given in another zone.
// February 8 in Berlin may be written as 23:00 UTC on February 7.
fn date_named_by(named: ZonedTime, home: Zone) -> Date {
  if named.wall.time == midnight { return named.wall.date }
  date = home.to_local(named.moment()).date
  if home.start_of_day(date) == named.moment() { date } else { named.wall.date }
}
