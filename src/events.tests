import ./samples { berlin, date_of, ics, utc }

fn reader_and_event(lines: Str) -> (EventReader, Component) {
  calendar = ical.parse(ics([lines]))[0]
  (EventReader { zones: Zones.new(calendar), viewer: Frozen.of(berlin()) }, calendar.children[0])
}

fn master_of(lines: Str) -> Master {
  var (reader, event) = reader_and_event(lines)
  reader.read_master(event)
}

fn edit_of(lines: Str, master: Master?) -> (Moment, Edit) {
  var (reader, event) = reader_and_event(lines)
  reader.read_edit(event, master, StartsByDate.new(master, [event].filter_map(named_date)))
}

const in_new_york = "DTSTART;TZID=America/New_York:20270201T200000"
const all_day = "DTSTART;VALUE=DATE:20270201"

test "an event's length comes from its DTEND or DURATION, or else its kind" {
  (lines, length) = each(
    ("{in_new_york}", Length {}),
    ("{in_new_york} | DTEND:20270202T023000Z", Length { exact: 90m }),
    ("{in_new_york} | DURATION:P1DT1H", Length { days: 1, exact: 1h }),
    ("{all_day}", one_day),
    ("{all_day} | DTEND:20270201", one_day),
    ("{all_day} | DTEND:20270204", Length { days: 3 }),
    ("{all_day} | DURATION:PT48H", Length { days: 2 }),
  )
  expect master_of(lines).schedule.length == length
}

test "an event keeps its length if the clocks skip its start" {
  expect master_of("DTSTART:20270328T023000 | DTEND:20270328T030000").schedule.length.exact == 30m
}

test "a date is excluded, however its EXDATE is written" {
  exdate = each(
    ";TZID=America/New_York:20270208T200000",
    ":20270209T010000Z",
    ":20270208T200000",
    ";VALUE=DATE:20270101,20270208",
  )
  master = master_of("{in_new_york} | EXDATE{exdate}")
  expect master.excludes(utc("20270209T010000"))
  expect not master.excludes(utc("20270208T010000")) and not master.excludes(utc("20270210T010000"))
}

test "a time names an all-day occurrence by its date" {
  master = master_of("{all_day} | EXDATE;TZID=Asia/Tokyo:20270208T000000")
  expect master.excludes(utc("20270207T230000"))
  expect edit_of("RECURRENCE-ID:20270208T000000Z", master).0 == utc("20270207T230000")
}

test "a date that has several occurrences names the one at the first time of day, or is refused" {
  twice_a_day = "{in_new_york} | RRULE:FREQ=DAILY;BYHOUR=9,"
  id = "RECURRENCE-ID:20270208"
  expect edit_of(id, master_of("{twice_a_day}20")).0 == utc("20270209T010000")
  expect edit_of(id, master_of("{twice_a_day}14")) fails ical.Problem { line: 3, .. }
}

test "an extra date may have a length of its own" {
  value = each("20270302T010000Z/PT2H", "20270301T200000/20270302T030000Z")
  expect master_of("{in_new_york} | RDATE;VALUE=PERIOD:{value}").schedule.extras
    == [Span { start: utc("20270302T010000"), end: utc("20270302T030000") }]
}

test "timed events are busy and all-day ones are free, unless they say otherwise" {
  expect master_of(each("{in_new_york}", "{all_day} | TRANSP:OPAQUE")).details.is_busy
  expect not master_of(each("{in_new_york} | TRANSP:TRANSPARENT", "{all_day}")).details.is_busy
}

test "an edit has its master's title and length unless it gives its own" {
  master = master_of("{in_new_york} | DURATION:PT1H | SUMMARY:Sync")
  (original, change) = edit_of("RECURRENCE-ID:20270208 | DTSTART:20270210T120000Z", master)
  expect original == utc("20270209T010000")
  expect (change.details.title, change.span.end) == ("Sync", utc("20270210T130000"))

  (_, longer) = edit_of("RECURRENCE-ID:20270208 | DTSTART:20270210 | SUMMARY:Offsite", master)
  expect longer.details == Details { title: "Offsite", is_all_day: true, is_busy: false }
  expect longer.span.end == utc("20270210T230000")
}

test "an event that can't be placed is refused" {
  expect master_of("SUMMARY:No start") fails ical.Problem { line: 2, .. }
  bad = each(
    "DTEND:20270101T000000Z",
    "DTEND:20270301",
    "DURATION:-PT1H",
    "EXDATE:20270230",
    "RDATE:x/y",
    "RRULE:FREQ=HOURLY",
    "EXRULE:FREQ=DAILY",
    "DTSTART:20270101",
  )
  expect master_of("{in_new_york} | {bad}") fails ical.Problem { line: 4, .. }
  expect edit_of("RECURRENCE-ID;RANGE=THISANDFUTURE:20270208", none) fails ical.Problem {
    line: 3,
    ..,
  }
}

test "an all-day series' extra date takes up its whole day" {
  expect master_of("{all_day} | RDATE;VALUE=PERIOD:20270210T090000Z/PT2H").schedule.extras
    == [Span { start: utc("20270209T230000"), end: utc("20270210T230000") }]
}

test "an all-day occurrence takes up each day that it reaches, wherever its length is given" (
  days: u8,
  minutes: u16,
) {
  length = "P{days}DT{minutes}M"
  master = master_of("{all_day} | DURATION:{length} | RDATE:20270201,20270201/{length}")
  (_, change) = edit_of("RECURRENCE-ID:20270201 | DURATION:{length}", master_of(all_day))
  spans = master.schedule.extras
    + [master.schedule.length.from(berlin(), master.schedule.first), change.span]

  reached = max(Int(days) + Int(minutes).ceil_div(24 * 60), 1)
  day_after = master.schedule.first.date.plus_days(reached) else panic("it's in 2027")
  for span in spans {
    expect span == Span { start: utc("20270131T230000"), end: berlin().start_of_day(day_after) }
  }
}

test "a date names its only occurrence, at any instant of a day on which the clocks change" {
  date = date_of(each("20270328", "20271031"))
  day = Span.of_dates(berlin(), date, date)
  id = zone.format("RECURRENCE-ID:%Y%m%d", date.start_of_day())
  var start = day.start
  while start < day.end {
    master = master_of("DTSTART:20270201T090000 | RDATE:{zone.format("%Y%m%dT%H%M%SZ", start)}")
    (original, change) = edit_of(id, master)
    expect original == start and change.span.start == start
    start += 15m
  }
}

type OffsetHours = Int where -23 <= it <= 23

test "each date has the starts that the schedule gives it, however the clocks jump" (
  before: OffsetHours,
  after: OffsetHours,
) {
  [from, to] = [before, after].map(hours => zone.Offset { seconds: hours * 3600, name: "" })
    else panic("there are two")
  home = Zone.from_changes(from, [(utc("20270207T230000"), to)])
  var master =
    master_of("DTSTART:20270201T090000 | RRULE:FREQ=DAILY;BYHOUR=0,9 | RDATE:20270208T120000Z")
  master.schedule.home = Frozen.of(home)
  dates = date_of("20270205").through(date_of("20270211"))
  found = StartsByDate.new(master, dates)
  for date in dates {
    day = Span.of_dates(home, date, date)
    expect found.starts.get(date)
      == master.schedule.spans(day).map(span => span.start).filter(start => day.has(start))
  }
}
