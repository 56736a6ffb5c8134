import ./samples { berlin, utc, wall_of }

test "a stamp is read as a date, a local time or a time in UTC" {
  date = Date { year: 2027, month: 1, day: 31 }
  wall = LocalTime { date, time: TimeOfDay { hour: 9, minute: 5, second: 7, ms: 0 } }
  expect Stamp.parse("20270131") == :date(date)
  expect Stamp.parse("20270131T090507") == :local(wall)
  expect Stamp.parse("20270131T090507Z") == :utc(wall)
  expect Stamp.parse(each("", "20270230", "2027-01-31", "20270131T", "20270131T240000")) is none
}

test "a DURATION is read, unless it's malformed, negative or too long" {
  expect Length.parse("P2W") == Length { days: 14 }
  expect Length.parse("+P1DT1H30M5S") == Length { days: 1, exact: 5405s }
  expect Length.parse("PT0S") == Length {}
  expect Length.parse(each("", "P", "PT", "P1DT", "-PT1H", "P1M", "PT1M1H", "PT5")) is none
  expect Length.parse(each("P9999999D", "PT99999999999H", "PT9223372036854775807H")) is none
}

test "a skipped time comes after the jump, and a repeated one is the first" {
  expect instant(berlin(), wall_of("20270328T023000")) == utc("20270328T013000")
  expect instant(berlin(), wall_of("20271031T023000")) == utc("20271031T003000")
}

test "a day follows the clocks, and 24 hours don't" {
  eve = wall_of("20270327T120000")
  expect one_day.from(berlin(), eve).end == utc("20270328T100000")
  expect Length { exact: 24h }.from(berlin(), eve).end == utc("20270328T110000")
}

test "a span is in a period that it shares time with, or starts in" {
  day = wall_of("20270201").date
  period = Span.of_dates(Zone.new_utc(), day, day)
  expect period == Span { start: utc("20270201"), end: utc("20270202") }
  expect Span { start: period.start - 1h, end: period.start + 1s }.is_in(period)
  expect Span { start: period.start, end: period.start }.is_in(period)
  expect not Span { start: period.start - 1h, end: period.start }.is_in(period)
  expect not Span { start: period.end, end: period.end }.is_in(period)
}
