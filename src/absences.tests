import ./samples { berlin, calendar_of, date_of, utc }

fn why(entries: [Str], date: Str) -> List<Absence> {
  series = calendar_of(entries).series[0]
  find(series, Span.of_dates(berlin(), date_of(date), date_of(date)))
}

const mondays = "UID:a | DTSTART:20270201T090000Z | RRULE:FREQ=WEEKLY;COUNT=3"
const second_monday = "UID:a | RECURRENCE-ID:20270208T090000Z"

test "a date before, between or after a series' occurrences has its own reason" {
  expect why([mondays], "20270125") is [:not_begun(_)]
  expect why([mondays], "20270208").is_empty()
  expect why([mondays], "20270209") is [:mismatch(_, _, :weekday)]
  expect why([mondays], "20270222") is [:count_used(3, last)] and last == utc("20270215T090000")
  expect why(["DTSTART:20270201T090000Z | RRULE:FREQ=DAILY;UNTIL=20270203T085959Z"], "20270203")
    is [:past_until(_)]
}

test "each kind of exception has its own reason" {
  expect why(["{mondays} | EXDATE:20270208"], "20270208") == [:excluded(utc("20270208T090000"))]
  expect why([mondays, "{second_monday} | STATUS:CANCELLED"], "20270208") is [:canceled(_)]
  expect why([mondays, "{second_monday} | DTSTART:20270301T090000Z"], "20270208") is [:moved(_)]
  expect why([mondays, "{second_monday} | DTSTART:20270208T150000Z"], "20270208").is_empty()
  expect why(["{mondays} | STATUS:CANCELLED"], "20270208") is [:series_canceled]
}

test "an excluded occurrence explains each day that it would have covered" {
  expect why(["{mondays} | DURATION:P2D | EXDATE:20270208"], "20270210") is [:excluded(_)]
}

test "an event with no rule is missing because it doesn't repeat" {
  expect why([each("DTSTART:20270201", second_monday)], "20270202") is [:not_repeating]
}

test "BYSETPOS passes over a date that fits the other parts" {
  last_workday = "DTSTART:20270129 | RRULE:FREQ=MONTHLY;BYDAY=MO,TU,WE,TH,FR;BYSETPOS=-1"
  expect why([last_workday], "20270225") is [:not_picked(_, _)]
}

test "a rule is judged by the date in its own zone" {
  evenings = "DTSTART;TZID=America/New_York:20270201T200000 | RRULE:FREQ=WEEKLY"
  expect why([evenings], "20270209").is_empty()
  expect why([evenings], "20270208") is [:mismatch(_, date, :weekday)]
    and date == date_of("20270207")
}

test "the date in a rule's own zone goes by its time of day, and not by the first start's" {
  evenings = "DTSTART;TZID=America/New_York:20270201T090000 | RRULE:FREQ=WEEKLY;BYHOUR=20"
  expect why([evenings], "20270210") is [:mismatch(_, date, :weekday)]
    and date == date_of("20270209")
}

test "a daily series can miss a day of 23 hours" {
  expect why(["DTSTART:20270301T223000Z | RRULE:FREQ=DAILY"], "20270328")
    == [:other_day(utc("20270327T223000"))]
}
