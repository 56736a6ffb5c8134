import tzdata
import ./rule { Rule }
import ./samples { berlin, date_of, utc, wall_of }

fn in_berlin(start: Str, rule: Str, length: Length = Length { exact: 1h }) -> Schedule {
  first = wall_of(start)
  patterns: List<Pattern> = [Pattern.new(Rule.parse("FREQ={rule}"), first)]
  Schedule { home: Frozen.of(berlin()), first, length, patterns }
}

fn Schedule.starts(self, from: Str, to: Str) -> List<Moment> {
  @spans(Span.of_dates(berlin(), date_of(from), date_of(to))).map(span => span.start)
}

test "a series keeps its local time when the clocks change" {
  expect in_berlin("20200106T090000", "WEEKLY").starts("20270322", "20270329")
    == [utc("20270322T080000"), utc("20270329T070000")]
}

test "a time that the clocks skip happens after the jump, and counts" {
  expect in_berlin("20270327T023000", "DAILY;COUNT=3").starts("20270301", "20270430")
    == [utc("20270327T013000"), utc("20270328T013000"), utc("20270329T003000")]
}

test "UNTIL includes its own time, in each of its forms" {
  until = each("20270103", "20270103T090000", "20270103T080000Z", "20270104T075959Z")
  expect in_berlin("20270101T090000", "DAILY;UNTIL={until}").starts("20270103", "20270131")
    == [utc("20270103T080000")]
}

test "an UNTIL in UTC may let in the next local date" {
  expect in_berlin("20270101T003000", "DAILY;UNTIL=20270102T233000Z").starts("20270103", "20270131")
    == [utc("20270102T233000")]
}

test "an occurrence that began long before the period is in it while it lasts" {
  length = each(Length { days: 40 }, Length { exact: 24h * 40 })
  schedule = in_berlin("20200101T000000", "YEARLY", length)
  expect schedule.starts("20270209", "20270209") == [utc("20261231T230000")]
  expect schedule.starts("20270210", "20270210").is_empty()
}

test "extra dates don't use up the count, and don't double an occurrence" {
  var schedule = in_berlin("20270102T090000", "DAILY;COUNT=2")
  schedule.extras =
    [utc("20270103T080000"), utc("20270101T080000")].map(start => Span { start, end: start + 1h })
  expect schedule.starts("20270101", "20270131")
    == [utc("20270101T080000"), utc("20270102T080000"), utc("20270103T080000")]
}

// The proof that no span is missed assumes this.
test "each zone in the database is less than a day off UTC" {
  for name in tzdata.names() {
    home = tzdata.load(name) else panic("it's listed")
    for wall in [wall_of("00000101"), wall_of("99991231T235959")] {
      expect -24h < instant(home, wall) - wall.date.at(wall.time) < 24h
    }

    var at = utc("00000101")
    while at < utc("21000101") {
      expect home.offset_at(at).seconds.abs() < 86_400
      at = home.next_change(at) else break
    }
  }
}
