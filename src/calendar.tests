import tzdata
import ./sample_files { moved, observance, spans_of, start_days, weekly, with_bytes }
import ./samples { calendar_of, ics, parse_for_berlin }

test "events with no UID are separate" {
  expect start_days(calendar_of(["DTSTART:20270201T090000Z", "DTSTART:20270202T090000Z"]))
    == "0201 0202"
}

test "a series with a bad entry is reported and left out, and the others stay" {
  bad = each("{moved} | DTEND:soon", "{moved} | oops", "UID:a | DTSTART:20270601T090000Z")
  calendar = calendar_of([weekly, bad, "UID:b | DTSTART:20270301T090000Z"])
  expect start_days(calendar) == "0301"
  expect calendar.unreadable.map(left_out => left_out.title()) == ["Sync"]
}

test "an alarm's properties aren't the event's" {
  alarm = "BEGIN:VALARM | SUMMARY:Ring | DURATION:-PT5M | END:VALARM"
  expect calendar_of(["{alarm} | {weekly}"]).series[0].master?.details.title == "Sync"
}

test "Müller's and Möller's events are both listed, in a Latin-1 file" {
  text = ics([
    "UID:M?ller | DTSTART:20270201T090000Z | DTSTAMP:20260101T000000Z",
    "UID:M?ller | DTSTART:20270202T090000Z | DTSTAMP:20260101T000001Z",
  ])
  expect start_days(parse_for_berlin(with_bytes(text, [[0xFC], [0xF6]]))) == "0201 0202"
}

test "UIDs and zones' names are told apart by any byte that isn't ASCII" (first: u8, second: u8) {
  (a, b) = (first | 0x80, second | 0x80)
  if a == b { return }

  definitions = ["+0100", "+0900"].map(offset => {
    "BEGIN:VTIMEZONE\nTZID:?\n{observance("STANDARD", "19700101", offset, offset)}END:VTIMEZONE\n"
  })

  text = ics(["UID:? | DTSTART;TZID=?:20270205T030000", "UID:? | DTSTART;TZID=?:20270215T030000"])
    .replace("END:VCALENDAR", "{definitions.join("")}END:VCALENDAR")
  input = with_bytes(text, [[a], [a], [b], [b], [a], [b]])
  expect start_days(parse_for_berlin(input)) == "0205 0214"
}

test "an all-day series ends on the date that its UNTIL gives, on either side of Greenwich" {
  (name, until) = each(("America/New_York", "20270203T000000Z"), ("Asia/Tokyo", "20270203T235959Z"))
  text = ics(["UID:a | DTSTART;VALUE=DATE:20270201 | RRULE:FREQ=DAILY;UNTIL={until}"])
  viewer = tzdata.load(name) else panic("it's in the database")
  expect spans_of(Calendar.parse(text, Frozen.of(viewer)), "a").size == 3
}
