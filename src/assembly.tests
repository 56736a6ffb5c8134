import ./calendar { Calendar }
import ./sample_files { moved, observance, spans_of, start_days, weekly }
import ./samples { calendar_of, ics, parse_for_berlin, utc, year_2027 }

test "an edit finds its master, whichever comes first, and copies count once" {
  expect start_days(calendar_of([weekly, moved])) == "0201 0209"
  expect start_days(calendar_of([moved, weekly, moved, weekly])) == "0201 0209"
}

test "a moved occurrence that's named by its date appears once, whatever its time of day" {
  extra = "UID:a | DTSTART:20270201T090000Z | RDATE:20270208T130000Z"
  by_date = "UID:a | RECURRENCE-ID;VALUE=DATE:20270208 | DTSTART:20270209T130000Z"
  expect start_days(calendar_of([extra, by_date])) == "0201 0209"
}

test "a moved all-day occurrence that's named by its start in UTC appears once" {
  duty = "UID:a | DTSTART;VALUE=DATE:20270201 | RRULE:FREQ=WEEKLY;COUNT=2"
  by_instant = "UID:a | RECURRENCE-ID:20270207T230000Z | DTSTART;VALUE=DATE:20270209"
  expect spans_of(calendar_of([duty, by_instant]), "a").map(span => span.start).sorted()
    == [utc("20270131T230000"), utc("20270208T230000")]
}

test "a moved occurrence that's named by its date appears once, if the clocks show its time twice" {
  extra = "UID:a | DTSTART;TZID=Europe/Berlin:20271001T090000 | RDATE:20271031T013000Z"
  by_date = "UID:a | RECURRENCE-ID;VALUE=DATE:20271031 | DTSTART:20271020T090000"
  expect start_days(calendar_of([extra, by_date])) == "1001 1020"
}

test "an edit may name a date that ends before it begins, in a zone that jumps by over a day" {
  jump = observance("STANDARD", "20270207", "-2000", "+2000")
  text = ics([
    "UID:a | DTSTART;TZID=Odd:20270201T090000 | RDATE:20270208T120000Z",
    "UID:a | RECURRENCE-ID:20270208 | DTSTART:20270301T090000Z",
  ]).replace("END:VCALENDAR", "BEGIN:VTIMEZONE\nTZID:Odd\n{jump}END:VTIMEZONE\nEND:VCALENDAR")
  expect start_days(parse_for_berlin(text)) == "0202 0208 0301"
}

// Says which of three people attend each of the first series' occurrences, in order.
fn Calendar.attendance(self) -> List<Text> {
  @series[0].occurrences(year_2027())
    .sorted_by(found => found.span.start)
    .map(found => ["ann", "bob", "cy"].filter(it => found.details.people.includes(it)).join(" "))
}

const bob_declines = "ATTENDEE;PARTSTAT=DECLINED:bob"

test "an edit has its series' people and their answers, unless it names its own" {
  master = "{weekly} | ORGANIZER:ann | {bob_declines}"
  expect calendar_of([master, "{moved} | ATTENDEE:"]).attendance() == ["ann", "ann"]
  expect calendar_of([master, "{moved} | ORGANIZER:bob"]).attendance() == ["ann", "bob"]
  expect calendar_of([master, "{moved} | {bob_declines}"]).attendance() == ["ann", ""]
  expect calendar_of([weekly, "{moved} | ATTENDEE:cy"]).attendance() == ["ann bob cy", "cy"]
  expect calendar_of([moved]).attendance() == ["ann bob cy"]
}

test "versions that tie pool their people first, and losing ones add nobody" {
  (one, other, expected) = each(
    ("ATTENDEE:ann", "ATTENDEE:bob", "ann bob"),
    ("ATTENDEE:ann", "LOCATION:Room 4", "ann"),
    ("ORGANIZER:bob", bob_declines, ""),
    ("ATTENDEE:bob", bob_declines, "bob"),
    ("ATTENDEE:ann | SEQUENCE:1", "ATTENDEE:bob", "ann"),
  )
  (a, b) = each((one, other), (other, one))
  expect calendar_of(["{weekly} | {a}", moved, "{weekly} | {b}"]).attendance()
    == [expected, expected]
  expect calendar_of(["{weekly} | ATTENDEE:cy", "{moved} | {a}", "{moved} | {b}"]).attendance()
    == ["cy", expected]
}
