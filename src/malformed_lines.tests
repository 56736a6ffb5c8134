// Which malformed lines are ignored, and which leave a series out.
import ./sample_files { invitation, moved, start_days, weekly, with_bytes }
import ./samples { calendar_of, ics, parameter_texts, parse_for_berlin }

const unused_names: List<Text> = [
  "ATTENDEE", "organizer", "DESCRIPTION", "X-ALT-DESC", "X-DTSTART", "DTSTART2", "item1.X_URL",
]

// Each of these can change what's on the agenda.
const needed_names: List<Text> = [
  "BEGIN", "END", "UID", "RECURRENCE-ID", "SEQUENCE", "LAST-MODIFIED", "DTSTAMP", "SUMMARY",
  "LOCATION", "STATUS", "TRANSP", "DTSTART", "DTEND", "DURATION", "RRULE", "RDATE", "EXDATE",
  "EXRULE", "exdate",
]

test "an unused line's parameters, however written, never lose an event" {
  name = each(unused_names)
  for text in parameter_texts(["a", "=", ";", ":", "\""]) {
    calendar = calendar_of(["{name};{text} | {weekly}", "{moved} | {name};{text}"])
    expect calendar.unreadable.is_empty() and start_days(calendar) == "0201 0209"
  }
}

test "no bytes in a guest's parameters lose the event" (bytes: List<u8>) {
  input = with_bytes(ics(["{weekly} | ATTENDEE;?"]), [bytes.filter(byte => byte != '\n')])
  expect start_days(parse_for_berlin(input)) == "0201 0208"
}

test "a malformed line that may be needed leaves its series out, even after one that's ignored" {
  others: List<Text> = ["ATTENDEE", "Doe, John;x:y", ";x:y", "\"ATTENDEE\";x:y", "ATTENDEE ;x:y"]
  bad = each(needed_names.map(name => "{name};TZID:20270208T090000") + others)
  for entries in [
    ["{weekly} | ATTENDEE;x | {bad}", copy moved],
    ["{moved} | ATTENDEE;x | {bad}", copy weekly],
  ] {
    calendar = calendar_of([entries[0], entries[1]])
    expect calendar.series.is_empty()
    expect calendar.unreadable is [left_out]
      and ics([entries[0]]).lines()[left_out.problem.line - 1] == bad
  }
}

test "in a time zone, any malformed line makes its events unreadable" {
  text = invitation("+0100", "20270205").replace("END:STANDARD", "TZNAME;x\nEND:STANDARD")
  expect parse_for_berlin(text).unreadable.size == 1
}
