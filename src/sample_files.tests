// Pieces of calendar files that several modules' tests read, and short ways to check the result.
import zone
import ./calendar { Calendar }
import ./samples { year_2027 }
import ./times { Span }

pub const weekly = "UID:a | SUMMARY:Sync | DTSTART:20270201T090000Z | RRULE:FREQ=WEEKLY;COUNT=2"
pub const moved = "UID:a | RECURRENCE-ID:20270208T090000Z | DTSTART:20270209T090000Z"

pub fn observance(name: Str, start: Str, from: Str, to: Str) -> Text {
  "BEGIN:{name}\nDTSTART:{start}T030000\nTZOFFSETFROM:{from}\nTZOFFSETTO:{to}\nEND:{name}\n"
}

// A whole VCALENDAR, with one event at 03:00 in a zone "Custom" that has this offset.
pub fn invitation(offset: Str, date: Str) -> Text {
  observance = "DTSTART:19700101T000000\nTZOFFSETFROM:{offset}\nTZOFFSETTO:{offset}"
  "BEGIN:VCALENDAR\nBEGIN:VEVENT\nDTSTART;TZID=Custom:{date}T030000\nEND:VEVENT\nBEGIN:VTIMEZONE\n"
    + "TZID:Custom\nBEGIN:STANDARD\n{observance}\nEND:STANDARD\nEND:VTIMEZONE\nEND:VCALENDAR\n"
}

// Puts these bytes in place of the "?"s in a file.
pub fn with_bytes(text: Str, pieces: [List<u8>]) -> List<u8> {
  var bytes = List<u8>(), used = 0
  for byte in text.bytes {
    if byte != '?' {
      bytes.push(byte)
    } else {
      bytes.extend(pieces[used])
      used += 1
    }
  }

  bytes
}

// The dates in 2027 on which anything starts, in UTC, as in "0201 0208".
pub fn start_days(calendar: Calendar) -> Text {
  calendar.series
    .flat_map(series => series.occurrences(year_2027()))
    .map(found => zone.format("%m%d", found.span.start))
    .sorted()
    .join(" ")
}

// One series' occurrences in 2027.
pub fn spans_of(calendar: Calendar, uid: Str) -> List<Span> {
  calendar.series
    .filter(series => series.uid == uid)
    .flat_map(series => series.occurrences(year_2027()))
    .map(found => found.span)
}
