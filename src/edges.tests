import ./ical { Problem }
import ./sample_files { moved, observance, spans_of, start_days, weekly }
import ./samples { calendar_of, ics, parse_for_berlin }

test "an event whose BEGIN and END are both damaged isn't left out silently" {
  text = ics([weekly]).replace(":VEVENT", " VEVENT")
  expect parse_for_berlin(text) fails Problem { line: 5, .. }
}

test "whichever BEGIN and END lines are lost, each series is right, or reported" {
  definition = "BEGIN:VTIMEZONE\nTZID:Custom\n"
    + observance("STANDARD", "20261025", "+0200", "+0100")
    + observance("DAYLIGHT", "20270328", "+0100", "+0200")
    + "END:VTIMEZONE\n"
  summer = "UID:b | DTSTART;TZID=Custom:20270701T090000"
  text = ics([weekly, moved, summer]).replace("END:VCALENDAR", "{definition}END:VCALENDAR")
  whole = parse_for_berlin(text)

  edges = text.count("BEGIN:") + text.count("END:")
  is_garbled = each(false, true)
  for lost in 0..1 << edges {
    var damaged = "", bits = lost
    for line in text.lines() {
      is_edge = line.starts_with("BEGIN:") or line.starts_with("END:")
      if not is_edge or bits % 2 == 0 {
        damaged.add("{line}\n")
      } else if is_garbled {
        damaged.add("{line.replace(":", " ")}\n")
      }

      if is_edge { bits /= 2 }
    }

    calendar = parse_for_berlin(damaged) catch _ { continue }
    for uid in ["a", "b"] {
      expect calendar.unreadable.any(left_out => left_out.uid == uid)
        or spans_of(calendar, uid) == spans_of(whole, uid)
    }
  }
}

// Entries of each kind, for two events. Most of them have no DTSTART.
fn entry_kinds() -> List<Text> {
  ["a", "b"].flat_map(uid => {
    id = "UID:{uid} | RECURRENCE-ID:20270208T090000Z"
    kinds: List<Text> = [
      "{weekly.replace("UID:a", "UID:{uid}")} | STATUS:CONFIRMED",
      "{id} | DTSTART:20270209T090000Z",
      "{id} | SUMMARY:Retro",
      "{id} | STATUS:CANCELLED",
      "SEQUENCE:1 | status:Cancelled | UID:{uid}",
    ]
    kinds
  })
}

test "any two kinds of entry that run together have the file refused, at the second UID" {
  for first in entry_kinds() {
    for second in entry_kinds() {
      lines = ics(["{first} | {second}"]).lines()
      at = lines.find_last_where(line => line.starts_with("UID:")) else panic("each has one")
      expect calendar_of(["{first} | {second}"]) fails Problem { line, .. } and line == at + 1
    }
  }
}

test "any kind of edit that's outside a VEVENT has the file refused" {
  stray = each(entry_kinds().filter(entry => entry.contains("RECURRENCE-ID")))
  edge = each("BEGIN:VEVENT", "END:VCALENDAR")
  text = ics([weekly]).replace(edge, "{stray.replace(" | ", "\n")}\n{edge}")
  expect parse_for_berlin(text) fails Problem { .. }
}

test "a UID may be repeated in a live main entry, but not contradicted" {
  again = each("UID:a", "uid;X-A=b: a", "UID:a | UID:a", "BEGIN:VALARM | UID:b | END:VALARM")
  expect start_days(calendar_of(["{weekly} | {again} | STATUS:CONFIRMED", moved])) == "0201 0209"
  expect calendar_of([
    "{weekly} | {each("UID:b", "UID:A", "UID:", "UID:a | UID:b")}",
  ]) fails Problem { line: 7, .. }
}
