import tzdata
import ./samples { calendar_of, ics, parameter_texts, parse_for_berlin, sent_as, utc, year_2027 }
import ./times

fn Calendar.starts(self) -> Text {
  @series
    .flat_map(series => series.occurrences(year_2027()))
    .map(found => zone.format("%m%d", found.span.start))
    .sorted()
    .join(" ")
}

const weekly = "UID:a | SUMMARY:Sync | DTSTART:20270201T090000Z | RRULE:FREQ=WEEKLY;COUNT=2"
const moved = "UID:a | RECURRENCE-ID:20270208T090000Z | DTSTART:20270209T090000Z"

test "an edit finds its master, whichever comes first, and copies count once" {
  expect calendar_of([weekly, moved]).starts() == "0201 0209"
  expect calendar_of([moved, weekly, moved, weekly]).starts() == "0201 0209"
}

test "an occurrence that was moved twice is at its latest time, however its start is written" {
  newer = each("SEQUENCE:1", "DTSTAMP:20270101T000000Z")
  again =
    "UID:a | RECURRENCE-ID;TZID=Asia/Tokyo:20270208T180000 | DTSTART:20270210T090000Z | {newer}"
  expect calendar_of([weekly, moved, again]).starts() == "0201 0210"
  expect calendar_of([weekly, again, moved]).starts() == "0201 0210"
}

test "events with no UID are separate" {
  expect calendar_of(["DTSTART:20270201T090000Z", "DTSTART:20270202T090000Z"]).starts()
    == "0201 0202"
}

test "a series with a bad entry is reported and left out, and the others stay" {
  bad = each("{moved} | DTEND:soon", "{moved} | oops", "UID:a | DTSTART:20270601T090000Z")
  calendar = calendar_of([weekly, bad, "UID:b | DTSTART:20270301T090000Z"])
  expect calendar.starts() == "0301"
  expect calendar.unreadable.map(left_out => left_out.title()) == ["Sync"]
}

test "two meetings at one time that share a UID aren't silently merged" {
  expect calendar_of([weekly, weekly.replace("Sync", "Review")]).unreadable.size == 1
}

test "an alarm's properties aren't the event's" {
  alarm = "BEGIN:VALARM | SUMMARY:Ring | DURATION:-PT5M | END:VALARM"
  expect calendar_of(["{alarm} | {weekly}"]).series[0].master?.details.title == "Sync"
}

fn invitation(offset: Str, date: Str) -> Text {
  observance = "DTSTART:19700101T000000\nTZOFFSETFROM:{offset}\nTZOFFSETTO:{offset}"
  "BEGIN:VCALENDAR\nBEGIN:VEVENT\nDTSTART;TZID=Custom:{date}T030000\nEND:VEVENT\nBEGIN:VTIMEZONE\n"
    + "TZID:Custom\nBEGIN:STANDARD\n{observance}\nEND:STANDARD\nEND:VTIMEZONE\nEND:VCALENDAR\n"
}

test "joined files may give one name to different zones" {
  joined = invitation("+0100", "20270205")
    + invitation("+0900", "20270215")
    + invitation("+0100", "20270225")
  expect parse_for_berlin(joined).starts() == "0205 0214 0225"
}

test "a damaged copy of a zone loses only its own calendar's events, whichever comes first" {
  sound = invitation("+0100", "20270205")
  damaged = invitation("+0100", "20270215").replace("END:STANDARD", "oops\nEND:STANDARD")
  calendar = parse_for_berlin(each(sound + damaged, damaged + sound))
  expect calendar.starts() == "0205" and calendar.unreadable.size == 1
}

test "an event whose BEGIN and END are both damaged isn't left out silently" {
  text = ics([weekly]).replace(":VEVENT", " VEVENT")
  expect parse_for_berlin(text) fails Problem { line: 5, .. }
}

fn observance(name: Str, start: Str, from: Str, to: Str) -> Text {
  "BEGIN:{name}\nDTSTART:{start}T030000\nTZOFFSETFROM:{from}\nTZOFFSETTO:{to}\nEND:{name}\n"
}

fn Calendar.year_of(self, uid: Str) -> List<times.Span> {
  @series
    .filter(series => series.uid == uid)
    .flat_map(series => series.occurrences(year_2027()))
    .map(found => found.span)
}

test "whichever BEGIN and END lines are lost, each series is right, or reported" {
  definition = "BEGIN:VTIMEZONE\nTZID:Custom\n"
    + observance("STANDARD", "20261025", "+0200", "+0100")
    + observance("DAYLIGHT", "20270328", "+0100", "+0200")
    + "END:VTIMEZONE\n"
  summer = "UID:b | DTSTART;TZID=Custom:20270701T090000"
  text = ics([weekly, moved, summer]).replace("END:VCALENDAR", "{definition}END:VCALENDAR")
  whole = parse_for_berlin(text)

  edges = text.count("BEGIN:") + text.count("END:")
  is_garbled = each(false, true)
  for lost in 0..1 << edges {
    var damaged = "", bits = lost
    for line in text.lines() {
      is_edge = line.starts_with("BEGIN:") or line.starts_with("END:")
      if not is_edge or bits % 2 == 0 {
        damaged.add("{line}\n")
      } else if is_garbled {
        damaged.add("{line.replace(":", " ")}\n")
      }

      if is_edge { bits /= 2 }
    }

    calendar = parse_for_berlin(damaged) catch _ { continue }
    for uid in ["a", "b"] {
      expect calendar.unreadable.any(left_out => left_out.uid == uid)
        or calendar.year_of(uid) == whole.year_of(uid)
    }
  }
}

// Entries of each kind, for two events. Most of them have no DTSTART.
fn entry_kinds() -> List<Text> {
  ["a", "b"].flat_map(uid => {
    id = "UID:{uid} | RECURRENCE-ID:20270208T090000Z"
    kinds: List<Text> = [
      "{weekly.replace("UID:a", "UID:{uid}")} | STATUS:CONFIRMED",
      "{id} | DTSTART:20270209T090000Z",
      "{id} | SUMMARY:Retro",
      "{id} | STATUS:CANCELLED",
      "SEQUENCE:1 | status:Cancelled | UID:{uid}",
    ]
    kinds
  })
}

test "any two kinds of entry that run together have the file refused, at the second UID" {
  for first in entry_kinds() {
    for second in entry_kinds() {
      lines = ics(["{first} | {second}"]).lines()
      at = lines.find_last_where(line => line.starts_with("UID:")) else panic("each has one")
      expect calendar_of(["{first} | {second}"]) fails Problem { line, .. } and line == at + 1
    }
  }
}

test "any kind of edit that's outside a VEVENT has the file refused" {
  stray = each(entry_kinds().filter(entry => entry.contains("RECURRENCE-ID")))
  edge = each("BEGIN:VEVENT", "END:VCALENDAR")
  text = ics([weekly]).replace(edge, "{stray.replace(" | ", "\n")}\n{edge}")
  expect parse_for_berlin(text) fails Problem { .. }
}

test "a UID may be repeated in a live main entry, but not contradicted" {
  again = each("UID:a", "uid;X-A=b: a", "UID:a | UID:a", "BEGIN:VALARM | UID:b | END:VALARM")
  expect calendar_of(["{weekly} | {again} | STATUS:CONFIRMED", moved]).starts() == "0201 0209"
  expect calendar_of([
    "{weekly} | {each("UID:b", "UID:A", "UID:", "UID:a | UID:b")}",
  ]) fails Problem { line: 7, .. }
}

test "two copies of a series that only differ in how they're written are one series" {
  again = each("{weekly} | STATUS:CONFIRMED", weekly.replace("WEEKLY", "WEEKLY;INTERVAL=1"))
  expect calendar_of([weekly, again]).starts() == "0201 0208"
}

test "two copies that are written alike, but in different zones, aren't silently merged" {
  joined = invitation("+0100", "20270205") + invitation("+0900", "20270205")
  calendar = parse_for_berlin(joined.replace("BEGIN:VEVENT", "BEGIN:VEVENT\nUID:a"))
  expect calendar.unreadable.size == 1
}

test "a meeting can clash if either of two copies is busy" {
  expect calendar_of(["{weekly} | TRANSP:TRANSPARENT", weekly]).series[0].details().is_busy
}

const at_nine = "DTSTART;TZID=Europe/Berlin:20270201T090000"
const one_hour = "{at_nine} | DURATION:PT1H"
const mondays = "{one_hour} | RRULE:FREQ=WEEKLY"

// Each row has ways to write one entry, and no two rows give the same meetings.
const spellings: List<List<Text>> = [
  [
    one_hour,
    "DTSTART:20270201T080000Z | DTEND:20270201T090000Z",
    "{one_hour} | STATUS:CONFIRMED",
    "{one_hour} | TRANSP:TRANSPARENT",
    "{one_hour} | LOCATION:Room 4",
  ],
  ["{at_nine} | DURATION:PT2H"],
  ["{one_hour} | STATUS:CANCELLED", "{one_hour} | status:cancelled"],
  ["{one_hour} | SUMMARY:A\\, B", "{one_hour} | SUMMARY:A, B"],
  ["DTSTART:20270201", "DTSTART;VALUE=DATE:20270201 | DTEND;VALUE=DATE:20270202"],
  ["DTSTART:20270201T000000 | DURATION:P1D"],
]

// These only mean something in a master.
const series_spellings: List<List<Text>> = [
  [
    mondays,
    "{one_hour} | RRULE:BYDAY=MO;INTERVAL=1;FREQ=WEEKLY",
    mondays.replace("Europe/Berlin", "Europe/Paris"),
  ],
  [mondays.replace("Europe/Berlin", "Africa/Lagos")],  // It's only an hour apart in summer.
  ["{mondays};BYDAY=MO,FR", "{mondays};BYDAY=FR,MO"],
  ["{mondays};COUNT=2"],
  ["{mondays} | RRULE:FREQ=MONTHLY", "{one_hour} | RRULE:FREQ=MONTHLY | RRULE:FREQ=WEEKLY"],
  ["{mondays} | EXDATE:20270208,20270215", "{mondays} | EXDATE:20270215 | EXDATE:20270208"],
  ["{mondays} | EXDATE:20270208T090000", "{mondays} | EXDATE:20270208T080000Z"],
  ["{mondays} | RDATE:20270203,20270204", "{mondays} | RDATE:20270204T080000Z,20270203"],
  ["{at_nine} | DURATION:P1D | RRULE:FREQ=DAILY"],
  ["{at_nine} | DURATION:PT24H | RRULE:FREQ=DAILY"],
]

test "two versions with one revision are merged just when they give the same meetings" {
  is_edit = each(false, true)
  id = if is_edit { "UID:a | RECURRENCE-ID:20270101T090000Z" } else { "UID:a" }
  rows = if is_edit { spellings } else { spellings + series_spellings }
  for row in rows {
    for other_row in rows {
      for a in row {
        for b in other_row {
          (first, second) = (calendar_of(["{id} | {a}"]), calendar_of(["{id} | {b}"]))
          both = calendar_of(["{id} | {a}", "{id} | {b}"])
          expect both.unreadable.is_empty() == (row == other_row)
          if row != other_row { continue }

          expect both.year_of("a") == first.year_of("a")
            and both.year_of("a") == second.year_of("a")
          details = [first, second].map(calendar => calendar.series[0].details())
          expect both.series[0].details().is_busy == details.any(it => it.is_busy)
          expect both.series[0].details().location == details.filter_map(it => it.location).first()
        }
      }
    }
  }
}

test "a revision that's oddly written doesn't make the older version win" {
  earlier = "UID:a | DTSTART:20270201T090000Z | SEQUENCE:1 | DTSTAMP:20260101T000000Z"
  later = "UID:a | DTSTART:20270202T090000Z"
  expect calendar_of([earlier, "{later} | SEQUENCE:1 | DTSTAMP:2026-06-01T00:00:00Z"]).starts()
    == "0202"
  expect calendar_of([earlier, "{later} | SEQUENCE:2.0"]).unreadable.size == 1
}

// A way to write a revision, and whether the program has to be able to read it.
data Revision { lines: Text, is_readable: Bool }

fn revisions(sequence: Int, month: Int) -> List<Revision> {
  var found = List<Revision>()
  for s, number in ["{sequence}", "+0{sequence}", "{sequence}.0"] {
    stamps = [
      "20260{month}01T000000Z",
      "20260{month}01t000000z",
      "2026-0{month}-01T00:00:00Z",
      "01.0{month}.2026",
    ]
    for t, stamp in stamps {
      for name in ["DTSTAMP", "LAST-MODIFIED"] {
        found.push(Revision {
          lines: "SEQUENCE:{number} | {name}:{stamp}",
          is_readable: s < 2 and t < 3,
        })
      }
    }
  }

  found
}

test "however two revisions are written, the older version never wins" {
  newer_ones = each(revisions(9, month: 6), revisions(10, month: 1))
  for older in revisions(9, month: 3) {
    for newer in newer_ones {
      stale = "UID:a | DTSTART:20270201T090000Z | {older.lines}"
      calendar = calendar_of([stale, "UID:a | DTSTART:20270202T090000Z | {newer.lines}"])
      if calendar.unreadable.is_empty() {
        expect calendar.starts() == "0202"
      } else {
        expect not (older.is_readable and newer.is_readable)
      }

      // With no other version to choose from, a revision doesn't matter.
      expect calendar_of([stale, stale]).starts() == "0201"
    }
  }
}

// Puts these bytes in place of the "?"s in a file.
fn with_bytes(text: Str, pieces: [List<u8>]) -> List<u8> {
  var bytes = List<u8>(), used = 0
  for byte in text.bytes {
    if byte != '?' {
      bytes.push(byte)
    } else {
      bytes.extend(pieces[used])
      used += 1
    }
  }

  bytes
}

test "Müller's and Möller's events are both listed, in a Latin-1 file" {
  text = ics([
    "UID:M?ller | DTSTART:20270201T090000Z | DTSTAMP:20260101T000000Z",
    "UID:M?ller | DTSTART:20270202T090000Z | DTSTAMP:20260101T000001Z",
  ])
  expect parse_for_berlin(with_bytes(text, [[0xFC], [0xF6]])).starts() == "0201 0202"
}

test "UIDs and zones' names are told apart by any byte that isn't ASCII" (first: u8, second: u8) {
  (a, b) = (first | 0x80, second | 0x80)
  if a == b { return }

  definitions = ["+0100", "+0900"].map(offset => {
    "BEGIN:VTIMEZONE\nTZID:?\n{observance("STANDARD", "19700101", offset, offset)}END:VTIMEZONE\n"
  })

  text = ics(["UID:? | DTSTART;TZID=?:20270205T030000", "UID:? | DTSTART;TZID=?:20270215T030000"])
    .replace("END:VCALENDAR", "{definitions.join("")}END:VCALENDAR")
  input = with_bytes(text, [[a], [a], [b], [b], [a], [b]])
  expect parse_for_berlin(input).starts() == "0205 0214"
}

test "a moved occurrence that's named by its date appears once, whatever its time of day" {
  extra = "UID:a | DTSTART:20270201T090000Z | RDATE:20270208T130000Z"
  by_date = "UID:a | RECURRENCE-ID;VALUE=DATE:20270208 | DTSTART:20270209T130000Z"
  expect calendar_of([extra, by_date]).starts() == "0201 0209"
}

test "a moved all-day occurrence that's named by its start in UTC appears once" {
  duty = "UID:a | DTSTART;VALUE=DATE:20270201 | RRULE:FREQ=WEEKLY;COUNT=2"
  by_instant = "UID:a | RECURRENCE-ID:20270207T230000Z | DTSTART;VALUE=DATE:20270209"
  expect calendar_of([duty, by_instant]).year_of("a").map(span => span.start).sorted()
    == [utc("20270131T230000"), utc("20270208T230000")]
}

test "a moved occurrence that's named by its date appears once, if the clocks show its time twice" {
  extra = "UID:a | DTSTART;TZID=Europe/Berlin:20271001T090000 | RDATE:20271031T013000Z"
  by_date = "UID:a | RECURRENCE-ID;VALUE=DATE:20271031 | DTSTART:20271020T090000"
  expect calendar_of([extra, by_date]).starts() == "1001 1020"
}

test "an all-day series ends on the date that its UNTIL gives, on either side of Greenwich" {
  (name, until) = each(("America/New_York", "20270203T000000Z"), ("Asia/Tokyo", "20270203T235959Z"))
  text = ics(["UID:a | DTSTART;VALUE=DATE:20270201 | RRULE:FREQ=DAILY;UNTIL={until}"])
  viewer = tzdata.load(name) else panic("it's in the database")
  expect Calendar.parse(text, Frozen.of(viewer)).year_of("a").size == 3
}

test "a losing version goes quietly if it's like any of those that tie for latest" {
  tied =
    ["A | DTSTART:20270201", "B | DTSTART:20270202"].map(it => "UID:a | SEQUENCE:1 | SUMMARY:{it}")
  (loser, titles) = each(
    ("B | DTSTART:20270203", "A"),
    ("C | DTSTART:20270202", "A"),
    ("C | DTSTART:20270203", "C A"),
  )
  calendar = calendar_of([tied[0], tied[1], "UID:a | SUMMARY:{loser}"])
  expect calendar.unreadable.map(left_out => left_out.title()).join(" ") == titles
}

test "an older version of an edit goes quietly, whatever its title and start" {
  again = "UID:a | RECURRENCE-ID:20270208T090000Z | DTSTART:20270210 | SUMMARY:Party | SEQUENCE:1"
  expect calendar_of([weekly, moved, again]).unreadable.is_empty()
}

const unused_names: List<Text> = [
  "ATTENDEE", "organizer", "DESCRIPTION", "X-ALT-DESC", "X-DTSTART", "DTSTART2", "item1.X_URL",
]

// Each of these can change what's on the agenda.
const needed_names: List<Text> = [
  "BEGIN", "END", "UID", "RECURRENCE-ID", "SEQUENCE", "LAST-MODIFIED", "DTSTAMP", "SUMMARY",
  "LOCATION", "STATUS", "TRANSP", "DTSTART", "DTEND", "DURATION", "RRULE", "RDATE", "EXDATE",
  "EXRULE", "exdate",
]

test "an unused line's parameters, however written, never lose an event" {
  name = each(unused_names)
  for text in parameter_texts(["a", "=", ";", ":", "\""]) {
    calendar = calendar_of(["{name};{text} | {weekly}", "{moved} | {name};{text}"])
    expect calendar.unreadable.is_empty() and calendar.starts() == "0201 0209"
  }
}

test "no bytes in a guest's parameters lose the event" (bytes: List<u8>) {
  input = with_bytes(ics(["{weekly} | ATTENDEE;?"]), [bytes.filter(byte => byte != '\n')])
  expect parse_for_berlin(input).starts() == "0201 0208"
}

test "a malformed line that may be needed leaves its series out, even after one that's ignored" {
  others: List<Text> = ["ATTENDEE", "Doe, John;x:y", ";x:y", "\"ATTENDEE\";x:y", "ATTENDEE ;x:y"]
  bad = each(needed_names.map(name => "{name};TZID:20270208T090000") + others)
  for entries in [
    ["{weekly} | ATTENDEE;x | {bad}", copy moved],
    ["{moved} | ATTENDEE;x | {bad}", copy weekly],
  ] {
    calendar = calendar_of([entries[0], entries[1]])
    expect calendar.series.is_empty()
    expect calendar.unreadable is [left_out]
      and ics([entries[0]]).lines()[left_out.problem.line - 1] == bad
  }
}

test "in a time zone, any malformed line makes its events unreadable" {
  text = invitation("+0100", "20270205").replace("END:STANDARD", "TZNAME;x\nEND:STANDARD")
  expect parse_for_berlin(text).unreadable.size == 1
}

test "an edit may name a date that ends before it begins, in a zone that jumps by over a day" {
  jump = observance("STANDARD", "20270207", "-2000", "+2000")
  text = ics([
    "UID:a | DTSTART;TZID=Odd:20270201T090000 | RDATE:20270208T120000Z",
    "UID:a | RECURRENCE-ID:20270208 | DTSTART:20270301T090000Z",
  ]).replace("END:VCALENDAR", "BEGIN:VTIMEZONE\nTZID:Odd\n{jump}END:VTIMEZONE\nEND:VCALENDAR")
  expect parse_for_berlin(text).starts() == "0202 0208 0301"
}

// Says which of three people attend each of the first series' occurrences, in order.
fn Calendar.attendance(self) -> List<Text> {
  @series[0].occurrences(year_2027())
    .sorted_by(found => found.span.start)
    .map(found => ["ann", "bob", "cy"].filter(it => found.details.people.includes(it)).join(" "))
}

const bob_declines = "ATTENDEE;PARTSTAT=DECLINED:bob"

test "an edit has its series' people and their answers, unless it names its own" {
  master = "{weekly} | ORGANIZER:ann | {bob_declines}"
  expect calendar_of([master, "{moved} | ATTENDEE:"]).attendance() == ["ann", "ann"]
  expect calendar_of([master, "{moved} | ORGANIZER:bob"]).attendance() == ["ann", "bob"]
  expect calendar_of([master, "{moved} | {bob_declines}"]).attendance() == ["ann", ""]
  expect calendar_of([weekly, "{moved} | ATTENDEE:cy"]).attendance() == ["ann bob cy", "cy"]
  expect calendar_of([moved]).attendance() == ["ann bob cy"]
}

test "versions that tie pool their people first, and losing ones add nobody" {
  (one, other, expected) = each(
    ("ATTENDEE:ann", "ATTENDEE:bob", "ann bob"),
    ("ATTENDEE:ann", "LOCATION:Room 4", "ann"),
    ("ORGANIZER:bob", bob_declines, ""),
    ("ATTENDEE:bob", bob_declines, "bob"),
    ("ATTENDEE:ann | SEQUENCE:1", "ATTENDEE:bob", "ann"),
  )
  (a, b) = each((one, other), (other, one))
  expect calendar_of(["{weekly} | {a}", moved, "{weekly} | {b}"]).attendance()
    == [expected, expected]
  expect calendar_of(["{weekly} | ATTENDEE:cy", "{moved} | {a}", "{moved} | {b}"]).attendance()
    == ["cy", expected]
}

test "a reply gives way to any other entry of its own event, and to nothing else" {
  reply = sent_as("REPLY", [weekly])
  (other, starts, left_out) = each(
    (ics([moved]), "0209", 0),
    (ics(["UID:a"]), "", 1),
    (sent_as("REPLY", [moved]), "0201 0209", 0),
    (ics([moved]).replace("VEVENT", "VTODO"), "0201 0208", 0),
    (ics(["UID:A | DTSTART:20270301T090000Z"]), "0201 0208 0301", 0),
  )
  calendar = parse_for_berlin(each(reply + other, other + reply))
  expect calendar.starts() == starts and calendar.unreadable.size == left_out
}

test "a reply with no UID answers nothing, and is read" {
  text = ics(["DTSTART:20270201T090000Z"]) + sent_as("REPLY", ["DTSTART:20270202T090000Z"])
  expect parse_for_berlin(text).starts() == "0201 0202"
}
