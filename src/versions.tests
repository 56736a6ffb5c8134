import ./sample_files { moved, spans_of, start_days, weekly }
import ./samples { calendar_of }

test "an occurrence that was moved twice is at its latest time, however its start is written" {
  newer = each("SEQUENCE:1", "DTSTAMP:20270101T000000Z")
  again =
    "UID:a | RECURRENCE-ID;TZID=Asia/Tokyo:20270208T180000 | DTSTART:20270210T090000Z | {newer}"
  expect start_days(calendar_of([weekly, moved, again])) == "0201 0210"
  expect start_days(calendar_of([weekly, again, moved])) == "0201 0210"
}

test "a revision that's oddly written doesn't make the older version win" {
  earlier = "UID:a | DTSTART:20270201T090000Z | SEQUENCE:1 | DTSTAMP:20260101T000000Z"
  later = "UID:a | DTSTART:20270202T090000Z"
  expect start_days(calendar_of([earlier, "{later} | SEQUENCE:1 | DTSTAMP:2026-06-01T00:00:00Z"]))
    == "0202"
  expect calendar_of([earlier, "{later} | SEQUENCE:2.0"]).unreadable.size == 1
}

// A way to write a revision, and whether the program has to be able to read it.
data Revision { lines: Text, is_readable: Bool }

fn revisions(sequence: Int, month: Int) -> List<Revision> {
  var found = List<Revision>()
  for s, number in ["{sequence}", "+0{sequence}", "{sequence}.0"] {
    stamps = [
      "20260{month}01T000000Z",
      "20260{month}01t000000z",
      "2026-0{month}-01T00:00:00Z",
      "01.0{month}.2026",
    ]
    for t, stamp in stamps {
      for name in ["DTSTAMP", "LAST-MODIFIED"] {
        found.push(Revision {
          lines: "SEQUENCE:{number} | {name}:{stamp}",
          is_readable: s < 2 and t < 3,
        })
      }
    }
  }

  found
}

test "however two revisions are written, the older version never wins" {
  newer_ones = each(revisions(9, month: 6), revisions(10, month: 1))
  for older in revisions(9, month: 3) {
    for newer in newer_ones {
      stale = "UID:a | DTSTART:20270201T090000Z | {older.lines}"
      calendar = calendar_of([stale, "UID:a | DTSTART:20270202T090000Z | {newer.lines}"])
      if calendar.unreadable.is_empty() {
        expect start_days(calendar) == "0202"
      } else {
        expect not (older.is_readable and newer.is_readable)
      }

      // With no other version to choose from, a revision doesn't matter.
      expect start_days(calendar_of([stale, stale])) == "0201"
    }
  }
}

test "a losing version goes quietly if it's like any of those that tie for latest" {
  tied =
    ["A | DTSTART:20270201", "B | DTSTART:20270202"].map(it => "UID:a | SEQUENCE:1 | SUMMARY:{it}")
  (loser, titles) = each(
    ("B | DTSTART:20270203", "A"),
    ("C | DTSTART:20270202", "A"),
    ("C | DTSTART:20270203", "C A"),
  )
  calendar = calendar_of([tied[0], tied[1], "UID:a | SUMMARY:{loser}"])
  expect calendar.unreadable.map(left_out => left_out.title()).join(" ") == titles
}

test "an older version of an edit goes quietly, whatever its title and start" {
  again = "UID:a | RECURRENCE-ID:20270208T090000Z | DTSTART:20270210 | SUMMARY:Party | SEQUENCE:1"
  expect calendar_of([weekly, moved, again]).unreadable.is_empty()
}

test "two meetings at one time that share a UID aren't silently merged" {
  expect calendar_of([weekly, weekly.replace("Sync", "Review")]).unreadable.size == 1
}

test "two copies of a series that only differ in how they're written are one series" {
  again = each("{weekly} | STATUS:CONFIRMED", weekly.replace("WEEKLY", "WEEKLY;INTERVAL=1"))
  expect start_days(calendar_of([weekly, again])) == "0201 0208"
}

test "a meeting can clash if either of two copies is busy" {
  expect calendar_of(["{weekly} | TRANSP:TRANSPARENT", weekly]).series[0].details().is_busy
}

const at_nine = "DTSTART;TZID=Europe/Berlin:20270201T090000"
const one_hour = "{at_nine} | DURATION:PT1H"
const mondays = "{one_hour} | RRULE:FREQ=WEEKLY"

// Each row has ways to write one entry, and no two rows give the same meetings.
const spellings: List<List<Text>> = [
  [
    one_hour,
    "DTSTART:20270201T080000Z | DTEND:20270201T090000Z",
    "{one_hour} | STATUS:CONFIRMED",
    "{one_hour} | TRANSP:TRANSPARENT",
    "{one_hour} | LOCATION:Room 4",
  ],
  ["{at_nine} | DURATION:PT2H"],
  ["{one_hour} | STATUS:CANCELLED", "{one_hour} | status:cancelled"],
  ["{one_hour} | SUMMARY:A\\, B", "{one_hour} | SUMMARY:A, B"],
  ["DTSTART:20270201", "DTSTART;VALUE=DATE:20270201 | DTEND;VALUE=DATE:20270202"],
  ["DTSTART:20270201T000000 | DURATION:P1D"],
]

// These only mean something in a master.
const series_spellings: List<List<Text>> = [
  [
    mondays,
    "{one_hour} | RRULE:BYDAY=MO;INTERVAL=1;FREQ=WEEKLY",
    mondays.replace("Europe/Berlin", "Europe/Paris"),
  ],
  [mondays.replace("Europe/Berlin", "Africa/Lagos")],  // It's only an hour apart in summer.
  ["{mondays};BYDAY=MO,FR", "{mondays};BYDAY=FR,MO"],
  ["{mondays};COUNT=2"],
  ["{mondays} | RRULE:FREQ=MONTHLY", "{one_hour} | RRULE:FREQ=MONTHLY | RRULE:FREQ=WEEKLY"],
  ["{mondays} | EXDATE:20270208,20270215", "{mondays} | EXDATE:20270215 | EXDATE:20270208"],
  ["{mondays} | EXDATE:20270208T090000", "{mondays} | EXDATE:20270208T080000Z"],
  ["{mondays} | RDATE:20270203,20270204", "{mondays} | RDATE:20270204T080000Z,20270203"],
  ["{at_nine} | DURATION:P1D | RRULE:FREQ=DAILY"],
  ["{at_nine} | DURATION:PT24H | RRULE:FREQ=DAILY"],
]

test "two versions with one revision are merged just when they give the same meetings" {
  is_edit = each(false, true)
  id = if is_edit { "UID:a | RECURRENCE-ID:20270101T090000Z" } else { "UID:a" }
  rows = if is_edit { spellings } else { spellings + series_spellings }
  for row in rows {
    for other_row in rows {
      for a in row {
        for b in other_row {
          (first, second) = (calendar_of(["{id} | {a}"]), calendar_of(["{id} | {b}"]))
          both = calendar_of(["{id} | {a}", "{id} | {b}"])
          expect both.unreadable.is_empty() == (row == other_row)
          if row != other_row { continue }

          expect spans_of(both, "a") == spans_of(first, "a")
            and spans_of(both, "a") == spans_of(second, "a")
          details = [first, second].map(calendar => calendar.series[0].details())
          expect both.series[0].details().is_busy == details.any(it => it.is_busy)
          expect both.series[0].details().location == details.filter_map(it => it.location).first()
        }
      }
    }
  }
}
