// Short ways to write the entries that the commands are tried on. A time such as "0201T0900" is in
// Berlin, in 2027.
import ../samples { ics }

pub const ann = "mailto:ann@example.com"
pub const bob = "mailto:bob@example.com"
pub const cy = "mailto:cy@example.com"

// The rest of a line that gives this time, after its name.
pub fn at(time: Str) -> Text { ";TZID=Europe/Berlin:2027{time}00" }

pub fn meeting(uid: Str, title: Str, start: Str, length: Str = "PT1H") -> Text {
  "UID:{uid} | SUMMARY:{title} | DTSTART{at(start)} | DURATION:{length}"
}

// A weekly series of half an hour.
pub fn standup(start: Str, count: Int = 3) -> Text {
  "{meeting("s", "Standup", start, "PT30M")} | RRULE:FREQ=WEEKLY;COUNT={count}"
}

pub fn standup_edit(from: Str, to: Str) -> Text {
  "UID:s | RECURRENCE-ID{at(from)} | DTSTART{at(to)}"
}

// An edit to a series that has no main entry.
pub fn interview(name: Str, planned: Str, start: Str) -> Text {
  "{meeting("i", "Interview {name}", start)} | RECURRENCE-ID{at(planned)}"
}

// Two events with one UID, of which the drill is the older.
pub fn drill_and_audit() -> Text {
  ics([
    "{meeting("1", "Fire drill", "0203T1100")} | DTSTAMP:20270101T100000Z",
    "{meeting("1", "Audit", "0210T0900")} | DTSTAMP:20270101T100001Z",
  ])
}

pub const drill_left_out =
  "agenda: -:2: left out \"Fire drill\": it shares its UID with a later entry\n"

// The deploy runs into April, where it overlaps the other two.
pub fn night_work() -> Text {
  ics([
    "{meeting("n", "Night deploy", "0331T2300", "PT3H")} | ORGANIZER:{ann} | ATTENDEE:{bob}",
    "{meeting("b", "Backup", "0401T0030")} | ORGANIZER:{cy}",
    "{meeting("m", "Migration", "0401T0100")} | ORGANIZER:{bob}",
  ])
}
