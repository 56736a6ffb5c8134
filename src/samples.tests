// Short ways for tests to write dates, times and calendars.
import time { Date }
import tzdata
import zone { LocalTime, Zone }
import ./times { Stamp }

pub fn berlin() -> Zone {
  tzdata.load("Europe/Berlin") else panic("Berlin is in the database")
}

pub fn wall_of(text: Str) -> LocalTime { (Stamp.parse(text) else panic("a bad stamp")).wall() }

pub fn date_of(text: Str) -> Date { wall_of(text).date }

pub fn utc(text: Str) -> Moment { date_of(text).at(wall_of(text).time) }

// Builds a calendar file. Each event is its lines, with " | " between them.
pub fn ics(events: [Str]) -> Text {
  body = events.map(event => "BEGIN:VEVENT | {event} | END:VEVENT | ").join("")
  "BEGIN:VCALENDAR | {body}END:VCALENDAR | ".replace(" | ", "\r\n")
}

// The same, with a METHOD line.
pub fn sent_as(method: Str, events: [Str]) -> Text {
  ics(events).replace("BEGIN:VCALENDAR", "BEGIN:VCALENDAR\r\nMETHOD:{method}")
}
