// Short ways for tests to write dates, times and calendars.
import time { Date }
import tzdata
import zone { LocalTime, Zone }
import ./calendar { Calendar }
import ./times { Span, Stamp }

pub fn berlin() -> Zone {
  tzdata.load("Europe/Berlin") else panic("Berlin is in the database")
}

pub fn wall_of(text: Str) -> LocalTime { (Stamp.parse(text) else panic("a bad stamp")).wall() }

pub fn date_of(text: Str) -> Date { wall_of(text).date }

pub fn utc(text: Str) -> Moment { date_of(text).at(wall_of(text).time) }

pub fn year_2027() -> Span { Span { start: utc("20270101"), end: utc("20280101") } }

// Builds a calendar file. Each event is its lines, with " | " between them.
pub fn ics(events: [Str]) -> Text {
  body = events.map(event => "BEGIN:VEVENT | {event} | END:VEVENT | ").join("")
  "BEGIN:VCALENDAR | {body}END:VCALENDAR | ".replace(" | ", "\r\n")
}

// The same, with a METHOD line.
pub fn sent_as(method: Str, events: [Str]) -> Text {
  ics(events).replace("BEGIN:VCALENDAR", "BEGIN:VCALENDAR\r\nMETHOD:{method}")
}

// Reads a file for an agenda in Berlin.
pub fn parse_for_berlin(file: [u8]) -> Calendar { Calendar.parse(file, Frozen.of(berlin())) }

// The same, for a file that has just these events.
pub fn calendar_of(events: [Str]) -> Calendar { parse_for_berlin(ics(events)) }

// Lists every text of up to four of these pieces, as ways to write a line's parameters.
pub fn parameter_texts(pieces: [Str]) -> List<Text> {
  var texts: List<Text> = [""]
  for _ in 0..4 {
    texts = [""] + texts.flat_map(text => pieces.map(piece => "{text}{piece}"))
  }

  texts
}
