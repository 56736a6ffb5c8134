// Dates, times and lengths as iCalendar writes them, and the instants that they stand for.
import time { Date, TimeOfDay }
import zone { LocalTime, Zone }

pub const midnight = TimeOfDay { hour: 0, minute: 0, second: 0, ms: 0 }

// A DATE or DATE-TIME value. A local one gets its zone from where it's written.
pub type Stamp = date(Date) | local(LocalTime) | utc(LocalTime)

// Reads 20270131, 20270131T090000 or 20270131T090000Z.
pub fn Stamp.parse(text: Str) -> Stamp? {
  upper = text.trim().upper_ascii()
  (day, rest) = upper.cut('T')
  digits = try read_digits(day, 8)
  date = try Date.of(digits / 10_000, digits / 100 % 100, digits % 100)
  clock = rest else return :date(date)
  if clock.strip_suffix("Z") is some(utc_clock) {
    return :utc(LocalTime { date, time: try parse_clock(utc_clock) })
  }

  :local(LocalTime { date, time: try parse_clock(clock) })
}

// Reads HHMMSS.
pub fn parse_clock(text: Str) -> TimeOfDay? {
  digits = try read_digits(text, 6)
  TimeOfDay.of(digits / 10_000, digits / 100 % 100, digits % 100)
}

fn read_digits(text: Str, count: Int) -> Int? {
  if text.size == count { Int.of(try text.parse_digits(10)) } else { none }
}

// The date and time as they're written, where a date alone stands for its midnight.
pub fn Stamp.wall(self) -> LocalTime {
  match self {
    :date(date) => LocalTime { date, time: midnight }
    :local(wall) | :utc(wall) => wall
  }
}

pub fn is_after(a: LocalTime, b: LocalTime) -> Bool { (a.date, a.time) > (b.date, b.time) }

// Finds the instant for a local time as RFC 5545, 3.3.5 does. If the clocks show it twice, it's the
// first. If they skip it, it's read with the offset from before the jump.
pub fn instant(home: Zone, wall: LocalTime) -> Moment {
  // If the clocks ever show this time, they show it at the result, so 09:00 is 09:00 in any season.
  claim every moment: Moment {
    if 0 < wall.date.year < 9999 and home.shows(moment, wall) {
      home.shows(result, wall) and result <= moment
    }
  }

  match home.to_moment(wall) {
    :unique(moment) | :ambiguous(moment, _) | :skipped(_, moment) => moment
  }
}

// Whether two zones' clocks show the same time from an instant on, whatever they're called.
pub fn clocks_agree(a: Zone, b: Zone, since: Moment) -> Bool {
  // This is the usual case, and spares a walk to the year 9999.
  if a.name() is some(name) and b.name() == name { return true }

  var at = since
  while a.offset_at(at).seconds == b.offset_at(at).seconds {
    at = [a.next_change(at), b.next_change(at)].filter_map(change => change).min() else return true
  }

  false
}

// The time from `start` up to, but not including, `end`.
pub data Span { start: Moment, end: Moment }

// Covers these dates in a zone, including both.
pub fn Span.of_dates(home: Zone, first: Date, last: Date) -> Span {
  Span {
    start: instant(home, LocalTime { date: first, time: midnight }),
    end: one_day.from(home, LocalTime { date: last, time: midnight }).end,
  }
}

// Whether any of this span is in the period. One with no length is in the period that it starts in.
pub fn Span.is_in(self, period: Span) -> Bool {
  claim if @start < @end and period.start < period.end {
    result == (max(@start, period.start) < min(@end, period.end))
  }

  claim if @start == @end { result == (period.start <= @start < period.end) }

  @start < period.end and (@end > period.start or @start >= period.start)
}

pub fn Span.has(self, moment: Moment) -> Bool { @start <= moment < @end }

pub fn Span.has_length(self) -> Bool { @start < @end }

pub fn Span.covers(self, inner: Span) -> Bool { @start <= inner.start and inner.end <= @end }

// The shortest span that covers both.
pub fn Span.joined(self, other: Span) -> Span {
  Span { start: min(@start, other.start), end: max(@end, other.end) }
}

// The part of this span that's in the limit. Some of it has to be.
pub fn Span.within(self, limit: Span) -> Span {
  Span { start: max(@start, limit.start), end: min(@end, limit.end) }
}

pub fn Span.with_margin(self, margin: Duration) -> Span {
  Span { start: @start - margin, end: @end + margin }
}

// iCalendar's years run from 0 to 9999, which is this many days.
const calendar_days = 3_652_425
pub type Days = Int where 0 <= it <= calendar_days

// Days are counted on the calendar, so one of them may have 23 or 25 hours.
pub data Length { days: Days = 0, exact: Duration = 0s } where exact >= 0s

pub const one_day = Length { days: 1 }

// Reads a DURATION such as P2W, PT45M or P1DT12H. Returns none for a negative one, or one that's
// longer than the whole calendar.
pub fn Length.parse(text: Str) -> Length? {
  upper = text.upper_ascii()
  (date_part, time_part) = (try upper.trim_prefix("+").strip_prefix("P")).cut('T')
  if (time_part else date_part).is_empty() { return none }

  days = try add_terms(date_part, [('W', 7), ('D', 1)])
  seconds = try add_terms(time_part else "", [('H', 3600), ('M', 60), ('S', 1)])
  if seconds > calendar_days * 86_400 { return none }
  Length { days: try Days.of(days), exact: Duration.from_seconds(seconds) }
}

// Adds up terms such as 1H30M. Each unit has a letter and a size, and they have to come in order.
fn add_terms(text: [u8], units: [(u8, Int)]) -> Int? {
  var rest = text, total = 0
  for (letter, size) in units {
    (digits, some(after)) = rest.cut(letter) else continue
    count = try Int.of(try digits.parse_digits(10))
    total = try total.checked_add(try count.checked_mul(size))
    rest = after
  }

  if rest.is_empty() { total } else { none }
}

// Returns the span of this length that starts at a local time.
pub fn Length.from(self, home: Zone, wall: LocalTime) -> Span {
  claim result.start == instant(home, wall)
  claim if @days == 0 { result.end == result.start + @exact }

  start = instant(home, wall)
  after_days = match wall.date.plus_days(@days) {
    some(date) => instant(home, LocalTime { date, time: wall.time })
    none => start + 24h * @days  // There's no local time to look up after the year 9999.
  }

  Span { start, end: after_days + @exact }
}
