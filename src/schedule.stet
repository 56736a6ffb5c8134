// When a series is planned to happen, before any date is excluded or any occurrence is edited.
import time { Date }
import zone { LocalTime, Zone }
import ./pattern { Pattern }
import ./times { Length, Span, Stamp, instant, is_after }

pub data Schedule {
  home: Frozen<Zone>,  // The zone whose clocks the series follows.
  first: LocalTime,
  length: Length = Length {},
  patterns: List<Pattern> = [],
  extras: List<Span> = [],  // From RDATE.
}

// How a rule has ended. `count` holds the start that used it up.
pub type Ending = count(LocalTime) | until(Stamp)

pub fn Schedule.first_start(self) -> Moment { instant(@home.value, @first) }

// Says how a rule has ended before this start, if it has. If it's past both its count and its end
// date, that's by whichever came first.
pub fn Schedule.ending_before(
  self,
  start: LocalTime,
  last_counted: LocalTime?,
  until: Stamp?,
) -> Ending? {
  if until is some(limit) and @is_past(start, limit) {
    ran_out = last_counted is some(last) and is_after(start, last) and not @is_past(last, limit)
    if not ran_out { return :until(limit) }
  }

  if last_counted is some(last) and is_after(start, last) { :count(last) } else { none }
}

fn Schedule.is_past(self, start: LocalTime, until: Stamp) -> Bool {
  match until {
    :date(date) => start.date > date
    :local(wall) => is_after(start, wall)
    :utc(wall) => instant(@home.value, start) > wall.date.at(wall.time)
  }
}

// Returns a range of dates that has every local date of the span, in any zone.
pub fn dates_around(span: Span) -> (Date, Date) {
  (time.date(span.start - 24h), time.date(span.end + 24h))
}

// Lists the planned spans that are in the period, in order. A start that's given twice is listed
// once, with its RDATE's length if it has one.
pub fn Schedule.spans(self, period: Span) -> List<Span> {
  earliest = period.start - 24h * @length.days - @length.exact
  (from, to) = dates_around(Span { start: earliest, end: period.end })

  var spans = copy @extras
  spans.push(@length.from(@home.value, @first))
  for pattern in @patterns {
    for start in @running_starts(pattern, from, to) { spans.push(@length.from(@home.value, start)) }
  }

  spans.sort_by(span => span.start)
  spans.dedup_by(span => span.start)
  spans.filter(span => span.is_in(period))
}

// Lists a rule's starts on these dates, up to where it ends. It isn't expanded much further, so one
// that has ended costs little in a long period.
fn Schedule.running_starts(self, pattern: Pattern, from: Date, to: Date) -> List<LocalTime> {
  until = pattern.rule.until
  var last_date = to
  if until is some(limit) {
    last_date = min(last_date, limit.wall().date.plus_days(1) else to)
  }

  last_counted = pattern.last_counted(last_date)
  if last_counted is some(last) { last_date = min(last_date, last.date) }
  pattern.starts(from, last_date)
    .filter(start => @ending_before(start, last_counted, until) is none)
}
