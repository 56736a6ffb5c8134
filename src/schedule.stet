// When a series is planned to happen, before any date is excluded or any occurrence is edited.
part proofs/dates

import time { Date }
import zone { LocalTime, Zone }
import ./pattern { Pattern, tick_of }
import ./times { Length, Span, Stamp, clocks_agree, instant, is_after }

pub data Schedule {
  home: Frozen<Zone>,  // The zone whose clocks the series follows.
  first: LocalTime,
  length: Length = Length {},
  patterns: List<Pattern> = [],
  extras: List<Span> = [],  // From RDATE.
}

// How a rule has ended. `count` holds the start that used it up.
pub type Ending = count(LocalTime) | until(Stamp)

pub fn Schedule.first_start(self) -> Moment { instant(@home.value, @first) }

// Whether two schedules have the same times and rules. Their zones only matter to a rule.
pub fn Schedule.is_same_as(self, other: Schedule) -> Bool {
  (home, other_home) = (@home.value, other.home.value)
  @length.from(home, @first) == other.length.from(other_home, other.first)
    and Set.of(@extras) == Set.of(other.extras)
    and @has_rules_of(other)
    and other.has_rules_of(self)
    and (@patterns.is_empty()
      or (@length == other.length and clocks_agree(home, other_home, since: @first_start())))
}

fn Schedule.has_rules_of(self, other: Schedule) -> Bool {
  other.patterns.all(theirs => @patterns.any(ours => ours.is_same_as(theirs)))
}

// Says how a rule has ended before this start, if it has. If it's past both its count and its end
// date, that's by whichever came first.
pub fn Schedule.ending_before(
  self,
  start: LocalTime,
  last_counted: LocalTime?,
  until: Stamp?,
) -> Ending? {
  claim if start.time.ms == 0 {
    (result is none)
      == (@is_within_until(start, until)
        and not (last_counted is some(last) and is_after(start, last)))
  }

  if until is some(limit) and @is_past(start, limit) {
    ran_out = last_counted is some(last) and is_after(start, last) and not @is_past(last, limit)
    if not ran_out { return :until(limit) }
  }

  if last_counted is some(last) and is_after(start, last) { :count(last) } else { none }
}

fn Schedule.is_past(self, start: LocalTime, until: Stamp) -> Bool {
  match until {
    :date(date) => start.date > date
    :local(wall) => is_after(start, wall)
    :utc(wall) => instant(@home.value, start) > wall.date.at(wall.time)
  }
}

// Returns a range of dates that has every local date of the span, in any zone.
pub fn dates_around(span: Span) -> (Date, Date) {
  (time.date(span.start - 24h), time.date(span.end + 24h))
}

// Every real zone is less than a day off UTC, and so is any that a file can define.
pub spec fn is_near_utc(home: Zone) -> Bool {
  every wall: LocalTime { -24h < instant(home, wall) - wall.date.at(wall.time) < 24h }
}

spec fn Schedule.is_within_until(self, wall: LocalTime, until: Stamp?) -> Bool {
  match until {
    none => true
    some(:date(last)) => wall.date <= last
    some(:local(last)) => tick_of(wall) <= tick_of(last)
    some(:utc(last)) => instant(@home.value, wall) <= last.date.at(last.time)
  }
}

spec fn Schedule.runs_at(self, pattern: Pattern, wall: LocalTime) -> Bool {
  pattern.repeats_at(wall)
    and pattern.is_within_count(wall)
    and @is_within_until(wall, pattern.rule.until)
}

// What a schedule means, whatever the period.
pub spec fn Schedule.plans(self, span: Span) -> Bool {
  opaque
  @extras.has(span) or span == @length.from(@home.value, @first) or any pattern in @patterns {
    any wall: LocalTime {
      @runs_at(pattern, wall) and span == @length.from(@home.value, wall)
    }
  }
}

// Lists the planned spans that are in the period, in order. A start that's given twice is listed
// once, with its RDATE's length if it has one.
pub fn Schedule.spans(self, period: Span) -> List<Span> {
  claim every b in 0..result.size {
    every a in 0..b { result[a].start < result[b].start }
  }

  claim every span in result { @plans(span) and span.is_in(period) }

  // None is missed, unless another with its start is kept in its place.
  claim every span: Span {
    if is_near_utc(@home.value) and @plans(span) and span.is_in(period) {
      any kept: Span {
        @plans(kept) and kept.start == span.start and (result.has(kept) or not kept.is_in(period))
      }
    }
  }

  var spans = @spans_around(period)
  spec given = spans
  spans.sort_by(span => span.start)
  spans.dedup_by(span => span.start)
  prove every span in spans { given.has(span) }
  prove every span in given {
    any kept in spans { kept.start == span.start }
  }

  spans.filter(span => span.is_in(period))
}

// The local dates on which a span that's in the period can start.
fn Schedule.dates_for(self, period: Span) -> (Date, Date) {
  dates_around(Span { start: period.start - 24h * @length.days - @length.exact, end: period.end })
}

fn Schedule.spans_around(self, period: Span) -> List<Span> {
  claim every span in result { @plans(span) }
  claim every span: Span {
    if is_near_utc(@home.value) and @plans(span) and span.is_in(period) { result.has(span) }
  }

  (from, to) = @dates_for(period)
  prove every wall: LocalTime {
    if is_near_utc(@home.value) and @length.from(@home.value, wall).is_in(period) {
      from <= wall.date <= to
    }
  } by {
    @dates_are_enough(period, wall)
  }

  var spans = copy @extras
  spans.push(@length.from(@home.value, @first))
  for at, pattern in @patterns {
    invariant every span in spans { @plans(span) }
    invariant every done in @patterns[..at] {
      every wall: LocalTime {
        if is_near_utc(@home.value) and @runs_at(done, wall) and from <= wall.date <= to {
          spans.has(@length.from(@home.value, wall))
        }
      }
    }

    spans.append(@running_starts(pattern, from, to).map(start => @length.from(@home.value, start)))
  }

  spans
}

// Lists a rule's starts on these dates, up to where it ends. It isn't expanded much further, so one
// that has ended costs little in a long period.
fn Schedule.running_starts(self, pattern: Pattern, from: Date, to: Date) -> List<LocalTime> {
  claim every start in result { @runs_at(pattern, start) }
  claim every wall: LocalTime {
    if is_near_utc(@home.value) and @runs_at(pattern, wall) and from <= wall.date <= to {
      result.has(wall)
    }
  }

  until = pattern.rule.until
  var last_date = to
  if until is some(limit) {
    last_date = min(last_date, limit.wall().date.plus_days(1) else to)
  }

  last_counted = pattern.last_counted(last_date)
  if last_counted is some(last) { last_date = min(last_date, last.date) }
  pattern.starts(from, last_date)
    .filter(start => @ending_before(start, last_counted, until) is none)
}

pub spec fn Schedule.plans_start(self, start: Moment) -> Bool {
  any span: Span { @plans(span) and span.start == start }
}

// Lists the planned starts that are in any of these short periods, and perhaps others, in order.
// Each rule is counted just once, where `spans` would count it again for each period.
pub fn Schedule.starts_around(self, periods: [Span]) -> List<Moment> {
  claim every b in 0..result.size {
    every a in 0..b { result[a] < result[b] }
  }

  claim every start in result { @plans_start(start) }
  claim every period in periods {
    every span: Span {
      if is_near_utc(@home.value) and @plans(span) and period.start <= span.start <= period.end {
        result.has(span.start)
      }
    }
  }

  // A local time is less than a day from its instant, so the dates around each period are enough.
  prove every period in periods {
    every wall: LocalTime {
      if is_near_utc(@home.value) and period.start <= instant(@home.value, wall) <= period.end {
        dates_around(period).0 <= wall.date <= dates_around(period).1
      }
    }
  }

  var starts = @spans_on(dates_around_all(periods)).map(span => span.start)
  starts.sort()
  starts.dedup()
  starts
}

fn dates_around_all(periods: [Span]) -> List<Date> {
  claim every period in periods {
    every date: Date {
      if dates_around(period).0 <= date <= dates_around(period).1 { result.has(date) }
    }
  }

  dates = periods.flat_map(period => dates_around(period).0.through(dates_around(period).1))
  Set.of(dates).keys()
}

// Lists the first span, the extra ones, and those that the rules give on these local dates.
fn Schedule.spans_on(self, dates: [Date]) -> List<Span> {
  claim every span in result { @plans(span) }
  claim every span: Span {
    if @plans(span) and not result.has(span) {
      any wall: LocalTime {
        span.start == instant(@home.value, wall) and not dates.has(wall.date)
      }
    }
  }

  var spans = copy @extras
  spans.push(@length.from(@home.value, @first))
  for at, pattern in @patterns {
    invariant every done in @patterns[..at] {
      every wall: LocalTime {
        if @runs_at(done, wall) and dates.has(wall.date) {
          spans.has(@length.from(@home.value, wall))
        }
      }
    }

    spans.append(@running_starts_on(pattern, dates).map(start => @length.from(@home.value, start)))
  }

  spans
}

fn Schedule.running_starts_on(self, pattern: Pattern, dates: [Date]) -> List<LocalTime> {
  claim every start in result { @runs_at(pattern, start) }
  claim every wall: LocalTime {
    if @runs_at(pattern, wall) and dates.has(wall.date) { result.has(wall) }
  }

  last_counted = pattern.last_counted(dates.max() else return [])
  dates
    .flat_map(date => pattern.starts(date, date))
    .filter(start => @ending_before(start, last_counted, pattern.rule.until) is none)
}
