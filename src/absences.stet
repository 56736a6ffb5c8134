// Works out why a series, or one of its occurrences, is missing from a day.
import time { Date }
import zone { LocalTime }
import ./pattern { Mismatch, Pattern }
import ./schedule { Ending, Schedule, dates_around }
import ./series { Edit, Series }
import ./times { Span, instant }

// The dates here are in the series' own zone, which may be a day off the agenda's.
pub type Absence =
  | series_canceled
  | canceled(Edit)
  | moved(Edit)
  | shortened(Edit)  // It starts as planned, but no longer reaches the day.
  | excluded(Moment)
  | not_repeating
  | not_begun(Moment)
  | count_used(count: Int, last: Moment)
  | past_until(Moment)
  | mismatch(Pattern, Date, Mismatch)
  | not_picked(Pattern, Date)  // The date fits the rule, but BYSETPOS passes over it.
  | other_day(Moment)          // The rule gives that date, but at a time outside the agenda's day.

// Lists what was taken off this day. If nothing was, and nothing is left on it, it says why nothing
// was planned.
pub fn find(series: Series, day: Span) -> List<Absence> {
  if series.is_canceled() { return [:series_canceled] }

  removed = removals(series, day)
  if not removed.is_empty() or not series.occurrences(day).is_empty() { return removed }

  schedule = series.master?.schedule else return [:not_repeating]
  if schedule.patterns.is_empty() { return [:not_repeating] }
  if schedule.first_start() >= day.end { return [:not_begun(schedule.first_start())] }
  schedule.patterns.map(pattern => why_unplanned(schedule, pattern, day))
}

fn removals(series: Series, day: Span) -> List<Absence> {
  planned = Set.of(series.planned(day).map(span => span.start))
  var found = List<Absence>()
  for start in planned {
    if series.fate(start) == :excluded { found.push(:excluded(start)) }
  }

  for original, change in series.edits {
    was_here = day.has(original) or planned.has(original)
    if removal_by(change, original, day, was_here) is some(absence) { found.push(absence) }
  }

  found
}

// Says how an edit takes its occurrence off the day, or returns none if it doesn't. `was_here` is
// whether the occurrence that it replaces was on that day.
pub fn removal_by(change: Edit, original: Moment, day: Span, was_here: Bool) -> Absence? {
  is_here = change.span.is_in(day)
  if change.details.is_canceled {
    return if was_here or is_here { :canceled(change) } else { none }
  }

  if is_here or not was_here { return none }
  if change.span.start == original { :shortened(change) } else { :moved(change) }
}

fn why_unplanned(schedule: Schedule, pattern: Pattern, day: Span) -> Absence {
  start = expected_start(schedule, pattern, day)
  date = start.date
  if schedule.ending_before(start, pattern.last_counted(date), pattern.rule.until) is some(ending) {
    return ended(schedule, pattern, ending)
  }

  if date <= schedule.first.date { return :other_day(schedule.first_start()) }
  if pattern.mismatch(date) is some(mismatch) { return :mismatch(pattern, date, mismatch) }

  given = pattern.starts(date, date).first() else return :not_picked(pattern, date)
  match schedule.ending_before(given, pattern.last_counted(date), pattern.rule.until) {
    some(ending) => ended(schedule, pattern, ending)
    none => :other_day(instant(schedule.home.value, given))
  }
}

fn ended(schedule: Schedule, pattern: Pattern, ending: Ending) -> Absence {
  home = schedule.home.value
  match ending {
    :count(last) => :count_used(pattern.rule.count else panic("it ran out"), instant(home, last))
    :until(:date(date)) => :past_until(Span.of_dates(home, date, date).end - 1s)
    :until(:local(wall)) => :past_until(instant(home, wall))
    :until(:utc(wall)) => :past_until(wall.date.at(wall.time))
  }
}

// Returns the time, on the series' own clocks, at which it would start if it fell on this day.
fn expected_start(schedule: Schedule, pattern: Pattern, day: Span) -> LocalTime {
  home = schedule.home.value
  (from, to) = dates_around(day)
  usual_times = pattern.earliest_and_latest_times()
  usual = from.through(to).flat_map(date => usual_times.map(time => LocalTime { date, time }))
  starts = pattern.starts(from, to) + usual

  // A day of 23 hours may fall between two of them.
  starts.first_where(start => day.has(instant(home, start))) else home.to_local(day.start)
}
