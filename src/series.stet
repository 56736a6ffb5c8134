// Applies a series' exceptions to its schedule. The schedule is worked out first and never sees
// them, which is why an excluded date still uses up the count.
import ./people { People }
import ./schedule { Schedule }
import ./times { Span }

pub data Details {
  title: Text,
  location: Text? = none,
  is_all_day: Bool = false,
  is_busy: Bool = true,
  is_canceled: Bool = false,
  people: People = :everyone,
}

// The entry that stands for a whole series. An event that happens once is one with no rule.
pub data Master {
  line: Int = 0,  // Where its winning version begins in the file, or the first of those that tie.
  details: Details,
  schedule: Schedule,
  excluded_starts: Set<Moment> = Set(),
  excluded_days: List<Span> = [],
}

// An entry that replaces one occurrence, which it may move, change or cancel.
pub data Edit {
  line: Int = 0,  // As for a master.
  details: Details,
  span: Span,
  was_all_day: Bool = false,  // Whether the occurrence that it replaces was.
}

// Everything with one UID. Someone who was invited to just one occurrence has no master.
pub data Series {
  uid: Text,
  line: Int = 0,  // The line of its head, which identifies the series.
  master: Master? = none,
  edits: Map<Moment, Edit> = Map(),  // By the start that each one replaces.
}

pub fn Series.new(uid: Str, take master: Master?, take edits: Map<Moment, Edit>) -> Series {
  line = copy head_of(master, edits).line
  Series { uid, line, master, edits }
}

// The entry that stands for a whole series: its master, or else the edit that the file has first.
data Head { line: Int, details: read Details }

fn head_of(master: Master?, edits: Map<Moment, Edit>) -> Head {
  if master is some(known) { return Head { line: known.line, details: known.details } }
  first = edits.value_at(0)  // A series has at least one entry.
  Head { line: first.line, details: first.details }
}

pub fn Series.details(self) -> read Details { head_of(@master, @edits).details }

// One meeting of a series. `original` is the start that was planned, which identifies it there.
pub data Occurrence {
  series_line: Int,
  details: Details,
  span: Span,
  original: Moment,
  was_all_day: Bool = false,  // Whether it was planned that way.
  is_edited: Bool,
  may_be_outdated: Bool = false,  // Whether it's an edit of what the master lacks or excludes.
}

// What becomes of a planned start.
pub type Fate = kept | excluded | replaced

// A master or an edit, of which a file may have several copies.
pub trait Version {
  // Makes one of two copies, or returns none if they give different meetings.
  merged_with(take self, other: Self) -> Self?
}

// Two people's copies of a meeting may differ in whether it's busy, and in how they name its place.
// Returns none if they differ in more than that. Their people aren't compared: those were pooled
// before either was read, and there may be as many as there are copies.
fn Details.merged_with(self, other: Details) -> Details? {
  is_same =
    @title == other.title and @is_all_day == other.is_all_day and @is_canceled == other.is_canceled
  if not is_same { return none }
  Details { ..self, location: @location else other.location, is_busy: @is_busy or other.is_busy }
}

pub Master is Version {
  fn merged_with(take self, other: Master) -> Master? {
    is_same = @schedule.is_same_as(other.schedule)
      and @excluded_starts == other.excluded_starts
      and Set.of(@excluded_days) == Set.of(other.excluded_days)
    if not is_same { return none }
    Master { ..self, details: try @details.merged_with(other.details) }
  }
}

pub Edit is Version {
  fn merged_with(take self, other: Edit) -> Edit? {
    if @span != other.span { return none }
    Edit { ..self, details: try @details.merged_with(other.details) }
  }
}

pub fn Master.excludes(self, start: Moment) -> Bool {
  @excluded_starts.has(start) or @excluded_days.any(day => day.has(start))
}

pub fn Series.fate(self, start: Moment) -> Fate {
  if @edits.has(start) { return :replaced }
  if @master is some(master) and master.excludes(start) { :excluded } else { :kept }
}

// Canceling a master cancels its edits too.
pub fn Series.is_canceled(self) -> Bool { @master is some(master) and master.details.is_canceled }

// The master's title, and each edit's.
pub fn Series.titles(self) -> List<Str> {
  var titles = List<Str>()
  if @master is some(master) { titles.push(master.details.title) }
  for _, change in @edits { titles.push(change.details.title) }
  titles
}

pub fn Series.repeats(self) -> Bool {
  @master is some(master)
    and not (master.schedule.patterns.is_empty() and master.schedule.extras.is_empty())
}

pub fn Series.planned(self, period: Span) -> List<Span> {
  if @master is some(master) { master.schedule.spans(period) } else { [] }
}

// Lists what really happens in the period, in no particular order.
pub fn Series.occurrences(self, period: Span) -> List<Occurrence> {
  // Nothing is listed twice, whether it was edited or not.
  claim every item in result { result.count(other => other.original == item.original) == 1 }
  claim every item in result { item.span.is_in(period) and @holds(item) }

  claim every original: Moment {
    if @is_due(original, period) { result.any(item => item.original == original) }
  }

  @apply_exceptions(@planned(period), @outdated_edits(period), period)
}

// Of the edits that are in the period, finds those that replace a start which the master doesn't
// plan, or excludes.
fn Series.outdated_edits(self, period: Span) -> Set<Moment> {
  claim every original, change in @edits {
    if change.span.is_in(period) { @is_marked_rightly(original, result.has(original)) }
  }

  master = @master else return Set()
  originals =
    @edits.filter_map((original, change) => if change.span.is_in(period) { original } else { none })
  if originals.is_empty() { return Set() }

  planned =
    Set.of(master.schedule.starts_around(originals.map(start => Span { start, end: start })))
  Set.of(originals.filter(start => not planned.has(start) or master.excludes(start)))
}

// An edit may be outdated exactly when its master is there, and lacks or excludes its occurrence.
spec fn Series.is_marked_rightly(self, original: Moment, may_be_outdated: Bool) -> Bool {
  master = @master else return not may_be_outdated
  if not master.schedule.plans_start(original) or is_excluded(self, original) {
    return may_be_outdated
  }

  if schedule.is_near_utc(master.schedule.home.value) { not may_be_outdated } else { true }
}

spec fn is_excluded(series: Series, start: Moment) -> Bool {
  series.master is some(master)
    and (master.excluded_starts.has(start)
      or any day in master.excluded_days { day.start <= start < day.end })
}

// Whether this is one of the series' occurrences. One that isn't edited has to be in the schedule,
// which counts the excluded dates too.
pub spec fn Series.holds(self, item: Occurrence) -> Bool {
  is_live =
    not item.details.is_canceled and not (@master is some(master) and master.details.is_canceled)
  is_live
    and item.series_line == @line
    and if @edits.get(item.original) is some(change) {
      item.is_edited
        and item.span == change.span
        and item.details == change.details
        and item.was_all_day == change.was_all_day
        and @is_marked_rightly(item.original, item.may_be_outdated)
    } else {
      @master is some(master)
        and master.schedule.plans(item.span)
        and not is_excluded(self, item.span.start)
        and not item.is_edited
        and not item.may_be_outdated
        and item.original == item.span.start
        and item.details == master.details
        and item.was_all_day == master.details.is_all_day
    }
}

// Whether the occurrence that was planned for `original` has to be listed: it was edited to be in
// the period, or it's there as planned, even if it began earlier, and has no exception.
pub spec fn Series.is_due(self, original: Moment, period: Span) -> Bool {
  if @master is some(master) and master.details.is_canceled { return false }
  if @edits.get(original) is some(change) {
    return not change.details.is_canceled and change.span.is_in(period)
  }

  @master is some(master)
    and schedule.is_near_utc(master.schedule.home.value)
    and not is_excluded(self, original)
    and (any span: Span { master.schedule.plans(span) and span.start == original })
    and every span: Span {
      if master.schedule.plans(span) and span.start == original { span.is_in(period) }
    }
}

// Whether this is the series' occurrence for that planned start.
pub spec fn is_listing_of(item: Occurrence, series: Series, original: Moment) -> Bool {
  item.series_line == series.line and item.original == original and series.holds(item)
}

// What tells one occurrence in a calendar from any other.
pub spec fn identity(item: Occurrence) -> (Int, Moment) { (item.series_line, item.original) }

pub spec fn has_what_is_due(found: [Occurrence], series: Series, period: Span) -> Bool {
  every original: Moment {
    if series.is_due(original, period) {
      any item in found {
        is_listing_of(item, series, original) and item.span.is_in(period)
      }
    }
  }
}

fn Series.apply_exceptions(
  self,
  planned: [Span],
  outdated: Set<Moment>,
  period: Span,
) -> List<Occurrence> {
  proved require planned.all_distinct(span => span.start)

  // An edited occurrence appears once if its new time is in the period, and otherwise not at all.
  claim every original, change in @edits {
    result.count(item => item.original == original)
      == if not @is_canceled() and not change.details.is_canceled and change.span.is_in(period) {
        1
      } else {
        0
      }
  }

  // Any other appears once if it's planned and not excluded, and otherwise not at all.
  claim every start: Moment {
    if not @edits.has(start) {
      result.count(item => item.original == start)
        == if @master is not none
            and not @is_canceled()
            and not is_excluded(self, start)
            and planned.any(span => span.start == start) {
              1
            } else {
              0
            }
    }
  }

  claim every item in result {
    item.series_line == @line
      and item.is_edited == @edits.has(item.original)
      and (item.is_edited
        or (item.original == item.span.start and @master?.details == item.details))
  }

  // An edited one is at its new time. Anything else was planned, so nothing makes up for an
  // excluded date.
  claim every item in result {
    if @edits.get(item.original) is some(change) {
      item.span == change.span and item.details == change.details
    } else {
      planned.has(item.span) and not is_excluded(self, item.span.start)
    }
  }

  claim every item in result { not item.details.is_canceled }
  claim every item in result {
    item.was_all_day == (@edits.get(item.original)?.was_all_day else item.details.is_all_day)
  }

  claim every item in result {
    item.may_be_outdated == (item.is_edited and outdated.has(item.original))
  }

  // A planned occurrence only goes missing because of an exception.
  claim every span in planned {
    @master is none
      or @is_canceled()
      or @edits.has(span.start)
      or is_excluded(self, span.start)
      or result.any(item => item.span == span and item.original == span.start)
  }

  var found = List<Occurrence>()
  if @is_canceled() { return found }

  // Edits are found by their new times, so it doesn't matter where the original ones lie.
  for original, change in @edits {
    if not change.details.is_canceled and change.span.is_in(period) {
      found.push(Occurrence {
        series_line: @line,
        details: change.details,
        span: change.span,
        original,
        was_all_day: change.was_all_day,
        is_edited: true,
        may_be_outdated: outdated.has(original),
      })
    }
  }

  master = @master else return found
  for span in planned {
    if @fate(span.start) == :kept {
      found.push(Occurrence {
        series_line: @line,
        details: master.details,
        span,
        original: span.start,
        was_all_day: master.details.is_all_day,
        is_edited: false,
      })
    }
  }

  found
}
