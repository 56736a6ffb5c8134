// Applies a series' exceptions to its schedule. The schedule is worked out first and never sees
// them, which is why an excluded date still uses up the count.
import ./schedule { Schedule }
import ./times { Span }

pub data Details {
  title: Text,
  location: Text? = none,
  is_all_day: Bool = false,
  is_busy: Bool = true,
  is_canceled: Bool = false,
}

// The entry that stands for a whole series. An event that happens once is one with no rule.
pub data Master {
  details: Details,
  schedule: Schedule,
  excluded_starts: Set<Moment> = Set(),
  excluded_days: List<Span> = [],
}

// An entry that replaces one occurrence, which it may move, change or cancel.
pub data Edit { details: Details, span: Span }

// Everything with one UID. Someone who was invited to just one occurrence has no master.
pub data Series {
  uid: Text,
  line: Int = 0,  // Where its first entry begins in the file.
  master: Master? = none,
  edits: Map<Moment, Edit> = Map(),  // By the start that each one replaces.
}

// A line of the agenda. `original` is the start that was planned, which identifies it in its
// series.
pub data Occurrence {
  series_line: Int,
  details: Details,
  span: Span,
  original: Moment,
  is_edited: Bool,
}

// What becomes of a planned start.
pub type Fate = kept | excluded | replaced

pub fn Master.excludes(self, start: Moment) -> Bool {
  @excluded_starts.has(start) or @excluded_days.any(day => day.has(start))
}

pub fn Series.fate(self, start: Moment) -> Fate {
  if @edits.has(start) { return :replaced }
  if @master is some(master) and master.excludes(start) { :excluded } else { :kept }
}

// The details that stand for the whole series.
pub fn Series.details(self) -> Details {
  if @master is some(master) { return master.details }
  @edits.values().first()?.details else panic("a series has at least one entry")
}

// Canceling a master cancels its edits too.
pub fn Series.is_canceled(self) -> Bool { @master is some(master) and master.details.is_canceled }

pub fn Series.planned(self, period: Span) -> List<Span> {
  if @master is some(master) { master.schedule.spans(period) } else { [] }
}

// Lists what really happens in the period, in no particular order.
pub fn Series.occurrences(self, period: Span) -> List<Occurrence> {
  @apply_exceptions(@planned(period), period)
}

fn Series.apply_exceptions(self, planned: [Span], period: Span) -> List<Occurrence> {
  var found = List<Occurrence>()
  if @is_canceled() { return found }

  // Edits are found by their new times, so it doesn't matter where the original ones lie.
  for original, change in @edits {
    if not change.details.is_canceled and change.span.is_in(period) {
      found.push(Occurrence {
        series_line: @line,
        details: change.details,
        span: change.span,
        original,
        is_edited: true,
      })
    }
  }

  master = @master else return found
  for span in planned {
    if @fate(span.start) == :kept {
      found.push(Occurrence {
        series_line: @line,
        details: master.details,
        span,
        original: span.start,
        is_edited: false,
      })
    }
  }

  found
}
