// Puts in words why something is missing from a day.
import time { Date }
import zone { Zone }
import ./absences { Absence }
import ./rule_wording { mismatch_text, not_picked_text }
import ./series { Series }
import ./wording { date_text, start_text }

pub fn absence_text(viewer: Zone, asked: Date, series: Series, absence: Absence) -> Text {
  is_all_day = series.details().is_all_day
  match absence {
    :series_canceled => if series.repeats() {
      "the whole series was canceled"
    } else {
      "it was canceled"
    }
    :canceled(change) => "the occurrence on {start_text(viewer, change.span.start, change.details.is_all_day)} was canceled"
    :moved(change) =>
      "it was moved to {start_text(viewer, change.span.start, change.details.is_all_day)}"
    :shortened(change) => "the occurrence on {start_text(viewer, change.span.start, change.details.is_all_day)} was shortened"
    :excluded(start) => "{start_text(viewer, start, is_all_day)} is excluded from the series"
    :not_repeating => listed_dates_text(viewer, series)
    :not_begun(first) => "the series doesn't begin until {start_text(viewer, first, is_all_day)}"
    :count_used(count, last) => "its count of {count} ran out on {start_text(viewer, last, is_all_day)}{count_reminder(series)}"
    :past_until(limit) => "the series only runs until {start_text(viewer, limit, is_all_day)}"
    :mismatch(pattern, date, mismatch) =>
      own_date(date, asked) + mismatch_text(pattern, date, mismatch)
    :not_picked(pattern, date) => own_date(date, asked) + not_picked_text(pattern)
    :other_day(start) => {
      verb = if series.fate(start) == :kept { "falls on" } else { "was planned for" }
      "in this time zone, it {verb} {start_text(viewer, start, is_all_day)}"
    }
  }
}

fn listed_dates_text(viewer: Zone, series: Series) -> Text {
  master = series.master else return "the file has only single occurrences of it, on other dates"
  if series.repeats() {
    return "it repeats only on a list of dates, which doesn't have this one"
  }

  first = master.schedule.first_start()
  when = start_text(viewer, first, master.details.is_all_day)
  if series.edits.is_empty() and not master.excludes(first) {
    "it happens only once, on {when}"
  } else {
    "it was planned only once, for {when}"
  }
}

fn count_reminder(series: Series) -> Text {
  master = series.master else panic("only a master has a count")
  if master.excluded_starts.is_empty() and master.excluded_days.is_empty() { return "" }
  ". Excluded dates still use up the count"
}

fn own_date(date: Date, asked: Date) -> Text {
  if date == asked { "" } else { "in its own time zone that would be {date_text(date)}, and " }
}
