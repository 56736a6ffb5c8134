// Finds what a calendar holds in a period, and what each of those occurrences clashes with. One
// that crosses an end of the period may clash outside it, so the search goes on past the ends.
import ./calendar { Calendar }
import ./clashes { Clashes, blocks_time, clash, is_founded }
import ./series { Occurrence, Series }
import ./times { Length, Span }

// An occurrence that's on the agenda.
pub data Entry {
  occurrence: Occurrence,
  clash_count: Int,
  clash_titles: List<Text>,  // The first few.
  may_have_more: Bool,       // Whether the search gave up before the occurrence's start or end.
}

// An event may last for centuries, and clash with millions of others. So once the search has this
// many occurrences outside the period, it only goes on for an event that hasn't clashed yet.
const enough_outside = 1000

// Lists the period's occurrences, in the agenda's order.
pub fn entries(calendar: Calendar, period: Span, enough: Int = enough_outside) -> List<Entry> {
  claim every entry in result {
    entry.occurrence.span.is_in(period)
      and any series in calendar.series { series.holds(entry.occurrence) }
  }

  claim every series in calendar.series {
    every original: Moment {
      if series.is_due(original, period) {
        any entry in result { is_listing_of(entry.occurrence, series, original) }
      }
    }
  }

  // Nothing is listed twice. A series is known by its line.
  claim if calendar.series.all_distinct(series => series.line) {
    result.all_distinct(entry => identity(entry.occurrence))
  }

  // Two that clash are both marked, and one that's marked clashes with something in the calendar.
  claim every a in 0..result.size {
    every b in 0..result.size {
      if a != b and clash(result[a].occurrence, result[b].occurrence) { result[a].clash_count > 0 }
    }
  }

  claim every entry in result {
    if entry.clash_count > 0 and calendar.series.all_distinct(series => series.line) {
      any other: Occurrence {
        identity(other) != identity(entry.occurrence)
          and clash(entry.occurrence, other)
          and any series in calendar.series { series.holds(other) }
      }
    }
  }

  // Nothing is shown as clear until the whole of it has been searched.
  claim every entry in result { entry.clash_count > 0 or not entry.may_have_more }

  search = search_around(calendar, period, enough)
  prove every at in 0..search.found.size {
    if search.clashes[at].count > 0 and calendar.series.all_distinct(series => series.line) {
      identity(search.found[search.clashes[at].named[0]]) != identity(search.found[at])
        and clash(search.found[at], search.found[search.clashes[at].named[0]])
    }
  }

  search.entries(period)
}

spec fn is_listing_of(item: Occurrence, series: Series, original: Moment) -> Bool {
  item.series_line == series.line and item.original == original and series.holds(item)
}

spec fn identity(item: Occurrence) -> (Int, Moment) { (item.series_line, item.original) }

spec fn covers(outer: Span, inner: Span) -> Bool {
  outer.start <= inner.start and inner.end <= outer.end
}

// What was found in a span of time, and the clashes among that.
type Search { span: Span, found: List<Occurrence>, clashes: List<Clashes> }
  claim @clashes.size == @found.size and every a in 0..@found.size {
    is_founded(@found, a, @clashes[a]) and every b in 0..@found.size {
      if a != b and clash(@found[a], @found[b]) { @clashes[a].count > 0 }
    }
  }

// Whether the search has all that's due in the period, nothing that isn't in the calendar, and
// nothing twice.
spec fn Search.is_faithful(self, calendar: Calendar, period: Span) -> Bool {
  every item in @found {
    any series in calendar.series { series.holds(item) }
  }
    and (if calendar.series.all_distinct(series => series.line) {
      @found.all_distinct(item => identity(item))
    })
    and every series in calendar.series { has_what_is_due(@found, series, period) }
}

spec fn has_what_is_due(found: [Occurrence], series: Series, period: Span) -> Bool {
  every original: Moment {
    if series.is_due(original, period) {
      any item in found {
        is_listing_of(item, series, original) and item.span.is_in(period)
      }
    }
  }
}

fn search_around(calendar: Calendar, period: Span, enough: Int) -> Search {
  claim result.is_faithful(calendar, period)

  // It has all that takes up time in its span, which covers each listed event that hasn't clashed.
  claim every series in calendar.series {
    every item in series.occurrences(result.span) {
      if item.details.is_busy and item.span.start < item.span.end { result.found.has(item) }
    }
  }

  claim every at, item in result.found {
    if item.span.is_in(period) and result.cuts_off(item) { result.clashes[at].count > 0 }
  }

  var margin = 24h  // That's enough for most periods, so they're searched just once.
  var span = Span { start: period.start - margin, end: period.end + margin }
  loop {
    invariant margin >= 0s
      and covers(Span { start: period.start - margin, end: period.end + margin }, span)

    search = Search.new(calendar, period, span)
    is_large = search.found.count(item => not item.span.is_in(period)) >= enough
    var needed = span
    for at, item in search.found {
      invariant needed != span or every done in 0..at {
        if search.found[done].span.is_in(period) and search.cuts_off(search.found[done]) {
          search.clashes[done].count > 0
        }
      }

      if item.span.is_in(period)
          and search.cuts_off(item)
          and not (is_large and search.clashes[at].count > 0) {
        needed = Span {
          start: min(needed.start, item.span.start),
          end: max(needed.end, item.span.end),
        }
      }
    }

    if needed == span { return search }
    margin = margin * 4
    span = Span {
      start: max(needed.start, period.start - margin),
      end: min(needed.end, period.end + margin),
    }
  }
}

fn Search.new(calendar: Calendar, period: Span, span: Span) -> Search {
  proved require covers(span, period)
  claim result.span == span and result.is_faithful(calendar, period)
  claim every series in calendar.series {
    every item in series.occurrences(span) {
      if item.details.is_busy and item.span.start < item.span.end { result.found.has(item) }
    }
  }

  claim is_permutation(
    result.found,
    calendar.series.flat_map(series => series.occurrences(reach(series, period, span))),
  )

  var found = gather(calendar.series, period, span)
  found.sort_by(
    item => (item.span.start, not item.details.is_all_day, item.span.end, item.details.title[..])
  )
  Search { span, clashes: clashes.find(found), found }
}

fn gather(all: [Series], period: Span, span: Span) -> List<Occurrence> {
  proved require covers(span, period)
  claim every series in all { has_what_is_due(result, series, period) }
  claim result == all.flat_map(series => series.occurrences(reach(series, period, span)))
  claim if all.all_distinct(series => series.line) { result.all_distinct(item => identity(item)) }

  var found = List<Occurrence>()
  for at, series in all {
    invariant every item in found {
      any done in 0..at { all[done].line == item.series_line }
    }

    found.append(series.occurrences(reach(series, period, span)))
  }

  found
}

// A series that can't clash, such as a daily reminder, isn't searched outside the period.
fn reach(series: Series, period: Span, span: Span) -> Span {
  if can_clash(series) { span } else { period }
}

fn can_clash(series: Series) -> Bool {
  claim every item: Occurrence {
    if series.holds(item) and blocks_time(item) { result }
  }

  if series.edits.any((_, change) => change.details.is_busy and change.span.has_length()) {
    return true
  }

  master = series.master else return false
  master.details.is_busy
    and (master.schedule.length != Length {}
      or master.schedule.extras.any(span => span.has_length()))
}

// Whether the occurrence could clash at a time that wasn't searched.
fn Search.cuts_off(self, item: Occurrence) -> Bool {
  claim result or every other: Occurrence {
    if clash(item, other) { other.span.is_in(@span) }
  }

  blocks_time(item) and (item.span.start < @span.start or item.span.end > @span.end)
}

fn Search.entries(self, period: Span) -> List<Entry> {
  claim result.map(entry => entry.occurrence) == @found.filter(item => item.span.is_in(period))
  claim every entry in result {
    any at in 0..@found.size {
      entry.occurrence == @found[at]
        and entry.clash_count == @clashes[at].count
        and entry.may_have_more == @cuts_off(@found[at])
    }
  }

  var listed = List<Entry>()
  for at, occurrence in @found {
    if not occurrence.span.is_in(period) { continue }
    listed.push(Entry {
      occurrence,
      clash_count: @clashes[at].count,
      clash_titles: @clashes[at].named.map(other => @found[other].details.title),
      may_have_more: @cuts_off(occurrence),
    })
  }

  listed
}
