// Finds what a calendar holds in a period, and what each of those occurrences clashes with. One
// that crosses an end of the period may clash outside it, so the search goes on past the ends.
import ./calendar { Calendar }
import ./choice { is_named, named_lines }
import ./clashes { Clashes, clash, is_founded, is_in_order }
import ./people { Shared }
import ./reach { Reach }
import ./series { Occurrence, Series }
import ./times { Span }

// An occurrence that's on the agenda.
pub data Entry {
  occurrence: Occurrence,
  clash_count: Int,
  rivals: List<Rival>,  // The first few.
  may_have_more: Bool,  // Whether the search gave up before the occurrence's start or end.
}

// What an entry clashes with, and who is in both if that's to be shown.
pub data Rival { title: Text, shared: Shared? }

// An event may last for centuries, and clash with millions of others. So once the search has this
// many occurrences outside the period, it only goes on for an event that hasn't clashed yet.
const enough_outside = 1000

// Lists the period's occurrences, in the agenda's order. With a person, it still has them all, but
// only those that the person attends can clash.
pub fn entries(
  calendar: Calendar,
  period: Span,
  person: Text? = none,
  enough: Int = enough_outside,
) -> List<Entry> {
  claim every entry in result {
    entry.occurrence.span.is_in(period)
      and any series in calendar.series { series.holds(entry.occurrence) }
  }

  claim every series in calendar.series {
    every original: Moment {
      if series.is_due(original, period) {
        any entry in result { is_listing_of(entry.occurrence, series, original) }
      }
    }
  }

  // Nothing is listed twice. A series is known by its line.
  claim if calendar.series.all_distinct(series => series.line) {
    result.all_distinct(entry => identity(entry.occurrence))
  }

  // Two that clash are both marked, and one that's marked clashes with something in the calendar.
  claim every a in 0..result.size {
    every b in 0..result.size {
      if a != b and clash(result[a].occurrence, result[b].occurrence, person) {
        result[a].clash_count > 0
      }
    }
  }

  claim every entry in result {
    if entry.clash_count > 0 and calendar.series.all_distinct(series => series.line) {
      any other: Occurrence {
        identity(other) != identity(entry.occurrence)
          and clash(entry.occurrence, other, person)
          and any series in calendar.series { series.holds(other) }
      }
    }
  }

  // Nothing is shown as clear until the whole of it has been searched.
  claim every entry in result { entry.clash_count > 0 or not entry.may_have_more }

  search = search_around(calendar, period, person, enough)
  prove every at in 0..search.found.size {
    if search.clashes[at].count > 0 and calendar.series.all_distinct(series => series.line) {
      identity(search.found[search.clashes[at].named[0]]) != identity(search.found[at])
        and clash(search.found[at], search.found[search.clashes[at].named[0]], person)
    }
  }

  search.entries(period)
}

// Lists a person's agenda, or the full one if there's no person.
pub fn attended_entries(calendar: Calendar, period: Span, person: Text?) -> List<Entry> {
  claim every entry in result {
    is_for(entry.occurrence, person)
      and entry.occurrence.span.is_in(period)
      and any series in calendar.series { series.holds(entry.occurrence) }
  }

  // What's due is only left out if the person doesn't attend it.
  claim every series in calendar.series {
    every original: Moment {
      if series.is_due(original, period) {
        any item: Occurrence {
          is_listing_of(item, series, original)
            and (not is_for(item, person) or any entry in result { entry.occurrence == item })
        }
      }
    }
  }

  claim if calendar.series.all_distinct(series => series.line) {
    result.all_distinct(entry => identity(entry.occurrence))
  }

  // Each keeps its clashes.
  claim result
    == entries(calendar, period, person).filter(entry => is_for(entry.occurrence, person))

  var listed = entries(calendar, period, person)
  if person is some(address) {
    listed.retain(entry => entry.occurrence.details.people.includes(address))
  }

  listed
}

// Lists just the `wanted` events' part of that agenda, or all of it if that's none. They're picked
// out after the search for clashes, since a meeting is no less double-booked for being asked about.
pub fn chosen_entries(
  calendar: Calendar,
  period: Span,
  person: Text?,
  wanted: Text?,
) -> List<Entry> {
  // It has just the chosen ones, in the same order, and each keeps its clashes.
  claim result == attended_entries(calendar, period, person)
    .filter(entry => is_chosen(entry.occurrence, calendar, wanted))

  // No other event's occurrence slips in.
  claim every entry in result {
    if wanted is some(words) and calendar.series.all_distinct(series => series.line) {
      any series in calendar.series { series.holds(entry.occurrence) and is_named(series, words) }
    }
  }

  // No date of a chosen event goes missing, unless the person doesn't attend it.
  claim every series in calendar.series {
    every original: Moment {
      if wanted is some(words) and is_named(series, words) and series.is_due(original, period) {
        any item: Occurrence {
          is_listing_of(item, series, original)
            and (not is_for(item, person) or any entry in result { entry.occurrence == item })
        }
      }
    }
  }

  claim if calendar.series.all_distinct(series => series.line) {
    result.all_distinct(entry => identity(entry.occurrence))
  }

  var listed = attended_entries(calendar, period, person)
  if wanted is some(words) {
    lines = named_lines(calendar, words)
    listed.retain(entry => lines.has(entry.occurrence.series_line))
  }

  listed
}

spec fn is_chosen(item: Occurrence, calendar: Calendar, wanted: Text?) -> Bool {
  words = wanted else return true
  any series in calendar.series { series.line == item.series_line and is_named(series, words) }
}

spec fn is_for(item: Occurrence, person: Text?) -> Bool {
  if person is some(address) { item.details.people.includes(address) } else { true }
}

spec fn is_listing_of(item: Occurrence, series: Series, original: Moment) -> Bool {
  item.series_line == series.line and item.original == original and series.holds(item)
}

spec fn identity(item: Occurrence) -> (Int, Moment) { (item.series_line, item.original) }

// What was found within some reach, and the clashes among that.
type Search { reach: Reach, found: List<Occurrence>, clashes: List<Clashes> }
  claim @clashes.size == @found.size and every a in 0..@found.size {
    is_founded(@found, a, @clashes[a], @reach.person) and every b in 0..@found.size {
      if a != b and clash(@found[a], @found[b], @reach.person) { @clashes[a].count > 0 }
    }
  }

// Whether a search has all that's due in the period, nothing that isn't in the calendar, and
// nothing twice.
spec fn is_faithful(found: [Occurrence], calendar: Calendar, period: Span) -> Bool {
  every item in found {
    any series in calendar.series { series.holds(item) }
  }
    and (if calendar.series.all_distinct(series => series.line) {
      found.all_distinct(item => identity(item))
    })
    and every series in calendar.series { has_what_is_due(found, series, period) }
}

spec fn has_what_is_due(found: [Occurrence], series: Series, period: Span) -> Bool {
  every original: Moment {
    if series.is_due(original, period) {
      any item in found {
        is_listing_of(item, series, original) and item.span.is_in(period)
      }
    }
  }
}

fn search_around(calendar: Calendar, period: Span, person: Text?, enough: Int) -> Search {
  claim result.reach.person == person and is_faithful(result.found, calendar, period)

  // It has all that's within its reach, which covers each listed event that hasn't clashed.
  claim every series in calendar.series {
    every item in series.occurrences(result.reach.of_series(series, period)) {
      result.found.has(item)
    }
  }

  claim every at, item in result.found {
    if item.span.is_in(period) and result.reach.cuts_off(item) { result.clashes[at].count > 0 }
  }

  var margin = 24h  // That's enough for most periods, so they're searched just once.
  var reach = Reach.new(person, near: period.with_margin(margin))
  var expansions = Map<Int, Expansion>()
  loop {
    found = gather_in_order(calendar, period, reach, edit expansions)
    unsettled = unsettled_among(found, period, reach, enough)
    if unsettled.is_empty() {
      return Search { reach, clashes: clashes.find(found, person), found }
    }

    margin = margin * 4
    for at in unsettled { reach.widen(found[at], limit: period.with_margin(margin)) }
  }
}

// Returns the positions of the listed occurrences that the search has to be widened for.
fn unsettled_among(found: [Occurrence], period: Span, reach: Reach, enough: Int) -> List<Int> {
  proved require is_in_order(found)
  claim every at, item in found {
    if item.span.is_in(period) and reach.cuts_off(item) and not result.has(at) {
      any other in 0..found.size { other != at and clash(item, found[other], reach.person) }
    }
  }

  var cut_off = List<Int>()
  for at, item in found {
    invariant clashes.are_positions(cut_off, at)

    if item.span.is_in(period) and reach.cuts_off(item) { cut_off.push(at) }
  }

  if cut_off.is_empty() or found.count(item => not item.span.is_in(period)) < enough {
    return cut_off
  }

  clashes.clear_among(found, cut_off, reach.person)
}

// A series' occurrences in a span. They're kept by the series' position, since widening the search
// for one person leaves most series' spans as they were.
data Expansion { span: Span, occurrences: List<Occurrence> }

spec fn is_expansion(items: [Occurrence], series: Series, span: Span) -> Bool {
  has_what_is_due(items, series, span) and every item in items {
    series.holds(item) and items.count(other => other.original == item.original) == 1
  }
}

spec fn are_true(expansions: Map<Int, Expansion>, all: [Series]) -> Bool {
  every at, kept in expansions {
    0 <= at < all.size
      and kept.occurrences == all[at].occurrences(kept.span)
      and is_expansion(kept.occurrences, all[at], kept.span)
  }
}

fn gather_in_order(
  calendar: Calendar,
  period: Span,
  reach: Reach,
  edit expansions: Map<Int, Expansion>,
) -> List<Occurrence> {
  proved require are_true(expansions, calendar.series)
  claim are_true(expansions, calendar.series) and is_in_order(result)
  claim is_faithful(result, calendar, period)
  claim is_permutation(
    result,
    calendar.series.flat_map(series => series.occurrences(reach.of_series(series, period))),
  )

  var found = gather(calendar.series, period, reach, edit expansions)
  found.sort_by(
    item => (item.span.start, not item.details.is_all_day, item.span.end, item.details.title[..])
  )
  found
}

fn gather(
  all: [Series],
  period: Span,
  reach: Reach,
  edit expansions: Map<Int, Expansion>,
) -> List<Occurrence> {
  proved require are_true(expansions, all)
  claim are_true(expansions, all)
  claim every item in result {
    any series in all { series.holds(item) }
  }

  claim every series in all { has_what_is_due(result, series, period) }
  claim result == all.flat_map(series => series.occurrences(reach.of_series(series, period)))
  claim if all.all_distinct(series => series.line) { result.all_distinct(item => identity(item)) }

  var found = List<Occurrence>()
  for at, series in all {
    found.append(expand(all, at, reach.of_series(series, period), edit expansions))
  }

  found
}

fn expand(
  all: [Series],
  at: Int,
  span: Span,
  edit expansions: Map<Int, Expansion>,
) -> List<Occurrence> {
  proved require 0 <= at < all.size, are_true(expansions, all)
  claim are_true(expansions, all) and result == all[at].occurrences(span)
  claim is_expansion(result, all[at], span)

  if expansions.get(at) is some(kept) and kept.span == span { return kept.occurrences }
  occurrences = all[at].occurrences(span)

  // A series that's everyone's is widened for anybody's event, so a copy would seldom be used.
  if all[at].master?.details.people is some(:named(_)) {
    expansions[at] = Expansion { span, occurrences }
  }

  occurrences
}

fn Search.entries(self, period: Span) -> List<Entry> {
  claim result.map(entry => entry.occurrence) == @found.filter(item => item.span.is_in(period))
  claim every entry in result {
    any at in 0..@found.size {
      entry.occurrence == @found[at]
        and entry.clash_count == @clashes[at].count
        and entry.may_have_more == @reach.cuts_off(@found[at])
    }
  }

  var listed = List<Entry>()
  for at, occurrence in @found {
    if not occurrence.span.is_in(period) { continue }
    listed.push(Entry {
      occurrence,
      clash_count: @clashes[at].count,
      rivals: @clashes[at].named.map(other => @rival_of(occurrence, @found[other])),
      may_have_more: @reach.cuts_off(occurrence),
    })
  }

  listed
}

fn Search.rival_of(self, item: Occurrence, other: Occurrence) -> Rival {
  title = other.details.title
  if @reach.person is not none { return Rival { title, shared: none } }
  Rival { title, shared: item.details.people.shared_with(other.details.people) }
}
