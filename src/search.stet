// Finds a period's occurrences, and all that they clash with. One that crosses an end of the period
// may clash outside it, so the search is widened past the ends until each such one is settled.
import ./calendar { Calendar }
import ./clashes { Clashes, clash, is_founded, is_in_order }
import ./expansions { Expansions }
import ./reach { Reach }
import ./series { Occurrence, Series, has_what_is_due, identity }
import ./times { Span }

// An event may last for centuries, and clash with millions of others. So once the search has this
// many occurrences outside the period, it only goes on for an event that hasn't clashed yet.
pub const enough_outside = 1000

// What was found within some reach, and the clashes among that.
pub type Search {
  pub readonly reach: Reach,
  pub readonly found: List<Occurrence>,
  pub readonly clashes: List<Clashes>,
}
  claim @clashes.size == @found.size and every a in 0..@found.size {
    is_founded(@found, a, @clashes[a], @reach.person) and every b in 0..@found.size {
      if a != b and clash(@found[a], @found[b], @reach.person) { @clashes[a].count > 0 }
    }
  }

// Whether a search has all that's due in the period, nothing that isn't in the calendar, and
// nothing twice.
pub spec fn is_faithful(found: [Occurrence], calendar: Calendar, period: Span) -> Bool {
  every item in found {
    any series in calendar.series { series.holds(item) }
  }
    and (if calendar.series.all_distinct(series => series.line) {
      found.all_distinct(item => identity(item))
    })
    and every series in calendar.series { has_what_is_due(found, series, period) }
}

pub fn search_around(calendar: Calendar, period: Span, person: Text?, enough: Int) -> Search {
  claim result.reach.person == person and is_faithful(result.found, calendar, period)

  // It has all that's within its reach, which covers each listed event that hasn't clashed.
  claim every series in calendar.series {
    every item in series.occurrences(result.reach.of_series(series, period)) {
      result.found.has(item)
    }
  }

  claim every at, item in result.found {
    if item.span.is_in(period) and result.reach.cuts_off(item) { result.clashes[at].count > 0 }
  }

  var margin = 24h  // That's enough for most periods, so they're searched just once.
  var reach = Reach.new(person, near: period.with_margin(margin))
  var expansions = Expansions.new()
  loop {
    found = gather_in_order(calendar, period, reach, edit expansions)
    unsettled = unsettled_among(found, period, reach, enough)
    if unsettled.is_empty() {
      return Search { reach, clashes: clashes.find(found, person), found }
    }

    margin = margin * 4
    for at in unsettled { reach.widen(found[at], limit: period.with_margin(margin)) }
  }
}

// Returns the positions of the listed occurrences that the search has to be widened for.
fn unsettled_among(found: [Occurrence], period: Span, reach: Reach, enough: Int) -> List<Int> {
  proved require is_in_order(found)
  claim every at, item in found {
    if item.span.is_in(period) and reach.cuts_off(item) and not result.has(at) {
      any other in 0..found.size { other != at and clash(item, found[other], reach.person) }
    }
  }

  var cut_off = List<Int>()
  for at, item in found {
    invariant clashes.are_positions(cut_off, at)

    if item.span.is_in(period) and reach.cuts_off(item) { cut_off.push(at) }
  }

  if cut_off.is_empty() or found.count(item => not item.span.is_in(period)) < enough {
    return cut_off
  }

  clashes.clear_among(found, cut_off, reach.person)
}

fn gather_in_order(
  calendar: Calendar,
  period: Span,
  reach: Reach,
  edit expansions: Expansions,
) -> List<Occurrence> {
  proved require expansions.agree_with(calendar.series)
  claim expansions.agree_with(calendar.series) and is_in_order(result)
  claim is_faithful(result, calendar, period)
  claim is_permutation(
    result,
    calendar.series.flat_map(series => series.occurrences(reach.of_series(series, period))),
  )

  var found = gather(calendar.series, period, reach, edit expansions)
  found.sort_by(
    item => (item.span.start, not item.details.is_all_day, item.span.end, item.details.title[..])
  )
  found
}

fn gather(
  all: [Series],
  period: Span,
  reach: Reach,
  edit expansions: Expansions,
) -> List<Occurrence> {
  proved require expansions.agree_with(all)
  claim expansions.agree_with(all)
  claim every item in result {
    any series in all { series.holds(item) }
  }

  claim every series in all { has_what_is_due(result, series, period) }
  claim result == all.flat_map(series => series.occurrences(reach.of_series(series, period)))
  claim if all.all_distinct(series => series.line) { result.all_distinct(item => identity(item)) }

  var found = List<Occurrence>()
  for at, series in all {
    found.append(expansions.expand(all, at, reach.of_series(series, period)))
  }

  found
}
