// The rows of an agenda: what a calendar holds in a period, and what each of those clashes with.
import ./calendar { Calendar }
import ./choice { Selection }
import ./clashes { clash }
import ./people { Shared }
import ./search { Search, enough_outside, search_around }
import ./series { Occurrence, identity, is_listing_of }
import ./times { Span }

// An occurrence that's on the agenda.
pub data Row {
  occurrence: Occurrence,
  clash_count: Int,
  rivals: List<Rival>,  // The first few.
  may_have_more: Bool,  // Whether the search gave up before the occurrence's start or end.
}

// What a row clashes with, and who is in both if that's to be shown.
pub data Rival { title: Text, shared: Shared? }

// Lists everybody's occurrences in the period, in the agenda's order. If `clashes_of` is somebody's
// address, only that person's clashes count.
pub fn all_rows(
  calendar: Calendar,
  period: Span,
  clashes_of: Text? = none,
  enough: Int = enough_outside,
) -> List<Row> {
  // Nothing is made up, or listed twice.
  claim are_real_and_distinct(result, calendar, period)

  // Nothing that's due goes missing.
  claim every series in calendar.series {
    every original: Moment {
      if series.is_due(original, period) {
        any row in result { is_listing_of(row.occurrence, series, original) }
      }
    }
  }

  // Two that clash are both marked.
  claim every a in 0..result.size {
    every b in 0..result.size {
      if a != b and clash(result[a].occurrence, result[b].occurrence, clashes_of) {
        result[a].clash_count > 0
      }
    }
  }

  // One that's marked clashes with something in the calendar.
  claim every row in result {
    if row.clash_count > 0 and calendar.series.all_distinct(series => series.line) {
      any other: Occurrence {
        identity(other) != identity(row.occurrence)
          and clash(row.occurrence, other, clashes_of)
          and any series in calendar.series { series.holds(other) }
      }
    }
  }

  // Nothing is shown as clear until the whole of it has been searched.
  claim every row in result { row.clash_count > 0 or not row.may_have_more }

  search = search_around(calendar, period, clashes_of, enough)
  prove every at in 0..search.found.size {
    if search.clashes[at].count > 0 and calendar.series.all_distinct(series => series.line) {
      identity(search.found[search.clashes[at].shown[0]]) != identity(search.found[at])
        and clash(search.found[at], search.found[search.clashes[at].shown[0]], clashes_of)
    }
  }

  rows_in(search, period)
}

// Lists the occurrences of the chosen events that the person attends. They're picked out after the
// search for clashes, since a meeting is no less double-booked for being asked about.
pub fn selected_rows(calendar: Calendar, period: Span, selection: Selection) -> List<Row> {
  // It's just that part of the whole, in the same order, and each row keeps its clashes.
  claim result == all_rows(calendar, period, selection.person).filter(row => {
    is_for(row.occurrence, selection.person) and is_chosen(row.occurrence, calendar, selection)
  })

  claim are_real_and_distinct(result, calendar, period)

  // Nobody else's meeting slips in, and nor does another event's.
  claim every row in result {
    is_for(row.occurrence, selection.person)
      and if calendar.series.all_distinct(series => series.line) {
        any series in calendar.series { series.holds(row.occurrence) and selection.chooses(series) }
      }
  }

  // No date of a chosen event goes missing, unless the person doesn't attend it.
  claim every series in calendar.series {
    every original: Moment {
      if selection.chooses(series) and series.is_due(original, period) {
        any item: Occurrence {
          is_listing_of(item, series, original)
            and (not is_for(item, selection.person) or any row in result { row.occurrence == item })
        }
      }
    }
  }

  var rows = all_rows(calendar, period, clashes_of: selection.person)
  lines = selection.chosen_lines(calendar)
  rows.retain(
    row => selection.is_attended(row.occurrence) and lines.has(row.occurrence.series_line)
  )
  rows
}

// Whether each row is one of the calendar's occurrences in the period, and none is there twice. A
// series is known by its line.
spec fn are_real_and_distinct(rows: [Row], calendar: Calendar, period: Span) -> Bool {
  every row in rows {
    row.occurrence.span.is_in(period)
      and any series in calendar.series { series.holds(row.occurrence) }
  }
    and if calendar.series.all_distinct(series => series.line) {
      rows.all_distinct(row => identity(row.occurrence))
    }
}

spec fn is_chosen(item: Occurrence, calendar: Calendar, selection: Selection) -> Bool {
  if selection.words is none { return true }
  any series in calendar.series {
    series.line == item.series_line and selection.chooses(series)
  }
}

spec fn is_for(item: Occurrence, person: Text?) -> Bool {
  if person is some(address) { item.details.people.includes(address) } else { true }
}

fn rows_in(search: Search, period: Span) -> List<Row> {
  claim result.map(row => row.occurrence) == search.found.filter(item => item.span.is_in(period))
  claim every row in result {
    any at in 0..search.found.size {
      row.occurrence == search.found[at]
        and row.clash_count == search.clashes[at].count
        and row.may_have_more == search.reach.cuts_off(search.found[at])
    }
  }

  var rows = List<Row>()
  for at, occurrence in search.found {
    if not occurrence.span.is_in(period) { continue }
    rows.push(Row {
      occurrence,
      clash_count: search.clashes[at].count,
      rivals: search.clashes[at].shown.map(
        other => rival_of(search, occurrence, search.found[other])
      ),
      may_have_more: search.reach.cuts_off(occurrence),
    })
  }

  rows
}

fn rival_of(search: Search, item: Occurrence, other: Occurrence) -> Rival {
  title = other.details.title
  if search.reach.person is not none { return Rival { title, shared: none } }
  Rival { title, shared: item.details.people.shared_with(other.details.people) }
}
