// The rows of an agenda: what a calendar holds in a period, and what each of those clashes with.
import ./calendar { Calendar }
import ./choice { Selection }
import ./clashes { clash }
import ./people { Shared }
import ./search { Search, enough_outside, search_around }
import ./series { Occurrence, identity, is_listing_of }
import ./times { Span }

// An occurrence that's on the agenda.
pub data Entry {
  occurrence: Occurrence,
  clash_count: Int,
  rivals: List<Rival>,  // The first few.
  may_have_more: Bool,  // Whether the search gave up before the occurrence's start or end.
}

// What an entry clashes with, and who is in both if that's to be shown.
pub data Rival { title: Text, shared: Shared? }

// Lists the period's occurrences, in the agenda's order. With a person, it still has them all, but
// only those that the person attends can clash.
pub fn entries(
  calendar: Calendar,
  period: Span,
  person: Text? = none,
  enough: Int = enough_outside,
) -> List<Entry> {
  claim every entry in result {
    entry.occurrence.span.is_in(period)
      and any series in calendar.series { series.holds(entry.occurrence) }
  }

  claim every series in calendar.series {
    every original: Moment {
      if series.is_due(original, period) {
        any entry in result { is_listing_of(entry.occurrence, series, original) }
      }
    }
  }

  // Nothing is listed twice. A series is known by its line.
  claim if calendar.series.all_distinct(series => series.line) {
    result.all_distinct(entry => identity(entry.occurrence))
  }

  // Two that clash are both marked, and one that's marked clashes with something in the calendar.
  claim every a in 0..result.size {
    every b in 0..result.size {
      if a != b and clash(result[a].occurrence, result[b].occurrence, person) {
        result[a].clash_count > 0
      }
    }
  }

  claim every entry in result {
    if entry.clash_count > 0 and calendar.series.all_distinct(series => series.line) {
      any other: Occurrence {
        identity(other) != identity(entry.occurrence)
          and clash(entry.occurrence, other, person)
          and any series in calendar.series { series.holds(other) }
      }
    }
  }

  // Nothing is shown as clear until the whole of it has been searched.
  claim every entry in result { entry.clash_count > 0 or not entry.may_have_more }

  search = search_around(calendar, period, person, enough)
  prove every at in 0..search.found.size {
    if search.clashes[at].count > 0 and calendar.series.all_distinct(series => series.line) {
      identity(search.found[search.clashes[at].named[0]]) != identity(search.found[at])
        and clash(search.found[at], search.found[search.clashes[at].named[0]], person)
    }
  }

  entries_in(search, period)
}

// Lists a person's agenda, or the full one if there's no person.
pub fn attended_entries(calendar: Calendar, period: Span, person: Text?) -> List<Entry> {
  claim every entry in result {
    is_for(entry.occurrence, person)
      and entry.occurrence.span.is_in(period)
      and any series in calendar.series { series.holds(entry.occurrence) }
  }

  // What's due is only left out if the person doesn't attend it.
  claim every series in calendar.series {
    every original: Moment {
      if series.is_due(original, period) {
        any item: Occurrence {
          is_listing_of(item, series, original)
            and (not is_for(item, person) or any entry in result { entry.occurrence == item })
        }
      }
    }
  }

  claim if calendar.series.all_distinct(series => series.line) {
    result.all_distinct(entry => identity(entry.occurrence))
  }

  // Each keeps its clashes.
  claim result
    == entries(calendar, period, person).filter(entry => is_for(entry.occurrence, person))

  var listed = entries(calendar, period, person)
  if person is some(address) {
    listed.retain(entry => entry.occurrence.details.people.includes(address))
  }

  listed
}

// Lists just the chosen events' part of that agenda. They're picked
// out after the search for clashes, since a meeting is no less double-booked for being asked about.
pub fn chosen_entries(calendar: Calendar, period: Span, selection: Selection) -> List<Entry> {
  // It has just the chosen ones, in the same order, and each keeps its clashes.
  claim result == attended_entries(calendar, period, selection.person)
    .filter(entry => is_chosen(entry.occurrence, calendar, selection))

  // No other event's occurrence slips in.
  claim every entry in result {
    if calendar.series.all_distinct(series => series.line) {
      any series in calendar.series { series.holds(entry.occurrence) and selection.chooses(series) }
    }
  }

  // No date of a chosen event goes missing, unless the person doesn't attend it.
  claim every series in calendar.series {
    every original: Moment {
      if selection.chooses(series) and series.is_due(original, period) {
        any item: Occurrence {
          is_listing_of(item, series, original)
            and (not is_for(item, selection.person)
              or any entry in result { entry.occurrence == item })
        }
      }
    }
  }

  claim if calendar.series.all_distinct(series => series.line) {
    result.all_distinct(entry => identity(entry.occurrence))
  }

  var listed = attended_entries(calendar, period, selection.person)
  if selection.words is not none {
    lines = selection.chosen_lines(calendar)
    listed.retain(entry => lines.has(entry.occurrence.series_line))
  }

  listed
}

spec fn is_chosen(item: Occurrence, calendar: Calendar, selection: Selection) -> Bool {
  if selection.words is none { return true }
  any series in calendar.series {
    series.line == item.series_line and selection.chooses(series)
  }
}

spec fn is_for(item: Occurrence, person: Text?) -> Bool {
  if person is some(address) { item.details.people.includes(address) } else { true }
}

fn entries_in(search: Search, period: Span) -> List<Entry> {
  claim result.map(entry => entry.occurrence)
    == search.found.filter(item => item.span.is_in(period))
  claim every entry in result {
    any at in 0..search.found.size {
      entry.occurrence == search.found[at]
        and entry.clash_count == search.clashes[at].count
        and entry.may_have_more == search.reach.cuts_off(search.found[at])
    }
  }

  var listed = List<Entry>()
  for at, occurrence in search.found {
    if not occurrence.span.is_in(period) { continue }
    listed.push(Entry {
      occurrence,
      clash_count: search.clashes[at].count,
      rivals: search.clashes[at].named.map(
        other => rival_of(search, occurrence, search.found[other])
      ),
      may_have_more: search.reach.cuts_off(occurrence),
    })
  }

  listed
}

fn rival_of(search: Search, item: Occurrence, other: Occurrence) -> Rival {
  title = other.details.title
  if search.reach.person is not none { return Rival { title, shared: none } }
  Rival { title, shared: item.details.people.shared_with(other.details.people) }
}
