// How far past a period's ends the search for clashes goes. Each roster has its own span, since one
// person's event may last for centuries, and other people's series can't be expanded that far.
import ./clashes { blocks_time, clash }
import ./people { People, Roster }
import ./series { Occurrence, Series }
import ./times { Length, Span }

// `near` is the span for a roster that hasn't been widened.
pub data Reach { person: Text?, near: Span, widened: Map<Roster, Span> = Map() }

fn Reach.of_roster(self, roster: Roster) -> Span { @widened.get(roster) else @near }

// Whether the occurrence could clash at a time that isn't searched.
pub fn Reach.cuts_off(self, item: Occurrence) -> Bool {
  blocks_time(item)
    and not @near.covers(item.span)
    and item.details.people.rival_rosters(@person)
      .any(roster => not @of_roster(roster).covers(item.span))
}

// Takes in as much of the occurrence as is within the limit, for all that could clash with it.
pub fn Reach.widen(edit self, item: Occurrence, limit: Span) {
  for roster in item.details.people.rival_rosters(@person) {
    @widened[roster] = @of_roster(roster).joined(item.span.within(limit))
  }
}

// Where to look for a series' occurrences. One that can't clash, such as a daily reminder, isn't
// searched outside the period.
pub fn Reach.of_series(self, series: Series, period: Span) -> Span {
  if not can_clash(series) { return period }

  var span = @of_people(series.master?.details.people else People.everyone, period)

  // An edit's own guests only take the series as far as that edit.
  for _, change in series.edits {
    if change.span.is_in(span) { continue }
    wanted = @of_people(change.details.people, period)
    if change.span.is_in(wanted) { span = span.joined(change.span.within(wanted)) }
  }

  span
}

fn Reach.of_people(self, people: People, period: Span) -> Span {
  var span = period
  for roster in people.rosters(@person) { span = span.joined(@of_roster(roster)) }
  span
}

fn can_clash(series: Series) -> Bool {
  claim every item: Occurrence {
    if series.holds(item) and blocks_time(item) { result }
  }

  if series.edits.any((_, change) => change.details.is_busy and change.span.has_length()) {
    return true
  }

  master = series.master else return false
  master.details.is_busy
    and (master.schedule.length != Length {}
      or master.schedule.extras.any(span => span.has_length()))
}
