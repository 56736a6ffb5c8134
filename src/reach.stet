// How far past a period's ends the search for clashes goes. Each roster has its own span, since one
// person's event may last for centuries, and other people's series can't be expanded that far.
import ./clashes { blocks_time, clash }
import ./people { People, Roster, rosters_find_who_meets }
import ./series { Occurrence, Series }
import ./times { Length, Span }

// `near` is the span for a roster that hasn't been widened.
pub type Reach { pub readonly person: Text?, near: Span, widened: Map<Roster, Span> = Map() }
  claim every _, span in @widened { span.covers(@near) }

pub fn Reach.new(person: Text?, near: Span) -> Reach { Reach { person, near } }

fn Reach.of_roster(self, roster: Roster) -> Span { @widened.get(roster) else @near }

spec fn Reach.takes_in(self, item: Occurrence) -> Bool {
  blocks_time(item) and any roster: Roster {
    item.details.people.is_on(roster, @person) and item.span.is_in(@of_roster(roster))
  }
}

// Whether the occurrence could clash at a time that isn't searched.
pub fn Reach.cuts_off(self, item: Occurrence) -> Bool {
  claim every other: Occurrence {
    if not result and clash(item, other, @person) { @takes_in(other) }
  } by {
    rosters_find_who_meets(item.details.people, other.details.people, @person)
  }

  blocks_time(item)
    and not @near.covers(item.span)
    and item.details.people.rival_rosters(@person)
      .any(roster => not @of_roster(roster).covers(item.span))
}

// Takes in as much of the occurrence as is within the limit, for all that could clash with it.
pub fn Reach.widen(edit self, item: Occurrence, limit: Span) {
  claim @person == old @person

  for roster in item.details.people.rival_rosters(@person) {
    @widened[roster] = @of_roster(roster).joined(item.span.within(limit))
  }
}

// Where to look for a series' occurrences. One that can't clash, such as a daily reminder, isn't
// searched outside the period.
pub fn Reach.of_series(self, series: Series, period: Span) -> Span {
  claim result.covers(period)
  claim every item: Occurrence {
    if series.holds(item) and @takes_in(item) { item.span.is_in(result) }
  }

  if not can_clash(series) { return period }

  var span = @of_people(series.master?.details.people else People.everyone, period)

  // An edit's own guests only take the series as far as that edit.
  spec usual = span
  for _, change in series.edits {
    invariant span.covers(usual)
    invariant every original, done in series.edits {
      _rest.has(original) or every roster: Roster {
        if done.details.people.is_on(roster, @person)
            and done.span.has_length()
            and done.span.is_in(@of_roster(roster)) {
          done.span.is_in(span)
        }
      }
    }

    if change.span.is_in(span) { continue }
    wanted = @of_people(change.details.people, period)
    if change.span.is_in(wanted) { span = span.joined(change.span.within(wanted)) }
  }

  span
}

fn Reach.of_people(self, people: People, period: Span) -> Span {
  claim result.covers(period) and every roster: Roster {
    if people.is_on(roster, @person) { result.covers(@of_roster(roster)) }
  }

  var span = period
  rosters = people.rosters(@person)
  for at, roster in rosters {
    invariant span.covers(period) and every done in rosters[..at] { span.covers(@of_roster(done)) }

    span = span.joined(@of_roster(roster))
  }

  span
}

fn can_clash(series: Series) -> Bool {
  claim every item: Occurrence {
    if series.holds(item) and blocks_time(item) { result }
  }

  if series.edits.any((_, change) => change.details.is_busy and change.span.has_length()) {
    return true
  }

  master = series.master else return false
  master.details.is_busy
    and (master.schedule.length != Length {}
      or master.schedule.extras.any(span => span.has_length()))
}
