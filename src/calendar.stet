// Gathers a file's events into series, and keeps a list of those that can't be read.
import zone { Zone }
import ./edges { check_event_edges }
import ./entries { Entry, Readers, SeriesKey }
import ./events { StartsByDate, is_canceled, is_edit, named_date, untitled }
import ./ical { Component, Problem }
import ./people { People, mentions }
import ./replies { pass_over_replies }
import ./series { Series }
import ./times { Stamp }

pub data Calendar {
  viewer: Frozen<Zone>,  // The zone that the agenda is shown in.
  series: List<Series> = [],
  unreadable: List<Unreadable> = [],
  addresses: Set<Text> = Set(),  // All that any event names, except a reply that's passed over.
}

// A series that's left out, or an event that lost its UID to another. All of a series goes, since
// without one of its edits, the rest would show a meeting at a time that it has moved from.
pub data Unreadable {
  uid: Text,
  title: Text,
  titles: List<Text> = [],  // All that a series' entries give, of which `title` is the first.
  problem: Problem,
}

// Every name that's read in a VEVENT, here or by an EventReader. A malformed line with any other
// loses no event, so a property that comes into use has to be added. ORGANIZER and ATTENDEE aren't
// here, since `mentions` makes what it can of those.
const used_names: [Str; 18] = [
  "BEGIN", "END", "UID", "RECURRENCE-ID", "SEQUENCE", "LAST-MODIFIED", "DTSTAMP", "SUMMARY",
  "LOCATION", "STATUS", "TRANSP", "DTSTART", "DTEND", "DURATION", "RRULE", "RDATE", "EXDATE",
  "EXRULE",
]

// Fails only if the file as a whole isn't iCalendar.
pub fn Calendar.parse(input: [u8], viewer: Frozen<Zone>) -> Calendar {
  var components = ical.parse(input)
  for component in components { check_event_edges(component) }
  pass_over_replies(edit components)

  var calendar = Calendar { viewer }, readers = Readers.new(viewer)
  var by_series = Map<SeriesKey, List<Entry>>()
  for component in take components {
    for entry in readers.take_entries(component) {
      for (address, _) in mentions(entry.event) { calendar.addresses.add(address) }
      by_series.get_or_insert(SeriesKey.of(entry.event), []).push(entry)
    }
  }

  for key, entries in by_series {
    uid = key.uid_or_empty()
    displaced = displaced_titles(entries, edit readers)
    for line, title in displaced {
      problem = Problem { line, message: "it shares its UID with a later entry" }
      calendar.unreadable.push(Unreadable { uid, title, problem })
    }

    series = read_series(uid, entries, edit readers) catch problem {
      own = entries.filter(entry => not displaced.has(entry.event.line))
      titles = own.filter_map(entry => entry.event.text_of("SUMMARY"))
      title = titles.first() else untitled
      calendar.unreadable.push(Unreadable { uid, title, titles, problem })
      continue
    }

    calendar.series.push(series)
  }

  calendar
}

// Finds the losing versions of a master that look like other events, and returns their titles by
// their lines. Some generators reuse a UID, and the file can't tell that from a revision.
fn displaced_titles(entries: [Entry], edit readers: Readers) -> Map<Int, Text> {
  var displaced = Map<Int, Text>()
  if entries.count(entry => not is_edit(entry.event)) < 2 { return displaced }

  versions = entries.filter(entry => not is_edit(entry.event))
  winners = latest(versions) catch _ { return displaced }  // The whole series is reported.

  // Each winner has one of these titles, so only a loser can get past them.
  titles = Set.of(winners.map(entry => title_of(entry.event)))
  starts = Set.of(winners.filter_map(entry => first_start(entry, edit readers)))
  for entry in versions {
    title = title_of(entry.event)
    if is_canceled(entry.event) or titles.has(title) { continue }
    if first_start(entry, edit readers) is some(start) and starts.has(start) { continue }
    displaced[entry.event.line] = title
  }

  displaced
}

fn title_of(event: Component) -> Text { event.text_of("SUMMARY") else untitled }

// Returns none if it can't be read.
fn first_start(entry: Entry, edit readers: Readers) -> Moment? {
  readers.of(entry).read_start(entry.event).moment() catch _ { none }
}

fn read_series(uid: Str, entries: [Entry], edit readers: Readers) -> Series {
  var series = Series { uid }
  masters = latest(entries.filter(entry => not is_edit(entry.event)))
  for entry in masters {
    version = readers.of(entry).read_master(entry.event)
    series.master = match series.master {
      none => version
      some(known) => known.merged_with(version) else fail disagreement(masters[0], entry)
    }
  }

  usual_people = pooled_people(masters) else People.everyone
  if edit series.master is some(master) { master.details.people = usual_people }

  by_date = StartsByDate.new(series.master, entries.filter_map(entry => named_date(entry.event)))
  var versions = Map<Moment, List<Entry>>()
  for entry in entries {
    if not is_edit(entry.event) { continue }
    (original, _) = readers.of(entry).read_edit(entry.event, series.master, by_date)
    versions.get_or_insert(original, []).push(entry)
  }

  for original, choices in versions {
    newest = latest(choices)
    for entry in newest {
      (_, version) = readers.of(entry).read_edit(entry.event, series.master, by_date)
      series.edits[original] = match series.edits.get(original) {
        none => version
        some(known) => known.merged_with(version) else fail disagreement(newest[0], entry)
      }
    }

    edit change = series.edits.get(original) else panic("some version is the latest")
    change.details.people = pooled_people(newest) else usual_people
  }

  series.line = masters.first()?.event.line
    else series.edits.values().first()?.line
    else panic("a series has at least one entry")
  series
}

// Returns none if none of these versions names anybody.
fn pooled_people(tied: [Entry]) -> People? {
  People.of(tied.flat_map(entry => mentions(entry.event)))
}

// Returns the versions of one entry that aren't known to have been replaced by a later one.
fn latest(versions: [Entry]) -> List<Entry> {
  for version in versions { version.event.check_undamaged(name => used_names.has(name)) }
  if versions.size == 1 { return copy versions }  // Ranking would copy all its lines again.

  highest = with_highest(versions, sequence) else return copy versions
  with_highest(highest, modified_at) else highest
}

// Returns none if any version's rank can't be read, since that one may be the latest.
fn with_highest(versions: [Entry], rank: fn(Component) -> Int?) -> List<Entry>? {
  ranks = versions.filter_map(version => rank(version.event))
  if ranks.size < versions.size { return none }
  top = ranks.max()
  versions.filter(version => rank(version.event) == top)
}

fn sequence(event: Component) -> Int? { (event.text_of("SEQUENCE") else "0").to_int() }

// A stamp that's missing counts as the oldest. One may be written as 2027-01-31T09:00:00Z.
fn modified_at(event: Component) -> Int? {
  text = event.text_of("LAST-MODIFIED") else event.text_of("DTSTAMP") else return Int.min_value()
  wall = (try Stamp.parse(text.replace("-", "").replace(":", ""))).wall()
  wall.date.at(wall.time).seconds()
}

fn disagreement(first: Entry, other: Entry) -> Problem {
  Problem {
    line: other.event.line,
    message: "this version differs from the one on line {first.event.line}, and it isn't clear which is later",
  }
}
